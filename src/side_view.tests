import ./job { Job }
import ./samples { field_of, job_on, outlet, pipe, two_mains }

fn drawn(job: Job, run: [Size], size: (Int, Int)) -> Text {
  var frame = Frame.new(size)
  draw(edit frame, Plan.new(job), run, run[0])
  frame.text()
}

test "the ground, the pipes and the outlet's level are drawn to scale" {
  expect drawn(job_on(two_mains()), [3, 2, 1, 0], (60, 8)).lines() == [
    `  103.5╶▇▆▅▄▃▁`,
    `        ⣀⣀    █▇▆▅▅▅▅▅▅▅▅▅▅▅▅▅▅▅▅▅▅▅▅▅▅▄▃▃▂▂▁▁`,
    `  100.4╶⠉⠉⠛⠓⠶⠦⣤⣄⣀⡀                            ██▇▇▆▆▅▅▄▄▃▃`,
    `                ⠉⠉⠃⠛⠻⠿⠿⠶⠶⠶⠶⠶⢶⣶⣦⣤⣤⣤⣤⣤⣤⣤⣤⣤⣤⣀⣀⣀⣀⣀⣀⡀`,
    `   97.3╶                            ⠉⠉⠉⠉⠉⠉⠉⠛⠛⠛⠛⠛⠛⠻⠿⠿⠿⠿⠶⢶⣶⣶`,
    "",
    `   94.3╶                                                  ≈≈`,
    `       A3   4"   A2        6"        A1        8"      Ditch`,
  ]
}

// The colours of the pipes, from left to right and from the top down, with each given once.
fn pipe_colors(job: Job) -> List<Color> {
  var frame = Frame.new((60, 8))
  draw(edit frame, Plan.new(job), [3, 2, 1, 0], 3)
  var colors = List<Color>()
  for line in frame.runs() {
    for run in line {
      if run.text.chars.any(c => c is '⠁'..='⣿') { colors.push_unique(run.style.color) }
    }
  }

  colors
}

test "the selected pipe is white and the others blue, but any that isn't approved is red" {
  var field = two_mains()
  expect pipe_colors(job_on(field)) == [:numbered(231), :numbered(45)]
  field.correct(0, outlet("Ditch", 100, 97))
  expect pipe_colors(job_on(field)) == [:numbered(210)]
}

test "any size of screen will do, with or without a table" {
  job = each(job_on(two_mains()), Job { field: two_mains() })
  expect drawn(job, [3, 2, 1, 0], (each(0, 1, 11, 12, 13, 200), each(0, 1, 2, 3, 60))).lines().size
    <= 60
}

test "a run with no length isn't drawn" {
  job = job_on(field_of([outlet("Ditch", 100, 90), pipe("Same", (0, 0), 101, 0, 1)]))
  expect drawn(job, [1, 0], (60, 8)).contains("no length of pipe")
  expect drawn(job, [0], (60, 8)).contains("no length of pipe")
}
