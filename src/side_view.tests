import ./job { Job }
import ./samples { field_of, job_on, outlet, pipe, two_mains }

fn drawn(job: Job, run: [Size], size: (Int, Int)) -> Text {
  var frame = Frame.new(size)
  draw(edit frame, Plan.new(job), run, run[0])
  frame.text()
}

test "the ground, the pipes and the outlet's level are drawn to scale" {
  expect drawn(job_on(two_mains()), [3, 2, 1, 0], (60, 8)).lines() == [
    `  103.5╶▇▆▅▄▃▁`,
    `        ⣀⣀    █▇▆▅▅▅▅▅▅▅▅▅▅▅▅▅▅▅▅▅▅▅▅▅▅▄▃▃▂▂▁▁`,
    `  100.4╶⠉⠉⠛⠓⠶⠦⣤⣄⣀⡀                            ██▇▇▆▆▅▅▄▄▃▃`,
    `                ⠉⠉⠃⠛⠻⠿⠿⠶⠶⠶⠶⠶⢶⣶⣦⣤⣤⣤⣤⣤⣤⣤⣤⣤⣤⣀⣀⣀⣀⣀⣀⡀`,
    `   97.3╶                            ⠉⠉⠉⠉⠉⠉⠉⠛⠛⠛⠛⠛⠛⠻⠿⠿⠿⠿⠶⢶⣶⣶`,
    "",
    `   94.3╶                                                  ≈≈`,
    `       A3   4"   A2        6"        A1        8"      Ditch`,
  ]
}

test "any size of screen will do, with or without a table" {
  job = each(job_on(two_mains()), Job { field: two_mains() })
  expect drawn(job, [3, 2, 1, 0], (each(0, 1, 11, 12, 13, 200), each(0, 1, 2, 3, 60))).lines().size
    <= 60
}

test "a run with no length isn't drawn" {
  job = job_on(field_of([outlet("Ditch", 100, 90), pipe("Same", (0, 0), 101, 0, 1)]))
  expect drawn(job, [1, 0], (60, 8)).contains("no length of pipe")
  expect drawn(job, [0], (60, 8)).contains("no length of pipe")
}
