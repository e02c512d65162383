import ./fixtures {
  field_of, job_on, job_with_dip, job_with_top, outlet, pipe, rolling_shots, shot, surveyed,
  two_mains,
}
import ./job { Job }
import ./measures { Coordinate }
import ./shots { Shot }

fn drawn(job: Job, run: [Size], size: (Int, Int)) -> Text {
  var frame = Frame.new(size)
  draw(edit frame, Plan.new(job), run, run[0])
  frame.text()
}

test "the ground, the pipes and the outlet's level are drawn to scale" {
  expect drawn(job_on(two_mains()), [3, 2, 1, 0], (60, 8)).lines() == [
    `  103.5╶▇▆▅▄▃▁`,
    `        ⣀⣀    █▇▆▅▅▅▅▅▅▅▅▅▅▅▅▅▅▅▅▅▅▅▅▅▅▄▃▃▂▂▁▁`,
    `  100.4╶⠉⠉⠛⠓⠶⠦⣤⣄⣀⡀                            ██▇▇▆▆▅▅▄▄▃▃`,
    `                ⠉⠉⠃⠛⠻⠿⠿⠶⠶⠶⠶⠶⢶⣶⣦⣤⣤⣤⣤⣤⣤⣤⣤⣤⣤⣀⣀⣀⣀⣀⣀⡀`,
    `   97.3╶                            ⠉⠉⠉⠉⠉⠉⠉⠛⠛⠛⠛⠛⠛⠻⠿⠿⠿⠿⠶⢶⣶⣶`,
    "",
    `   94.3╶                                                  ≈≈`,
    `       A3   4"   A2        6"        A1        8"      Ditch`,
  ]
}

// The colours of the pipes, from left to right and from the top down, with each given once.
fn pipe_colors(job: Job) -> List<Color> {
  var frame = Frame.new((60, 8))
  draw(edit frame, Plan.new(job), [3, 2, 1, 0], 3)
  var colors = List<Color>()
  for line in frame.runs() {
    for run in line {
      if run.text.chars.any(c => c is '⠁'..='⣿') { colors.push_unique(run.style.color) }
    }
  }

  colors
}

test "the selected pipe is white and the others blue, but any that isn't approved is red" {
  var field = two_mains()
  expect pipe_colors(job_on(field)) == [:numbered(231), :numbered(45)]
  field.correct(0, outlet("Ditch", 100, 97))
  expect pipe_colors(job_on(field)) == [:numbered(210)]
}

test "any size of screen will do, with or without a table" {
  job = surveyed(
    each(job_on(two_mains()), Job { field: two_mains() }),
    each(List<Shot>(), rolling_shots()),
  )
  expect drawn(job, [3, 2, 1, 0], (each(0, 1, 11, 12, 13, 200), each(0, 1, 2, 3, 60))).lines().size
    <= 60
}

test "a run with no length isn't drawn" {
  job = job_on(field_of([outlet("Ditch", 100, 90), pipe("Same", (0, 0), 101, 0, 1)]))
  expect drawn(job, [1, 0], (60, 8)).contains("no length of pipe")
  expect drawn(job, [0], (60, 8)).contains("no length of pipe")
}

test "the ground goes through the shots that a pipe passes" {
  expect drawn(surveyed(job_with_top(), rolling_shots()), [1, 0], (60, 8)).lines() == [
    `  104.1╶▄▄▅▅▅▆▆▆▆▇▇▇█▆▅▄▃▂▁`,
    `                           █▇▅▄▃▂▁▁▁▁▁▁▁▁▁▁▁▁▁▁▁▁`,
    `   99.6╶⠛⠛⠛⠛⠒⠶⠶⠶⠶⠶⠶⠤⣤⣤⣤⣤⣤⣤⣀⣀⣀⣀⣀⣀⣀                ███▇▇▇▇▆▆`,
    `                           ⠉⠉⠉⠉⠉⠉⠉⠛⠛⠛⠛⠛⠛⠲⠶⠶⠶⠶⠶⠶⢤⣤⣤⣤⣤⣤⣤⣀⣀⣀⣀`,
    `   95.1╶                                              ⠈⠉⠉⠉`,
    "",
    `   90.6╶                                                  ≈≈`,
    `       Top                      6"                     Ditch`,
  ]
}

// With no table, there are no pipes to hide the ground.
fn ground_of(job: Job, run: [Size]) -> Text { drawn(Job { ..job, capacities: [] }, run, (60, 8)) }

test "the ground goes through a junction just as through a shot, and only if it's passed" {
  straight = ground_of(job_with_top(101), [1, 0])
  north: Coordinate = each(0, 10, 10.1)
  by_junction = ground_of(job_with_dip((500, north), 97), [2, 0])
  expect by_junction == ground_of(surveyed(job_with_top(101), [shot(500, north, 97)]), [1, 0])
  expect (by_junction == straight) == (north > 10)
}

test "a shot beyond a pipe's end is drawn at that end, unless that's an outlet" {
  straight = ground_of(job_with_top(), [1, 0])
  at_end = ground_of(surveyed(job_with_top(), [shot(1000, 0, 97)]), [1, 0])
  expect at_end != straight
  expect ground_of(surveyed(job_with_top(), [shot(1010, 0, 97)]), [1, 0]) == at_end
  expect ground_of(surveyed(job_with_top(), [shot(0, 0, 97)]), [1, 0]) == straight
}

test "a hollow shows where it is on any pipe of the run, however many shots are around it" {
  var shots = List.filled_by(1999, at => shot(Distance(at + 1), 0, 102))
  (east, column) = each((310, 51), (1710, 23))
  shots[east].ground = 97
  rows = ground_of(surveyed(job_on(two_mains()), shots), [3, 2, 1, 0]).lines()
  expect rows[4].char_list()[left_margin..] == (" ".repeat(column - left_margin) + "▃").char_list()
}

test "a passed junction's hollow shows among pipes that are shorter than a column" {
  // Each pipe of the main passes a stake, whose ground is the same as the main's but for one. The
  // stakes are 10 ft off, so that as shots they aren't passed at any pipe's end too.
  hollow = each(300..308)
  main = List.filled_by(500, at => pipe("M{at}", (Distance(at * 4 + 4), 0), 102, at, 0))
  stakes =
    List.filled_by(500, at => shot(Distance(at * 4 + 2), 10, if at == hollow { 97 } else { 102 }))
  bare = job_on(field_of([outlet("Ditch", 102, 94)] + main))
  var staked = copy bare
  for at, stake in stakes {
    staked.field.add(pipe("S{at}", (stake.east, stake.north), stake.ground, 0, 0))
  }

  run = List<Size>.filled_by(501, at => 500 - at)
  expect ground_of(staked, run) == ground_of(surveyed(bare, stakes), run)
  expect ground_of(staked, run) != ground_of(bare, run)
}
