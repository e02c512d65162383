// What b does, typed at the screen.
import ./bench { Bench, shows }
import ./fixtures {
  job_on, job_with_mid, job_with_top, outlet, pipe, rolling_shots, shot, surveyed, two_mains,
}
import ./keyboard { clear, down, end, escape, home }
import ./measures { Coordinate }
import ./reading { sheet_of }
import ./trench { Trench }

test "b puts a junction where a pipe was lowered, as one change" {
  before = surveyed(job_with_top(lowest: 96.5), rolling_shots())
  var bench = Bench.new(copy before)
  expect shows(bench.press(down), "Top isn't approved: it would arrive 0.50 ft too low")
  expect shows(bench.press("b"), "Break the grade below Top")
  screen = bench.press("Dip\r")
  expect shows(screen, "Dip is approved. Ground 101.00 ft, trench bottom 98.00 → 97.00 ft.")
  expect shows(screen, "1 acres drained, 1 at outlets 2 of 2 pipes approved")
  expect bench.app.plan.job.field.junctions == [
    outlet("Ditch", 100, 96.5),
    pipe("Dip", (500, 0), 101, 0, 0),
    pipe("Top", (1000, 0), 104, 1, 1),
  ]
  expect bench.app.plan.trenches[1..]
    == [Trench { diameter: 6, upper: 98, lower: 97 }, Trench { diameter: 6, upper: 101, lower: 98 }]
  expect shows(bench.list(), "6 in 1,000.0 ft")

  expect shows(bench.press(down + "b"), "No shot has lowered this pipe")
  expect shows(bench.press("{home}b"), "An outlet has no pipe to break.")
  expect shows(bench.press("u"), "Top isn't approved") and bench.app.plan.job == before
}

test "b breaks an approved pipe in the middle of a main, and leaves the other connections" {
  var bench = Bench.new(surveyed(job_on(two_mains()), [shot(1500, 7.5, 100.5)]))
  _ = bench.press(down.repeat(3) + "bSag\r")
  junctions = bench.app.plan.junctions()
  expect junctions[2] == pipe("Sag", (1500, 7.5), 100.5, 1, 0)
  expect junctions.filter_map(each => "{each.name} {junctions[try each.downstream()].name}")
    == ["A1 Ditch", "Sag A1", "A2 Sag", "A3 A2", "L A1", "B1 Creek"]
}

test "a break needs a name that's free, and a pipe that has a size" {
  job = surveyed(job_with_top(), rolling_shots())
  var bench = Bench.new(copy job)
  expect shows(bench.press(down + "b\r"), "Enter a name")
  expect shows(bench.press("top\r"), "Another junction is called top.")
  _ = bench.press(escape)
  expect bench.app.plan.job == job
  expect shows(bench.press("tdtb"), "This pipe has no size") and bench.app.mode is :browsing
}

test "after b, the shot at the new junction is on the cut sheets of both parts" {
  var bench = Bench.new(surveyed(job_with_top(), rolling_shots()))
  _ = bench.press(down + "bDip\r")
  expect sheet_of(bench.app.plan.value, "Dip") == ["250 101.00 97.50 3.50", "500 101.00 98.00 3.00"]
  expect sheet_of(bench.app.plan.value, "Top") == ["0 101.00 98.00 3.00", "250 105.00 99.50 5.50"]
}

test "b can't break a pipe at either end, and names the junction whose ground to check" {
  (east, name): (Coordinate, Str) = each((1000, "Mid"), (995, "Mid"), (2000, "Top"), (2010, "Top"))
  job = surveyed(job_with_mid(), [shot(east, 0, 98)])
  var bench = Bench.new(copy job)
  expect shows(bench.press("{end}b"), "Check the ground of {name}: a shot there lowered this pipe.")
  expect bench.app.mode is :browsing and bench.app.plan.job == job
  expect shows(bench.press("u"), "There's nothing to undo.")
}

test "once the junction's ground is what was shot, the pipe isn't lowered" {
  var bench = Bench.new(surveyed(job_with_mid(), [shot(1000, 0, 98)]))
  _ = bench.press(down + "e" + down.repeat(3) + clear + "98\r")
  expect not shows(bench.press(down), "lowered") and bench.laid("Top") == (6, 99, 95)
}
