import ./bench { Bench, shows }
import ./fixtures { job_with_dip, pipe }
import ./keyboard { down, end, home }
import ./measures { Coordinate, Height }

test "a pipe that runs over a dip is refused, until it's moved to drain there" {
  var bench = Bench.new(job_with_dip())
  refusal = "Top isn't approved: it would be 3.50 ft short of cover at Dip."
  expect shows(bench.press(down), refusal)
  expect shows(bench.list(), "Top: it would be 3.50 ft short of cover at Dip.")
  expect shows(bench.list(), "6 in 500.0 ft")
    and shows(bench.list(), "approved pipes drain 1 acre.")

  expect shows(bench.press("m" + down + "\r"), "2 of 2 pipes approved")
  expect shows(bench.list(), "6 in 1,000.0 ft") and not shows(bench.list(), "CROSSINGS")
  expect shows(bench.press("u"), refusal)
}

test "exactly enough cover is enough, and a junction counts up to 10 ft from the pipe" {
  (north, ground, verdict): (Coordinate, Height, Str) = each(
    (0, 100.50, "Top is approved."),
    (0, 100.49, "Top isn't approved: it would be 0.01 ft short of cover at Dip."),
    (10, 97, "Top isn't approved: it would be 3.50 ft short of cover at Dip."),
    (10.1, 97, "Top is approved."),
  )
  var bench = Bench.new(job_with_dip((500, north), ground))
  expect shows(bench.press(down), verdict)
}

test "what feeds a pipe that's short of cover isn't approved either" {
  var job = job_with_dip()
  job.field.add(pipe("Far", (1400, 0), 103, 2, 1))
  var bench = Bench.new(job)
  expect shows(bench.press(end), "Far isn't approved, because Top below it isn't")
  expect shows(bench.list(), "Far: the pipe that it feeds, from Top, isn't approved.")

  expect shows(bench.press(home + down + "d"), "Delete Dip?")
  expect shows(bench.press("y"), "2 of 2 pipes approved") and shows(bench.list(), "6 in 1,400.0 ft")
}
