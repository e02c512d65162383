// What s does, and how a choice lasts through other changes, typed at the screen.
import ./bench { Bench, shows }
import ./fixtures { job_with_mid, shot, with_size }
import ./job { Job }
import ./keyboard { clear, down, end, escape }

test "s chooses a size and a blank clears it, each as one change" {
  var bench = Bench.new(job_with_mid())
  at_first = bench.list()
  expect shows(bench.press("{end}s"), "Size of the pipe from Top")
  expect shows(bench.press("4\r"), "Top is approved.")
  expect bench.laid("Top") == (4, 99.16, 94.16) and bench.laid("Mid") == (6, 94.16, 93.16)
  expect shows(bench.list(), "4 in 1,000.0 ft") and shows(bench.list(), "6 in 1,000.0 ft")

  var reopened = Bench.new(Job.from_saved(bench.app.plan.job.to_saved()))
  expect reopened.list() == bench.list()
  expect shows(reopened.press("{end}s"), "Chosen size, inches 4")
  _ = reopened.press(clear + each("", " ") + "\r")
  expect reopened.list() == at_first
  _ = reopened.press("u")
  expect reopened.list() == bench.list()
  expect shows(reopened.press("u"), "There's nothing to undo.")
}

test "s refuses a size that isn't in the table" {
  var bench = Bench.new(job_with_mid())
  screen = bench.press("{end}s" + each("5", "0", "4.5", "abc", "-4", "260", "9".repeat(30)) + "\r")
  expect shows(screen, "Enter a size in your table") and shows(screen, "Enter next")
  expect shows(bench.press(escape) + bench.press("u"), "There's nothing to undo.")
  expect bench.app.plan.job == job_with_mid()
}

test "s refuses a chosen size that the table no longer has, which then stays chosen" {
  var bench = Bench.new(with_size(job_with_mid(), "Top", 5))
  expect shows(bench.press("{end}s\r"), "Enter a size in your table")
  _ = bench.press(escape)
  expect bench.choices() == ["Top 5"]
}

test "a choice that's sent as it was leaves nothing to undo, blank or not" {
  var bench = Bench.new(with_size(job_with_mid(), "Mid", 8))
  screen = bench.press(each("{end}s\r", down + "s\r", down + "s" + clear + " 8\r") + "u")
  expect shows(screen, "There's nothing to undo.") and bench.choices() == ["Mid 8"]
}

test "an outlet has no size to choose" {
  var bench = Bench.new(job_with_mid())
  expect shows(bench.press("s"), "An outlet has no pipe to size.") and bench.app.mode is :browsing
}

test "the outline marks a chosen size, approved or not, and no other" {
  var bench = Bench.new(job_with_mid())
  expect not bench.press(down).contains("*")
  screen = bench.press("s8\r")
  expect shows(screen, `● Mid Ditch 2.00 7.00 8"* 1,000`)
    and shows(screen, `● Top Mid 5.00 5.00 6" 1,000`)

  var too_low = Bench.new(with_size(job_with_mid(lowest: 95), "Top", 4))
  refused = too_low.press(down)
  expect shows(refused, `✗ Top Mid 5.00 5.00 4"* 1,000`)
    and shows(refused, `✗ Mid Ditch 2.00 7.00 6" 1,000`)
  expect shows(refused, "Mid isn't approved: it would arrive 1.84 ft too low")
}

test "a choice stays through an edit that it can't carry, and through a new name" {
  var bench = Bench.new(with_size(job_with_mid(), "Top", 4))
  screen = bench.press("{end}e" + down.repeat(4) + clear + "7\r")
  expect shows(screen, "Top isn't approved: no row for its chosen size, 4 inches, carries 7 acres.")
  expect shows(screen, "✗ Top Mid 7.00 7.00 - 1,000 - -") and shows(screen, "0 of 2 pipes approved")

  _ = bench.press("e" + clear + "Hill" + down.repeat(4) + clear + "3\r")
  expect bench.choices() == ["Hill 4"]
  expect bench.laid("Hill") == (4, 99.16, 98.16) and bench.laid("Mid") == (6, 98, 97)
}

test "a choice stays while the table has no such size, and is met again once it has" {
  var bench = Bench.new(with_size(job_with_mid(), "Mid", 8))
  expect shows(
    bench.press(down + "t{end}dt"),
    "no row for its chosen size, 8 inches, carries 7 acres.",
  )
  _ = bench.press("ta8\r0.1\r19\r")
  expect bench.laid("Mid") == (8, 97.83, 96.83)
}

test "a choice stays through a load, and b gives it to both parts" {
  var bench = Bench.new(with_size(job_with_mid(), "Mid", 8))
  bench.app.replace_shots([shot(500, 0, 99.5)])
  expect shows(bench.press(down), "Mid's pipe is lowered 1.00 ft")
  expect bench.laid("Mid") == (8, 96.83, 95.83)

  _ = bench.press("bDip\r")
  expect bench.choices() == ["Dip 8", "Mid 8"]
  expect bench.laid("Mid") == (8, 97.83, 96.33) and bench.laid("Dip") == (8, 96.33, 95.83)
}
