// Which shots count at a pipe's ends. trench.tests has those that lie between them.
import ./bench { Bench, shows }
import ./fixtures { job_with_mid, job_with_top, pipe, shot, surveyed }
import ./keyboard { down }
import ./plan { Plan }
import ./reading { laid_in, list_for, sheet_of }

test "a shot at a junction counts for the pipes on both sides, even outside a bend" {
  (top, hollow): ((Coordinate, Coordinate), (Coordinate, Coordinate)) =
    each(((2000, 0), (1000, 0)), ((2000, 0), (1000, 5)), ((1000, 1000), (1002, -2)))
  var job = job_with_mid()
  job.field.correct(2, pipe("Top", top, 102, 1, 5))
  var bench = Bench.new(surveyed(job, [shot(hollow.0, hollow.1, 98)]))
  expect bench.laid("Top") == (6, 96, 95) and bench.laid("Mid") == (6, 95, 94)
  expect sheet_of(bench.app.plan.value, "Top") == ["0 98.00 95.00 3.00"]
  expect sheet_of(bench.app.plan.value, "Mid") == ["1000 98.00 95.00 3.00"]
  expect not shows(bench.press(down), "lowered")
  expect shows(bench.press(down), "Top's pipe is lowered 3.00 ft")
}

test "a shot that's higher than a junction doesn't replace the height that was entered" {
  plan = Plan.new(surveyed(job_with_mid(), [shot(1000, 0, 103)]))
  expect laid_in(plan, "Top") == (6, 99, 98) and laid_in(plan, "Mid") == (6, 98, 97)
  expect sheet_of(plan, "Top") == ["0 103.00 98.00 5.00"]
}

test "a shot up to 10 ft beyond a pipe's end counts as at that end" {
  plan = Plan.new(surveyed(job_with_mid(), [each(shot(2010, 0, 101), shot(2006, 8, 101))]))
  expect laid_in(plan, "Top") == (6, 98, 97) and laid_in(plan, "Mid") == (6, 97, 96)
  expect plan.trenches[2]?.lowering?.by == 1
  expect sheet_of(plan, "Top") == ["1000 101.00 98.00 3.00"]
}

test "a shot isn't passed if it's over 10 ft beyond a pipe's end, or is at an outlet" {
  missed = each(shot(2010.1, 0, 101), shot(2008, 8, 101), shot(0, 0, 95), shot(-5, 0, 95))
  plan = Plan.new(surveyed(job_with_mid(), [missed]))
  expect laid_in(plan, "Top") == (6, 99, 98) and laid_in(plan, "Mid") == (6, 98, 97)
  expect not list_for(plan.job).contains("CUT SHEET")
}

test "a shot that's level with a pipe's upper end can take it too low for its outlet" {
  var bench = Bench.new(surveyed(job_with_top(), [shot(1000, 5, 90)]))
  screen = bench.press(down)
  expect shows(screen, "Top's pipe is lowered 14.00 ft at east 1000, north 5.")
  expect shows(screen, "Top isn't approved: it would arrive 7.00 ft too low")
}
