import ./bench { Bench, shows }
import ./fixtures { job_with_hill, job_with_mid, outlet, rolling_shots, shot, surveyed }
import ./job { Job, Rules }
import ./keyboard { down }
import ./measures { Coordinate, Height }
import ./plan { Plan }
import ./reading { laid_in, lines_under, list_for, list_for_top }
import ./shots { Shot }

test "the deepest trench applies at each passed shot" {
  expect list_for_top(rolling_shots(), 6).contains("1 of 1 pipe approved")
  expect lines_under(list_for_top(rolling_shots(), 5.99), "DO NOT DIG")
    == ["Top: it would be 6.00 ft deep at east 750, north 0, which is past the machine's reach."]
}

test "a depth is rounded up, and its shot is named only if that's deeper than both ends" {
  (shots, words): (List<Shot>, Str) = each(
    ([shot(500, 0, 102)], "3.00 ft deep,"),
    ([shot(499.9, -0.5, 102)], "3.01 ft deep at east 499.9, north -0.5,"),
    ([shot(500, 0, 101), shot(500, 10.1, 120)], "4.00 ft deep,"),
    ([shot(750, 0, 105), shot(250, 0, 103)], "5.00 ft deep at east 750, north 0,"),
    ([shot(250, 0, 103), shot(750, 0, 105)], "5.00 ft deep at east 250, north 0,"),
    ([shot(251, 0, 103), shot(250, 0, 103)], "5.00 ft deep at east 250, north 0,"),
  )
  expect list_for_top(shots, 2.99).contains("Top: it would be {words} which")
}

test "the deepest trench applies at a shot beyond a pipe's end" {
  job = Job { ..job_with_mid(), rules: Rules { max_depth: 7 } }
  plan = Plan.new(surveyed(job, [shot(2005, 0, 107)]))
  expect shows(
    list_for(plan.job),
    "Top: it would be 8.00 ft deep at east 2005, north 0, which is past",
  )
  expect laid_in(plan, "Top") is none and laid_in(plan, "Mid") == (6, 98, 97)
}

test "a pipe that's too deep under a junction is refused, and keeps its size and depths" {
  var bench = Bench.new(job_with_hill())
  screen = bench.press(down)
  expect shows(screen, "Mid isn't approved: it would be 17.50 ft deep at Hill, which is past")
  expect shows(screen, `✗ Mid Ditch 2.00 7.00 6" 1,000 0.100 3.00 → 3.00`)
  expect shows(bench.list(), "Mid: it would be 17.50 ft deep at Hill, which is past")
  expect shows(bench.list(), "Top: the pipe that it feeds, from Mid, isn't approved.")
}

test "exactly the deepest trench is allowed under a junction, which counts up to 10 ft away" {
  (ground, north, words): (Height, Coordinate, Str) = each(
    (104.50, 0, "2 of 2 pipes approved"),
    (104.51, 0, "Mid: it would be 7.01 ft deep at Hill,"),
    (115, 10, "Mid: it would be 17.50 ft deep at Hill,"),
    (115, 10.1, "2 of 2 pipes approved"),
  )
  expect shows(list_for(job_with_hill(ground, north)), words)
}

test "a junction is named only if it's deeper than every shot, before rounding" {
  (knoll, words) = each(
    (shot(500, 0, 115), "17.50 ft deep at east 500, north 0,"),
    (shot(499, 0, 115), "17.51 ft deep at east 499, north 0,"),
    (shot(501, 0, 115), "17.50 ft deep at Hill,"),
  )
  expect shows(list_for(surveyed(job_with_hill(), [knoll])), "Mid: it would be {words}")
}

test "a junction is named only if it's deeper than both ends, and a tie goes to the job's first" {
  var level = job_with_hill(100.5)
  level.rules.max_depth = 2.99
  expect shows(list_for(level), "Mid: it would be 3.00 ft deep, which")

  var tied = job_with_hill()
  (east, ground): (Coordinate, Height) = each((250, 114.75), (750, 115.25))
  tied.field.add(Junction { ..outlet("Butte", ground, 90), east })
  expect shows(list_for(tied), "Mid: it would be 17.50 ft deep at Hill,")
}

test "being too deep under one junction is the reason before a lack of cover under another" {
  var job = job_with_hill()
  job.field.add(Junction { ..outlet("Pit", 97, 90), east: 250 })
  expect shows(list_for(job), "Mid: it would be 17.50 ft deep at Hill,")
}
