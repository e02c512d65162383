import ./bench { Bench, as_one_line, shows }
import ./fixtures {
  job_on, job_with_crossing, job_with_hill, job_with_mid, job_with_top, outlet, pipe, rolling_shots,
  shot, surveyed, troubled_job, two_mains, with_size,
}
import ./job { Capacity, Job }
import ./keyboard { down, end, escape, home }
import ./measures { Diameter }

test "a pipe that isn't approved says why" {
  var field = two_mains()
  field.correct(0, outlet("Ditch", 100, 97))
  var bench = Bench.new(job_on(field))
  expect shows(
    bench.press(down),
    "A1 isn't approved: it would arrive 0.17 ft too low for the outlet Ditch.",
  )
  screen = bench.press(down)
  expect shows(
    screen,
    "L isn't approved, because A1 below it isn't: it would arrive 0.17 ft too low",
  )
  expect shows(screen, "├─✗ L") and shows(screen, "1 of 5 pipes approved")
}

test "whatever is wrong with a pipe, nothing on the screen calls it approved" {
  var bench = Bench.new(troubled_job())
  screen = bench.press(down.repeat(each(0..11)))
  junction = bench.app.plan.junctions()[bench.app.selected() else panic("it has junctions")]
  is_good = junction.name == "Good"
  is_refused = junction.drain is :pipe(_) and not is_good
  expect shows(screen, "● {junction.name}") == is_good and shows(screen, "is approved") == is_good
  expect shows(screen, "✗ {junction.name}") == is_refused
  expect shows(screen, "{junction.name} isn't approved") == is_refused
}

test "the screen gives the selected pipe's chosen size, in a preview too, and even if it's unmet" {
  size: Diameter = each(4, 5)
  note = "Top's pipe has a chosen size of {size} inches."
  var bench = Bench.new(with_size(job_with_mid(), "Top", size))
  expect not shows(bench.press("") + bench.press(down), "has a chosen size")
  expect shows(bench.press(down), note)
  preview = bench.press("m{home}")
  expect shows(preview, "If Top drains to Ditch") and shows(preview, note)
}

test "the screen says how far the selected pipe is lowered and unsurveyed, until the load is undone" {
  var bench = Bench.new(job_with_top())
  bare = bench.list()
  bench.app.replace_shots(rolling_shots())
  screen = bench.press("")
  expect shows(screen, "Loaded 3 shots") and shows(screen, "The job has 3 shots.")

  top = bench.press(down)
  expect shows(top, "Top is approved. Ground 104.00 ft, trench bottom 100.00 → 96.00 ft.")
  expect shows(top, "Top's pipe is lowered 1.00 ft at east 500, north 0.")
    and shows(top, "Top's pipe is unsurveyed for 250 ft.")
  expect not shows(bench.press("u"), "lowered") and bench.list() == bare
}

test "a pipe that isn't approved can be lowered but not unsurveyed, and others the reverse" {
  (job, note): (Job, Str) = each(
    (
      surveyed(job_with_top(lowest: 96.5), rolling_shots()),
      "lowered 1.00 ft at east 500, north 0.",
    ),
    (surveyed(job_with_top(), [shot(500, 10.1, 101)]), "unsurveyed for 1,000 ft."),
  )
  var bench = Bench.new(job)
  screen = bench.press(down)
  expect shows(screen, "Top's pipe is {note}") and screen.count("Top's pipe is") == 1
}

test "the screen counts the crossings, and tells of the selected pipe's" {
  var bench = Bench.new(job_with_crossing())
  screen = bench.press("")
  expect shows(screen, "The job has 1 crossing.") and not shows(screen, "'s pipe")
  expect shows(bench.press(down), "A's pipe crosses under B's, with 1.50 ft of room.")
  expect shows(bench.press(down + down), "B's pipe crosses over A's, with 1.50 ft of room.")
}

test "a preview that takes the last crossing away says nothing of crossings" {
  var bench = Bench.new(job_with_crossing())
  expect shows(bench.press(down + "m"), "The job has 1 crossing. A's pipe crosses under B's")
  expect not shows(bench.press(down), "cross")
  expect shows(bench.press(escape), "The job has 1 crossing.")
}

// C's pipe runs beside B's and lower, so that it meets A's.
test "a collision is told first, on the screen and on the list" {
  var job = job_with_crossing()
  job.field.add(pipe("C", (200, 0), 100.5, 1, 1))
  var bench = Bench.new(job)
  expect shows(
    bench.press(down),
    "The job has 2 crossings. A's pipe collides with C's. It crosses 1 more.",
  )
  expect bench.list().cut_text("A and B cross at").0.contains("collide at east 133, north 133.")
}

test "a preview gives the verdict, the chosen size and the survey in order, and a refusal doesn't" {
  var bench = Bench.new(with_size(job_with_mid(), "Top", 6))
  bench.app.replace_shots([shot(1500, 0, 98.5)])
  refusal = bench.press("{end}m")
  expect shows(refusal, "Moving Top")
  for word in ["is approved", "isn't approved", "chosen size", "lowered", "unsurveyed"] {
    expect not shows(refusal, word)
  }

  lines = [
    "If Top drains to Ditch: 2 of 2 pipes approved.",
    "Top is approved. Ground 102.00 ft, trench bottom 96.00 → 94.00 ft.",
    "Top's pipe has a chosen size of 6 inches.",
    "Top's pipe is lowered 3.00 ft at east 1500, north 0.",
    "Top's pipe is unsurveyed for 1,500 ft.",
  ]
  expect as_one_line(bench.press(home)).contains(lines.join(" "))
}

// The first and last lines of the side view's frame, counting from 1, with the cursor on Mid.
fn frame_lines(take job: Job) -> (Int, Int) {
  var bench = Bench.new(job)
  lines = bench.press(down).lines()
  first = lines.find_where(line => line.contains("Side view")) else panic("it has a title")
  last = lines.find_last_where(line => line.contains("────")) else panic("it has a bottom")
  (first + 1, last + 1)
}

test "the side view gives up lines for a warning, and shares the screen when notes may be long" {
  expect frame_lines(job_with_mid()) == (11, 20)

  var mistyped = job_with_mid()
  mistyped.capacities.push(Capacity { diameter: 10, slope: 0.1, acres: 1 })
  expect frame_lines(mistyped) == (13, 20)
  expect frame_lines(surveyed(job_with_mid(), [shot(500, 50, 100)])) == (11, 19)
  expect frame_lines(job_with_hill()) == (11, 19)
}
