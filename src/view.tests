import extra/tui { Color }
import ./bench { Bench, as_one_line, shows }
import ./field { Junction }
import ./fixtures {
  field_of, job_on, job_with_crossing, job_with_mid, job_with_top, outlet, pipe, rolling_shots,
  shot, surveyed, troubled_job, two_mains, with_size,
}
import ./job { Capacity, Job }
import ./keyboard { clear, down, end, escape, home, left, right, up }
import ./measures { Area, Coordinate, Diameter, Distance, Height }

test "the outline shows each pipe's flow, size, slope and depths" {
  var bench = Bench.new(job_on(two_mains()))
  screen = bench.press(down)
  expect shows(screen, "27 acres drained, 27 at outlets 5 of 5 pipes approved")
  expect shows(screen, "◎ Ditch outlet 25.00")
  expect shows(screen, `● A1 Ditch 10.00 25.00 8" 1,000 0.117 4.00 → 3.17`)
  expect shows(screen, `├─● L A1 3.00 3.00 4" 400 0.250 2.84 → 2.84`)
  expect shows(screen, "A1 is approved. Ground 102.00 ft, trench bottom 98.00 → 96.83 ft.")
  expect screen.count("A1 is approved") == 1
}

test "a pipe that isn't approved says why" {
  var field = two_mains()
  field.correct(0, outlet("Ditch", 100, 97))
  var bench = Bench.new(job_on(field))
  expect shows(
    bench.press(down),
    "A1 isn't approved: it would arrive 0.17 ft too low for the outlet Ditch.",
  )
  screen = bench.press(down)
  expect shows(
    screen,
    "L isn't approved, because A1 below it isn't: it would arrive 0.17 ft too low",
  )
  expect shows(screen, "├─✗ L") and shows(screen, "1 of 5 pipes approved")
}

test "whatever is wrong with a pipe, nothing on the screen calls it approved" {
  var bench = Bench.new(troubled_job())
  screen = bench.press(down.repeat(each(0..11)))
  junction = bench.app.plan.junctions()[bench.app.selected() else panic("it has junctions")]
  is_good = junction.name == "Good"
  is_refused = junction.drain is :pipe(_) and not is_good
  expect shows(screen, "● {junction.name}") == is_good and shows(screen, "is approved") == is_good
  expect shows(screen, "✗ {junction.name}") == is_refused
  expect shows(screen, "{junction.name} isn't approved") == is_refused
}

test "a pipe with no size has no numbers, and feet of pipe are rounded up" {
  var bench = Bench.new(troubled_job())
  screen = bench.press("")
  expect shows(screen, "✗ Flood Ditch 70.00 71.00 - 500 - -")
  expect shows(screen, `Approved pipe needed: 4" 142 ft`)
  expect shows(screen, "Ditch is an outlet. Ground 100.00 ft, no pipe below 90.00 ft.")

  var without_table = Bench.new(Job { field: two_mains() })
  expect shows(without_table.press(""), "Approved pipe needed: none")
}

test "the title bar doesn't say saved while a change is waiting" {
  var bench = Bench.new(job_on(two_mains()))
  bench.app.note_saved()
  expect shows(bench.press(down), "approved saved")
  expect not shows(bench.press("dy"), "saved")
}

test "Left folds a branch, and Right unfolds it" {
  var bench = Bench.new(job_on(two_mains()))
  screen = bench.press(down + left)
  expect shows(screen, "● A1 +3") and not shows(screen, "● A3")
  expect shows(bench.press(right), "● A3")
}

test "a fold lasts through other changes, and opens to show what's put inside it" {
  var bench = Bench.new(job_on(two_mains()))
  screen = bench.press(down + left + "{end}e" + clear + "B2\r")
  expect shows(screen, "● A1 +3") and shows(screen, "B2 is approved.")
  expect shows(bench.press("m{home}" + down + "\r"), "├─✗ B2 A1")
  expect shows(bench.press("u"), "B2 is approved.")
}

test "a pipe with a problem of its own is red, and one that only waits on another is yellow" {
  (name, color) = each(("Good", Color.usual), ("Flood", :red), ("Beyond", :yellow))
  var bench = Bench.new(troubled_job())
  bench.session.resize((80, 40))
  runs = bench.frame_after("").runs().flat_map(line => copy line)
  row = runs.first_where(run => run.text.contains("✗ {name}") or run.text.contains("● {name}"))
  expect row?.style.color == color
}

test "the side view follows the cursor" {
  var bench = Bench.new(job_on(two_mains()))
  expect shows(bench.press(""), "Side view: A3 → Ditch, 2,500 ft")
  expect shows(bench.press(down + down), "Side view: L → Ditch, 1,400 ft")
}

test "a long name doesn't push a trench's bottom, or an outlet's level, off the screen" {
  var field = two_mains()
  field.correct(0, outlet("Qu'Appelle River culvert at the grid road", 100, 94))
  field.correct(1, Junction { ..field.junctions[1], name: "NE 14-32-18 W2 main" })
  var bench = Bench.new(job_on(field))
  expect as_one_line(bench.press("")).contains("no pipe below 94.00 ft.")
  expect as_one_line(bench.press(down)).contains("trench bottom 98.00 → 96.83 ft.")
}

test "a pipe that drains two sections shows all of its acres" {
  var bench = Bench.new(job_on(two_mains()))
  screen = bench.press("{end}e" + down.repeat(4) + clear + "1280.25\r")
  expect shows(screen, "B1 Creek 1280.25 1280.25")
}

type NameLength = Int where 1 <= it <= 80

test "the selected pipe's numbers are shown whole, whatever they are and however long its name" (
  letters: NameLength,
  east: Coordinate,
  grounds: (Height, Height),
  acres: Area,
) {
  field = field_of([
    outlet("O".repeat(letters), grounds.0, -30_000),
    pipe("P".repeat(letters), (east, 1), grounds.1, 0, acres),
  ])
  var bench = Bench.new(Job { field, capacities: [Capacity { diameter: 120, slope: 0.1, acres }] })
  plan = copy bench.app.plan.value
  (some(laid), some(span)) = (plan.trenches[1], plan.span(1)) else panic("the table carries it")
  slope = laid.slope(span.length) else panic("it has a length")
  (upper, lower) = laid.depths(span)
  expect as_one_line(bench.press("")).contains("Ground {grounds.0} ft, no pipe below -30000.00 ft.")

  screen = bench.press(down)
  row = "{acres} {acres} 120\" {words.whole_feet(span.length)} {slope} {upper} →{lower}"
  expect shows(screen, row)
  if plan.approved(1) is not none {
    expect as_one_line(screen)
      .contains("Ground {grounds.1} ft, trench bottom {laid.upper} → {laid.lower} ft.")
  }
}

test "the screen counts the crossings, and tells of the selected pipe's" {
  var bench = Bench.new(job_with_crossing())
  screen = bench.press("")
  expect shows(screen, "The job has 1 crossing.") and not shows(screen, "'s pipe")
  expect shows(bench.press(down), "A's pipe crosses under B's, with 1.50 ft of room.")
  expect shows(bench.press(down + down), "B's pipe crosses over A's, with 1.50 ft of room.")
}

test "a preview that takes the last crossing away says nothing of crossings" {
  var bench = Bench.new(job_with_crossing())
  expect shows(bench.press(down + "m"), "The job has 1 crossing. A's pipe crosses under B's")
  expect not shows(bench.press(down), "cross")
  expect shows(bench.press(escape), "The job has 1 crossing.")
}

// C's pipe runs beside B's and lower, so that it meets A's.
test "a collision is told first, on the screen and on the list" {
  var job = job_with_crossing()
  job.field.add(pipe("C", (200, 0), 100.5, 1, 1))
  var bench = Bench.new(job)
  expect shows(
    bench.press(down),
    "The job has 2 crossings. A's pipe collides with C's. It crosses 1 more.",
  )
  expect bench.list().cut_text("A and B cross at").0.contains("collide at east 133, north 133.")
}

test "both warnings, a preview and the outline fit 80 by 24 together, with long names" {
  letters = each(1..=80)
  var job = job_with_crossing()
  job.capacities.push(Capacity { diameter: 8, slope: 0.1, acres: 0.5 })
  for at in 0..4 {
    job.field.correct(at, Junction { ..job.field.junctions[at], name: "{at}".repeat(letters) })
  }

  var bench = Bench.new(job)
  frame = bench.frame_after(down + "m{home}")
  screen = frame.text().words().list().join("")
  for expected in [
    "The table needs checking: two of its rows disagree.",
    "2 of 2 pipes approved.",
    "The job has 1 crossing. {if letters <= 30 { "{"2".repeat(letters)}'s" } else { "Its" }} pipe crosses under {"3".repeat(letters)}'s, with 1.50 ft of room.",
    "escape cancel",
  ] {
    expect screen.contains(expected.replace(" ", ""))
  }

  expect ui.highlighted_text(frame).contains("◎ 0")
}

test "the screen says how far the selected pipe is lowered and unsurveyed, until the load is undone" {
  var bench = Bench.new(job_with_top())
  bare = bench.list()
  bench.app.replace_shots(rolling_shots())
  screen = bench.press("")
  expect shows(screen, "Loaded 3 shots") and shows(screen, "The job has 3 shots.")

  top = bench.press(down)
  expect shows(top, "Top is approved. Ground 104.00 ft, trench bottom 100.00 → 96.00 ft.")
  expect shows(top, "Top's pipe is lowered 1.00 ft at east 500, north 0.")
    and shows(top, "Top's pipe is unsurveyed for 250 ft.")
  expect not shows(bench.press("u"), "lowered") and bench.list() == bare
}

test "a pipe that isn't approved can be lowered but not unsurveyed, and others the reverse" {
  (job, note): (Job, Str) = each(
    (
      surveyed(job_with_top(lowest: 96.5), rolling_shots()),
      "lowered 1.00 ft at east 500, north 0.",
    ),
    (surveyed(job_with_top(), [shot(500, 10.1, 101)]), "unsurveyed for 1,000 ft."),
  )
  var bench = Bench.new(job)
  screen = bench.press(down)
  expect shows(screen, "Top's pipe is {note}") and screen.count("Top's pipe is") == 1
}

// The screen's text with no spaces, so that it doesn't matter where a long name is broken.
fn has_all(screen: Str, sentences: [Str]) -> Bool {
  joined = screen.words().list().join("")
  sentences.all(sentence => joined.contains(sentence.replace(" ", "")))
}

// The crossing's job on a UTM grid, with a table that needs checking, and A lowered by a shot.
fn job_with_every_note(letters: Int) -> Job {
  var job = job_with_crossing()
  job.capacities.push(Capacity { diameter: 8, slope: 0.1, acres: 0.5 })
  for at in 0..4 {
    was = copy job.field.junctions[at]
    (east, north) = (was.east - 49_000_000.5, was.north - 49_000_000.5)
    job.field.correct(at, Junction { ..was, name: "{at}".repeat(letters), east, north })
  }

  surveyed(job, [shot(-48_999_900.5, -48_999_900.5, 99.25)])
}

test "so do the notes on the shots, in a preview or with a notice, and so do all the keys" {
  letters = each(1..=80)
  (keys, rest): (Str, List<Str>) = each(
    ("m{home}", ["2 of 2 pipes approved.", "escape cancel"]),
    ("u", ["There's nothing to undo.", "s set size", "b break", "g survey", "q quit"]),
  )
  var bench = Bench.new(job_with_every_note(letters))
  frame = bench.frame_after(down + keys)
  expect has_all(frame.text(), rest) and has_all(frame.text(), [
    "The table needs checking: two of its rows disagree.",
    "trench bottom 97.00 → 96.00 ft.",
    "is lowered 1.00 ft at east -48999900.5, north -48999900.5.",
    "is unsurveyed for 425 ft.",
    "with 2.50 ft of room.",
  ])
  expect ui.highlighted_text(frame).contains(if keys == "u" { "● 2" } else { "◎ 0" })
}

test "so does the longest reason, with its shot and the pipe that's to blame" {
  letters = each(1..=80)
  var job = job_with_every_note(letters)
  job.rules.max_depth = 5
  job.field.add(pipe("4".repeat(letters), (-48_999_000.5, -48_999_600.5), 103, 2, 1))
  job = surveyed(
    job,
    job.shots.value
      + [shot(-48_999_700.5, -48_999_700.5, 110), shot(-48_999_300.5, -48_999_600.5, 100)],
  )
  var bench = Bench.new(job)
  frame = bench.frame_after(down + down + each("u", "m{up}"))
  expect has_all(frame.text(), [
    "ft deep at east -48999700.5, north -48999700.5, which is past the machine's reach.",
    "at east -48999300.5, north -48999600.5.",
    "q quit",
  ])
  expect ui.highlighted_text(frame).contains("✗")
}

test "so does the junction that b names, under the longest reason" {
  letters = each(1..=80)
  var job = job_with_every_note(letters)
  job.rules.max_depth = 5
  job.field.add(pipe("4".repeat(letters), (-48_999_000.5, -48_999_600.5), 103, 2, 1))
  job = surveyed(
    with_size(job, "4".repeat(letters), 6),
    job.shots.value
      + [shot(-48_999_700.5, -48_999_700.5, 110), shot(-48_999_000.5, -48_999_600.5, 100)],
  )
  var bench = Bench.new(job)
  frame = bench.frame_after(down + down + "b")
  expect has_all(frame.text(), [
    "which is past the machine's reach.",
    "Check the ground of {"4".repeat(letters)}: a shot there lowered this pipe.",
    "q quit",
  ])
  expect ui.highlighted_text(frame).contains("✗")
}

test "the screen gives the selected pipe's chosen size, in a preview too, and even if it's unmet" {
  size: Diameter = each(4, 5)
  note = "Top's pipe has a chosen size of {size} inches."
  var bench = Bench.new(with_size(job_with_mid(), "Top", size))
  expect not shows(bench.press("") + bench.press(down), "has a chosen size")
  expect shows(bench.press(down), note)
  preview = bench.press("m{home}")
  expect shows(preview, "If Top drains to Ditch") and shows(preview, note)
}

test "no key is parted from its help where the line breaks" {
  var bench = Bench.new(job_with_mid())
  screen = bench.press(down)
  for help in ["s set size", "t table", "r rules", "g survey", "u undo", "q quit"] {
    expect shows(screen, help)
  }
}

test "a chosen size fits 80 by 24 with every other note, with long names" {
  letters = each(1..=80)
  (keys, help) = each(("m{home}", "escape cancel"), ("u", "s set size"))
  var bench = Bench.new(with_size(job_with_every_note(letters), "2".repeat(letters), 6))
  frame = bench.frame_after(down + keys)
  expect has_all(frame.text(), [
    "The table needs checking",
    "trench bottom 97.00 → 96.00 ft.",
    "has a chosen size of 6 inches.",
    "is lowered 1.00 ft",
    "is unsurveyed for 425 ft.",
    "with 2.50 ft of room.",
    help,
    "q quit",
  ])
  expect ui.highlighted_text(frame).contains(if keys == "u" { `6"*` } else { "◎ 0" })
}

// The selected pipe feeds one that has no size, because of another feeder's choice.
test "so it does with a reason that names two other pipes, in a job with shots or without" {
  letters = each(1..=80)
  var job = job_with_every_note(letters)
  if each(false, true) { job = surveyed(job, []) }
  for (digit, north, size) in [("4", -600, 6), ("5", -900, 120)] {
    job.field.add(
      pipe(digit.repeat(letters), (-48_999_000.5, -48_999_000.5 + Distance(north)), 103, 2, 1)
    )
    job = with_size(job, digit.repeat(letters), size)
  }

  var bench = Bench.new(job)
  frame = bench.frame_after(down.repeat(3) + each("u", "m{up}{up}"))
  expect has_all(frame.text(), [
    "below it isn't: a pipe upstream, from {"5".repeat(letters)}, can't be laid in its chosen size.",
    "has a chosen size of 6 inches.",
    "q quit",
  ])
  expect ui.highlighted_text(frame).contains("✗")
}

test "a reason that names the junction and the pipe that's to blame fits 80 by 24" {
  letters = each(1..=80)
  var job = job_with_every_note(letters)
  if each(false, true) { job = surveyed(job, []) }
  job.rules.max_depth = 5
  job.field.add(pipe("4".repeat(letters), (-48_999_000.5, -48_999_600.5), 103, 2, 1))
  hill = outlet("5".repeat(letters), 30_000, 90)
  job.field.add(Junction { ..hill, east: -48_999_700.5, north: -48_999_700.5 })
  var bench = Bench.new(job)
  frame = bench.frame_after(down + down + each("u", "m{up}"))
  expect has_all(frame.text(), [
    "ft deep at {hill.name}, which is past the machine's reach.",
    "q quit",
  ])
  expect ui.highlighted_text(frame).contains("✗")
}
