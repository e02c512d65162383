import extra/tui { Color }
import ./bench { Bench, as_one_line, shows }
import ./field { Junction }
import ./fixtures { field_of, job_on, job_with_mid, outlet, pipe, troubled_job, two_mains }
import ./job { Capacity, Job }
import ./keyboard { clear, down, end, home, left, right }
import ./measures { Area, Coordinate, Height }

test "the outline shows each pipe's flow, size, slope and depths" {
  var bench = Bench.new(job_on(two_mains()))
  screen = bench.press(down)
  expect shows(screen, "27 acres drained, 27 at outlets 5 of 5 pipes approved")
  expect shows(screen, "◎ Ditch outlet 25.00")
  expect shows(screen, `● A1 Ditch 10.00 25.00 8" 1,000 0.117 4.00 → 3.17`)
  expect shows(screen, `├─● L A1 3.00 3.00 4" 400 0.250 2.84 → 2.84`)
  expect shows(screen, "A1 is approved. Ground 102.00 ft, trench bottom 98.00 → 96.83 ft.")
  expect screen.count("A1 is approved") == 1
}

test "a pipe with no size has no numbers, and feet of pipe are rounded up" {
  var bench = Bench.new(troubled_job())
  screen = bench.press("")
  expect shows(screen, "✗ Flood Ditch 70.00 71.00 - 500 - -")
  expect shows(screen, `Approved pipe needed: 4" 142 ft`)
  expect shows(screen, "Ditch is an outlet. Ground 100.00 ft, no pipe below 90.00 ft.")

  var without_table = Bench.new(Job { field: two_mains() })
  expect shows(without_table.press(""), "Approved pipe needed: none")
}

test "the title bar doesn't say saved while a change is waiting" {
  var bench = Bench.new(job_on(two_mains()))
  bench.app.note_saved()
  expect shows(bench.press(down), "approved saved")
  expect not shows(bench.press("dy"), "saved")
}

test "Left folds a branch, and Right unfolds it" {
  var bench = Bench.new(job_on(two_mains()))
  screen = bench.press(down + left)
  expect shows(screen, "● A1 +3") and not shows(screen, "● A3")
  expect shows(bench.press(right), "● A3")
}

test "a fold lasts through other changes, and opens to show what's put inside it" {
  var bench = Bench.new(job_on(two_mains()))
  screen = bench.press(down + left + "{end}e" + clear + "B2\r")
  expect shows(screen, "● A1 +3") and shows(screen, "B2 is approved.")
  expect shows(bench.press("m{home}" + down + "\r"), "├─✗ B2 A1")
  expect shows(bench.press("u"), "B2 is approved.")
}

test "a pipe with a problem of its own is red, and one that only waits on another is yellow" {
  (name, color) = each(("Good", Color.usual), ("Flood", :red), ("Beyond", :yellow))
  var bench = Bench.new(troubled_job())
  bench.session.resize((80, 40))
  runs = bench.frame_after("").runs().flat_map(line => copy line)
  row = runs.first_where(run => run.text.contains("✗ {name}") or run.text.contains("● {name}"))
  expect row?.style.color == color
}

test "the side view follows the cursor" {
  var bench = Bench.new(job_on(two_mains()))
  expect shows(bench.press(""), "Side view: A3 → Ditch, 2,500 ft")
  expect shows(bench.press(down + down), "Side view: L → Ditch, 1,400 ft")
}

test "a long name doesn't push a trench's bottom, or an outlet's level, off the screen" {
  var field = two_mains()
  field.correct(0, outlet("Qu'Appelle River culvert at the grid road", 100, 94))
  field.correct(1, Junction { ..field.junctions[1], name: "NE 14-32-18 W2 main" })
  var bench = Bench.new(job_on(field))
  expect as_one_line(bench.press("")).contains("no pipe below 94.00 ft.")
  expect as_one_line(bench.press(down)).contains("trench bottom 98.00 → 96.83 ft.")
}

test "a pipe that drains two sections shows all of its acres" {
  var bench = Bench.new(job_on(two_mains()))
  screen = bench.press("{end}e" + down.repeat(4) + clear + "1280.25\r")
  expect shows(screen, "B1 Creek 1280.25 1280.25")
}

type NameLength = Int where 1 <= it <= 80

test "the selected pipe's numbers are shown whole, whatever they are and however long its name" (
  letters: NameLength,
  east: Coordinate,
  grounds: (Height, Height),
  acres: Area,
) {
  field = field_of([
    outlet("O".repeat(letters), grounds.0, -30_000),
    pipe("P".repeat(letters), (east, 1), grounds.1, 0, acres),
  ])
  var bench = Bench.new(Job { field, capacities: [Capacity { diameter: 120, slope: 0.1, acres }] })
  plan = copy bench.app.plan.value
  (some(laid), some(span)) = (plan.trenches[1], plan.span(1)) else panic("the table carries it")
  slope = laid.slope(span.length) else panic("it has a length")
  (upper, lower) = laid.depths(span)
  expect as_one_line(bench.press("")).contains("Ground {grounds.0} ft, no pipe below -30000.00 ft.")

  screen = bench.press(down)
  row = "{acres} {acres} 120\" {words.whole_feet(span.length)} {slope} {upper} →{lower}"
  expect shows(screen, row)
  if plan.approved(1) is not none {
    expect as_one_line(screen)
      .contains("Ground {grounds.1} ft, trench bottom {laid.upper} → {laid.lower} ft.")
  }
}

test "no key is parted from its help where the line breaks" {
  var bench = Bench.new(job_with_mid())
  screen = bench.press(down)
  for help in ["s set size", "t table", "r rules", "g survey", "u undo", "q quit"] {
    expect shows(screen, help)
  }
}
