// Moves, deletions and undo, typed at the screen.
import ./bench { Bench, shows }
import ./field { Outlet }
import ./fixtures { job_on, shot, two_mains }
import ./keyboard { clear, down, end, escape, home, left, right, up }

test "a move is previewed, and then recalculates both mains" {
  var bench = Bench.new(job_on(two_mains()))
  expect shows(bench.press(down.repeat(3) + "m"), "Moving A2")
  screen = bench.press(down.repeat(3))
  expect shows(screen, "If A2 drains to B1: 5 of 5 pipes approved.")
  expect shows(screen, "Side view: A3 → Creek, 2,500 ft")
  expect shows(screen, `Approved pipe needed: 4" 900 ft · 6" 1,000 ft · 8" 2,000 ft`)
  expect bench.app.plan.job == job_on(two_mains())

  moved = bench.press("\r")
  expect shows(moved, `● A1 Ditch 10.00 13.00 8" 1,000 0.200 3.17 → 3.17`)
  expect shows(moved, `● B1 Creek 2.00 14.00 8" 1,000 0.200 3.17 → 3.17`)
  expect shows(moved, "● A2 B1") and shows(moved, "A2 is approved.")
  expect shows(moved, "27 acres drained, 27 at outlets")
}

test "a preview names the pipe that the move would spoil" {
  var field = two_mains()
  field.correct(5, Junction { ..field.junctions[5], drain: :outlet(Outlet { lowest: 96 }) })
  var bench = Bench.new(job_on(field))
  screen = bench.press(down.repeat(3) + "m" + down.repeat(3))
  expect shows(screen, "If A2 drains to B1: 2 of 5 pipes approved.")
  expect shows(
    screen,
    "A2 isn't approved, because B1 below it isn't: it would arrive 0.17 ft too low",
  )
}

test "a branch can't be connected inside itself, and Esc puts it back" {
  var bench = Bench.new(job_on(two_mains()))
  expect shows(bench.press(down + "m" + down + "\r"), "Moving A1")
  expect shows(bench.press(escape), "A1 is approved.")
  expect bench.app.plan.job == job_on(two_mains())
}

test "an outlet can't be picked up" {
  var bench = Bench.new(job_on(two_mains()))
  expect shows(bench.press("m"), "An outlet has no pipe to move.")
  expect not shows(bench.press(down), "An outlet has no pipe to move.")
}

test "nothing else can be changed while a branch is picked up" {
  var bench = Bench.new(job_on(two_mains()))
  moving = bench.press(down.repeat(2) + "dy" + down + "m" + end)
  expect shows(moving, "If A2 drains to B1")
  expect bench.press(each("u", "r", "t", "a", "e", "d", "o", "m", "g", "b", "s")) == moving
  expect not bench.app.wants_survey
}

test "a branch is deleted only after y" {
  var bench = Bench.new(job_on(two_mains()))
  expect shows(bench.press(down + "d"), "That also deletes 3 junctions upstream.")
  expect shows(bench.press("n"), "27 acres drained")
  screen = bench.press("dy")
  expect shows(screen, "2 acres drained, 2 at outlets") and shows(screen, "Ditch is an outlet.")
  expect shows(bench.press("dydy"), "This field has no drains yet.")
}

test "the question before a deletion names the branch, and Esc keeps it" {
  var bench = Bench.new(job_on(two_mains()))
  screen = bench.press(down.repeat(3) + "d")
  expect shows(screen, "Delete A2?") and shows(screen, "That also deletes 1 junction upstream.")
  expect not shows(bench.press(escape), "Delete A2?") and bench.app.plan.job == job_on(two_mains())
}

// The next key acts on this junction, so it has to be the one that's expected.
test "the cursor stays with the work, and undo takes it back there" {
  (keys, name) = each(
    ("oDugout\r5\r6\r100\r94\r", "Dugout"),
    ("aSlough\r300\r400\r101\r1\r", "Slough"),
    ("\r" + clear + "Bend\r", "Bend"),
    ("dy", "A1"),
    ("td" + escape, "A2"),
  )
  var bench = Bench.new(job_on(two_mains()))
  _ = bench.press(down.repeat(3))
  expect shows(bench.press(keys), "{name} is")
  _ = bench.press("u")
  expect bench.app.selected() == 2 and bench.app.plan.job == job_on(two_mains())
}

test "undo goes back through every change" {
  var bench = Bench.new(job_on(two_mains()))
  _ = bench.press(down.repeat(3) + "m" + down.repeat(3) + "\r" + "dy" + "r5\r")
  expect shows(bench.press("uuu"), "A2 is approved.")
  expect bench.app.plan.job == job_on(two_mains())
  expect shows(bench.press("u"), "There's nothing to undo.")
}

// Single keys, and whole forms, since random keys would seldom fill one in.
const gestures = [
  down,
  down,
  down,
  up,
  end,
  home,
  left,
  right,
  escape,
  "\r",
  "m",
  "m",
  "a",
  "e",
  "d",
  "y",
  "dy",
  "o",
  "t",
  "r",
  "u",
  "7",
  "aP\r500\r700\r103\r30\r",
  "aQ\r0\r0\r90\r0\r",
  "oO\r9\r9\r100\r99\r",
  "a10\r0.3\r70\r",
  "b",
  "bR\r",
  "s",
  "s4\r",
  "s8\r",
]

fn Bench.undo_everything(edit self) {
  while @app.notice != "There's nothing to undo." { _ = @press("u") }
}

test "whatever is pressed, the cursor is on a junction, and undo gets back to the start" (
  choices: List<u8>,
  columns: u8,
  rows: u8,
  has_shots: Bool,
) {
  var bench = Bench.new(job_on(two_mains()))
  if has_shots {
    bench.app.replace_shots([shot(500, 3, 100), shot(1500, 0, 100.5), shot(1000, 200, 101)])
  }

  bench.session.resize((columns, rows / 4))
  for choice in choices.first_items(40) {
    _ = bench.press(gestures[choice % gestures.size])
    expect (bench.app.selected() is none) == bench.app.plan.junctions().is_empty()
  }

  _ = bench.press(escape)
  bench.undo_everything()
  expect bench.app.plan.job == job_on(two_mains())
}

test "undo gets back from a form's entries typed into the wrong form" {
  var bench = Bench.new(job_on(two_mains()))
  _ = bench.press("\raP\r500\r700\r103\r30\r".repeat(14))
  _ = bench.press(escape)
  bench.undo_everything()
  expect bench.app.plan.job == job_on(two_mains())
}
