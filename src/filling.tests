// Forms as they are filled in at the screen. form.tests has what each entry accepts.
import ./bench { Bench, shows }
import ./field { Field, Name }
import ./fixtures { job_on, outlet, sample_job, two_mains }
import ./job { Capacity, Job, Rules }
import ./keyboard { clear, down, end, escape }

test "a field is entered from nothing, with Enter after each entry" {
  var bench = Bench.new(job_on(Field.new()))
  expect shows(bench.press(""), "This field has no drains yet.")
  _ = bench.press("oDitch\r0\r0\r100\r94\r")
  expect shows(bench.press("a"), "New junction, draining to Ditch")
  screen = bench.press("Quarter\r300\r400\r101\r9.5\r")
  expect shows(screen, `● Quarter Ditch 9.50 9.50 6" 500 0.200 3.00 → 3.00`)
  expect shows(screen, "Quarter is approved.") and not bench.session.has_quit()
}

test "a bad entry keeps the form open, and Esc changes nothing" {
  var bench = Bench.new(job_on(two_mains()))
  expect shows(bench.press("e" + down + "x\r"), "Enter feet from -50000000 to 50000000")
  expect not shows(bench.press(escape), "Change Ditch")
  expect bench.app.plan.job == job_on(two_mains())
}

test "a new rule lays every pipe again" {
  var bench = Bench.new(job_on(two_mains()))
  expect shows(
    bench.press("r" + down + clear + "3.5\r"),
    `● B1 Creek 2.00 2.00 4" 1,000 0.200 3.84 → 3.84`,
  )
}

test "a form's hint says what Enter will do" {
  var bench = Bench.new(sample_job())
  expect shows(bench.press("r"), "Enter done ↑↓")
  expect shows(bench.press(clear), "Enter next ↑↓")
  _ = bench.press(escape)
  expect shows(bench.press("o"), "Enter next ↑↓")
  expect shows(bench.press("Dugout\r5\r6\r100\r"), "Enter next ↑↓")
  expect shows(bench.press("94"), "Enter done ↑↓")
}

// Each entry is left as it opened, or typed over with one of these. Some are a name that's taken,
// or a size and slope that the table has.
const answers = ["4", "0.1", "7", "7", "Ditch", ""]

fn check_hints(opening: Str, choices: [u8?]) {
  var bench = Bench.new(job_on(two_mains()))
  var screen = bench.press(opening)
  for choice in choices {
    if choice is some(at) { screen = bench.press(clear + answers[at % answers.size]) }

    // This tries Enter on a copy, so that the form can still be typed into.
    var trial = copy bench.app
    trial.send_form()
    closes = trial.mode is :browsing
    expect shows(screen, "Enter done ↑↓") == closes and shows(screen, "Enter next ↑↓") != closes
    screen = bench.press(down)
  }

  says_done = shows(screen, "Enter done ↑↓")
  expect shows(bench.press("\r"), "Esc cancel") != says_done
}

const form_keys = ["o", "a", "e", "{end}e", "r", "ta", "te", "{end}s"]

test "in any form, the hint says done just when Enter would close it" (
  form: u8,
  choices: List<u8?>,
) {
  check_hints(form_keys[form % form_keys.size], choices.first_items(10))
}

test "the hint says next when every entry is good, but the name or the row is taken" {
  check_hints("o", [4, 2, 2, 2, 2, 2])
  check_hints("ta", [0, 1, 2, 2])
}

test "a form that changes nothing leaves nothing to undo" {
  var bench = Bench.new(job_on(two_mains()))
  expect shows(bench.press("e\ru"), "There's nothing to undo.")
}

test "looking at a row of a table that was written by hand doesn't reorder it" {
  var job = job_on(two_mains())
  job.capacities.reverse()
  var bench = Bench.new(copy job)
  _ = bench.press("te\r")
  expect bench.app.plan.job == job and shows(bench.press("u"), "There's nothing to undo.")
}

// A job.json that's written by hand can have these in any order, and spaces around a name.
test "no form that's sent as it opened is a change, in any job that can be opened" (
  rules: Rules,
  rows: List<Capacity>,
  name: Name,
  padding: (Bool, Bool),
) {
  var job = Job { rules }
  for row in rows.first_items(5) {
    if not job.capacities.any(other => (other.diameter, other.slope) == (row.diameter, row.slope)) {
      job.capacities.push(row)
    }
  }

  padded = "{if padding.0 { " " } else { "" }}{name}{if padding.1 { " " } else { "" }}"
  job.field.add(outlet(padded, 100, 94))
  var bench = Bench.new(Job.from_saved(job.to_saved()))
  bench.app.note_saved()
  _ = bench.press("e\r" + "r\r" + "t" + ("e\r" + down).repeat(job.capacities.size))
  expect bench.app.plan.job == job and bench.app.saving is :done
  expect shows(bench.press("u"), "There's nothing to undo.")
}
