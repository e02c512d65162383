// However much the screen has to say, it fits 80 by 24 with names of up to 80 letters. Each name is
// one digit, repeated, which is the junction's position in the job.
import extra/term_ui as ui
import ./bench { Bench }
import ./field { Junction }
import ./fixtures { job_with_crossing, outlet, pipe, shot, surveyed, with_size }
import ./job { Capacity, Job }
import ./keyboard { down, home, up }
import ./measures { Distance }
import ./shots { Shot }

// After the keys, the screen has all of the sentences, and still shows the outline's selected row.
fn expect_to_fit(take job: Job, keys: Str, sentences: [Str], selected_row: Str) {
  var bench = Bench.new(job)
  frame = bench.frame_after(keys)

  // With no spaces, it doesn't matter where a long name is broken.
  screen = frame.text().words().list().join("")
  for sentence in sentences { expect screen.contains(sentence.replace(" ", "")) }
  expect ui.highlighted_text(frame).contains(selected_row)
}

// Pipe 2 crosses under pipe 3, and the table needs checking.
fn job_with_warnings(letters: Int) -> Job {
  var job = job_with_crossing()
  job.capacities.push(Capacity { diameter: 8, slope: 0.1, acres: 0.5 })
  for at in 0..4 {
    job.field.correct(at, Junction { ..job.field.junctions[at], name: "{at}".repeat(letters) })
  }

  job
}

// That job on a UTM grid, with pipe 2 lowered by a shot.
fn job_with_every_note(letters: Int) -> Job {
  var job = job_with_warnings(letters)
  for at in 0..4 {
    was = copy job.field.junctions[at]
    (east, north) = (was.east - 49_000_000.5, was.north - 49_000_000.5)
    job.field.correct(at, Junction { ..was, east, north })
  }

  surveyed(job, [shot(-48_999_900.5, -48_999_900.5, 99.25)])
}

// It also has pipe 4, which feeds pipe 2, and these shots. The machine digs 5 ft.
fn job_with_feeder(letters: Int, shots: [Shot] = []) -> Job {
  var job = job_with_every_note(letters)
  job.rules.max_depth = 5
  job.field.add(pipe("4".repeat(letters), (-48_999_000.5, -48_999_600.5), 103, 2, 1))
  surveyed(job, job.shots.value + shots)
}

// This takes pipe 2 past the machine's reach.
const knoll = shot(-48_999_700.5, -48_999_700.5, 110)

test "both warnings fit the screen with a preview" {
  letters = each(1..=80)
  owner = if letters <= 30 { "{"2".repeat(letters)}'s" } else { "Its" }
  sentences: List<Str> = [
    "The table needs checking: two of its rows disagree.",
    "2 of 2 pipes approved.",
    "The job has 1 crossing. {owner} pipe crosses under {"3".repeat(letters)}'s, with 1.50 ft of room.",
    "escape cancel",
  ]
  expect_to_fit(job_with_warnings(letters), "{down}m{home}", sentences, "◎ 0")
}

test "the notes on shots fit the screen with a preview, or with a notice and all the keys" {
  (keys, rest, row): (Str, List<Str>, Str) = each(
    ("m{home}", ["2 of 2 pipes approved.", "escape cancel"], "◎ 0"),
    ("u", ["There's nothing to undo.", "s set size", "b break", "g survey", "q quit"], "● 2"),
  )
  notes: List<Str> = [
    "The table needs checking: two of its rows disagree.",
    "trench bottom 97.00 → 96.00 ft.",
    "is lowered 1.00 ft at east -48999900.5, north -48999900.5.",
    "is unsurveyed for 425 ft.",
    "with 2.50 ft of room.",
  ]
  expect_to_fit(job_with_every_note(each(1..=80)), down + keys, notes + rest, row)
}

test "a chosen size fits the screen with every other note" {
  letters = each(1..=80)
  (keys, help, row) = each(("m{home}", "escape cancel", "◎ 0"), ("u", "s set size", `6"*`))
  job = with_size(job_with_every_note(letters), "2".repeat(letters), 6)
  sentences: List<Str> = [
    "The table needs checking",
    "trench bottom 97.00 → 96.00 ft.",
    "has a chosen size of 6 inches.",
    "is lowered 1.00 ft",
    "is unsurveyed for 425 ft.",
    "with 2.50 ft of room.",
    help,
    "q quit",
  ]
  expect_to_fit(job, down + keys, sentences, row)
}

test "a reason that names a shot and the pipe that's to blame fits the screen" {
  job = job_with_feeder(each(1..=80), [knoll, shot(-48_999_300.5, -48_999_600.5, 100)])
  sentences: List<Str> = [
    "ft deep at east -48999700.5, north -48999700.5, which is past the machine's reach.",
    "at east -48999300.5, north -48999600.5.",
    "q quit",
  ]
  expect_to_fit(job, down + down + each("u", "m{up}"), sentences, "✗")
}

test "a reason that names a junction and the pipe that's to blame fits the screen" {
  letters = each(1..=80)
  var job = job_with_feeder(letters)
  if each(false, true) { job = surveyed(job, []) }
  hill = outlet("5".repeat(letters), 30_000, 90)
  job.field.add(Junction { ..hill, east: knoll.east, north: knoll.north })
  reason = "ft deep at {hill.name}, which is past the machine's reach."
  expect_to_fit(job, down + down + each("u", "m{up}"), [reason, "q quit"], "✗")
}

// The selected pipe feeds one that has no size, because of another feeder's choice.
test "a reason that names two other pipes fits the screen, in a job with shots or without" {
  letters = each(1..=80)
  var job = job_with_every_note(letters)
  if each(false, true) { job = surveyed(job, []) }
  for (digit, north, size) in [("4", -600, 6), ("5", -900, 120)] {
    job.field.add(
      pipe(digit.repeat(letters), (-48_999_000.5, -48_999_000.5 + Distance(north)), 103, 2, 1)
    )
    job = with_size(job, digit.repeat(letters), size)
  }

  sentences: List<Str> = [
    "below it isn't: a pipe upstream, from {"5".repeat(letters)}, can't be laid in its chosen size.",
    "has a chosen size of 6 inches.",
    "q quit",
  ]
  expect_to_fit(job, down.repeat(3) + each("u", "m{up}{up}"), sentences, "✗")
}

test "the junction that b names fits the screen under the longest reason" {
  letters = each(1..=80)
  feeder = "4".repeat(letters)
  job = job_with_feeder(letters, [knoll, shot(-48_999_000.5, -48_999_600.5, 100)])
  sentences: List<Str> = [
    "which is past the machine's reach.",
    "Check the ground of {feeder}: a shot there lowered this pipe.",
    "q quit",
  ]
  expect_to_fit(with_size(job, feeder, 6), "{down}{down}b", sentences, "✗")
}
