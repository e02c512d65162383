// These tests run the real main on a fake terminal. Time is simulated, so waiting takes no time.
import sockets { FakeSignals }
import system { FakeDisk, FakeEnv, FakeLog, FakeStdin, FakeStdout }
import unix { FakeTerminal }
import ./fixtures { job_on, job_with_mid, job_with_top, rolling_shots, shot, surveyed, two_mains }
import ./job { Capacity }
import ./keyboard { clear, ctrl_c, ctrl_z, down, end, escape, home, up }
import ./measures { Acres }
import ./plan { Plan }

with Env = FakeEnv { vars: Map(), arguments: ["north"] },
  Fs, Disk, FileInfo, FileControl = FakeDisk.new(),
  Log = FakeLog.new(),
  Signals = FakeSignals.new(),
  Stdin = FakeStdin { input: [], stays_open: true },
  Stdout, Console = FakeStdout.new(),
  Terminal = FakeTerminal.new()

// These keys move A2 from the first of the two mains to the second.
const move_keys = "{down.repeat(3)}m{end}\r"

fn put_two_mains() {
  Fs.files["north/job.json"] = job_on(two_mains()).to_saved().into_bytes()
}

fn saved_job() -> List<u8>? { Fs.files.get("north/job.json") }

fn saved_list() -> Text { io.read_text("north/digging-list.txt") }

test "a saved job is shown, q quits, and the terminal is put back" {
  // If the q were lost, the program would rightly keep running.
  run_as_written()
  put_two_mains()
  Stdin.after(2s, "q")
  expect main() == 0 and Terminal.mode is :normal
  expect Stdout.out.contains("Ditch")
}

test "Ctrl-C isn't a success" {
  run_as_written()
  Stdin.after(1s, ctrl_c)
  expect main() == 130
}

test "the terminal is put back after SIGTERM" {
  run_as_written()  // If the signal were lost, the program would rightly keep running.
  Signals.after(1s, :term)
  _ = main()
  expect Terminal.mode is :normal and Signals.exit_signal == :term
}

test "the program says so if there's no terminal" {
  Terminal.attached = false
  expect main() == 1 and Log.lines.any(line => line.contains("can't use the terminal"))
}

test "the program needs exactly one folder" {
  (folders, count): (List<Text>, Str) = each(([], "too few"), (["north", "south"], "too many"))
  Env.arguments = folders
  expect main() == 2 and Stdout.out.is_empty()
  expect Log.lines.any(line => line.contains("{count} arguments for FOLDER"))
}

test "a file that isn't a job is left alone" {
  run_as_written()
  Fs.files["north/job.json"] = copy "shopping list".bytes
  expect main() == 1 and Fs.files["north/job.json"] == "shopping list"
  expect Log.lines.any(line => line.contains("can't read job.json"))
}

test "a job.json that can't be read isn't taken for a new job" {
  run_as_written()
  put_two_mains()
  Fs.denied = ["north/job.json"]
  Stdin.after(1s, "oDitch\r0\r0\r100\r94\rq")
  expect main() == 1 and Log.lines.any(line => line.contains("can't read job.json"))
  expect Fs.files["north/job.json"] == job_on(two_mains()).to_saved()
}

test "a job that uses a name twice says which" {
  run_as_written()
  Fs.files["north/job.json"] = job_on(two_mains()).to_saved().replace(`"A2"`, `"L"`).into_bytes()
  expect main() == 1 and Log.lines.any(line => line.contains("can't both be called L"))
}

test "a job whose table has a row twice says which, and is left alone" {
  run_as_written()
  var job = job_on(two_mains())
  job.capacities.push(Capacity { diameter: 4, slope: 0.1, acres: 300 })
  Fs.files["north/job.json"] = job.to_saved().into_bytes()
  expect main() == 1 and Fs.files["north/job.json"] == job.to_saved()
  expect Log.lines.any(line => line.contains("the pipe table has two rows for 4 inches at 0.100%"))
  expect not io.exists("north/digging-list.txt")
}

test "a new job is saved with its digging list, and opens again" {
  run_as_written()
  Stdin.after(1s, "ta6\r0.1\r12\rt" + "oDitch\r0\r0\r100\r94\r" + "aSlough\r300\r400\r101\r9\rq")
  expect main() == 0 and saved_list().contains("6 in  500.0 ft")
  expect open("north").plan.approved(1)?.diameter == 6
}

test "a change is saved without waiting for the end" {
  run_as_written()
  put_two_mains()
  Stdin.after(1s, move_keys)
  Stdin.after(2s, "q")
  var app = open("north")
  _ = run_on_screen("north", edit app)
  expect saved_list().contains("8 in  2,000.0 ft")
}

test "a change just before a hangup is saved" {
  run_as_written()
  put_two_mains()
  Stdin.after(1s, move_keys)
  Signals.after(1010ms, :hup)
  _ = main()
  expect saved_list().contains("8 in  2,000.0 ft")
}

test "a list that doesn't match the job is written again" {
  run_as_written()
  put_two_mains()
  Fs.files["north/digging-list.txt"] = copy "last year's".bytes
  Stdin.after(1s, "q")
  expect main() == 0 and saved_list().contains("8 in  1,000.0 ft")
}

test "only looking at a job writes nothing, so it can be done on a full disk" {
  run_as_written()
  io.make_folders("north")
  folder.save("north", Plan.new(job_on(two_mains())))
  Fs.free_bytes = 0
  Stdin.after(1s, "{down}e\rtt")
  Stdin.after(2s, "q")
  expect main() == 0 and saved_list().contains("8 in  1,000.0 ft")
}

test "a list whose job.json has gone is kept until something is entered" {
  run_as_written()
  Fs.files["north/digging-list.txt"] = copy "the only copy".bytes
  Stdin.after(2s, "q")
  expect main() == 0 and saved_list() == "the only copy" and not io.exists("north/job.json")
}

test "a list whose job.json has gone isn't lost to the first entry, even at the last moment" {
  run_as_written()
  Fs.files["north/digging-list.txt"] = copy "the only copy".bytes
  Stdin.after(1s, "oDitch\r0\r0\r100\r94\rq")
  expect main() == 0 and saved_list().contains("Ditch")
  expect Fs.files.get("north/kept-1-digging-list.txt") is some(kept) and kept == "the only copy"
  expect Log.lines.any(line => line.contains("kept-1-digging-list.txt"))
}

test "a missing list is written even if there's no terminal" {
  run_as_written()
  put_two_mains()
  Terminal.attached = false
  expect main() == 1 and saved_list().contains("8 in  1,000.0 ft")
}

test "a job that can't be saved says so, and is printed at the end" {
  run_as_written()
  io.make_folders("north")
  Fs.free_bytes = 0
  Stdin.after(1s, "oDitch\r0\r0\r100\r94\r")
  Stdin.after(2s, "q")
  expect main() == 1
  expect Stdout.out.contains("Not saved") and Stdout.out.contains(`"name": "Ditch"`)
}

test "shots stay with the job when survey.csv has gone, and g then says that it's missing" {
  run_as_written()
  Fs.files["north/job.json"] = job_with_top().to_saved().into_bytes()
  Fs.files["north/survey.csv"] = copy "east,north,ground\n250,0,101\n500,0,101\n750,0,105\n".bytes
  Stdin.after(1s, "gq")
  expect main() == 0

  io.remove("north/survey.csv")
  var app = open("north")
  load_survey("north", edit app)
  expect app.notice == "Not loaded: survey.csv: no such file or folder."
  expect app.plan.job == surveyed(job_with_top(), rolling_shots()) and app.saving is :done
}

// Presses g in a job that already has a shot.
fn after_loading(survey: Str) -> App {
  Fs.files["north/survey.csv"] = copy survey.bytes
  var app = App.new(surveyed(job_with_mid(), [shot(700, 0, 101)]))
  load_survey("north", edit app)
  app
}

test "a line with a stray comma refuses the survey, and its cells are counted" {
  run_as_written()
  (headings, line, counts) = each(
    ("east,north,ground", "1,500,0,98.5", "4 cells under 3 headings"),
    ("east,north,ground", "500,0,1,872.50", "4 cells under 3 headings"),
    ("east,north,ground", "1500,0,98.5,", "4 cells under 3 headings"),
    ("east,north,ground,note", "1,500,0,98.5,", "5 cells under 4 headings"),
    ("note,east,north,ground", "stakes 3,4,1500,0,98.5", "5 cells under 4 headings"),
  )
  app = after_loading("{headings}\n{line}\n")
  expect app.notice == "Not loaded: line 2 of survey.csv: it has {counts}."
  expect app.plan.job.shots.value == [shot(700, 0, 101)]
}

test "a quoted comma, a long line of empty cells and a short line are all accepted" {
  run_as_written()
  app = after_loading("east,north,ground,note\n1500,0,98.5,\"wet, soft\"\n,,,,,,\n500,0,100.5\n")
  expect app.notice == "Loaded 2 shots from survey.csv."
  top = app.plan.value.approved(2) else panic("Top is approved")
  expect top.lowering?.by == 3 and top.upper == 96 and top.lower == 95
}

// Types each batch of keys a second after the one before, and then Ctrl-C.
fn after_typing(batches: [Str]) -> App {
  var app = App.new(job_on(two_mains()))
  for at, keys in batches { Stdin.after(1s * (at + 1), keys) }
  Stdin.after(1s * (batches.size + 1), ctrl_c)
  _ = run_on_screen("north", edit app)
  app
}

// Delete, Shift-Tab, F1, and the other code that a terminal may send for Up.
const rare_keys: List<Text> = ["\x1b[3~", "\x1b[Z", "\x1bOP", "\x1bOA"]

// Every ASCII character but Ctrl-C, Ctrl-Z and q, which leave the screen, and some longer keys.
fn next_keys() -> List<Text> {
  ascii = List.filled_by(128, code => "{Char(u8(code))}")
  ascii.filter(key => not [ctrl_c, ctrl_z, "q"].has(key)) + ["é", up, down, home] + rare_keys
}

test "whatever key arrives with Esc, the two act as if there were a pause between them" {
  set_time_limit(120s)
  run_as_written()
  io.make_folders("north")

  // An edit, the question before a deletion, a move and the table's page.
  begun = each("e{clear}Coulee", "{down}d", "{down}m{end}", "t")
  key = each(next_keys())
  slow = after_typing([begun, escape, key, "\r"])
  quick = after_typing(["{begun}{escape}{key}\r"])
  expect quick.plan.job == job_on(two_mains())
  expect (quick.page, quick.cursor) == (slow.page, slow.cursor) and quick.mode == slow.mode
}

test "a job can't be open twice" {
  run_as_written()
  _lock = folder.reserve("north")
  expect main() == 1 and Log.lines.any(line => line.contains("already open"))
}

// A day in which someone else also changes the folder. A save that has a `fault` fails at that
// change to the disk, if it makes so many.
type Fault = Int where 0 <= it <= 24

type Event =
  | change(fault: Fault?)
  | undo(fault: Fault?)
  | retry(fault: Fault?)
  | put_job
  | put_damaged_job
  | put_lone_list

type Day = List<Event> where it.size <= 12

// Leaves out the hidden files that a failed save may not have cleared up.
fn visible_files() -> Map<Text, List<u8>> {
  var files = Fs.files
  files.retain((name, _) => not name.contains("/."))
  files
}

// Saves, and checks that this lost none of the files that are `theirs`, and copied no others.
fn check_save(edit app: App, fault: Fault?, theirs: [List<u8>], is_last: Bool = false) {
  before = visible_files()
  Fs.failing_changes = if fault is some(at) { [at] } else { [] }
  if is_last {
    save_or_print("north", edit app)
  } else {
    save("north", edit app, :working) catch _ { expect fault is not none }
  }

  Fs.failing_changes = []

  after = visible_files()
  for _, contents in before {
    expect not theirs.has(contents) or after.values().has(contents)
  }

  copies = after.filter((name, _) => name != "north/job.json" and name != "north/digging-list.txt")
  for name, contents in copies {
    expect theirs.has(contents) and copies.count((_, other) => other == contents) == 1
    expect before.get(name) is none or before[name] == contents
  }
}

fn check_day(has_job: Bool, events: [Event]) {
  run_as_written()
  io.make_folders("north")
  if has_job { put_two_mains() }
  var app = open("north"), theirs = List<List<u8>>(), left_by_others = saved_job()
  for number, event in events {
    match event {
      :change(fault) => {
        app.open_form(:rules)
        if edit app.mode is :filling(form) { form.entries[1].typed = "{number + 3}" }
        app.send_form()
        check_save(edit app, fault, theirs)
      }
      :undo(fault) => {
        app.undo()
        check_save(edit app, fault, theirs)
      }
      :retry(fault) => check_save(edit app, fault, theirs)
      :put_job => {
        other = Job { capacities: [Capacity { diameter: 4, slope: 1, acres: Acres(number) }] }
        theirs.push(other.to_saved().into_bytes())
        io.save("north/job.json", other.to_saved())
      }
      :put_damaged_job => {
        theirs.push("\{ half of job {number}".into_bytes())
        io.save("north/job.json", theirs[theirs.size - 1])
      }
      :put_lone_list => {
        theirs.push("list {number}".into_bytes())
        io.remove("north/job.json")
        io.save("north/digging-list.txt", theirs[theirs.size - 1])
      }
    }

    // A list that has a job.json beside it is made from that, so it's nobody's only copy.
    if event is :put_job | :put_damaged_job { io.remove("north/digging-list.txt") }
    if event is :put_job | :put_damaged_job | :put_lone_list { left_by_others = saved_job() }
  }

  // After any change, the day ends with the window's job. With none, job.json is left alone.
  check_save(edit app, none, theirs, is_last: true)
  if events.any(event => event is :change(_)) {
    expect folder.load("north") == app.plan.job and folder.has_list_for("north", app.plan.value)
  } else {
    expect saved_job() == left_by_others
  }
}

test "no day loses the window's work or what someone else put there, or copies the window's own" (
  has_job: Bool,
  events: Day,
) {
  check_day(has_job, events)
}

test "wherever a save fails, nobody's work is lost, and the window's own isn't copied" {
  fault = each(0..=24)
  check_day(true, [
    each(Event.put_job, :put_damaged_job, :put_lone_list),
    :change(fault),
    :change(fault),
    :retry(none),
    :put_job,
    :undo(none),
  ])
}

test "a change counts at the end even if it was undone" {
  check_day(each(true, false), [
    :change(none),
    :undo(none),
    each(Event.put_job, :put_damaged_job, :put_lone_list),
  ])
}

test "a list that's still to be written is no reason to replace job.json or bring it back" {
  check_day(true, [:retry(0), each(Event.put_job, :put_damaged_job, :put_lone_list)])
}
