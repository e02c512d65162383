// These tests run the real main as a process on a simulated machine, and look at its files and its
// screen while it's still running, since the save at the end would hide one that was missed.
import unix
import extra/tui
import server/scenarios { DiskFault, HostProcess, becomes_true }
import ./digging_list
import ./field { Junction }
import ./fixtures {
  job_on, job_with_mid, outlet, pipe, rolling_shots, sample_file, sample_job, shot, surveyed,
  two_mains,
}
import ./job { Capacity, Job }
import ./keyboard { clear, ctrl_c, down, end, escape, up }
import ./main
import ./plan { Plan }

fn open_window() -> HostProcess {
  window = scenarios.start_command("north", has_terminal: true)
  expect becomes_true(1s, () => screen(window).contains("quit"))
  window
}

fn screen(window: HostProcess) -> Text {
  var pane = tui.Pane.new(80, 24, 0)
  _ = pane.push(window.terminal_output().bytes)
  pane.frame(0).text()
}

// "saved" is in the title bar, and "Not saved" is near the bottom.
fn says_saved(window: HostProcess) -> Bool {
  screen(window).lines()[0].contains("saved") and not screen(window).contains("Not saved")
}

fn says_not_saved(window: HostProcess) -> Bool {
  screen(window).contains("Not saved") and not screen(window).lines()[0].contains("saved")
}

fn both_files_hold(job: Job) -> Bool {
  scenarios.read_file("north/job.json") == job.to_saved()
    and scenarios.read_file("north/digging-list.txt") == digging_list.text(Plan.new(job))
}

const rolling_survey = "east,north,ground\n250,0,101\n500,0,101\n750,0,105\n"

// Opens a folder that has this job.json and `rolling_survey`, and waits until the job is saved.
fn with_open(job_file: [u8], scene: fn(HostProcess)) {
  job = Job.from_saved(job_file)
  scenarios.run(main.main, autostart: false, () => {
    scenarios.write_file("north/job.json", job_file)
    scenarios.write_file("north/survey.csv", rolling_survey)
    window = open_window()
    expect becomes_true(1s, () => both_files_hold(job) and says_saved(window))
    scene(window)
  })
}

const two_mains_file = job_on(two_mains()).to_saved()
const mid_file = job_with_mid().to_saved()

table Change    | keys: Str {
  add_outlet    | "oDugout\r5\r6\r100\r94\r"
  add_pipe      | "aSlough\r300\r400\r101\r9\r"
  edit_junction | "e{clear}Coulee\r"
  move_branch   | "{down.repeat(3)}m{end}\r"
  delete_branch | "{down}{down}dy"
  choose_size   | "{end}s8\r"
  edit_rules    | "r{clear}0.2\r"
  add_row       | "ta10\r0.1\r40\r"
  edit_row      | "te{clear}3\r"
  delete_row    | "td"
  load_survey   | "g"
}

// The job on two mains after the change, worked out without the screen or the forms.
fn job_after(change: Change) -> Job {
  var job = job_on(two_mains())
  match change {
    :add_outlet => job.field.add(Junction { ..outlet("Dugout", 100, 94), east: 5, north: 6 })
    :add_pipe => job.field.add(pipe("Slough", (300, 400), 101, 0, 9))
    :edit_junction => job.field.correct(0, outlet("Coulee", 100, 94))
    :move_branch => _ = job.field.move_branch(2, 6)
    :delete_branch => job.field.remove_branch(4)
    :choose_size => job.field.choose_size(6, 8)
    :edit_rules => job.rules.min_slope = 0.2
    :add_row => job.capacities.push(Capacity { diameter: 10, slope: 0.1, acres: 40 })
    :edit_row => job.capacities[0].diameter = 3
    :delete_row => _ = job.capacities.remove(0)
    :load_survey => job = surveyed(job, rolling_shots())
  }

  job
}

test "every kind of change reaches both files, and so does its undo" with scenarios {
  change = each(Change.all)
  changed = job_after(change)
  with_open(two_mains_file, window => {
    window.type_text(change.keys)
    expect becomes_true(1s, () => both_files_hold(changed) and says_saved(window))
    window.type_text("u")
    expect becomes_true(1s, () => both_files_hold(job_on(two_mains())) and says_saved(window))
  })
}

test "a change is saved whatever is done next" with scenarios {
  // A form, the question before a deletion, the preview of a move, and the table's page.
  next = each("r", "d", "{down}m{end}", "t")
  changed = job_after(:edit_rules)
  with_open(two_mains_file, window => {
    window.type_text(Change.edit_rules.keys + next)
    expect becomes_true(1s, () => both_files_hold(changed))
    expect scenarios.consistently(2s, () => both_files_hold(changed))
  })
}

test "keys that never pause don't hold up a save" with scenarios {
  changed = job_after(:move_branch)
  with_open(two_mains_file, window => {
    window.type_text(Change.move_branch.keys)
    for _ in 0..10 {
      window.type_text(up)
      scenarios.wait(100ms)
    }

    expect both_files_hold(changed)
  })
}

test "a save that fails is tried again until it works, with no key pressed" with scenarios {
  fault = each(DiskFault.full, :error)
  changed = job_after(:move_branch)
  with_open(two_mains_file, window => {
    scenarios.set_disk_fault(fault)
    window.type_text(Change.move_branch.keys)
    expect becomes_true(1s, () => says_not_saved(window))
    expect scenarios.consistently(10s, () => says_not_saved(window))

    scenarios.set_disk_fault(:ok)
    expect becomes_true(1s, () => both_files_hold(changed) and says_saved(window))
  })
}

test "work that's done while saves fail is what's saved once they don't" with scenarios {
  is_undone = each(false, true)
  latest = if is_undone { job_on(two_mains()) } else { job_after(:add_row) }
  with_open(two_mains_file, window => {
    scenarios.set_disk_fault(:full)
    window.type_text(Change.move_branch.keys)
    expect becomes_true(1s, () => says_not_saved(window))
    window.type_text(if is_undone { "u" } else { "u" + Change.add_row.keys })
    expect scenarios.consistently(1s, () => says_not_saved(window))

    scenarios.set_disk_fault(:ok)
    expect becomes_true(1s, () => both_files_hold(latest) and says_saved(window))
  })
}

test "an undo at the last moment is saved, by q or by Ctrl-C" with scenarios {
  (key, code) = each(("q", 0), (ctrl_c, 130))
  moved = job_after(:move_branch)
  with_open(two_mains_file, window => {
    window.type_text(Change.move_branch.keys)
    expect becomes_true(1s, () => both_files_hold(moved))
    window.type_text("u" + key)
    expect window.wait_for_exit(1s) == code and both_files_hold(job_on(two_mains()))
  })
}

test "once the screen says saved, a power cut loses nothing" with scenarios {
  changed = job_after(:move_branch)
  with_open(two_mains_file, window => {
    window.type_text(Change.move_branch.keys)
    expect becomes_true(1s, () => screen(window).contains("A2 is approved") and says_saved(window))
    scenarios.power_loss()
    expect both_files_hold(changed)
  })
}

test "a second window is refused while the first works, and opens once that's killed"
    with scenarios {
  changed = job_after(:add_pipe)
  with_open(two_mains_file, first => {
    second = scenarios.start_command("north", has_terminal: true)
    first.type_text(Change.add_pipe.keys)
    second.type_text(Change.delete_branch.keys)
    expect second.wait_for_exit(1s) == 1
    expect becomes_true(1s, () => both_files_hold(changed))

    first.signal(:kill)
    _ = first.wait_for_exit(1s)
    expect screen(open_window()).contains("Slough")
  })
}

test "a job.json that's replaced while the job is open isn't lost to the next change"
    with scenarios {
  restored = job_after(:add_pipe).to_saved()
  changed = job_after(:edit_rules)
  with_open(two_mains_file, window => {
    scenarios.write_file("north/job.json", restored)
    window.type_text(Change.edit_rules.keys)
    expect becomes_true(1s, () => both_files_hold(changed) and says_saved(window))
    expect scenarios.read_file("north/kept-1-job.json") == restored

    // The next key doesn't take the message away.
    window.type_text(down)
    expect scenarios.consistently(1s, () => screen(window).contains("kept-1-job.json"))
  })
}

// Returns the job as it then is, once that's saved.
fn give_top_12_acres(window: HostProcess) -> Job {
  var job = job_with_mid()
  job.field.correct(2, pipe("Top", (2000, 0), 102, 1, 12))
  window.type_text("{end}e" + down.repeat(4) + "{clear}12\r")
  expect becomes_true(1s, () => both_files_hold(job) and says_saved(window))
  job
}

test "each replaced job.json is kept, the screen names the latest, and the end names them all"
    with scenarios {
  with_open(mid_file, window => {
    scenarios.write_file("north/job.json", "one")
    _ = give_top_12_acres(window)
    scenarios.write_file("north/job.json", "two")
    window.type_text("u")
    expect becomes_true(1s, () => both_files_hold(job_with_mid()) and says_saved(window))
    expect scenarios.read_file("north/kept-1-job.json") == "one"
    expect scenarios.read_file("north/kept-2-job.json") == "two"
    expect screen(window).contains("kept-2-job.json") and not screen(window).contains("kept-1")

    drawn = window.terminal_output().size
    window.type_text("q")
    expect window.wait_for_exit(1s) == 0
    printed = window.terminal_output()
    expect printed[drawn..].words().filter(word => word.starts_with("kept-"))
      == ["kept-1-job.json.", "kept-2-job.json."]
  })
}

fn delete_job_file() {
  scenarios.main_host().edit_disk(disk => _ = disk.files.swap_remove("north/job.json"))
}

test "a job.json that's put back after the last change is kept aside at the end" with scenarios {
  (key, code) = each(("q", 0), (ctrl_c, 130))
  with_open(mid_file, window => {
    changed = give_top_12_acres(window)
    scenarios.write_file("north/job.json", mid_file)
    window.type_text(key)
    expect window.wait_for_exit(1s) == code and both_files_hold(changed)
    expect scenarios.read_file("north/digging-list.txt")?.contains("8 in  2,000.0 ft") == true
    expect scenarios.read_file("north/kept-1-job.json") == mid_file
    expect window.terminal_output().contains("kept-1-job.json")
  })
}

test "a job.json that's put back is kept aside when a signal ends the program" with scenarios {
  with_open(mid_file, window => {
    changed = give_top_12_acres(window)
    scenarios.write_file("north/job.json", mid_file)
    window.signal(each(unix.SignalKind.term, :hup))
    expect window.wait_for_exit(1s) is not none and both_files_hold(changed)
    expect scenarios.read_file("north/kept-1-job.json") == mid_file
  })
}

test "a job.json that's deleted after the last change is written again" with scenarios {
  with_open(mid_file, window => {
    changed = give_top_12_acres(window)
    delete_job_file()
    window.type_text("q")
    expect window.wait_for_exit(1s) == 0 and both_files_hold(changed)
    expect scenarios.read_file("north/kept-1-digging-list.txt") is not none
  })
}

test "if job.json is as it was saved, the end writes nothing, so a full disk is no harm"
    with scenarios {
  with_open(mid_file, window => {
    changed = give_top_12_acres(window)
    scenarios.set_disk_fault(:full, optional: true)
    window.type_text("q")
    expect window.wait_for_exit(1s) == 0 and both_files_hold(changed)
    expect scenarios.read_file("north/kept-1-job.json") is none
  })
}

test "if a replaced job.json can't be written again at the end, the job is printed" with scenarios {
  fault = each(DiskFault.full, :error)
  with_open(mid_file, window => {
    _ = give_top_12_acres(window)
    scenarios.write_file("north/job.json", mid_file)
    scenarios.set_disk_fault(fault)
    window.type_text("q")
    expect window.wait_for_exit(1s) == 1 and window.terminal_output().contains(`"acres": 12`)
  })
}

test "a window that has changed nothing leaves another job.json alone" with scenarios {
  with_open(mid_file, window => {
    scenarios.write_file("north/job.json", two_mains_file)
    window.type_text("q")
    expect window.wait_for_exit(1s) == 0 and scenarios.read_file("north/job.json") == two_mains_file
    expect scenarios.read_file("north/kept-1-job.json") is none
  })
}

// Saves this survey as a spreadsheet would, presses g, and waits for the screen to say that.
fn load(window: HostProcess, survey: Str, expected: Str) {
  scenarios.write_file("north/survey.csv", survey)
  window.type_text("g")
  expect becomes_true(1s, () => screen(window).contains(expected))
  expect scenarios.read_file("north/survey.csv") == survey
}

test "a survey's shots replace the job's and are counted, and headings alone clear them"
    with scenarios {
  bare = job_on(two_mains())
  with_open(two_mains_file, window => {
    load(window, rolling_survey, "Loaded 3 shots from survey.csv.")
    load(window, "ground,east,north\n105,750,0\n", "Loaded 1 shot from survey.csv.")
    expect becomes_true(1s, () => both_files_hold(surveyed(bare, rolling_shots()[2..])))
    load(window, "east,north,ground\n", "Loaded 0 shots from survey.csv.")
    expect becomes_true(1s, () => both_files_hold(bare))
  })
}

test "a survey that's refused, or is the same again, leaves nothing to undo" with scenarios {
  (survey, message) = each(
    ("east,north,ground\n1,2,3\n0,600,abc\n", "Not loaded: line 3 of survey.csv: ground has to"),
    ("east,ground\n1,2\n", "Not loaded: line 1 of survey.csv: no column is called north."),
    ("east,north,ground,East\n", "line 1 of survey.csv: more than one column is called east."),
    (rolling_survey, "survey.csv and the job have the same 3 shots."),
  )
  with_open(two_mains_file, window => {
    load(window, rolling_survey, "Loaded 3 shots")
    load(window, survey, message)
    expect becomes_true(1s, () => both_files_hold(job_after(:load_survey)) and says_saved(window))
    window.type_text("u")
    expect becomes_true(1s, () => both_files_hold(job_on(two_mains())))
  })
}

test "a load leaves the table's page open, and its undo goes back to that page" with scenarios {
  on_table = "Your table of pipe capacities"
  with_open(mid_file, window => {
    window.type_text("t")
    load(window, "east,north,ground\n1500,0,98.5\n", "Loaded 1 shot from survey.csv.")
    expect screen(window).contains(on_table)

    window.type_text("t" + end)
    expect becomes_true(1s, () => screen(window).contains("Top's pipe is lowered 3.00 ft"))
    expect becomes_true(1s, () => both_files_hold(surveyed(job_with_mid(), [shot(1500, 0, 98.5)])))

    window.type_text("u")
    expect becomes_true(1s, () => screen(window).contains(on_table))
    expect becomes_true(1s, () => both_files_hold(job_with_mid()))
  })
}

test "keys that are typed ahead of a load act after it" with scenarios {
  with_open(two_mains_file, window => {
    window.type_text(Change.edit_rules.keys + "guq")
    expect window.wait_for_exit(1s) == 0 and both_files_hold(job_after(:edit_rules))
  })
}

fn go_to_yard(window: HostProcess) {
  window.type_text(down + down)
  expect becomes_true(1s, () => screen(window).contains("Yard isn't") and says_saved(window))
}

test "Esc keeps a branch, and a Down that arrives with it goes on to the next" with scenarios {
  var expected = sample_job()
  expected.field.remove_branch(expected.field.find("West 2") else panic("the sample has it"))
  with_open(sample_file, window => {
    go_to_yard(window)
    window.type_text("d{escape}{down}dyq")
    expect window.wait_for_exit(1s) == 0 and both_files_hold(expected)
  })
}

test "Esc drops an edit, and an Up and Enter that arrive with it open another form" with scenarios {
  with_open(sample_file, window => {
    go_to_yard(window)
    window.type_text("e" + down.repeat(4) + "{clear}12{escape}{up}\r")
    expect becomes_true(1s, () => screen(window).contains("Change West 1"))
    expect scenarios.consistently(1s, () => both_files_hold(sample_job()))
  })
}

test "Esc and q together quit a move, with nothing moved" with scenarios {
  with_open(sample_file, window => {
    go_to_yard(window)
    window.type_text("m{end}{escape}q")
    expect window.wait_for_exit(1s) == 0 and both_files_hold(sample_job())
  })
}

test "a grade break reaches both files, and so does its undo" with scenarios {
  lowered = surveyed(job_on(two_mains()), [shot(500, 0, 100)])
  var broken = copy lowered
  broken.field.put_below(1, pipe("Dip", (500, 0), 100, 0, 0))
  with_open(two_mains_file, window => {
    load(window, "east,north,ground\n500,0,100\n", "Loaded 1 shot")
    window.type_text("{down}bDip\r")
    expect becomes_true(1s, () => both_files_hold(broken) and says_saved(window))
    window.type_text("u")
    expect becomes_true(1s, () => both_files_hold(lowered) and says_saved(window))
  })
}
