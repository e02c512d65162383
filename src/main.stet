// drains FOLDER
//
// Plans the buried drains of a field, full screen. The job and its digging list are saved in FOLDER
// as they change.
import cli
import io
import screen_io { ScreenIo }
import terminal
import extra/term_ui as ui
import ./app { App }
import ./folder
import ./job { Job }
import ./survey_file
import ./view
import ./words

// Plans the buried drains of a field, and keeps the job and its digging list in FOLDER.
data Options { folder: cli.File }

Options is cli.Cli { folder as "FOLDER" }

// How long the program has to finish after a signal such as SIGTERM.
const time_to_stop = 5s
const save_interval = 250ms

// Nothing else can say that the job is saved, or that it needn't be.
claim never uses app.App.note_saved except [open, save]
claim never uses app.App.skip_save except [open, save]

type Failure { message: LogLine }

fn open(path: Path) -> App {
  saved = folder.load(path) catch e { fail Failure { message: "can't read job.json: {e}" } }
  var app = App.new(saved else Job {})
  if saved is none {
    // A new job has nothing to save until something is entered.
    app.skip_save()
  } else if folder.has_list_for(path, app.plan.value) {
    app.note_saved()
  }

  app
}

type Occasion = working | ending

// This alone decides whether the job and its list are written.
fn needs_writing(path: Path, app: App, occasion: Occasion) -> Bool {
  if app.saving.is_waiting() {
    // With no change, only the list is due, and it's no longer wanted if its job has gone.
    app.has_changed or folder.has_job(path, app.plan.job)
  } else {
    // Something else may have replaced or deleted job.json since the last change was saved.
    occasion is :ending and app.has_changed and not folder.has_job(path, app.plan.job)
  }
}

fn save(path: Path, edit app: App, occasion: Occasion) {
  claim app.plan == old app.plan and app.has_changed == old app.has_changed
  claim if succeeds { not app.saving.is_waiting() } else { app.saving == old app.saving }
  claim if fails {
    app.saving.is_waiting() or (occasion is :ending and app.has_changed)
  }

  claim if succeeds and (old app.saving).is_waiting() {
    (any folder.save(_, plan) returned _ { plan == app.plan.value })
      or (not app.has_changed and folder.has_job returned false)
  }

  // A window that has changed nothing never saves over another job, or brings back a deleted one.
  claim before folder.save(_, plan) {
    old app.has_changed or folder.has_job(job: plan.job) returned true
  }

  if not needs_writing(path, app, occasion) {
    if app.saving.is_waiting() { app.skip_save() }
    return
  }

  // A window that has changed nothing has just found its own job there, so there's no other work.
  if app.has_changed and folder.keep_other_work(path, app.maybe_saved) is some(name) {
    app.kept_files.push_unique(name)
  }

  app.note_save_started()
  folder.save(path, app.plan.value)
  app.note_saved()
}

// Work goes on after a failure, and the save is tried again.
fn autosave(path: Path, edit app: App) {
  if app.saving.is_waiting() and ui.every("save", save_interval) {
    save(path, edit app, :working) catch e { app.note_failed_save("{e}") }
  }
}

fn load_survey(path: Path, edit app: App) {
  // A survey is loaded whole or not at all.
  claim app.plan == old app.plan
    or any folder.read_survey(_) returned shots { app.plan.job.shots.value == shots }

  app.wants_survey = false
  shots = folder.read_survey(path) catch e {
    app.notice = match e {
      survey_file.BadLine(bad) => "Not loaded: {bad}."
      io.Error(error) => "Not loaded: {io.Error { ..error, path: "survey.csv" }.unquoted()}."
    }

    return
  }

  app.replace_shots(shots)
}

// Takes over the terminal, runs the view until it ends, and then puts the terminal back.
fn run_on_screen(path: Path, edit app: App) -> ui.Ending {
  // Keys that are pressed while the program is busy are read together, so Esc and the next would
  // be taken for an Alt key.
  options = ui.Options { uses_alt: false }
  (ending, received) = terminal.full_screen(time_to_stop, screen => with ScreenIo = screen.io() {
    ui.run(edit app, options, (edit draft, edit provider) => with ui.View = edit provider {
      view.show(edit draft)
      if draft.wants_survey { load_survey(path, edit draft) }
      autosave(path, edit draft)
    })
  })

  // If a signal stopped the program, it exits by that signal once main has returned.
  if received is some(signal) { Signals.exit_with_signal(signal) }
  ending
}

fn run(path: Path) -> ui.Ending {
  claim if succeeds { save_or_print returned _ }

  _lock = folder.reserve(path) catch e {
    if e.reason is :busy {
      fail Failure { message: "that job is already open in another window" }
    }

    fail Failure { message: "can't open the job's folder: {e}" }
  }

  var app = open(path)
  ending = run_on_screen(path, edit app) catch e {
    save_or_print(path, edit app)
    fail Failure { message: "can't use the terminal: {e}" }
  }

  save_or_print(path, edit app)
  ending
}

// This is the last chance to keep the contractor's work.
fn save_or_print(path: Path, edit app: App) {
  claim app.plan == old app.plan
  claim if succeeds { not app.saving.is_waiting() } else { Console.print called }

  // After a change, the job has just been written to job.json, or found there.
  claim if succeeds and app.has_changed {
    (any folder.save(_, plan) returned _ { plan == app.plan.value })
      or folder.has_job(job: app.plan.job) returned true
  }

  save(path, edit app, :ending) catch e {
    report_kept_files(app)
    Console.print(app.plan.job.to_saved())
    fail Failure { message: "can't save, so the text of job.json is printed above: {e}" }
  }

  report_kept_files(app)
}

fn report_kept_files(app: App) {
  for name in app.kept_files { Log.line("drains: {words.kept_file(name)}") }
}

fn main() -> u8 {
  options = cli.read<Options>("drains") catch e { return cli.report(e) }
  ending = run(options.folder.path()) catch e { return io.report(1, "drains: {e.message}") }
  match ending {
    :quit => 0
    :interrupted => 130  // as a shell reports Ctrl-C
  }
}
