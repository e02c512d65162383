// The state of the interface, and what the user can do to it. There are no ports here.
import ./field { Junction, MoveError }
import ./form { Form, Subject }
import ./job { Job }
import ./outline { Outline }
import ./plan { Plan }
import ./shots { Shot }

// The field as it would be after a move, and where the moved junction is in it.
pub data Preview { plan: Frozen<Plan>, outline: Frozen<Outline>, moved: Size }

pub type Outcome = allowed(Preview) | refused(MoveError)

// A branch that has been picked up, and what would happen if it were connected at the cursor.
pub data Move { top: Size, outcome: Outcome }

pub type Mode = browsing | filling(Form) | moving(Move) | removing(top: Size)

pub type Page = drains | pipe_table

// Whether the job's files match what's on the screen.
pub type Saving =
  | done
  | due
  | failed(Text)
  // They don't, but this window has changed nothing, and has no job there to write a list for.
  | not_needed

pub fn Saving.is_waiting(self) -> Bool { self is :due | :failed(_) }

// What undo goes back to.
type Earlier { plan: Frozen<Plan>, selected: Size?, page: Page }

// The event loop copies this for every key, so what's large is Frozen.
pub type App {
  pub readonly plan: Frozen<Plan>,
  pub readonly outline: Frozen<Outline>,
  // A row of the outline.
  pub readonly cursor: Size = 0,
  pub page: Page = :drains,
  // A row of the pipe table.
  pub table_cursor: Size = 0,
  pub mode: Mode = :browsing,
  pub readonly saving: Saving,
  // Whether this window has ever changed the job, even if that was undone.
  pub readonly has_changed: Bool = false,
  // What this window may have left in job.json. A save that fails may still have written it.
  pub readonly maybe_saved: List<Frozen<Plan>>,
  // The copies that were made of files that a save would have destroyed.
  pub kept_files: List<Text> = [],
  // The last key asked for survey.csv, which main has yet to read.
  pub wants_survey: Bool = false,
  // Why the last key did nothing, or how many shots it loaded.
  pub notice: Text = "",
  // The names of the junctions whose feeders are hidden.
  folded: Set<Text> = Set(),
  history: List<Earlier> = [],
}
  // Every change, and every undo, leaves a save to be done, and only a save clears that.
  claim every method except [note_saved] {
    if @saving is :done { old @saving is :done and @plan == old @plan }
  }
  claim every method except [skip_save] {
    if @saving is :not_needed { old @saving is :not_needed }
  }
  claim if @saving is :not_needed { not @has_changed }
  claim every method {
    if old @has_changed or @plan != old @plan { @has_changed }
  }

// Nothing is known to be saved until `note_saved` says so.
pub fn App.new(take job: Job) -> App {
  plan = Frozen.of(Plan.new(job))
  App { outline: Frozen.of(Outline.new(plan.value)), plan, saving: :due, maybe_saved: [plan] }
}

pub fn App.note_save_started(edit self) { @maybe_saved.push_unique(@plan) }

pub fn App.note_saved(edit self) {
  @saving = :done
  @maybe_saved = [@plan]
}

pub fn App.skip_save(edit self) {
  proved require not @has_changed

  @saving = :not_needed
}

pub fn App.note_failed_save(edit self, take reason: Text) { @saving = :failed(reason) }

// The junction under the cursor, or none if the field is empty.
pub fn App.selected(self) -> Size? { @outline.rows.get(@cursor)?.junction }

fn App.junction(self, at: Size) -> Junction { @plan.junctions()[at] }

pub fn App.go_to_row(edit self, row: Size) {
  if row == @cursor { return }
  @cursor = row
  if @mode is :moving(move) { @try_move(move.top) }
}

// Lays out the outline again, with the cursor on this junction, and unfolds whatever hides it.
fn App.show_junction(edit self, at: Size) {
  var below = at
  while @junction(below).downstream() is some(next) {
    _ = @folded.swap_remove(@junction(next).name)
    below = next
  }

  @outline = Frozen.of(Outline.new(@plan.value, @folded))
  @cursor = @outline.row_of(at) else panic("nothing below it is folded")
}

pub fn App.fold(edit self) {
  at = @selected() else return
  if not @plan.junctions().any(junction => junction.downstream() == at) { return }
  @folded.add(@junction(at).name)
  @show_junction(at)
}

pub fn App.unfold(edit self) {
  at = @selected() else return
  _ = @folded.swap_remove(@junction(at).name)
  @show_junction(at)
}

// Every change and every undo comes through here, which marks the job as changed and not saved. It
// also ends the form or the move, and puts the cursor on the junction `selected`.
fn App.change_plan(edit self, take plan: Frozen<Plan>, selected: Size?) {
  @mode = :browsing
  @plan = plan
  @has_changed = true
  if not @saving.is_waiting() { @saving = :due }
  if selected is some(at) { return @show_junction(at) }
  @outline = Frozen.of(Outline.new(@plan.value, @folded))
  @cursor = 0
}

// Makes a change that undo can take back.
fn App.make_change(edit self, take plan: Frozen<Plan>, selected: Size?) {
  was_selected = if @mode is :moving(move) { move.top } else { @selected() }
  @history.push(Earlier { plan: @plan, selected: was_selected, page: @page })
  @change_plan(plan, selected)
}

pub fn App.undo(edit self) {
  earlier = @history.pop() else {
    @notice = "There's nothing to undo."
    return
  }

  @page = earlier.page
  @change_plan(earlier.plan, earlier.selected)
}

pub fn App.open_form(edit self, take subject: Subject) {
  @mode = :filling(Form.new(subject, @plan.job))
}

// If an entry can't be used, the form stays open with a complaint.
pub fn App.send_form(edit self) {
  :filling(form) = edit @mode else return
  var job = @plan.job
  form.apply(edit job) catch complaint {
    form.complaint = complaint
    return
  }

  // Looking at a form isn't a change for undo to take back, even where sending it would tidy a job
  // that was written by hand.
  if job == @plan.job or form.entries == Form.new(form.subject, @plan.job).entries {
    @mode = :browsing
    return
  }

  if form.table_row() is some(row) {
    @table_cursor = job.capacities.find(row) else panic("the form put it there")
  }

  // A grade break takes the position of the junction that was selected.
  selected = if form.subject is :new_outlet | :new_pipe(_) {
    job.field.junctions.size - 1
  } else {
    @selected()
  }

  @make_change(Frozen.of(@plan.value.redone_for(job)), selected)
}

pub fn App.start_grade_break(edit self) {
  top = @selected() else return
  if @plan.trenches[top]?.lowering is some(lowering) {
    end = @plan.end_at_shot(top, lowering.shot)
      else return @open_form(:grade_break(top, lowering.shot))
    @notice = "Check the ground of {@junction(end).name}: a shot there lowered this pipe."
    return
  }

  @notice = if @junction(top).drain is :outlet(_) {
    "An outlet has no pipe to break."
  } else if @plan.trenches[top] is none {
    "This pipe has no size, so there's no trench to break."
  } else {
    "No shot has lowered this pipe, so there's nowhere to break it."
  }
}

pub fn App.start_size_choice(edit self) {
  at = @selected() else return
  if @junction(at).drain is :outlet(_) {
    @notice = "An outlet has no pipe to size."
  } else {
    @open_form(:chosen_size(at))
  }
}

pub fn App.start_move(edit self) {
  top = @selected() else return
  if @junction(top).drain is :outlet(_) {
    @notice = MoveError.is_outlet.message
  } else {
    @try_move(top)
  }
}

fn App.try_move(edit self, top: Size) {
  onto = @selected() else panic("the field has the branch that's being moved")
  var job = @plan.job
  positions = job.field.move_branch(top, onto) catch reason {
    @mode = :moving(Move { top, outcome: :refused(reason) })
    return
  }

  plan = @plan.value.redone_for(job)
  preview = Preview {
    outline: Frozen.of(Outline.new(plan)),
    plan: Frozen.of(plan),
    moved: positions[top],
  }

  @mode = :moving(Move { top, outcome: :allowed(preview) })
}

// A move that's refused stays open, for another junction to be chosen.
pub fn App.finish_move(edit self) {
  :moving(Move { top, outcome: :allowed(preview) }) = @mode else return

  // Putting a branch back where it was isn't a change for undo to take back.
  if @junction(top).downstream() == @selected() { return @cancel_move() }
  @make_change(preview.plan, preview.moved)
}

pub fn App.cancel_move(edit self) {
  :moving(Move { top, .. }) = @mode else return
  @mode = :browsing
  @show_junction(top)
}

pub fn App.remove_branch(edit self, top: Size) {
  below = @junction(top).downstream()
  var job = @plan.job
  job.field.remove_branch(top)
  @make_change(Frozen.of(@plan.value.redone_for(job)), below)
}

pub fn App.remove_capacity(edit self, row: Size) {
  var job = @plan.job
  _ = job.capacities.remove(row)
  @make_change(Frozen.of(@plan.value.redone_for(job)), @selected())
}

pub fn App.replace_shots(edit self, take shots: List<Shot>) {
  claim @plan.job == Job { ..old @plan.job, shots: Frozen.of(old shots) }

  count = shots.size.with_noun("shot", "shots")

  // Loading the same survey again isn't a change for undo to take back.
  if shots == @plan.job.shots.value {
    @notice = "Nothing has changed: survey.csv and the job have the same {count}."
    return
  }

  @notice = "Loaded {count} from survey.csv."
  @make_change(Frozen.of(Plan.new(Job { ..@plan.job, shots: Frozen.of(shots) })), @selected())
}
