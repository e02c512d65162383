// The state of the interface, and what the user can do to it. There are no ports here.
import ./field { Junction }
import ./form { Form, Subject }
import ./job { Job }
import ./outline { Outline }
import ./plan { Plan }

pub type Mode = browsing | filling(Form)

// The event loop copies this for every key, so what's large is Frozen.
pub type App {
  pub readonly plan: Frozen<Plan>,
  pub readonly outline: Frozen<Outline>,
  // A row of the outline.
  pub readonly cursor: Size = 0,
  pub mode: Mode = :browsing,
  // The names of the junctions whose feeders are hidden.
  folded: Set<Text> = Set(),
}

pub fn App.new(take job: Job) -> App {
  plan = Plan.new(job)
  App { outline: Frozen.of(Outline.new(plan)), plan: Frozen.of(plan) }
}

// The junction under the cursor, or none if the field is empty.
pub fn App.selected(self) -> Size? { @outline.rows.get(@cursor)?.junction }

fn App.junction(self, at: Size) -> Junction { @plan.junctions()[at] }

pub fn App.go_to_row(edit self, row: Size) { @cursor = row }

// Lays out the outline again, with the cursor on this junction, and unfolds whatever hides it.
fn App.show_junction(edit self, at: Size) {
  var below = at
  while @junction(below).downstream() is some(next) {
    _ = @folded.swap_remove(@junction(next).name)
    below = next
  }

  @outline = Frozen.of(Outline.new(@plan.value, @folded))
  @cursor = @outline.row_of(at) else panic("nothing below it is folded")
}

pub fn App.fold(edit self) {
  at = @selected() else return
  if not @plan.junctions().any(junction => junction.downstream() == at) { return }
  @folded.add(@junction(at).name)
  @show_junction(at)
}

pub fn App.unfold(edit self) {
  at = @selected() else return
  _ = @folded.swap_remove(@junction(at).name)
  @show_junction(at)
}

// Recalculates everything, and puts the cursor on the junction `selected`.
fn App.change_job(edit self, take job: Job, selected: Size?) {
  @plan = Frozen.of(Plan.new(job))
  if selected is some(at) {
    @show_junction(at)
  } else {
    @outline = Frozen.of(Outline.new(@plan.value))
  }
}

pub fn App.open_form(edit self, take subject: Subject) {
  @mode = :filling(Form.new(subject, @plan.job))
}

// If an entry can't be used, the form stays open with a complaint.
pub fn App.send_form(edit self) {
  :filling(form) = edit @mode else return
  var job = @plan.job
  form.apply(edit job) catch complaint {
    form.complaint = complaint
    return
  }

  selected = if form.subject is :new_outlet | :new_pipe(_) {
    job.field.junctions.size - 1
  } else {
    @selected()
  }

  @mode = :browsing
  @change_job(job, selected)
}
