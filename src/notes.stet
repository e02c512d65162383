// The lines around the side view, which tell of the selected pipe, and the room that they leave it.
import extra/term_ui as ui
import extra/tui { Style }
import ./cut_sheet
import ./plan { Plan, Problem }
import ./trench { Lowering }
import ./words

// In the order that they're shown, under the side view.
type Note = verdict | chosen_size | survey | crossings

pub fn show_all(plan: Plan, at: Size) {
  for note in Note.all {
    match note {
      :verdict => verdict(plan, at)
      :chosen_size => size_note(plan, at)
      :survey => survey_note(plan, at)
      :crossings => crossing_warning(plan, at)
    }
  }
}

// The most room that a note may need for any pipe of the job, so that the screen keeps its shape as
// the cursor moves.
type Room = usual | warning | long

fn Note.room(self, plan: Plan) -> Room {
  match self {
    :verdict => if plan.problems.any(is_too_deep_at_junction) { :long } else { :usual }
    :chosen_size => if plan.job.field.has_chosen_sizes() { :long } else { :usual }
    :survey => if plan.job.shots.is_empty() { :usual } else { :long }
    :crossings => if plan.crossings.is_empty() { :usual } else { :warning }
  }
}

// That verdict can name three junctions: the selected one, the one to blame and the one it passes.
fn is_too_deep_at_junction(problem: Problem?) -> Bool {
  problem is some(:too_deep(greatest)) and greatest.site is :junction(_)
}

// A warning's lines come out of the side view, so that the outline keeps its rows. A long note can
// take most of the screen if the names are long, so then the two share whatever is left.
pub fn side_view_height(plan: Plan) -> ui.Length {
  rooms = Note.all.map(note => note.room(plan))
  if rooms.has(:long) { return :fill }
  :percent(if rooms.has(:warning) or plan.disagreement is not none { 34 } else { 42 })
}

// This one is about the whole job, and goes above the side view.
pub fn table_warning(plan: Plan) {
  if plan.disagreement is none { return }
  ui.text("The table needs checking: two of its rows disagree.", style: Style { color: :yellow })
}

// Whether the selected pipe is approved, or else which pipe has to be mended, and why.
fn verdict(plan: Plan, at: Size) {
  junction = plan.junctions()[at]
  if plan.first_problem_below(at) is some(cause) {
    reason = words.problem(plan, cause) else panic("that pipe has a problem")
    blame = if cause == at { "" } else { ", because {plan.junctions()[cause].name} below it isn't" }
    ui.text("{junction.name} isn't approved{blame}: {reason}.", style: Style { color: :red })
  }

  if plan.approved(at) is some(laid) {
    ui.text(
      "{junction.name} is approved. Ground {junction.ground} ft, trench bottom {laid.upper} → {laid.lower} ft.",
      style: Style { color: :green },
    )
  }

  if junction.drain is :outlet(outlet) {
    ui.text(
      "{junction.name} is an outlet. Ground {junction.ground} ft, no pipe below {outlet.lowest} ft."
    )
  }
}

// The verdict has the name too, and there may be no room to give a long one again.
fn pipe_of(plan: Plan, at: Size) -> Text {
  name = plan.junctions()[at].name
  if name.char_count() <= 30 { "{name}'s pipe" } else { "Its pipe" }
}

fn size_note(plan: Plan, at: Size) {
  size = plan.junctions()[at].chosen_size() else return
  ui.text("{pipe_of(plan, at)} has a chosen size of {words.inches(size)}.")
}

// What the shots mean for the selected pipe.
fn survey_note(plan: Plan, at: Size) {
  if plan.job.shots.is_empty() { return }
  lowering = plan.trenches[at]?.lowering
  gap = if plan.approved_pipe(at) is some(pipe) {
    cut_sheet.unsurveyed_feet(plan, pipe)
  } else {
    none
  }

  if lowering is some(Lowering { by, shot }) {
    ui.text("{pipe_of(plan, at)} is lowered {by} ft at {words.shot_place(plan, shot)}.")
  }

  if gap is some(feet) {
    ui.text("{pipe_of(plan, at)} is unsurveyed for {feet.with_commas()} ft.", style: Style {
      color: :yellow,
    })
  }

  if lowering is none and gap is none {
    ui.text("The job has {plan.job.shots.size.with_noun("shot", "shots")}.")
  }
}

// How many crossings the job has, and the one in which the selected pipe has the least room.
pub fn crossing_warning(plan: Plan, at: Size) {
  if plan.crossings.is_empty() { return }
  count = "The job has {plan.crossings.size.with_noun("crossing", "crossings")}."
  own = plan.crossings_of(at)
  tightest =
    own.min_by(each => each.room) else return ui.text(count, style: Style { color: :yellow })

  (side, other) = if tightest.under == at {
    ("under", tightest.over)
  } else {
    ("over", tightest.under)
  }

  (pipe, other_name) = (pipe_of(plan, at), plan.junctions()[other].name)
  more = if own.size > 1 { " It crosses {(own.size - 1).with_commas()} more." } else { "" }
  if tightest.is_collision() {
    ui.text("{count} {pipe} collides with {other_name}'s.{more}", style: Style { color: :red })
  } else {
    ui.text(
      "{count} {pipe} crosses {side} {other_name}'s, with {tightest.room} ft of room.{more}",
      style: Style { color: :yellow },
    )
  }
}
