// What the screen shows, and what each key does.
import extra/term_ui as ui
import extra/tui { Style }
import ./app { App, Move }
import ./drain_list
import ./keys { is_escape_pressed }
import ./notes
import ./outline { Outline }
import ./pipe_table
import ./plan { Plan }
import ./side_view
import ./words

const first_steps = "This field has no drains yet. Press t to enter your table of pipe capacities, o to enter an outlet, and then a to add each junction that drains to it. The job and its digging list, digging-list.txt, are saved in the job's folder after every change."

// This runs again after every key or timer, so change the state only inside a handler.
pub fn show(edit app: App) {
  // A notice lasts until the next key.
  ui.intercept_keys(_ => {
    app.notice.clear()
    false
  })

  title_bar(app)
  match app.page {
    :drains => drains_page(edit app)
    :pipe_table => pipe_table.show(edit app)
  }

  if app.mode is not :moving(_) {
    if ui.is_pressed(:char('r'), help: "rules") { app.open_form(:rules) }
    if ui.is_pressed(:char('g'), help: "survey") { app.wants_survey = true }
    if ui.is_pressed(:char('u'), help: "undo") { app.undo() }
  }

  if ui.is_pressed(:char('q'), help: "quit") { ui.quit() }
  if not app.notice.is_empty() { ui.text(app.notice, style: Style { color: :yellow }) }
  if app.kept_files.last() is some(name) {
    ui.text("{words.kept_file(name)}", style: Style { color: :yellow })
  }

  if app.saving is :failed(reason) {
    ui.text("Not saved: {reason}", style: Style { color: :red, bold: true })
  }

  ui.key_help()
  form_dialog(edit app)
  removal_dialog(edit app)
}

fn drains_page(edit app: App) {
  if app.plan.junctions().is_empty() {
    ui.column(height: :fill, padding: (2, 1), () => ui.text(first_steps))
  } else {
    app.go_to_row(drain_list.show(app.plan.value, app.outline.value, app.cursor))
  }

  notes.table_warning(app.plan.value)
  if ui.is_pressed(:left) { app.fold() }
  if ui.is_pressed(:right) { app.unfold() }
  if app.mode is :moving(move) {
    move_preview(app, move)
    if ui.is_pressed(:enter, help: "connect here") { app.finish_move() }
    if is_escape_pressed(help: "cancel") { app.cancel_move() }
    return
  }

  if app.selected() is some(at) {
    selected_run(app.plan.value, app.outline.value, at)
    notes.show_all(app.plan.value, at)
    if ui.is_pressed(:char('m'), help: "move") { app.start_move() }
    if ui.is_pressed(:char('a'), help: "add") { app.open_form(:new_pipe(at)) }
    if ui.is_pressed(:char('e'), help: "edit") or ui.is_pressed(:enter) {
      app.open_form(:junction(at))
    }

    if ui.is_pressed(:char('d'), help: "delete") { app.mode = :removing(at) }
    if ui.is_pressed(:char('s'), help: "set size") { app.start_size_choice() }
    if ui.is_pressed(:char('b'), help: "break") { app.start_grade_break() }
  }

  if ui.is_pressed(:char('o'), help: "outlet") { app.open_form(:new_outlet) }
  if ui.is_pressed(:char('t'), help: "table") { app.page = :pipe_table }
}

// The outline stays as it is, and what's below it shows the field as it would be.
fn move_preview(app: App, move: Move) {
  name = app.plan.junctions()[move.top].name
  style = Style { color: :cyan, bold: true }
  :allowed(preview) = move.outcome else {
    selected_run(app.plan.value, app.outline.value, move.top)
    ui.text("Moving {name}: use ↑ and ↓ to choose a junction outside its branch.", style: style)
    return notes.crossing_warning(app.plan.value, move.top)
  }

  plan = preview.plan.value
  onto = plan.junctions()[preview.moved].downstream() else panic("a moved junction has a pipe")
  selected_run(plan, preview.outline.value, preview.moved)
  ui.text(
    "If {name} drains to {plan.junctions()[onto].name}: {words.approval_count(plan)}.",
    style: style,
  )
  notes.show_all(plan, preview.moved)
}

fn removal_dialog(edit app: App) {
  :removing(top) = app.mode else return
  upstream = app.plan.job.field.branch(top).count(is_inside => is_inside) - 1
  ui.dialog("remove", "Delete {app.plan.junctions()[top].name}?", () => {
    if upstream > 0 {
      ui.text("That also deletes {upstream.with_noun("junction", "junctions")} upstream.")
    }

    if ui.is_pressed(:char('y'), help: "delete") { app.remove_branch(top) }
    if is_escape_pressed(help: "keep") or ui.is_pressed(:char('n')) { app.mode = :browsing }
    ui.key_help()
  })
}

// Enter goes to the first entry that's still needed, so a new form can be typed straight through.
fn form_dialog(edit app: App) {
  :filling(form) = app.mode else return
  ui.dialog("form", copy form.title, width: :fixed(62), () => {
    if form_entries(edit app) {
      app.send_form()
      if app.mode is :filling(refused) and refused.complaint is some(complaint) {
        ui.focus(complaint.item.name)
      }
    }

    if is_escape_pressed() { app.mode = :browsing }
    is_done = app.mode is :filling(typed) and typed.can_apply(app.plan.job)
    enter = if is_done { "done" } else { "next" }
    ui.label("Enter {enter}   ↑↓ move   Ctrl-U clear   Esc cancel", style: Style { dim: true })
  })
}

// Returns true at Enter.
fn form_entries(edit app: App) -> Bool {
  :filling(form) = edit app.mode else return false
  var is_sent = false
  for edit entry in form.entries {
    ui.row(() => {
      ui.label(entry.item.label, width: :fixed(28))
      if ui.text_input(entry.item.name, edit entry.typed) { is_sent = true }
    })
  }

  ui.text(form.complaint?.message else " ", style: Style { color: :yellow })
  is_sent
}

fn title_bar(app: App) {
  plan = app.plan.value
  style = Style { reverse: true }
  ui.row(gap: 2, padding: (1, 0), style: style, () => {
    ui.label(words.acre_balance(plan), style: style, width: :fill)
    ui.label(words.approval_count(plan), style: style)
    ui.label(if app.saving.is_waiting() { "…" } else { "saved" }, style: style, width: :fixed(5))
  })
}

fn selected_run(plan: Plan, outline: Outline, at: Size) {
  run = outline.run_through(plan, at)
  ui.panel(side_view.title(plan, run), height: notes.side_view_height(plan), () => {
    ui.canvas((edit frame) => side_view.draw(edit frame, plan, run, at))
  })

  ui.text(words.pipe_needed(plan))
}
