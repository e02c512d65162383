// What the screen shows, and what each key does.
import extra/term_ui as ui
import extra/tui { Style }
import ./app { App }
import ./drain_list
import ./outline { Outline }
import ./plan { Plan }
import ./side_view
import ./words

// This runs again after every key or timer, so change the state only inside a handler.
pub fn show(edit app: App) {
  title_bar(app.plan.value)
  app.go_to_row(drain_list.show(app.plan.value, app.outline.value, app.cursor))
  if app.selected() is some(at) { selected_run(app.plan.value, app.outline.value, at) }

  if ui.is_pressed(:left) { app.fold() }
  if ui.is_pressed(:right) { app.unfold() }
  if ui.is_pressed(:char('q'), help: "quit") { ui.quit() }
  ui.key_help()
}

fn title_bar(plan: Plan) {
  style = Style { reverse: true }
  ui.row(gap: 2, padding: (1, 0), style: style, () => {
    ui.label("Field Drain Tree", style: Style { ..style, bold: true }, width: :fill)
    ui.label(words.acre_balance(plan), style: style)
    ui.label(words.approval_count(plan), style: style)
  })
}

fn selected_run(plan: Plan, outline: Outline, at: Size) {
  run = outline.run_through(plan, at)
  ui.panel(side_view.title(plan, run), height: :percent(42), () => {
    ui.canvas((edit frame) => side_view.draw(edit frame, plan, run, at))
  })

  verdict(plan, at)
}

// One line about the selected junction.
fn verdict(plan: Plan, at: Size) {
  junction = plan.junctions()[at]
  if words.problem(plan, at) is some(reason) {
    return ui.text("{junction.name} isn't approved: {reason}.", style: Style { color: :red })
  }

  if plan.approved(at) is some(laid) {
    ui.label(
      "{junction.name} is approved. Ground {junction.ground} ft, trench bottom {laid.upper} → {laid.lower} ft.",
      style: Style { color: :green },
    )
  }

  if junction.drain is :outlet(outlet) {
    ui.label(
      "{junction.name} is an outlet. Ground {junction.ground} ft, no pipe below {outlet.lowest} ft."
    )
  }
}
