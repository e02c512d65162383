// What the screen shows, and what each key does.
import extra/term_ui as ui
import ./app { App }

pub fn show(edit app: App) {
  junctions = app.job.field.junctions
  app.selected = ui.list("drains", junctions.size, app.selected, at => ui.label(junctions[at].name))
  if ui.is_pressed(:char('q'), help: "quit") { ui.quit() }
  ui.key_help()
}
