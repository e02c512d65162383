// The page on which the contractor keeps his table of pipe capacities.
import extra/term_ui as ui
import extra/tui { Style }
import ./app { App }
import ./keys { is_escape_pressed }
import ./words

const columns = [
  ui.TableColumn { title: "Size", width: :fixed(6), align: :right },
  ui.TableColumn { title: "At this slope or more", width: :fixed(24), align: :right },
  ui.TableColumn { title: "Carries up to", width: :fixed(20), align: :right },
]

pub fn show(edit app: App) {
  rows = copy app.plan.job.capacities
  ui.column(padding: (1, 1), () => {
    ui.text(
      "Your table of pipe capacities. Only these sizes are used, and nothing is guessed between rows, so enter each size at several slopes."
    )
    ui.text("{words.rules(app.plan.job.rules)}.")
    if words.table_warning(app.plan.value) is some(warning) {
      ui.text(warning, style: Style { color: :yellow })
    }
  })

  app.table_cursor = ui.table_list("table", columns, rows.size, app.table_cursor, (at, column) => {
    row = rows[at]
    cells = ["{row.diameter}\"", "{row.slope}%", "{row.acres} acres"]
    ui.label(cells[column], align: :right)
  })

  if ui.is_pressed(:char('a'), help: "add") { app.open_form(:new_capacity) }
  if not rows.is_empty() {
    if ui.is_pressed(:char('e'), help: "edit") or ui.is_pressed(:enter) {
      app.open_form(:capacity(app.table_cursor))
    }

    if ui.is_pressed(:char('d'), help: "delete") { app.remove_capacity(app.table_cursor) }
  }

  if ui.is_pressed(:char('t'), help: "drains") or is_escape_pressed() { app.page = :drains }
}
