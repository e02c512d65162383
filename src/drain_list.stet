// The outline on the screen: a row for each junction, with the pipe that leaves it.
import extra/term_ui as ui
import extra/tui { Run, Style }
import ./outline { Outline, Row }
import ./plan { Plan }
import ./words

// The numbers take the room that they need, and the names get what's left.
table Column | title: Str | width: ui.Length | align: ui.Align {
  junction   | "Junction" | :fill            | :left
  drains_to  | "To"       | :percent(12)     | :left
  acres      | "Acres"    | :fit             | :right
  flow       | "Flow ac"  | :fit             | :right
  size       | "Size"     | :fit             | :right
  length     | "Feet"     | :fit             | :right
  slope      | "Slope %"  | :fit             | :right
  depth      | "Depth ft" | :fit             | :right
}

// Returns the row that the cursor is on now.
pub fn show(plan: Plan, outline: Outline, cursor: Size) -> Size {
  columns = Column.all.map(column => ui.TableColumn {
    title: column.title,
    width: column.width,
    align: column.align,
  })

  has_marks = plan.job.field.has_chosen_sizes()
  ui.table_list("drains", columns, outline.rows.size, cursor, (index, position) => {
    row = outline.rows[index]
    column = Column.all[position]
    ui.label(
      cell(plan, row, column, has_marks),
      style: style_of(plan, row.junction),
      align: column.align,
    )
  })
}

fn style_of(plan: Plan, at: Size) -> Style {
  match plan.problems[at] {
    none => Style { bold: plan.junctions()[at].drain is :outlet(_) }
    some(:downstream) => Style { color: :yellow }
    some(_) => Style { color: :red }
  }
}

fn cell(plan: Plan, row: Row, column: Column, has_marks: Bool) -> Text {
  at = row.junction
  junction = plan.junctions()[at]
  if column is :junction {
    mark = if junction.drain is :outlet(_) {
      "◎"
    } else if plan.problems[at] is none {
      "●"
    } else {
      "✗"
    }

    return "{row.guide()}{mark} {junction.name}{if row.hidden > 0 { " +{row.hidden}" } else { "" }}"
  }

  if column is :flow { return "{plan.flows[at]}" }
  :pipe(pipe) = junction.drain else return if column is :drains_to { "outlet" } else { "" }
  span = plan.span(at) else panic("a pipe has a span")
  match (column, plan.trenches[at]) {
    (:drains_to, _) => plan.junctions()[pipe.downstream].name
    (:acres, _) => "{pipe.acres}"
    (:length, _) => words.whole_feet(span.length)
    (:size, some(laid)) => "{laid.diameter}\"{words.size_mark(junction, has_marks)}"
    (:slope, some(laid)) if laid.slope(span.length) is some(slope) => "{slope}"
    (:depth, some(laid)) => {
      (upper, lower) = laid.depths(span)
      "{upper} →{lower.text().pad_start(5)}"
    }
    else => "-"
  }
}
