// The order in which junctions are shown. A main runs straight down the page from its outlet, and
// only its side branches are indented, so a long main doesn't walk off the right edge.
import ./plan { Plan }

pub data Row {
  junction: Size,
  // How many side branches the water leaves on its way to the outlet.
  level: Size,
  starts_branch: Bool,
  // How many junctions are folded away above this one.
  hidden: Size,
}

pub type Outline {
  pub readonly rows: List<Row>,
  // For each junction, the feeder that carries on its main.
  trunks: List<Size?>,
}

// Leaves out all that drains into a junction whose name is in `folded`.
pub fn Outline.new(plan: Plan, folded: Set<Text> = Set()) -> Outline {
  junctions = plan.junctions()
  var feeders = List.filled(junctions.size, List<Size>())
  var upstream_counts = List.filled(junctions.size, 0)
  var outlets = List<Size>()
  for at, junction in reverse junctions {
    below = junction.downstream() else {
      outlets.push(at)
      continue
    }

    feeders[below].push(at)
    upstream_counts[below] += upstream_counts[at] + 1
  }

  trunks = feeders.map(each => each.max_by(at => (plan.flows[at], upstream_counts[at], -at)))

  // This is a stack, so what's pushed last is shown first.
  var waiting = outlets.map(at => Row { junction: at, level: 0, starts_branch: false, hidden: 0 })
  var rows = List<Row>()
  while waiting.pop() is some(row) {
    at = row.junction
    if folded.has(junctions[at].name) {
      rows.push(Row { ..row, hidden: upstream_counts[at] })
      continue
    }

    rows.push(row)
    trunk = trunks[at] else continue
    waiting.push(Row { ..row, junction: trunk, starts_branch: false })
    for side in feeders[at] {
      if side != trunk {
        waiting.push(Row { junction: side, level: row.level + 1, starts_branch: true, hidden: 0 })
      }
    }
  }

  Outline { rows, trunks }
}

pub fn Outline.row_of(self, junction: Size) -> Size? {
  @rows.find_where(row => row.junction == junction)
}

// The run that a junction is on: from the head of its main, down through it, to its outlet.
pub fn Outline.run_through(self, plan: Plan, junction: Size) -> List<Size> {
  var head = junction
  while @trunks[head] is some(feeder) { head = feeder }

  var run: List<Size> = [head]
  while plan.junctions()[run[run.size - 1]].downstream() is some(below) { run.push(below) }
  run
}

// The lines that lead from the left margin to this row's junction.
pub fn Row.guide(self) -> Text {
  if @starts_branch { "│ ".repeat(@level - 1) + "├─" } else { "│ ".repeat(@level) }
}
