// The order in which junctions are shown. A main runs straight down the page from its outlet, and
// only its side branches are indented, so a long main doesn't walk off the right edge.
import ./field { Junction, feeds }
import ./plan { Plan }

pub data Row {
  junction: Size,
  // How many side branches the water leaves on its way to the outlet.
  level: Size,
  starts_branch: Bool,
  // How many junctions are folded away above this one.
  hidden: Size,
}

pub type Outline {
  pub readonly rows: List<Row>,
  // For each junction, the feeder that carries on its main.
  trunks: List<Size?>,
}

pub spec fn times_listed(rows: [Row], junction: Int) -> Int {
  rows.count(row => row.junction == junction)
}

// 1 if a junction is an outlet, or drains to one that's in `rows`, and otherwise 0.
spec fn times_reached(junctions: [Junction], rows: [Row], at: Int) -> Int {
  junction = junctions.get(at) else return 0
  if junction.drain is :pipe(pipe) { times_listed(rows, pipe.downstream) } else { 1 }
}

// Leaves out all that drains into a junction whose name is in `folded`.
pub fn Outline.new(plan: Plan, folded: Set<Text> = Set()) -> Outline {
  // The digging list is in this order, so a junction that was missed would have no trench.
  claim if folded.is_empty() {
    every at in 0..plan.junctions().size { times_listed(result.rows, at) == 1 }
  }

  junctions = plan.junctions()
  var feeders = List.filled(junctions.size, List<Size>())
  var upstream_counts = List.filled(junctions.size, 0)
  var outlets = List<Size>()
  for at, junction in reverse junctions {
    invariant every k in 0..junctions.size {
      outlets.count(each => each == k)
        == if k >= at and junctions[k].drain is :outlet(_) { 1 } else { 0 }
    }

    invariant every b in 0..junctions.size {
      every k in 0..junctions.size {
        feeders[b].count(each => each == k)
          == if k >= at and feeds(junctions, k, b) { 1 } else { 0 }
      }
    }

    below = junction.downstream() else {
      outlets.push(at)
      continue
    }

    feeders[below].push(at)
    upstream_counts[below] += upstream_counts[at] + 1
  }

  trunks = feeders.map(each => each.max_by(at => (plan.flows[at], upstream_counts[at], -at)))

  // This is a stack, so what's pushed last is shown first.
  var waiting = outlets.map(at => Row { junction: at, level: 0, starts_branch: false, hidden: 0 })
  var rows = List<Row>()
  while waiting.pop() is some(row) {
    invariant if folded.is_empty() {
      every k in 0..junctions.size {
        times_listed(rows, k) + times_listed(waiting, k) == times_reached(junctions, rows, k)
      }
    }

    at = row.junction
    if folded.has(junctions[at].name) {
      rows.push(Row { ..row, hidden: upstream_counts[at] })
      continue
    }

    spec earlier = rows
    rows.push(row)
    prove every k in 0..junctions.size {
      times_reached(junctions, rows, k)
        == times_reached(junctions, earlier, k) + feeders[at].count(each => each == k)
    }

    prove if trunks[at] is some(first) {
      feeders[at].count(each => each == first) == 1
    } else {
      feeders[at].is_empty()
    }

    trunk = trunks[at] else continue
    waiting.push(Row { ..row, junction: trunk, starts_branch: false })
    spec before = waiting
    for index, side in feeders[at] {
      invariant every k in 0..junctions.size {
        times_listed(waiting, k)
          == times_listed(before, k)
            + if k == trunk { 0 } else { feeders[at][..index].count(each => each == k) }
      }

      if side != trunk {
        waiting.push(Row { junction: side, level: row.level + 1, starts_branch: true, hidden: 0 })
      }
    }
  }

  prove if folded.is_empty() {
    every k in 0..junctions.size { times_listed(rows, k) == 1 }
  } by {
    prove every k in 0..junctions.size { times_listed(rows, k) == 1 } by {
      all_are_reached(plan, rows, k)
    }
  }

  Outline { rows, trunks }
}

// Every junction leads down to an outlet.
proof fn all_are_reached(plan: Plan, rows: [Row], at: Int) {
  require 0 <= at < plan.job.field.junctions.size
  require every k in 0..plan.job.field.junctions.size {
    times_listed(rows, k) == times_reached(plan.job.field.junctions, rows, k)
  }

  claim times_listed(rows, at) == 1
  decreases at

  if plan.job.field.junctions[at].drain is :pipe(pipe) {
    all_are_reached(plan, rows, pipe.downstream)
  }
}

pub fn Outline.row_of(self, junction: Size) -> Size? {
  @rows.find_where(row => row.junction == junction)
}

// The run that a junction is on: from the head of its main, down through it, to its outlet.
pub fn Outline.run_through(self, plan: Plan, junction: Size) -> List<Size> {
  var head = junction
  while @trunks[head] is some(feeder) { head = feeder }

  var run: List<Size> = [head]
  while plan.junctions()[run[run.size - 1]].downstream() is some(below) { run.push(below) }
  run
}

// The lines that lead from the left margin to this row's junction.
pub fn Row.guide(self) -> Text {
  if @starts_branch { "│ ".repeat(@level - 1) + "├─" } else { "│ ".repeat(@level) }
}
