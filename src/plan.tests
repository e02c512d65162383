import ./fixtures {
  field_of, job_on, job_with_crossing, job_with_dip, job_with_mid, job_with_top, outlet, pipe,
  rolling_shots, shot, surveyed, two_mains, with_size,
}
import ./measures { Distance, Height }
import ./outline { Outline }

test "a field is laid from the top down" {
  plan = Plan.new(job_on(two_mains()))
  expect plan.trenches == [
    none,
    Trench { diameter: 8, upper: 98, lower: 96.83 },
    Trench { diameter: 6, upper: 99, lower: 98 },
    Trench { diameter: 4, upper: 101.16, lower: 99.16 },
    Trench { diameter: 4, upper: 100.16, lower: 99.16 },
    none,
    Trench { diameter: 4, upper: 98.16, lower: 96.16 },
  ]
  expect plan.problems.all(problem => problem is none) and plan.acres_at_outlets() == 27
}

test "a move shrinks the main that a branch leaves, and enlarges and deepens the one that it joins" {
  var field = two_mains()
  positions = field.move_branch(2, 6)
  plan = Plan.new(job_on(field))
  expect plan.approved(positions[6]) == Trench { diameter: 8, upper: 97.83, lower: 95.83 }
  expect plan.approved(positions[1]) == Trench { diameter: 8, upper: 98.83, lower: 96.83 }
}

test "an outlet that's too high stops every pipe that drains to it, and no others" {
  var field = two_mains()
  field.correct(0, outlet("Ditch", 100, 96.83))
  expect Plan.new(job_on(field)).problems[1] is none
  field.correct(0, outlet("Ditch", 100, 96.84))
  expect Plan.new(job_on(field)).problems
    == [none, :below_outlet(0.01), :downstream, :downstream, :downstream, none, none]
}

test "a pipe through a rise is too deep for a small machine" {
  field = field_of([
    outlet("Ditch", 100, 90),
    pipe("Rise", (100, 0), 108, 0, 0),
    pipe("Slough", (200, 0), 100, 1, 1),
  ])
  expect Plan.new(Job { ..job_on(field), rules: Rules { max_depth: 10.93 } }).problems
    == [none, :too_deep(Deepest { depth: 10.94 }), :too_deep(Deepest { depth: 10.94 })]
  expect Plan.new(Job { ..job_on(field), rules: Rules { max_depth: 10.94 } }).problems
    == [none, none, none]
}

test "nothing is approved without a table" {
  plan = Plan.new(Job { field: two_mains() })
  expect plan.problems == [none, :no_size, :no_size, :no_size, :no_size, none, :no_size]
  expect plan.acres_at_outlets() == 27
}

test "a pipe between two junctions in one place isn't approved" {
  field = field_of([outlet("Ditch", 100, 90), pipe("Same", (0, 0), 101, 0, 1)])
  expect Plan.new(job_on(field)).problems == [none, :no_length]
}

test "a pipe with no length passes no shot, since it has no direction" {
  field = field_of([
    outlet("Ditch", 100, 90),
    pipe("Mid", (1000, 0), 101, 0, 1),
    pipe("Same", (1000, 0), 101, 1, 1),
  ])
  plan = Plan.new(surveyed(job_on(field), [shot(1000, 0, 98)]))
  expect plan.trenches[2]?.lowering is none and plan.approved(1)?.lowering?.by == 3
}

test "a main and an outlet go by the lowered trench" {
  plan = Plan.new(surveyed(job_on(two_mains()), [shot(1500, 0, 100.5)]))
  expect plan.approved(2)?.lower == 97 and plan.approved(2)?.lowering?.by == 1
  expect plan.approved(1) == Trench { diameter: 8, upper: 97, lower: 96 }
  expect Plan.new(surveyed(job_with_top(lowest: 96.5), rolling_shots())).problems[1]
    == :below_outlet(0.5)
}

test "a crossing goes by the lowered trench" {
  plan = Plan.new(surveyed(job_with_crossing(), [shot(100, 100, 99.25)]))
  expect plan.crossings.map(each => each.room) == [2.5]
}

test "a passed junction goes by the lowered trench, and never lowers a pipe" {
  (ground, missing): (Height, Feet?) = each((105, 3.5), (99.25, 2.5), (96.75, none))
  plan = Plan.new(surveyed(job_with_dip(), [shot(250, 5, ground), shot(750, 5, ground + 0.5)]))
  expect plan.problems[2]
    == missing.map(feet => Problem.short_of_cover(Shortfall { junction: 1, missing: feet }))
}

test "the pipes below a chosen size are worked out again, and those above it aren't" {
  (name, size, mid, top): (Str, Diameter, Trench, Trench) = each(
    (
      "Top",
      4,
      Trench { diameter: 6, upper: 94.16, lower: 93.16 },
      Trench { diameter: 4, upper: 99.16, lower: 94.16 },
    ),
    (
      "Top",
      8,
      Trench { diameter: 8, upper: 97.83, lower: 96.83 },
      Trench { diameter: 8, upper: 98.83, lower: 97.83 },
    ),
    (
      "Mid",
      8,
      Trench { diameter: 8, upper: 97.83, lower: 96.83 },
      Trench { diameter: 6, upper: 99, lower: 98 },
    ),
    (
      "Mid",
      6,
      Trench { diameter: 6, upper: 98, lower: 97 },
      Trench { diameter: 6, upper: 99, lower: 98 },
    ),
  )
  plan = Plan.new(with_size(job_with_mid(), name, size))
  expect plan.approved(1) == mid and plan.approved(2) == top
}

test "a chosen size is kept even if that misses the outlet" {
  plan = Plan.new(with_size(job_with_mid(lowest: 95), "Top", 4))
  expect plan.trenches[2]?.diameter == 4
    and plan.problems == [none, :below_outlet(1.84), :downstream]
}

test "a pipe isn't laid in a chosen size that's smaller than its feeder, or in any other" {
  plan = Plan.new(with_size(with_size(job_with_mid(), "Top", 8), "Mid", 6))
  expect plan.trenches[1] is none and plan.problems == [none, :no_size, :downstream]
}

// Generated fields are checked against a model that knows junctions only by name, and against the
// rules as a surveyor would test them, in floating point.
type Small = Int where 0 <= it <= 12
data Spot { east: Small, north: Small, rise: Small }

type Step =
  | add_outlet(Spot)
  | add_pipe(spot: Spot, onto: u8, acres: Small)
  | move(top: u8, onto: u8)
  | remove(top: u8)

// Each junction's own acres, and the junction that it drains to.
type Model { junctions: Map<Text, (Int, Text?)> = Map() }

fn Model.passes(self, from: Str, through: Str) -> Bool {
  from == through or (@junctions[from].1 is some(next) and @passes(next, through))
}

fn Model.flow(self, at: Str) -> Int {
  @junctions.map((name, entry) => if @passes(name, at) { entry.0 } else { 0 }).sum()
}

fn placed(name: Str, spot: Spot, drain: field.Drain) -> Junction {
  ground = Feet.units(10_000 + spot.rise * 37)
  Junction { name, east: Distance(spot.east * 70), north: Distance(spot.north * 90), ground, drain }
}

fn apply(step: Step, name: Str, edit drains: Field, edit model: Model) {
  names = drains.junctions.map(junction => junction.name)
  match step {
    :add_outlet(spot) => {
      drains.add(placed(name, spot, :outlet(field.Outlet { lowest: 95 })))
      model.junctions[name] = (0, none)
    }
    _ if names.is_empty() => {}
    :add_pipe(spot, onto, acres) => {
      downstream = onto % names.size
      drains.add(placed(name, spot, :pipe(field.Pipe { downstream, acres: Acres(acres) })))
      model.junctions[name] = (acres, names[downstream])
    }
    :move(top, onto) => {
      (from, to) = (top % names.size, onto % names.size)
      if model.junctions[names[from]].1 is none or model.passes(names[to], names[from]) {
        expect drains.move_branch(from, to) fails _
      } else {
        _ = drains.move_branch(from, to)
        model.junctions[names[from]].1 = names[to]
      }
    }
    :remove(top) => {
      drains.remove_branch(top % names.size)
      kept = names.filter(each => not model.passes(each, names[top % names.size]))
      model.junctions.retain((each, _) => kept.has(each))
    }
  }
}

fn survey(plan: Plan, at: Size) {
  junction = plan.junctions()[at]
  below = junction.downstream() else return
  laid = plan.trenches[at] else {
    expect plan.flows[at] > 52  // That's the most that the table allows.
    return
  }

  end = plan.junctions()[below]
  length = F64(junction.east - end.east).hypot(F64(junction.north - end.north))
  expect F64(laid.upper - laid.lower) >= length * 0.001 - 1e-9
  expect F64(junction.ground - laid.upper) - F64(laid.diameter) / 12.0 >= 2.5
  expect F64(end.ground - laid.lower) - F64(laid.diameter) / 12.0 >= 2.5

  // It's no deeper than it has to be: it starts just under the cover, or where a feeder ends.
  expect F64(junction.ground - laid.upper) - F64(laid.diameter) / 12.0 < 2.51
    or plan.trenches.any(other => other?.lower == laid.upper)
}

test "any series of changes matches the model, and keeps the rules" (steps: List<Step>) {
  var drains = two_mains()
  var model = Model {}
  for junction in drains.junctions {
    below: Text? = junction.downstream().map(at => drains.junctions[at].name)
    model.junctions[junction.name] = (junction.acres().to_int(:down), below)
  }

  for number, step in steps { apply(step, "J{number}", edit drains, edit model) }

  plan = Plan.new(job_on(drains))
  expect drains.junctions.size == model.junctions.size
  for at, junction in drains.junctions {
    expect junction.downstream().map(below => drains.junctions[below].name)
      == model.junctions[junction.name].1
    expect plan.flows[at] == Acres(model.flow(junction.name))
    survey(plan, at)
  }

  expect Outline.new(plan).rows.map(row => Int(row.junction)).sorted()
    == List.filled_by(drains.junctions.size, at => at)
}
