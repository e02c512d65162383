// How much pipe of each size the approved trenches need, and the acres that they drain.
import ./measures { Acres, Diameter, Distance }
import ./plan { Plan }
import ./field { distance }

// The length of the approved pipes of this size that leave the first `count` junctions, in tenths
// of a foot.
pub spec fn approved_length(plan: Plan, diameter: Diameter, count: Int) -> Int {
  decreases count

  junction = plan.job.field.junctions.get(count - 1) else return 0
  earlier = approved_length(plan, diameter, count - 1)
  some(some(laid)) = plan.trenches.get(count - 1) else return earlier
  :pipe(pipe) = junction.drain else return earlier
  below = plan.job.field.junctions.get(pipe.downstream) else return earlier
  is_counted = laid.diameter == diameter and plan.problems.get(count - 1) is some(none)
  if is_counted { earlier + distance(junction, below).units } else { earlier }
}

pub fn by_size(plan: Plan) -> Map<Diameter, Distance> {
  claim every diameter: Diameter {
    (result.get(diameter) else 0).units == approved_length(plan, diameter, plan.trenches.size)
  }

  var totals = Map<Diameter, Distance>()
  for at in 0..plan.trenches.size {
    pipe = plan.approved_pipe(at) else continue
    totals.get_or_insert(pipe.trench.diameter, 0) += pipe.span.length
  }

  totals
}

pub fn smallest_first(plan: Plan) -> List<(Diameter, Distance)> {
  claim every total in result {
    total.1.units == approved_length(plan, total.0, plan.trenches.size)
  }

  claim every diameter: Diameter {
    approved_length(plan, diameter, plan.trenches.size) == 0
      or any total in result { total.0 == diameter }
  }

  claim every a in 0..result.size {
    every b in 0..a { result[b].0 < result[a].0 }
  }

  by_size(plan).map((diameter, length) => (diameter, length)).sorted_by(total => total.0)
}

// The acres of the approved pipes that leave the first `count` junctions, in hundredths.
pub spec fn approved_area(plan: Plan, count: Int) -> Int {
  decreases count

  junction = plan.job.field.junctions.get(count - 1) else return 0
  is_counted = plan.problems.get(count - 1) is some(none)
  approved_area(plan, count - 1) + if is_counted { junction.acres().units } else { 0 }
}

pub fn approved_acres(plan: Plan) -> Acres {
  claim result.units == approved_area(plan, plan.trenches.size)

  var total: Acres = 0
  for at, junction in plan.junctions() {
    if plan.approved(at) is not none { total += junction.acres() }
  }

  total
}
