// The rules that every Plan is proved to keep. They never run. Where one looks like the code that
// it checks, keep the two apart, or one slip would change both.
part of plan

spec fn route_of(upper: Junction, lower: Junction) -> Route {
  Route { upper: upper.place(), lower: lower.place(), ends_at_outlet: lower.drain is :outlet(_) }
}

// A pipe falls at the minimum slope or more, keeps its cover at its ends and under its shots, and
// carries its flow. If it was lowered, that was by no more than a shot needed. If its size was
// chosen, it's that size.
pub spec fn is_well_laid(job: Job, flows: [Acres], trenches: [Trench?], at: Int) -> Bool {
  some(some(laid)) = trenches.get(at) else return true
  junction = job.field.junctions.get(at) else return false
  flow = flows.get(at) else return false
  :pipe(pipe) = junction.drain else return false
  below = job.field.junctions.get(pipe.downstream) else return false
  span = span_between(junction, below)
  route = route_of(junction, below)
  falls_at_least(laid, span.length, job.rules.min_slope)
    and is_covered(laid, span, job.rules.min_cover)
    and carries(laid, span.length, flow, job.capacities)
    and is_covered_under(laid, route, job.shots.value, job.rules.min_cover)
    and is_lowered_for_cause(laid, route, job.shots.value, job.rules.min_cover)
    and is_as_chosen(laid.diameter, pipe.chosen_size)
}

// The pipe that this one feeds is no smaller, and starts no higher than this one ends.
pub spec fn is_well_joined(field: Field, trenches: [Trench?], at: Int) -> Bool {
  junction = field.junctions.get(at) else return false
  :pipe(pipe) = junction.drain else return true
  some(some(main)) = trenches.get(pipe.downstream) else return true
  trenches.get(at) is some(some(feeder))
    and main.diameter >= feeder.diameter
    and main.upper <= feeder.lower
}

// Every pipe that feeds this junction has a size, and it's no larger than `diameter`.
pub spec fn fits_feeders(field: Field, trenches: [Trench?], at: Int, diameter: Diameter) -> Bool {
  every from, junction in field.junctions {
    if junction.drain is :pipe(pipe) and pipe.downstream == at {
      trenches.get(from) is some(some(feeder)) and feeder.diameter <= diameter
    }
  }
}

// No pipe that feeds this junction ends below `bottom`.
pub spec fn is_under_feeders(field: Field, trenches: [Trench?], at: Int, bottom: Feet) -> Bool {
  every from, junction in field.junctions {
    if junction.drain is :pipe(pipe)
        and pipe.downstream == at
        and trenches.get(from) is some(some(feeder)) {
      bottom <= feeder.lower
    }
  }
}

// A pipe has a size if any row of the table carries its flow, is as large as its feeders, and is
// for its chosen size if it has one.
pub spec fn is_sized_if_possible(job: Job, flows: [Acres], trenches: [Trench?], at: Int) -> Bool {
  junction = job.field.junctions.get(at) else return false
  flow = flows.get(at) else return false
  :pipe(pipe) = junction.drain else return true
  every row in job.capacities {
    if row.acres >= flow
        and is_as_chosen(row.diameter, pipe.chosen_size)
        and fits_feeders(job.field, trenches, at, row.diameter) {
      trenches.get(at) is some(some(_))
    }
  }
}

// Whether this junction's pipe could be laid in that trench, with its feeders and its chosen size
// as they are.
pub spec fn would_do(
  job: Job,
  flows: [Acres],
  trenches: [Trench?],
  at: Int,
  other: Trench,
) -> Bool {
  junction = job.field.junctions.get(at) else return false
  flow = flows.get(at) else return false
  :pipe(pipe) = junction.drain else return false
  below = job.field.junctions.get(pipe.downstream) else return false
  is_allowed(other, span_between(junction, below), flow, job.rules, job.capacities)
    and is_as_chosen(other.diameter, pipe.chosen_size)
    and fits_feeders(job.field, trenches, at, other.diameter)
    and is_under_feeders(job.field, trenches, at, other.upper)
}

pub spec fn passes_shots(job: Job, at: Int) -> Bool {
  junction = job.field.junctions.get(at) else return false
  :pipe(pipe) = junction.drain else return false
  below = job.field.junctions.get(pipe.downstream) else return false
  passes_any(route_of(junction, below), job.shots.value)
}

// Of all the trenches that would do, a pipe that passes no shots has the one that ends highest, and
// the smallest of those.
pub spec fn is_best_laid(job: Job, flows: [Acres], trenches: [Trench?], at: Int) -> Bool {
  every other: Trench {
    if not passes_shots(job, at) and would_do(job, flows, trenches, at, other) {
      trenches.get(at) is some(some(laid)) and is_as_good(laid, other)
    }
  }
}

pub spec fn can_be_approved(job: Job, trenches: [Trench?], problems: [Problem?], at: Int) -> Bool {
  junction = job.field.junctions.get(at) else return false
  :pipe(pipe) = junction.drain else return true
  below = job.field.junctions.get(pipe.downstream) else return false
  some(some(laid)) = trenches.get(at) else return false
  route = route_of(junction, below)
  is_in_reach = job.rules.max_depth is none
    or (job.rules.max_depth is some(most)
      and junction.ground.units - laid.upper.units <= most.units
      and below.ground.units - laid.lower.units <= most.units
      and is_in_reach_under(laid, route, job.shots.value, most)
      and is_in_reach_in_passing(laid, route, job.field.junctions, most))
  has_way_out = match below.drain {
    :outlet(outlet) => laid.lower >= outlet.lowest
    :pipe(_) => problems.get(pipe.downstream) is some(none)
  }

  (junction.east, junction.north) != (below.east, below.north)
    and is_in_reach
    and has_way_out
    and is_covered_in_passing(laid, route, job.field.junctions, job.rules.min_cover)
}

pub spec fn approved_route(field: Field, problems: [Problem?], at: Int) -> Route? {
  some(none) = problems.get(at) else return none
  junction = try field.junctions.get(at)
  :pipe(pipe) = junction.drain else return none
  below = try field.junctions.get(pipe.downstream)
  route_of(junction, below)
}

pub spec fn are_crossed(field: Field, problems: [Problem?], a: Int, b: Int) -> Bool {
  approved_route(field, problems, a) is some(one)
    and approved_route(field, problems, b) is some(other)
    and crosses(one, other)
}
