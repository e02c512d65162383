// A job with its flows and trenches worked out, and each pipe approved or not. A Plan can only be
// made from a whole job, so nothing in it can be out of date.
import ./cover { Shortfall, is_covered_in_passing }
import ./crossings { Crossing, times_found }
import ./deepest { Deepest, is_in_reach_in_passing }
import ./disagreements { Disagreement }
import ./field { Field, Junction, distance, feeds }
import ./flows { sent_to }
import ./job { Job, Rules }
import ./junction_index { JunctionIndex }
import ./measures { Acres, Diameter, Feet, Height }
import ./routes { Route, crosses, has_length, passes_junction, passes_shot }
import ./shots { Profile, Shot, ShotIndex }
import ./trench {
  is_covered_under, is_in_reach_under, is_lowered_for_cause, is_safe_at, is_safe_at_end, passes_any,
  Feeders, Span, Trench, accepts, carries, falls_at_least, is_allowed, is_as_chosen, is_as_good,
  is_buried, is_covered,
}

part laying, approval, plan_rules, plan_proofs

// Each list but `crossings` has an item for each junction. An outlet has no trench and no problem.
pub type Plan {
  pub readonly job: Job,
  pub readonly flows: List<Acres>,
  pub readonly trenches: List<Trench?>,
  pub readonly problems: List<Problem?>,
  // A pipe upstream that can't be laid in its chosen size, and so leaves this one with no size.
  pub readonly unmet_above: List<Size?>,
  pub readonly crossings: List<Crossing>,
  pub readonly disagreement: Disagreement?,
  shots: Frozen<ShotIndex>,
}
  claim @flows.size == @trenches.size == @problems.size == @job.field.junctions.size
  claim @shots.shots == @job.shots
  // Each pipe carries its own acres and those of its feeders.
  claim every at, junction in @job.field.junctions {
    @flows[at].units == junction.acres().units + sent_to(at, @job.field.junctions, @flows, 0)
  }
  // The acres at the outlets equal the acres drained.
  claim sent_to(none, @job.field.junctions, @flows, 0)
    == @job.field.junctions.sum(junction => junction.acres().units)
  claim every at in 0..@trenches.size {
    is_well_laid(@job, @flows, @trenches, at) and is_well_joined(@job.field, @trenches, at)
  }
  claim every at in 0..@trenches.size {
    is_sized_if_possible(@job, @flows, @trenches, at) and is_best_laid(@job, @flows, @trenches, at)
  }
  claim every at in 0..@problems.size {
    (@problems[at] is none) == can_be_approved(@job, @trenches, @problems, at)
  }
  // Each crossing of two approved pipes is there once, and there are no others.
  claim every each in @crossings { each.under < @problems.size and each.over < @problems.size }
  claim every a in 0..@problems.size {
    every b in 0..@problems.size {
      times_found(@crossings, a, b) == if are_crossed(@job.field, @problems, a, b) { 1 } else { 0 }
    }
  }
  claim @disagreement == disagreements.worst(@job.capacities)

fn span_between(upper: Junction, lower: Junction) -> Span {
  // The rules call this too, so they wouldn't notice a slip in it.
  claim result.upper_ground == upper.ground and result.lower_ground == lower.ground
  claim result.length == distance(upper, lower)

  Span { length: distance(upper, lower), upper_ground: upper.ground, lower_ground: lower.ground }
}

fn route_between(upper: Junction, lower: Junction) -> Route {
  Route { upper: upper.place(), lower: lower.place(), ends_at_outlet: lower.downstream() is none }
}

// An outlet, or a pipe that won't be dug, gets a route with no length, which crosses nothing.
fn routes_to_dig(field: Field, problems: [Problem?]) -> List<Route> {
  List.filled_by(field.junctions.size, at => {
    junction = field.junctions[at]
    end = if junction.drain is :pipe(pipe) and problems[at] is none { pipe.downstream } else { at }
    route_between(junction, field.junctions[end])
  })
}

pub fn Plan.new(take job: Job) -> Plan {
  claim result.job == old job

  shots = Frozen.of(ShotIndex.new(job.shots))
  Plan.over(job, shots)
}

// The plan for a changed job. Undo keeps every plan, so they share the index of the same shots.
pub fn Plan.redone_for(self, take job: Job) -> Plan {
  claim result.job == old job

  if job.shots == @job.shots { Plan.over(job, @shots) } else { Plan.new(job) }
}

fn Plan.over(take job: Job, take shots: Frozen<ShotIndex>) -> Plan {
  proved require shots.shots == job.shots
  claim result.job == old job

  acres = flows.of(job.field)
  trenches = lay_pipes(job, shots.value, acres)
  problems = find_problems(job, shots.value, trenches)
  unmet_above = unmet_choices_above(job.field, trenches)
  found = crossings.among(routes_to_dig(job.field, problems), trenches)
  disagreement = disagreements.worst(job.capacities)
  Plan { job, flows: acres, trenches, problems, unmet_above, crossings: found, disagreement, shots }
}

pub fn Plan.junctions(self) -> [Junction] { @job.field.junctions }

// The ground that the pipe from this junction crosses, or none for an outlet.
pub fn Plan.span(self, at: Size) -> Span? {
  claim if @job.field.junctions[at].drain is :pipe(pipe) {
    result == span_between(@job.field.junctions[at], @job.field.junctions[pipe.downstream])
  } else {
    result is none
  }

  junction = @junctions()[at]
  span_between(junction, @junctions()[try junction.downstream()])
}

// Where the pipe from this junction runs, or none for an outlet.
pub fn Plan.route(self, at: Size) -> Route? {
  junction = @junctions()[at]
  route_between(junction, @junctions()[try junction.downstream()])
}

// The shots that a pipe on this route passes.
pub fn Plan.profile(self, route: Route) -> Profile { @shots.value.profile(route) }

// The junction at an end of the pipe from `at`, if this shot is level with that end or beyond it.
pub fn Plan.end_at_shot(self, at: Size, shot: Size) -> Size? {
  below = try @junctions()[at].downstream()
  route = route_between(@junctions()[at], @junctions()[below])
  along = route.along(@job.shots.value[shot].place())
  if along <= 0 { at } else if along >= route.length_squared() { below } else { none }
}

pub fn Plan.approved(self, at: Size) -> Trench? {
  // The proofs about a Plan start from this, so they'd still hold if it left pipes out.
  claim result == if can_be_approved(@job, @trenches, @problems, at) { @trenches[at] } else { none }

  if @problems[at] is none { @trenches[at] } else { none }
}

// A pipe that's to be dug. `upper` and `lower` are the junctions at its ends.
pub data ApprovedPipe { upper: Size, lower: Size, trench: Trench, span: Span, route: Route }

pub fn Plan.approved_pipe(self, at: Size) -> ApprovedPipe? {
  claim result?.trench == @approved(at)
  claim if result is some(pipe) {
    pipe.upper == at and @junctions()[at].downstream() == pipe.lower and @span(at) == pipe.span
  }

  laid = try @approved(at)
  lower = try @junctions()[at].downstream()
  (top, bottom) = (@junctions()[at], @junctions()[lower])
  (span, route) = (span_between(top, bottom), route_between(top, bottom))
  ApprovedPipe { upper: at, lower, trench: laid, span, route }
}

// The first pipe from here to the outlet that has a problem of its own.
pub fn Plan.first_problem_below(self, junction: Size) -> Size? {
  var at = junction
  while (try @problems[at]) is :downstream { at = try @junctions()[at].downstream() }
  at
}

pub fn Plan.crossings_of(self, at: Size) -> List<Crossing> {
  @crossings.filter(each => each.under == at or each.over == at)
}

pub fn Plan.acres_at_outlets(self) -> Acres {
  claim result.units == @job.field.junctions.sum(junction => junction.acres().units)

  var total: Acres = 0
  for at, junction in reverse @job.field.junctions {
    invariant total.units == sent_to(none, @job.field.junctions, @flows, at)

    if junction.drain is :outlet(_) { total += @flows[at] }
  }

  total
}
