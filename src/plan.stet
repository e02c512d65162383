// A job with its flows and trenches worked out, and each pipe approved or not. A Plan can only be
// made from a whole job, so nothing in it can be out of date.
import ./cover { Shortfall, is_covered_in_passing }
import ./crossings { Crossing, times_found }
import ./deepest { Deepest, is_in_reach_in_passing }
import ./disagreements { Disagreement }
import ./field { Field, Junction, distance, feeds }
import ./flows { sent_to }
import ./job { Job, Rules }
import ./junction_index { JunctionIndex }
import ./measures { Acres, Diameter, Feet, Height }
import ./routes { Route, crosses, has_length, passes_junction, passes_shot }
import ./shots { Profile, Shot, ShotIndex }
import ./trench {
  is_covered_under, is_in_reach_under, is_lowered_for_cause, is_safe_at, is_safe_at_end, passes_any,
  Feeders, Span, Trench, accepts, carries, falls_at_least, is_allowed, is_as_chosen, is_as_good,
  is_buried, is_covered,
}

// Why a pipe isn't approved.
pub type Problem =
  | no_length
  | no_size
  | too_deep(Deepest)
  // The pipe would arrive this far below the lowest height that its outlet allows.
  | below_outlet(Feet)
  | short_of_cover(Shortfall)
  // The pipe that it drains into isn't approved.
  | downstream

// Each list but `crossings` has an item for each junction. An outlet has no trench and no problem.
pub type Plan {
  pub readonly job: Job,
  pub readonly flows: List<Acres>,
  pub readonly trenches: List<Trench?>,
  pub readonly problems: List<Problem?>,
  // A pipe upstream that can't be laid in its chosen size, and so leaves this one with no size.
  pub readonly unmet_above: List<Size?>,
  pub readonly crossings: List<Crossing>,
  pub readonly disagreement: Disagreement?,
  shots: Frozen<ShotIndex>,
}
  claim @flows.size == @trenches.size == @problems.size == @job.field.junctions.size
  claim @shots.shots == @job.shots
  // Each pipe carries its own acres and those of its feeders.
  claim every at, junction in @job.field.junctions {
    @flows[at].units == junction.acres().units + sent_to(at, @job.field.junctions, @flows, 0)
  }
  // The acres at the outlets equal the acres drained.
  claim sent_to(none, @job.field.junctions, @flows, 0)
    == @job.field.junctions.sum(junction => junction.acres().units)
  claim every at in 0..@trenches.size {
    is_well_laid(@job, @flows, @trenches, at) and is_well_joined(@job.field, @trenches, at)
  }
  claim every at in 0..@trenches.size {
    is_sized_if_possible(@job, @flows, @trenches, at) and is_best_laid(@job, @flows, @trenches, at)
  }
  claim every at in 0..@problems.size {
    (@problems[at] is none) == can_be_approved(@job, @trenches, @problems, at)
  }
  // Each crossing of two approved pipes is there once, and there are no others.
  claim every each in @crossings { each.under < @problems.size and each.over < @problems.size }
  claim every a in 0..@problems.size {
    every b in 0..@problems.size {
      times_found(@crossings, a, b) == if are_crossed(@job.field, @problems, a, b) { 1 } else { 0 }
    }
  }
  claim @disagreement == disagreements.worst(@job.capacities)

spec fn route_of(upper: Junction, lower: Junction) -> Route {
  Route { upper: upper.place(), lower: lower.place(), ends_at_outlet: lower.drain is :outlet(_) }
}

// A pipe falls at the minimum slope or more, keeps its cover at its ends and under its shots, and
// carries its flow. If it was lowered, that was by no more than a shot needed. If its size was
// chosen, it's that size.
pub spec fn is_well_laid(job: Job, flows: [Acres], trenches: [Trench?], at: Int) -> Bool {
  some(some(laid)) = trenches.get(at) else return true
  junction = job.field.junctions.get(at) else return false
  flow = flows.get(at) else return false
  :pipe(pipe) = junction.drain else return false
  below = job.field.junctions.get(pipe.downstream) else return false
  span = span_between(junction, below)
  route = route_of(junction, below)
  falls_at_least(laid, span.length, job.rules.min_slope)
    and is_covered(laid, span, job.rules.min_cover)
    and carries(laid, span.length, flow, job.capacities)
    and is_covered_under(laid, route, job.shots.value, job.rules.min_cover)
    and is_lowered_for_cause(laid, route, job.shots.value, job.rules.min_cover)
    and is_as_chosen(laid.diameter, pipe.chosen_size)
}

// The pipe that this one feeds is no smaller, and starts no higher than this one ends.
pub spec fn is_well_joined(field: Field, trenches: [Trench?], at: Int) -> Bool {
  junction = field.junctions.get(at) else return false
  :pipe(pipe) = junction.drain else return true
  some(some(main)) = trenches.get(pipe.downstream) else return true
  trenches.get(at) is some(some(feeder))
    and main.diameter >= feeder.diameter
    and main.upper <= feeder.lower
}

// Every pipe that feeds this junction has a size, and it's no larger than `diameter`.
pub spec fn fits_feeders(field: Field, trenches: [Trench?], at: Int, diameter: Diameter) -> Bool {
  every from, junction in field.junctions {
    if junction.drain is :pipe(pipe) and pipe.downstream == at {
      trenches.get(from) is some(some(feeder)) and feeder.diameter <= diameter
    }
  }
}

// No pipe that feeds this junction ends below `bottom`.
pub spec fn is_under_feeders(field: Field, trenches: [Trench?], at: Int, bottom: Feet) -> Bool {
  every from, junction in field.junctions {
    if junction.drain is :pipe(pipe)
        and pipe.downstream == at
        and trenches.get(from) is some(some(feeder)) {
      bottom <= feeder.lower
    }
  }
}

// A pipe has a size if any row of the table carries its flow, is as large as its feeders, and is
// for its chosen size if it has one.
pub spec fn is_sized_if_possible(job: Job, flows: [Acres], trenches: [Trench?], at: Int) -> Bool {
  junction = job.field.junctions.get(at) else return false
  flow = flows.get(at) else return false
  :pipe(pipe) = junction.drain else return true
  every row in job.capacities {
    if row.acres >= flow
        and is_as_chosen(row.diameter, pipe.chosen_size)
        and fits_feeders(job.field, trenches, at, row.diameter) {
      trenches.get(at) is some(some(_))
    }
  }
}

// Whether this junction's pipe could be laid in that trench, with its feeders and its chosen size
// as they are.
pub spec fn would_do(
  job: Job,
  flows: [Acres],
  trenches: [Trench?],
  at: Int,
  other: Trench,
) -> Bool {
  junction = job.field.junctions.get(at) else return false
  flow = flows.get(at) else return false
  :pipe(pipe) = junction.drain else return false
  below = job.field.junctions.get(pipe.downstream) else return false
  is_allowed(other, span_between(junction, below), flow, job.rules, job.capacities)
    and is_as_chosen(other.diameter, pipe.chosen_size)
    and fits_feeders(job.field, trenches, at, other.diameter)
    and is_under_feeders(job.field, trenches, at, other.upper)
}

pub spec fn passes_shots(job: Job, at: Int) -> Bool {
  junction = job.field.junctions.get(at) else return false
  :pipe(pipe) = junction.drain else return false
  below = job.field.junctions.get(pipe.downstream) else return false
  passes_any(route_of(junction, below), job.shots.value)
}

// Of all the trenches that would do, a pipe that passes no shots has the one that ends highest, and
// the smallest of those.
pub spec fn is_best_laid(job: Job, flows: [Acres], trenches: [Trench?], at: Int) -> Bool {
  every other: Trench {
    if not passes_shots(job, at) and would_do(job, flows, trenches, at, other) {
      trenches.get(at) is some(some(laid)) and is_as_good(laid, other)
    }
  }
}

pub spec fn can_be_approved(job: Job, trenches: [Trench?], problems: [Problem?], at: Int) -> Bool {
  junction = job.field.junctions.get(at) else return false
  :pipe(pipe) = junction.drain else return true
  below = job.field.junctions.get(pipe.downstream) else return false
  some(some(laid)) = trenches.get(at) else return false
  route = route_of(junction, below)
  is_in_reach = job.rules.max_depth is none
    or (job.rules.max_depth is some(most)
      and junction.ground.units - laid.upper.units <= most.units
      and below.ground.units - laid.lower.units <= most.units
      and is_in_reach_under(laid, route, job.shots.value, most)
      and is_in_reach_in_passing(laid, route, job.field.junctions, most))
  has_way_out = match below.drain {
    :outlet(outlet) => laid.lower >= outlet.lowest
    :pipe(_) => problems.get(pipe.downstream) is some(none)
  }

  (junction.east, junction.north) != (below.east, below.north)
    and is_in_reach
    and has_way_out
    and is_covered_in_passing(laid, route, job.field.junctions, job.rules.min_cover)
}

pub spec fn approved_route(field: Field, problems: [Problem?], at: Int) -> Route? {
  some(none) = problems.get(at) else return none
  junction = try field.junctions.get(at)
  :pipe(pipe) = junction.drain else return none
  below = try field.junctions.get(pipe.downstream)
  route_of(junction, below)
}

pub spec fn are_crossed(field: Field, problems: [Problem?], a: Int, b: Int) -> Bool {
  approved_route(field, problems, a) is some(one)
    and approved_route(field, problems, b) is some(other)
    and crosses(one, other)
}

fn span_between(upper: Junction, lower: Junction) -> Span {
  // The rules above call this too, so they wouldn't notice a slip in it.
  claim result.upper_ground == upper.ground and result.lower_ground == lower.ground
  claim result.length == distance(upper, lower)

  Span { length: distance(upper, lower), upper_ground: upper.ground, lower_ground: lower.ground }
}

fn route_between(upper: Junction, lower: Junction) -> Route {
  Route { upper: upper.place(), lower: lower.place(), ends_at_outlet: lower.downstream() is none }
}

// What the pipes that have been laid so far bring to a junction. If one of them has no size, the
// pipe that leaves it can't have one.
type Inflow = nothing | pipes(Feeders) | unsized

fn Inflow.feeders(self) -> Feeders? {
  if self is :pipes(feeders) { feeders } else { none }
}

fn Inflow.joined_by(self, arriving: Trench?) -> Inflow {
  laid = arriving else return :unsized
  match self {
    :nothing => :pipes(Feeders { diameter: laid.diameter, bottom: laid.lower })
    :pipes(others) => :pipes(Feeders {
      diameter: max(others.diameter, laid.diameter),
      bottom: min(others.bottom, laid.lower),
    })
    :unsized => :unsized
  }
}

spec fn includes(inflow: Inflow, arriving: Trench?) -> Bool {
  match inflow {
    :nothing => false
    :pipes(feeders) =>
      arriving is some(laid) and feeders.diameter >= laid.diameter and feeders.bottom <= laid.lower
    :unsized => true
  }
}

// An inflow asks for no more than the pipes from `first` on do: it has the size of one of them, and
// the bottom of one of them.
spec fn comes_from(inflow: Inflow, field: Field, trenches: [Trench?], at: Int, first: Int) -> Bool {
  match inflow {
    :nothing => true
    :pipes(feeders) => (any k in first..trenches.size {
      feeds(field.junctions, k, at)
        and trenches.get(k) is some(some(laid))
        and laid.diameter == feeders.diameter
    })
      and any k in first..trenches.size {
        feeds(field.junctions, k, at)
          and trenches.get(k) is some(some(laid))
          and laid.lower == feeders.bottom
      }
    :unsized => any k in first..trenches.size {
      feeds(field.junctions, k, at) and trenches.get(k) is some(none)
    }
  }
}

// Works from the top of the field down, since a pipe has to suit all that feed it.
fn lay_pipes(job: Job, shots: ShotIndex, flows: [Acres]) -> List<Trench?> {
  require flows.size == job.field.junctions.size
  proved require shots.shots == job.shots
  claim result.size == flows.size
  claim every at in 0..result.size {
    is_well_laid(job, flows, result, at) and is_well_joined(job.field, result, at)
  }

  claim every at in 0..result.size {
    is_sized_if_possible(job, flows, result, at) and is_best_laid(job, flows, result, at)
  }

  junctions = job.field.junctions
  var trenches = List<Trench?>.filled(junctions.size, none)
  var inflows = List.filled(junctions.size, Inflow.nothing)
  for at, junction in reverse junctions {
    invariant every k in at..junctions.size {
      is_well_joined(job.field, trenches, k)
        and if junctions[k].drain is :pipe(done) { includes(inflows[done.downstream], trenches[k]) }
    }

    invariant every k, inflow in inflows { comes_from(inflow, job.field, trenches, k, at) }
    invariant every k in at..junctions.size { is_sized_if_possible(job, flows, trenches, k) }
    invariant every k in at..junctions.size { is_best_laid(job, flows, trenches, k) }

    :pipe(pipe) = junction.drain else continue
    below = junctions[pipe.downstream]
    if inflows[at] is not :unsized {
      trenches[at] = trench.choose(
        span_between(junction, below),
        shots.profile(route_between(junction, below)),
        flows[at],
        inflows[at].feeders(),
        pipe.chosen_size,
        job.rules,
        job.capacities,
      )
    }

    inflows[pipe.downstream] = inflows[pipe.downstream].joined_by(trenches[at])
  }

  trenches
}

// What's wrong with the pipe between these junctions, whatever lies beyond it. If several things
// are, the first here is the reason that's given.
fn own_problem(
  upper: Junction,
  lower: Junction,
  laid: Trench?,
  rules: Rules,
  shots: ShotIndex,
  junctions: JunctionIndex,
) -> Problem? {
  (span, route) = (span_between(upper, lower), route_between(upper, lower))
  if span.length == 0 { return :no_length }
  dug = laid else return :no_size
  if lower.drain is :outlet(outlet) and dug.lower < outlet.lowest {
    return :below_outlet(outlet.lowest - dug.lower)
  }

  if rules.max_depth is some(most) {
    greatest = deepest.of(dug, span, shots.profile(route), junctions)
    if greatest.depth > most { return :too_deep(greatest) }
  }

  :short_of_cover(try cover.worst_shortfall(dug, route, junctions, rules.min_cover))
}

// Works from the outlets up, since a pipe with no problem of its own still needs a way out.
fn find_problems(job: Job, shots: ShotIndex, trenches: [Trench?]) -> List<Problem?> {
  require trenches.size == job.field.junctions.size
  proved require shots.shots == job.shots
  claim result.size == trenches.size
  claim every at in 0..result.size {
    (result[at] is none) == can_be_approved(job, trenches, result, at)
  }

  junctions = JunctionIndex.new(job.field.junctions)
  var problems = List<Problem?>.filled(trenches.size, none)
  for at, junction in job.field.junctions {
    invariant every k in 0..at {
      (problems[k] is none) == can_be_approved(job, trenches, problems, k)
    }

    invariant every k in at..problems.size { problems[k] is none }

    :pipe(pipe) = junction.drain else continue
    below = job.field.junctions[pipe.downstream]
    problems[at] = own_problem(junction, below, trenches[at], job.rules, shots, junctions)
    if problems[at] is none and problems[pipe.downstream] is not none { problems[at] = :downstream }
  }

  problems
}

// For each junction, a pipe upstream that can't be laid in its chosen size. Of several in a row,
// this gives the one that's furthest upstream, which has to be mended first.
fn unmet_choices_above(field: Field, trenches: [Trench?]) -> List<Size?> {
  // Only a pipe that has a chosen size and no trench is ever blamed.
  claim every each in result {
    if each is some(top) {
      field.junctions.get(top) is some(junction)
        and junction.chosen_size() is not none
        and trenches.get(top) is some(none)
    }
  }

  var unmet = List<Size?>.filled(field.junctions.size, none)
  for at, junction in reverse field.junctions {
    :pipe(pipe) = junction.drain else continue
    if unmet[at] is not none {
      unmet[pipe.downstream] = unmet[at]
    } else if pipe.chosen_size is not none and trenches[at] is none {
      unmet[pipe.downstream] = at
    }
  }

  unmet
}

// An outlet, or a pipe that won't be dug, gets a route with no length, which crosses nothing.
fn routes_to_dig(field: Field, problems: [Problem?]) -> List<Route> {
  List.filled_by(field.junctions.size, at => {
    junction = field.junctions[at]
    end = if junction.drain is :pipe(pipe) and problems[at] is none { pipe.downstream } else { at }
    route_between(junction, field.junctions[end])
  })
}

pub fn Plan.new(take job: Job) -> Plan {
  claim result.job == old job

  shots = Frozen.of(ShotIndex.new(job.shots))
  Plan.over(job, shots)
}

// The plan for a changed job. Undo keeps every plan, so they share the index of the same shots.
pub fn Plan.redone_for(self, take job: Job) -> Plan {
  claim result.job == old job

  if job.shots == @job.shots { Plan.over(job, @shots) } else { Plan.new(job) }
}

fn Plan.over(take job: Job, take shots: Frozen<ShotIndex>) -> Plan {
  proved require shots.shots == job.shots
  claim result.job == old job

  acres = flows.of(job.field)
  trenches = lay_pipes(job, shots.value, acres)
  problems = find_problems(job, shots.value, trenches)
  unmet_above = unmet_choices_above(job.field, trenches)
  found = crossings.among(routes_to_dig(job.field, problems), trenches)
  disagreement = disagreements.worst(job.capacities)
  Plan { job, flows: acres, trenches, problems, unmet_above, crossings: found, disagreement, shots }
}

pub fn Plan.junctions(self) -> [Junction] { @job.field.junctions }

// The ground that the pipe from this junction crosses, or none for an outlet.
pub fn Plan.span(self, at: Size) -> Span? {
  claim if @job.field.junctions[at].drain is :pipe(pipe) {
    result == span_between(@job.field.junctions[at], @job.field.junctions[pipe.downstream])
  } else {
    result is none
  }

  junction = @junctions()[at]
  span_between(junction, @junctions()[try junction.downstream()])
}

// The shots that the pipe from this junction passes, or none for an outlet.
pub fn Plan.profile(self, at: Size) -> Profile? {
  junction = @junctions()[at]
  @shots.value.profile(route_between(junction, @junctions()[try junction.downstream()]))
}

// The junction at an end of the pipe from `at`, if this shot is level with that end or beyond it.
pub fn Plan.end_at_shot(self, at: Size, shot: Size) -> Size? {
  below = try @junctions()[at].downstream()
  route = route_between(@junctions()[at], @junctions()[below])
  along = route.along(@job.shots.value[shot].place())
  if along <= 0 { at } else if along >= route.length_squared() { below } else { none }
}

pub fn Plan.approved(self, at: Size) -> Trench? {
  // The proofs below start from this, so they'd still hold if it left pipes out.
  claim result == if can_be_approved(@job, @trenches, @problems, at) { @trenches[at] } else { none }

  if @problems[at] is none { @trenches[at] } else { none }
}

// The first pipe from here to the outlet that has a problem of its own.
pub fn Plan.first_problem_below(self, junction: Size) -> Size? {
  var at = junction
  while (try @problems[at]) is :downstream { at = try @junctions()[at].downstream() }
  at
}

pub fn Plan.crossings_of(self, at: Size) -> List<Crossing> {
  @crossings.filter(each => each.under == at or each.over == at)
}

pub fn Plan.acres_at_outlets(self) -> Acres {
  claim result.units == @job.field.junctions.sum(junction => junction.acres().units)

  var total: Acres = 0
  for at, junction in reverse @job.field.junctions {
    invariant total.units == sent_to(none, @job.field.junctions, @flows, at)

    if junction.drain is :outlet(_) { total += @flows[at] }
  }

  total
}

// Water never stands in an approved pipe, and never runs into one that won't be dug.
pub proof fn water_gets_out(plan: Plan, at: Size) {
  require at < plan.junctions().size
  claim if plan.approved(at) is some(laid) {
    laid.upper > laid.lower
      and plan.junctions()[at].drain is :pipe(pipe)
      and match plan.junctions()[pipe.downstream].drain {
        :outlet(outlet) => laid.lower >= outlet.lowest
        :pipe(_) => plan.approved(pipe.downstream) is some(main)
          and main.upper <= laid.lower
          and main.diameter >= laid.diameter
      }
  }
}

// The crew is never sent to lay another size than the one that was chosen, nor to run a pipe into a
// smaller one because of a choice.
pub proof fn chosen_size_is_laid(plan: Plan, at: Size, feeder: Size) {
  require at < plan.junctions().size and feeder < plan.junctions().size
  claim if plan.approved(at) is some(laid) and plan.junctions()[at].chosen_size() is some(size) {
    laid.diameter == size
      and if plan.junctions()[feeder].downstream() == at {
        plan.trenches[feeder] is some(arriving) and arriving.diameter <= size
      }
  }
}

// No other size or slope would have saved a pipe that's too low for its outlet or too deep for the
// machine, with its feeders as they are, if it passes no shots. For a pipe with a chosen size, no
// other slope would have.
pub proof fn no_other_trench_is_shallower(plan: Plan, at: Size, other: Trench) {
  require at < plan.junctions().size and not passes_shots(plan.job, at)
  claim if would_do(plan.job, plan.flows, plan.trenches, at, other) {
    plan.trenches[at] is some(laid)
      and plan.span(at) is some(span)
      and laid.lower >= other.lower
      and deeper_end(laid, span) <= deeper_end(other, span)
  }

  // If it started any deeper than that, the same trench could start a little higher.
  if plan.trenches[at] is some(laid) and laid.upper < other.upper {
    raised = Trench { ..laid, upper: laid.upper + 0.01 }
    prove not would_do(plan.job, plan.flows, plan.trenches, at, raised)
  }
}

spec fn deeper_end(laid: Trench, span: Span) -> Int {
  max(span.upper_ground.units - laid.upper.units, span.lower_ground.units - laid.lower.units)
}

// A plow never meets a pipe between two junctions, if the ground is straight there. The point is
// `before` steps from the upper end and `after` from the lower, and heights are in hundredths of an
// inch times the number of steps.
pub proof fn is_covered_all_along(plan: Plan, at: Size, before: Size, after: Size) {
  require at < plan.junctions().size
  claim if plan.approved(at) is some(laid) and plan.span(at) is some(span) {
    (span.upper_ground.units * after + span.lower_ground.units * before) * 12
        - (laid.upper.units * after + laid.lower.units * before) * 12
        - laid.diameter * 100 * (before + after)
      >= plan.job.rules.min_cover.units * 12 * (before + after)
  }
}

// An approved pipe doesn't come up in a hollow that was shot, nor go past the machine's reach under
// a knoll. The shot is `before` steps from the upper end and `after` from the lower, and heights
// are in hundredths of a foot times the number of steps.
pub proof fn is_safe_at_every_shot(plan: Plan, at: Size, number: Size, route: Route) {
  require approved_route(plan.job.field, plan.problems, at) == route
  require number < plan.job.shots.size and passes_shot(route, plan.job.shots.value[number].place())

  spec shot = plan.job.shots.value[number]
  spec before = route.nearest_along(shot.place())
  spec steps = route.length_squared()
  claim plan.approved(at) is some(laid) and {
    bottom = laid.upper.units * (steps - before) + laid.lower.units * before
    depth = shot.ground.units * steps - bottom
    depth * 12 - laid.diameter * 100 * steps >= plan.job.rules.min_cover.units * 12 * steps
      and if plan.job.rules.max_depth is some(most) { depth <= most.units * steps }
  }

  if plan.approved(at) is some(laid) {
    is_safe_at(laid, route, plan.job.shots.value, number, plan.job.rules)
  }
}

spec fn is_within_10_feet(shot: Shot, junction: Junction) -> Bool {
  (east, north) = (shot.east.units - junction.east.units, shot.north.units - junction.north.units)
  east * east + north * north <= 100 * 100
}

spec fn is_safe_depth(bottom: Feet, diameter: Diameter, ground: Height, rules: Rules) -> Bool {
  is_buried(bottom, diameter, ground, rules.min_cover)
    and if rules.max_depth is some(most) { ground.units - bottom.units <= most.units }
}

// Nor does it at either end, whatever height was entered there, if a shot says otherwise. Only a
// shot at an outlet is let off, since that may be in the ditch.
pub proof fn is_safe_at_both_ends(plan: Plan, at: Size, number: Size, route: Route) {
  require approved_route(plan.job.field, plan.problems, at) == route
  require number < plan.job.shots.size

  spec shot = plan.job.shots.value[number]
  spec (along, rules) = (route.along(shot.place()), plan.job.rules)
  claim if along <= 0 and is_within_10_feet(shot, plan.junctions()[at]) {
    plan.approved(at) is some(laid) and is_safe_depth(laid.upper, laid.diameter, shot.ground, rules)
  }

  claim if along >= route.length_squared()
      and plan.junctions()[at].drain is :pipe(pipe)
      and plan.junctions()[pipe.downstream].drain is :pipe(_)
      and is_within_10_feet(shot, plan.junctions()[pipe.downstream]) {
    plan.approved(at) is some(laid) and is_safe_depth(laid.lower, laid.diameter, shot.ground, rules)
  }

  prove route.length_squared() > 0 by { has_length(route) }
  if plan.approved(at) is some(laid) and passes_shot(route, shot.place()) {
    is_safe_at(laid, route, plan.job.shots.value, number, rules)
    if along <= 0 { is_safe_at_end(laid, route, shot, laid.upper, rules) }
    if along >= route.length_squared() { is_safe_at_end(laid, route, shot, laid.lower, rules) }
  }
}

// The same goes for the ground at any junction or outlet that an approved pipe passes.
pub proof fn is_safe_at_every_junction(plan: Plan, at: Size, other: Size, route: Route) {
  require approved_route(plan.job.field, plan.problems, at) == route
  require other < plan.junctions().size and passes_junction(route, plan.junctions()[other].place())

  spec junction = plan.junctions()[other]
  spec before = route.along(junction.place())
  spec steps = route.length_squared()
  claim plan.approved(at) is some(laid) and {
    bottom = laid.upper.units * (steps - before) + laid.lower.units * before
    depth = junction.ground.units * steps - bottom
    depth * 12 - laid.diameter * 100 * steps >= plan.job.rules.min_cover.units * 12 * steps
      and if plan.job.rules.max_depth is some(most) { depth <= most.units * steps }
  }
}

// In a job with no shots, no pipe passes one, so `is_best_laid` gives every pipe the best trench.
pub proof fn no_shots_are_passed(job: Job, at: Size) {
  require job.shots.is_empty()
  claim not passes_shots(job, at)
}
