// What the rules mean for the crew and the field, worded without the rules. Each is proved from the
// claims on a Plan.
part of plan

// Water never stands in an approved pipe, and never runs into one that won't be dug.
pub proof fn water_gets_out(plan: Plan, at: Size) {
  require at < plan.junctions().size
  claim if plan.approved(at) is some(laid) {
    laid.upper > laid.lower
      and plan.junctions()[at].drain is :pipe(pipe)
      and match plan.junctions()[pipe.downstream].drain {
        :outlet(outlet) => laid.lower >= outlet.lowest
        :pipe(_) => plan.approved(pipe.downstream) is some(main)
          and main.upper <= laid.lower
          and main.diameter >= laid.diameter
      }
  }
}

// The crew is never sent to lay another size than the one that was chosen, nor to run a pipe into a
// smaller one because of a choice.
pub proof fn chosen_size_is_laid(plan: Plan, at: Size, feeder: Size) {
  require at < plan.junctions().size and feeder < plan.junctions().size
  claim if plan.approved(at) is some(laid) and plan.junctions()[at].chosen_size() is some(size) {
    laid.diameter == size
      and if plan.junctions()[feeder].downstream() == at {
        plan.trenches[feeder] is some(arriving) and arriving.diameter <= size
      }
  }
}

// No other size or slope would have saved a pipe that's too low for its outlet or too deep for the
// machine, with its feeders as they are, if it passes no shots. For a pipe with a chosen size, no
// other slope would have.
pub proof fn no_other_trench_is_shallower(plan: Plan, at: Size, other: Trench) {
  require at < plan.junctions().size and not passes_shots(plan.job, at)
  claim if would_do(plan.job, plan.flows, plan.trenches, at, other) {
    plan.trenches[at] is some(laid)
      and plan.span(at) is some(span)
      and laid.lower >= other.lower
      and deeper_end(laid, span) <= deeper_end(other, span)
  }

  // If it started any deeper than that, the same trench could start a little higher.
  if plan.trenches[at] is some(laid) and laid.upper < other.upper {
    raised = Trench { ..laid, upper: laid.upper + 0.01 }
    prove not would_do(plan.job, plan.flows, plan.trenches, at, raised)
  }
}

spec fn deeper_end(laid: Trench, span: Span) -> Int {
  max(span.upper_ground.units - laid.upper.units, span.lower_ground.units - laid.lower.units)
}

// A plow never meets a pipe between two junctions, if the ground is straight there. The point is
// `before` steps from the upper end and `after` from the lower, and heights are in hundredths of an
// inch times the number of steps.
pub proof fn is_covered_all_along(plan: Plan, at: Size, before: Size, after: Size) {
  require at < plan.junctions().size
  claim if plan.approved(at) is some(laid) and plan.span(at) is some(span) {
    (span.upper_ground.units * after + span.lower_ground.units * before) * 12
        - (laid.upper.units * after + laid.lower.units * before) * 12
        - laid.diameter * 100 * (before + after)
      >= plan.job.rules.min_cover.units * 12 * (before + after)
  }
}

// An approved pipe doesn't come up in a hollow that was shot, nor go past the machine's reach under
// a knoll. The shot is `before` steps from the upper end and `after` from the lower, and heights
// are in hundredths of a foot times the number of steps.
pub proof fn is_safe_at_every_shot(plan: Plan, at: Size, number: Size, route: Route) {
  require approved_route(plan.job.field, plan.problems, at) == route
  require number < plan.job.shots.size and passes_shot(route, plan.job.shots.value[number].place())

  spec shot = plan.job.shots.value[number]
  spec before = route.nearest_along(shot.place())
  spec steps = route.length_squared()
  claim plan.approved(at) is some(laid) and {
    bottom = laid.upper.units * (steps - before) + laid.lower.units * before
    depth = shot.ground.units * steps - bottom
    depth * 12 - laid.diameter * 100 * steps >= plan.job.rules.min_cover.units * 12 * steps
      and if plan.job.rules.max_depth is some(most) { depth <= most.units * steps }
  }

  if plan.approved(at) is some(laid) {
    is_safe_at(laid, route, plan.job.shots.value, number, plan.job.rules)
  }
}

spec fn is_within_10_feet(shot: Shot, junction: Junction) -> Bool {
  (east, north) = (shot.east.units - junction.east.units, shot.north.units - junction.north.units)
  east * east + north * north <= 100 * 100
}

spec fn is_safe_depth(bottom: Feet, diameter: Diameter, ground: Height, rules: Rules) -> Bool {
  is_buried(bottom, diameter, ground, rules.min_cover)
    and if rules.max_depth is some(most) { ground.units - bottom.units <= most.units }
}

// Nor does it at either end, whatever height was entered there, if a shot says otherwise. Only a
// shot at an outlet is let off, since that may be in the ditch.
pub proof fn is_safe_at_both_ends(plan: Plan, at: Size, number: Size, route: Route) {
  require approved_route(plan.job.field, plan.problems, at) == route
  require number < plan.job.shots.size

  spec shot = plan.job.shots.value[number]
  spec (along, rules) = (route.along(shot.place()), plan.job.rules)
  claim if along <= 0 and is_within_10_feet(shot, plan.junctions()[at]) {
    plan.approved(at) is some(laid) and is_safe_depth(laid.upper, laid.diameter, shot.ground, rules)
  }

  claim if along >= route.length_squared()
      and plan.junctions()[at].drain is :pipe(pipe)
      and plan.junctions()[pipe.downstream].drain is :pipe(_)
      and is_within_10_feet(shot, plan.junctions()[pipe.downstream]) {
    plan.approved(at) is some(laid) and is_safe_depth(laid.lower, laid.diameter, shot.ground, rules)
  }

  prove route.length_squared() > 0 by { has_length(route) }
  if plan.approved(at) is some(laid) and passes_shot(route, shot.place()) {
    is_safe_at(laid, route, plan.job.shots.value, number, rules)
    if along <= 0 { is_safe_at_end(laid, route, shot, laid.upper, rules) }
    if along >= route.length_squared() { is_safe_at_end(laid, route, shot, laid.lower, rules) }
  }
}

// The same goes for the ground at any junction or outlet that an approved pipe passes.
pub proof fn is_safe_at_every_junction(plan: Plan, at: Size, other: Size, route: Route) {
  require approved_route(plan.job.field, plan.problems, at) == route
  require other < plan.junctions().size and passes_junction(route, plan.junctions()[other].place())

  spec junction = plan.junctions()[other]
  spec before = route.along(junction.place())
  spec steps = route.length_squared()
  claim plan.approved(at) is some(laid) and {
    bottom = laid.upper.units * (steps - before) + laid.lower.units * before
    depth = junction.ground.units * steps - bottom
    depth * 12 - laid.diameter * 100 * steps >= plan.job.rules.min_cover.units * 12 * steps
      and if plan.job.rules.max_depth is some(most) { depth <= most.units * steps }
  }
}

// In a job with no shots, no pipe passes one, so `is_best_laid` gives every pipe the best trench.
pub proof fn no_shots_are_passed(job: Job, at: Size) {
  require job.shots.is_empty()
  claim not passes_shots(job, at)
}
