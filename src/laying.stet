// Laying every pipe of a field, each to suit the pipes that feed it.
part of plan

// What the pipes that have been laid so far bring to a junction. If one of them has no size, the
// pipe that leaves it can't have one.
type Inflow = nothing | pipes(Feeders) | unsized

fn Inflow.feeders(self) -> Feeders? {
  if self is :pipes(feeders) { feeders } else { none }
}

fn Inflow.joined_by(self, arriving: Trench?) -> Inflow {
  laid = arriving else return :unsized
  match self {
    :nothing => :pipes(Feeders { diameter: laid.diameter, bottom: laid.lower })
    :pipes(others) => :pipes(Feeders {
      diameter: max(others.diameter, laid.diameter),
      bottom: min(others.bottom, laid.lower),
    })
    :unsized => :unsized
  }
}

spec fn includes(inflow: Inflow, arriving: Trench?) -> Bool {
  match inflow {
    :nothing => false
    :pipes(feeders) =>
      arriving is some(laid) and feeders.diameter >= laid.diameter and feeders.bottom <= laid.lower
    :unsized => true
  }
}

// An inflow asks for no more than the pipes from `first` on do: it has the size of one of them, and
// the bottom of one of them.
spec fn comes_from(inflow: Inflow, field: Field, trenches: [Trench?], at: Int, first: Int) -> Bool {
  match inflow {
    :nothing => true
    :pipes(feeders) => (any k in first..trenches.size {
      feeds(field.junctions, k, at)
        and trenches.get(k) is some(some(laid))
        and laid.diameter == feeders.diameter
    })
      and any k in first..trenches.size {
        feeds(field.junctions, k, at)
          and trenches.get(k) is some(some(laid))
          and laid.lower == feeders.bottom
      }
    :unsized => any k in first..trenches.size {
      feeds(field.junctions, k, at) and trenches.get(k) is some(none)
    }
  }
}

// Works from the top of the field down, since a pipe has to suit all that feed it.
fn lay_pipes(job: Job, shots: ShotIndex, flows: [Acres]) -> List<Trench?> {
  require flows.size == job.field.junctions.size
  proved require shots.shots == job.shots
  claim result.size == flows.size
  claim every at in 0..result.size {
    is_well_laid(job, flows, result, at) and is_well_joined(job.field, result, at)
  }

  claim every at in 0..result.size {
    is_sized_if_possible(job, flows, result, at) and is_best_laid(job, flows, result, at)
  }

  junctions = job.field.junctions
  var trenches = List<Trench?>.filled(junctions.size, none)
  var inflows = List.filled(junctions.size, Inflow.nothing)
  for at, junction in reverse junctions {
    invariant every k in at..junctions.size {
      is_well_joined(job.field, trenches, k)
        and if junctions[k].drain is :pipe(done) { includes(inflows[done.downstream], trenches[k]) }
    }

    invariant every k, inflow in inflows { comes_from(inflow, job.field, trenches, k, at) }
    invariant every k in at..junctions.size { is_sized_if_possible(job, flows, trenches, k) }
    invariant every k in at..junctions.size { is_best_laid(job, flows, trenches, k) }

    :pipe(pipe) = junction.drain else continue
    below = junctions[pipe.downstream]
    if inflows[at] is not :unsized {
      trenches[at] = trench.choose(
        span_between(junction, below),
        shots.profile(route_between(junction, below)),
        flows[at],
        inflows[at].feeders(),
        pipe.chosen_size,
        job.rules,
        job.capacities,
      )
    }

    inflows[pipe.downstream] = inflows[pipe.downstream].joined_by(trenches[at])
  }

  trenches
}
