// Which pipes are approved once they're laid, and the reason for each that isn't.
part of plan

// Why a pipe isn't approved.
pub type Problem =
  | no_length
  | no_size
  | too_deep(Deepest)
  // The pipe would arrive this far below the lowest height that its outlet allows.
  | below_outlet(Feet)
  | short_of_cover(Shortfall)
  // The pipe that it drains into isn't approved.
  | downstream

// What's wrong with the pipe between these junctions, whatever lies beyond it. If several things
// are, the first here is the reason that's given.
fn own_problem(
  upper: Junction,
  lower: Junction,
  laid: Trench?,
  rules: Rules,
  shots: ShotIndex,
  junctions: JunctionIndex,
) -> Problem? {
  (span, route) = (span_between(upper, lower), route_between(upper, lower))
  if span.length == 0 { return :no_length }
  dug = laid else return :no_size
  if lower.drain is :outlet(outlet) and dug.lower < outlet.lowest {
    return :below_outlet(outlet.lowest - dug.lower)
  }

  if rules.max_depth is some(most) {
    greatest = deepest.of(dug, span, shots.profile(route), junctions)
    if greatest.depth > most { return :too_deep(greatest) }
  }

  :short_of_cover(try cover.worst_shortfall(dug, route, junctions, rules.min_cover))
}

// Works from the outlets up, since a pipe with no problem of its own still needs a way out.
fn find_problems(job: Job, shots: ShotIndex, trenches: [Trench?]) -> List<Problem?> {
  require trenches.size == job.field.junctions.size
  proved require shots.shots == job.shots
  claim result.size == trenches.size
  claim every at in 0..result.size {
    (result[at] is none) == can_be_approved(job, trenches, result, at)
  }

  junctions = JunctionIndex.new(job.field.junctions)
  var problems = List<Problem?>.filled(trenches.size, none)
  for at, junction in job.field.junctions {
    invariant every k in 0..at {
      (problems[k] is none) == can_be_approved(job, trenches, problems, k)
    }

    invariant every k in at..problems.size { problems[k] is none }

    :pipe(pipe) = junction.drain else continue
    below = job.field.junctions[pipe.downstream]
    problems[at] = own_problem(junction, below, trenches[at], job.rules, shots, junctions)
    if problems[at] is none and problems[pipe.downstream] is not none { problems[at] = :downstream }
  }

  problems
}

// For each junction, a pipe upstream that can't be laid in its chosen size. Of several in a row,
// this gives the one that's furthest upstream, which has to be mended first.
fn unmet_choices_above(field: Field, trenches: [Trench?]) -> List<Size?> {
  // Only a pipe that has a chosen size and no trench is ever blamed.
  claim every each in result {
    if each is some(top) {
      field.junctions.get(top) is some(junction)
        and junction.chosen_size() is not none
        and trenches.get(top) is some(none)
    }
  }

  var unmet = List<Size?>.filled(field.junctions.size, none)
  for at, junction in reverse field.junctions {
    :pipe(pipe) = junction.drain else continue
    if unmet[at] is not none {
      unmet[pipe.downstream] = unmet[at]
    } else if pipe.chosen_size is not none and trenches[at] is none {
      unmet[pipe.downstream] = at
    }
  }

  unmet
}
