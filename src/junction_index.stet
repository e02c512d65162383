// A field's junctions, arranged for finding the ones that a pipe passes. The ground is known at
// each, since it was entered, so the pipe's cover and depth are checked there.
import ./field { Junction }
import ./measures { Feet }
import ./route_index { RouteIndex }
import ./routes { Route, passes_junction }
import ./trench { Grade, Trench }

pub type JunctionIndex {
  pub readonly junctions: [Junction],
  index: RouteIndex,
  lowest_grounds: List<Int>,
}
  claim @index.routes.size == @junctions.size
  claim every at, junction in @junctions { @index.routes[at].upper == junction.place() }

pub fn JunctionIndex.new(junctions: [Junction]) -> JunctionIndex {
  claim result.junctions == junctions

  index = RouteIndex.of_points(junctions, junction => junction.place())
  JunctionIndex {
    junctions,
    lowest_grounds: index.least_by_group(at => junctions[at].ground.units),
    index,
  }
}

// The junctions that a route passes, or just those whose ground is lower than `under`.
pub fn JunctionIndex.passed_by(self, route: Route, under: Feet?) -> List<Size> {
  limit = under?.units else Int.max_value()
  @index.alongside_under(route, @lowest_grounds, limit).filter(
    at => @junctions[at].ground.units < limit and route.passes_junction(@junctions[at].place())
  )
}

// From the junction's ground down to the nearest point of the trench's bottom. That's in hundredths
// of a foot, times the square of the route's length.
pub spec fn depth_at(laid: Trench, route: Route, junction: Junction) -> Int {
  before = route.along(junction.place())
  after = route.length_squared() - before
  junction.ground.units * (before + after) - (laid.upper.units * after + laid.lower.units * before)
}

// A depth times `sign` is greatest at the junction that a search is after.
pub table Extreme | sign: Int {
  shallowest      | -1
  deepest         | 1
}

spec fn is_beyond(extreme: Extreme, depth: Int, other: Int) -> Bool {
  if extreme is :deepest { depth > other } else { depth < other }
}

// The passed junction where the trench is shallowest or deepest, and its `depth_at`, if that's
// beyond `limit`. In a tie, it's the one that's listed first.
pub fn JunctionIndex.worst_passed(
  self,
  extreme: Extreme,
  laid: Trench,
  route: Route,
  limit: i128,
) -> (Size, i128)? {
  claim if result is some((at, depth)) {
    at < @junctions.size
      and passes_junction(route, @junctions[at].place())
      and depth == depth_at(laid, route, @junctions[at])
      and is_beyond(extreme, depth, limit)
  }

  claim every other in @junctions {
    if passes_junction(route, other.place()) {
      not is_beyond(extreme, depth_at(laid, route, other), result?.1 else limit)
    }
  }

  // One pipe can be near thousands of junctions. So the sign goes into the grade before the loop,
  // and `passes_junction` is only asked of a junction that would be the worst so far.
  (grade, sign) = (laid.grade(route), extreme.sign)
  signed = Grade { ..grade, whole: grade.whole * sign, fall: grade.fall * sign }
  var worst: Size = 0, greatest = limit * sign
  near = @index.near(route)
  for done, at in near {
    invariant every k in near[..done] {
      if passes_junction(route, @junctions[k].place()) {
        depth_at(laid, route, @junctions[k]) * sign <= greatest
      }
    }

    invariant if greatest > limit * sign {
      worst < @junctions.size
        and passes_junction(route, @junctions[worst].place())
        and greatest == depth_at(laid, route, @junctions[worst]) * sign
    }

    junction = @junctions[at]
    score = signed.depth_below(junction.ground, route.along(junction.place()))
    if score < greatest or (score == greatest and at > worst) { continue }
    if route.passes_junction(junction.place()) { (greatest, worst) = (score, at) }
  }

  if greatest > limit * sign { (worst, greatest * sign) } else { none }
}
