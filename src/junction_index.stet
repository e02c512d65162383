// A field's junctions, arranged for finding the ones that a pipe passes. The ground is known at
// each, since it was entered, so the pipe's cover and depth are checked there.
import ./field { Junction }
import ./measures { Feet }
import ./route_index { RouteIndex }
import ./routes { Route, passes_junction }
import ./trench { Trench }

pub type JunctionIndex {
  pub readonly junctions: [Junction],
  index: RouteIndex,
  lowest_grounds: List<Int>,
}
  claim @index.routes.size == @junctions.size
  claim every at, junction in @junctions { @index.routes[at].upper == junction.place() }

pub fn JunctionIndex.new(junctions: [Junction]) -> JunctionIndex {
  claim result.junctions == junctions

  index = RouteIndex.of_points(junctions, junction => junction.place())
  JunctionIndex {
    junctions,
    lowest_grounds: index.least_by_group(at => junctions[at].ground.units),
    index,
  }
}

// The junctions that a route passes, or just those whose ground is lower than `under`.
pub fn JunctionIndex.passed_by(self, route: Route, under: Feet?) -> List<Size> {
  limit = under?.units else Int.max_value()
  @index.alongside_under(route, @lowest_grounds, limit).filter(
    at => @junctions[at].ground.units < limit and route.passes_junction(@junctions[at].place())
  )
}

// From the junction's ground down to the nearest point of the trench's bottom. That's in hundredths
// of a foot, times the square of the route's length.
pub spec fn depth_at(laid: Trench, route: Route, junction: Junction) -> Int {
  before = route.along(junction.place())
  after = route.length_squared() - before
  junction.ground.units * (before + after) - (laid.upper.units * after + laid.lower.units * before)
}

pub type Extreme = shallowest | deepest

pub fn Extreme.is_beyond(self, depth: i128, other: i128) -> Bool {
  if self is :deepest { depth > other } else { depth < other }
}

// The passed junction where the trench is shallowest or deepest, and its `depth_at`, if that's
// beyond `limit`. In a tie, it's the one that's listed first. This is inline so that the loop
// needn't ask which extreme it's after.
pub inline fn JunctionIndex.worst_passed(
  self,
  extreme: Extreme,
  laid: Trench,
  route: Route,
  limit: i128,
) -> (Size, i128)? {
  claim if result is some((at, depth)) {
    at < @junctions.size
      and passes_junction(route, @junctions[at].place())
      and depth == depth_at(laid, route, @junctions[at])
      and extreme.is_beyond(depth, limit)
  }

  claim every other in @junctions {
    if passes_junction(route, other.place()) {
      not extreme.is_beyond(depth_at(laid, route, other), result?.1 else limit)
    }
  }

  grade = laid.grade(route)
  var worst: Size = 0, worst_depth = limit
  near = @index.near(route)
  for done, at in near {
    invariant not extreme.is_beyond(limit, worst_depth)
    invariant every k in near[..done] {
      if passes_junction(route, @junctions[k].place()) {
        not extreme.is_beyond(depth_at(laid, route, @junctions[k]), worst_depth)
      }
    }

    invariant if worst_depth != limit {
      worst < @junctions.size
        and passes_junction(route, @junctions[worst].place())
        and worst_depth == depth_at(laid, route, @junctions[worst])
    }

    // One pipe can be near thousands of junctions, so `passes_junction` is only asked of one that
    // would be the worst so far.
    junction = @junctions[at]
    depth = grade.depth_below(junction.ground, route.along(junction.place()))
    if extreme.is_beyond(worst_depth, depth) or (depth == worst_depth and at > worst) { continue }
    if route.passes_junction(junction.place()) { (worst_depth, worst) = (depth, at) }
  }

  if worst_depth == limit { none } else { (worst, worst_depth) }
}
