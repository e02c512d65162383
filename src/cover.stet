// The soil above a pipe where it passes a junction, whose ground is known from the survey.
import ./field { Junction }
import ./measures { Depth, Feet }
import ./routes { Route, passes }
import ./trench { Trench }

// A junction that a pipe passes, and how much more soil the pipe would need there.
pub data Shortfall { junction: Size, missing: Feet }

// The soil above the pipe where it's nearest to the junction, less the minimum. That's in
// hundredths of an inch, times the square of the route's length.
pub spec fn spare_cover(laid: Trench, route: Route, junction: Junction, cover: Depth) -> Int {
  before = route.along(junction.place())
  after = route.length_squared() - before
  top = (laid.upper.units * after + laid.lower.units * before) * 12
    + laid.diameter * 100 * (before + after)
  (junction.ground.units - cover.units) * 12 * (before + after) - top
}

pub spec fn is_covered_in_passing(
  laid: Trench,
  route: Route,
  junctions: [Junction],
  cover: Depth,
) -> Bool {
  every junction in junctions {
    if passes(route, junction.place()) { spare_cover(laid, route, junction, cover) >= 0 }
  }
}

// Rounded up. In a tie, it's the junction that's listed first.
pub fn worst_shortfall(
  laid: Trench,
  route: Route,
  junctions: [Junction],
  cover: Depth,
) -> Shortfall? {
  claim (result is none) == is_covered_in_passing(laid, route, junctions, cover)

  scale = i128(route.length_squared()) * 12
  var worst: Size? = none, least_spare: i128 = 0
  for at, junction in junctions {
    if not route.passes(junction.place()) { continue }
    top = laid.top_at(route.along(junction.place()), route.length_squared())
    spare = scale * (junction.ground - cover).units - top
    if spare < least_spare { (worst, least_spare) = (at, spare) }
  }

  Shortfall { junction: try worst, missing: Feet.units(Int(-least_spare.floor_div(scale))) }
}
