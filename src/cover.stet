// The soil above a pipe where it passes a junction, whose ground is known from the survey.
import ./field { Junction }
import ./measures { Depth }
import ./route { Route, passes }
import ./trench { Trench }

// The soil above the pipe where it's nearest to the junction, less the minimum. That's in
// hundredths of an inch, times the square of the route's length.
pub spec fn spare_cover(laid: Trench, route: Route, junction: Junction, cover: Depth) -> Int {
  before = route.along(junction.place())
  after = route.length_squared() - before
  top = (laid.upper.units * after + laid.lower.units * before) * 12
    + laid.diameter * 100 * (before + after)
  (junction.ground.units - cover.units) * 12 * (before + after) - top
}

pub spec fn is_covered_in_passing(
  laid: Trench,
  route: Route,
  junctions: [Junction],
  cover: Depth,
) -> Bool {
  every junction in junctions {
    if passes(route, junction.place()) { spare_cover(laid, route, junction, cover) >= 0 }
  }
}
