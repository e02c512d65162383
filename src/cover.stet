// The soil above a pipe where it passes a junction. A shot that's short of cover lowers the trench
// instead, in lowering.stet.
import ./field { Junction }
import ./junction_index { JunctionIndex }
import ./measures { Depth, Feet }
import ./routes { Route, passes_junction }
import ./trench { Trench }

// A junction that a pipe passes, and how much more soil the pipe would need there.
pub data Shortfall { junction: Size, missing: Feet }

// The soil above the pipe where it's nearest to the junction, less the minimum. That's in
// hundredths of an inch, times the square of the route's length.
pub spec fn spare_cover(laid: Trench, route: Route, junction: Junction, cover: Depth) -> Int {
  before = route.along(junction.place())
  after = route.length_squared() - before
  top = (laid.upper.units * after + laid.lower.units * before) * 12
    + laid.diameter * 100 * (before + after)
  (junction.ground.units - cover.units) * 12 * (before + after) - top
}

pub spec fn is_covered_in_passing(
  laid: Trench,
  route: Route,
  junctions: [Junction],
  cover: Depth,
) -> Bool {
  opaque

  every junction in junctions {
    if passes_junction(route, junction.place()) { spare_cover(laid, route, junction, cover) >= 0 }
  }
}

// Rounded up. In a tie, it's the junction that's listed first.
pub fn worst_shortfall(
  laid: Trench,
  route: Route,
  index: JunctionIndex,
  cover: Depth,
) -> Shortfall? {
  claim (result is none) == is_covered_in_passing(laid, route, index.junctions, cover)
  claim if result is some(found) {
    index.junctions.get(found.junction) is some(named)
      and passes_junction(route, named.place())
      and every other in index.junctions {
        if passes_junction(route, other.place()) {
          spare_cover(laid, route, named, cover) <= spare_cover(laid, route, other, cover)
        }
      }
  }

  // A depth is in hundredths of a foot, and `needed` and `spare` of an inch, all times `whole`.
  whole = i128(route.length_squared())
  needed = whole * (cover.units * 12 + laid.diameter * 100)
  enough = (needed + 11) / 12  // The least depth that has the cover.
  (junction, depth) = try index.worst_passed(:shallowest, laid, route, enough)
  spare = depth * 12 - needed
  Shortfall { junction, missing: Feet.units(Int(-spare.floor_div(whole * 12))) }
}
