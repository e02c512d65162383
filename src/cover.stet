// The soil above a pipe, and the depth of its trench, where it passes a junction, whose ground was
// entered with it.
import ./field { Junction }
import ./measures { Depth, Feet }
import ./route_index { RouteIndex }
import ./routes { Route, passes_junction }
import ./shots { Profile }
import ./trench { Deepest, Span, Trench, depth_under, is_in_reach_under, rounded_up }

// A junction that a pipe passes, and how much more soil the pipe would need there.
pub data Shortfall { junction: Size, missing: Feet }

// The soil above the pipe where it's nearest to the junction, less the minimum. That's in
// hundredths of an inch, times the square of the route's length.
pub spec fn spare_cover(laid: Trench, route: Route, junction: Junction, cover: Depth) -> Int {
  before = route.along(junction.place())
  after = route.length_squared() - before
  top = (laid.upper.units * after + laid.lower.units * before) * 12
    + laid.diameter * 100 * (before + after)
  (junction.ground.units - cover.units) * 12 * (before + after) - top
}

pub spec fn is_covered_in_passing(
  laid: Trench,
  route: Route,
  junctions: [Junction],
  cover: Depth,
) -> Bool {
  opaque

  every junction in junctions {
    if passes_junction(route, junction.place()) { spare_cover(laid, route, junction, cover) >= 0 }
  }
}

// From the junction's ground down to the nearest point of the trench's bottom. That's in hundredths
// of a foot, times the square of the route's length.
pub spec fn depth_at(laid: Trench, route: Route, junction: Junction) -> Int {
  before = route.along(junction.place())
  after = route.length_squared() - before
  junction.ground.units * (before + after) - (laid.upper.units * after + laid.lower.units * before)
}

pub spec fn is_in_reach_in_passing(
  laid: Trench,
  route: Route,
  junctions: [Junction],
  most: Depth,
) -> Bool {
  opaque

  every junction in junctions {
    if passes_junction(route, junction.place()) {
      depth_at(laid, route, junction) <= most.units * route.length_squared()
    }
  }
}

// A field's junctions, arranged for finding the ones that a pipe passes.
pub type JunctionIndex {
  pub readonly junctions: [Junction],
  index: RouteIndex,
  lowest_grounds: List<Int>,
}
  claim @index.routes.size == @junctions.size
  claim every at, junction in @junctions { @index.routes[at].upper == junction.place() }

pub fn JunctionIndex.new(junctions: [Junction]) -> JunctionIndex {
  claim result.junctions == junctions

  index = RouteIndex.of_points(junctions, junction => junction.place())
  JunctionIndex {
    junctions,
    lowest_grounds: index.least_by_group(at => junctions[at].ground.units),
    index,
  }
}

// The junctions that a route passes, or just those whose ground is lower than `under`.
pub fn JunctionIndex.passed_by(self, route: Route, under: Feet?) -> List<Size> {
  limit = under?.units else Int.max_value()
  @index.alongside_under(route, @lowest_grounds, limit).filter(
    at => @junctions[at].ground.units < limit and route.passes_junction(@junctions[at].place())
  )
}

// Rounded up. In a tie, it's the junction that's listed first.
pub fn JunctionIndex.worst_shortfall(self, laid: Trench, route: Route, cover: Depth) -> Shortfall? {
  claim (result is none) == is_covered_in_passing(laid, route, @junctions, cover)
  claim if result is some(found) {
    @junctions.get(found.junction) is some(named)
      and passes_junction(route, named.place())
      and every other in @junctions {
        if passes_junction(route, other.place()) {
          spare_cover(laid, route, named, cover) <= spare_cover(laid, route, other, cover)
        }
      }
  }

  // One pipe can pass thousands of junctions, so what's the same for all is worked out first, and
  // `passes_junction` is only asked of a junction that would be the worst so far.
  whole = route.length_squared()
  fall = (laid.upper - laid.lower).units * 12
  needed = laid.top_at(0, whole) + i128(whole) * cover.units * 12
  var worst: Size = 0, least_spare: i128 = 0
  near = @index.near(route)
  for done, at in near {
    invariant least_spare <= 0
    invariant every k in near[..done] {
      if passes_junction(route, @junctions[k].place()) {
        least_spare <= spare_cover(laid, route, @junctions[k], cover)
      }
    }

    invariant if least_spare < 0 {
      worst < @junctions.size
        and passes_junction(route, @junctions[worst].place())
        and least_spare == spare_cover(laid, route, @junctions[worst], cover)
    }

    junction = @junctions[at]
    ground = junction.ground.units * 12
    spare = i128(whole) * ground + i128(fall) * route.along(junction.place()) - needed
    prove spare == spare_cover(laid, route, junction, cover)
    if spare > least_spare or (spare == least_spare and at > worst) { continue }
    if route.passes_junction(junction.place()) { (least_spare, worst) = (spare, at) }
  }

  if least_spare == 0 { return none }
  Shortfall { junction: worst, missing: Feet.units(Int(-least_spare.floor_div(i128(whole) * 12))) }
}

// The passed junction that's deepest, and its `depth_at`, if that's more than `to_beat`. In a tie,
// it's the one that's listed first.
fn JunctionIndex.deepest_past(self, laid: Trench, route: Route, to_beat: i128) -> (Size, i128)? {
  claim if result is some((at, depth)) {
    at < @junctions.size
      and passes_junction(route, @junctions[at].place())
      and depth == depth_at(laid, route, @junctions[at])
      and depth > to_beat
  }

  claim every other in @junctions {
    if passes_junction(route, other.place()) {
      depth_at(laid, route, other) <= (result?.1 else to_beat)
    }
  }

  // As above, `passes_junction` is only asked of a junction that would be the deepest so far.
  (whole, fall) = (route.length_squared(), (laid.upper - laid.lower).units)
  var deepest: Size = 0, greatest = to_beat
  near = @index.near(route)
  for done, at in near {
    invariant every k in near[..done] {
      if passes_junction(route, @junctions[k].place()) {
        depth_at(laid, route, @junctions[k]) <= greatest
      }
    }

    invariant if greatest > to_beat {
      deepest < @junctions.size
        and passes_junction(route, @junctions[deepest].place())
        and greatest == depth_at(laid, route, @junctions[deepest])
    }

    junction = @junctions[at]
    depth = i128(whole) * (junction.ground - laid.upper).units
      + i128(fall) * route.along(junction.place())
    if depth < greatest or (depth == greatest and at > deepest) { continue }
    if route.passes_junction(junction.place()) { (greatest, deepest) = (depth, at) }
  }

  if greatest > to_beat { (deepest, greatest) } else { none }
}

// The greatest depth anywhere that the ground is known. A junction is only named if it's deeper
// than both ends and every shot, before any rounding.
pub fn JunctionIndex.deepest(self, laid: Trench, span: Span, profile: Profile) -> Deepest {
  claim every most: Depth {
    (result.depth <= most)
      == (span.upper_ground.units - laid.upper.units <= most.units
        and span.lower_ground.units - laid.lower.units <= most.units
        and is_in_reach_under(laid, profile.route, profile.shots, most)
        and is_in_reach_in_passing(laid, profile.route, @junctions, most))
  }

  route = profile.route
  elsewhere = laid.deepest(span, profile)
  to_beat = if elsewhere.site is :shot(number) {
    laid.depth_under(route, profile.shots[number])
  } else {
    i128(route.length_squared()) * elsewhere.depth.units
  }

  (at, depth) = @deepest_past(laid, route, to_beat) else return elsewhere
  Deepest { depth: rounded_up(depth, route), site: :junction(at) }
}
