// Where a trench is deepest, of the places where the ground is known: its ends, and the shots and
// junctions that its pipe passes.
import ./field { Junction }
import ./junction_index { JunctionIndex, depth_at }
import ./measures { Depth, Feet }
import ./routes { Route, passes_junction }
import ./shots { Profile }
import ./trench { Span, Trench, depth_under, is_in_reach_under, rounded_up }

pub type Site = end | shot(Size) | junction(Size)

// The greatest depth of a trench, rounded up, and where that is.
pub data Deepest { depth: Feet, site: Site = :end }

pub spec fn is_in_reach_in_passing(
  laid: Trench,
  route: Route,
  junctions: [Junction],
  most: Depth,
) -> Bool {
  opaque

  every junction in junctions {
    if passes_junction(route, junction.place()) {
      depth_at(laid, route, junction) <= most.units * route.length_squared()
    }
  }
}

// A junction is only named if it's deeper than both ends and every shot, before any rounding.
pub fn of(laid: Trench, span: Span, profile: Profile, index: JunctionIndex) -> Deepest {
  claim every most: Depth {
    (result.depth <= most)
      == (span.upper_ground.units - laid.upper.units <= most.units
        and span.lower_ground.units - laid.lower.units <= most.units
        and is_in_reach_under(laid, profile.route, profile.shots, most)
        and is_in_reach_in_passing(laid, profile.route, index.junctions, most))
  }

  route = profile.route
  elsewhere = at_ends_or_shots(laid, span, profile)
  to_beat = if elsewhere.site is :shot(number) {
    laid.depth_under(route, profile.shots[number])
  } else {
    i128(route.length_squared()) * elsewhere.depth.units
  }

  (at, depth) = index.worst_passed(:deepest, laid, route, to_beat) else return elsewhere
  Deepest { depth: rounded_up(depth, route), site: :junction(at) }
}

// A tie goes to an end, and then to the file's first shot.
fn at_ends_or_shots(laid: Trench, span: Span, profile: Profile) -> Deepest {
  claim every most: Depth {
    (result.depth <= most)
      == (span.upper_ground.units - laid.upper.units <= most.units
        and span.lower_ground.units - laid.lower.units <= most.units
        and is_in_reach_under(laid, profile.route, profile.shots, most))
  }

  claim if result.site is :shot(at) {
    profile.shots.get(at) is some(named) and every most: Feet {
      (result.depth <= most)
        == (depth_under(laid, profile.route, named) <= most.units * profile.route.length_squared())
    }
  }

  (upper, lower) = laid.depths(span)
  at_ends = Deepest { depth: max(upper, lower) }
  shot = profile.passed.min_by(at => (-laid.depth_under(profile.route, profile.shots[at]), at))
    else return at_ends
  depth = laid.dig_at(profile.route, profile.shots[shot])
  if depth > at_ends.depth { Deepest { depth, site: :shot(shot) } } else { at_ends }
}
