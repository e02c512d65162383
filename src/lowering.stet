// How deep a trench is under the shots that its pipe passes, and how far it's lowered for them.
part of trench

// How far both ends of a trench were lowered, and the shot that needed it.
pub data Lowering { by: Feet, shot: Size }

// From a shot's ground down to the nearest point of the trench's bottom. So that it's exact, it's
// in hundredths of a foot, times the square of the route's length.
pub spec fn depth_under(laid: Trench, route: Route, shot: Shot) -> Int {
  before = route.nearest_along(shot.place())
  after = route.length_squared() - before
  shot.ground.units * (before + after) - (laid.upper.units * after + laid.lower.units * before)
}

pub fn Trench.depth_under(self, route: Route, shot: Shot) -> i128 {
  claim result == depth_under(self, route, shot)

  @grade(route).depth_below(shot.ground, route.nearest_along(shot.place()))
}

pub spec fn passes_any(route: Route, shots: [Shot]) -> Bool {
  opaque

  any shot in shots { passes_shot(route, shot.place()) }
}

// The soil above the pipe, less the minimum. That's in hundredths of an inch, times the square of
// the route's length.
pub spec fn spare_under(laid: Trench, route: Route, shot: Shot, cover: Depth) -> Int {
  depth_under(laid, route, shot) * 12
    - (laid.diameter * 100 + cover.units * 12) * route.length_squared()
}

pub spec fn is_covered_under(laid: Trench, route: Route, shots: [Shot], cover: Depth) -> Bool {
  opaque

  every shot in shots {
    if passes_shot(route, shot.place()) { spare_under(laid, route, shot, cover) >= 0 }
  }
}

pub spec fn is_in_reach_under(laid: Trench, route: Route, shots: [Shot], most: Depth) -> Bool {
  opaque

  every shot in shots {
    if passes_shot(route, shot.place()) {
      depth_under(laid, route, shot) <= most.units * route.length_squared()
    }
  }
}

// Of the shots that are passed, this is the first in the file of those over the least depth.
pub spec fn is_shallowest(laid: Trench, route: Route, shots: [Shot], at: Int) -> Bool {
  named = shots.get(at) else return false
  passes_shot(route, named.place()) and every k, other in shots {
    if passes_shot(route, other.place()) {
      depth_under(laid, route, named) < depth_under(laid, route, other)
        or (depth_under(laid, route, named) == depth_under(laid, route, other) and at <= k)
    }
  }
}

// A lowered trench names its worst shot, and a hundredth higher it would lack cover there.
pub spec fn is_lowered_for_cause(laid: Trench, route: Route, shots: [Shot], cover: Depth) -> Bool {
  opaque

  lowering = laid.lowering else return true
  named = shots.get(lowering.shot) else return false
  lowering.by > 0
    and is_shallowest(laid, route, shots, lowering.shot)
    and spare_under(laid, route, named, cover) < 12 * route.length_squared()
}

// It's the trench `unlowered`, with both ends as much lower as it says.
pub spec fn is_lowered_from(laid: Trench, unlowered: Trench) -> Bool {
  by = if laid.lowering is some(lowering) { lowering.by.units } else { 0 }
  by >= 0
    and laid.diameter == unlowered.diameter
    and laid.upper.units == unlowered.upper.units - by
    and laid.lower.units == unlowered.lower.units - by
}

fn Trench.shallowest_shot(self, profile: Profile) -> Size? {
  claim (result is none) == profile.passed.is_empty()
  claim if result is some(at) { is_shallowest(self, profile.route, profile.shots, at) }

  profile.passed.min_by(at => (@depth_under(profile.route, profile.shots[at]), at))
}

// Lowers both ends by the worst shortfall of cover under a passed shot, if there is one.
fn Trench.lowered_under(self, profile: Profile, cover: Depth) -> Trench {
  proved require @lowering is none
  claim is_lowered_from(result, self)
  claim is_covered_under(result, profile.route, profile.shots, cover)
  claim is_lowered_for_cause(result, profile.route, profile.shots, cover)
  claim if not passes_any(profile.route, profile.shots) { result == self }

  shot = @shallowest_shot(profile) else return self

  // These are in hundredths of an inch, times `whole`.
  whole = i128(profile.route.length_squared())
  needed = whole * (cover.units * 12 + @diameter * 100)
  spare = @depth_under(profile.route, profile.shots[shot]) * 12 - needed
  if spare >= 0 { return self }

  by = Feet.units(Int(-spare.floor_div(whole * 12)))
  lowered = Trench {
    ..self,
    upper: @upper - by,
    lower: @lower - by,
    lowering: Lowering { by, shot },
  }

  prove every each: Shot {
    depth_under(lowered, profile.route, each)
      == depth_under(self, profile.route, each) + by.units * whole
  }

  lowered
}

// How far to dig at a shot, rounded up.
pub fn Trench.dig_at(self, route: Route, shot: Shot) -> Feet {
  require route.length_squared() > 0
  claim every most: Feet {
    (result <= most) == (depth_under(self, route, shot) <= most.units * route.length_squared())
  }

  rounded_up(@depth_under(route, shot), route)
}

// Turns a depth that's in hundredths of a foot, times the square of the route's length, into feet.
pub fn rounded_up(depth: i128, route: Route) -> Feet {
  require route.length_squared() > 0
  claim every most: Feet {
    (result <= most) == (depth <= most.units * route.length_squared())
  }

  Feet.units(Int(-(-depth).floor_div(i128(route.length_squared()))))
}

// What the two rules about every shot say of one of them.
pub proof fn is_safe_at(laid: Trench, route: Route, shots: [Shot], at: Size, rules: Rules) {
  require at < shots.size and passes_shot(route, shots[at].place())
  claim if is_covered_under(laid, route, shots, rules.min_cover) {
    spare_under(laid, route, shots[at], rules.min_cover) >= 0
  }

  claim if rules.max_depth is some(most) and is_in_reach_under(laid, route, shots, most) {
    depth_under(laid, route, shots[at]) <= most.units * route.length_squared()
  }
}

// What they say of a shot that counts as at an end, where the trench's bottom is `bottom`.
pub proof fn is_safe_at_end(laid: Trench, route: Route, shot: Shot, bottom: Feet, rules: Rules) {
  require route.length_squared() > 0
  require (route.along(shot.place()) <= 0 and bottom == laid.upper)
    or (route.along(shot.place()) >= route.length_squared() and bottom == laid.lower)

  spec (whole, depth) = (route.length_squared(), shot.ground.units - bottom.units)
  claim if spare_under(laid, route, shot, rules.min_cover) >= 0 {
    is_buried(bottom, laid.diameter, shot.ground, rules.min_cover)
  }

  claim if rules.max_depth is some(most) and depth_under(laid, route, shot) <= most.units * whole {
    depth <= most.units
  }

  prove depth_under(laid, route, shot) == depth * whole
  divide_out(laid.diameter * 100 + rules.min_cover.units * 12, depth * 12, whole)
}

proof fn divide_out(less: Int, more: Int, whole: Int) {
  require whole > 0
  claim if less * whole <= more * whole { less <= more }
}
