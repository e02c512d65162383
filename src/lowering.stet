// How deep a trench is under the shots that its pipe passes, and how far it's lowered for them.
part of trench

// How far both ends of a trench were lowered, and the shot that needed it.
pub data Lowering { by: Feet, shot: Size }

// From a shot's ground down to the nearest point of the trench's bottom. So that it's exact, it's
// in hundredths of a foot, times the square of the route's length.
pub spec fn depth_under(laid: Trench, route: Route, shot: Shot) -> Int {
  before = route.along(shot.place())
  after = route.length_squared() - before
  shot.ground.units * (before + after) - (laid.upper.units * after + laid.lower.units * before)
}

fn Trench.depth_under(self, route: Route, shot: Shot) -> i128 {
  claim result == depth_under(self, route, shot)

  i128(route.length_squared()) * (shot.ground - @upper).units
    + i128(route.along(shot.place())) * (@upper - @lower).units
}

// The shot over the shallowest part of the trench. In a tie, it's the first in the file.
fn Trench.shallowest_shot(self, ground: Profile) -> Size? {
  ground.passed.min_by(at => (@depth_under(ground.route, ground.shots[at]), at))
}

// Lowers both ends by the worst shortfall of cover under a passed shot, if there is one.
fn Trench.lowered_under(self, ground: Profile, cover: Depth) -> Trench {
  shot = @shallowest_shot(ground) else return self

  // These are in hundredths of an inch, times `whole`.
  whole = i128(ground.route.length_squared())
  needed = whole * (cover.units * 12 + @diameter * 100)
  spare = @depth_under(ground.route, ground.shots[shot]) * 12 - needed
  if spare >= 0 { return self }

  by = Feet.units(Int(-spare.floor_div(whole * 12)))
  Trench { ..self, upper: @upper - by, lower: @lower - by, lowering: Lowering { by, shot } }
}

// The greatest depth of a trench, rounded up, and the shot there if that's deeper than both ends.
pub data Deepest { depth: Feet, shot: Size? = none }

// In a tie, it's the file's first shot.
pub fn Trench.deepest(self, span: Span, ground: Profile) -> Deepest {
  (upper, lower) = @depths(span)
  at_ends = Deepest { depth: max(upper, lower) }
  shot = ground.passed.min_by(at => (-@depth_under(ground.route, ground.shots[at]), at))
    else return at_ends
  depth = @dig_at(ground.route, ground.shots[shot])
  if depth > at_ends.depth { Deepest { depth, shot } } else { at_ends }
}

// Rounded up. The route has to pass the shot.
pub fn Trench.dig_at(self, route: Route, shot: Shot) -> Feet {
  Feet.units(Int(-(-@depth_under(route, shot)).floor_div(i128(route.length_squared()))))
}
