// Where a pipe runs, seen from above. The arithmetic is exact, so a junction that's just 10 ft from
// a pipe is never taken for one that's a little farther.

// How near a pipe has to come to pass a junction or a shot, in tenths of a foot.
pub const reach = 100

pub type Tenths = Int where -500_000_000 <= it <= 500_000_000
pub data Point { east: Tenths, north: Tenths }
pub data Route { upper: Point, lower: Point, ends_at_outlet: Bool = false }

// How far the point is along the route from its upper end, times the route's length.
pub fn Route.along(self, point: Point) -> Int {
  (point.east - @upper.east) * (@lower.east - @upper.east)
    + (point.north - @upper.north) * (@lower.north - @upper.north)
}

// How far the point is to the left of the route's line, times the route's length.
pub fn Route.beside(self, point: Point) -> Int {
  (point.north - @upper.north) * (@lower.east - @upper.east)
    - (point.east - @upper.east) * (@lower.north - @upper.north)
}

pub fn Route.length_squared(self) -> Int { @along(@lower) }

// A junction is passed if it's 10 ft or less from the route, whose nearest point is strictly
// between its ends. So a pipe passes neither of its own junctions.
pub spec fn passes_junction(route: Route, point: Point) -> Bool {
  0 < route.along(point) < route.length_squared()
    and route.beside(point) * route.beside(point) <= 100 * 100 * route.length_squared()
}

pub fn Route.passes_junction(self, point: Point) -> Bool {
  claim result == passes_junction(self, point)

  0 < @along(point) < @length_squared() and @is_in_reach(@beside(point))
}

// Whether a point that's this far `beside` the route is near enough to its line to be passed.
pub fn Route.is_in_reach(self, beside: Int) -> Bool {
  i128(beside) * beside <= i128(@length_squared()) * reach * reach
}

// The points are 10 ft or less apart.
pub spec fn is_near(a: Point, b: Point) -> Bool {
  (a.east - b.east) * (a.east - b.east) + (a.north - b.north) * (a.north - b.north) <= 100 * 100
}

pub fn Point.is_near(self, other: Point) -> Bool {
  claim result == is_near(self, other)

  (east, north) = (@east - other.east, @north - other.north)
  east * east + north * north <= reach * reach
}

// A shot is passed wherever a junction would be. It's also passed if it's level with an end or
// beyond it, and 10 ft or less from that end, but not at an outlet, where it may be in the ditch.
pub spec fn passes_shot(route: Route, point: Point) -> Bool {
  if route.length_squared() <= 0 { return false }
  passes_junction(route, point)
    or (route.along(point) <= 0 and is_near(point, route.upper))
    or (route.along(point) >= route.length_squared()
      and is_near(point, route.lower)
      and not route.ends_at_outlet)
}

pub fn Route.passes_shot(self, point: Point) -> Bool {
  claim result == passes_shot(self, point)

  (along, whole) = (@along(point), @length_squared())
  if whole == 0 { return false }
  if along <= 0 { return point.is_near(@upper) }
  if along >= whole { return not @ends_at_outlet and point.is_near(@lower) }
  @is_in_reach(@beside(point))
}

// Like `along`, but a point that's beyond an end counts as at that end.
pub fn Route.nearest_along(self, point: Point) -> Int {
  // The rules call this, so they wouldn't notice a slip in it.
  claim if @along(point) <= 0 {
    result == 0
  } else {
    result == min(@along(point), @length_squared())
  }

  @along(point).clamp(0, @length_squared())
}

// How far a point that's passed is along the route from its lower end, to the nearest foot. A half
// goes up.
pub fn Route.station(self, point: Point) -> Int {
  require @length_squared() > 0

  // Half a foot is 5 tenths, and `scaled` is the distance in tenths times the route's length.
  spec scaled = @length_squared() - @nearest_along(point)
  claim result >= 0 and scaled * scaled < (result * 10 + 5) * (result * 10 + 5) * @length_squared()
  claim result == 0 or (result * 10 - 5) * (result * 10 - 5) * @length_squared() <= scaled * scaled

  // Rounding down to a tenth first can't take it across a half.
  ahead = @length_squared() - @nearest_along(point)
  tenths = Int(i128(ahead) * ahead / @length_squared()).isqrt()
  feet = (tenths + 5) / 10
  proof root_is_between(ahead, @length_squared(), tenths, max(feet * 10 - 5, 0), feet * 10 + 5)
  feet
}

proof fn root_is_between(ahead: Int, whole: Int, root: Int, low: Int, high: Int) {
  require whole > 0, 0 <= low <= root < high
  require root * root <= ahead * ahead / whole < (root + 1) * (root + 1)
  claim low * low * whole <= ahead * ahead < high * high * whole
}

// The other route's ends are on opposite sides of this one's line, and neither is on it.
pub spec fn divides(route: Route, other: Route) -> Bool {
  route.beside(other.upper) < 0 < route.beside(other.lower)
    or route.beside(other.lower) < 0 < route.beside(other.upper)
}

// They meet at a single point, which is strictly between the ends of both.
pub spec fn crosses(a: Route, b: Route) -> Bool { divides(a, b) and divides(b, a) }

pub fn Route.crosses(self, other: Route) -> Bool {
  claim result == crosses(self, other)

  @beside(other.upper).sign() * @beside(other.lower).sign() < 0
    and other.beside(@upper).sign() * other.beside(@lower).sign() < 0
}

// How far down this route the other crosses it, as a part and a whole. The whole is the same from
// either route.
pub fn Route.share_to(self, other: Route) -> (Int, Int) {
  (before, after) = (other.beside(@upper).abs(), other.beside(@lower).abs())
  (before, before + after)
}

// East and north at `part` of the `whole` way down the route. A half goes away from zero.
pub fn Route.nearest_foot_at(self, part: Int, whole: Int) -> (Int, Int) {
  (
    feet_between(@upper.east, @lower.east, part, whole),
    feet_between(@upper.north, @lower.north, part, whole),
  )
}

fn feet_between(from: Tenths, to: Tenths, part: Int, whole: Int) -> Int {
  scaled = i128(from) * (whole - part) + i128(to) * part
  Int(scaled.div_round(i128(whole) * 10, :half_up) else panic("routes that cross aren't parallel"))
}

// The code and the rules share `along` and `beside`, so the proofs below tie those to the plain
// meanings. These are the coordinates at `part` of the `whole` way down a route, times `whole`.
spec fn east_at(route: Route, part: Int, whole: Int) -> Int {
  route.upper.east * (whole - part) + route.lower.east * part
}

spec fn north_at(route: Route, part: Int, whole: Int) -> Int {
  route.upper.north * (whole - part) + route.lower.north * part
}

// The way from there to a point is so much along the route, and so much square to it. So the
// route's line is nearest to the point at `along`, and is `beside` from it.
pub proof fn along_is_nearest(route: Route, point: Point, part: Int) {
  spec (east, north) = (route.lower.east - route.upper.east, route.lower.north - route.upper.north)
  spec whole = route.length_squared()
  spec (ahead, left) = (route.along(point) - part, route.beside(point))
  claim whole == east * east + north * north
  claim point.east * whole - east_at(route, part, whole) == ahead * east - left * north
  claim point.north * whole - north_at(route, part, whole) == ahead * north + left * east
}

// No shot is passed that's over 10 ft outside the rectangle around the route's ends.
pub proof fn passed_is_close(route: Route, point: Point) {
  require passes_shot(route, point)

  spec (upper, lower) = (route.upper, route.lower)
  claim is_close(point.east, upper.east, lower.east)
  claim is_close(point.north, upper.north, lower.north)

  if passes_junction(route, point) {
    (along, beside) = (route.along(point), route.beside(point))

    // The point is `beside` from a place on the route, which is inside that rectangle.
    along_is_nearest(route, point, along)
    close_on_axis(point.east, upper.east, lower.east, upper.north - lower.north, along, beside)
    close_on_axis(point.north, upper.north, lower.north, lower.east - upper.east, along, beside)
  }
}

pub spec fn is_close(at: Int, from: Int, to: Int) -> Bool {
  min(from, to) - 100 <= at <= max(from, to) + 100
}

proof fn close_on_axis(at: Int, from: Int, to: Int, across: Int, along: Int, beside: Int) {
  spec whole = (to - from) * (to - from) + across * across

  require 0 < along < whole, beside * beside <= 100 * 100 * whole
  require at * whole - (from * (whole - along) + to * along) == beside * across

  claim is_close(at, from, to)

  product_is_bounded(beside, across, whole)
}

proof fn product_is_bounded(beside: Int, across: Int, whole: Int) {
  require beside * beside <= 100 * 100 * whole, across * across <= whole
  claim -100 * whole <= beside * across <= 100 * whole

  prove (beside - 100 * across) * (beside - 100 * across) >= 0
  prove (beside + 100 * across) * (beside + 100 * across) >= 0
}

pub proof fn has_length(route: Route) {
  require route.upper != route.lower
  claim route.length_squared() > 0
}

spec fn meet_inside(a: Route, b: Route, a_part: Int, b_part: Int, whole: Int) -> Bool {
  0 < a_part < whole
    and 0 < b_part < whole
    and east_at(a, a_part, whole) == east_at(b, b_part, whole)
    and north_at(a, a_part, whole) == north_at(b, b_part, whole)
}

spec fn are_parallel(a: Route, b: Route) -> Bool {
  (a.lower.east - a.upper.east) * (b.lower.north - b.upper.north)
    == (a.lower.north - a.upper.north) * (b.lower.east - b.upper.east)
}

// Routes that cross meet between the ends of both, where `share_to` says, and nowhere else.
pub proof fn crossing_is_meeting(a: Route, b: Route) {
  require crosses(a, b)
  claim not are_parallel(a, b) and a.share_to(b).1 == b.share_to(a).1
  claim meet_inside(a, b, a.share_to(b).0, b.share_to(a).0, a.share_to(b).1)
}

pub proof fn meeting_is_crossing(a: Route, b: Route, a_part: Int, b_part: Int, whole: Int) {
  require meet_inside(a, b, a_part, b_part, whole) and not are_parallel(a, b)
  claim crosses(a, b)

  opposite_signs(b.beside(a.upper), b.beside(a.lower), a_part, whole)
  opposite_signs(a.beside(b.upper), a.beside(b.lower), b_part, whole)
}

proof fn opposite_signs(first: Int, last: Int, part: Int, whole: Int) {
  require 0 < part < whole, first != last, first * (whole - part) + last * part == 0
  claim first < 0 < last or last < 0 < first
}

// The other route isn't wholly beyond either end of this one.
pub spec fn is_abreast(route: Route, other: Route) -> Bool {
  max(route.along(other.upper), route.along(other.lower)) > 0
    and min(route.along(other.upper), route.along(other.lower)) < route.length_squared()
}

pub proof fn crossing_is_abreast(route: Route, other: Route) {
  require crosses(route, other)
  claim is_abreast(route, other)

  length = route.length_squared()
  (x1, y1) = (route.along(other.upper), route.beside(other.upper))
  (x2, y2) = (route.along(other.lower), route.beside(other.lower))
  between_ends(length, x1, y1, x2, y2, other.beside(route.upper), other.beside(route.lower))
}

proof fn between_ends(length: Int, x1: Int, y1: Int, x2: Int, y2: Int, first: Int, last: Int) {
  require length > 0, y1 < 0 < y2 or y2 < 0 < y1, first < 0 < last or last < 0 < first
  require first * length == x1 * y2 - x2 * y1
  require last * length == (x1 - length) * y2 - (x2 - length) * y1
  claim max(x1, x2) > 0 and min(x1, x2) < length
}
