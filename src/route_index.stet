// Routes in groups that lie close together, so that a search can rule out a group at a time, and a
// large field needn't try every pipe against every other.
import ./routes {
  Point, Route, crosses, crossing_is_abreast, is_abreast, is_near, passes_junction, passes_shot,
  passed_is_close, reach,
}

const group_size = 100

// The smallest rectangle around some points.
type Bounds { low: Point, high: Point }

spec fn holds(bounds: Bounds, point: Point) -> Bool {
  bounds.low.east <= point.east <= bounds.high.east
    and bounds.low.north <= point.north <= bounds.high.north
}

fn Bounds.around(points: [Point]) -> Bounds {
  require not points.is_empty()
  claim every point in points { holds(result, point) }

  var low = points[0], high = points[0]
  for point in points {
    low = Point { east: min(low.east, point.east), north: min(low.north, point.north) }
    high = Point { east: max(high.east, point.east), north: max(high.north, point.north) }
  }

  Bounds { low, high }
}

// The corner that's farthest in this direction.
fn Bounds.corner(self, east: Int, north: Int) -> Point {
  Point {
    east: if east > 0 { @high.east } else { @low.east },
    north: if north > 0 { @high.north } else { @low.north },
  }
}

type Range { least: Int, most: Int }

fn Bounds.along(self, route: Route) -> Range {
  claim every point: Point {
    if holds(self, point) { result.least <= route.along(point) <= result.most }
  }

  (east, north) = (route.lower.east - route.upper.east, route.lower.north - route.upper.north)
  Range { least: route.along(@corner(-east, -north)), most: route.along(@corner(east, north)) }
}

fn Bounds.beside(self, route: Route) -> Range {
  claim every point: Point {
    if holds(self, point) { result.least <= route.beside(point) <= result.most }
  }

  (east, north) = (route.lower.east - route.upper.east, route.lower.north - route.upper.north)
  Range { least: route.beside(@corner(north, -east)), most: route.beside(@corner(-north, east)) }
}

// The members are positions in the index's routes.
type Group { members: List<Size>, uppers: Bounds, lowers: Bounds }

spec fn is_bounded(group: Group, routes: [Route]) -> Bool {
  every member in group.members {
    routes.get(member) is some(route)
      and holds(group.uppers, route.upper)
      and holds(group.lowers, route.lower)
  }
}

spec fn times_grouped(groups: [Group], member: Int) -> Int {
  groups.sum(group => group.members.count(each => each == member))
}

pub type RouteIndex { pub readonly routes: List<Route>, groups: List<Group> }
  claim every group in @groups { is_bounded(group, @routes) }
  claim every at in 0..@routes.size { times_grouped(@groups, at) == 1 }

pub fn RouteIndex.new(take routes: List<Route>) -> RouteIndex {
  claim result.routes == old routes

  groups = groups_of(List<Size>.filled_by(routes.size, at => at), routes)
  RouteIndex { routes, groups }
}

// Each item is held as a route with no length, at its place. That way the grouping, and its proof
// that nothing is left out, serve for shots and junctions as well as for pipes.
pub fn RouteIndex.of_points<T>(items: [T], place: fn(T) -> Point) -> RouteIndex {
  claim result.routes.size == items.size
  claim every at, item in items { result.routes[at].upper == place(item) }

  RouteIndex.new(items.map(item => Route { upper: place(item), lower: place(item) }))
}

// Halves the members by the coordinate in which they're most spread out, until they're few enough.
fn groups_of(take members: List<Size>, routes: [Route]) -> List<Group> {
  proved require every member in members { member < routes.size }
  claim every group in result { is_bounded(group, routes) }
  claim every at in 0..routes.size {
    times_grouped(result, at) == (old members).count(each => each == at)
  }

  if members.is_empty() { return [] }
  uppers = Bounds.around(members.map(at => routes[at].upper))
  lowers = Bounds.around(members.map(at => routes[at].lower))
  if members.size <= group_size { return [Group { members, uppers, lowers }] }

  lows = coordinates(Route { upper: uppers.low, lower: lowers.low })
  highs = coordinates(Route { upper: uppers.high, lower: lowers.high })
  var widest = 0
  for axis in 1..4 {
    if highs[axis] - lows[axis] > highs[widest] - lows[widest] { widest = axis }
  }

  members.sort_by_int(at => coordinates(routes[at])[widest])
  second_half = members.split_off(members.size / 2)
  groups_of(members, routes) + groups_of(second_half, routes)
}

fn coordinates(route: Route) -> [Int; 4] {
  [route.upper.east, route.upper.north, route.lower.east, route.lower.north]
}

fn may_pass(route: Route, bounds: Bounds) -> Bool {
  claim every point: Point {
    if holds(bounds, point) and passes_junction(route, point) { result }
  }

  (along, beside) = (bounds.along(route), bounds.beside(route))
  nearest = max(beside.least, min(0, beside.most))
  prove every point: Point {
    if holds(bounds, point) {
      nearest * nearest <= route.beside(point) * route.beside(point)
    }
  } by {
    nearer_to_zero(nearest, route.beside(point))
  }

  along.most > 0 and along.least < route.length_squared() and route.is_in_reach(nearest)
}

proof fn nearer_to_zero(near: Int, far: Int) {
  require near == 0 or 0 < near <= far or far <= near < 0
  claim near * near <= far * far
}

fn Bounds.is_near(self, end: Point) -> Bool {
  claim every point: Point {
    if holds(self, point) and is_near(point, end) { result }
  }

  end.is_near(Point {
    east: max(@low.east, min(end.east, @high.east)),
    north: max(@low.north, min(end.north, @high.north)),
  })
}

// This rules out most groups, and is much quicker than `may_pass`.
fn Bounds.is_close_to(self, route: Route) -> Bool {
  claim every point: Point {
    if holds(self, point) and passes_shot(route, point) { result }
  } by {
    if passes_shot(route, point) { passed_is_close(route, point) }
  }

  (upper, lower) = (route.upper, route.lower)
  @low.east <= max(upper.east, lower.east) + reach
    and @high.east >= min(upper.east, lower.east) - reach
    and @low.north <= max(upper.north, lower.north) + reach
    and @high.north >= min(upper.north, lower.north) - reach
}

// In an index of points, all that this route passes, as junctions or as shots, and some of their
// neighbours.
pub fn RouteIndex.near(self, route: Route) -> List<Size> {
  claim every at in result { at < @routes.size }
  claim every at, other in @routes {
    if passes_junction(route, other.upper) or passes_shot(route, other.upper) { result.has(at) }
  }

  var found = List<Size>()
  for done, group in @groups {
    invariant every k, other in @routes {
      if passes_shot(route, other.upper) and times_grouped(@groups[..done], k) > 0 { found.has(k) }
    }

    bounds = group.uppers
    if not bounds.is_close_to(route) { continue }
    if may_pass(route, bounds) or bounds.is_near(route.upper) or bounds.is_near(route.lower) {
      found.extend(group.members)
    }
  }

  found
}

// The least value that a member has, for each group.
pub fn RouteIndex.least_by_group(self, value: fn(Size) -> Int) -> List<Int> {
  @groups.map(group => group.members.map(value).min() else panic("no group is empty"))
}

// The points that this route may pass as junctions, from the groups whose item in `least` is under
// `limit`. It doesn't look around the route's ends, so it's no use for shots.
pub fn RouteIndex.alongside_under(self, route: Route, least: [Int], limit: Int) -> List<Size> {
  var found = List<Size>()
  for at, group in @groups {
    if least[at] < limit and may_pass(route, group.uppers) { found.extend(group.members) }
  }

  found
}

fn may_cross(route: Route, group: Group) -> Bool {
  claim every other: Route {
    if holds(group.uppers, other.upper)
        and holds(group.lowers, other.lower)
        and crosses(route, other) {
      result
    }
  }

  (uppers, lowers) = (group.uppers.beside(route), group.lowers.beside(route))
  if not ((uppers.least < 0 < lowers.most) or (lowers.least < 0 < uppers.most)) { return false }

  // Nor can they cross it if they're wholly beyond one of its ends.
  (upper_ends, lower_ends) = (group.uppers.along(route), group.lowers.along(route))
  prove every other: Route {
    if crosses(route, other) { is_abreast(route, other) }
  } by {
    crossing_is_abreast(route, other)
  }

  max(upper_ends.most, lower_ends.most) > 0
    and min(upper_ends.least, lower_ends.least) < route.length_squared()
}

// The routes that this one crosses.
pub fn RouteIndex.crossed_by(self, route: Route) -> List<Size> {
  claim every at in result { at < @routes.size }
  claim every at, other in @routes {
    result.count(each => each == at) == if crosses(route, other) { 1 } else { 0 }
  }

  var found = List<Size>()
  for done, group in @groups {
    invariant every k, other in @routes {
      found.count(each => each == k)
        == if crosses(route, other) { times_grouped(@groups[..done], k) } else { 0 }
    }

    if not may_cross(route, group) { continue }
    for index, at in group.members {
      invariant every k, other in @routes {
        found.count(each => each == k)
          == if crosses(route, other) {
            times_grouped(@groups[..done], k) + group.members[..index].count(each => each == k)
          } else {
            0
          }
      }

      if route.crosses(@routes[at]) { found.push(at) }
    }
  }

  found
}
