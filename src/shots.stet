// The heights of the ground that a GPS survey measured, and which of them a pipe passes.
import ./measures { Coordinate, Height }
import ./route_index { RouteIndex }
import ./routes { Point, Route, passes_shot }

pub data Shot { east: Coordinate, north: Coordinate, ground: Height }

pub fn Shot.place(self) -> Point {
  // The rules call this, so they wouldn't notice a slip in it.
  claim result.east == @east.units and result.north == @north.units

  Point { east: @east.units, north: @north.units }
}

// The ground along one route. `passed` has positions in `shots`, in no particular order.
pub type Profile {
  pub readonly route: Route,
  pub readonly shots: [Shot],
  pub readonly passed: List<Size>,
}
  claim every at in @passed { at < @shots.size and passes_shot(@route, @shots[at].place()) }
  claim every at, shot in @shots {
    if passes_shot(@route, shot.place()) { @passed.has(at) }
  }

// Shots, arranged for finding the ones that a pipe passes.
pub type ShotIndex { pub readonly shots: Frozen<List<Shot>>, index: RouteIndex }
  claim @index.routes.size == @shots.size
  claim every at, shot in @shots.value { @index.routes[at].upper == shot.place() }

pub fn ShotIndex.new(take shots: Frozen<List<Shot>>) -> ShotIndex {
  claim result.shots == old shots

  index = RouteIndex.of_points(shots.value, shot => shot.place())
  ShotIndex { shots, index }
}

pub fn ShotIndex.profile(self, route: Route) -> Profile {
  claim result.route == route and result.shots == @shots.value

  shots = @shots.value
  Profile {
    route,
    shots,
    passed: @index.near(route).filter(at => route.passes_shot(shots[at].place())),
  }
}
