// How deep to dig at each shot that a pipe passes.
import ./measures { Feet, Height }
import ./shots { Profile }
import ./trench { Trench }

// `station` is in feet from the pipe's lower end. `bottom` is rounded down.
pub data Cut { station: Int, ground: Height, bottom: Feet, depth: Feet }

// From the lower end up. Shots that are abreast keep the file's order.
pub fn of(laid: Trench, profile: Profile) -> List<Cut> {
  route = profile.route
  order = profile.passed.sorted_by(at => (-route.along(profile.shots[at].place()), at))
  order.map(at => {
    shot = profile.shots[at]
    depth = laid.dig_at(route, shot)
    Cut {
      station: route.station(shot.place()),
      ground: shot.ground,
      bottom: shot.ground - depth,
      depth,
    }
  })
}
