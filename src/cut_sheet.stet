// How deep to dig at each shot that a pipe passes, and where the shots are too far apart.
import ./measures { Feet, Height }
import ./plan { ApprovedPipe, Plan }

// How many feet apart a pipe's stations can be before it's unsurveyed.
pub const widest_gap = 100

// `station` is in feet from the pipe's lower end. `bottom` is rounded down.
pub data Cut { station: Int, ground: Height, bottom: Feet, depth: Feet }

// From the lower end up. Shots that are abreast, or count as at one end, keep the file's order.
pub fn of(plan: Plan, pipe: ApprovedPipe) -> List<Cut> {
  (route, profile) = (pipe.route, plan.profile(pipe.route))
  order = profile.passed.sorted_by(at => (-route.nearest_along(profile.shots[at].place()), at))
  order.map(at => {
    shot = profile.shots[at]
    depth = pipe.trench.dig_at(route, shot)
    Cut {
      station: route.station(shot.place()),
      ground: shot.ground,
      bottom: shot.ground - depth,
      depth,
    }
  })
}

// The longest gap between a pipe's stations, rounded up to a foot, if the pipe is unsurveyed.
pub fn unsurveyed_feet(plan: Plan, pipe: ApprovedPipe) -> Int? {
  if plan.job.shots.is_empty() { return none }
  profile = plan.profile(pipe.route)
  var stations = profile.passed.map(shot => profile.route.station(profile.shots[shot].place()))
  stations.sort()
  stations.push(pipe.span.length.to_int(:ceiling))

  var longest = 0, previous = 0
  for station in stations {
    (longest, previous) = (max(longest, station - previous), station)
  }

  if longest > widest_gap { longest } else { none }
}
