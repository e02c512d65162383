// Where two pipes cross, and how much room there is between them.
import ./measures { Feet }
import ./route_index { RouteIndex }
import ./routes { Route, crosses }
import ./trench { Trench }

// Each pipe is known by its junction, and `under` is the one whose bottom is lower there. The place
// is to the nearest foot. `room` is from the one's top to the other's bottom, rounded down.
pub data Crossing { under: Size, over: Size, east: Int, north: Int, room: Feet }

pub fn Crossing.is_collision(self) -> Bool { @room <= 0 }

pub spec fn times_found(found: [Crossing], a: Int, b: Int) -> Int {
  found.count(each => (each.under == a and each.over == b) or (each.under == b and each.over == a))
}

// Only a route that has a trench may have a length.
pub fn among(routes: [Route], trenches: [Trench?]) -> List<Crossing> {
  claim every each in result { each.under < routes.size and each.over < routes.size }
  claim every a in 0..routes.size {
    every b in 0..routes.size {
      times_found(result, a, b) == if crosses(routes[a], routes[b]) { 1 } else { 0 }
    }
  }

  index = RouteIndex.new(copy routes)
  var found = List<Crossing>()
  for a, route in routes {
    invariant every j in 0..routes.size {
      every k in 0..routes.size {
        times_found(found, j, k)
          == if min(j, k) < a and crosses(routes[j], routes[k]) { 1 } else { 0 }
      }
    }

    crossed = index.crossed_by(route)
    spec before = found
    for done, b in crossed {
      invariant every j in 0..routes.size {
        every k in 0..routes.size {
          times_found(found, j, k)
            == times_found(before, j, k)
              + if min(j, k) == a and j != k {
                crossed[..done].count(each => each == max(j, k))
              } else {
                0
              }
        }
      }

      if a < b { found.push(measure(routes, trenches, a, b)) }
    }
  }

  found
}

fn measure(routes: [Route], trenches: [Trench?], a: Size, b: Size) -> Crossing {
  claim (result.under == a and result.over == b) or (result.under == b and result.over == a)

  (some(first), some(second)) = (trenches[a], trenches[b]) else panic("both pipes have a trench")
  (part, whole) = routes[a].share_to(routes[b])
  (second_part, _) = routes[b].share_to(routes[a])
  (east, north) = routes[a].nearest_foot_at(part, whole)
  (bottom, second_bottom) = (first.bottom_at(part, whole), second.bottom_at(second_part, whole))
  (under, over, gap) = if bottom <= second_bottom {
    (a, b, second_bottom - first.top_at(part, whole))
  } else {
    (b, a, bottom - second.top_at(second_part, whole))
  }

  Crossing { under, over, east, north, room: Feet.units(Int(gap.floor_div(i128(whole) * 12))) }
}
