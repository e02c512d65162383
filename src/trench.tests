import ./fixtures { capacities, rolling_shots, shot }
import ./measures { Coordinate }
import ./routes { Point }
import ./shots { ShotIndex }

const level = Span { length: 1000, upper_ground: 100, lower_ground: 100 }
const hillside = Span { length: 1000, upper_ground: 105, lower_ground: 100 }

// From (1000, 0) to (0, 0).
const westward = Route {
  upper: Point { east: 10_000, north: 0 },
  lower: Point { east: 0, north: 0 },
}

fn chosen(
  span: Span,
  flow: Acres,
  feeders: Feeders? = none,
  rows: [Capacity] = capacities(),
  shots: [Shot] = [],
  size: Diameter? = none,
) -> Trench? {
  index = ShotIndex.new(Frozen.of(copy shots))
  choose(span, index.profile(westward), flow, feeders, size, Rules {}, rows)
}

test "on level ground a pipe starts under the least cover, and falls at the least slope" {
  expect chosen(level, 4) == Trench { diameter: 4, upper: 97.16, lower: 96.16 }
}

test "on level ground a pipe grows rather than going deeper" {
  expect chosen(level, 4.01) == Trench { diameter: 6, upper: 97, lower: 96 }
}

test "on a hillside a pipe follows the ground, and a smaller one will do" {
  expect chosen(hillside, 8) == Trench { diameter: 4, upper: 102.16, lower: 97.16 }
  expect chosen(hillside, 8)?.slope(1000) == 0.5
}

test "the largest size is laid steeper if that's the only way to carry the flow" {
  expect chosen(level, 52) == Trench { diameter: 8, upper: 96.83, lower: 92.83 }
  expect chosen(level, 52.01) is none
}

test "a pipe is as large and as low as its feeders" {
  expect chosen(level, 1, Feeders { diameter: 6, bottom: 90 })
    == Trench { diameter: 6, upper: 90, lower: 89 }
  expect chosen(level, 1, Feeders { diameter: 10, bottom: 90 }) is none
}

test "the order of the table doesn't matter" (span: Span, flow: u8, rows: List<Capacity>) {
  expect chosen(span, Acres(flow), rows: rows) == chosen(span, Acres(flow), rows: rows.reversed())
}

const slope_of_top = Span { length: 1000, upper_ground: 104, lower_ground: 100 }
const six_inch = Capacity { diameter: 6, slope: 0.1, acres: 9 }

fn lowering_for(shots: [Shot]) -> Lowering? {
  chosen(slope_of_top, 1, rows: [six_inch], shots: shots)?.lowering
}

test "both ends are lowered by the worst shortfall" {
  expect chosen(slope_of_top, 1, rows: [six_inch], shots: rolling_shots())
    == Trench { diameter: 6, upper: 100, lower: 96, lowering: Lowering { by: 1, shot: 1 } }
}

test "a shortfall is rounded up, and a shot counts up to 10 ft from the pipe, even at an end" {
  (east, north, ground, by): (Coordinate, Coordinate, Height, Feet?) = each(
    (500, 10, 101, 1),
    (500, 0, 101.99, 0.01),
    (333, 0, 101, 0.34),
    (500, 0, 102, none),
    (500, 10.1, 101, none),
    (1000, 5, 90, 14),
    (1000, 10.1, 90, none),
  )
  expect lowering_for([shot(east, north, ground)])?.by == by
}

test "the worst shot is found before rounding, and a tie goes to the file's first" {
  expect lowering_for([shot(333, 0, 101), shot(334, 0, 101)]) == Lowering { by: 0.34, shot: 1 }
  tied = [shot(750, 0, 102), shot(250, 0, 100)]
  expect lowering_for(each(copy tied, tied.reversed())) == Lowering { by: 1, shot: 0 }
}

test "the rows are compared after each is lowered" {
  span = Span { ..slope_of_top, upper_ground: 104.7 }
  rows = [Capacity { diameter: 4, slope: 0.5, acres: 6 }, six_inch]
  expect chosen(span, 1, rows: rows) == Trench { diameter: 6, upper: 101.7, lower: 97 }
  expect chosen(span, 1, rows: rows, shots: [shot(250, 0, 100)])
    == Trench { diameter: 4, upper: 100.91, lower: 95.91, lowering: Lowering { by: 0.95, shot: 0 } }
}

// The hollow is so near the lower end that it takes both rows' trenches to the same height there.
test "of two trenches of one size that end as high, the one that starts higher is taken" {
  rows = [six_inch, Capacity { diameter: 6, slope: 0.5, acres: 20 }]
  laid = chosen(slope_of_top, 1, rows: each(copy rows, rows.reversed()), shots: [shot(0.1, 0, 95)])
  expect laid?.upper == 96.99 and laid?.lower == 91.99
}

test "a chosen size is laid steeper or deeper if it has to be, or else not at all" {
  expect chosen(level, 4.01, size: 4) == Trench { diameter: 4, upper: 97.16, lower: 93.16 }
  expect chosen(level, 4, size: 4) == chosen(level, 4)
  expect chosen(level, 4, size: 8) == Trench { diameter: 8, upper: 96.83, lower: 95.83 }
  expect chosen(level, 8.01, size: 4) is none and chosen(level, 1, size: 5) is none
}

test "a chosen size gets the trench that a table of just its own rows would give" (
  span: Span,
  flow: u8,
  arriving: (Diameter, Height)?,
) {
  feeders = arriving.map(((diameter, bottom)) => Feeders { diameter, bottom })
  size: Diameter = each(4, 5, 8)
  rows = capacities().filter(row => row.diameter == size)
  expect chosen(span, Acres(flow / 4), feeders, shots: rolling_shots(), size: size)
    == chosen(span, Acres(flow / 4), feeders, rows, rolling_shots())
}
