import ./samples { capacities }

const level = Span { length: 1000, upper_ground: 100, lower_ground: 100 }
const hillside = Span { length: 1000, upper_ground: 105, lower_ground: 100 }

fn chosen(span: Span, flow: Acres, feeders: Feeders? = none) -> Trench? {
  choose(span, flow, feeders, Rules {}, capacities())
}

test "on level ground a pipe starts under the least cover, and falls at the least slope" {
  expect chosen(level, 4) == Trench { diameter: 4, upper: 97.16, lower: 96.16 }
}

test "on level ground a pipe grows rather than going deeper" {
  expect chosen(level, 4.01) == Trench { diameter: 6, upper: 97, lower: 96 }
}

test "on a hillside a pipe follows the ground, and a smaller one will do" {
  expect chosen(hillside, 8) == Trench { diameter: 4, upper: 102.16, lower: 97.16 }
  expect chosen(hillside, 8)?.slope(1000) == 0.5
}

test "the largest size is laid steeper if that's the only way to carry the flow" {
  expect chosen(level, 52) == Trench { diameter: 8, upper: 96.83, lower: 92.83 }
  expect chosen(level, 52.01) is none
}

test "a pipe is as large and as low as its feeders" {
  expect chosen(level, 1, Feeders { diameter: 6, bottom: 90 })
    == Trench { diameter: 6, upper: 90, lower: 89 }
  expect chosen(level, 1, Feeders { diameter: 10, bottom: 90 }) is none
}

test "the order of the table doesn't matter" (span: Span, flow: u8, rows: List<Capacity>) {
  expect choose(span, Acres(flow), none, Rules {}, rows)
    == choose(span, Acres(flow), none, Rules {}, rows.reversed())
}
