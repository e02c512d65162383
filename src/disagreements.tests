import ./fixtures { capacities }
import ./measures { Area, Diameter, Slope }

fn row(diameter: Diameter, slope: Slope, acres: Area) -> Capacity {
  Capacity { diameter, slope, acres }
}

test "a small pipe may carry more if it's steeper, and two rows may carry the same" {
  expect worst(capacities()) is none and worst([]) is none
  expect worst([row(4, 2, 20), row(6, 0.1, 9)]) is none
  expect worst([row(4, 0.1, 9), row(6, 0.2, 9)]) is none
}

test "rows disagree at one size, at one slope, or with both greater" {
  larger = each(row(4, 0.2, 9), row(6, 0.1, 9), row(6, 0.2, 9))
  smaller = row(4, 0.1, 9.01)
  expect worst([larger, smaller]) == Disagreement { smaller, larger }
}

test "a tie goes by size and then slope, whatever the table's order" {
  var rows: List<Capacity> = [
    row(4, 0.5, 20),
    row(4, 0.6, 20),
    row(6, 0.1, 20),
    row(8, 0.7, 5),
    row(8, 0.8, 5),
    row(10, 0.6, 5),
  ]
  rows.swap(each(0..6), each(0..6))
  expect worst(rows) == Disagreement { smaller: row(4, 0.5, 20), larger: row(8, 0.7, 5) }
}
