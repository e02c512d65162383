import ./job { Capacity, Job, Rules }
import ./measures { Area, Coordinate, Height }
import ./samples { field_of, job_on, outlet, pipe, two_mains }

test "the list has the pipe to buy, the trenches and the junctions" {
  expect text(Plan.new(job_on(two_mains()))) == """
    DIGGING LIST
    5 of 5 pipes approved. 27 acres drained, 27 at outlets.
    Minimum slope 0.100%, minimum cover 2.50 ft.

    PIPE NEEDED, with nothing added for waste
    Size      Length
    4 in  1,900.0 ft
    6 in  1,000.0 ft
    8 in  1,000.0 ft

    TRENCHES, from each outlet upstream. Each starts at its lower end.
    Depth is from the ground to the trench bottom, and Bottom is that bottom's height, in feet.
    Start  End  Size in  Length ft  Slope %  Acres  Start depth  End depth  Start bottom  End bottom
    Ditch  A1         8    1,000.0    0.117  25.00         3.17       4.00         96.83       98.00
    A1     L          4      400.0    0.250   3.00         2.84       2.84         99.16      100.16
    A1     A2         6    1,000.0    0.100  12.00         4.00       3.00         98.00       99.00
    A2     A3         4      500.0    0.400   4.00         2.84       2.84         99.16      101.16
    Creek  B1         4    1,000.0    0.200   2.00         2.84       2.84         96.16       98.16

    JUNCTIONS, in feet
    Name     East   North  Ground
    Ditch     0.0     0.0  100.00
    A1     1000.0     0.0  102.00
    L      1000.0   400.0  103.00
    A2     2000.0     0.0  102.00
    A3     2000.0   500.0  104.00
    Creek  3000.0  1000.0   99.00
    B1     3000.0     0.0  101.00

    """
}

test "a pipe that isn't approved has a reason, and no trench or share of the totals" {
  var field = two_mains()
  field.correct(0, outlet("Ditch", 100, 97))
  plan = Plan.new(job_on(field))
  list = text(plan)
  expect list.contains("A1: it would arrive 0.17 ft too low for the outlet Ditch.\n")
  expect list.contains("A3: the pipe that it feeds, from A2, isn't approved.\n")
  expect lines_under(list, "PIPE NEEDED") == ["Size Length", "4 in 1,000.0 ft"]
  expect lines_under(list, "TRENCHES")[2..]
    == ["Creek B1 4 1,000.0 0.200 2.00 2.84 2.84 96.16 98.16"]
}

data Stake { east: Coordinate, north: Coordinate, ground: Height, onto: u8, acres: Area }

test "any field's list has one trench for each approved pipe" (
  rules: Rules,
  capacities: List<Capacity>,
  lowest: Height,
  stakes: List<Stake>,
) {
  var field = field_of([outlet("Ditch", 100, lowest)])
  for at, stake in stakes {
    field.add(
      pipe("J{at}", (stake.east, stake.north), stake.ground, stake.onto % (at + 1), stake.acres)
    )
  }

  plan = Plan.new(Job { rules, capacities, field })
  var approved = List<Text>()
  for at, junction in field.junctions {
    if plan.approved(at) is not none { approved.push(junction.name) }
  }

  rows = lines_under(text(plan), "TRENCHES")[2..]
  expect rows.map(row => Text(row.words().list()[1])).sorted() == approved.sorted()
}

// The rest of the section that has this title, with single spaces between words.
fn lines_under(list: Str, title: Str) -> List<Text> {
  found =
    list.split_text("\n\n").first_where(each => each.starts_with(title)) else panic("no {title}")
  found.lines()[1..].map(line => line.words().list().join(" "))
}
