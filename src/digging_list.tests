import ./field { Junction }
import ./fixtures {
  field_of, job_on, job_with_crossing, job_with_hill, job_with_mid, outlet, pipe, troubled_job,
  two_mains, with_size,
}
import ./job { Capacity, Job, Rules }
import ./measures { Acres, Area, Coordinate, Depth, Diameter, Distance, Feet, Height }
import ./reading { lines_under }

test "the list has the pipe to buy, the trenches and the junctions" {
  expect text(Plan.new(job_on(two_mains()))) == """
    DIGGING LIST
    5 of 5 pipes approved. 27 acres drained, 27 at outlets.
    Minimum slope 0.100%, minimum cover 2.50 ft.

    PIPE NEEDED, with nothing added for waste
    Size      Length
    4 in  1,900.0 ft
    6 in  1,000.0 ft
    8 in  1,000.0 ft

    TRENCHES, from each outlet upstream. Each starts at its lower end.
    Depth is from the ground to the trench bottom, and Bottom is that bottom's height, in feet.
    Start  End  Size in  Length ft  Slope %  Acres  Start depth  End depth  Start bottom  End bottom
    Ditch  A1         8    1,000.0    0.117  25.00         3.17       4.00         96.83       98.00
    A1     L          4      400.0    0.250   3.00         2.84       2.84         99.16      100.16
    A1     A2         6    1,000.0    0.100  12.00         4.00       3.00         98.00       99.00
    A2     A3         4      500.0    0.400   4.00         2.84       2.84         99.16      101.16
    Creek  B1         4    1,000.0    0.200   2.00         2.84       2.84         96.16       98.16

    JUNCTIONS, in feet
    Name     East   North  Ground
    Ditch     0.0     0.0  100.00
    A1     1000.0     0.0  102.00
    L      1000.0   400.0  103.00
    A2     2000.0     0.0  102.00
    A3     2000.0   500.0  104.00
    Creek  3000.0  1000.0   99.00
    B1     3000.0     0.0  101.00

    """
}

test "a pipe that isn't approved has a reason, and no trench or share of the totals" {
  var field = two_mains()
  field.correct(0, outlet("Ditch", 100, 97))
  plan = Plan.new(job_on(field))
  list = text(plan)
  expect list.contains("A1: it would arrive 0.17 ft too low for the outlet Ditch.\n")
  expect list.contains("A3: the pipe that it feeds, from A2, isn't approved.\n")
  expect lines_under(list, "PIPE NEEDED") == ["Size Length", "4 in 1,000.0 ft"]
  expect lines_under(list, "TRENCHES")[2..]
    == ["Creek B1 4 1,000.0 0.200 2.00 2.84 2.84 96.16 98.16"]
}

test "each reason not to dig is given, with its numbers" {
  list = text(Plan.new(troubled_job()))
  expect lines_under(list, "DIGGING LIST") == [
    "1 of 9 pipes approved. 127 acres drained, 127 at outlets.",
    "The approved pipes drain 1 acre.",
    "Minimum slope 0.100%, minimum cover 2.50 ft, deepest trench 7.00 ft.",
  ]
  expect lines_under(list, "DO NOT DIG the pipes from these junctions.").sorted() == [
    "Beyond: the pipe that it feeds, from Flood, isn't approved.",
    "Deep: it would be 7.94 ft deep, which is past the machine's reach.",
    "Flood: no size in the table carries 71 acres.",
    "Hollow: it would be 7.94 ft deep, which is past the machine's reach.",
    "Low: it would arrive 0.84 ft too low for the outlet Creek.",
    "Narrow: no size in the table that carries 52 acres is as large as its feeders.",
    "Same: it's in the same place as Ditch.",
    "Wide: the pipe that it feeds, from Narrow, isn't approved.",
  ]
  expect lines_under(list, "PIPE NEEDED") == ["Size Length", "4 in 141.5 ft"]
}

test "a chosen size is marked and explained in the trenches, and not set apart in the totals" {
  expect text(Plan.new(with_size(job_with_mid(), "Mid", 6))).contains("""
    PIPE NEEDED, with nothing added for waste
    Size      Length
    6 in  2,000.0 ft

    TRENCHES, from each outlet upstream. Each starts at its lower end.
    Depth is from the ground to the trench bottom, and Bottom is that bottom's height, in feet.
    Start  End  Size in  Length ft  Slope %  Acres  Start depth  End depth  Start bottom  End bottom
    Ditch  Mid       6*    1,000.0    0.100   7.00         3.00       3.00         97.00       98.00
    Mid    Top       6     1,000.0    0.100   5.00         3.00       3.00         98.00       99.00
    * means that the size was chosen by hand, and not by the program.

    JUNCTIONS
    """)
}

test "there's no mark to explain if the chosen pipe isn't to be dug" {
  expect not text(Plan.new(with_size(troubled_job(), "Low", 4))).contains("*")
}

fn reasons(take job: Job) -> List<Text> { lines_under(text(Plan.new(job)), "DO NOT DIG") }

test "the outlet is the reason before the depth, and the depth before the cover" {
  (lowest, max_depth, reason): (Height, Depth?, Str) = each(
    (97.5, 7, "it would arrive 0.50 ft too low for the outlet Ditch"),
    (97.5, none, "it would arrive 0.50 ft too low for the outlet Ditch"),
    (97, 7, "it would be 17.50 ft deep at Hill, which is past the machine's reach"),
    (97, none, "it would be 3.25 ft short of cover at Pit"),
  )
  var job = Job { ..job_with_hill(), rules: Rules { max_depth } }
  job.field.add(Junction { ..outlet("Pit", 97, 90), east: 250 })
  job.field.correct(0, outlet("Ditch", 100, lowest))
  expect reasons(job)[0] == "Mid: {reason}."
}

test "a chosen size that doesn't carry the flow is named with it, and blamed by the pipes below" {
  var job = job_with_mid()
  job.field.add(pipe("Far", (3000, 0), 103, 2, 1))
  expect reasons(with_size(with_size(job, "Far", 5), "Top", each(6, 8))) == [
    "Mid: a pipe upstream, from Far, can't be laid in its chosen size.",
    "Top: a pipe upstream, from Far, can't be laid in its chosen size.",
    "Far: no row for its chosen size, 5 inches, carries 1 acre.",
  ]
}

test "of two feeders whose choices can't be met, the main names the job's first" {
  var job = job_with_mid()
  job.field.correct(2, pipe("Top", (2000, 0), 102, 1, 7))
  job.field.add(pipe("Side", (1000, 500), 102, 1, 7))
  expect reasons(with_size(with_size(job, "Top", 4), "Side", 4)) == [
    "Mid: a pipe upstream, from Top, can't be laid in its chosen size.",
    "Side: no row for its chosen size, 4 inches, carries 7 acres.",
    "Top: no row for its chosen size, 4 inches, carries 7 acres.",
  ]
}

test "a pipe's own flow is the reason before anything upstream, even with an empty table" {
  var job = with_size(with_size(job_with_mid(), "Top", 5), "Mid", 4)
  job.capacities.truncate(each(4, 0))
  expect reasons(job) == [
    "Mid: no row for its chosen size, 4 inches, carries 7 acres.",
    "Top: no row for its chosen size, 5 inches, carries 5 acres.",
  ]
}

test "a chosen size that's smaller than a feeder says so" {
  expect reasons(with_size(with_size(job_with_mid(), "Top", 8), "Mid", 6)) == [
    "Mid: its chosen size, 6 inches, isn't as large as its feeders.",
    "Top: the pipe that it feeds, from Mid, isn't approved.",
  ]
}

test "a choice that's met, or is on another branch, isn't blamed for a pipe with no size" {
  expect reasons(with_size(with_size(troubled_job(), "Wide", 10), "Same", 5))
    == reasons(troubled_job())
}

test "a crossing is listed ahead of the trenches, with the lower pipe and the room above it" {
  list = text(Plan.new(job_with_crossing()))
  expect list.cut_text("TRENCHES").0.contains("CROSSINGS")
  expect lines_under(list, "CROSSINGS")
    == ["A and B cross at east 200, north 200, where A is lower and the room is 1.50 ft."]
  expect list.contains("2 of 2 pipes approved")
}

test "pipes with no room between them collide, and both stay approved" {
  list = text(Plan.new(job_with_crossing(1.5)))
  expect lines_under(list, "CROSSINGS") == ["B and A collide at east 200, north 200."]
  expect list.contains("2 of 2 pipes approved")
}

test "a pipe that isn't approved crosses nothing" {
  list = text(Plan.new(job_with_crossing(creek_lowest: 99.5)))
  expect list.contains("B: it would arrive") and not list.lower_ascii().contains("cross")
}

test "less than a hundredth of a foot of room is a collision" {
  (ground, line): (Height, Str) = each(
    (101.51, "B and A collide at east 200, north 200."),
    (101.52, "A and B cross at east 200, north 200, where A is lower and the room is 0.01 ft."),
  )
  var job = job_with_crossing(1.5)
  job.field.correct(3, Junction { ..job.field.junctions[3], ground })
  expect lines_under(text(Plan.new(job)), "CROSSINGS") == [line]
}

test "crossings and cover are exact at the ends of the ranges" {
  far: Coordinate = 50_000_000
  field = field_of([
    Junction { ..outlet("Ditch", -30_000, -30_000), east: -far, north: -far },
    Junction { ..outlet("Creek", -29_000, -30_000), east: -far, north: far },
    Junction { ..outlet("Pond", -29_000, -30_000), east: -far, north: 1 },
    pipe("A", (far, far), 30_000, 1, 1),
    pipe("B", (far, -far), 30_000, 1, 1),
    pipe("C", (far, 1), 29_000, 2, 1),
    Junction { ..outlet("Pit", -30_000, -30_000), north: far - 10 },
  ])
  rows = [Capacity { diameter: 6, slope: 0.001, acres: 9 }]
  list = text(Plan.new(Job { rules: Rules { min_slope: 0.001 }, capacities: rows, field }))
  expect lines_under(list, "DO NOT DIG") == ["A: it would be 30500.00 ft short of cover at Pit."]
  expect lines_under(list, "CROSSINGS")
    == ["C and B cross at east -1, north 1, where C is lower and the room is 499.49 ft."]
}

data Stake { east: Coordinate, north: Coordinate, ground: Height, onto: u8, acres: Area }

test "any field's list has one trench for each approved pipe" (
  rules: Rules,
  capacities: List<Capacity>,
  lowest: Height,
  stakes: List<Stake>,
) {
  var field = field_of([outlet("Ditch", 100, lowest)])
  for at, stake in stakes {
    field.add(
      pipe("J{at}", (stake.east, stake.north), stake.ground, stake.onto % (at + 1), stake.acres)
    )
  }

  plan = Plan.new(Job { rules, capacities, field })
  var approved = List<Text>()
  for at, junction in field.junctions {
    if plan.approved(at) is not none { approved.push(junction.name) }
  }

  rows = lines_under(text(plan), "TRENCHES")[2..]
  expect rows.map(row => Text(row.words().list()[1])).sorted() == approved.sorted()
}

// Few of those fields have a pipe that can be dug. These are like a farm's, so that most lists have
// both kinds, and each is checked as a crew would read it, with no look at the plan.
type Offset = Int where -40 <= it <= 40
type Small = Int where 0 <= it <= 12
data FarmStake { east: Offset, north: Offset, rise: Small, onto: u8, acres: Small }

fn farm(stakes: [FarmStake]) -> Job {
  var field = two_mains()
  for at, stake in stakes {
    below = stake.onto % field.junctions.size
    from = copy field.junctions[below]
    east = from.east + Distance.units(stake.east * 137)
    north = from.north + Distance.units(stake.north * 91)
    ground = from.ground + Feet.units(stake.rise * 43 - 150)
    field.add(pipe("J{at}", (east, north), ground, below, Acres.units(stake.acres * 57)))
  }

  Job { ..job_on(field), rules: Rules { min_slope: 0.125, min_cover: 2.25, max_depth: 6 } }
}

// A line of the list's TRENCHES. Each pair is for the lower end and then the upper.
data Line {
  start: Text,
  size: Int,
  is_marked: Bool,
  length: F64,
  slope: F64,
  acres: F64,
  depths: (F64, F64),
  bottoms: (F64, F64),
}

fn number(word: Str) -> F64 {
  word.replace(",", "").to_float() else panic("{word} isn't a number")
}

fn is_near(a: F64, b: F64) -> Bool { (a - b).abs() < 1e-6 }

// Returns each line by the name of the junction at its upper end.
fn read_trenches(list: Str) -> Map<Text, Line> {
  var lines = Map<Text, Line>()
  for row in lines_under(list, "TRENCHES")[2..] {
    if row.starts_with("* means") { continue }
    cells = row.words().list()
    numbers = cells[2..].map(cell => number(cell.trim_suffix("*")))
    expect not lines.has(cells[1])
    lines[cells[1]] = Line {
      start: cells[0],
      size: cells[2].trim_suffix("*").to_int() else panic("a size is whole inches"),
      is_marked: cells[2].ends_with("*"),
      length: numbers[1],
      slope: numbers[2],
      acres: numbers[3],
      depths: (numbers[4], numbers[5]),
      bottoms: (numbers[6], numbers[7]),
    }
  }

  lines
}

fn check_trench(line: Line, upper: Junction, lower: Junction, job: Job) {
  length = F64(upper.east - lower.east).hypot(F64(upper.north - lower.north))
  slope = (line.bottoms.1 - line.bottoms.0) / line.length * 100.0
  expect line.start == lower.name and length - 1e-6 <= line.length < length + 0.1
  expect upper.chosen_size() == if line.is_marked { line.size } else { none }
  expect 0.125 <= line.slope <= slope + 1e-9 and slope < line.slope + 0.001 + 1e-9
  expect is_near(line.bottoms.0 + line.depths.0, F64(lower.ground))
  expect is_near(line.bottoms.1 + line.depths.1, F64(upper.ground))
  expect [line.depths.0, line.depths.1].all(depth => 2.25 + F64(line.size) / 12.0 <= depth <= 6.0)
  expect job.capacities.any(
    row => row.diameter == line.size
      and F64(row.slope) <= line.slope
      and F64(row.acres) >= line.acres
  )
}

fn check_list(job: Job) {
  list = text(Plan.new(job))
  lines = read_trenches(list)
  refused = if list.contains("DO NOT DIG") { lines_under(list, "DO NOT DIG") } else { [] }
  staked = lines_under(list, "JUNCTIONS")[1..]
  junctions = job.field.junctions
  var flows = junctions.map(junction => F64(junction.acres()))
  for at, junction in reverse junctions {
    expect staked.has("{junction.name} {junction.east} {junction.north} {junction.ground}")
    below = junction.downstream() else continue
    flows[below] += flows[at]
    expect lines.has(junction.name) != refused.any(line => line.starts_with("{junction.name}: "))
    line = lines.get(junction.name) else continue
    check_trench(line, junction, junctions[below], job)
    expect is_near(line.acres, flows[at])
    if junctions[below].drain is :outlet(ditch) {
      expect line.bottoms.0 >= F64(ditch.lowest)
    } else {
      expect lines[line.start].size >= line.size and lines[line.start].bottoms.1 <= line.bottoms.0
    }
  }

  expect staked.size == junctions.size
  expect list.contains("* means") == lines.any((_, line) => line.is_marked)
  expect list.contains("\n{lines.size} of {lines.size + refused.size} pipes approved.")

  own_acres =
    junctions.sum(junction => if lines.has(junction.name) { Acres(junction.acres()) } else { 0 })
  expect list.contains("The approved pipes drain") == not refused.is_empty()
  expect refused.is_empty()
    or list.contains("The approved pipes drain {words.acres(own_acres)} acre")

  var laid = Map<Int, F64>()
  for _, line in lines { laid.get_or_insert(line.size, 0.0) += line.length }
  expect lines_under(list, "PIPE NEEDED")[1..].map(line => line.replace(",", ""))
    == laid.keys().sorted().map(size => "{size} in {laid[size].to_fixed(1)} ft")
}

test "a farm's list keeps the rules, names every pipe once, and its totals add up" (
  stakes: List<FarmStake>,
) {
  check_list(farm(stakes.first_items(60)))
}

fn branching_farm() -> Job {
  farm(List.filled_by(60, at => FarmStake {
    east: at * 7 % 81 - 40,
    north: at * 11 % 81 - 40,
    rise: at * 5 % 13,
    onto: u8(at / 2 + 4),
    acres: at % 2,
  }))
}

test "a list keeps the rules with branches of branches, and lengths that aren't whole feet" {
  job = branching_farm()
  check_list(job)
  expect 20 < read_trenches(text(Plan.new(job))).size < 60
}

// The table has all of these but the last.
const sizes: List<Diameter> = [4, 6, 8, 10]

test "a list keeps the rules whatever sizes are chosen, and marks just those" (
  choices: List<(u8, u8)>,
) {
  var job = branching_farm()
  for (junction, size) in choices.first_items(12) {
    at = junction % job.field.junctions.size
    if job.field.junctions[at].drain is :pipe(_) {
      job.field.choose_size(at, sizes[size % sizes.size])
    }
  }

  check_list(job)
}

test "choosing the sizes that the program took changes no trench" (stakes: List<FarmStake>) {
  var job = farm(stakes.first_items(60))
  trenches = copy Plan.new(copy job).trenches
  for at, each in trenches {
    if each is some(laid) { job.field.choose_size(at, laid.diameter) }
  }

  expect Plan.new(job).trenches == trenches
}
