// Crowded fields are drawn on a grid, where pipes often pass junctions at just 10 ft, and cross,
// touch or overlap each other. Their lists are checked as a surveyor would, in floating point, with
// every pipe against every junction, every shot and every other pipe.
import random
import ./digging_list
import ./field { Junction }
import ./fixtures { field_of, job_on, outlet, pipe, shot, surveyed }
import ./job { Capacity, Job }
import ./measures { Acres, Distance, Feet }
import ./plan { Plan }
import ./shots { Shot }

// On this grid, two amounts that differ at all differ by much more than this.
const noise = 1e-9

type Small = Int where 0 <= it <= 12
data Stake { east: Small, north: Small, rise: Small, onto: u8 }
type Stakes = List<Stake> where it.size <= 25

// The grid's lines are 5 ft apart. A junction's number is in its name.
fn crowded_job(stakes: [Stake]) -> Job {
  var field =
    field_of([outlet("J0", 100, 90), Junction { ..outlet("J1", 99, 90), east: 30, north: 20 }])
  for stake in stakes {
    count = field.junctions.size
    place = (Distance(stake.east * 5 - 10), Distance(stake.north * 5 - 10))
    ground = Feet.units(9_900 + stake.rise * 25)
    field.add(pipe("J{count}", place, ground, stake.onto % count, Acres(stake.onto % 3)))
  }

  job_on(field)
}

// Most junctions drain to one a little earlier, some tens of feet away, and a few across the field.
fn large_job(seed: u64) -> Job {
  var rng = random.new(seed)
  var field = field_of([outlet("J0", 100, -100)])
  for at in 1..400 {
    place = (Distance(at % 20 * 20 + rng.below(5) * 5), Distance(at / 20 * 20 + rng.below(5) * 5))
    ground = Feet.units(10_000 + (at % 20 + at / 20) * 50 + rng.below(4) * 25)
    below = if rng.below(4) == 0 { rng.below(at) } else { max(at - 19 - rng.below(3), 0) }
    field.add(pipe("J{at}", place, ground, below, 0.1))
  }

  job_on(field)
}

// A pipe in feet. Each triple is east, north and the height of the bottom.
data Line { upper: [F64; 3], lower: [F64; 3], height: F64, ends_at_outlet: Bool }

fn line_of(plan: Plan, at: Size) -> Line? {
  laid = try plan.trenches[at]
  upper = plan.junctions()[at]
  lower = plan.junctions()[try upper.downstream()]
  Line {
    upper: [F64(upper.east), F64(upper.north), F64(laid.upper)],
    lower: [F64(lower.east), F64(lower.north), F64(laid.lower)],
    height: F64(laid.diameter) / 12.0,
    ends_at_outlet: lower.drain is :outlet(_),
  }
}

fn Line.run(self, axis: Size) -> F64 { @lower[axis] - @upper[axis] }
fn Line.at(self, share: F64, axis: Size) -> F64 { @upper[axis] + @run(axis) * share }

// How far down the pipe it comes nearest to this place, as a share of its length, or none if it
// never comes within 10 ft.
fn Line.nearest(self, east: F64, north: F64) -> F64? {
  length = @run(0).hypot(@run(1))
  along = ((east - @upper[0]) * @run(0) + (north - @upper[1]) * @run(1)) / length
  share = (along / length).clamp(0.0, 1.0)
  away = (east - @at(share, 0)).hypot(north - @at(share, 1))
  if away < 10.0 + noise { share } else { none }
}

// A junction is only passed between the pipe's ends.
fn Line.passing(self, junction: Junction) -> F64? {
  share = try @nearest(F64(junction.east), F64(junction.north))
  if noise < share < 1.0 - noise { share } else { none }
}

// The cover that's missing under this junction, or none if the pipe doesn't pass it.
fn Line.missing_cover(self, junction: Junction) -> F64? {
  share = try @passing(junction)
  @at(share, 2) + @height + 2.5 - F64(junction.ground)
}

// Returns how many pipes are short of cover.
fn check_cover(take job: Job) -> Int {
  plan = Plan.new(job)
  list = digging_list.text(plan)
  junctions = plan.junctions()
  var short_count = 0
  for at, junction in junctions {
    line = line_of(plan, at) else continue
    below = junction.downstream() else panic("it has a pipe")
    if line.run(0) == 0.0 and line.run(1) == 0.0 { continue }

    missing = junctions.map(other => line.missing_cover(other) else 0.0)
    worst = missing.max_by(feet => feet) else panic("the field has junctions")
    if worst < noise {
      expect (plan.problems[at] is none) == (plan.problems[below] is none)
      expect not list.contains("\nJ{at}: it would be")
      continue
    }

    short_count += 1
    feet = (((worst - noise) * 100.0).ceil() / 100.0).to_fixed(2)
    named = missing.find_where(each => each > worst - noise) else panic("one is the worst")
    expect plan.approved(at) is none
    expect list.contains("\nJ{at}: it would be {feet} ft short of cover at J{named}.\n")
  }

  short_count
}

test "a pipe is refused just where it's short of cover, and the worst junction is named" (
  stakes: Stakes,
) {
  _ = check_cover(crowded_job(stakes))
}

test "in a field of hundreds of pipes, each is refused just where it's short of cover" {
  expect 20 < check_cover(large_job(each(1, 2, 3))) < 380
}

// How far along this line the other's meets it, as a share of its length. They mustn't be parallel.
fn Line.share_at(self, other: Line) -> F64? {
  turn = @run(0) * other.run(1) - @run(1) * other.run(0)
  if turn == 0.0 { return none }
  (east, north) = (other.upper[0] - @upper[0], other.upper[1] - @upper[1])
  (east * other.run(1) - north * other.run(0)) / turn
}

fn nearest_foot(feet: F64) -> Int {
  (feet * (1.0 + noise)).round().to_int() else panic("it's small")
}

// The ways in which the list may tell of these two pipes, or none if they don't cross.
fn wordings(plan: Plan, a: Size, b: Size) -> List<Text>? {
  (one, other) = (try line_of(plan, a), try line_of(plan, b))
  (share, other_share) = (try one.share_at(other), try other.share_at(one))
  if not [share, other_share].all(each => noise < each < 1.0 - noise) { return none }

  place = "east {nearest_foot(one.at(share, 0))}, north {nearest_foot(one.at(share, 1))}"
  rise = other.at(other_share, 2) - one.at(share, 2)
  (low, high, room) = if rise > 0.0 {
    (a, b, rise - one.height)
  } else {
    (b, a, -rise - other.height)
  }

  feet = ((room + noise) * 100.0).floor() / 100.0
  if feet <= 0.0 {
    return ["J{a} and J{b} collide at {place}.", "J{b} and J{a} collide at {place}."]
  }

  [
    "J{low} and J{high} cross at {place}, where J{low} is lower and the room is {feet.to_fixed(2)} ft.",
  ]
}

// Returns how many crossings there are.
fn check_crossings(take job: Job) -> Int {
  plan = Plan.new(job)
  list = digging_list.text(plan)
  listed = list.lines().filter(line => line.contains(" at east "))
  var count = 0
  for a in 0..plan.junctions().size {
    for b in 0..a {
      if plan.approved(a) is none or plan.approved(b) is none { continue }
      expected = wordings(plan, a, b) else continue
      expect expected.any(line => listed.has(line))
      count += 1
    }
  }

  expect listed.size == count and list.contains("CROSSINGS") == (count > 0)
  count
}

test "the list has every crossing of two approved pipes once, and no other" (stakes: Stakes) {
  _ = check_crossings(crowded_job(stakes))

  // On level ground few pipes are short of cover, so more of them cross.
  _ = check_crossings(crowded_job(stakes.map(stake => Stake { ..stake, rise: 4 })))
}

test "in a field of hundreds of pipes, the list has every crossing once, and no other" {
  expect check_crossings(large_job(each(1, 2, 3))) > 20
}

// A shot that a pipe passes: its number in the file, and its share of the way down the pipe.
data Passed { number: Size, share: F64, ground: F64 }

fn Line.passed(self, shots: [Shot]) -> List<Passed> {
  var found = List<Passed>()
  for number, each in shots {
    share = @nearest(F64(each.east), F64(each.north)) else continue
    if @ends_at_outlet and share > 1.0 - noise { continue }
    found.push(Passed { number, share, ground: F64(each.ground) })
  }

  found
}

fn Line.depth(self, under: Passed) -> F64 { under.ground - @at(under.share, 2) }

fn rounded_up(feet: F64) -> Feet {
  Feet.units(((feet - noise) * 100.0).ceil().to_int() else panic("it's small"))
}

// The greatest of these amounts, and the first shot that has it.
fn greatest(passed: [Passed], amount: fn(Passed) -> F64) -> (F64, Size)? {
  most = try passed.map(amount).max_by(feet => feet)
  (most, (try passed.first_where(each => amount(each) > most - noise)).number)
}

// The trench for one row of the table: its end, its size, its start, and its lowering and shot.
type Laid = (Feet, Int, Feet, (Feet, Size)?)

fn laid_for(row: Capacity, plan: Plan, at: Size, line: Line, passed: [Passed]) -> Laid? {
  span = try plan.span(at)
  least_depth = 2.5 + F64(row.diameter) / 12.0
  var upper = span.upper_ground - rounded_up(least_depth)
  for from, junction in plan.junctions() {
    if junction.downstream() != at { continue }
    feeder = try plan.trenches[from]
    if feeder.diameter > row.diameter { return none }
    upper = min(upper, feeder.lower)
  }

  if row.acres < plan.flows[at] { return none }
  if plan.junctions()[at].chosen_size() is some(size) and size != row.diameter { return none }
  fall = rounded_up(F64(span.length) * F64(row.slope) / 100.0)
  lower = min(upper - fall, span.lower_ground - rounded_up(least_depth))
  var tried = line
  (tried.upper[2], tried.lower[2]) = (F64(upper), F64(lower))
  if greatest(passed, each => least_depth - tried.depth(each)) is some((missing, number))
      and missing > noise {
    by = rounded_up(missing)
    return (lower - by, row.diameter, upper - by, (by, number))
  }

  (lower, row.diameter, upper, none)
}

// The start of the reason that the list should give for a pipe that's too deep.
fn too_deep(plan: Plan, at: Size, line: Line, passed: [Passed]) -> Text? {
  span = try plan.span(at)
  var depth = max(F64(span.upper_ground) - line.upper[2], F64(span.lower_ground) - line.lower[2])
  var place = ""
  if greatest(passed, each => line.depth(each)) is some((most, number)) and most > depth + noise {
    there = plan.job.shots.value[number]
    (depth, place) = (most, " at east {F64(there.east)}, north {F64(there.north)}")
  }

  for junction in plan.junctions() {
    there = F64(junction.ground) - line.at(line.passing(junction) else continue, 2)
    if there > depth + noise { (depth, place) = (there, " at {junction.name}") }
  }

  if depth < F64(try plan.job.rules.max_depth) + noise { return none }
  "it would be {rounded_up(depth)} ft deep{place}, which"
}

// The lines of a pipe's cut sheet, and the longest gap between its stations.
fn sheet_for(line: Line, passed: [Passed]) -> (List<Text>, Int) {
  length = line.run(0).hypot(line.run(1))
  var lines = List<Text>(), stations: List<F64> = [0.0, length]
  for each in passed.sorted_by(each => ((each.share * -1e9).round(), each.number)) {
    station = nearest_foot((1.0 - each.share) * length)
    bottom = -rounded_up(-line.at(each.share, 2))
    expect each.ground - line.at(each.share, 2) - line.height > 2.5 - noise
    lines.push("{station} {rounded_up(each.ground)} {bottom} {rounded_up(each.ground) - bottom}")
    stations.push(F64(station))
  }

  stations.sort_by(feet => feet)
  gaps = List.filled_by(stations.size - 1, at => rounded_up(stations[at + 1] - stations[at]))
  (lines, (gaps.max() else panic("a pipe has two ends")).to_int(:ceiling))
}

// Returns how many pipes are lowered, too deep, given a cut sheet and unsurveyed.
fn check_shots(take job: Job) -> [Int; 4] {
  plan = Plan.new(job)
  list = digging_list.text(plan)
  sheets = Map.of(
    list.split_text("\n\nCUT SHEET from ").list()[1..],
    sheet => (
      Text(sheet.lines()[0]),
      sheet.lines()[2..].map(line => line.words().list().join(" ")),
    ),
  )
  var counts = [0; 4]
  for at, junction in plan.junctions() {
    (some(line), some(laid)) = (line_of(plan, at), plan.trenches[at]) else continue
    if line.run(0) == 0.0 and line.run(1) == 0.0 { continue }

    passed = line.passed(plan.job.shots.value)
    trenches = plan.job.capacities.filter_map(row => laid_for(row, plan, at, line, passed))
    expect trenches.min_by(each => (-each.0, each.1, -each.2))
      == (laid.lower, laid.diameter, laid.upper, laid.lowering.map(each => (each.by, each.shot)))
    if laid.lowering is not none { counts[0] += 1 }

    reason = too_deep(plan, at, line, passed)
    expect (plan.problems[at] is some(:too_deep(_))) == (reason is not none)
    if reason is some(words) {
      expect list.contains("\nJ{at}: {words}")
      counts[1] += 1
    }

    if plan.approved(at) is none { continue }
    (lines, gap) = sheet_for(line, passed)
    if not lines.is_empty() {
      expect sheets["J{junction.downstream() else panic("it has a pipe")} up to J{at}, in feet"]
        == lines
      counts[2] += 1
    }

    if gap > 100 and not plan.job.shots.is_empty() {
      expect list.contains("\nJ{at}: unsurveyed for {gap} ft.\n")
      counts[3] += 1
    }
  }

  expect sheets.size == counts[2] and list.count("unsurveyed for") == counts[3]
  counts
}

test "pipes are lowered, refused and given cut sheets as each shot requires" (
  stakes: Stakes,
  spots: Stakes,
  reach: Small?,
) {
  var job = surveyed(
    crowded_job(stakes),
    spots.map(
      spot => shot(
        Distance(spot.east * 5 - 10),
        Distance(spot.north * 5 - 10),
        Feet.units(9_850 + spot.rise * 25),
      )
    ),
  )
  job.rules.max_depth = reach.map(steps => Feet.units(400 + steps * 25))

  // The outlets take any pipe, since being too low for one is a reason that comes first.
  for at in 0..2 {
    job.field.correct(at, Junction {
      ..job.field.junctions[at],
      drain: :outlet(field.Outlet { lowest: -100 }),
    })
  }

  _ = check_shots(job)
}

// The ground rises as the junctions' does, with hollows and knolls. A strip of it has no shots.
fn large_survey(seed: u64) -> Job {
  var rng = random.new(seed), shots = List<Shot>()
  for _ in 0..1500 {
    (east, north) = (rng.below(84) * 5, rng.below(84) * 5)
    ground = Feet.units(9_975 + (east + north) / 20 * 50 + rng.below(5) * 25)
    if not (150 < east < 270) { shots.push(shot(Distance(east), Distance(north), ground)) }
  }

  surveyed(large_job(seed), shots)
}

test "in a field of hundreds of pipes, some unsurveyed, each is laid as its shots require" {
  var job = large_survey(each(1, 2, 3))
  job.rules.max_depth = 9
  expect check_shots(job).all(count => count > 2)
}

test "with no shots, a pipe is refused just where it's too deep, at an end or under a junction" {
  var job = large_job(each(1, 2, 3))
  job.rules.max_depth = 4
  expect digging_list.text(Plan.new(copy job)).count("ft deep at J") > 2
  _ = check_shots(job)
}

// Some are larger than the program would take. Others are too small, and leave a main with no size.
test "in a field of hundreds of pipes, some with chosen sizes, each is laid as its shots require" {
  seed: u64 = each(1, 2, 3)
  var job = large_survey(seed), rng = random.new(seed)
  for at in 100..400 {
    if rng.below(4) == 0 { job.field.choose_size(at, 4 + rng.below(3) * 2) }
  }

  expect check_shots(job)[0] > 20
}

test "passed junctions and crossings go by the lowered trenches" {
  job = large_survey(1)
  expect check_cover(copy job) > 0 and check_crossings(job) > 20
}
