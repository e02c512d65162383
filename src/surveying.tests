// Crowded fields are drawn on a grid, where pipes often pass junctions at just 10 ft, and cross,
// touch or overlap each other. Their lists are checked as a surveyor would, in floating point, with
// every pipe against every junction and every other pipe.
import random
import ./digging_list
import ./field { Junction }
import ./job { Job }
import ./measures { Acres, Distance, Feet }
import ./plan { Plan }
import ./samples { field_of, job_on, outlet, pipe }

// On this grid, two amounts that differ at all differ by much more than this.
const noise = 1e-9

type Small = Int where 0 <= it <= 12
data Stake { east: Small, north: Small, rise: Small, onto: u8 }
type Stakes = List<Stake> where it.size <= 25

// The grid's lines are 5 ft apart. A junction's number is in its name.
fn crowded_job(stakes: [Stake]) -> Job {
  var field =
    field_of([outlet("J0", 100, 90), Junction { ..outlet("J1", 99, 90), east: 30, north: 20 }])
  for stake in stakes {
    count = field.junctions.size
    place = (Distance(stake.east * 5 - 10), Distance(stake.north * 5 - 10))
    ground = Feet.units(9_900 + stake.rise * 25)
    field.add(pipe("J{count}", place, ground, stake.onto % count, Acres(stake.onto % 3)))
  }

  job_on(field)
}

// Most junctions drain to one a little earlier, some tens of feet away, and a few across the field.
fn large_job(seed: u64) -> Job {
  var rng = random.new(seed)
  var field = field_of([outlet("J0", 100, -100)])
  for at in 1..400 {
    place = (Distance(at % 20 * 20 + rng.below(5) * 5), Distance(at / 20 * 20 + rng.below(5) * 5))
    ground = Feet.units(10_000 + (at % 20 + at / 20) * 50 + rng.below(4) * 25)
    below = if rng.below(4) == 0 { rng.below(at) } else { max(at - 19 - rng.below(3), 0) }
    field.add(pipe("J{at}", place, ground, below, 0.1))
  }

  job_on(field)
}

// A pipe in feet. Each triple is east, north and the height of the bottom.
data Line { upper: [F64; 3], lower: [F64; 3], height: F64 }

fn line_of(plan: Plan, at: Size) -> Line? {
  laid = try plan.trenches[at]
  upper = plan.junctions()[at]
  lower = plan.junctions()[try upper.downstream()]
  Line {
    upper: [F64(upper.east), F64(upper.north), F64(laid.upper)],
    lower: [F64(lower.east), F64(lower.north), F64(laid.lower)],
    height: F64(laid.diameter) / 12.0,
  }
}

fn Line.run(self, axis: Size) -> F64 { @lower[axis] - @upper[axis] }
fn Line.at(self, share: F64, axis: Size) -> F64 { @upper[axis] + @run(axis) * share }

// The cover that's missing under this junction, or none if the pipe doesn't pass it.
fn Line.missing_cover(self, junction: Junction) -> F64? {
  (east, north) = (F64(junction.east), F64(junction.north))
  length = @run(0).hypot(@run(1))
  share = ((east - @upper[0]) * @run(0) + (north - @upper[1]) * @run(1)) / length / length
  away = (east - @at(share, 0)).hypot(north - @at(share, 1))
  if not (noise < share < 1.0 - noise and away < 10.0 + noise) { return none }
  @at(share, 2) + @height + 2.5 - F64(junction.ground)
}

// Returns how many pipes are short of cover.
fn check_cover(take job: Job) -> Int {
  plan = Plan.new(job)
  list = digging_list.text(plan)
  junctions = plan.junctions()
  var short_count = 0
  for at, junction in junctions {
    line = line_of(plan, at) else continue
    below = junction.downstream() else panic("it has a pipe")
    if line.run(0) == 0.0 and line.run(1) == 0.0 { continue }

    missing = junctions.map(other => line.missing_cover(other) else 0.0)
    worst = missing.max_by(feet => feet) else panic("the field has junctions")
    if worst < noise {
      expect (plan.problems[at] is none) == (plan.problems[below] is none)
      expect not list.contains("\nJ{at}: it would be")
      continue
    }

    short_count += 1
    feet = (((worst - noise) * 100.0).ceil() / 100.0).to_fixed(2)
    named = missing.find_where(each => each > worst - noise) else panic("one is the worst")
    expect plan.approved(at) is none
    expect list.contains("\nJ{at}: it would be {feet} ft short of cover at J{named}.\n")
  }

  short_count
}

test "a pipe is refused just where it's short of cover, and the worst junction is named" (
  stakes: Stakes,
) {
  _ = check_cover(crowded_job(stakes))
}

test "so it is in a field of hundreds of pipes" {
  expect 20 < check_cover(large_job(each(1, 2, 3))) < 380
}

// How far along this line the other's meets it, as a share of its length. They mustn't be parallel.
fn Line.share_at(self, other: Line) -> F64? {
  turn = @run(0) * other.run(1) - @run(1) * other.run(0)
  if turn == 0.0 { return none }
  (east, north) = (other.upper[0] - @upper[0], other.upper[1] - @upper[1])
  (east * other.run(1) - north * other.run(0)) / turn
}

fn nearest_foot(feet: F64) -> Int {
  (feet * (1.0 + noise)).round().to_int() else panic("it's small")
}

// The ways in which the list may tell of these two pipes, or none if they don't cross.
fn wordings(plan: Plan, a: Size, b: Size) -> List<Text>? {
  (one, other) = (try line_of(plan, a), try line_of(plan, b))
  (share, other_share) = (try one.share_at(other), try other.share_at(one))
  if not [share, other_share].all(each => noise < each < 1.0 - noise) { return none }

  place = "east {nearest_foot(one.at(share, 0))}, north {nearest_foot(one.at(share, 1))}"
  rise = other.at(other_share, 2) - one.at(share, 2)
  (low, high, room) = if rise > 0.0 {
    (a, b, rise - one.height)
  } else {
    (b, a, -rise - other.height)
  }

  feet = ((room + noise) * 100.0).floor() / 100.0
  if feet <= 0.0 {
    return ["J{a} and J{b} collide at {place}.", "J{b} and J{a} collide at {place}."]
  }

  [
    "J{low} and J{high} cross at {place}, where J{low} is lower and the room is {feet.to_fixed(2)} ft.",
  ]
}

// Returns how many crossings there are.
fn check_crossings(take job: Job) -> Int {
  plan = Plan.new(job)
  list = digging_list.text(plan)
  listed = list.lines().filter(line => line.contains(" at east "))
  var count = 0
  for a in 0..plan.junctions().size {
    for b in 0..a {
      if plan.approved(a) is none or plan.approved(b) is none { continue }
      expected = wordings(plan, a, b) else continue
      expect expected.any(line => listed.has(line))
      count += 1
    }
  }

  expect listed.size == count and list.contains("CROSSINGS") == (count > 0)
  count
}

test "the list has every crossing of two approved pipes once, and no other" (stakes: Stakes) {
  _ = check_crossings(crowded_job(stakes))

  // On level ground few pipes are short of cover, so more of them cross.
  _ = check_crossings(crowded_job(stakes.map(stake => Stake { ..stake, rise: 4 })))
}

test "so it has in a field of hundreds of pipes" {
  expect check_crossings(large_job(each(1, 2, 3))) > 20
}
