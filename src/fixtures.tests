// Jobs and fields that several modules' tests use.
import ./field { Field, Junction, Outlet, Pipe }
import ./job { Capacity, Job, Rules }
import ./measures { Area, Coordinate, Diameter, Feet, Height }
import ./shots { Shot }

pub const sample_file: [u8] = embed "../sample/job.json"

// The job that README.md walks through. In the tests, "the sample" always means this one.
pub fn sample_job() -> Job {
  Job.from_saved(sample_file) catch _ { panic("the sample opens") }
}

pub fn outlet(name: Str, ground: Height, lowest: Height) -> Junction {
  Junction { name, east: 0, north: 0, ground, drain: :outlet(Outlet { lowest }) }
}

pub fn pipe(
  name: Str,
  place: (Coordinate, Coordinate),
  ground: Height,
  downstream: Size,
  acres: Area,
) -> Junction {
  Junction { name, east: place.0, north: place.1, ground, drain: :pipe(Pipe { downstream, acres }) }
}

pub fn field_of(junctions: [Junction]) -> Field {
  var made = Field.new()
  for junction in junctions {
    made.add(junction) catch _ { panic("a fixture's names differ") }
  }

  made
}

// Ditch <- A1 <- A2 <- A3, with the lateral L on A1. Creek <- B1.
pub fn two_mains() -> Field {
  field_of([
    outlet("Ditch", 100, 94),
    pipe("A1", (1000, 0), 102, 0, 10),
    pipe("A2", (2000, 0), 102, 1, 8),
    pipe("A3", (2000, 500), 104, 2, 4),
    pipe("L", (1000, 400), 103, 1, 3),
    Junction { ..outlet("Creek", 99, 93), east: 3000, north: 1000 },
    pipe("B1", (3000, 0), 101, 5, 2),
  ])
}

pub fn capacities() -> List<Capacity> {
  [
    Capacity { diameter: 4, slope: 0.1, acres: 4 },
    Capacity { diameter: 4, slope: 0.4, acres: 8 },
    Capacity { diameter: 6, slope: 0.1, acres: 12 },
    Capacity { diameter: 6, slope: 0.4, acres: 24 },
    Capacity { diameter: 8, slope: 0.1, acres: 26 },
    Capacity { diameter: 8, slope: 0.4, acres: 52 },
  ]
}

pub fn job_on(take field: Field) -> Job { Job { capacities: capacities(), field } }

// Only Good is approved, and the others have every reason not to be.
pub fn troubled_job() -> Job {
  field = field_of([
    outlet("Ditch", 100, 90),
    pipe("Good", (-100, -100), 101, 0, 1),
    pipe("Same", (0, 0), 101, 0, 1),
    pipe("Deep", (100, 0), 108, 0, 0),
    pipe("Hollow", (200, 0), 103, 3, 1),
    pipe("Flood", (0, 500), 101, 0, 70),
    pipe("Beyond", (0, 600), 102, 5, 1),
    pipe("Narrow", (-500, 0), 101, 0, 22),
    pipe("Wide", (-1500, 0), 101, 7, 30),
    Junction { ..outlet("Creek", 100, 98), east: 3000 },
    pipe("Low", (3000, 100), 101, 9, 1),
  ])
  rows = capacities() + [Capacity { diameter: 10, slope: 0.1, acres: 30 }]
  Job { rules: Rules { max_depth: 7 }, capacities: rows, field }
}

pub fn six_inch_job(junctions: [Junction]) -> Job {
  Job { capacities: [Capacity { diameter: 6, slope: 0.1, acres: 9 }], field: field_of(junctions) }
}

// Dip and Top both drain straight to Ditch, and Top's pipe runs east and west through (500, 0).
pub fn job_with_dip(place: (Coordinate, Coordinate) = (500, 0), ground: Height = 97) -> Job {
  six_inch_job([
    outlet("Ditch", 100, 90),
    pipe("Dip", place, ground, 0, 1),
    pipe("Top", (1000, 0), 101, 0, 1),
  ])
}

// A's pipe to Ditch and B's to Creek make an X. Creek is 2 ft above Ditch, and B 2 ft above A.
pub fn job_with_crossing(lowered_by: Feet = 0, creek_lowest: Height = 90) -> Job {
  six_inch_job([
    outlet("Ditch", 100, 90),
    Junction { ..outlet("Creek", 102 - lowered_by, creek_lowest), north: 400 },
    pipe("A", (400, 400), 101, 0, 1),
    pipe("B", (400, 0), 103 - lowered_by, 1, 1),
  ])
}

// With no shots, Top's bottom runs from 101.00 to 97.00.
pub fn job_with_top(ground: Height = 104, lowest: Height = 90) -> Job {
  six_inch_job([outlet("Ditch", 100, lowest), pipe("Top", (1000, 0), ground, 0, 1)])
}

pub fn shot(east: Coordinate, north: Coordinate, ground: Height) -> Shot {
  Shot { east, north, ground }
}

// Over Top's pipe, with a hollow in the middle and a knoll above that.
pub fn rolling_shots() -> List<Shot> { [shot(250, 0, 101), shot(500, 0, 101), shot(750, 0, 105)] }

pub fn surveyed(take job: Job, take shots: List<Shot>) -> Job {
  Job { ..job, shots: Frozen.of(shots) }
}

// Ditch <- Mid <- Top. Both pipes are 6-inch until a size is chosen.
pub fn job_with_mid(lowest: Height = 90) -> Job {
  field = field_of([
    outlet("Ditch", 100, lowest),
    pipe("Mid", (1000, 0), 101, 0, 2),
    pipe("Top", (2000, 0), 102, 1, 5),
  ])
  rows: List<Capacity> = [
    Capacity { diameter: 4, slope: 0.1, acres: 3 },
    Capacity { diameter: 4, slope: 0.5, acres: 6 },
    Capacity { diameter: 6, slope: 0.1, acres: 9 },
    Capacity { diameter: 8, slope: 0.1, acres: 19 },
  ]
  Job { capacities: rows, field }
}

// Mid's bottom is 97.50 under the outlet Hill, and the machine digs 7 ft.
pub fn job_with_hill(ground: Height = 115, north: Coordinate = 0) -> Job {
  var job = Job { ..job_with_mid(), rules: Rules { max_depth: 7 } }
  job.field.add(Junction { ..outlet("Hill", ground, 90), east: 500, north })
  job
}

pub fn with_size(take job: Job, name: Str, size: Diameter) -> Job {
  var field = job.field
  field.choose_size(field.find(name) else panic("the job has no {name}"), size)
  Job { ..job, field }
}
