// Fields that several modules' tests use.
import ./field { Field, Junction, Outlet, Pipe }
import ./job { Capacity, Job }
import ./measures { Area, Coordinate, Height }

pub fn outlet(name: Str, ground: Height, lowest: Height) -> Junction {
  Junction { name, east: 0, north: 0, ground, drain: :outlet(Outlet { lowest }) }
}

pub fn pipe(
  name: Str,
  place: (Coordinate, Coordinate),
  ground: Height,
  downstream: Size,
  acres: Area,
) -> Junction {
  Junction { name, east: place.0, north: place.1, ground, drain: :pipe(Pipe { downstream, acres }) }
}

pub fn field_of(junctions: [Junction]) -> Field {
  var made = Field.new()
  for junction in junctions {
    made.add(junction) catch _ { panic("a sample's names differ") }
  }

  made
}

// Ditch <- A1 <- A2 <- A3, with the lateral L on A1. Creek <- B1.
pub fn two_mains() -> Field {
  field_of([
    outlet("Ditch", 100, 94),
    pipe("A1", (1000, 0), 102, 0, 10),
    pipe("A2", (2000, 0), 102, 1, 8),
    pipe("A3", (2000, 500), 104, 2, 4),
    pipe("L", (1000, 400), 103, 1, 3),
    Junction { ..outlet("Creek", 99, 93), east: 3000, north: 1000 },
    pipe("B1", (3000, 0), 101, 5, 2),
  ])
}

pub fn capacities() -> List<Capacity> {
  [
    Capacity { diameter: 4, slope: 0.1, acres: 4 },
    Capacity { diameter: 4, slope: 0.4, acres: 8 },
    Capacity { diameter: 6, slope: 0.1, acres: 12 },
    Capacity { diameter: 6, slope: 0.4, acres: 24 },
    Capacity { diameter: 8, slope: 0.1, acres: 26 },
    Capacity { diameter: 8, slope: 0.4, acres: 52 },
  ]
}

pub fn job_on(take field: Field) -> Job { Job { capacities: capacities(), field } }
