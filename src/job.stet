// Everything that the contractor enters for one job, and the file that it's kept in.
import json { Json }
import unicode
import ./field { Field, NameTaken }
import ./measures { Area, Depth, Diameter, Slope }

pub data Rules {
  min_slope: Slope = 0.1,
  // The soil above the top of a pipe.
  min_cover: Depth = 2.5,
  // How deep the contractor's machine can dig, if he has said.
  max_depth: Depth? = none,
}

// A row of the contractor's table. A pipe of this size, at this slope or steeper, carries the water
// of this many acres.
pub data Capacity { diameter: Diameter, slope: Slope, acres: Area }

pub data Job {
  rules: Rules = Rules {},
  capacities: List<Capacity> = [],
  field: Field = Field.new(),
}

pub Job is Json { is_saved = true }

pub fn Job.to_saved(self) -> Text { "{json.pretty(json.encode(self))}\n" }

pub fn Job.from_saved(saved: [u8]) -> Job {
  job = json.decode_saved<Job>(saved)
  var names = Set<Text>()
  for junction in job.field.junctions {
    if not names.add(unicode.name_key(junction.name)) { fail NameTaken { name: junction.name } }
  }

  job
}
