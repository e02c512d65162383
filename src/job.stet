// Everything that the contractor enters for one job, and the file that it's kept in.
import json { Json }
import unicode
import ./field { Field, NameTaken, has_distinct_names }
import ./measures { Area, Depth, Diameter, Slope }
import ./shots { Shot }

pub data Rules {
  min_slope: Slope = 0.1,
  // The soil above the top of a pipe.
  min_cover: Depth = 2.5,
  // How deep the contractor's machine can dig, if he has said.
  max_depth: Depth? = none,
}

// A row of the contractor's table. A pipe of this size, at this slope or steeper, carries the water
// of this many acres.
pub data Capacity { diameter: Diameter, slope: Slope, acres: Area }

// With two rows for one size and slope, the plan would believe the larger, even if the other was
// meant to correct it.
pub spec fn has_no_twins(rows: [Capacity]) -> Bool {
  every a in 0..rows.size {
    every b in 0..rows.size {
      a == b or rows[a].diameter != rows[b].diameter or rows[a].slope != rows[b].slope
    }
  }
}

pub data RowRepeated { diameter: Diameter, slope: Slope }

pub RowRepeated is Shown {
  fn text(self) -> LogLine {
    "the pipe table has two rows for {@diameter} inches at {@slope}%"
  }
}

pub data Job {
  rules: Rules = Rules {},
  capacities: List<Capacity> = [],
  field: Field = Field.new(),
  // In the order of the survey's file. Every version that undo keeps shares them.
  shots: Frozen<List<Shot>> = Frozen.of([]),
}

pub Job is Json { is_saved = true }

pub fn Job.to_saved(self) -> Text { "{json.pretty(json.encode(self))}\n" }

// The file may have been edited by hand, so this refuses whatever the forms would.
pub fn Job.from_saved(saved: [u8]) -> Job {
  claim if succeeds {
    has_no_twins(result.capacities) and has_distinct_names(result.field.junctions)
  }

  job = json.decode_saved<Job>(saved)
  var names = Set<Text>()
  for junction in job.field.junctions {
    if not names.add(unicode.name_key(junction.name)) { fail NameTaken { name: junction.name } }
  }

  var rows = Set<(Int, Int)>()
  for row in job.capacities {
    if not rows.add((row.diameter, row.slope.units)) {
      fail RowRepeated { diameter: row.diameter, slope: row.slope }
    }
  }

  job
}
