// Everything that the contractor enters for one job, and the file that it's kept in.
import json { Json }
import unicode
import ./field { Field, NameTaken }

pub data Job { field: Field = Field.new() }

pub Job is Json { is_saved = true }

pub fn Job.to_saved(self) -> Text { "{json.pretty(json.encode(self))}\n" }

pub fn Job.from_saved(saved: [u8]) -> Job {
  job = json.decode_saved<Job>(saved)
  var names = Set<Text>()
  for junction in job.field.junctions {
    if not names.add(unicode.name_key(junction.name)) { fail NameTaken { name: junction.name } }
  }

  job
}
