// The folder that holds a job's files: what the contractor entered, his survey and the digging
// list.
import io
import ./digging_list
import ./job { Job }
import ./plan { Plan }
import ./shots { Shot }
import ./survey_file

// Makes the folder if it's new. Until the result is dropped, another copy of the program can't open
// it, and so can't save over this one's changes.
pub fn reserve(folder: Path) -> io.Lock {
  io.make_folders(folder)
  io.lock("{folder}/", 0s)
}

// Returns none if the folder has no job yet.
pub fn load(folder: Path) -> Job? { Job.from_saved(try read_if_there(folder, "job.json")) }

pub fn read_survey(folder: Path) -> List<Shot> {
  claim never uses files except [files.read]

  survey_file.read(io.read("{folder}/survey.csv"))
}

// Whether job.json is there, and opens as this job.
pub fn has_job(folder: Path, job: Job) -> Bool {
  found = read_if_there(folder, "job.json") else return false
  saved = Job.from_saved(found) catch _ { return false }
  saved == job
}

// A list that can't be read needs saving as much as one that's out of date.
pub fn has_list_for(folder: Path, plan: Plan) -> Bool {
  saved = io.read("{folder}/digging-list.txt") catch _ { return false }
  saved == digging_list.text(plan)
}

// Call this before a save. If that would destroy work which isn't one of the window's `own` jobs,
// this makes a copy, and returns its name.
pub fn keep_other_work(folder: Path, own: [Frozen<Plan>]) -> Text? {
  found = read_if_there(folder, "job.json") else {
    // With no job to make it from, a list may be the only copy of the survey.
    list = try read_if_there(folder, "digging-list.txt")
    return keep_copy(folder, "digging-list.txt", list)
  }

  job = Job.from_saved(found) catch _ { return keep_copy(folder, "job.json", found) }
  if own.any(plan => plan.job == job) { none } else { keep_copy(folder, "job.json", found) }
}

// A save that's tried again uses the copy that it made before.
fn keep_copy(folder: Path, original: Str, contents: [u8]) -> Text {
  var number = 1
  while read_if_there(folder, "kept-{number}-{original}") is some(taken) and taken != contents {
    number += 1
  }

  name = "kept-{number}-{original}"
  io.save("{folder}/{name}", contents)
  name
}

fn read_if_there(folder: Path, name: Str) -> List<u8>? {
  io.read("{folder}/{name}") catch io.Error { reason: :missing, .. } { none }
}

// The old list goes first, so that a crash or a full disk can leave the folder with no list, but
// never with the list of a different job.
pub fn save(folder: Path, plan: Plan) {
  claim if succeeds {
    any io.save(_, contents, _) returned _ { contents == plan.job.to_saved() }
      and any io.save(_, contents, _) returned _ { contents == digging_list.text(plan) }
  }

  io.remove("{folder}/digging-list.txt")
  io.save("{folder}/job.json", plan.job.to_saved())
  io.save("{folder}/digging-list.txt", digging_list.text(plan))
}
