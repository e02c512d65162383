// The folder that holds a job's files: what the contractor entered, his survey and the digging
// list.
import io
import ./digging_list
import ./job { Job }
import ./plan { Plan }
import ./shots { Shot }
import ./survey_file

const job_name = "job.json"
const list_name = "digging-list.txt"

// These spell the names out, since even a constant in a path counts as data, and a save won't go
// through a link that data names.
fn job_path(folder: Path) -> Path { "{folder}/job.json" }
fn list_path(folder: Path) -> Path { "{folder}/digging-list.txt" }
fn survey_path(folder: Path) -> Path { "{folder}/survey.csv" }

// Makes the folder if it's new. Until the result is dropped, another copy of the program can't open
// it, and so can't save over this one's changes.
pub fn reserve(folder: Path) -> io.Lock {
  io.make_folders(folder)
  io.lock("{folder}/", 0s)
}

// Returns none if the folder has no job yet.
pub fn load(folder: Path) -> Job? { Job.from_saved(try read_if_there(folder, job_name)) }

pub fn read_survey(folder: Path) -> List<Shot> {
  claim never uses files except [files.read]

  survey_file.read(io.read(survey_path(folder)))
}

// What's in job.json, if it's there. A file that doesn't open as a job counts as someone else's.
type JobFile = missing | own | other(List<u8>)

fn read_job_file(folder: Path, is_own: fn(Job) -> Bool) -> JobFile {
  contents = read_if_there(folder, job_name) else return :missing
  job = Job.from_saved(contents) catch _ { return :other(contents) }
  if is_own(job) { :own } else { :other(contents) }
}

// Whether job.json is there, and opens as this job.
pub fn has_job(folder: Path, job: Job) -> Bool {
  read_job_file(folder, saved => saved == job) is :own
}

// A list that can't be read needs saving as much as one that's out of date.
pub fn has_list_for(folder: Path, plan: Plan) -> Bool {
  saved = io.read(list_path(folder)) catch _ { return false }
  saved == digging_list.text(plan)
}

// Call this before a save. If that would destroy work which isn't one of the window's `own` jobs,
// this makes a copy, and returns its name.
pub fn keep_other_work(folder: Path, own: [Frozen<Plan>]) -> Text? {
  match read_job_file(folder, saved => own.any(plan => plan.job == saved)) {
    :own => none
    :other(contents) => keep_copy(folder, job_name, contents)
    // With no job to make it from, a list may be the only copy of the survey.
    :missing => keep_copy(folder, list_name, try read_if_there(folder, list_name))
  }
}

// A save that's tried again uses the copy that it made before.
fn keep_copy(folder: Path, original: Str, contents: [u8]) -> Text {
  var number = 1
  while read_if_there(folder, "kept-{number}-{original}") is some(taken) and taken != contents {
    number += 1
  }

  name = "kept-{number}-{original}"
  io.save("{folder}/{name}", contents)
  name
}

fn read_if_there(folder: Path, name: Str) -> List<u8>? {
  io.read("{folder}/{name}") catch io.Error { reason: :missing, .. } { none }
}

// The old list goes first, so that a crash or a full disk can leave the folder with no list, but
// never with the list of a different job.
pub fn save(folder: Path, plan: Plan) {
  claim if succeeds {
    any io.save(_, contents, _) returned _ { contents == plan.job.to_saved() }
      and any io.save(_, contents, _) returned _ { contents == digging_list.text(plan) }
  }

  io.remove(list_path(folder))
  io.save(job_path(folder), plan.job.to_saved())
  io.save(list_path(folder), digging_list.text(plan))
}
