// The folder that holds a job's files: what the contractor entered, and the digging list.
import io
import ./digging_list
import ./job { Job }
import ./plan { Plan }

// Makes the folder if it's new. Until the result is dropped, another copy of the program can't open
// it, and so can't save over this one's changes.
pub fn reserve(folder: Path) -> io.Lock {
  io.make_folders(folder)
  io.lock("{folder}/", 0s)
}

// Returns none if the folder has no job yet.
pub fn load(folder: Path) -> Job? {
  saved = io.read("{folder}/job.json") catch io.Error { reason: :missing, .. } { return none }
  Job.from_saved(saved)
}

// A list that can't be read needs saving as much as one that's out of date.
pub fn has_list_for(folder: Path, plan: Plan) -> Bool {
  saved = io.read("{folder}/digging-list.txt") catch _ { return false }
  saved == digging_list.text(plan)
}

// The old list goes first, so that a crash or a full disk can leave the folder with no list, but
// never with the list of a different job.
pub fn save(folder: Path, plan: Plan) {
  claim if succeeds {
    any io.save(_, contents, _) returned _ { contents == plan.job.to_saved() }
      and any io.save(_, contents, _) returned _ { contents == digging_list.text(plan) }
  }

  io.remove("{folder}/digging-list.txt")
  io.save("{folder}/job.json", plan.job.to_saved())
  io.save("{folder}/digging-list.txt", digging_list.text(plan))
}
