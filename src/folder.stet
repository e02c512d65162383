// The folder that holds a job's files.
import io
import ./job { Job }

// A folder with no job in it starts an empty one.
pub fn load(folder: Path) -> Job {
  saved = io.read("{folder}/job.json") catch io.Error { reason: :missing, .. } { return Job {} }
  Job.from_saved(saved)
}
