// The state of the interface, and what the user can do to it.
import ./job { Job }

pub data App { job: Job, selected: Size = 0 }

pub fn App.new(take job: Job) -> App { App { job } }
