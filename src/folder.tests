import file_details
import system { FakeDisk }
import ./fixtures { job_on, two_mains }

with Fs, Disk, FileInfo, FileControl = FakeDisk.new()

// Saves a job, and returns it as it is after a move.
fn saved_and_moved() -> (Job, Job) {
  before = job_on(two_mains())
  io.make_folders("north")
  save("north", Plan.new(before))
  var after = before
  _ = after.field.move_branch(2, 6)
  (before, after)
}

fn expect_whole(before: Job, after: Job) {
  kept = load("north") else panic("the job was lost")
  expect kept == before or kept == after
  expect has_list_for("north", Plan.new(kept)) or not io.exists("north/digging-list.txt")
}

test "a power cut during a save leaves a whole job, and no list but its own" {
  (before, after) = saved_and_moved()
  Disk.power_loss_after = each(0..16)
  save("north", Plan.new(after)) catch _ {}
  Disk.restart(each(0..10))
  expect_whole(before, after)
}

test "a disk that fails during a save leaves a whole job, and no list but its own" {
  (before, after) = saved_and_moved()
  Fs.failing_changes = [each(0..16)]
  save("north", Plan.new(after)) catch _ {}
  expect_whole(before, after)
}

test "a job.json that's a link to another file in the folder is saved through that link" {
  (_, after) = saved_and_moved()
  io.rename("north/job.json", "north/monday.json")
  file_details.make_symlink("monday.json", "north/job.json")
  save("north", Plan.new(after))
  expect io.read("north/monday.json") == after.to_saved()
}
