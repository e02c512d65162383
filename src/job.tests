import ./samples { two_mains }

test "a job reads back as it was saved" {
  job = Job { field: two_mains() }
  expect Job.from_saved(job.to_saved()) == job
}

test "a file that uses a name twice is refused" {
  saved = Job { field: two_mains() }.to_saved().replace(`"A2"`, `"a1"`)
  expect Job.from_saved(saved) fails NameTaken { name: "a1" }
}
