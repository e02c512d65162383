import ./fixtures { job_on, job_with_mid, job_with_top, surveyed, two_mains, with_size }

test "a job reads back as it was saved" {
  job = each(Job {}, Job { field: two_mains() }, job_on(two_mains()))
  expect Job.from_saved(job.to_saved()) == job
}

test "a job's shots read back in their order" (shots: List<Shot>) {
  job = surveyed(job_with_top(), shots)
  expect Job.from_saved(job.to_saved()) == job
}

test "a chosen size reads back, even one that the table no longer has" (size: Diameter) {
  job = with_size(job_with_mid(), "Top", size)
  expect Job.from_saved(job.to_saved()) == job
}

test "a job with no chosen sizes is saved with no mention of them" {
  expect not job_with_mid().to_saved().contains("chosen")
}

test "a file is refused for a chosen size that no table could have" {
  saved = with_size(job_with_mid(), "Top", 77).to_saved().replace("77", each("0", "4.5", "121"))
  expect Job.from_saved(saved) fails json.Error { .. }
}

test "a file that uses a name twice is refused" {
  saved = Job { field: two_mains() }.to_saved().replace(`"A2"`, `"a1"`)
  expect Job.from_saved(saved) fails NameTaken { name: "a1" }
}

test "a file with a second row for one size and slope is refused, wherever that row is" {
  var job = job_on(two_mains())
  job.capacities.insert(each(0, 1, 6), Capacity { diameter: 4, slope: 0.1, acres: each(300, 4, 1) })
  expect Job.from_saved(job.to_saved()) fails RowRepeated { diameter: 4, slope: 0.1 }
}

test "a slope is the same however it's written" {
  expect Job.from_saved(
    `{"capacities":[{"diameter":4,"slope":0.1,"acres":3},{"diameter":4,"slope":0.100,"acres":9}]}`
  ) fails RowRepeated { .. }
}

test "a file is refused for a number that a form would refuse, or for a misspelled rule" {
  saved = each(
    `{"rules":{"min_slope":0}}`,
    `{"rules":{"min_cover":0}}`,
    `{"rules":{"min_cover":2.555}}`,
    `{"rules":{"min_covr":4}}`,
    `{"rules":{"min_cover":4,"min_cover":1}}`,
    `{"capacities":[{"diameter":4.5,"slope":0.1,"acres":3}]}`,
    `{"capacities":[{"diameter":4,"slope":0.1,"acres":-3}]}`,
    `{"shots":[{"east":0,"north":0,"ground":100.005}]}`,
    `{"shots":[{"east":50000000.1,"north":0,"ground":100}]}`,
    "",
  )
  expect Job.from_saved(saved) fails json.Error { .. }
}
