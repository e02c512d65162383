import ./samples { field_of, job_on, outlet, pipe, two_mains }

test "a field is laid from the top down" {
  plan = Plan.new(job_on(two_mains()))
  expect plan.trenches == [
    none,
    Trench { diameter: 8, upper: 98, lower: 96.83 },
    Trench { diameter: 6, upper: 99, lower: 98 },
    Trench { diameter: 4, upper: 101.16, lower: 99.16 },
    Trench { diameter: 4, upper: 100.16, lower: 99.16 },
    none,
    Trench { diameter: 4, upper: 98.16, lower: 96.16 },
  ]
  expect plan.problems.all(problem => problem is none) and plan.acres_at_outlets() == 27
}

test "a move shrinks the main that a branch leaves, and enlarges and deepens the one that it joins" {
  var field = two_mains()
  positions = field.move_branch(2, 6)
  plan = Plan.new(job_on(field))
  expect plan.approved(positions[6]) == Trench { diameter: 8, upper: 97.83, lower: 95.83 }
  expect plan.approved(positions[1]) == Trench { diameter: 8, upper: 98.83, lower: 96.83 }
}

test "an outlet that's too high stops every pipe that drains to it, and no others" {
  var field = two_mains()
  field.correct(0, outlet("Ditch", 100, 96.83))
  expect Plan.new(job_on(field)).problems[1] is none
  field.correct(0, outlet("Ditch", 100, 96.84))
  expect Plan.new(job_on(field)).problems
    == [none, :below_outlet, :downstream, :downstream, :downstream, none, none]
}

test "a pipe through a rise is too deep for a small machine" {
  field = field_of([
    outlet("Ditch", 100, 90),
    pipe("Rise", (100, 0), 108, 0, 0),
    pipe("Slough", (200, 0), 100, 1, 1),
  ])
  expect Plan.new(Job { ..job_on(field), rules: Rules { max_depth: 10.93 } }).problems
    == [none, :too_deep, :too_deep]
  expect Plan.new(Job { ..job_on(field), rules: Rules { max_depth: 10.94 } }).problems
    == [none, none, none]
}

test "nothing is approved without a table" {
  plan = Plan.new(Job { field: two_mains() })
  expect plan.problems == [none, :no_size, :no_size, :no_size, :no_size, none, :no_size]
  expect plan.acres_at_outlets() == 27
}

test "a pipe between two junctions in one place isn't approved" {
  field = field_of([outlet("Ditch", 100, 90), pipe("Same", (0, 0), 101, 0, 1)])
  expect Plan.new(job_on(field)).problems == [none, :no_length]
}
