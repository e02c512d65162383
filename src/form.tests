import ./fixtures { field_of, job_on, outlet, pipe, two_mains }

// The job on two mains, after a form is sent with these entries.
fn after(subject: Subject, typed: [Str]) -> Job {
  var job = job_on(two_mains())
  var form = Form.new(subject, job)
  for index, text in typed { form.entries[index].typed = text }
  form.apply(edit job)
  job
}

test "a junction is added as it was typed" {
  job = after(:new_pipe(4), [" M ", "-12.5", "7", " 103.25", ".5"])
  expect job.field.junctions[7] == pipe("M", (-12.5, 7), 103.25, 4, 0.5)
}

test "a form that's sent as it opened changes nothing" {
  expect after(each(Subject.rules, :junction(0), :junction(3), :capacity(2)), [])
    == job_on(two_mains())
}

// So correcting one entry can't change another.
fn check_unchanged(rules: Rules, row: Capacity, place: (Coordinate, Coordinate), height: Height) {
  field = field_of([outlet("Ditch", height, height), pipe("P", place, height, 0, row.acres)])
  job = Job { rules, capacities: [row], field }
  for subject in [Subject.rules, :capacity(0), :junction(0), :junction(1)] {
    var sent = copy job
    Form.new(subject, job).apply(edit sent)
    expect sent == job
  }
}

test "a form opens with exactly the numbers that the job has" (
  rules: Rules,
  row: Capacity,
  place: (Coordinate, Coordinate),
  height: Height,
) {
  check_unchanged(rules, row, place, height)
}

test "a form opens with exactly the job's numbers at the ends of their ranges" {
  check_unchanged(
    Rules { min_slope: 0.001, min_cover: 0.01, max_depth: 1000 },
    Capacity { diameter: 120, slope: 100, acres: 1_000_000 },
    (-50_000_000, 49_999_999.9),
    -29_999.99,
  )
}

test "a number that's out of range, or has too many places, is refused and named" {
  (subject, item, text) = each(
    (Subject.junction(0), Item.east, "-50000000.1"),
    (:junction(0), :north, "50000000.1"),
    (:junction(0), :north, "0.05"),
    (:junction(0), :ground, "30000.01"),
    (:junction(0), :ground, "100.005"),
    (:junction(0), :lowest, "-30000.01"),
    (:junction(1), :acres, "1000000.01"),
    (:junction(1), :acres, "0.001"),
    (:rules, :min_slope, "0.1005"),
    (:rules, :min_cover, "2.505"),
    (:rules, :max_depth, "0"),
    (:rules, :max_depth, "deep"),
    (:capacity(0), :slope, "100.001"),
    (:capacity(0), :capacity, "-1"),
  )
  var job = job_on(two_mains())
  var form = Form.new(subject, job)
  for edit entry in form.entries {
    if entry.item == item { entry.typed = text }
  }

  refusal: Complaint? = {
    form.apply(edit job)
    none
  } catch e {
    e
  }

  expect refusal?.item == item
}

test "the first entry that can't be used is named" {
  expect after(:new_outlet, []) fails Complaint { item: :junction_name, .. }
  expect after(:new_outlet, ["ditch", "0", "0", "1", "0"]) fails Complaint {
    message: "Another junction is called ditch.",
    ..,
  }

  expect after(:new_outlet, ["O", each("", "1,5", "0.05", "5e9", "1e99", "ten")]) fails Complaint {
    item: :east,
    ..,
  }

  expect after(:new_pipe(0), ["P", "0", "0", "100", "-1"]) fails Complaint { item: :acres, .. }
}

test "the rules can't allow a level or a bare pipe" {
  expect after(:rules, [each("0", "-0.1")]) fails Complaint { item: :min_slope, .. }
  expect after(:rules, ["0.1", "0"]) fails Complaint { item: :min_cover, .. }
  expect after(:rules, ["0.075", "3", "7"]).rules
    == Rules { min_slope: 0.075, min_cover: 3, max_depth: 7 }
}

test "the pipe table stays in order, with one row for a size and slope" {
  expect after(:new_capacity, ["5", "0.2", "9"]).capacities[2]
    == Capacity { diameter: 5, slope: 0.2, acres: 9 }
  expect after(:new_capacity, ["4", "0.2", "5"]).capacities[1].slope == 0.2
  expect after(:capacity(0), ["4", "0.1", "3"]).capacities[0].acres == 3
  expect after(each(Subject.new_capacity, :capacity(0)), ["6", "0.10", "9"]) fails Complaint {
    item: :slope,
    ..,
  }

  expect after(:new_capacity, [each("0", "4.5", "121")]) fails Complaint { item: :diameter, .. }
}
