import ./fixtures { job_on, pipe, two_mains }

fn drawn(plan: Plan, folded: Set<Text>) -> List<Text> {
  Outline.new(plan, folded).rows.map(row => "{row.guide()}{plan.junctions()[row.junction].name}")
}

test "the feeder with the most acres carries on the main, and the others branch off" {
  var field = two_mains()
  field.add(pipe("L2", (1000, 800), 104, 4, 2))
  field.add(pipe("L3", (900, 800), 104, 4, 1))
  expect drawn(Plan.new(job_on(field)), Set())
    == ["Ditch", "A1", "├─L", "│ ├─L3", "│ L2", "A2", "A3", "Creek", "B1"]
}

test "a folded junction hides what drains into it" {
  plan = Plan.new(job_on(two_mains()))
  expect drawn(plan, Set.of(["A1"])) == ["Ditch", "A1", "Creek", "B1"]
  expect Outline.new(plan, Set.of(["A1"])).rows[1].hidden == 3
}

test "a run goes from the head of a main to the outlet" {
  plan = Plan.new(job_on(two_mains()))
  outline = Outline.new(plan)
  expect outline.run_through(plan, each(0, 1, 2, 3)) == [3, 2, 1, 0]
  expect outline.run_through(plan, 4) == [4, 1, 0]
}
