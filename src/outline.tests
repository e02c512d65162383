import ./bench { Bench, shows }
import ./fixtures { job_on, job_with_mid, pipe, two_mains }
import ./job { Job }
import ./keyboard { down }
import ./reading { lines_under }

fn drawn(plan: Plan, folded: Set<Text>) -> List<Text> {
  Outline.new(plan, folded).rows.map(row => "{row.guide()}{plan.junctions()[row.junction].name}")
}

test "the feeder with the most acres carries on the main, and the others branch off" {
  var field = two_mains()
  field.add(pipe("L2", (1000, 800), 104, 4, 2))
  field.add(pipe("L3", (900, 800), 104, 4, 1))
  expect drawn(Plan.new(job_on(field)), Set())
    == ["Ditch", "A1", "├─L", "│ ├─L3", "│ L2", "A2", "A3", "Creek", "B1"]
}

// The job has this outline, this side view at Mid, and its trenches in the outline's order.
fn expect_order(job: Job, rows: [Text], side_view: Str) {
  var bench = Bench.new(job)
  expect drawn(bench.app.plan.value, Set()) == rows
  expect shows(bench.press(down), "Side view: {side_view}")
  expect lines_under(bench.list(), "TRENCHES")[2..].map(line => Text(line.words().list()[1]))
    == rows[1..].map(row => Text(row.trim_prefix("├─")))
}

test "a tie in acres goes to the feeder with more junctions above it, and then to the job's first" {
  var job = job_with_mid()
  job.field.add(pipe("Side", (1000, 500), 102, 1, 5))
  expect_order(job, ["Ditch", "Mid", "├─Side", "Top"], "Top → Ditch, 2,000 ft")
  job.field.add(pipe("Tip", (1000, 900), 103, 3, 0))
  expect_order(job, ["Ditch", "Mid", "├─Top", "Side", "Tip"], "Tip → Ditch, 1,900 ft")
}

test "a folded junction hides what drains into it" {
  plan = Plan.new(job_on(two_mains()))
  expect drawn(plan, Set.of(["A1"])) == ["Ditch", "A1", "Creek", "B1"]
  expect Outline.new(plan, Set.of(["A1"])).rows[1].hidden == 3
}

test "a run goes from the head of a main to the outlet" {
  plan = Plan.new(job_on(two_mains()))
  outline = Outline.new(plan)
  expect outline.run_through(plan, each(0, 1, 2, 3)) == [3, 2, 1, 0]
  expect outline.run_through(plan, 4) == [4, 1, 0]
}
