import ./bench { Bench, as_one_line, shows }
import ./fixtures { job_on, sample_job, two_mains }
import ./job { Job }
import ./keyboard { clear, down, end }

test "the table is shown in the order of its rows" {
  var bench = Bench.new(job_on(two_mains()))
  rows = bench.press("t").lines().filter(line => line.contains(`"`))
  expect rows.map(row => row.words().list().join(" ")) == [
    `4" 0.100% 4.00 acres`,
    `4" 0.400% 8.00 acres`,
    `6" 0.100% 12.00 acres`,
    `6" 0.400% 24.00 acres`,
    `8" 0.100% 26.00 acres`,
    `8" 0.400% 52.00 acres`,
  ]
}

test "pipes are approved as the table is filled in" {
  var bench = Bench.new(Job { field: two_mains() })
  expect shows(bench.press(down), "A1 isn't approved: the pipe table is empty.")
  screen = bench.press("ta6\r0.1\r12\r")
  expect shows(screen, `6" 0.100% 12.00 acres`) and shows(screen, "1 of 5 pipes approved")
  expect shows(bench.press("t"), "A1 isn't approved: no size in the table carries 25 acres.")
  expect shows(bench.press("ta8\r0.1\r26\r"), "5 of 5 pipes approved")
  expect shows(bench.press(down + "d"), "1 of 5 pipes approved")
  expect shows(bench.press("tu"), `8" 0.100% 26.00 acres`)
}

test "e and Enter change the selected row of the table, and no other" {
  row = each(0..6)
  var bench = Bench.new(job_on(two_mains()))
  var expected = job_on(two_mains())
  screen = bench.press("t" + down.repeat(row) + each("e", "\r"))
  expect shows(screen, "Pipe size, inches {expected.capacities[row].diameter}")
  expect shows(screen, "Carries up to, acres {words.acres(expected.capacities[row].acres)}")

  _ = bench.press(down + down + clear + "99\r")
  expected.capacities[row].acres = 99
  expect bench.app.plan.job == expected
}

test "d deletes the selected row of the table, and no other" {
  row = each(0..6)
  var bench = Bench.new(job_on(two_mains()))
  var expected = job_on(two_mains())
  _ = bench.press("t" + down.repeat(row) + "d")
  _ = expected.capacities.remove(row)
  expect bench.app.plan.job == expected
}

test "d straight after a deletes the new row" {
  var bench = Bench.new(sample_job())
  _ = bench.press("ta12\r1\r180\r")
  expect bench.app.plan.job.capacities.size == 16
  _ = bench.press("d")
  expect bench.app.plan.job == sample_job()
}

test "the table can be emptied from its last row, and then e and d do nothing" {
  var bench = Bench.new(job_on(two_mains()))
  expect shows(bench.press("t{end}ddddddde\r"), "0 of 5 pipes approved")
  expect bench.app.plan.job == Job { field: two_mains() } and bench.app.mode is :browsing
}

test "a mistyped row is still used, but both pages and the list warn of it until it's undone" {
  var bench = Bench.new(sample_job())
  expect not shows(bench.press("") + bench.press("t") + bench.list(), "checking")
  expect shows(bench.list(), "The approved pipes drain 28 acres.")

  warning = "The table needs checking: 4 inches at 0.11% carries 300 acres, but 4 inches at 0.2% carries 4 acres."
  expect as_one_line(bench.press("a4\r0.11\r300\r")).contains(warning)
  expect bench.list().starts_with("DIGGING LIST\n{warning}\n")
  screen = bench.press("t")
  expect shows(screen, "The table needs checking") and shows(screen, "9 of 9 pipes approved")

  expect not shows(bench.press("u") + bench.press("t") + bench.list(), "checking")
}
