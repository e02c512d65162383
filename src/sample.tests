// Work on sample/job.json, beginning with the move that README.md shows.
import ./bench { Bench, as_one_line, shows }
import ./fixtures { sample_job, shot }
import ./keyboard { down, home }
import ./trench { Trench }

test "the README's move mends the sample job" {
  var bench = Bench.new(sample_job())
  expect shows(bench.press(down.repeat(4)), "Slough isn't approved, because West 1 below it isn't")
  screen = bench.press("m" + down.repeat(5) + "\r")
  expect shows(screen, "● Slough East 1") and shows(screen, "9 of 9 pipes approved")
}

test "moving Slough and then Yard to East 1 runs Yard's pipe through West 2's" {
  var bench = Bench.new(sample_job())
  expect not shows(bench.press(down.repeat(4) + "m" + down.repeat(5) + "\r"), "cross")
  expect not bench.list().contains("CROSSINGS")

  _ = bench.press(home + down.repeat(2) + "m")
  warning = "The job has 1 crossing. Yard's pipe collides with West 2's."
  preview = bench.press(down.repeat(5))
  expect shows(preview, "If Yard drains to East 1: 9 of 9 pipes approved.")
    and shows(preview, warning)
  moved = bench.press("\r")
  expect shows(moved, "9 of 9 pipes approved") and shows(moved, warning)
  expect bench.list().count(" at east ") == 1
  expect shows(bench.list(), "Yard and West 2 collide at east 685, north 848.")
}

test "in the sample, a preview says that Slough would be lowered, and Yard then clears West 2" {
  var bench = Bench.new(sample_job())
  bench.app.replace_shots([shot(1000, 817, 1872.5), shot(1850, 925, 1871.6)])
  preview = bench.press(down.repeat(4) + "m" + down.repeat(5))
  expect shows(preview, "If Slough drains to East 1")
  expect shows(preview, "Slough's pipe is lowered 1.00 ft at east 1850, north 925")
  expect shows(bench.press("\r"), "trench bottom 1869.13 → 1867.73 ft.")

  main = bench.app.plan.job.field.find("East 1") else panic("the sample has it")
  expect bench.app.plan.approved(main) == Trench { diameter: 10, upper: 1867.73, lower: 1866.39 }

  _ = bench.press(home + down.repeat(2) + "m")
  screen = bench.press(down.repeat(5) + "\r")
  expect shows(screen, "Yard is approved. Ground 1876.10 ft, trench bottom 1871.24 → 1867.04 ft.")
  expect shows(screen, "9 of 9 pipes approved")
  expect shows(
    bench.list(),
    "Yard and West 2 cross at east 685, north 848, where Yard is lower and the room is 0.91 ft.",
  )
}

test "in the sample, the choices for Yard and Slough last through Slough's move" {
  var bench = Bench.new(sample_job())
  _ = bench.press(down.repeat(2) + "s4\r" + down.repeat(2) + "s10\r")
  expect shows(bench.press("m" + down.repeat(5) + "\r"), "9 of 9 pipes approved")
  expect bench.choices() == ["Slough 10", "Yard 4"]
  expect bench.laid("Yard") == (4, 1873.26, 1870.33)
    and bench.laid("Slough") == (10, 1869.96, 1868.56)

  list = as_one_line(bench.list())
  expect list.contains("Yard 4* ") and list.contains("Slough 10* ") and list.count("*") == 3
  expect list.contains(
    "Length 4 in 586.0 ft 6 in 552.3 ft 8 in 2,269.4 ft 10 in 2,188.0 ft 12 in 566.4 ft TRENCHES"
  )
}
