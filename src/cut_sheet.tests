import ./field { Junction }
import ./fixtures { field_of, job_with_top, outlet, pipe, rolling_shots, shot, surveyed }
import ./job { Capacity, Job, Rules }
import ./measures { Coordinate }
import ./reading { lines_under, list_for, list_for_top }
import ./shots { Shot }

test "the list ends with a cut sheet, from the pipe's lower end up" {
  expect list_for_top(rolling_shots().reversed()).ends_with("""
    Top    1000.0    0.0  104.00

    CUT SHEET from Ditch up to Top, in feet
       Station    Ground    Bottom     Depth
           250    101.00     97.00      4.00
           500    101.00     98.00      3.00
           750    105.00     99.00      6.00

    """)
}

test "a station is to the nearest foot, a half up, and a bottom is rounded down" {
  (shots, lines): (List<Shot>, List<Text>) = each(
    ([shot(333, 0, 101)], ["333 101.00 97.99 3.01"]),
    ([shot(0.5, 9, 105), shot(0.4, 0, 104)], ["0 104.00 97.00 7.00", "1 105.00 97.00 8.00"]),
    ([shot(999.9, 0, -5)], ["1000 -5.00 -8.01 3.01"]),
    ([shot(500, 5, 105), shot(500, -5, 104)], ["500 105.00 99.00 6.00", "500 104.00 99.00 5.00"]),
    (
      [shot(1009, 0, 105), shot(1000, 0, 104)],
      ["1000 105.00 101.00 4.00", "1000 104.00 101.00 3.00"],
    ),
  )
  expect lines_under(list_for_top(shots), "CUT SHEET")[1..] == lines
}

test "a pipe that passes no shot, or isn't approved, has no cut sheet" {
  list =
    each(list_for_top([shot(500, 10.1, 101), shot(0, 5, 90)]), list_for_top(rolling_shots(), 5.99))
  expect not list.contains("CUT SHEET") and list.ends_with("104.00\n")
}

test "a cut sheet is exact at the ends of the ranges" {
  far: Coordinate = 50_000_000
  field = field_of([
    Junction { ..outlet("Ditch", 0, -30_000), east: -far, north: -far },
    pipe("Top", (far, far), 30_000, 0, 1),
  ])
  rows = [Capacity { diameter: 6, slope: 0.001, acres: 9 }]
  job = Job { rules: Rules { min_slope: 0.001 }, capacities: rows, field }
  list = list_for(surveyed(job, [shot(far - 0.1, far, 30_000), shot(7, -7, -14_000)]))
  expect lines_under(list, "CUT SHEET")[1..]
    == ["70710678 -14000.00 -14003.00 3.00", "141421356 30000.00 996.99 29003.01"]
}

// Shots along Top's pipe, which are too high to lower it.
fn high_shots(stations: [Coordinate]) -> List<Shot> { stations.map(east => shot(east, 0, 105)) }

const hundreds: List<Coordinate> = [100, 200, 300, 400, 500, 600, 700, 800, 900]

test "an unsurveyed pipe is named ahead of the trenches with its longest gap, and stays approved" {
  (shots, feet): (List<Shot>, Str) = each(
    (rolling_shots(), "250"),
    ([shot(500, 10.1, 101)], "1,000"),
    ([shot(1000, 5, 90)], "1,000"),
    ([shot(0, 5, 90)], "1,000"),
    (high_shots(hundreds.filter(east => east != 500)), "200"),
    (high_shots(hundreds[1..] + [100.5]), "101"),
    (high_shots(hundreds[..8] + [899]), "101"),
  )
  list = list_for_top(shots)
  expect lines_under(list.cut_text("TRENCHES").0, "UNSURVEYED")
    == ["Top: unsurveyed for {feet} ft."]
  expect list.contains("1 of 1 pipe approved")
}

test "a pipe isn't unsurveyed with stations 100 ft apart, with no approval, or with no shots" {
  list = each(
    list_for_top(high_shots(hundreds)),
    list_for_top(high_shots(hundreds[1..] + [100.4])),
    list_for_top(rolling_shots(), 5.99),
    list_for_top([]),
  )
  expect not list.lower_ascii().contains("unsurveyed")
}

test "the gap to a pipe's upper end is rounded up" {
  var job = surveyed(job_with_top(), high_shots(hundreds))
  job.field.correct(1, pipe("Top", (1000.1, 0), 104, 0, 1))
  expect lines_under(list_for(job), "UNSURVEYED") == ["Top: unsurveyed for 101 ft."]
}
