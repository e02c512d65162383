// The page that goes to the field: what to buy, what to dig, and what not to dig.
import unicode
import ./cut_sheet
import ./outline { Outline }
import ./plan { ApprovedPipe, Plan }
import ./totals
import ./words

pub fn text(plan: Plan) -> Text {
  order = Outline.new(plan).rows.map(row => row.junction)
  dug = to_dig(plan, order)
  sections = [
    heading(plan),
    refusals(plan, order),
    crossings(plan),
    unsurveyed(plan, dug),
    pipe_needed(plan),
    trenches(plan, dug),
    stakes(plan, order),
  ]
  var list = sections.filter(section => not section.is_empty()).join("\n")
  add_cut_sheets(edit list, plan, dug)
  list
}

spec fn has_each_once(order: [Size], count: Int) -> Bool {
  every at in 0..count { order.count(each => each == at) == 1 }
}

// The pipes whose trenches go on the list.
fn to_dig(plan: Plan, order: [Size]) -> List<ApprovedPipe> {
  proved require has_each_once(order, plan.trenches.size)
  claim every at in 0..plan.trenches.size {
    result.count(each => each.upper == at) == if plan.approved(at) is none { 0 } else { 1 }
  }

  claim every each in result { plan.approved(each.upper) == each.trench }

  var found = List<ApprovedPipe>()
  for index, at in order {
    invariant every k in 0..plan.trenches.size {
      found.count(each => each.upper == k)
        == if plan.approved(k) is none { 0 } else { order[..index].count(each => each == k) }
    }

    if plan.approved_pipe(at) is some(pipe) { found.push(pipe) }
  }

  found
}

fn heading(plan: Plan) -> Text {
  var lines = "DIGGING LIST\n"
  if words.table_warning(plan) is some(warning) { lines.add("{warning}\n") }
  lines.add("{words.approval_count(plan)}. {words.acre_balance(plan)}.\n")
  if plan.problems.any(problem => problem is not none) {
    lines.add("The approved pipes drain {words.acres_with_noun(totals.approved_acres(plan))}.\n")
  }

  lines.add("{words.rules(plan.job.rules)}.\n")
  lines
}

fn refusals(plan: Plan, order: [Size]) -> Text {
  var lines = ""
  for at in order {
    if words.problem(plan, at) is some(reason) {
      lines.add("{plan.junctions()[at].name}: {reason}.\n")
    }
  }

  if lines.is_empty() { return "" }
  "DO NOT DIG the pipes from these junctions. They're left out of the totals and the trenches.\n{lines}"
}

fn crossings(plan: Plan) -> Text {
  if plan.crossings.is_empty() { return "" }
  var lines = "CROSSINGS of the pipes from these junctions, with the least room first. Both pipes are approved.\n"
  for crossing in plan.crossings.sorted_by(each => each.room) {
    (under, over) = (plan.junctions()[crossing.under].name, plan.junctions()[crossing.over].name)
    place = "east {crossing.east}, north {crossing.north}"
    lines.add(
      if crossing.is_collision() {
        "{over} and {under} collide at {place}.\n"
      } else {
        "{under} and {over} cross at {place}, where {under} is lower and the room is {crossing.room} ft.\n"
      }
    )
  }

  lines
}

fn unsurveyed(plan: Plan, dug: [ApprovedPipe]) -> Text {
  var lines = ""
  for pipe in dug {
    if cut_sheet.unsurveyed_feet(plan, pipe) is some(gap) {
      lines.add("{plan.junctions()[pipe.upper].name}: unsurveyed for {gap.with_commas()} ft.\n")
    }
  }

  if lines.is_empty() { return "" }
  "UNSURVEYED: these pipes go over {cut_sheet.widest_gap} ft without a shot. They're still approved.\n{lines}"
}

fn pipe_needed(plan: Plan) -> Text {
  rows: List<List<Text>> = totals.smallest_first(plan)
    .map(((diameter, length)) => ["{diameter} in", "{length.text().with_commas()} ft"])
  section("PIPE NEEDED, with nothing added for waste", ["Size", "Length"], 0, rows)
}

fn trenches(plan: Plan, dug: [ApprovedPipe]) -> Text {
  has_marks = dug.any(pipe => plan.junctions()[pipe.upper].chosen_size() is not none)
  table = section(
    "TRENCHES, from each outlet upstream. Each starts at its lower end.\nDepth is from the ground to the trench bottom, and Bottom is that bottom's height, in feet.",
    [
      "Start", "End", "Size in", "Length ft", "Slope %", "Acres", "Start depth", "End depth",
      "Start bottom", "End bottom",
    ],
    2,
    dug.map(pipe => trench_row(plan, pipe, has_marks)),
  )
  if has_marks {
    table + "* means that the size was chosen by hand, and not by the program.\n"
  } else {
    table
  }
}

fn trench_row(plan: Plan, pipe: ApprovedPipe, has_marks: Bool) -> List<Text> {
  (junction, laid, span) = (plan.junctions()[pipe.upper], pipe.trench, pipe.span)
  slope = laid.slope(span.length) else panic("an approved pipe has a length")
  (upper_depth, lower_depth) = laid.depths(span)
  [
    plan.junctions()[pipe.lower].name,
    junction.name,
    "{laid.diameter}{words.size_mark(junction, has_marks)}",
    span.length.text().with_commas(),
    "{slope}",
    "{plan.flows[pipe.upper]}",
    "{lower_depth}",
    "{upper_depth}",
    "{laid.lower}",
    "{laid.upper}",
  ]
}

fn stakes(plan: Plan, order: [Size]) -> Text {
  rows: List<List<Text>> = order.map(at => {
    junction = plan.junctions()[at]
    [junction.name, "{junction.east}", "{junction.north}", "{junction.ground}"]
  })

  section("JUNCTIONS, in feet", ["Name", "East", "North", "Ground"], 1, rows)
}

// There can be millions of these lines, so they go straight onto the list, and not through a table.
fn add_cut_sheets(edit list: Text, plan: Plan, dug: [ApprovedPipe]) {
  for pipe in dug {
    cuts = cut_sheet.of(plan, pipe)
    if cuts.is_empty() { continue }

    (lower, upper) = (plan.junctions()[pipe.lower], plan.junctions()[pipe.upper])
    list.add("\nCUT SHEET from {lower.name} up to {upper.name}, in feet\n")
    for title in ["Station", "Ground", "Bottom", "Depth"] { add_cell(edit list, title) }
    list.push('\n')
    for cut in cuts {
      add_cell(edit list, "{cut.station}")
      for feet in [cut.ground, cut.bottom, cut.depth] { add_cell(edit list, feet.text()) }
      list.push('\n')
    }
  }
}

// No number on a cut sheet is wider than -30000.00, since an approved pipe reaches its outlet.
const blank_cell = "          "

fn add_cell(edit list: Text, cell: Str) {
  list.add(blank_cell[cell.size..])
  list.add(cell)
}

// The first `name_count` columns hold names, and the rest hold numbers.
fn section(title: Str, take headings: List<Text>, name_count: Size, rows: [List<Text>]) -> Text {
  if rows.is_empty() { return "{title}\nNone.\n" }
  alignments =
    List<unicode.Align>.filled_by(headings.size, at => if at < name_count { :left } else { :right })
  var table: List<List<Text>> = [headings]
  table.extend(rows)
  "{title}\n{unicode.format_table(table, alignments)}"
}
