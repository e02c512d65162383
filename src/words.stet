// How a plan is put into words, on the screen and on paper.
import ./field { Junction }
import ./job { Capacity, Rules }
import ./measures { Acres, Diameter, Distance }
import ./plan { Plan }
import ./totals

pub fn acres(amount: Acres) -> Text { amount.text().without_trailing_zeros().with_commas() }

pub fn acres_with_noun(amount: Acres) -> Text {
  "{acres(amount)} {if amount == 1 { "acre" } else { "acres" }}"
}

pub fn inches(size: Diameter) -> Text { size.with_noun("inch", "inches") }

// What follows a pipe's size. In a column that has marks, a space keeps the other sizes in line.
pub fn size_mark(junction: Junction, has_marks: Bool) -> Str {
  if junction.chosen_size() is not none { "*" } else if has_marks { " " } else { "" }
}

// Pipe is bought by the foot, so this rounds up.
pub fn whole_feet(length: Distance) -> Text { length.units.ceil_div(10).with_commas() }

// Says why the pipe from this junction isn't approved, or returns none if nothing is wrong.
pub fn problem(plan: Plan, at: Size) -> Text? {
  found = try plan.problems[at]
  below = plan.junctions()[plan.junctions()[at].downstream() else panic("an outlet has no problem")]
  match found {
    :no_length => "it's in the same place as {below.name}"
    :no_size => why_no_size(plan, at)
    :too_deep(greatest) => {
      there = match greatest.site {
        :end => ""
        :shot(shot) => " at {shot_place(plan, shot)}"
        :junction(passed) => " at {plan.junctions()[passed].name}"
      }

      "it would be {greatest.depth} ft deep{there}, which is past the machine's reach"
    }
    :below_outlet(shortfall) => "it would arrive {shortfall} ft too low for the outlet {below.name}"
    :short_of_cover(worst) =>
      "it would be {worst.missing} ft short of cover at {plan.junctions()[worst.junction].name}"
    :downstream => "the pipe that it feeds, from {below.name}, isn't approved"
  }
}

fn why_no_size(plan: Plan, at: Size) -> Text {
  (rows, flow, chosen_size) =
    (plan.job.capacities, plan.flows[at], plan.junctions()[at].chosen_size())
  if chosen_size is some(size) and not rows.any(row => row.diameter == size and row.acres >= flow) {
    return "no row for its chosen size, {inches(size)}, carries {acres_with_noun(flow)}"
  }

  if rows.is_empty() { return "the pipe table is empty" }
  if not rows.any(row => row.acres >= flow) {
    return "no size in the table carries {acres(flow)} acres"
  }

  if plan.unmet_above[at] is some(top) {
    return "a pipe upstream, from {plan.junctions()[top].name}, can't be laid in its chosen size"
  }

  if chosen_size is some(size) {
    return "its chosen size, {inches(size)}, isn't as large as its feeders"
  }

  "no size in the table that carries {acres(flow)} acres is as large as its feeders"
}

pub fn shot_place(plan: Plan, at: Size) -> Text {
  shot = plan.job.shots.value[at]
  "east {shot.east.text().without_trailing_zeros()}, north {shot.north.text().without_trailing_zeros()}"
}

pub fn approval_count(plan: Plan) -> Text {
  pipes = plan.junctions().count(junction => junction.drain is :pipe(_))
  approved = pipes - plan.problems.count(found => found is not none)
  "{approved.with_commas()} of {pipes.with_noun("pipe", "pipes")} approved"
}

pub fn acre_balance(plan: Plan) -> Text {
  "{acres(plan.job.field.acres_drained())} acres drained, {acres(plan.acres_at_outlets())} at outlets"
}

pub fn rules(given: Rules) -> Text {
  reach = if given.max_depth is some(depth) { ", deepest trench {depth} ft" } else { "" }
  "Minimum slope {given.min_slope}%, minimum cover {given.min_cover} ft{reach}"
}

// Names the two rows that disagree most, or returns none if none do.
pub fn table_warning(plan: Plan) -> Text? {
  pair = try plan.disagreement
  "The table needs checking: {table_row(pair.smaller)} carries {acres_with_noun(pair.smaller.acres)}, but {table_row(pair.larger)} carries {acres_with_noun(pair.larger.acres)}."
}

fn table_row(row: Capacity) -> Text {
  "{inches(row.diameter)} at {row.slope.text().without_trailing_zeros()}%"
}

pub fn pipe_needed(plan: Plan) -> Text {
  sizes =
    totals.smallest_first(plan).map(((diameter, length)) => "{diameter}\" {whole_feet(length)} ft")
  "Approved pipe needed: {if sizes.is_empty() { "none" } else { sizes.join(" · ") }}"
}

pub fn kept_file(name: Str) -> LogLine { "Other work was in the folder. It's kept as {name}." }
