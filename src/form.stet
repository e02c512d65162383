// What the contractor types into a form, and how it changes the job.
import unicode
import ./field { Drain, Junction, Name, Outlet, Pipe, has_distinct_names, moved_along }
import ./job { Capacity, Job, Rules, has_no_twins }
import ./measures {
  Acres, Area, Coordinate, Depth, Diameter, Distance, Feet, Height, Percent, Slope,
}
import ./shots { Shot }

const coordinate_range = "feet from -50000000 to 50000000, to 1 decimal place"
const height_range = "feet from -30000 to 30000, to 2 decimal places"
const area_range = "acres from 0 to 1000000, to 2 decimal places"
const slope_range = "a percent from 0.001 to 100, to 3 decimal places"

pub table Item  | label: Str                   | needs: Str {
  junction_name | "Name"                       | "a name, with no control characters"
  east          | "East, ft"                   | coordinate_range
  north         | "North, ft"                  | coordinate_range
  ground        | "Ground height, ft"          | height_range
  acres         | "Acres that its pipe drains" | area_range
  lowest        | "Lowest pipe bottom, ft"     | height_range
  chosen_size   | "Chosen size, inches"        | "a size in your table, or nothing for no choice"
  min_slope     | "Minimum slope, %"           | slope_range
  min_cover     | "Minimum cover, ft"          | "feet from 0.01 to 1000, to 2 decimal places"
  max_depth     | "Deepest trench, ft"         | "feet from 0.01 to 1000, or nothing for no limit"
  diameter      | "Pipe size, inches"          | "whole inches from 1 to 120"
  slope         | "At this slope or more, %"   | slope_range
  capacity      | "Carries up to, acres"       | area_range
}

pub type Subject =
  | new_outlet
  | new_pipe(downstream: Size)
  | junction(at: Size)
  | grade_break(top: Size, shot: Size)
  | chosen_size(at: Size)
  | rules
  | new_capacity
  | capacity(row: Size)

pub data Entry { item: Item, typed: Text = "" }

// An entry that can't be used, and what to do about it.
pub data Complaint { item: Item, message: Text }

pub data Form { subject: Subject, title: Text, entries: List<Entry>, complaint: Complaint? = none }

fn blanks(items: [Item]) -> List<Entry> { items.map(item => Entry { item }) }

fn filled<D: Decimal>(item: Item, value: D) -> Entry {
  Entry { item, typed: value.text().without_trailing_zeros() }
}

pub fn Form.new(take subject: Subject, job: Job) -> Form {
  (title, entries): (Text, List<Entry>) = match subject {
    :new_outlet => ("New outlet", blanks([:junction_name, :east, :north, :ground, :lowest]))
    :new_pipe(downstream) => (
      "New junction, draining to {job.field.junctions[downstream].name}",
      blanks([:junction_name, :east, :north, :ground, :acres]),
    )
    :junction(at) =>
      ("Change {job.field.junctions[at].name}", junction_entries(job.field.junctions[at]))
    :grade_break(top, _) =>
      ("Break the grade below {job.field.junctions[top].name}", blanks([:junction_name]))
    :chosen_size(at) => (
      "Size of the pipe from {job.field.junctions[at].name}",
      [
        Entry {
          item: :chosen_size,
          typed: job.field.junctions[at].chosen_size().map(size => "{size}") else "",
        },
      ],
    )
    :rules => ("Rules", rule_entries(job.rules))
    :new_capacity => ("New row of the pipe table", blanks([:diameter, :slope, :capacity]))
    :capacity(row) => ("Change a row of the pipe table", capacity_entries(job.capacities[row]))
  }

  Form { subject, title, entries }
}

fn junction_entries(junction: Junction) -> List<Entry> {
  last = match junction.drain {
    :pipe(pipe) => filled(:acres, pipe.acres)
    :outlet(outlet) => filled(:lowest, outlet.lowest)
  }

  [
    Entry { item: :junction_name, typed: junction.name },
    filled(:east, junction.east),
    filled(:north, junction.north),
    filled(:ground, junction.ground),
    last,
  ]
}

fn rule_entries(rules: Rules) -> List<Entry> {
  [
    filled(:min_slope, rules.min_slope),
    filled(:min_cover, rules.min_cover),
    if rules.max_depth is some(depth) {
      filled(:max_depth, depth)
    } else {
      Entry { item: :max_depth }
    },
  ]
}

fn capacity_entries(row: Capacity) -> List<Entry> {
  [
    Entry { item: :diameter, typed: "{row.diameter}" },
    filled(:slope, row.slope),
    filled(:capacity, row.acres),
  ]
}

// Changes the job as the form says. If an entry can't be used, it fails with a Complaint about the
// first such, and changes nothing.
pub fn Form.apply(self, edit job: Job) {
  claim if fails { job == old job }
  claim if has_no_twins(old job.capacities) { has_no_twins(job.capacities) }
  claim if has_distinct_names(old job.field.junctions) { has_distinct_names(job.field.junctions) }

  // Only a pipe's own form changes its chosen size, and a grade break gives that to both parts.
  claim if succeeds {
    every at, was in old job.field.junctions {
      match @subject {
        :chosen_size(pipe) if pipe == at => job.field.junctions[at].chosen_size() is none
          or any row in job.capacities { job.field.junctions[at].chosen_size() == row.diameter }
        :grade_break(top, _) => job.field.junctions[moved_along(at, top)].chosen_size()
            == was.chosen_size()
          and if at == top { job.field.junctions[top].chosen_size() == was.chosen_size() }
        else => job.field.junctions[at].chosen_size() == was.chosen_size()
      }
    }
  }

  match @subject {
    :new_outlet => job.field.add(@junction(none))
    :new_pipe(downstream) => job.field.add(@junction(downstream))
    :junction(at) => {
      was = job.field.junctions[at]
      job.field.correct(at, @junction(was.downstream(), was.chosen_size()))
    }
    :grade_break(top, shot) =>
      job.field.put_below(top, @grade_break(job.field.junctions[top], job.shots.value[shot]))
    :chosen_size(at) => job.field.choose_size(at, @chosen_size(job.capacities))
    :rules => job.rules = @rules()
    :new_capacity => put_capacity(edit job.capacities, @capacity(), none)
    :capacity(row) => put_capacity(edit job.capacities, @capacity(), row)
  } catch field.NameTaken(taken) {
    fail Complaint { item: :junction_name, message: "Another junction is called {taken.name}." }
  }
}

// Whether `apply` would succeed. This tries it on a copy, so that the two can't differ.
pub fn Form.can_apply(self, job: Job) -> Bool {
  var trial = copy job
  @apply(edit trial) catch _ { return false }
  true
}

fn put_capacity(edit rows: List<Capacity>, row: Capacity, replacing: Size?) {
  claim if has_no_twins(old rows) { has_no_twins(rows) }

  if rows.find_where(other => other.diameter == row.diameter and other.slope == row.slope)
        is some(twin)
      and twin != replacing {
    fail Complaint { item: :slope, message: "The table already has that size at that slope." }
  }

  if replacing is some(at) { rows[at] = row } else { rows.push(row) }
  rows.sort_by(each => (each.diameter, each.slope))
}

// The row of the pipe table that has been typed, if this is a form for one and can be used.
pub fn Form.table_row(self) -> Capacity? {
  if @subject is :new_capacity | :capacity(_) {
    @capacity() catch _ { none }
  } else {
    none
  }
}

fn Form.capacity(self) -> Capacity {
  inches = @typed(:diameter).to_int() else fail complaint(:diameter)
  diameter = Diameter.of(inches) else fail complaint(:diameter)
  Capacity { diameter, slope: @slope(:slope), acres: @area(:capacity) }
}

fn Form.chosen_size(self, rows: [Capacity]) -> Diameter? {
  if @typed(:chosen_size).is_empty() { return none }
  inches = @typed(:chosen_size).to_int() else fail complaint(:chosen_size)
  row = rows.first_where(each => each.diameter == inches) else fail complaint(:chosen_size)
  row.diameter
}

fn Form.name(self) -> Name {
  Name.of(Text(@typed(:junction_name))) else fail complaint(:junction_name)
}

fn Form.grade_break(self, top: Junction, shot: Shot) -> Junction {
  downstream = top.downstream() else panic("only a pipe is lowered")
  drain: Drain = :pipe(Pipe { downstream, acres: 0, chosen_size: top.chosen_size() })
  Junction { name: @name(), east: shot.east, north: shot.north, ground: shot.ground, drain }
}

fn Form.junction(self, downstream: Size?, chosen_size: Diameter? = none) -> Junction {
  name = @name()
  east = Coordinate.of(@number<Distance>(:east)) else fail complaint(:east)
  north = Coordinate.of(@number<Distance>(:north)) else fail complaint(:north)
  ground = @height(:ground)
  drain: Drain = if downstream is some(at) {
    :pipe(Pipe { downstream: at, acres: @area(:acres), chosen_size })
  } else {
    :outlet(Outlet { lowest: @height(:lowest) })
  }

  Junction { name, east, north, ground, drain }
}

fn Form.rules(self) -> Rules {
  Rules {
    min_slope: @slope(:min_slope),
    min_cover: @depth(:min_cover),
    max_depth: if @typed(:max_depth).is_empty() { none } else { @depth(:max_depth) },
  }
}

fn Form.typed(self, item: Item) -> Str {
  entry = @entries.first_where(each => each.item == item) else panic("the form has that item")
  unicode.trim(entry.typed)
}

fn Form.number<D: Decimal>(self, item: Item) -> D { D.read(@typed(item)) else fail complaint(item) }

fn Form.height(self, item: Item) -> Height {
  Height.of(@number<Feet>(item)) else fail complaint(item)
}

fn Form.depth(self, item: Item) -> Depth { Depth.of(@number<Feet>(item)) else fail complaint(item) }
fn Form.area(self, item: Item) -> Area { Area.of(@number<Acres>(item)) else fail complaint(item) }

fn Form.slope(self, item: Item) -> Slope {
  Slope.of(@number<Percent>(item)) else fail complaint(item)
}

fn complaint(item: Item) -> Complaint { Complaint { item, message: "Enter {item.needs}." } }
