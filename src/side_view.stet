// A section through the ground along one run, with the water flowing from left to right. The
// surface is drawn in eighths of a cell, and the pipes in braille dots, two by four to a cell.
import unicode
import extra/tui { Color, Frame, Style }
import ./junction_index { JunctionIndex }
import ./measures { Distance, Feet, Height }
import ./plan { Plan }
import ./words

const soil: Color = :numbered(58)
const dim = Style { dim: true }
const surface_blocks = ["▁", "▂", "▃", "▄", "▅", "▆", "▇", "█"]
const dot_bits: [[u8; 4]; 2] = [[0x01, 0x02, 0x04, 0x40], [0x08, 0x10, 0x20, 0x80]]

// The columns for the heights on the left, and for the outlet's level on the right.
const left_margin = 8
const right_margin = 2

// The feet that are shown beyond the lowest and the highest thing.
const room_below = 0.5
const room_above = 0.25

// A junction of the run, and how many feet it is from the run's head.
type Waypoint { junction: Size, along: F64, ground: Height }

// A place on the run where the ground's height is known.
type Spot { along: F64, ground: Height }

// The passed shots and junctions that fall in one column. There can be thousands, so this keeps
// just the lowest, where a pipe would come up, and the two that the ground on each side is drawn
// from.
type Cluster { first: Spot, lowest: Spot, last: Spot }

fn Cluster.add(edit self, spot: Spot) {
  if spot.along < @first.along { @first = spot }
  if spot.ground < @lowest.ground { @lowest = spot }
  if spot.along > @last.along { @last = spot }
}

// How feet map onto the cells between the margins.
type Scale { columns: Int, rows: Int, length: F64, low: F64, high: F64 }

fn Scale.dot_column(self, along: F64) -> Int {
  (along / @length * F64(@columns * 2)).to_int_clamped(0, @columns * 2 - 1)
}

// Counts down from the top, with `steps` to a row.
fn Scale.level(self, height: F64, steps: Int) -> Int {
  ((@high - height) / (@high - @low) * F64(@rows * steps)).to_int_clamped(0, @rows * steps - 1)
}

fn Scale.column(self, along: F64) -> Int { left_margin + @dot_column(along) / 2 }

fn waypoints_of(plan: Plan, run: [Size]) -> List<Waypoint> {
  var waypoints = List<Waypoint>(), along = 0.0
  for junction in run {
    waypoints.push(Waypoint { junction, along, ground: plan.junctions()[junction].ground })
    if plan.span(junction) is some(span) { along += F64(span.length) }
  }

  waypoints
}

// Has an item for each column.
fn clusters_of(plan: Plan, waypoints: [Waypoint], scale: Scale) -> List<Cluster?> {
  junctions = JunctionIndex.new(plan.junctions())
  var clusters = List<Cluster?>.filled(scale.columns, none)
  for index, waypoint in waypoints {
    route = plan.route(waypoint.junction) else continue
    (profile, end) = (plan.profile(route), waypoints[index + 1].along)

    // A long run can pass the same junctions again and again. If a pipe is all in one column, only
    // those that are lower than the column's ground so far can show.
    column = scale.dot_column(waypoint.along) / 2
    under: Feet? = if column == scale.dot_column(end) / 2 {
      clusters[column]?.lowest.ground
    } else {
      none
    }

    var known = profile.passed.map(at => (profile.shots[at].place(), profile.shots[at].ground))
    for at in junctions.passed_by(route, under) {
      known.push((plan.junctions()[at].place(), plan.junctions()[at].ground))
    }

    for (place, ground) in known {
      share = F64(route.nearest_along(place)) / F64(route.length_squared())
      spot = Spot { along: between(waypoint.along, end, share), ground }

      edit slot = clusters[scale.dot_column(spot.along) / 2]
      if edit slot is some(cluster) {
        cluster.add(spot)
      } else {
        slot = Cluster { first: spot, lowest: spot, last: spot }
      }
    }
  }

  clusters
}

// The places that the ground is drawn through, from the run's head down.
fn spots_of(waypoints: [Waypoint], clusters: [Cluster?]) -> List<Spot> {
  var spots = waypoints.map(waypoint => Spot { along: waypoint.along, ground: waypoint.ground })
  for each in clusters {
    if each is some(cluster) { spots.extend([cluster.first, cluster.lowest, cluster.last]) }
  }

  spots.sorted_by(spot => spot.along)
}

fn scale_for(plan: Plan, waypoints: [Waypoint], frame: Frame) -> Scale {
  var low = F64(waypoints[0].ground), high = low
  for waypoint in waypoints {
    (low, high) = (min(low, F64(waypoint.ground)), max(high, F64(waypoint.ground)))
    if plan.trenches[waypoint.junction] is some(laid) { low = min(low, F64(laid.lower)) }
    if plan.junctions()[waypoint.junction].drain is :outlet(outlet) {
      (low, high) = (min(low, F64(outlet.lowest)), max(high, F64(outlet.lowest)))
    }
  }

  Scale {
    columns: frame.columns - left_margin - right_margin,
    rows: frame.rows - 1,
    length: waypoints[waypoints.size - 1].along,
    low: low - room_below,
    high: high + room_above,
  }
}

fn Scale.make_room_for(edit self, height: F64) {
  (@low, @high) = (min(@low, height - room_below), max(@high, height + room_above))
}

pub fn title(plan: Plan, run: [Size]) -> Text {
  head = plan.junctions()[run[0]].name
  outlet = plan.junctions()[run[run.size - 1]].name
  length: Distance =
    run.sum(at => if plan.span(at) is some(span) { Distance(span.length) } else { 0 })
  "Side view: {head} → {outlet}, {words.whole_feet(length)} ft"
}

// `run` goes down to an outlet, and `selected` is on it.
pub fn draw(edit frame: Frame, plan: Plan, run: [Size], selected: Size) {
  waypoints = waypoints_of(plan, run)
  var scale = scale_for(plan, waypoints, frame)
  if scale.length == 0.0 {
    return frame.put(1, 0, "There's no length of pipe to draw yet.", dim)
  }

  if scale.columns < 2 or scale.rows < 2 { return frame.put(1, 0, "No room to draw.", dim) }

  clusters = clusters_of(plan, waypoints, scale)
  spots = spots_of(waypoints, clusters)
  for spot in spots { scale.make_room_for(F64(spot.ground)) }

  surface = draw_ground(edit frame, spots, clusters, scale)
  for index in 0..waypoints.size - 1 {
    if waypoints[index].junction != selected {
      draw_pipe(edit frame, plan, waypoints[index], waypoints[index + 1], scale, surface, false)
    }
  }

  // This comes last, so that it shows even if it's shorter than a cell.
  if run[..run.size - 1].find(selected) is some(index) {
    draw_pipe(edit frame, plan, waypoints[index], waypoints[index + 1], scale, surface, true)
  }

  draw_heights(edit frame, scale)
  if plan.junctions()[run[run.size - 1]].drain is :outlet(outlet) {
    frame.put(left_margin + scale.columns, scale.level(F64(outlet.lowest), 1), "≈≈", Style {
      color: :blue,
      bold: true,
    })
  }

  draw_names(edit frame, plan, waypoints, scale, selected)
}

// Returns the row of the surface in each column.
fn draw_ground(edit frame: Frame, spots: [Spot], clusters: [Cluster?], scale: Scale) -> List<Int> {
  var surface = List<Int>()
  for column in 0..scale.columns {
    along = (F64(column) + 0.5) / F64(scale.columns) * scale.length
    next = spots.partition_point(spot => spot.along < along)
    (from, to) = (spots[next - 1], spots[next])
    ground = if clusters[column] is some(cluster) {
      F64(cluster.lowest.ground)
    } else {
      between(F64(from.ground), F64(to.ground), (along - from.along) / (to.along - from.along))
    }

    eighths = scale.level(ground, 8)
    top = eighths / 8
    frame.put(left_margin + column, top, surface_blocks[7 - eighths % 8], Style { color: soil })
    for row in top + 1..scale.rows {
      frame.put(left_margin + column, row, " ", Style { background: soil })
    }

    surface.push(top)
  }

  surface
}

fn between(from: F64, to: F64, share: F64) -> F64 { from + (to - from) * share }

fn draw_pipe(
  edit frame: Frame,
  plan: Plan,
  from: Waypoint,
  to: Waypoint,
  scale: Scale,
  surface: [Int],
  is_selected: Bool,
) {
  laid = plan.trenches[from.junction] else return
  (first, last) = (scale.dot_column(from.along), scale.dot_column(to.along))
  var cells = Map<(Int, Int), u8>()
  for x in first..=last {
    bottom = between(F64(laid.upper), F64(laid.lower), F64(x - first) / F64(max(last - first, 1)))
    for y in scale.level(bottom + F64(laid.diameter) / 12.0, 4)..=scale.level(bottom, 4) {
      cells.get_or_insert((x / 2, y / 4), 0) |= dot_bits[x % 2][y % 4]
    }
  }

  color: Color = if plan.problems[from.junction] is not none {
    :numbered(210)
  } else if is_selected {
    :numbered(231)
  } else {
    :numbered(45)
  }

  for (column, row), dots in cells {
    glyph = Char.of(0x2800 + u32(dots)) else panic("every braille pattern is a character")
    background: Color = if row >= surface[column] { soil } else { :usual }
    frame.put(left_margin + column, row, "{glyph}", Style { color, background, bold: is_selected })
  }
}

// Each label is the height of the middle of its row.
fn draw_heights(edit frame: Frame, scale: Scale) {
  for row in 0..scale.rows by 2 {
    height = between(scale.high, scale.low, (F64(row) + 0.5) / F64(scale.rows))
    frame.put(0, row, "{height.to_fixed(1).pad_start(left_margin - 1)}╶", dim)
  }
}

// Writes the junctions' names and the pipes' sizes along the bottom, leaving out any that would
// run into one before it.
fn draw_names(edit frame: Frame, plan: Plan, waypoints: [Waypoint], scale: Scale, selected: Size) {
  var names = List<(Int, Text, Style)>(), sizes = List<(Int, Text, Style)>()
  for index, waypoint in waypoints {
    name = plan.junctions()[waypoint.junction].name
    if waypoint.junction == selected {
      names.insert(0, (scale.column(waypoint.along), name, Style { reverse: true }))
    } else {
      names.push((scale.column(waypoint.along), name, Style {}))
    }

    if plan.trenches[waypoint.junction] is some(laid) {
      middle = between(waypoint.along, waypoints[index + 1].along, 0.5)
      sizes.push((scale.column(middle), "{laid.diameter}\"", dim))
    }
  }

  var taken = List<(Int, Int)>()
  for (middle, text, style) in names + sizes {
    width = unicode.display_width(text)
    start = max(min(middle - width / 2, frame.columns - width), 0)
    if taken.any(((from, to)) => start <= to and from <= start + width) { continue }
    taken.push((start, start + width))
    frame.put(start, scale.rows, text, style)
  }
}
