// Choosing the size of one pipe, and the heights of its two ends.
import ./job { Capacity, Rules }
import ./measures { Acres, Depth, Diameter, Feet, Height, Length, Percent, Slope, slope_scale }
import ./routes { Route, passes_shot }
import ./shots { Profile, Shot }

part lowering

// `upper` and `lower` are the heights of the trench's bottom, which the pipe lies on.
pub data Trench { diameter: Diameter, upper: Feet, lower: Feet, lowering: Lowering? = none }

// The ground that a pipe has to cross.
pub data Span { length: Length, upper_ground: Height, lower_ground: Height }

// The largest of the pipes that arrive at a junction, and the lowest of their ends.
pub data Feeders { diameter: Diameter, bottom: Feet }

pub spec fn falls_at_least(trench: Trench, length: Length, slope: Slope) -> Bool {
  // The left is hundredths of a foot over tenths, as thousandths of a percent.
  (trench.upper.units - trench.lower.units) * 10 * 1000 >= length.units * slope.units
}

// This compares hundredths of an inch.
pub spec fn is_buried(bottom: Feet, diameter: Diameter, ground: Height, cover: Depth) -> Bool {
  (ground.units - bottom.units) * 12 - diameter * 100 >= cover.units * 12
}

pub spec fn is_covered(trench: Trench, span: Span, cover: Depth) -> Bool {
  is_buried(trench.upper, trench.diameter, span.upper_ground, cover)
    and is_buried(trench.lower, trench.diameter, span.lower_ground, cover)
}

pub spec fn carries(trench: Trench, length: Length, flow: Acres, capacities: [Capacity]) -> Bool {
  any row in capacities {
    row.diameter == trench.diameter
      and row.acres >= flow
      and falls_at_least(trench, length, row.slope)
  }
}

pub spec fn accepts(trench: Trench, feeders: Feeders?) -> Bool {
  arriving = feeders else return true
  trench.diameter >= arriving.diameter and trench.upper <= arriving.bottom
}

// Any size will do for a pipe that has no chosen size.
pub spec fn is_as_chosen(diameter: Diameter, chosen_size: Diameter?) -> Bool {
  chosen_size is none or chosen_size == diameter
}

// Whether the rules and the table allow this trench, whatever feeds it.
pub spec fn is_allowed(
  trench: Trench,
  span: Span,
  flow: Acres,
  rules: Rules,
  capacities: [Capacity],
) -> Bool {
  falls_at_least(trench, span.length, rules.min_slope)
    and is_covered(trench, span, rules.min_cover)
    and carries(trench, span.length, flow, capacities)
}

// The other trench ends lower. Or it ends as high, with a pipe that's no smaller, and starts no
// higher. Only one trench can be as good as all the others.
pub spec fn is_as_good(trench: Trench, other: Trench) -> Bool {
  other.lower < trench.lower
    or (other.lower == trench.lower
      and other.diameter >= trench.diameter
      and other.upper <= trench.upper)
}

// The shallowest trench for a pipe of this size and slope.
fn shallowest(
  span: Span,
  feeders: Feeders?,
  diameter: Diameter,
  slope: Slope,
  cover: Depth,
) -> Trench {
  claim result.diameter == diameter
    and result.lowering is none
    and is_covered(result, span, cover)
    and falls_at_least(result, span.length, slope)
  claim if feeders is some(arriving) { result.upper <= arriving.bottom }
  claim every other: Trench {
    if other.diameter == diameter
        and is_covered(other, span, cover)
        and falls_at_least(other, span.length, slope)
        and accepts(other, feeders) {
      other.upper <= result.upper and other.lower <= result.lower
    }
  }

  least_depth = cover + Feet.units((diameter * 100).ceil_div(12))
  least_fall = Feet.units((span.length.units * slope.units).ceil_div(slope_scale))
  var upper = span.upper_ground - least_depth
  if feeders is some(arriving) { upper = min(upper, arriving.bottom) }
  Trench { diameter, upper, lower: min(upper - least_fall, span.lower_ground - least_depth) }
}

// It ends highest, and then has the smallest pipe, and then starts highest.
spec fn ranks_first(trench: Trench, other: Trench) -> Bool {
  if trench.lower != other.lower { return trench.lower > other.lower }
  if trench.diameter != other.diameter { return trench.diameter < other.diameter }
  trench.upper >= other.upper
}

spec fn is_usable(row: Capacity, flow: Acres, feeders: Feeders?, chosen_size: Diameter?) -> Bool {
  row.acres >= flow
    and row.diameter >= (feeders?.diameter else 1)
    and is_as_chosen(row.diameter, chosen_size)
}

// The trench that one row of the table gives, once it's lowered under the shots.
fn for_row(row: Capacity, span: Span, profile: Profile, feeders: Feeders?, rules: Rules) -> Trench {
  shallowest(span, feeders, row.diameter, max(row.slope, rules.min_slope), rules.min_cover)
    .lowered_under(profile, rules.min_cover)
}

// Returns the trench that ends highest, which leaves the most fall for the pipes below it. Of those
// that end as high, it takes the smallest pipe, and then the highest start. Each row's trench is
// first lowered under the shots. With a chosen size, only that size's rows are tried. Returns none
// if no row of the table will do.
pub fn choose(
  span: Span,
  profile: Profile,
  flow: Acres,
  feeders: Feeders?,
  chosen_size: Diameter?,
  rules: Rules,
  capacities: [Capacity],
) -> Trench? {
  claim (result is not none) == any row in capacities { is_usable(row, flow, feeders, chosen_size) }
  claim if result is some(trench) {
    is_allowed(trench, span, flow, rules, capacities)
      and accepts(trench, feeders)
      and is_as_chosen(trench.diameter, chosen_size)
  }

  claim if result is some(trench) {
    is_covered_under(trench, profile.route, profile.shots, rules.min_cover)
      and is_lowered_for_cause(trench, profile.route, profile.shots, rules.min_cover)
  }

  // It's the trench of a usable row, and no other row's is better.
  claim if result is some(trench) {
    (any row in capacities {
      is_usable(row, flow, feeders, chosen_size)
        and trench == for_row(row, span, profile, feeders, rules)
    })
      and every row in capacities {
        if is_usable(row, flow, feeders, chosen_size) {
          ranks_first(trench, for_row(row, span, profile, feeders, rules))
        }
      }
  }

  // With no shots to pass, no trench at all is better, or none of the chosen size.
  claim every other: Trench {
    if not passes_any(profile.route, profile.shots)
        and is_allowed(other, span, flow, rules, capacities)
        and accepts(other, feeders)
        and is_as_chosen(other.diameter, chosen_size) {
      result is some(trench) and is_as_good(trench, other)
    }
  }

  var best: Trench? = none
  for at, row in capacities {
    // No trench that the rows so far allow is better than `best`.
    invariant every other: Trench {
      if not passes_any(profile.route, profile.shots)
          and is_allowed(other, span, flow, rules, capacities[..at])
          and accepts(other, feeders)
          and is_as_chosen(other.diameter, chosen_size) {
        best is some(found) and is_as_good(found, other)
      }
    }

    // It also starts as high as its size can, which settles a tie between two rows of one size.
    invariant every other: Trench {
      if not passes_any(profile.route, profile.shots)
          and best is some(found)
          and other.diameter >= found.diameter
          and is_covered(other, span, rules.min_cover)
          and accepts(other, feeders) {
        other.upper <= found.upper
      }
    }

    if chosen_size is some(size) and row.diameter != size { continue }
    if row.acres < flow or (feeders is some(arriving) and row.diameter < arriving.diameter) {
      continue
    }

    trench = for_row(row, span, profile, feeders, rules)
    if best is some(rival) and not trench.is_better_than(rival) { continue }
    best = trench
  }

  best
}

fn Trench.is_better_than(self, other: Trench) -> Bool {
  (@lower, -@diameter, @upper) > (other.lower, -other.diameter, other.upper)
}

// Rounded down. A pipe with no length has no slope.
pub fn Trench.slope(self, length: Length) -> Percent? {
  claim (result is none) == (length == 0)

  // A crew that lays a pipe at the slope that's shown keeps every minimum that the trench does.
  claim every least: Slope {
    if result is some(shown) { (shown >= least) == falls_at_least(self, length, least) }
  }

  if length == 0 { return none }
  Percent.units((@upper - @lower).units * slope_scale / length.units)
}

// The height of the pipe's bottom at `part` of the `whole` way from its upper end. So that it's
// exact, it's in hundredths of an inch, times `whole`.
pub fn Trench.bottom_at(self, part: Int, whole: Int) -> i128 {
  (i128(@upper.units) * (whole - part) + i128(@lower.units) * part) * 12
}

pub fn Trench.top_at(self, part: Int, whole: Int) -> i128 {
  @bottom_at(part, whole) + i128(whole) * @diameter * 100
}

// A trench's bottom along its route. What's the same at every point is worked out once, since a
// search can ask about thousands.
pub data Grade { whole: Int, upper: Feet, fall: Feet }

pub fn Trench.grade(self, route: Route) -> Grade {
  Grade { whole: route.length_squared(), upper: @upper, fall: @upper - @lower }
}

// From this ground down to the bottom, at a point that's so far `along` the route. So that it's
// exact, it's in hundredths of a foot, times the square of the route's length.
pub fn Grade.depth_below(self, ground: Height, along: Int) -> i128 {
  i128(@whole) * (ground - @upper).units + i128(along) * @fall.units
}

// How far to dig at the upper end and at the lower.
pub fn Trench.depths(self, span: Span) -> (Feet, Feet) {
  claim @upper.units + result.0.units == span.upper_ground.units
  claim @lower.units + result.1.units == span.lower_ground.units

  (span.upper_ground - @upper, span.lower_ground - @lower)
}
