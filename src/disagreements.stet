// Rows of the pipe table that can't both be right for one make of pipe. They're only warned of.
import ./job { Capacity }

// `smaller` carries more acres than `larger`, whose size and slope are both at least its own.
pub data Disagreement { smaller: Capacity, larger: Capacity }

pub spec fn disagree(smaller: Capacity, larger: Capacity) -> Bool {
  smaller.acres > larger.acres
    and larger.diameter >= smaller.diameter
    and larger.slope >= smaller.slope
}

// The pair whose acres differ most, and in a tie the first in order of size and then slope.
pub fn worst(rows: [Capacity]) -> Disagreement? {
  claim if result is some(pair) {
    rows.has(pair.smaller) and rows.has(pair.larger) and disagree(pair.smaller, pair.larger)
  }

  claim every a in rows {
    every b in rows {
      if disagree(a, b) {
        result is some(pair)
          and pair.smaller.acres.units - pair.larger.acres.units >= a.acres.units - b.acres.units
      }
    }
  }

  var found: Disagreement? = none
  for smaller in rows {
    for larger in rows {
      if smaller.acres <= larger.acres
          or larger.diameter < smaller.diameter
          or larger.slope < smaller.slope {
        continue
      }

      pair = Disagreement { smaller, larger }
      if found is some(rival) and rival.rank() <= pair.rank() { continue }
      found = pair
    }
  }

  found
}

fn Disagreement.rank(self) -> (Int, Int, Int, Int, Int) {
  (
    @larger.acres.units - @smaller.acres.units,
    @smaller.diameter,
    @smaller.slope.units,
    @larger.diameter,
    @larger.slope.units,
  )
}
