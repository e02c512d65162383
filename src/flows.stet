// How much water passes each junction, measured in the acres that it comes from.
import ./field { Field, Junction }
import ./measures { Acres }

// Adds up the flows of the junctions from `first` on that drain to `target`, in hundredths of an
// acre. Outlets drain to none.
pub spec fn sent_to(target: Size?, junctions: [Junction], flows: [Acres], first: Int) -> Int {
  decreases junctions.size - first

  junction = junctions.get(first) else return 0
  flow = flows.get(first) else return 0
  sent_to(target, junctions, flows, first + 1)
    + if junction.downstream() == target { flow.units } else { 0 }
}

// Returns the acres that each junction passes on, to its pipe or out of the field.
pub fn of(field: Field) -> List<Acres> {
  claim result.size == field.junctions.size
  claim every at, junction in field.junctions {
    result[at].units == junction.acres().units + sent_to(at, field.junctions, result, 0)
  }

  // The acres at the outlets equal the acres drained.
  claim sent_to(none, field.junctions, result, 0)
    == field.junctions.sum(junction => junction.acres().units)

  junctions = field.junctions
  var flows: List<Acres> = junctions.map(junction => junction.acres())
  for at, junction in reverse junctions {
    invariant every k, each in junctions {
      flows[k].units == each.acres().units + sent_to(k, junctions, flows, at)
    }

    invariant flows[..at].sum(flow => flow.units) + sent_to(none, junctions, flows, at)
      == junctions.sum(each => each.acres().units)

    spec before = flows
    if junction.drain is :pipe(pipe) { flows[pipe.downstream] += flows[at] }
    proof earlier_flows_are_ignored(none, junctions, before, flows, at)
  }

  flows
}

proof fn earlier_flows_are_ignored(
  target: Size?,
  junctions: [Junction],
  a: [Acres],
  b: [Acres],
  first: Int,
) {
  require first >= 0, a.size == b.size, every k in first..a.size { a[k] == b[k] }
  claim sent_to(target, junctions, a, first) == sent_to(target, junctions, b, first)
}
