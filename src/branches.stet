// Moving and removing a branch, which is a junction with everything that drains through it.
part of field

pub table MoveError | message: Str {
  is_outlet         | "An outlet has no pipe to move."
  would_loop        | "A branch can't drain into itself."
}

// Whether the water at one junction passes through `top`, or is there already.
pub spec fn drains_through(junctions: [Junction], at: Int, top: Int) -> Bool {
  decreases at

  if at == top { return true }
  junction = junctions.get(at) else return false
  junction.drain is :pipe(pipe)
    and pipe.downstream < at
    and drains_through(junctions, pipe.downstream, top)
}

// Says for each junction whether it's in the branch that ends at `top`.
pub fn Field.branch(self, top: Size) -> List<Bool> {
  claim result.size == @junctions.size
  claim every at in 0..result.size { result[at] == drains_through(@junctions, at, top) }

  var is_inside = List<Bool>()
  for at, junction in @junctions {
    is_inside.push(at == top or (junction.drain is :pipe(pipe) and is_inside[pipe.downstream]))
  }

  is_inside
}

// Whether two junctions are the same, apart from where they drain to.
spec fn is_same_site(a: Junction, b: Junction) -> Bool {
  a.name == b.name
    and a.east == b.east
    and a.north == b.north
    and a.ground == b.ground
    and match a.drain {
      :pipe(pipe) => b.drain is :pipe(other) and other.acres == pipe.acres
      :outlet(_) => a.drain == b.drain
    }
}

fn Junction.draining_to(self, downstream: Size) -> Junction {
  claim is_same_site(self, result)
  claim if @drain is :pipe(_) { result.downstream() == downstream }

  :pipe(pipe) = @drain else return self
  Junction { ..self, drain: :pipe(Pipe { ..pipe, downstream }) }
}

// The same junction, in a list whose items have gone to these new positions.
fn Junction.renumbered(self, positions: [Size]) -> Junction {
  claim is_same_site(self, result)
  claim if @drain is :pipe(pipe) { result.downstream() == positions[pipe.downstream] }

  if @drain is :pipe(pipe) { @draining_to(positions[pipe.downstream]) } else { self }
}

// Reorders the list so that it ends with the branch, and returns each junction's new position.
fn Field.list_branch_last(edit self, top: Size) -> List<Size> {
  require top < @junctions.size
  claim result.size == @junctions.size == old @junctions.size
  claim every at, junction in old @junctions {
    result[at] < result.size and @junctions[result[at]] == junction.renumbered(result)
  }

  claim every at in 0..result.size {
    (result[at] >= result[top]) == drains_through(old @junctions, at, top)
  }

  claim @junctions.sum(junction => junction.acres())
    == (old @junctions).sum(junction => junction.acres())

  is_inside = @branch(top)
  other_count = is_inside.count(inside => not inside)
  var others = List<Junction>(), branch = List<Junction>(), positions = List<Size>()
  for at, junction in @junctions {
    invariant positions.size == at and others.size + branch.size == at
    invariant others.size == is_inside[..at].count(inside => not inside)
    invariant if at <= top { branch.is_empty() } else { positions[top] == other_count }
    invariant every done in 0..at {
      if is_inside[done] {
        other_count <= positions[done] < other_count + branch.size
          and branch[positions[done] - other_count] == @junctions[done].renumbered(positions)
      } else {
        positions[done] < others.size
          and others[positions[done]] == @junctions[done].renumbered(positions)
      }
    }

    invariant every k, other in others {
      if other.drain is :pipe(pipe) { pipe.downstream < k }
    }

    invariant every k, member in branch {
      if member.drain is :pipe(pipe) { pipe.downstream < other_count + k }
    }

    invariant others.sum(j => j.acres()) + branch.sum(j => j.acres())
      == @junctions[..at].sum(j => j.acres())

    renumbered = junction.renumbered(positions)
    if is_inside[at] {
      positions.push(other_count + branch.size)
      branch.push(renumbered)
    } else {
      positions.push(others.size)
      others.push(renumbered)
    }
  }

  @junctions = others + branch
  positions
}

// Connects the pipe that leaves `top` to the junction `onto`. That reorders the list, so this
// returns each junction's new position.
pub fn Field.move_branch(edit self, top: Size, onto: Size) -> List<Size> {
  require top < @junctions.size and onto < @junctions.size
  claim fails
    == ((old @junctions)[top].drain is :outlet(_) or drains_through(old @junctions, onto, top))
  claim if fails { self == old self }

  // No junction is gained or lost, and only one connection changes.
  claim @junctions.size == old @junctions.size
  claim if succeeds {
    result.size == @junctions.size and every at, junction in old @junctions {
      result[at] < result.size
        and @junctions[result[at]]
          == if at == top {
            junction.draining_to(result[onto])
          } else {
            junction.renumbered(result)
          }
    }
  }

  claim @junctions.sum(junction => junction.acres())
    == (old @junctions).sum(junction => junction.acres())

  if @junctions[top].drain is :outlet(_) { fail MoveError.is_outlet }
  if @branch(top)[onto] { fail MoveError.would_loop }

  positions = @list_branch_last(top)
  @junctions[positions[top]] = @junctions[positions[top]].draining_to(positions[onto])
  positions
}

// Junctions that are listed before `top` keep their positions.
pub fn Field.remove_branch(edit self, top: Size) {
  require top < @junctions.size

  positions = @list_branch_last(top)
  @junctions.truncate(positions[top])
}
