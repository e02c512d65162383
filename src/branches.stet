// Moving and removing a branch, which is a junction with everything that drains through it.
part of field

pub table MoveError | message: Str {
  is_outlet         | "An outlet has no pipe to move."
  would_loop        | "A branch can't drain into itself."
}

// Whether the water at one junction passes through `top`, or is there already.
pub spec fn drains_through(junctions: [Junction], at: Int, top: Int) -> Bool {
  decreases at

  if at == top { return true }
  junction = junctions.get(at) else return false
  junction.drain is :pipe(pipe)
    and pipe.downstream < at
    and drains_through(junctions, pipe.downstream, top)
}

// How many of the first `count` junctions are outside the branch that ends at `top`. For one that's
// outside, `count_outside(junctions, top, at)` is its position once the branch has gone.
pub spec fn count_outside(junctions: [Junction], top: Int, count: Int) -> Int {
  decreases count

  if count <= 0 { return 0 }
  count_outside(junctions, top, count - 1)
    + if drains_through(junctions, count - 1, top) { 0 } else { 1 }
}

// Says for each junction whether it's in the branch that ends at `top`.
pub fn Field.branch(self, top: Size) -> List<Bool> {
  claim result.size == @junctions.size
  claim every at in 0..result.size { result[at] == drains_through(@junctions, at, top) }

  var is_inside = List<Bool>()
  for at, junction in @junctions {
    is_inside.push(at == top or (junction.drain is :pipe(pipe) and is_inside[pipe.downstream]))
  }

  is_inside
}

// Whether two junctions are the same, apart from where they drain to.
spec fn is_same_site(a: Junction, b: Junction) -> Bool {
  a.name == b.name
    and a.east == b.east
    and a.north == b.north
    and a.ground == b.ground
    and match a.drain {
      :pipe(pipe) => b.drain is :pipe(other)
        and other.acres == pipe.acres
        and other.chosen_size == pipe.chosen_size
      :outlet(_) => a.drain == b.drain
    }
}

fn Junction.draining_to(self, downstream: Size) -> Junction {
  claim is_same_site(self, result)
  claim if @drain is :pipe(_) { result.downstream() == downstream }

  :pipe(pipe) = @drain else return self
  Junction { ..self, drain: :pipe(Pipe { ..pipe, downstream }) }
}

// The same junction, in a list whose items have gone to these new positions.
fn Junction.renumbered(self, positions: [Size]) -> Junction {
  claim is_same_site(self, result)
  claim if @drain is :pipe(pipe) { result.downstream() == positions[pipe.downstream] }

  if @drain is :pipe(pipe) { @draining_to(positions[pipe.downstream]) } else { self }
}

// Reorders the list so that it ends with the branch, and returns each junction's new position.
fn Field.list_branch_last(edit self, top: Size) -> List<Size> {
  require top < @junctions.size
  claim result.size == @junctions.size == old @junctions.size
  claim every at, junction in old @junctions {
    result[at] < result.size and @junctions[result[at]] == junction.renumbered(result)
  }

  claim every at in 0..result.size {
    (result[at] >= result[top]) == drains_through(old @junctions, at, top)
  }

  claim result[top] == count_outside(old @junctions, top, result.size)
  claim every at in 0..result.size {
    drains_through(old @junctions, at, top) or result[at] == count_outside(old @junctions, top, at)
  }

  claim every a in 0..result.size {
    every b in 0..a { result[a] != result[b] }
  }

  claim @junctions.sum(junction => junction.acres())
    == (old @junctions).sum(junction => junction.acres())

  is_inside = @branch(top)
  other_count = is_inside.count(inside => not inside)
  var others = List<Junction>(), branch = List<Junction>(), positions = List<Size>()
  for at, junction in @junctions {
    invariant positions.size == at and others.size + branch.size == at
    invariant others.size == is_inside[..at].count(inside => not inside)
    invariant others.size == count_outside(@junctions, top, at)
    invariant if at <= top { branch.is_empty() } else { positions[top] == other_count }
    invariant every done in 0..at {
      if is_inside[done] {
        other_count <= positions[done] < other_count + branch.size
          and branch[positions[done] - other_count] == @junctions[done].renumbered(positions)
      } else {
        positions[done] < others.size
          and others[positions[done]] == @junctions[done].renumbered(positions)
      }
    }

    invariant every k, other in others {
      if other.drain is :pipe(pipe) { pipe.downstream < k }
    }

    invariant every k, member in branch {
      if member.drain is :pipe(pipe) { pipe.downstream < other_count + k }
    }

    invariant others.sum(j => j.acres()) + branch.sum(j => j.acres())
      == @junctions[..at].sum(j => j.acres())

    renumbered = junction.renumbered(positions)
    if is_inside[at] {
      positions.push(other_count + branch.size)
      branch.push(renumbered)
    } else {
      positions.push(others.size)
      others.push(renumbered)
    }
  }

  @junctions = others + branch
  positions
}

// Connects the pipe that leaves `top` to the junction `onto`. That reorders the list, so this
// returns each junction's new position.
pub fn Field.move_branch(edit self, top: Size, onto: Size) -> List<Size> {
  require top < @junctions.size and onto < @junctions.size
  claim fails
    == ((old @junctions)[top].drain is :outlet(_) or drains_through(old @junctions, onto, top))
  claim if fails { self == old self }

  // No junction is gained or lost, and only one connection changes.
  claim @junctions.size == old @junctions.size
  claim if succeeds {
    every a in 0..result.size {
      every b in 0..a { result[a] != result[b] }
    }
  }

  claim if succeeds {
    result.size == @junctions.size and every at, junction in old @junctions {
      result[at] < result.size
        and @junctions[result[at]]
          == if at == top {
            junction.draining_to(result[onto])
          } else {
            junction.renumbered(result)
          }
    }
  }

  claim @junctions.sum(junction => junction.acres())
    == (old @junctions).sum(junction => junction.acres())

  if @junctions[top].drain is :outlet(_) { fail MoveError.is_outlet }
  if @branch(top)[onto] { fail MoveError.would_loop }

  positions = @list_branch_last(top)
  @junctions[positions[top]] = @junctions[positions[top]].draining_to(positions[onto])
  positions
}

pub fn Field.remove_branch(edit self, top: Size) {
  require top < @junctions.size

  // What's left is just the junctions outside the branch, each as it was and connected as it was.
  claim @junctions.size == count_outside(old @junctions, top, old @junctions.size)
  claim every at, junction in old @junctions {
    if not drains_through(old @junctions, at, top) {
      @junctions.get(count_outside(old @junctions, top, at)) is some(kept)
        and is_same_site(junction, kept)
        and if junction.drain is :pipe(pipe) {
          not drains_through(old @junctions, pipe.downstream, top)
            and kept.drain is :pipe(now)
            and now.downstream == count_outside(old @junctions, top, pipe.downstream)
        }
    }
  }

  // Junctions that are listed before `top` keep their positions.
  claim top <= @junctions.size and @junctions[..top] == (old @junctions)[..top]

  positions = @list_branch_last(top)
  prove every at in 0..top { positions[at] == at } by {
    earlier_are_outside(old @junctions, top, at)
  }

  @junctions.truncate(positions[top])
}

// Water only moves toward the start of the list, so a branch has nothing that's listed before its
// top.
proof fn earlier_are_outside(junctions: [Junction], top: Int, at: Int) {
  require 0 <= at, 0 <= top
  claim if at < top { not drains_through(junctions, at, top) }
  claim if at <= top {
    count_outside(junctions, top, at) == at
  } else {
    count_outside(junctions, top, at) >= top
  }
}
