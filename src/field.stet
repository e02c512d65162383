// The junctions of a field, and how they're connected. Each junction but an outlet has one pipe
// that leaves it, so a pipe is known by the junction at its upper end.
import json { Json }
import unicode
import ./measures { Acres, Area, Coordinate, Diameter, Distance, Height, Length }
import ./routes { Point }

part branches

pub type Name = Text where is_name(it), "needs a visible character, and no control characters"

pub fn is_name(text: Str) -> Bool {
  not unicode.name_key(text).is_blank() and text.chars.all(c => not c.is_unsafe_to_print())
}

// `acres` is what this pipe drains by itself, without the pipes that feed it. With no
// `chosen_size`, the program chooses.
pub data Pipe { downstream: Size, acres: Area, chosen_size: Diameter? = none }

// No pipe may arrive with its bottom below `lowest`, such as the water level of a ditch.
pub data Outlet { lowest: Height }

pub type Drain = pipe(Pipe) | outlet(Outlet)

pub data Junction { name: Name, east: Coordinate, north: Coordinate, ground: Height, drain: Drain }

pub fn Junction.downstream(self) -> Size? {
  // The rules call this and `acres`, so they wouldn't notice a slip in either.
  claim if @drain is :pipe(pipe) { result == pipe.downstream } else { result is none }

  if @drain is :pipe(pipe) { pipe.downstream } else { none }
}

pub fn Junction.acres(self) -> Area {
  claim if @drain is :pipe(pipe) { result == pipe.acres } else { result == 0 }

  if @drain is :pipe(pipe) { pipe.acres } else { 0 }
}

pub fn Junction.chosen_size(self) -> Diameter? {
  // The rules call this too.
  claim if @drain is :pipe(pipe) { result == pipe.chosen_size } else { result is none }

  if @drain is :pipe(pipe) { pipe.chosen_size } else { none }
}

pub fn Junction.place(self) -> Point {
  // The rules call this too.
  claim result.east == @east.units and result.north == @north.units

  Point { east: @east.units, north: @north.units }
}

// The pipe from the junction `from` drains straight to `below`.
pub spec fn feeds(junctions: [Junction], from: Int, below: Int) -> Bool {
  junctions.get(from) is some(junction)
    and junction.drain is :pipe(pipe)
    and pipe.downstream == below
}

// Rounded up, so that a slope worked out from it is never steeper than the real one.
pub fn distance(a: Junction, b: Junction) -> Length {
  spec square = (a.east - b.east).units.power(2) + (a.north - b.north).units.power(2)
  claim result.units * result.units >= square
  claim result == 0 or (result.units - 1) * (result.units - 1) < square

  east = (a.east - b.east).units
  north = (a.north - b.north).units
  squared = east * east + north * north
  root = squared.isqrt()
  Distance.units(if root * root == squared { root } else { root + 1 })
}

pub type Field { pub readonly junctions: List<Junction> = [] }
  // Water only moves toward the start of the list, so it can't go round a loop, and it has to end
  // at an outlet.
  claim every at, junction in @junctions {
    if junction.drain is :pipe(pipe) { pipe.downstream < at }
  },
    "a pipe has to drain to a junction that's listed before it"

pub Field is Json

pub data NameTaken { name: Text }

pub NameTaken is Shown {
  fn text(self) -> LogLine { "two junctions can't both be called {@name}" }
}

spec fn share_a_name(a: Junction, b: Junction) -> Bool {
  unicode.name_key(a.name) == unicode.name_key(b.name)
}

pub spec fn has_distinct_names(junctions: [Junction]) -> Bool {
  every a in 0..junctions.size {
    every b in 0..a { not share_a_name(junctions[a], junctions[b]) }
  }
}

pub fn Field.new() -> Field { Field {} }

pub fn Field.find(self, name: Str) -> Size? {
  key = unicode.name_key(name)
  @junctions.find_where(junction => unicode.name_key(junction.name) == key)
}

// The new junction is the last in the list.
pub fn Field.add(edit self, take junction: Junction) {
  require if junction.drain is :pipe(pipe) { pipe.downstream < @junctions.size }
  claim @junctions == if succeeds { old @junctions + [old junction] } else { old @junctions }
  claim fails == any other in old @junctions { share_a_name(other, old junction) }

  if @find(junction.name) is not none { fail NameTaken { name: junction.name } }
  @junctions.push(junction)
}

// Corrects what was entered for a junction, which stays connected as it was.
pub fn Field.correct(edit self, at: Size, take junction: Junction) {
  require at < @junctions.size and junction.downstream() == @junctions[at].downstream()
  claim @junctions
    == if succeeds { (old @junctions).with_item_at(at, old junction) } else { old @junctions }
  claim if has_distinct_names(old @junctions) {
    fails == any k, other in old @junctions { k != at and share_a_name(other, old junction) }
  }

  if @find(junction.name) is some(other) and other != at { fail NameTaken { name: junction.name } }
  @junctions[at] = junction
}

pub fn Field.choose_size(edit self, at: Size, size: Diameter?) {
  require at < @junctions.size and @junctions[at].drain is :pipe(_)
  claim (old @junctions)[at].drain is :pipe(was)
    and @junctions == (old @junctions).with_item_at(at, Junction {
      ..(old @junctions)[at],
      drain: :pipe(Pipe { ..was, chosen_size: size }),
    })

  if edit @junctions[at].drain is :pipe(pipe) { pipe.chosen_size = size }
}

// Puts a junction into the pipe that leaves `top`, so that `top` drains to it. It takes that
// position in the list, and everything from there on moves along by one.
pub fn Field.put_below(edit self, top: Size, take junction: Junction) {
  require top < @junctions.size and junction.drain is :pipe(_)
  require junction.downstream() == @junctions[top].downstream()
  claim fails == any other in old @junctions { share_a_name(other, old junction) }
  claim if fails { self == old self }

  // No junction is lost, and only one connection changes.
  claim if succeeds {
    @junctions.size == old @junctions.size + 1
      and @junctions[top] == old junction
      and every at, was in old @junctions {
        is_same_site(was, @junctions[moved_along(at, top)])
          and if was.drain is :pipe(pipe) {
            @junctions[moved_along(at, top)].downstream()
              == if at == top { top } else { moved_along(pipe.downstream, top) }
          }
      }
  }

  if @find(junction.name) is not none { fail NameTaken { name: junction.name } }
  var junctions = @junctions.map(each => {
    if each.drain is :pipe(pipe) and pipe.downstream >= top {
      each.draining_to(pipe.downstream + 1)
    } else {
      each
    }
  })

  junctions[top] = junctions[top].draining_to(top)
  junctions.insert(top, junction)
  @junctions = junctions
}

pub spec fn moved_along(at: Int, first: Int) -> Int {
  if at >= first { at + 1 } else { at }
}

pub fn Field.has_chosen_sizes(self) -> Bool {
  @junctions.any(junction => junction.chosen_size() is not none)
}

pub fn Field.acres_drained(self) -> Acres {
  claim result.units == @junctions.sum(junction => junction.acres().units)

  @junctions.sum(junction => junction.acres())
}
