import ./fixtures { outlet, pipe, two_mains }

test "a name is used once, whatever its case" {
  var field = two_mains()
  expect field.add(pipe("a1", (5, 5), 100, 0, 1)) fails NameTaken { name: "a1" }
  expect field.correct(0, outlet("CREEK", 100, 94)) fails NameTaken { .. }
  expect field == two_mains()
}

test "a junction can be corrected under its own name" {
  var field = two_mains()
  field.correct(1, pipe("a1", (1000, 0), 102, 0, 12.5))
  expect field.junctions[1].name == "a1" and field.acres_drained() == 29.5
}

test "a name has to show on a screen" {
  expect is_name("Côté NW-12")
  expect not is_name(each("", "  ", "\u{200b}", "a\nb", "\x1b[2J"))
}

test "a saved field with a loop is refused" {
  saved = json.encode(two_mains())
  expect json.decode<Field>(saved) == two_mains()
  looped =
    saved.replace(`"downstream":0`, each(`"downstream":1`, `"downstream":3`, `"downstream":99`))
  expect json.decode<Field>(looped) fails json.Error { .. }
}

// Each junction's name, with the name of the one that it drains to.
fn connections(field: Field) -> List<Text> {
  field.junctions
    .map(junction => {
      if junction.downstream() is some(at) {
        "{junction.name}>{field.junctions[at].name}"
      } else {
        junction.name
      }
    })
    .sorted()
}

test "a branch moves to a main that was entered after it" {
  var field = two_mains()
  positions = field.move_branch(2, 6)
  expect connections(field) == ["A1>Ditch", "A2>B1", "A3>A2", "B1>Creek", "Creek", "Ditch", "L>A1"]
  expect field.junctions[positions[2]].name == "A2" and field.acres_drained() == 27
}

test "a branch can't be moved onto itself, and an outlet can't be moved" {
  var field = two_mains()
  expect field.move_branch(1, each(1, 2, 3, 4)) fails :would_loop
  expect field.move_branch(0, 6) fails :is_outlet
  expect field == two_mains()
}

test "removing a branch takes all that drains through it, and nothing else" {
  var field = two_mains()
  field.remove_branch(2)
  expect connections(field) == ["A1>Ditch", "B1>Creek", "Creek", "Ditch", "L>A1"]
  field.remove_branch(0)
  expect connections(field) == ["B1>Creek", "Creek"]
}

test "a distance is rounded up, and reaches across the whole grid" {
  origin = outlet("O", 0, 0)
  expect distance(origin, pipe("P", (300, -400), 0, 0, 0)) == 500
  expect distance(origin, pipe("P", (1, 1), 0, 0, 0)) == 1.5
  expect distance(
    pipe("P", (-50_000_000, -50_000_000), 0, 0, 0),
    pipe("Q", (50_000_000, 50_000_000), 0, 0, 0),
  ) == 141_421_356.3
}
