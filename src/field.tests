import ./samples { outlet, pipe, two_mains }

test "a name is used once, whatever its case" {
  var field = two_mains()
  expect field.add(pipe("a1", (5, 5), 100, 0, 1)) fails NameTaken { name: "a1" }
  expect field.correct(0, outlet("CREEK", 100, 94)) fails NameTaken { .. }
  expect field == two_mains()
}

test "a junction can be corrected under its own name" {
  var field = two_mains()
  field.correct(1, pipe("a1", (1000, 0), 102, 0, 12.5))
  expect field.junctions[1].name == "a1" and field.acres_drained() == 29.5
}

test "a name has to show on a screen" {
  expect is_name("Côté NW-12")
  expect not is_name(each("", "  ", "\u{200b}", "a\nb", "\x1b[2J"))
}

test "a saved field with a loop is refused" {
  saved = json.encode(two_mains())
  expect json.decode<Field>(saved) == two_mains()
  looped =
    saved.replace(`"downstream":0`, each(`"downstream":1`, `"downstream":3`, `"downstream":99`))
  expect json.decode<Field>(looped) fails json.Error { .. }
}
