import ./fixtures { two_mains }

test "each pipe carries its own acres and its feeders'" {
  expect of(two_mains()) == [25, 25, 12, 4, 3, 2, 2]
  expect of(Field.new()).is_empty()
}

test "a moved branch takes its acres to the other outlet" {
  var field = two_mains()
  positions = field.move_branch(2, 6)
  flows = of(field)
  expect positions.map(at => flows[at]) == [13, 13, 12, 4, 3, 14, 14]
}
