const headings = "east,north,ground\n"

fn refusal(file: Str) -> BadLine? {
  _ = read(file) catch e { return e }
  none
}

test "a spreadsheet's file is read, whatever the order and case of its columns" {
  file = "\u{feff}Point,North,EAST,Ground,Note\r\n7,10.04,500.049,101.005,\"wet, soft\"\r\n"
  expect read(file) == [Shot { east: 500, north: 10, ground: 101.01 }]
  expect read(file + "8,0,600,abc,\r\n") fails BadLine { line: 3, fault: :bad_height }
}

test "headings alone have no shots" {
  expect read(each("east,north,ground", "Ground,North,East\r\n\r\n,,\r\n")).is_empty()
}

test "blank lines, spaces and the other columns are ignored" {
  file = each(
    "\n,,\n east , north,ground \n\n 1 ,2, 3\n \n,,,\n4,5,6",
    "east,north,ground\r1,2,3\r4,5,6\r",
    "east,north,ground,note,note,,\n1,2,3\n4,5,6,,,,more\n",
    "note,east,north,ground\n6\" tile,1,2,3\n\"two\nlines\",\"4\",5,6\n",
  )
  expect read(file)
    == [Shot { east: 1, north: 2, ground: 3 }, Shot { east: 4, north: 5, ground: 6 }]
}

test "a note needn't be UTF-8" {
  expect read(concat(["east,north,ground,note\n1,2,3,coul", [u8(0xe9)], "e\n"])).size == 1
}

test "a half is rounded away from zero, and nothing less is" {
  (written, east, ground): (Str, Coordinate, Height) = each(
    ("0.05", 0.1, 0.05),
    ("-0.05", -0.1, -0.05),
    ("-1.005", -1, -1.01),
    ("0.0495", 0, 0.05),
    ("1.00499999999999999999999999", 1, 1),
    ("+.5", 0.5, 0.5),
    ("1.872505E+03", 1872.5, 1872.51),
    ("10049999e-7", 1, 1),
    ("5.55111512312578E-17", 0, 0),
    ("30000.004", 30_000, 30_000),
  )
  expect read("{headings}{written},{written},{written}") == [Shot { east, north: east, ground }]
}

type Millionths = Int where -30_000_000_000 <= it <= 30_000_000_000

test "any number is rounded by its value, however it's written" (value: Millionths) {
  sign = if value < 0 { "-" } else { "" }
  plain = "{sign}{value.abs() / 1_000_000}.{(value.abs() % 1_000_000).zero_pad(6)}"
  written = each(plain, "{value}e-6", "{sign}0.{value.abs().zero_pad(12)}E6")
  [shot] = read("{headings}{written},0,{written}") else panic("it has one line")
  expect shot.east.units == value.sign() * ((value.abs() + 50_000) / 100_000)
  expect shot.ground.units == value.sign() * ((value.abs() + 5000) / 10_000)
}

test "the first bad line is named, by its place in the file" {
  (file, line, fault): (Text, Size, Fault) = each(
    ("", 1, :missing_column("east")),
    ("1,2,3\n", 1, :missing_column("east")),
    ("east,north,height\n1,2,3\n", 1, :missing_column("ground")),
    ("\neast,north,ground,NORTH\n", 2, :repeated_column("north")),
    ("{headings}\n\n1,2\nx,2,3\n", 4, :bad_height),
    ("east,north,ground,note\n1,2,3,\"two\nlines\"\n1,,3\n\"", 4, :bad_position("north")),
    ("{headings}50000000.05,2,3", 2, :bad_position("east")),
    ("{headings}1,2,-30000.005", 2, :bad_height),
    ("east,north,ground,note\n,,,a note with no shot", 2, :bad_position("east")),
    ("{headings},,,a note with no shot", 2, :extra_cells(4, 3)),
    ("east,north,ground,note,note,,\n1,2,3\n4,5,6,,,,,,more\n", 3, :extra_cells(9, 7)),
    ("{headings}1,2,3\n1,2,3,\"wet\n4,5,6\n", 3, :not_csv(:unclosed_quote)),
  )
  expect refusal(file) == BadLine { line, fault }
}

test "what isn't a number is refused" {
  written = each("nan", "inf", "1e99", "1e", "e", ".", "-", "1.2.3", "1.00001x", "1 2", `"1,872.5"`)
  expect read("{headings}1,2,{written}") fails BadLine { line: 2, fault: :bad_height }
}

test "any shots read back, and one bad line among them refuses them all" (
  shots: List<Shot>,
  bad_at: u8,
) {
  var lines = shots.map(shot => "{shot.east},{shot.north},{shot.ground}\n")
  expect read(headings + lines.join("")) == shots

  at = bad_at % (lines.size + 1)
  lines.insert(at, "1,2,?\n")
  expect refusal(headings + lines.join(""))?.line == at + 2
}

// The column of notes may be anywhere, and a note may be blank or a number.
test "wherever a comma strays into a full line, that line is refused" (
  first: Shot,
  others: List<Shot>,
  note: u8?,
  note_column: u8,
  bad_at: u8,
  comma_at: u8,
) {
  shots = [first] + others
  var rows: List<List<Text>> = [["east", "north", "ground"]]
  for shot in shots { rows.push(["{shot.east}", "{shot.north}", "{shot.ground}"]) }
  for at in 0..rows.size {
    rows[at].insert(note_column % 4, if at == 0 { "note" } else { note.map(n => "{n}") else "" })
  }

  var lines = rows.map(row => row.join(","))
  expect read(lines.join("\n")) == shots

  at = 1 + bad_at % shots.size
  lines[at].insert(comma_at % (lines[at].size + 1), ",")
  expect refusal(lines.join("\n"))?.line == at + 1
}

test "no file makes the reader panic" (contents: List<u8>, cell: Text) {
  _ = read(contents) catch _ {}
  _ = read("{headings}1,2,{cell}") catch _ {}
}
