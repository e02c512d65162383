// Reading the shots in survey.csv, as a spreadsheet saves it.
import csv
import unicode
import ./measures { Coordinate, Distance, Feet, Height }
import ./shots { Shot }

pub type Fault =
  | missing_column(Text)
  | repeated_column(Text)
  | extra_cells(cells: Size, headings: Size)
  | bad_position(column: Text)
  | bad_height
  | not_csv(csv.ErrorKind)

pub data BadLine { line: Size, fault: Fault }

pub BadLine is Shown {
  fn text(self) -> Text {
    reason = match @fault {
      :missing_column(name) => "no column is called {name}"
      :repeated_column(name) => "more than one column is called {name}"
      :extra_cells(cells, headings) => "it has {cells} cells under {headings} headings"
      :bad_position(name) => "{name} has to be a number from -50000000 to 50000000"
      :bad_height => "ground has to be a number from -30000 to 30000"
      :not_csv(kind) => "{kind.message()}"
    }

    "line {@line} of survey.csv: {reason}"
  }
}

// Returns every shot in the file, in its order, or else fails with the first BadLine.
pub fn read(contents: [u8]) -> List<Shot> {
  // A column that's ignored may have a note such as `6" tile`, in any encoding.
  leniency = csv.Leniency { quotes: :allow_bare, allow_lone_cr: true }
  text = csv.repair(contents.utf8_lossy(), ',', leniency)
  var rows = csv.reader(text, ',')
  if not next_filled(edit rows) { fail BadLine { line: 1, fault: :missing_column("east") } }
  (east, north, ground) = (column(rows, "east"), column(rows, "north"), column(rows, "ground"))
  heading_count = rows.row.size

  var found = List<Shot>()
  while next_filled(edit rows) {
    // A stray comma moves the cells after it into the wrong columns. If the last column was blank,
    // the extra cell is empty.
    if rows.row.size > heading_count {
      fail BadLine { line: rows.line, fault: :extra_cells(rows.row.size, heading_count) }
    }

    found.push(Shot {
      east: position(rows, east, "east"),
      north: position(rows, north, "north"),
      ground: height(rows, ground),
    })
  }

  found
}

// A spreadsheet saves a blank line as a row of empty cells.
fn next_filled(edit rows: csv.Reader) -> Bool {
  while rows.next() catch e { fail BadLine { line: e.line, fault: :not_csv(e.kind) } } {
    if rows.row.any(cell => not unicode.trim(cell).is_empty()) { return true }
  }

  false
}

fn column(headings: csv.Reader, name: Str) -> Size {
  names = headings.row.map(cell => unicode.trim(cell).lower_ascii())
  if names.count(each => each == name) > 1 {
    fail BadLine { line: headings.line, fault: :repeated_column(name) }
  }

  names.find_where(each => each == name)
    else fail BadLine { line: headings.line, fault: :missing_column(name) }
}

fn position(rows: csv.Reader, at: Size, name: Str) -> Coordinate {
  if number<Distance>(rows, at) is some(feet) and Coordinate.of(feet) is some(found) {
    return found
  }

  fail BadLine { line: rows.line, fault: :bad_position(name) }
}

fn height(rows: csv.Reader, at: Size) -> Height {
  if number<Feet>(rows, at) is some(feet) and Height.of(feet) is some(found) { return found }
  fail BadLine { line: rows.line, fault: :bad_height }
}

// A half goes away from zero.
fn number<D: Decimal>(rows: csv.Reader, at: Size) -> D? {
  D.from_decimal(try to_thousandths(unicode.trim(try rows.row.get(at))), :half_up)
}

type Thousandths = Decimal(3)

// Drops the digits after the third decimal place, which can't affect how a number rounds to fewer.
// Going through a float would take 1.00499999999999999 for a half.
fn to_thousandths(written: Str) -> Thousandths? {
  lowered = written.lower_ascii()
  (digits, exponent) = lowered.cut('e')
  shift = if exponent is some(power) { try i16.of(try power.to_int()) } else { 0 }
  point = digits.bytes.find_or_end('.')
  var kept = copy written.bytes
  for at, byte in digits.bytes {
    place = if at > point { at - point } else { at - point + 1 }
    if byte.is_digit() and place - shift > 3 { kept[at] = '0' }
  }

  Thousandths.read(try kept.utf8())
}
