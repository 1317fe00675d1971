// Puts a marked-up review file back into the list that was read from the print file.
import ./mailing { Address, Place, Reading }
import ./records { Action, Invalid }

const required_columns = ["page", "file_line", "column", "action"]

// One row of the corrections, which begins on `line` of their file. `place` is none unless the row
// has all three numbers, and `original` is empty if it isn't to be checked.
pub data Correction { line: Int, place: Place?, original: Text, action: Action, lines: List<Text> }

// Returns every row that isn't wholly blank.
pub fn read(file: [u8]) -> List<Correction> {
  if file.split('\n').list().find_where(line => line.utf8() is none) is some(at) {
    fail Invalid { message: "line {at + 1} isn't UTF-8" }
  }

  var reader = records.Reader(file), rows = List<Correction>()
  check_columns(reader.names)
  while reader.next() is some(lines) {
    if reader.is_blank() { continue }
    line = reader.line()
    action = reader.action() else fail fault(line, "has an action other than keep, drop or nothing")
    rows.push(Correction {
      line,
      place: place_in(reader),
      original: reader.cell("original"),
      action,
      lines,
    })
  }

  rows
}

fn check_columns(names: [Text]) {
  if required_columns.first_where(name => not names.any(each => each == name)) is some(missing) {
    fail Invalid { message: "there's no column named {missing}" }
  }

  for name in required_columns[..] + ["original"] {
    if names.count(each => each == name) > 1 {
      fail Invalid { message: "there's more than one column named {name}" }
    }
  }
}

fn place_in(reader: records.Reader) -> Place? {
  Place {
    page: try reader.cell("page").to_int(),
    line: try reader.cell("file_line").to_int(),
    column: try reader.cell("column").to_int(),
  }
}

fn fault(line: Int, problem: Str) -> Invalid {
  Invalid { message: "the row on line {line} {problem}" }
}

// Refuses the first row that can't be carried out on these labels.
pub fn check(rows: [Correction], readings: [Reading]) {
  originals = Map.of(readings, each => (each.address.place, each.address.original()))
  var first_rows = Map<Place, Correction>()
  for row in rows {
    if row.action != :undecided { check_decision(row, originals) }
    place = row.place else continue
    first = first_rows.get_or_insert(place, row)
    if first.action != row.action {
      fail fault(row.line, "has a different action from line {first.line}, for the same label")
    }
  }
}

fn check_decision(row: Correction, originals: Map<Place, Text>) {
  if row.action == :keep and row.lines.is_empty() {
    fail fault(row.line, "is to be kept, but has no lines")
  }

  place = row.place else fail fault(row.line, "needs a number in page, file_line and column")
  original = originals.get(place) else fail fault(row.line, "names no occupied label")
  if not row.original.is_empty() and row.original != original {
    fail fault(row.line, "has an original that isn't what its label now reads: {original}")
  }
}

// Puts each label's kept addresses in its turn, and leaves out the labels that are dropped.
pub fn apply(rows: [Correction], readings: [Reading]) -> List<Reading> {
  by_place = rows.filter(row => row.action != :undecided).group_by(row => row.place)
  var corrected = List<Reading>()
  for reading in readings {
    if by_place.get(reading.address.place) is some(decided) {
      corrected += kept_addresses(reading.address, decided)
    } else {
      corrected.push(reading)
    }
  }

  corrected
}

fn kept_addresses(label: Address, rows: [Correction]) -> List<Reading> {
  corrected_from = Frozen.of(label.lines)
  rows.filter(row => row.action == :keep).map(row => Reading {
    address: Address { place: label.place, lines: row.lines, corrected_from },
    doubt: none,
  })
}
