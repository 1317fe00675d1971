// Puts a marked-up review file back into the list that was read from the print file.
import ./mailing { Address, Place, Reading }
import ./records { Action, Invalid }

const required_columns = ["page", "file_line", "column", "action"]

// One row of the corrections, which begins on `line` of their file. `place` is none unless the row
// has all three numbers, and `original` is empty if it isn't to be checked.
pub data Correction { line: Int, place: Place?, original: Text, action: Action, lines: List<Text> }

// Returns every row that isn't wholly blank.
pub fn read(file: [u8]) -> List<Correction> {
  if file.split('\n').list().find_where(line => line.utf8() is none) is some(at) {
    fail Invalid { message: "line {at + 1} isn't UTF-8" }
  }

  var reader = records.Reader(file), rows = List<Correction>()
  check_columns(reader.names)
  while reader.next() is some(lines) {
    if reader.is_blank() { continue }
    line = reader.line()
    action = reader.action() else fail fault(line, "has an action other than keep, drop or nothing")
    rows.push(Correction {
      line,
      place: place_in(reader),
      original: reader.cell("original"),
      action,
      lines,
    })
  }

  rows
}

fn check_columns(names: [Text]) {
  if required_columns.first_where(name => not names.any(each => each == name)) is some(missing) {
    fail Invalid { message: "there's no column named {missing}" }
  }

  for name in required_columns[..] + ["original"] {
    if names.count(each => each == name) > 1 {
      fail Invalid { message: "there's more than one column named {name}" }
    }
  }
}

fn place_in(reader: records.Reader) -> Place? {
  Place {
    page: try reader.cell("page").to_int(),
    line: try reader.cell("file_line").to_int(),
    column: try reader.cell("column").to_int(),
  }
}

fn fault(line: Int, problem: Str) -> Invalid {
  Invalid { message: "the row on line {line} {problem}" }
}

// The row names one of the labels, has its original or none, and has lines if they're to be kept.
pub spec fn suits(row: Correction, readings: [Reading]) -> Bool {
  (row.action != :keep or row.lines.size > 0) and any each in readings {
    row.place == each.address.place
      and (row.original == "" or row.original == each.address.original())
  }
}

pub spec fn are_sound(rows: [Correction], readings: [Reading]) -> Bool {
  (every row in rows { row.action == :undecided or suits(row, readings) }) and every one in rows {
    every other in rows {
      if one.place is not none and one.place == other.place { one.action == other.action }
    }
  }
}

spec fn have_own_places(readings: [Reading]) -> Bool {
  every one in readings {
    every other in readings { one.address.place != other.address.place or one == other }
  }
}

// Refuses the first row that can't be carried out on these labels.
pub fn check(rows: [Correction], readings: [Reading]) {
  claim if succeeds { are_sound(rows, readings) }
  claim if are_sound(rows, readings) and have_own_places(readings) { succeeds }

  originals = Map.of(readings, each => (each.address.place, each.address.original()))
  var first_rows = Map<Place, Correction>()
  for at, row in rows {
    invariant every done in rows[..at] {
      if done.place is some(place) { first_rows.get(place)?.action == done.action }
    }

    invariant every place, first in first_rows { first.place == place and rows.has(first) }

    if row.action != :undecided { check_decision(row, originals) }
    place = row.place else continue
    first = first_rows.get_or_insert(place, row)
    if first.action != row.action {
      fail fault(row.line, "has a different action from line {first.line}, for the same label")
    }
  }
}

fn check_decision(row: Correction, originals: Map<Place, Text>) {
  if row.action == :keep and row.lines.is_empty() {
    fail fault(row.line, "is to be kept, but has no lines")
  }

  place = row.place else fail fault(row.line, "needs a number in page, file_line and column")
  original = originals.get(place) else fail fault(row.line, "names no occupied label")
  if not row.original.is_empty() and row.original != original {
    fail fault(row.line, "has an original that isn't what its label now reads: {original}")
  }
}

// What a label becomes: itself if no row decides about it, and otherwise an address for each row
// that keeps it.
pub spec fn outcome(label: Reading, rows: [Correction]) -> [Reading] {
  place = label.address.place
  own = rows.filter(row => row.place == place)
  if own.all(row => row.action == :undecided) { return [label] }
  own.filter(row => row.action == :keep).map(row => Reading {
    address: Address { place, lines: row.lines, corrected_from: Frozen.of(label.address.lines) },
    doubt: none,
  })
}

// Puts each label's kept addresses in its turn, and leaves out the labels that are dropped.
pub fn apply(rows: [Correction], readings: [Reading]) -> List<Reading> {
  claim result == readings.flat_map(label => outcome(label, rows))

  // A label that no row keeps or drops is still there, with its verdict.
  claim every label in readings {
    result.has(label) or any row in rows {
      row.place == label.address.place and row.action != :undecided
    }
  }

  // Nothing is cleared for mailing, or gets other lines, unless a row for its place says to keep
  // those.
  claim every each in result {
    readings.has(each) or any row in rows {
      row.action == :keep and row.place == each.address.place and row.lines == each.address.lines
    }
  }

  // Nothing is left of a label that's dropped.
  claim if are_sound(rows, readings) {
    every row in rows {
      row.action != :drop or every each in result { row.place != each.address.place }
    }
  }

  by_place = rows.group_by(row => row.place)
  var corrected = List<Reading>()
  for at, reading in readings {
    invariant corrected == readings[..at].flat_map(label => outcome(label, rows))

    if by_place.get(reading.address.place) is some(own)
        and own.any(row => row.action != :undecided) {
      prove own == rows.filter(row => row.place == reading.address.place)
      prove kept_addresses(reading.address, own) == outcome(reading, rows)
      corrected += kept_addresses(reading.address, own)
    } else {
      prove outcome(reading, rows) == [reading]
      corrected.push(reading)
    }
  }

  corrected
}

fn kept_addresses(label: Address, rows: [Correction]) -> List<Reading> {
  corrected_from = Frozen.of(label.lines)
  rows.filter(row => row.action == :keep).map(row => Reading {
    address: Address { place: label.place, lines: row.lines, corrected_from },
    doubt: none,
  })
}
