// A print file, divided into columns and rows.
import ./columns { Piece, SplitLine }
import ./label { Expectations, Label }
import ./printout { Line }
import ./rows { Band }

// What the user knows about the grid. Whatever is left out is inferred.
pub data Hints { column_starts: List<Int>? = none, row_pitch: Int? = none }

pub data Grid {
  lines: List<SplitLine>,
  column_starts: List<Int>,
  are_columns_given: Bool,
  rows: List<Band>,
  row_pitch: Int?,
  expected: Expectations,
}

pub fn discover(printed: [Line], hints: Hints) -> Grid {
  column_starts = hints.column_starts else columns.find_starts(printed)
  lines = printed.map(line => columns.split(line, column_starts))
  expected = Expectations {
    has_town_lines: label.has_town_lines(lines),
    is_pitch_given: hints.row_pitch is not none,
  }

  found = rows.find(lines, hints.row_pitch, expected)
  var grid = Grid {
    lines,
    column_starts,
    are_columns_given: hints.column_starts is not none,
    rows: found.bands,
    row_pitch: found.pitch,
    expected,
  }

  for row in found.bands { grid.return_spills(row) }
  grid
}

// Text that ran into an empty position goes back to the label that it came from, so that the
// position doesn't count as occupied. That label then overflows, and so will be reviewed.
fn Grid.return_spills(edit self, row: Band) {
  for column in reverse 1..@column_starts.size {
    if not is_only_spill(
      Label { lines: @lines[row.top..row.end], top: row.top, column },
      @column_starts[column],
    ) {
      continue
    }

    for edit line in @lines[row.top..row.end] { line.join_to_left(column) }
  }
}

fn is_only_spill(label: Label, column_start: Int) -> Bool {
  filled = label.filled_slots()
  for slot in filled {
    piece = label.piece(slot) else panic("a filled slot has text")
    left = label.lines[slot].piece_before(label.column) else return false
    if not left.is_close_to(piece.start) { return false }
  }

  match filled {
    [_] => true
    [_, last] => label.piece(last)?.start != column_start
    else => false
  }
}

// Returns the labels that have text, row by row.
pub fn Grid.occupied_labels(self) -> List<Label> {
  @rows.flat_map(row => row.labels(@lines)).filter(label => label.is_occupied())
}

pub fn Grid.indent(self, column: Int, piece: Piece) -> Int { piece.start - @column_starts[column] }

pub fn Grid.overflows(self, column: Int, piece: Piece) -> Bool {
  @column_starts.get(column + 1) is some(next) and piece.end > next
}
