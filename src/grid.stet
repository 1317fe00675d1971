// A print file, divided into columns and rows.
import ./columns
import ./label { Expectations, Label }
import ./pieces { Piece, SplitLine }
import ./printout { Line }
import ./rows { Band }
import ./wording

// What the user knows about the grid. Whatever is left out is inferred.
pub data Hints { column_starts: List<Int>? = none, row_pitch: Int? = none }

pub data Grid {
  lines: List<SplitLine>,
  column_starts: List<Int>,
  are_columns_given: Bool,
  rows: List<Band>,
  row_pitch: Int?,
  expected: Expectations,
}

pub fn discover(printed: [Line], hints: Hints) -> Grid {
  column_starts = hints.column_starts else columns.find_starts(printed)
  lines = printed.map(line => pieces.split(line, column_starts))
  expected = Expectations {
    has_town_lines: label.has_town_lines(lines),
    is_pitch_given: hints.row_pitch is not none,
  }

  found = rows.find(lines, hints.row_pitch, expected)
  var grid = Grid {
    lines,
    column_starts,
    are_columns_given: hints.column_starts is not none,
    rows: found.bands,
    row_pitch: found.pitch,
    expected,
  }

  for row in found.bands { grid.return_spills(row) }
  grid
}

// Text that ran into an empty position goes back to the label that it came from, so that the
// position doesn't count as occupied. That label then overflows, and so will be reviewed.
fn Grid.return_spills(edit self, row: Band) {
  for column in reverse 1..@column_starts.size {
    if not @is_only_spill(row, column) { continue }
    for edit line in @lines[row.top..row.end] { line.join_to_left(column) }
  }
}

fn Grid.is_only_spill(self, row: Band, column: Int) -> Bool {
  labels = row.labels(@lines)
  position = labels[column]
  if not @could_be_spill(position) { return false }
  if @is_too_little(position) { return true }
  if not @expected.has_town_lines { return false }

  // A label that was only pushed along would bring a postcode of its own to the row.
  position.lines.sum(line => line.town_count()) < labels.count(
    label => label.is_occupied() and not (@could_be_spill(label) and @is_too_little(label))
  )
}

// Returns true if every line follows closely on its left, and not all of them begin afresh.
fn Grid.could_be_spill(self, position: Label) -> Bool {
  column = position.column
  filled = position.filled_slots()
  if filled.is_empty() or not filled.all(slot => follows_closely(position.lines[slot], column)) {
    return false
  }

  fresh_starts = position.slots_where(
    piece => @indent(column, piece) == 0 and not wording.could_continue_a_line(piece.text)
  )
  filled.size == 1 or fresh_starts != filled
}

// Returns true if an occupied position lacks too much to be a label.
fn Grid.is_too_little(self, position: Label) -> Bool {
  filled = position.filled_slots()
  if filled.size == 1 { return true }
  if not @expected.has_town_lines { return filled.size == 2 }

  // A label's first line would be beside its neighbor's, or else stuck to it.
  lacks_first_line = filled[0] > 0
    and position.lines[0].piece_before(position.column) is some(left)
    and left.end <= @column_starts[position.column]
  ends_with_town = position.piece(filled[filled.size - 1])?.is_town_line == true
  lacks_first_line and (filled.size == 2 or not ends_with_town)
}

fn follows_closely(line: SplitLine, column: Int) -> Bool {
  line.pieces[column] is some(piece)
    and line.piece_before(column) is some(left)
    and left.is_close_to(piece.start)
}

// Returns the labels that have text, row by row.
pub fn Grid.occupied_labels(self) -> List<Label> {
  @rows.flat_map(row => row.labels(@lines)).filter(label => label.is_occupied())
}

pub fn Grid.indent(self, column: Int, piece: Piece) -> Int { piece.start - @column_starts[column] }

pub fn Grid.overflows(self, column: Int, piece: Piece) -> Bool {
  @column_starts.get(column + 1) is some(next) and piece.end > next
}
