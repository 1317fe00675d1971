// A print file, divided into columns and rows.
import ./columns { Columns }
import ./label { Expectations, Label }
import ./notes { Notes }
import ./pieces { Piece, SplitLine }
import ./printout { Line, Word }
import ./rows { Alignment, Band }
import ./side_fields
import ./wording

part proofs/grid

// What the user knows about the grid. Whatever is left out is inferred.
pub data Hints { column_starts: List<Int>? = none, row_pitch: Int? = none }

pub type Grid {
  pub readonly lines: List<SplitLine>,
  pub readonly column_starts: List<Int>,
  pub readonly field_places: side_fields.Places,
  pub readonly are_columns_given: Bool,
  pub readonly rows: List<Band>,
  pub readonly row_pitch: Int?,
  pub readonly is_pieced_together: Bool,
  pub readonly alignment: Alignment,
  pub readonly expected: Expectations,
  pub readonly notes: Notes,
}
  claim rows.cover(@rows, @lines, @lines.size)
  claim every line in @lines { line.pieces.size == @column_starts.size }

pub fn discover(printed: [Line], hints: Hints) -> Grid {
  // Whatever grid is found, each of its lines has just the words that were printed on that line.
  claim result.lines.size == printed.size
  claim every at, line in result.lines { line.divides(printed[at], result.column_starts.size) }

  across = hints.column_starts.map(starts => Columns { starts }) else columns.find(printed)
  column_starts = across.starts
  lines = printed.map(line => pieces.split(line, column_starts))
  expected = Expectations {
    has_town_lines: label.has_town_lines(lines),
    is_pitch_given: hints.row_pitch is not none,
  }

  (found, notes_found) = rows.find(lines, hints.row_pitch, expected)
  var grid = Grid {
    lines,
    column_starts,
    field_places: across.field_places,
    are_columns_given: hints.column_starts is not none,
    rows: found.bands,
    row_pitch: found.pitch,
    is_pieced_together: found.is_pieced_together,
    alignment: found.alignment,
    expected,
    notes: notes_found,
  }

  for row in found.bands { grid.return_spills(row) }
  grid
}

pub fn Grid.indent(self, column: Int, piece: Piece) -> Int { piece.start - @column_starts[column] }

pub fn Grid.overflows(self, column: Int, piece: Piece) -> Bool {
  @column_starts.get(column + 1) is some(next) and piece.end > next
}

// Text that ran into an empty position goes back to the label that it came from, so that the
// position doesn't count as occupied. That label then overflows, and so will be reviewed.
fn Grid.return_spills(edit self, row: Band) {
  claim @column_starts == old @column_starts and @lines.size == old @lines.size
  claim every at, line in @lines { line.is_like((old @lines)[at]) }

  for column in reverse 1..@column_starts.size {
    if not @is_only_spill(row, column) { continue }
    for edit line in @lines[row.top..row.end] { line.join_to_left(column) }
  }
}

fn Grid.is_only_spill(self, row: Band, column: Int) -> Bool {
  position = row.label(@lines, column)
  if not @could_be_spill(position) { return false }
  if @is_too_little(position) { return true }
  if not @expected.has_town_lines { return false }

  // A label that was only pushed along would bring a postcode of its own to the row.
  position.lines.sum(line => line.town_count()) < row.labels(@lines)
    .count(label => label.is_occupied() and not (@could_be_spill(label) and @is_too_little(label)))
}

// Returns true if every line follows closely on its left, and they could be the ends of those
// lines.
fn Grid.could_be_spill(self, position: Label) -> Bool {
  column = position.column
  filled = position.filled_slots()
  if filled.is_empty() or not filled.all(slot => follows_closely(position.lines[slot], column)) {
    return false
  }

  fresh_starts = position.slots_where(
    piece => @indent(column, piece) == 0 and not wording.could_continue_a_line(piece.text)
  )

  // Words can land exactly on the column by chance, but an address would have a number.
  lacks_number =
    @expected.has_town_lines and not position.texts().any(text => wording.has_digit(text))
  filled.size == 1 or fresh_starts != filled or lacks_number
}

// Returns true if an occupied position lacks too much to be a label.
fn Grid.is_too_little(self, position: Label) -> Bool {
  filled = position.filled_slots()
  if filled.size == 1 { return true }
  if not @expected.has_town_lines { return filled.size == 2 }

  // A label's first line would be beside its neighbor's, or else stuck to it.
  lacks_first_line = filled[0] > 0
    and position.lines[0].piece_before(position.column) is some(left)
    and left.end <= @column_starts[position.column]
  ends_with_town = position.piece(filled[filled.size - 1])?.is_town_line == true
  lacks_first_line and (filled.size == 2 or not ends_with_town)
}

fn follows_closely(line: SplitLine, column: Int) -> Bool {
  line.pieces[column] is some(piece)
    and line.piece_before(column) is some(left)
    and left.is_close_to(piece.start)
}

// Returns the labels that have text, row by row.
pub fn Grid.occupied_labels(self) -> List<Label> {
  // Each word of the grid is on exactly one of them.
  claim is_permutation(words_on(result), words_across(@lines))

  // Each is one column of one row, and has text.
  claim every each in result { @has(each) and each.words().size > 0 }

  // They come in order, so none comes twice.
  claim every at in 1..result.size {
    (result[at - 1].top, result[at - 1].column) < (result[at].top, result[at].column)
  }

  var found = List<Label>()
  for at, row in @rows {
    spec done = if at == 0 { 0 } else { @rows[at - 1].end }

    invariant is_permutation(words_on(found), words_across(@lines[..done]))
    invariant every each in found { @has(each) and each.words().size > 0 and each.top < done }

    labels = row.labels(@lines)
    occupied = labels.filter(label => label.is_occupied())
    proof row_has_its_words(labels, @lines[row.top..row.end])
    prove words_on(occupied) == words_on(labels) by {
      filter_flat_map(labels, each => each.is_occupied(), each => each.words())
    }

    proof blank_lines_add_nothing(@lines, done, row.top)
    prove words_across(@lines[..row.end])
      == words_across(@lines[..row.top]) + words_across(@lines[row.top..row.end])
    found += occupied
  }

  proof blank_lines_add_nothing(@lines, @rows.last()?.end else 0, @lines.size)
  found
}

pub spec fn Grid.has(self, position: Label) -> Bool {
  0 <= position.column < @column_starts.size and any row in @rows {
    row.top == position.top and identical(position.lines, @lines[row.top..row.end])
  }
}

pub spec fn words_on(labels: [Label]) -> [Word] { labels.flat_map(each => each.words()) }

pub spec fn words_across(lines: [SplitLine]) -> [Word] { lines.flat_map(line => line.words()) }
