// Decides whether a label's lines are cleanly parted from those to its left and right. A seam is
// the space on one line between two labels' text. If it's unclear, both labels are in doubt.
import ./grid { Grid }
import ./habits { Habits }
import ./label { Doubt, Label }
import ./pieces { Piece, SplitLine }
import ./side_fields
import ./strips { Strip }
import ./wording

// No address has this many lines between two of its own.
const nearby_lines = 8

pub fn doubt(grid: Grid, usual: Habits, label: Label) -> Doubt? {
  column = label.column
  if label.lines.any(line => line.pieces[column] is some(piece) and grid.overflows(column, piece)) {
    return :overflow
  }

  if label.lines.any(line => is_overrun(grid, line, column)) { return :overrun }
  if label.lines.any(line => is_out_of_line(grid, usual, line, column)) { return :out_of_line }
  if not label.filled_slots().all(slot => has_clear_seams(grid, usual, label, slot)) {
    return :unclear_break
  }

  if could_hide_a_column(grid, usual, label) { :side_by_side } else { none }
}

// The label is in doubt even if it has nothing on this line, since its text may be stuck to the
// word that ran over.
fn is_overrun(grid: Grid, line: SplitLine, column: Int) -> Bool {
  line.pieces[..column].any(each => each is some(piece) and piece.end > grid.column_starts[column])
}

fn is_out_of_line(grid: Grid, usual: Habits, line: SplitLine, column: Int) -> Bool {
  piece = line.pieces[column] else return false
  indent = grid.indent(column, piece)
  if indent <= 0 { return indent < 0 }
  not usual.indents.has(indent) or could_be_pushed(grid, line, column)
}

// A line that's too long for its label often pushes along everything to its right.
fn could_be_pushed(grid: Grid, line: SplitLine, column: Int) -> Bool {
  for earlier in 0..column {
    if line.pieces[earlier] is some(piece) and piece.is_close_to(grid.column_starts[earlier + 1]) {
      return true
    }
  }

  false
}

// A column can be missed if it has little text, or its lines don't start together.
fn could_hide_a_column(grid: Grid, usual: Habits, label: Label) -> Bool {
  if label.texts().any(text => wording.postcode_count(text) > 1) { return true }

  // Without postcodes to count, nothing tells a padded field from a neighbor's text.
  lacks_postcode = label.town_slots().is_empty()
  if lacks_postcode and label.has_inner_column() { return true }

  usual_count = if usual.has_padded_field { 1 } else { 0 }
  not grid.are_columns_given and side_fields.two_part_lines(grid, label) > usual_count
}

fn has_clear_seams(grid: Grid, usual: Habits, label: Label, slot: Int) -> Bool {
  if not is_clear_on_left(grid, usual, label, slot) { return false }
  for column in label.column + 1..grid.column_starts.size {
    neighbor = Label { ..label, column }
    if neighbor.piece(slot) is not none { return is_clear_on_left(grid, usual, neighbor, slot) }
  }

  true
}

// Returns true if the label's text in this slot is its own, and not the rest of the line before it.
fn is_clear_on_left(grid: Grid, usual: Habits, label: Label, slot: Int) -> Bool {
  line = label.lines[slot]
  column = line.column_before(label.column) else return true
  neighbor = Label { ..label, column }
  left = neighbor.piece(slot) else panic("the column before has text")
  right = label.piece(slot) else panic("a seam has text on its right")
  if is_out_of_line(grid, usual, line, label.column) { return false }
  if not left.is_close_to(right.start) {
    return grid.notes.is_settled(label, slot) or not is_stray(label, slot, right)
  }

  right.start > left.end
    and not is_overrun(grid, line, neighbor.column)
    and not grid.overflows(neighbor.column, left)
    and is_flush_from(grid, line, neighbor.column)
    and label.flaw(grid.expected) is none
    and neighbor.flaw(grid.expected) is none
    and is_needed(usual, label, slot, right)
    and reads_as_two_lines(usual, left, right)
}

// Padding inside a line can carry its last field, such as a postcode, into the next column.
fn is_stray(label: Label, slot: Int, piece: Piece) -> Bool {
  // If the rows weren't found, one label can be as long as the file.
  top = max(slot - nearby_lines, 0)
  lines = label.lines[top..].first_items(slot - top + 1 + nearby_lines)
  nearby = Strip { lines, column: label.column }
  is_spare = nearby.filled_lines().size == 1 or nearby.town_lines().any(town => top + town < slot)
  is_spare and wording.could_continue_a_line(piece.text)
}

fn is_flush_from(grid: Grid, line: SplitLine, first: Int) -> Bool {
  for column in first..line.pieces.size {
    if line.pieces[column] is some(piece) and grid.indent(column, piece) != 0 { return false }
  }

  true
}

// Returns true if, without this piece, the label would have no ending, or a gap where no other has.
fn is_needed(usual: Habits, label: Label, slot: Int, piece: Piece) -> Bool {
  if label.filled_slots().last() != slot { return not usual.optional_slots.has(slot) }
  if label.town_slots().is_empty() { usual.whole_lines.has(piece.text) } else { piece.is_town_line }
}

// An overflow can happen to have a space just before the next column, and then it's spaced exactly
// like a line that nearly touches. Only the wording tells them apart.
fn reads_as_two_lines(usual: Habits, left: Piece, right: Piece) -> Bool {
  if wording.is_unfinished(left.text) or wording.could_split_a_postcode(left.text, right.text) {
    return false
  }

  if usual.has_spaced_extensions
      and wording.has_spaced_extension("{left.text} {right.text.first_bytes(4)}") {
    return false
  }

  // A town such as West Linn begins as a street might end.
  is_known_town = right.is_town_line and usual.whole_lines.has(right.text)
  if wording.could_continue_a_line(right.text) and not is_known_town { return false }
  if right.start - left.end > 1 { return true }

  // What follows a wide gap may be the right line's first word, printed too soon.
  if left.has_wide_gap() { return false }

  is_town = left.is_town_line and not wording.has_text_after_postcode(left.text)
  if is_town or usual.whole_lines.has(right.text) { return true }

  is_street = wording.is_whole_street(left.text)
  if not wording.opens_a_line(right.text) {
    return is_street and not usual.has_overflows and not wording.could_be_unit(right.text)
  }

  // What looks like a house number may begin with the left line's own number, as in "Cabin 345 Oak
  // St". There's no list of all the words that take one.
  is_street
    or not right.text[0].is_digit()
    or not (usual.has_overflows or wording.trails_off(left.text))
}
