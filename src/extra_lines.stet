// Decides whether a row has a line that's none of its labels' own, such as one that the printer
// wrapped. Its text could belong to any of them, so the whole row is in doubt.
import unicode
import ./grid { Grid }
import ./habits { Habits }
import ./label { Doubt, Label }
import ./pieces { SplitLine }
import ./rows { Band }

// A row that's further than this from its place in the grid is taken to follow a page's margin.
const most_extra_lines = 2

pub fn doubt(grid: Grid, usual: Habits, label: Label) -> Doubt? {
  at = rows.index_of(grid.rows, label.top)
  row = grid.rows[at]
  has_extra_line =
    (is_stretched(grid, at) and has_gap(grid, row)) or has_wrapped_line(grid, usual, row)
  if has_extra_line { :extra_line } else { none }
}

// A heading, or a line that the printer wrapped, makes its row a little taller than the pitch.
fn is_stretched(grid: Grid, at: Int) -> Bool {
  pitch = grid.row_pitch else return false
  row = grid.rows[at]

  // A note that ends the row moves its bottom, which is then no measure of its height.
  if grid.alignment is :bottom and row.labels(grid.lines).any(each => grid.notes.ends_row(each)) {
    return false
  }

  other = grid.rows.get(if grid.alignment is :top { at + 1 } else { at - 1 }) else return false
  distance = (other.edge(grid.alignment) - row.edge(grid.alignment)).abs()
  row.page == other.page and pitch < distance <= pitch + most_extra_lines
}

// An extra line has text in only some columns, and leaves a gap in the others. The blank line above
// a loose note isn't one.
fn has_gap(grid: Grid, row: Band) -> Bool {
  row.labels(grid.lines).any(label => {
    address = grid.notes.above(label)
    address.begins_late() or address.has_blank_line_inside()
  })
}

// `is_stretched` misses a wrap in a page's last row, or in a label's last line.
fn has_wrapped_line(grid: Grid, usual: Habits, row: Band) -> Bool {
  for at in row.top + 1..row.end {
    column = column_cut_short(grid.lines[at - 1], grid.lines[at], usual.right_edge) else continue
    label = row.label(grid.lines, column)
    if grid.notes.above(label).has_blank_line_inside() and usual.last_slots.size > 1 { return true }
    if label.flaw(grid.expected) == :no_town_line { return true }
  }

  false
}

// A line that's too long for the paper is finished below, at the left, where the first label is.
// Returns the column whose text may have been cut that way.
fn column_cut_short(line: SplitLine, next: SplitLine, right_edge: Int) -> Int? {
  end = line.pieces.size
  (column, left) = (try line.column_before(end), try line.piece_before(end))
  if column == 0 or next.column_before(end) != 0 { return none }
  word = (try next.piece_before(end)).text.cut(' ').0
  if left.end + 1 + unicode.display_width(word) > right_edge { column } else { none }
}
