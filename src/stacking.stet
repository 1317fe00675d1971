// Decides whether a label is cleanly parted from the text above and below it.
import ./grid { Grid }
import ./habits { Habits }
import ./label { Doubt, Label }
import ./rows { Band }
import ./wording

pub fn doubt(grid: Grid, usual: Habits, label: Label) -> Doubt? {
  at = rows.index_of(grid.rows, label.top)
  row = grid.rows[at]
  if grid.rows.get(at - 1) is some(above)
      and not are_parted(grid, usual, above, row, label.column) {
    return :unclear_row
  }

  if grid.rows.get(at + 1) is some(below)
      and not are_parted(grid, usual, row, below, label.column) {
    return :unclear_row
  }

  none
}

// A list whose labels have empty fields is read from the bottom too, though none may be short. A
// lone line isn't a short label unless it touches one, since it may be a page's heading.
pub fn has_short_labels_at_bottom(grid: Grid) -> Bool {
  if grid.alignment is :top { return false }
  heights = grid.occupied_labels()
    .filter(label => label.height() > 1 or not touching(grid, label).is_empty())
    .map(label => label.height())
  heights.min() != heights.max()
}

// Returns the label whose last line is directly above this one's first, and the one whose first
// line is directly below its last, if there are any.
pub fn touching(grid: Grid, label: Label) -> List<Label> {
  at = rows.index_of(grid.rows, label.top)
  (row, column) = (grid.rows[at], label.column)
  var found = List<Label>()
  if grid.rows.get(at - 1) is some(above) and touch(grid, above, row, column) {
    found.push(above.label(grid.lines, column))
  }

  if grid.rows.get(at + 1) is some(below) and touch(grid, row, below, column) {
    found.push(below.label(grid.lines, column))
  }

  found
}

fn touch(grid: Grid, above: Band, below: Band, column: Int) -> Bool {
  above.end == below.top
    and above.page == below.page
    and grid.lines[above.end - 1].pieces[column] is not none
    and grid.lines[below.top].pieces[column] is not none
}

// Where one label's last line is directly above another's first, the upper address may have run on.
fn are_parted(grid: Grid, usual: Habits, above: Band, below: Band, column: Int) -> Bool {
  if below.top - above.end > 1 or above.page != below.page { return true }

  (upper, lower) = (above.label(grid.lines, column), below.label(grid.lines, column))
  if upper.could_end_in(lower, grid.expected) { return false }
  if above.end != below.top { return true }

  last = upper.piece(above.height() - 1) else return true
  if not ends_as_usual(usual, upper) { return false }
  first = lower.piece(0) else return true

  // The two touch, so each of these has to rule out a way in which they could be cut wrongly.
  are_both_whole(grid, upper, lower)
    and are_on_grid(grid, above, below)
    and not could_be_site(last.text, lower)
    and not could_end_label_above(usual, first.text)
    and is_cut_shown(grid, upper, below)
}

// Rows that were cut in the wrong place leave some labels with a line too many at the end.
fn ends_as_usual(usual: Habits, label: Label) -> Bool { label.tail() == usual.tail }

// A label that has too much or too little may have its neighbor's line, or have lost one to it.
fn are_both_whole(grid: Grid, upper: Label, lower: Label) -> Bool {
  upper.flaw(grid.expected) is none and lower.flaw(grid.expected) is none
}

// A label that doesn't line up with its row suggests that the row was cut in the wrong place.
fn are_on_grid(grid: Grid, above: Band, below: Band) -> Bool {
  [above, below].all(row => {
    slot = row.edge(grid.alignment) - row.top
    row.labels(grid.lines).all(label => label.piece(slot) is not none or not label.is_occupied())
  })
}

// An address on one line, above one that's written in full, may be that label's site.
fn could_be_site(line: Str, below: Label) -> Bool {
  is_on_one_line(line) and not below.texts().any(text => is_on_one_line(text))
}

fn is_on_one_line(address: Str) -> Bool {
  wording.is_town_line(address) and wording.has_street_before_town(address)
}

// The upper label may be a line too tall for its row. Then what seems to begin the lower one is a
// country, a line that closes other labels, or a note in a list whose labels don't begin with one.
fn could_end_label_above(usual: Habits, line: Str) -> Bool {
  wording.is_country(line)
    or usual.closing_lines.has(line)
    or (not usual.has_note_on_top and wording.could_be_note(line))
}

// An inferred pitch alone could cut one tall address in two. So the upper label has to end with its
// town or its own note, or a given pitch or another column has to show where the next row begins.
fn is_cut_shown(grid: Grid, upper: Label, below: Band) -> Bool {
  last_slot = upper.lines.size - 1
  upper.piece(last_slot)?.is_town_line == true
    or grid.notes.is_settled(upper, last_slot)
    or grid.expected.is_pitch_given
    or is_top_seen_elsewhere(grid, below)
}

// Returns true if some label in the row begins under a blank line.
fn is_top_seen_elsewhere(grid: Grid, row: Band) -> Bool {
  row.labels(grid.lines).any(
    label => label.piece(0) is not none and grid.lines[row.top - 1].pieces[label.column] is none
  )
}
