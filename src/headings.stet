// Decides whether a label may have a page's heading or footer among its lines. Some can be told by
// how they look. But one that touches a label can read as part of its address, so the rest are told
// by their place: by what's odd about each page's first and last line of text.
import ./grid { Grid }
import ./habits { Habits }
import ./label { Doubt, Label }
import ./pages
import ./rows { Band }
import ./stacking
import ./wording

// This passes over a lone heading, which is set aside anyway, as too little for an address.
pub fn doubt_by_look(usual: Habits, label: Label) -> Doubt? {
  lines = label.texts()
  could_have_heading = (lines.size > 1 and lines.any(line => wording.has_page_number(line)))
    or (label.has_loose_line() and not usual.has_empty_fields)
  if could_have_heading { :heading_by_look } else { none }
}

// `is_suspect` is what `suspect_lines` returned.
pub fn doubt_by_place(is_suspect: [Bool], label: Label) -> Doubt? {
  has_suspect_line = label.filled_slots().any(slot => is_suspect[label.top + slot])
  if has_suspect_line { :heading_by_place } else { none }
}

// Says of each of the grid's lines whether it's suspect, or has just the same text as one that is.
// That finds a heading on the pages where nothing gives it away, or no form feed marks it.
pub fn suspect_lines(grid: Grid, usual: Habits) -> List<Bool> {
  text_pages = pages.with_text(grid.lines)
  edges = Set.of(pages.edges(text_pages).map(line => grid.lines[line].text()))
  is_at_bottom = grid.rows.any(row => shows_short_labels_at_bottom(grid, row, edges))

  var suspects = Set<Text>()
  for page in text_pages {
    top = grid.rows[rows.index_of(grid.rows, page.first)]
    bottom = grid.rows[rows.index_of(grid.rows, page.last)]
    uppers = top.labels(grid.lines)
    if stands_alone(uppers, 0) or (begin_unevenly(uppers) and not is_at_bottom) {
      suspects.add(grid.lines[page.first].text())
    }

    (lowers, slot) = (bottom.labels(grid.lines), bottom.height() - 1)
    if stands_alone(lowers, slot) or lowers.any(label => ends_oddly(usual, label, slot)) {
      suspects.add(grid.lines[page.last].text())
    }
  }

  grid.lines.map(line => suspects.has(line.text()))
}

fn first_text(grid: Grid, row: Band) -> Text {
  line = grid.lines[row.top..row.end].first_where(each => not each.is_blank())
    else panic("the row has text")
  line.text()
}

fn stands_alone(row: [Label], slot: Int) -> Bool {
  row.all(label => label.piece(slot) is none or label.filled_slots() == [slot])
}

fn begin_unevenly(row: [Label]) -> Bool {
  Set.of(row.filter_map(label => label.filled_slots().first())).size > 1
}

// `edges` has the text of each page's first and last line, so a page's first row never counts.
fn shows_short_labels_at_bottom(grid: Grid, row: Band, edges: Set<Text>) -> Bool {
  labels = row.labels(grid.lines).filter(label => label.is_occupied())
  begin_unevenly(labels)
    and not edges.has(first_text(grid, row))
    and are_side_by_side(labels)
    and not labels.any(label => could_be_miscut(grid, label))
}

// Text that begins below where a label ends is from another row, or is a footer.
fn are_side_by_side(row: [Label]) -> Bool {
  row.filter_map(label => label.filled_slots().first()).max() is some(lowest_start)
    and row.all(label => label.filled_slots().any(slot => slot >= lowest_start))
}

// A heading can throw off the pitch, and rows that are cut in the wrong place only seem to begin
// unevenly. They leave two addresses in one label, or a flaw on one side of the cut.
fn could_be_miscut(grid: Grid, label: Label) -> Bool {
  flaw = label.flaw(grid.expected)
  flaw == :crowded
    or stacking.touching(grid, label)
      .any(other => (flaw else other.flaw(grid.expected)) is not none)
}

fn ends_oddly(usual: Habits, label: Label, last_slot: Int) -> Bool {
  label.piece(last_slot) is some(piece)
    and label.has_line_below_town()
    and not wording.is_country(piece.text)
    and not usual.has_line_below_town
}
