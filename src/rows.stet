// The rows of labels, and how a file's are found.
import ./label { Expectations, Label }
import ./notes { Notes }
import ./pieces { SplitLine }
import ./spacing

// The lines `top..end` of the file, all on one page.
pub data Band { top: Int, end: Int, page: Int }

// The side of its row on which a short label is printed.
pub type Alignment = top | bottom

// The pitch is the number of lines from the top of one row to the top of the next. It's none if the
// rows don't repeat evenly, and then each block of text is a row. `is_pieced_together` means that
// only its wording made one row of a file's addresses.
pub data Rows {
  pitch: Int?,
  alignment: Alignment = :top,
  bands: List<Band>,
  is_pieced_together: Bool = false,
}

pub fn Band.height(self) -> Int { @end - @top }

// Returns the line on which all of the row's labels have text.
pub fn Band.edge(self, alignment: Alignment) -> Int {
  if alignment is :top { @top } else { @end - 1 }
}

pub fn Band.label(self, lines: [SplitLine], column: Int) -> Label {
  Label { lines: lines[@top..@end], top: @top, column }
}

// Returns a label for every column, whether or not it's occupied.
pub fn Band.labels(self, lines: [SplitLine]) -> List<Label> {
  claim result.size == lines[@top].pieces.size
  claim every at, each in result {
    each.column == at and each.top == @top and identical(each.lines, lines[@top..@end])
  }

  List.filled_by(lines[@top].pieces.size, column => @label(lines, column))
}

// Returns the index of the last band that begins at or above this line.
pub fn index_of(bands: [Band], line: Int) -> Int {
  bands.partition_point(band => band.top <= line) - 1
}

pub spec fn end_of(bands: [Band]) -> Int { bands.last()?.end else 0 }

spec fn are_blank(lines: [SplitLine], from: Int, to: Int) -> Bool {
  0 <= from <= to <= lines.size and every at in from..to { lines[at].is_blank() }
}

spec fn Band.is_on_its_page(self, lines: [SplitLine]) -> Bool {
  0 <= @top < @end <= lines.size
    and every at in @top..@end { lines[at].is_blank() or lines[at].page == @page }
}

// Of the lines above `end`, each that has text is in exactly one band, and no band has text from
// two pages.
pub spec fn cover(bands: [Band], lines: [SplitLine], end: Int) -> Bool {
  (every at, band in bands {
    band.is_on_its_page(lines)
      and are_blank(lines, if at == 0 { 0 } else { bands[at - 1].end }, band.top)
  }) and are_blank(lines, end_of(bands), end)
}

// Most files' rows are found by their spacing alone. But by its spacing, a note that's set apart
// below a town would begin the next row, or be a row of its own, so those files take more steps.
pub fn find(lines: [SplitLine], given_pitch: Int?, expected: Expectations) -> (Rows, Notes) {
  claim cover(result.0.bands, lines, lines.size)

  var loose = notes.find_loose(lines)
    else return (spacing.likeliest_rows(lines, given_pitch, expected), Notes())

  // 1. Hide the notes, so that the spacing shows where the addresses' rows are.
  hidden = loose.lines_to_hide(lines)
  var found = find_without(lines, hidden, given_pitch, expected)

  // 2. A note that's too low for its town's row may begin the next label, so it's ordinary text.
  pitch = if given_pitch is none and is_spaced_by_gaps(lines, found) { none } else { found.pitch }
  ends = row_ends(lines, Rows { ..found, pitch })
  loose.keep_within_rows(pitch is not none, town => ends[index_of(found.bands, town)])

  // 3. If that uncovers any line, the rows may begin elsewhere.
  still_hidden = loose.lines_to_hide(lines)
  if still_hidden != hidden {
    found = find_without(lines, still_hidden, given_pitch, expected)
  }

  // 4. Each line that's still hidden goes with the row above it.
  bands = beginning_at(lines, Set.of(found.bands.map(band => band.top)))
  (Rows { ..found, bands }, loose.judge(bands))
}

fn find_without(
  lines: [SplitLine],
  hidden: Set<Int>,
  given_pitch: Int?,
  expected: Expectations,
) -> Rows {
  var shown = copy lines
  for at in hidden { shown[at].pieces.fill(none) }
  spacing.likeliest_rows(shown, given_pitch, expected)
}

// Rows that just have the same number of blank lines between them can seem to have a pitch.
fn is_spaced_by_gaps(lines: [SplitLine], found: Rows) -> Bool {
  pitch = found.pitch else return true
  bands = found.bands.filter(band => has_town_line(lines, band))
  var on_pitch = 0, gaps = Map<Int, Int>()
  for at in 1..bands.size {
    (above, below) = (bands[at - 1], bands[at])
    if above.page != below.page { continue }
    if (below.edge(found.alignment) - above.edge(found.alignment)) % pitch == 0 { on_pitch += 1 }
    gaps.increment(lines[above.end..below.top].count(line => line.is_blank()))
  }

  gaps.any((_, count) => count > on_pitch)
}

// For each row that was found without the notes, returns the line on which the next would begin if
// it began as high as the first does. With no pitch, that leaves room for a blank line and a note.
fn row_ends(lines: [SplitLine], found: Rows) -> List<Int> {
  pitch = found.pitch else return found.bands.map(band => band.end + 2)
  var ends = List<Int>(), above: Band? = none, reach: Int? = none
  for band in found.bands {
    if not has_town_line(lines, band) {
      ends.push(band.end)
      continue
    }

    if above?.page != band.page { above = none }

    // The notes that are directly above the row begin it, if they're too low for the row before.
    var top = band.top
    while top > (above?.end else 0) and has_text_on(lines[top - 1], band.page) { top -= 1 }

    edge = band.edge(found.alignment)
    usual_reach = reach else (edge - top)
    is_on_grid = found.alignment is :top and above is some(row) and (top - row.top) % pitch == 0
    if not is_on_grid { top = min(top, edge - usual_reach) }
    ends.push(top + pitch)
    above = Band { ..band, top, end: top + pitch }
    reach = usual_reach
  }

  ends
}

fn has_text_on(line: SplitLine, page: Int) -> Bool { line.page == page and not line.is_blank() }

// Returns rows that begin at these lines. Other text goes with the row above it on its page.
pub fn beginning_at(lines: [SplitLine], tops: Set<Int>) -> List<Band> {
  claim cover(result, lines, lines.size)

  var bands = List<Band>(), is_new_row = false
  for at, line in lines {
    if tops.has(at) { is_new_row = true }
    if line.is_blank() { continue }
    if edit bands.last() is some(last) and not is_new_row and last.page == line.page {
      last.end = at + 1
    } else {
      bands.push(Band { top: at, end: at + 1, page: line.page })
    }

    is_new_row = false
  }

  bands
}

pub fn has_town_line(lines: [SplitLine], band: Band) -> Bool {
  lines[band.top..band.end].any(line => line.has_town_line())
}
