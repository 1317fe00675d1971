// The rows of labels, and how a file's are found.
import ./label { Label }
import ./pieces { SplitLine }

// The lines `top..end` of the file, all on one page.
pub data Band { top: Int, end: Int, page: Int }

// The side of its row on which a short label is printed.
pub type Alignment = top | bottom

// The pitch is the number of lines from the top of one row to the top of the next. It's none if the
// rows don't repeat evenly, and then each block of text is a row. `is_pieced_together` means that
// only its wording made one row of a file's addresses.
pub data Rows {
  pitch: Int?,
  alignment: Alignment = :top,
  bands: List<Band>,
  is_pieced_together: Bool = false,
}

pub fn Band.height(self) -> Int { @end - @top }

// Returns the line on which all of the row's labels have text.
pub fn Band.edge(self, alignment: Alignment) -> Int {
  if alignment is :top { @top } else { @end - 1 }
}

pub fn Band.label(self, lines: [SplitLine], column: Int) -> Label {
  Label { lines: lines[@top..@end], top: @top, column }
}

// Returns a label for every column, whether or not it's occupied.
pub fn Band.labels(self, lines: [SplitLine]) -> List<Label> {
  claim result.size == lines[@top].pieces.size
  claim every at, each in result {
    each.column == at and each.top == @top and identical(each.lines, lines[@top..@end])
  }

  List.filled_by(lines[@top].pieces.size, column => @label(lines, column))
}

// Returns the index of the last band that begins at or above this line.
pub fn index_of(bands: [Band], line: Int) -> Int {
  bands.partition_point(band => band.top <= line) - 1
}

pub spec fn end_of(bands: [Band]) -> Int { bands.last()?.end else 0 }

spec fn are_blank(lines: [SplitLine], from: Int, to: Int) -> Bool {
  0 <= from <= to <= lines.size and every at in from..to { lines[at].is_blank() }
}

spec fn Band.is_on_its_page(self, lines: [SplitLine]) -> Bool {
  0 <= @top < @end <= lines.size
    and every at in @top..@end { lines[at].is_blank() or lines[at].page == @page }
}

// Of the lines above `end`, each that has text is in exactly one band, and no band has text from
// two pages.
pub spec fn cover(bands: [Band], lines: [SplitLine], end: Int) -> Bool {
  (every at, band in bands {
    band.is_on_its_page(lines)
      and are_blank(lines, if at == 0 { 0 } else { bands[at - 1].end }, band.top)
  }) and are_blank(lines, end_of(bands), end)
}

// Returns rows that begin at these lines. Other text goes with the row above it on its page.
pub fn beginning_at(lines: [SplitLine], tops: Set<Int>) -> List<Band> {
  claim cover(result, lines, lines.size)

  var bands = List<Band>(), is_new_row = false
  for at, line in lines {
    if tops.has(at) { is_new_row = true }
    if line.is_blank() { continue }
    if edit bands.last() is some(last) and not is_new_row and last.page == line.page {
      last.end = at + 1
    } else {
      bands.push(Band { top: at, end: at + 1, page: line.page })
    }

    is_new_row = false
  }

  bands
}

pub fn has_town_line(lines: [SplitLine], band: Band) -> Bool {
  lines[band.top..band.end].any(line => line.has_town_line())
}
