// Tells whose a note is, if a blank line parts it from the town above. By spacing alone it would
// begin the next row, or be a row of its own. So the rows are first found without the notes, and
// the file's first row shows how high in its row a label begins.
import ./label { Expectations, Label }
import ./pages { Page }
import ./pieces { SplitLine }
import ./rows { Band, Rows }
import ./spacing
import ./strips { Strip }
import ./wording

// One column of one of the file's lines.
pub data Cell { line: Int, column: Int }

pub fn cell_of(label: Label, slot: Int) -> Cell {
  Cell { line: label.top + slot, column: label.column }
}

// `cells` has the notes that are set apart below a town, and within its row. Unless the file shows
// that one ends that label, `disputed` has it too, with the town and any text that it touches.
pub data Notes { cells: Set<Cell> = Set(), disputed: Set<Cell> = Set() }

pub fn Notes.is_settled(self, cell: Cell) -> Bool { @cells.has(cell) and not @disputed.has(cell) }

// Returns the part of the label that's above any of these notes.
pub fn Notes.above(self, label: Label) -> Label {
  end = label.filled_slots().first_where(slot => @cells.has(cell_of(label, slot)))
  Label { ..label, lines: label.lines[..end else label.lines.size] }
}

// Only blank lines and other notes come between a note and `town`, which is a line of its column.
// It's apart if any of them is blank.
type Note { cell: Cell, kind: Text, town: Int, is_apart: Bool, touches_below: Bool }

// Each strip is one column of one page. `openers` are the notes above their strip's first town.
type Survey {
  notes: List<Note> = [],
  openers: List<Cell> = [],
  town_count: Int = 0,
  strip_count: Int = 0,
}

pub fn find_rows(lines: [SplitLine], given_pitch: Int?, expected: Expectations) -> (Rows, Notes) {
  claim rows.cover(result.0.bands, lines, lines.size)

  text_pages = pages.with_text(lines)
  var survey = look_over(lines, text_pages)
  survey.drop_usual_first_lines(lines)
  survey.drop_footers(lines, text_pages)
  apart = survey.notes.filter(note => note.is_apart)
  if apart.is_empty() {
    return (spacing.likeliest_rows(lines, given_pitch, expected), Notes {})
  }

  endings = if survey.are_most(apart.size) { survey.closing_kinds(lines) } else { Set<Text>() }
  are_usual = not endings.is_empty()
  loose = loose_lines(lines, survey.openers + apart.map(note => note.cell), are_usual)
  bare = spacing.likeliest_rows(without(lines, loose), given_pitch, expected)
  pitch = if given_pitch is none and is_spaced_by_gaps(lines, bare) { none } else { bare.pitch }
  ends = row_ends(lines, Rows { ..bare, pitch })
  own = apart.filter(note => {
    is_in_row = note.cell.line < ends[rows.index_of(bare.bands, note.town)]
    endings.has(note.kind) or (is_in_row and (pitch is not none or not note.touches_below))
  })

  moved = loose_lines(lines, own.map(note => note.cell), are_usual)
  found = if moved == loose {
    bare
  } else {
    spacing.likeliest_rows(without(lines, moved), given_pitch, expected)
  }

  bands = rows.beginning_at(lines, Set.of(found.bands.map(band => band.top)))
  are_common = survey.are_most(own.size)
  notes = judge(bands, own, note => are_usual or (are_common and not note.touches_below))
  (Rows { ..found, bands }, notes)
}

fn look_over(lines: [SplitLine], text_pages: [Page]) -> Survey {
  var survey = Survey {}
  for page in text_pages {
    for strip in strips.across(lines[page.first..page.last + 1]) {
      survey.add_strip(strip, page.first)
    }
  }

  survey
}

// `top` is where the strip begins among the file's lines.
fn Survey.add_strip(edit self, strip: Strip, top: Int) {
  filled = strip.filled_lines()
  var town_index: Int? = none, is_below_town = false
  for index, slot in filled {
    piece = strip.piece(slot) else panic("the slot is filled")
    cell = Cell { line: top + slot, column: strip.column }
    if piece.is_town_line {
      if town_index is none { @strip_count += 1 }
      @town_count += 1
      town_index = index
      is_below_town = true
    } else if town_index is some(at) {
      is_below_town = is_below_town and wording.is_note(piece.text)
      if not is_below_town { continue }
      @notes.push(Note {
        cell,
        kind: wording.kind_of_note(piece.text),
        town: top + filled[at],
        is_apart: slot - filled[at] > index - at,
        touches_below: filled.get(index + 1) == slot + 1,
      })
    } else if wording.is_note(piece.text) {
      // A heading may be directly above it, but so is a name above its c/o.
      could_follow_heading = index == 1 and not wording.opens_a_line(piece.text)
      if filled.get(index - 1) != slot - 1 or could_follow_heading { @openers.push(cell) }
    }
  }
}

fn text_in(lines: [SplitLine], cell: Cell) -> Text {
  lines[cell.line].pieces[cell.column]?.text else panic("the cell has text")
}

// The labels haven't been found yet, but each has a town.
fn Survey.are_most(self, count: Int) -> Bool { label.are_most(count, @town_count) }

// Returns the kinds of note that end the file, and some other label too.
fn Survey.closing_kinds(self, lines: [SplitLine]) -> Set<Text> {
  last_town = lines.find_last_where(line => line.has_town_line()) else return Set()
  counts = count_kinds(@notes)
  Set.of(
    @notes
      .filter(note => note.cell.line > last_town and counts[note.kind] > 1)
      .map(note => note.kind)
  )
}

fn count_kinds(notes: [Note]) -> Map<Text, Int> {
  var counts = Map<Text, Int>()
  for note in notes { counts.increment(note.kind) }
  counts
}

// If the file begins with notes and most labels have one like them, those are above names.
fn Survey.drop_usual_first_lines(edit self, lines: [SplitLine]) {
  if @openers.size * 2 <= @strip_count { return }
  opening = Set.of(@openers.map(cell => wording.kind_of_note(text_in(lines, cell))))
  others = @notes.filter(note => not opening.has(note.kind))
  if not @are_most(@openers.size + @notes.size - others.size) { return }
  @notes = others
  @openers.clear()
}

// A number that reads as a page's first or last line does is a heading or a footer, unless labels
// are seen to have numbers of its kind.
fn Survey.drop_footers(edit self, lines: [SplitLine], text_pages: [Page]) {
  if @notes.is_empty() { return }
  edges = Set.of(pages.edges(text_pages).map(line => as_heading(lines[line])))
  var like_edges = Set.of(@notes.map(note => note.cell.line))
  like_edges.retain(line => edges.has(as_heading(lines[line])))
  seen = Set.of(
    @notes
      .filter(note => not like_edges.has(note.cell.line) or not is_number(lines, note))
      .map(note => note.kind)
  )

  counts = count_kinds(@notes)
  @notes = @notes.filter(note => {
    seen.has(note.kind) or (@are_most(counts[note.kind]) and counts[note.kind] > text_pages.size)
  })
}

fn is_number(lines: [SplitLine], note: Note) -> Bool {
  text = text_in(lines, note.cell)
  wording.has_digit(text) and not wording.opens_a_line(text)
}

fn as_heading(line: SplitLine) -> Text { wording.without_page_count(line.text()) }

fn without(lines: [SplitLine], blanked: Set<Int>) -> List<SplitLine> {
  var rest = copy lines
  for at in blanked { rest[at].pieces.fill(none) }
  rest
}

// Rows that just have the same number of blank lines between them can seem to have a pitch.
fn is_spaced_by_gaps(lines: [SplitLine], bare: Rows) -> Bool {
  pitch = bare.pitch else return true
  bands = bare.bands.filter(band => rows.has_town_line(lines, band))
  var on_pitch = 0, gaps = Map<Int, Int>()
  for at in 1..bands.size {
    (above, below) = (bands[at - 1], bands[at])
    if above.page != below.page { continue }
    if (below.edge(bare.alignment) - above.edge(bare.alignment)) % pitch == 0 { on_pitch += 1 }
    gaps.increment(lines[above.end..below.top].count(line => line.is_blank()))
  }

  gaps.any((_, count) => count > on_pitch)
}

// For each row that was found without the notes, returns the line on which the next would begin if
// it began as high as the first does. With no pitch, that leaves room for a blank line and a note.
fn row_ends(lines: [SplitLine], bare: Rows) -> List<Int> {
  pitch = bare.pitch else return bare.bands.map(band => band.end + 2)
  var ends = List<Int>(), above: Band? = none, reach: Int? = none
  for band in bare.bands {
    if not rows.has_town_line(lines, band) {
      ends.push(band.end)
      continue
    }

    if above?.page != band.page { above = none }

    // The notes that are directly above the row begin it, if they're too low for the row before.
    var top = band.top
    while top > (above?.end else 0) and has_text_on(lines[top - 1], band.page) { top -= 1 }

    edge = band.edge(bare.alignment)
    usual_reach = reach else (edge - top)
    is_on_grid = bare.alignment is :top and above is some(row) and (top - row.top) % pitch == 0
    if not is_on_grid { top = min(top, edge - usual_reach) }
    ends.push(top + pitch)
    above = Band { ..band, top, end: top + pitch }
    reach = usual_reach
  }

  ends
}

fn has_text_on(line: SplitLine, page: Int) -> Bool { line.page == page and not line.is_blank() }

// Returns the lines that have just these notes, and would begin a block of text. If most labels end
// with a note, it needn't begin one, and a label beside them may end with any words.
fn loose_lines(lines: [SplitLine], notes: [Cell], are_usual: Bool) -> Set<Int> {
  cells = Set.of(notes)
  var loose = Set<Int>()
  for line in Set.of(notes.map(note => note.line)).keys().sorted() {
    begins_block = line == 0 or lines[line - 1].is_blank() or loose.has(line - 1)
    if not begins_block and not are_usual { continue }
    others = List
      .filled_by(lines[line].pieces.size, column => Cell { line, column })
      .filter(cell => lines[line].pieces[cell.column] is not none and not cells.has(cell))
    if others.all(cell => are_usual and follows_town(lines, cell)) { loose.add(line) }
  }

  loose
}

fn follows_town(lines: [SplitLine], cell: Cell) -> Bool {
  above = lines[..cell.line].last_where(line => line.pieces[cell.column] is not none)
  above?.pieces[cell.column]?.is_town_line == true
}

fn judge(bands: [Band], notes: [Note], ends_label: fn(Note) -> Bool) -> Notes {
  var found = Notes {}
  for note in notes {
    found.cells.add(note.cell)
    if ends_label(note)
        and rows.index_of(bands, note.cell.line) == rows.index_of(bands, note.town) {
      continue
    }

    found.disputed.extend([Cell { ..note.cell, line: note.town }, note.cell])
    if note.touches_below {
      found.disputed.add(Cell { ..note.cell, line: note.cell.line + 1 })
    }
  }

  found
}
