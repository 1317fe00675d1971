// Tells whose a loose note is: a number, a country or an instruction that a blank line parts from
// the town above. `rows.find` gets the `LooseNotes` from their wording, and once it has the rows,
// they're judged to give the `Notes`.
import ./label { Doubt, Expectations, Label }
import ./pages { Page }
import ./pieces { SplitLine }
import ./rows { Band }
import ./strips { Strip }
import ./wording

// One column of one of the file's lines.
type Cell { line: Int, column: Int }

fn cell_of(label: Label, slot: Int) -> Cell {
  Cell { line: label.top + slot, column: label.column }
}

// `cells` has the notes that are set apart below a town, and within its row. Unless the file shows
// that one ends that label, `disputed` has it too, with the town and any text that it touches.
pub type Notes { cells: Set<Cell> = Set(), disputed: Set<Cell> = Set() }

pub fn Notes.new() -> Notes { Notes {} }

// A flaw in the label itself is the better reason, since `loose_note` is only a precaution.
pub fn Notes.doubt(self, label: Label, expected: Expectations) -> Doubt? {
  is_disputed = label.filled_slots().any(slot => @disputed.has(cell_of(label, slot)))
  if is_disputed { label.flaw(expected) else :loose_note } else { none }
}

// Returns true if this slot has a loose note that the file shows to be the label's own.
pub fn Notes.is_settled(self, label: Label, slot: Int) -> Bool {
  cell = cell_of(label, slot)
  @cells.has(cell) and not @disputed.has(cell)
}

// Returns true if a loose note is on the last line of the label's row.
pub fn Notes.ends_row(self, label: Label) -> Bool {
  @cells.has(cell_of(label, label.lines.size - 1))
}

// Returns the part of the label that's above any of these notes.
pub fn Notes.above(self, label: Label) -> Label {
  end = label.filled_slots().first_where(slot => @cells.has(cell_of(label, slot)))
  Label { ..label, lines: label.lines[..end else label.lines.size] }
}

// Only blank lines and other notes come between a note and `town`, which is a line of its column.
// It's apart if any of them is blank.
type Note { cell: Cell, kind: Text, town: Int, is_apart: Bool, touches_below: Bool }

// The notes that may end the label above them. `openers` have no town above them on their page, and
// are only hidden along with the others at first. `closing_kinds` is empty unless most labels have
// a loose note, and then has the kinds that the file is seen to end with.
pub type LooseNotes {
  notes: List<Note>,
  openers: List<Cell>,
  closing_kinds: Set<Text>,
  town_count: Int,
}

// Returns none if no note is set apart below a town.
pub fn find_loose(lines: [SplitLine]) -> LooseNotes? {
  text_pages = pages.with_text(lines)
  var survey = look_over(lines, text_pages)
  survey.drop_usual_first_lines(lines)
  survey.drop_footers(lines, text_pages)
  notes = survey.notes.filter(note => note.is_apart)
  if notes.is_empty() { return none }

  closing_kinds = if survey.are_most(notes.size) {
    survey.closing_kinds(lines)
  } else {
    Set<Text>()
  }

  LooseNotes { notes, openers: survey.openers, closing_kinds, town_count: survey.town_count }
}

// Returns true if the file shows that its labels end with notes, and don't begin with them.
fn LooseNotes.are_closing(self) -> Bool { not @closing_kinds.is_empty() }

// Returns the lines that have just these notes, and would begin a block of text. If labels close
// with a note, it needn't begin one, and a label beside them may close with any words.
pub fn LooseNotes.lines_to_hide(self, lines: [SplitLine]) -> Set<Int> {
  cells = Set.of(@openers + @notes.map(note => note.cell))
  var hidden = Set<Int>()
  for line in Set.of(cells.map(cell => cell.line)).keys().sorted() {
    begins_block = line == 0 or lines[line - 1].is_blank() or hidden.has(line - 1)
    if not begins_block and not @are_closing() { continue }
    others = List
      .filled_by(lines[line].pieces.size, column => Cell { line, column })
      .filter(cell => lines[line].pieces[cell.column] is not none and not cells.has(cell))
    if others.all(cell => @are_closing() and follows_town(lines, cell)) { hidden.add(line) }
  }

  hidden
}

fn follows_town(lines: [SplitLine], cell: Cell) -> Bool {
  above = lines[..cell.line].last_where(line => line.pieces[cell.column] is not none)
  above?.pieces[cell.column]?.is_town_line == true
}

// Keeps the notes that are within their town's row, or are of a kind that closes labels. `row_end`
// is given a town's line. With no pitch that's only a guess, so the note also has to touch nothing.
pub fn LooseNotes.keep_within_rows(edit self, has_pitch: Bool, row_end: fn(Int) -> Int) {
  @openers.clear()
  @notes = @notes.filter(note => {
    is_in_row = note.cell.line < row_end(note.town) and (has_pitch or not note.touches_below)
    is_in_row or @closing_kinds.has(note.kind)
  })
}

// A note is settled if it came to be in its town's row, and either labels close with notes, or most
// have one and it touches nothing.
pub fn LooseNotes.judge(self, bands: [Band]) -> Notes {
  most_have_one = label.are_most(@notes.size, @town_count)
  var judged = Notes()
  for note in @notes {
    judged.cells.add(note.cell)
    is_usual = @are_closing() or (most_have_one and not note.touches_below)
    if is_usual and rows.index_of(bands, note.cell.line) == rows.index_of(bands, note.town) {
      continue
    }

    judged.disputed.extend([Cell { ..note.cell, line: note.town }, note.cell])
    if note.touches_below {
      judged.disputed.add(Cell { ..note.cell, line: note.cell.line + 1 })
    }
  }

  judged
}

// All that's worded as a note. Each strip is one column of one page, and `openers` are the notes
// above their strip's first town.
type Survey {
  notes: List<Note> = [],
  openers: List<Cell> = [],
  town_count: Int = 0,
  strip_count: Int = 0,
}

fn look_over(lines: [SplitLine], text_pages: [Page]) -> Survey {
  var survey = Survey {}
  for page in text_pages {
    for strip in strips.across(lines[page.first..page.last + 1]) {
      survey.add_strip(strip, page.first)
    }
  }

  survey
}

// `top` is where the strip begins among the file's lines.
fn Survey.add_strip(edit self, strip: Strip, top: Int) {
  filled = strip.filled_lines()
  var town_index: Int? = none, is_below_town = false
  for index, slot in filled {
    piece = strip.piece(slot) else panic("the slot is filled")
    cell = Cell { line: top + slot, column: strip.column }
    if piece.is_town_line {
      if town_index is none { @strip_count += 1 }
      @town_count += 1
      town_index = index
      is_below_town = true
    } else if town_index is some(at) {
      is_below_town = is_below_town and wording.is_note(piece.text)
      if not is_below_town { continue }
      @notes.push(Note {
        cell,
        kind: wording.kind_of_note(piece.text),
        town: top + filled[at],
        is_apart: slot - filled[at] > index - at,
        touches_below: filled.get(index + 1) == slot + 1,
      })
    } else if wording.is_note(piece.text) {
      // A heading may be directly above it, but so is a name above its c/o.
      could_follow_heading = index == 1 and not wording.opens_a_line(piece.text)
      if filled.get(index - 1) != slot - 1 or could_follow_heading { @openers.push(cell) }
    }
  }
}

fn text_in(lines: [SplitLine], cell: Cell) -> Text {
  lines[cell.line].pieces[cell.column]?.text else panic("the cell has text")
}

// The labels haven't been found yet, but each has a town.
fn Survey.are_most(self, count: Int) -> Bool { label.are_most(count, @town_count) }

// Returns the kinds of note that end the file, and some other label too.
fn Survey.closing_kinds(self, lines: [SplitLine]) -> Set<Text> {
  last_town = lines.find_last_where(line => line.has_town_line()) else return Set()
  counts = count_kinds(@notes)
  Set.of(
    @notes
      .filter(note => note.cell.line > last_town and counts[note.kind] > 1)
      .map(note => note.kind)
  )
}

fn count_kinds(notes: [Note]) -> Map<Text, Int> {
  var counts = Map<Text, Int>()
  for note in notes { counts.increment(note.kind) }
  counts
}

// If the file begins with notes and most labels have one like them, those are above names.
fn Survey.drop_usual_first_lines(edit self, lines: [SplitLine]) {
  if @openers.size * 2 <= @strip_count { return }
  opening = Set.of(@openers.map(cell => wording.kind_of_note(text_in(lines, cell))))
  others = @notes.filter(note => not opening.has(note.kind))
  if not @are_most(@openers.size + @notes.size - others.size) { return }
  @notes = others
  @openers.clear()
}

// A number that reads as a page's first or last line does is a heading or a footer, unless labels
// are seen to have numbers of its kind.
fn Survey.drop_footers(edit self, lines: [SplitLine], text_pages: [Page]) {
  if @notes.is_empty() { return }
  edges = Set.of(pages.edges(text_pages).map(line => as_heading(lines[line])))
  var like_edges = Set.of(@notes.map(note => note.cell.line))
  like_edges.retain(line => edges.has(as_heading(lines[line])))
  seen = Set.of(
    @notes
      .filter(note => not like_edges.has(note.cell.line) or not is_number(lines, note))
      .map(note => note.kind)
  )

  counts = count_kinds(@notes)
  @notes = @notes.filter(note => {
    seen.has(note.kind) or (@are_most(counts[note.kind]) and counts[note.kind] > text_pages.size)
  })
}

fn is_number(lines: [SplitLine], note: Note) -> Bool {
  text = text_in(lines, note.cell)
  wording.has_digit(text) and not wording.opens_a_line(text)
}

fn as_heading(line: SplitLine) -> Text { wording.without_page_count(line.text()) }
