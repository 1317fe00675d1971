// What's usual in one print file. The same spacing can be ordinary in one file and a sign of an
// overflow in another.
import ./grid { Grid }
import ./label { Label }
import ./wording

pub data Habits {
  // Whether any word runs into the next column.
  has_overflows: Bool = false,
  // Whether any ZIP+4 code has a space in place of its hyphen.
  has_spaced_extensions: Bool = false,
  // Where the longest line ends, which may be the edge of the paper.
  right_edge: Int = 0,
  // The slots on which labels end, but for notes. There's only one if each field has its own line.
  last_slots: Set<Int> = Set(),
  // The indents of text that has nothing to its left, and so can't have been pushed.
  indents: Set<Int> = Set(),
  // The slots that some label leaves blank above more of its text.
  optional_slots: Set<Int> = Set(),
  // The lines that are seen with plenty of room to their left.
  whole_lines: Set<Text> = Set(),
  // The lines that are seen between a town line and a blank one, such as "Do Not Forward".
  notes: Set<Text> = Set(),
  // Whether most labels have one line with a field set apart, such as a permit number.
  has_padded_field: Bool,
  // Whether most labels have a blank line inside.
  has_empty_fields: Bool,
  // Whether most labels begin with a number or an instruction.
  has_note_on_top: Bool,
  // Whether most labels go on below their town, if only with a country.
  has_line_below_town: Bool,
  // The commonest `Label.tail`.
  tail: Int?,
}

pub fn observe(grid: Grid) -> Habits {
  labels = grid.occupied_labels()
  var habits = Habits {
    has_padded_field: are_most(labels, label => label.two_part_lines() == 1),
    has_empty_fields: are_most(labels, label => label.has_skipped_line()),
    has_note_on_top: are_most(labels, label => wording.could_be_note(label.texts()[0])),
    has_line_below_town: are_most(labels, label => label.has_line_below_town()),
    tail: label.commonest_tail(labels),
  }

  for label in labels {
    filled = label.filled_slots()
    if grid.notes.above(label).filled_slots() is [_, .., last] { habits.last_slots.add(last) }
    for slot in 0..=filled[filled.size - 1] {
      piece = label.piece(slot) else {
        habits.optional_slots.add(slot)
        continue
      }

      habits.right_edge = max(habits.right_edge, piece.end)
      if grid.overflows(label.column, piece) { habits.has_overflows = true }
      if piece.is_town_line and wording.has_spaced_extension(piece.text) {
        habits.has_spaced_extensions = true
      }

      before = label.lines[slot].piece_before(label.column)
      if before is none { habits.indents.add(grid.indent(label.column, piece)) }
      if not (before is some(left) and left.is_close_to(piece.start)) {
        habits.whole_lines.add(piece.text)
      }
    }
  }

  for column in 0..grid.column_starts.size {
    strip = Label { lines: grid.lines, top: 0, column }
    for town in strip.slots_where(piece => piece.is_town_line) {
      if note_below(strip, town) is some(note) { habits.notes.add(note) }
    }
  }

  habits
}

// One label alone can't show what's usual.
fn are_most(labels: [Label], test: fn(Label) -> Bool) -> Bool {
  count = labels.count(test)
  count > 1 and count * 2 > labels.size
}

// A name may have a blank line below it too, but then its street comes next.
fn note_below(strip: Label, town: Int) -> Text? {
  note = try text_at(strip, town + 1)
  if text_at(strip, town + 2) is not none { return none }
  if text_at(strip, town + 3) is some(next) and wording.opens_a_line(next) { none } else { note }
}

fn text_at(strip: Label, at: Int) -> Text? { (try strip.lines.get(at)).pieces[strip.column]?.text }
