// What's usual in one print file. The same spacing can be ordinary in one file and a sign of an
// overflow in another.
import ./grid { Grid }
import ./label { Label }
import ./side_fields
import ./strips { Strip }
import ./wording

pub data Habits {
  // Whether any word runs into the next column.
  has_overflows: Bool = false,
  // Whether any ZIP+4 code has a space in place of its hyphen.
  has_spaced_extensions: Bool = false,
  // Where the longest line ends, which may be the edge of the paper.
  right_edge: Int = 0,
  // The slots on which labels end, but for notes. There's only one if each field has its own line.
  last_slots: Set<Int> = Set(),
  // The indents of text that has nothing to its left, and so can't have been pushed.
  indents: Set<Int> = Set(),
  // The slots that some label leaves blank above more of its text.
  optional_slots: Set<Int> = Set(),
  // The lines that are seen with plenty of room to their left.
  whole_lines: Set<Text> = Set(),
  // The lines that are seen between a town line and a blank one, such as "Do Not Forward".
  closing_lines: Set<Text> = Set(),
  // Whether most labels have one line with a field set apart, such as a permit number.
  has_padded_field: Bool,
  // Whether most labels have a blank line inside.
  has_empty_fields: Bool,
  // Whether most labels begin with a number or an instruction.
  has_note_on_top: Bool,
  // Whether most labels go on below their town, if only with a country.
  has_line_below_town: Bool,
  // The commonest `Label.tail`.
  tail: Int?,
}

// `labels` are the grid's occupied ones.
pub fn observe(grid: Grid, labels: [Label]) -> Habits {
  var habits = Habits {
    has_padded_field: is_true_of_most(
      labels,
      label => side_fields.two_part_lines(grid, label) == 1,
    ),
    has_empty_fields: is_true_of_most(labels, label => label.has_blank_line_inside()),
    has_note_on_top: is_true_of_most(labels, label => wording.could_be_note(label.texts()[0])),
    has_line_below_town: is_true_of_most(labels, label => label.has_line_below_town()),
    tail: label.commonest_tail(labels),
  }

  for label in labels {
    filled = label.filled_slots()
    if grid.notes.above(label).filled_slots() is [_, .., last] { habits.last_slots.add(last) }
    for slot in 0..=filled[filled.size - 1] {
      piece = label.piece(slot) else {
        habits.optional_slots.add(slot)
        continue
      }

      habits.right_edge = max(habits.right_edge, piece.end)
      if grid.overflows(label.column, piece) { habits.has_overflows = true }
      if piece.is_town_line and wording.has_spaced_extension(piece.text) {
        habits.has_spaced_extensions = true
      }

      before = label.lines[slot].piece_before(label.column)
      if before is none { habits.indents.add(grid.indent(label.column, piece)) }
      if not (before is some(left) and left.is_close_to(piece.start)) {
        habits.whole_lines.add(piece.text)
      }
    }
  }

  for strip in strips.across(grid.lines) {
    for town in strip.town_lines() {
      if closing_line(strip, town) is some(line) { habits.closing_lines.add(line) }
    }
  }

  habits
}

fn is_true_of_most(labels: [Label], test: fn(Label) -> Bool) -> Bool {
  label.are_most(labels.count(test), labels.size)
}

// A name may have a blank line below it too, but then its street comes next.
fn closing_line(strip: Strip, town: Int) -> Text? {
  line = try text_at(strip, town + 1)
  if text_at(strip, town + 2) is not none { return none }
  if text_at(strip, town + 3) is some(next) and wording.opens_a_line(next) { none } else { line }
}

fn text_at(strip: Strip, at: Int) -> Text? { (try strip.lines.get(at)).pieces[strip.column]?.text }
