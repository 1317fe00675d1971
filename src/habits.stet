// What's usual in one print file. The same spacing can be ordinary in one file and a sign of an
// overflow in another.
import ./grid { Grid }
import ./label { Label }
import ./pieces { SplitLine }
import ./side_fields { field_slack }
import ./strips { Strip }
import ./wording

pub data Habits {
  // Whether any word runs into the next column.
  has_overflows: Bool = false,
  // Whether any ZIP+4 code has a space in place of its hyphen.
  has_spaced_extensions: Bool = false,
  // Where the longest line ends, which may be the edge of the paper.
  right_edge: Int = 0,
  // The slots on which labels end, but for notes. There's only one if each field has its own line.
  last_slots: Set<Int> = Set(),
  // The indents of text that has nothing to its left, and so can't have been pushed.
  indents: Set<Int> = Set(),
  // The slots that some label leaves blank above more of its text.
  optional_slots: Set<Int> = Set(),
  // The lines that are seen with plenty of room to their left.
  whole_lines: Set<Text> = Set(),
  // The lines that are seen between a town line and a blank one, such as "Do Not Forward".
  closing_lines: Set<Text> = Set(),
  // How far from its column's edge a field begins, in the labels that have none to their right.
  own_fields: Set<Int> = Set(),
  // The same for other fields, if they could as well belong to the label to their right.
  unclear_fields: Set<Int> = Set(),
  // Whether most labels have one line with a field set apart, such as a permit number.
  has_padded_field: Bool,
  // Whether most labels have a blank line inside.
  has_empty_fields: Bool,
  // Whether most labels begin with a number or an instruction.
  has_note_on_top: Bool,
  // Whether most labels go on below their town, if only with a country.
  has_line_below_town: Bool,
  // The commonest `Label.tail`.
  tail: Int?,
}

pub fn observe(grid: Grid) -> Habits {
  labels = grid.occupied_labels()
  var habits = Habits {
    has_padded_field: is_true_of_most(labels, label => grid.two_part_lines(label) == 1),
    has_empty_fields: is_true_of_most(labels, label => label.has_blank_line_inside()),
    has_note_on_top: is_true_of_most(labels, label => wording.could_be_note(label.texts()[0])),
    has_line_below_town: is_true_of_most(labels, label => label.has_line_below_town()),
    tail: label.commonest_tail(labels),
  }

  for label in labels {
    filled = label.filled_slots()
    if grid.notes.above(label).filled_slots() is [_, .., last] { habits.last_slots.add(last) }
    for slot in 0..=filled[filled.size - 1] {
      piece = label.piece(slot) else {
        habits.optional_slots.add(slot)
        continue
      }

      habits.right_edge = max(habits.right_edge, piece.end)
      if grid.overflows(label.column, piece) { habits.has_overflows = true }
      if piece.is_town_line and wording.has_spaced_extension(piece.text) {
        habits.has_spaced_extensions = true
      }

      before = label.lines[slot].piece_before(label.column)
      if before is none { habits.indents.add(grid.indent(label.column, piece)) }
      if not (before is some(left) and left.is_close_to(piece.start)) {
        habits.whole_lines.add(piece.text)
      }
    }
  }

  for strip in strips.across(grid.lines) {
    for town in strip.town_lines() {
      if closing_line(strip, town) is some(line) { habits.closing_lines.add(line) }
    }
  }

  if not grid.are_columns_given { habits.observe_fields(grid, labels) }
  habits
}

fn Habits.observe_fields(edit self, grid: Grid, labels: [Label]) {
  for label in labels {
    left_edge = grid.column_starts[label.column]
    fields = label.lines.flat_map(line => field_starts(grid, line, label.column))
    if label.neighbor(label.column + 1) is none {
      is_heading = label.filled_slots().size == 1
      if not is_heading { @own_fields.extend(fields.map(start => start - left_edge)) }
      continue
    }

    // A field can hang only as far as the first column has room for, but several that line up
    // could be what's left of another label.
    leftmost = grid.column_starts[label.column + 1] - grid.column_starts[0]
    unclear =
      fields.filter(start => start >= leftmost or grid.field_places.offsets.has(start - left_edge))
    @unclear_fields.extend(unclear.map(start => start - left_edge))
  }

  @unclear_fields = Set.of(@unclear_fields.keys().filter(offset => not @has_own_field_near(offset)))
}

fn Habits.has_own_field_near(self, offset: Int) -> Bool {
  List
    .filled_by(2 * field_slack + 1, at => offset - field_slack + at)
    .any(at => @own_fields.has(at))
}

fn field_starts(grid: Grid, line: SplitLine, column: Int) -> List<Int> {
  piece = line.pieces[column] else return []
  body = grid.column_starts[column] + grid.field_places.hang
  is_run_into = line.piece_before(column)?.is_close_to(piece.start) == true
  if piece.start > body + field_slack and not is_run_into { return [piece.start] }
  if not piece.has_two_parts() or grid.overflows(column, piece) { return [] }
  piece.word_starts()
    .filter(word => word.is_set_apart() and word.position > body)
    .map(word => word.position)
}

fn is_true_of_most(labels: [Label], test: fn(Label) -> Bool) -> Bool {
  label.are_most(labels.count(test), labels.size)
}

// A name may have a blank line below it too, but then its street comes next.
fn closing_line(strip: Strip, town: Int) -> Text? {
  line = try text_at(strip, town + 1)
  if text_at(strip, town + 2) is not none { return none }
  if text_at(strip, town + 3) is some(next) and wording.opens_a_line(next) { none } else { line }
}

fn text_at(strip: Strip, at: Int) -> Text? { (try strip.lines.get(at)).pieces[strip.column]?.text }
