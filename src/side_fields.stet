// A side field is text that's set apart at one side of a label, such as a permit number. Fields
// line up from label to label, so while the columns are being found they have to be told from a
// column of labels. That gives their `Places`. Once there's a grid, their `Owners` say whether one
// between two labels could be either's.
import ./grid { Grid }
import ./label { Doubt, Label }
import ./pieces { Piece, SplitLine, phrase_at }
import ./wording

// Fields that end together don't begin together, but are taken to begin within this of each other.
pub const field_slack = 3

// A label or two may have just two lines and no street. More than that are fields with wordy text.
const most_two_line_labels = 2

// Where fields are, from their column's left edge. If there's a `hang`, the first line begins at
// the edge, perhaps with a number, and the streets and towns begin that much further in. Fields at
// the right line up at `offsets`.
pub data Places { hang: Int = 0, offsets: Set<Int> = Set() }

// `mistaken_starts` looked like columns, but have only fields. Here and below, `lines` has each
// line's phrases.
pub fn locate(
  lines: [List<Piece>],
  left_edges: [Int],
  hang: Int,
  mistaken_starts: [Int],
) -> Places {
  // A unit's wording keeps it from being taken for a column, but it lines up as any field does.
  starts = stacked_starts(lines).filter(start => has_only_fields(lines, start))
  offsets = (mistaken_starts + starts).filter_map(
    start => start - try left_edges.last_where(edge => edge <= start)
  )
  Places { hang, offsets: Set.of(offsets.filter(offset => offset > hang)) }
}

// Returns true if what begins here is beside addresses, and mostly couldn't be addresses itself. A
// run is the phrases that begin here on consecutive lines.
pub fn has_only_fields(lines: [List<Piece>], start: Int) -> Bool {
  var runs = 0, addresses = 0, pairs = 0, is_beside_address = false, end = 0
  for run in lines.chunks_by(line => phrase_at(line, start) is none) {
    end += run.size
    phrases = run.filter_map(line => phrase_at(line, start))
    if phrases.is_empty() { continue }
    if phrases.any(phrase => phrase.is_town_line or wording.begins_a_street(phrase.text)) {
      return false
    }

    runs += 1
    is_pair = phrases.size == 2 and not phrases.any(phrase => wording.could_be_street(phrase.text))
    if could_be_address(phrases) {
      if is_pair { pairs += 1 } else { addresses += 1 }
    }

    if not is_beside_address {
      nearby = lines[end - run.size..].first_items(run.size + 1)
      is_beside_address = nearby.any(line => line.any(phrase => phrase.is_street_or_town()))
    }
  }

  if pairs <= most_two_line_labels { addresses += pairs }

  // Taking a column for fields would join households, so one run in four is enough to keep it. That
  // allows for empty fields, which part an address into runs that are mostly too short to look like
  // one, and still lets a few fields read as addresses by chance.
  is_beside_address and addresses * 4 < runs
}

// A number with a few words below it, as "P-100" may have "Lake side", is too little for one.
fn could_be_address(phrases: [read Piece]) -> Bool {
  is_numbered = wording.is_note(phrases[0].text) and wording.has_digit(phrases[0].text)
  if phrases.size <= 2 and is_numbered { return false }
  if phrases.size > 2 and not is_numbered { return true }
  phrases.any(phrase => wording.could_be_name(phrase.text) or wording.could_be_street(phrase.text))
}

// Returns each position at which one phrase begins directly below another.
fn stacked_starts(lines: [List<Piece>]) -> List<Int> {
  var starts = Set<Int>()
  for at in 1..lines.size {
    for phrase in lines[at] {
      if phrase_at(lines[at - 1], phrase.start) is not none { starts.add(phrase.start) }
    }
  }

  starts.keys()
}

// Counts the label's lines that seem to have two parts, other than where its file has fields.
pub fn two_part_lines(grid: Grid, label: Label) -> Int {
  label.slots_where(piece => {
    if not piece.has_two_parts() { return false }
    later = piece.word_starts()[1..]
    not later.any(word => begins_part(grid, label.column, word.position))
      or later.any(
        word => word.is_set_apart() and not begins_part(grid, label.column, word.position)
      )
  }).size
}

// Returns true if the file's labels are seen to have a line's second part begin at this position.
fn begins_part(grid: Grid, column: Int, position: Int) -> Bool {
  Places { hang, offsets } = grid.field_places
  offset = position - grid.column_starts[column]
  (hang > 0 and offset == hang) or offsets.has(offset)
}

// Both have offsets from a column's edge at which fields begin. `own` are seen in labels that have
// none to their right. `unclear` aren't, and could as well belong to the label to their right.
pub type Owners { own: Set<Int> = Set(), unclear: Set<Int> = Set() }

// `labels` are the grid's occupied ones. Columns that are given settle whose every field is.
pub fn find_owners(grid: Grid, labels: [Label]) -> Owners {
  if grid.are_columns_given { return Owners {} }

  var own = Set<Int>(), between = Set<Int>()
  for label in labels {
    left_edge = grid.column_starts[label.column]
    offsets = label.lines
      .flat_map(line => field_starts(grid, line, label.column))
      .map(start => start - left_edge)
    if label.neighbor(label.column + 1) is none {
      is_heading = label.filled_slots().size == 1
      if not is_heading { own.extend(offsets) }
      continue
    }

    // A field can hang only as far as the first column has room for, but several that line up
    // could be what's left of another label.
    leftmost = grid.column_starts[label.column + 1] - grid.column_starts[0] - left_edge
    between.extend(offsets.filter(at => at >= leftmost or grid.field_places.offsets.has(at)))
  }

  between.retain(offset => not has_near(own, offset))
  Owners { own, unclear: between }
}

fn field_starts(grid: Grid, line: SplitLine, column: Int) -> List<Int> {
  piece = line.pieces[column] else return []
  body = grid.column_starts[column] + grid.field_places.hang
  is_run_into = line.piece_before(column)?.is_close_to(piece.start) == true
  if piece.start > body + field_slack and not is_run_into { return [piece.start] }
  if not piece.has_two_parts() or grid.overflows(column, piece) { return [] }
  piece.word_starts()
    .filter(word => word.is_set_apart() and word.position > body)
    .map(word => word.position)
}

fn has_near(offsets: Set<Int>, offset: Int) -> Bool {
  List.filled_by(2 * field_slack + 1, at => offset - field_slack + at).any(at => offsets.has(at))
}

// A field that could be either of two labels' puts both in doubt.
pub fn doubt(grid: Grid, owners: Owners, label: Label) -> Doubt? {
  if owners.unclear.is_empty() and grid.field_places.hang == 0 { return none }
  is_unclear = (label.neighbor(label.column - 1) is some(left)
      and has_unclear_field(grid, owners, left))
    or has_unclear_field(grid, owners, label)
  if is_unclear { :unclear_field } else { none }
}

// Returns true if there's a field that could be this label's or that of the one to its right.
fn has_unclear_field(grid: Grid, owners: Owners, label: Label) -> Bool {
  column = label.column
  if label.neighbor(column + 1) is none { return false }

  left_edge = grid.column_starts[column]
  label.lines.any(line => {
    is_on_left = line.pieces[column] is some(piece)
      and piece.word_starts()
        .any(word => word.gap != 1 and owners.unclear.has(word.position - left_edge))

    // The sheet has such a field at its right as well as at its left.
    is_on_right = line.pieces[column + 1] is some(hanging)
      and grid.indent(column + 1, hanging) < grid.field_places.hang
      and owners.own.has(hanging.start - left_edge)
    is_on_left or is_on_right
  })
}
