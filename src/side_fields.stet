// A side field is text that's set apart at one side of a label, such as a permit number. Fields
// line up from label to label, so they have to be told from a column of labels.
import ./pieces { Piece, phrase_at }
import ./wording

// Fields that end together don't begin together, but are taken to begin within this of each other.
pub const field_slack = 3

// A label or two may have just two lines and no street. More than that are fields with wordy text.
const most_two_line_labels = 2

// Where fields are, from their column's left edge. If there's a `hang`, the first line begins at
// the edge, perhaps with a number, and the streets and towns begin that much further in. Fields at
// the right line up at `offsets`.
pub data Places { hang: Int = 0, offsets: Set<Int> = Set() }

// `mistaken_starts` looked like columns, but have only fields. Here and below, `lines` has each
// line's phrases.
pub fn locate(
  lines: [List<Piece>],
  left_edges: [Int],
  hang: Int,
  mistaken_starts: [Int],
) -> Places {
  // A unit's wording keeps it from being taken for a column, but it lines up as any field does.
  starts = stacked_starts(lines).filter(start => has_only_fields(lines, start))
  offsets = (mistaken_starts + starts).filter_map(
    start => start - try left_edges.last_where(edge => edge <= start)
  )
  Places { hang, offsets: Set.of(offsets.filter(offset => offset > hang)) }
}

// Returns true if what begins here is beside addresses, and mostly couldn't be addresses itself. A
// run is the phrases that begin here on consecutive lines.
pub fn has_only_fields(lines: [List<Piece>], start: Int) -> Bool {
  var runs = 0, addresses = 0, pairs = 0, is_beside_address = false, end = 0
  for run in lines.chunks_by(line => phrase_at(line, start) is none) {
    end += run.size
    phrases = run.filter_map(line => phrase_at(line, start))
    if phrases.is_empty() { continue }
    if phrases.any(phrase => phrase.is_town_line or wording.begins_a_street(phrase.text)) {
      return false
    }

    runs += 1
    is_pair = phrases.size == 2 and not phrases.any(phrase => wording.could_be_street(phrase.text))
    if could_be_address(phrases) {
      if is_pair { pairs += 1 } else { addresses += 1 }
    }

    if not is_beside_address {
      nearby = lines[end - run.size..].first_items(run.size + 1)
      is_beside_address = nearby.any(line => line.any(phrase => phrase.is_street_or_town()))
    }
  }

  if pairs <= most_two_line_labels { addresses += pairs }

  // Taking a column for fields would join households, so one run in four is enough to keep it. That
  // allows for empty fields, which part an address into runs that are mostly too short to look like
  // one, and still lets a few fields read as addresses by chance.
  is_beside_address and addresses * 4 < runs
}

// A number with a few words below it, as "P-100" may have "Lake side", is too little for one.
fn could_be_address(phrases: [read Piece]) -> Bool {
  is_numbered = wording.is_note(phrases[0].text) and wording.has_digit(phrases[0].text)
  if phrases.size <= 2 and is_numbered { return false }
  if phrases.size > 2 and not is_numbered { return true }
  phrases.any(phrase => wording.could_be_name(phrase.text) or wording.could_be_street(phrase.text))
}

// Returns each position at which one phrase begins directly below another.
fn stacked_starts(lines: [List<Piece>]) -> List<Int> {
  var starts = Set<Int>()
  for at in 1..lines.size {
    for phrase in lines[at] {
      if phrase_at(lines[at - 1], phrase.start) is not none { starts.add(phrase.start) }
    }
  }

  starts.keys()
}
