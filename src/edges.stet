// Text that lines up needn't be at its labels' edge. It may be a field at one side of them, or the
// lines below one that hangs to the left.
import ./pieces { Piece }
import ./wording

// Two likely starts that are closer than this are one column, whose text is out of line in places.
pub const narrowest_column = 8

// Fields that end together don't begin together, but are taken to begin within this of each other.
pub const field_slack = 3

// This is only for guessing how many labels there are, if their streets aren't known.
const lines_per_label = 4

// A phrase that begins left of its column, and is beside or directly above a line that doesn't.
// It's open if there's no label to its left.
type Overhang {
  text: Text,
  distance: Int,
  column: Int,
  is_open: Bool,
  is_apart: Bool,
  is_beside: Bool,
  is_above_street: Bool,
}

// Returns true if what begins here is beside addresses, and mostly couldn't be addresses itself.
// Here and below, `lines` has each line's phrases.
pub fn has_only_fields(lines: [List<Piece>], start: Int) -> Bool {
  var runs = 0, addresses = 0, pairs = 0, is_beside_address = false, end = 0
  for run in lines.chunks_by(line => phrase_at(line, start) is none) {
    end += run.size
    phrases = run.filter_map(line => phrase_at(line, start))
    if phrases.is_empty() { continue }
    if phrases.any(phrase => phrase.is_town_line or wording.begins_a_street(phrase.text)) {
      return false
    }

    runs += 1
    is_pair = phrases.size == 2 and not phrases.any(phrase => wording.could_be_street(phrase.text))
    if could_be_address(phrases) {
      if is_pair { pairs += 1 } else { addresses += 1 }
    }

    if not is_beside_address {
      nearby = lines[end - run.size..].first_items(run.size + 1)
      is_beside_address = nearby.any(line => line.any(is_street_or_town))
    }
  }

  // A label or two may have just two lines and no street, but not a whole column of them.
  if pairs <= 2 { addresses += pairs }
  is_beside_address and addresses * 4 < runs
}

// Returns each position at which one phrase begins directly below another.
pub fn stacked_starts(lines: [List<Piece>]) -> List<Int> {
  var starts = Set<Int>()
  for at in 1..lines.size {
    for phrase in lines[at] {
      if phrase_at(lines[at - 1], phrase.start) is not none { starts.add(phrase.start) }
    }
  }

  starts.keys()
}

// A number with a few words below it, as "P-100" may have "Lake side", is too little for one.
fn could_be_address(phrases: [read Piece]) -> Bool {
  is_numbered = wording.is_note(phrases[0].text) and wording.has_digit(phrases[0].text)
  if phrases.size <= 2 and is_numbered { return false }
  if phrases.size > 2 and not is_numbered { return true }
  phrases.any(phrase => wording.could_be_name(phrase.text) or wording.could_be_street(phrase.text))
}

// Moves each start to where its streets and towns begin, as it may have been found at its names.
pub fn body_starts(lines: [List<Piece>], starts: [Int]) -> List<Int> {
  var counts = Map<Int, Int>()
  for line in lines {
    for phrase in line {
      if is_street_or_town(phrase) { counts.increment(phrase.start) }
    }
  }

  starts.map(start => {
    nearby = List.filled_by(narrowest_column, offset => start + offset)
    nearby.min_by(at => (-(counts.get(at) else 0), at)) else start
  })
}

fn is_street_or_town(phrase: Piece) -> Bool {
  phrase.is_town_line or wording.could_be_street(phrase.text)
}

// Returns how far left of their streets and towns the labels begin. Text that's between two labels
// could be either's, so some of it has to be seen with no label to its left.
pub fn hang(lines: [List<Piece>], bodies: [Int]) -> Int {
  all = overhangs(lines, bodies)
  if not all.any(each => each.is_open) { return 0 }

  label_count = estimate_labels(lines, Set.of(bodies))
  distances = all
    .group_by(each => each.distance)
    .filter_map((distance, found) => if is_usual(found, label_count) { distance } else { none })
  usual = distances.max() else return 0
  longer = all.filter(each => each.is_apart and each.is_beside and each.distance > usual)
  longer.map(each => each.distance).filter(distance => distance < usual + field_slack).max()
    else usual
}

fn estimate_labels(lines: [List<Piece>], bodies: Set<Int>) -> Int {
  line_count = lines.sum(line => line.count(phrase => bodies.has(phrase.start)))
  streets = lines.sum(line => {
    line.count(phrase => bodies.has(phrase.start) and wording.could_be_street(phrase.text))
  })

  max(streets, line_count / lines_per_label)
}

fn overhangs(lines: [List<Piece>], bodies: [Int]) -> List<Overhang> {
  var found = List<Overhang>()
  for at, line in lines {
    next: [Piece] = lines.get(at + 1) else []
    for phrase in line {
      column = bodies.partition_point(start => start < phrase.start)
      body = bodies.get(column) else break

      // The first column has to have room for it too.
      distance = body - phrase.start
      if not 0 < distance <= bodies[0] { continue }

      (beside, below) = (phrase_at(line, body), phrase_at(next, body))
      if beside is none and below is none { continue }
      is_numbered = has_number_before(phrase, body)
      found.push(Overhang {
        text: phrase.text,
        distance,
        column,
        is_open: column == 0
          or are_blank(lines[at..].first_items(lines_per_label), bodies[column - 1], phrase.start),
        is_apart: phrase.end < body or is_numbered,
        is_beside: beside is not none or is_numbered,
        is_above_street: below is some(street) and wording.could_be_street(street.text),
      })
    }
  }

  found
}

fn are_blank(lines: [List<Piece>], from: Int, to: Int) -> Bool {
  lines.all(line => {
    next = line.get(line.partition_point(phrase => phrase.end <= from))
    (next?.start else to) >= to
  })
}

// A single space may be all that parts a number from the name, and then they're one phrase.
fn has_number_before(phrase: Piece, body: Int) -> Bool {
  phrase.word_starts().get(1)?.position == body
    and wording.has_digit(phrase.text.cut(' ').0)
    and not wording.begins_a_street(phrase.text)
}

fn phrase_at(line: [Piece], start: Int) -> read Piece? {
  phrase = try line.get(line.partition_point(each => each.start < start))
  if phrase.start == start { phrase } else { none }
}

// A heading may be left of the labels too, and so may one line that was printed askew.
fn is_usual(found: [Overhang], label_count: Int) -> Bool {
  could_be_heading = found.all(each => {
    each.text == found[0].text and not each.is_beside and not each.is_above_street
  })

  fields = found.count(each => each.is_apart and (each.is_beside or each.column > 0))
  found.any(each => each.is_open)
    and (fields > 1 or (found.size * 3 > label_count * 2 and not could_be_heading))
}
