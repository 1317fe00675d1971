// Finds how far the labels' first lines hang to the left of their others, as a number or a name
// may. Throughout, `lines` has each line's phrases, and `bodies` is where each column's streets
// begin.
import ./pieces { Piece, phrase_at }
import ./side_fields { field_slack }
import ./wording

// This is only for guessing how many labels there are, if their streets aren't known.
const lines_per_label = 4

// A phrase that begins left of its column, and is beside or directly above a line that doesn't.
// It's open if there's no label to its left.
type Overhang {
  text: Text,
  distance: Int,
  column: Int,
  is_open: Bool,
  is_apart: Bool,
  is_beside: Bool,
  is_above_street: Bool,
}

// Returns how far left of their streets and towns the labels begin. Text that's between two labels
// could be either's, so some of it has to be seen with no label to its left.
pub fn find(lines: [List<Piece>], bodies: [Int]) -> Int {
  all = overhangs(lines, bodies)
  if not all.any(each => each.is_open) { return 0 }

  label_count = estimate_labels(lines, Set.of(bodies))
  distances = all
    .group_by(each => each.distance)
    .filter_map((distance, found) => if is_usual(found, label_count) { distance } else { none })
  usual = distances.max() else return 0
  longer = all.filter(each => each.is_apart and each.is_beside and each.distance > usual)
  longer.map(each => each.distance).filter(distance => distance < usual + field_slack).max()
    else usual
}

fn estimate_labels(lines: [List<Piece>], bodies: Set<Int>) -> Int {
  line_count = lines.sum(line => line.count(phrase => bodies.has(phrase.start)))
  streets = lines.sum(line => {
    line.count(phrase => bodies.has(phrase.start) and wording.could_be_street(phrase.text))
  })

  max(streets, line_count / lines_per_label)
}

fn overhangs(lines: [List<Piece>], bodies: [Int]) -> List<Overhang> {
  var found = List<Overhang>()
  for at, line in lines {
    next: [Piece] = lines.get(at + 1) else []
    for phrase in line {
      column = bodies.partition_point(start => start < phrase.start)
      body = bodies.get(column) else break

      // The first column has to have room for it too.
      distance = body - phrase.start
      if not 0 < distance <= bodies[0] { continue }

      (beside, below) = (phrase_at(line, body), phrase_at(next, body))
      if beside is none and below is none { continue }
      is_numbered = has_number_before(phrase, body)
      found.push(Overhang {
        text: phrase.text,
        distance,
        column,
        is_open: column == 0
          or are_blank(lines[at..].first_items(lines_per_label), bodies[column - 1], phrase.start),
        is_apart: phrase.end < body or is_numbered,
        is_beside: beside is not none or is_numbered,
        is_above_street: below is some(street) and wording.could_be_street(street.text),
      })
    }
  }

  found
}

fn are_blank(lines: [List<Piece>], from: Int, to: Int) -> Bool {
  lines.all(line => {
    next = line.get(line.partition_point(phrase => phrase.end <= from))
    (next?.start else to) >= to
  })
}

// A single space may be all that parts a number from the name, and then they're one phrase.
fn has_number_before(phrase: Piece, body: Int) -> Bool {
  phrase.word_starts().get(1)?.position == body
    and wording.has_digit(phrase.text.cut(' ').0)
    and not wording.begins_a_street(phrase.text)
}

// Returns true if these overhangs, which are all at one distance, show how the labels were printed.
fn is_usual(found: [Overhang], label_count: Int) -> Bool {
  // One line may have been printed askew, but not two that each have a field apart from the rest.
  fields = found.count(each => each.is_apart and (each.is_beside or each.column > 0))

  // If names hang, every label's does, while a heading comes only once on a page. Asking for two in
  // three allows for names that were run into, and for `label_count` being an estimate.
  is_on_most = found.size * 3 > label_count * 2

  // A heading can reach that share if its pages have only a label or so.
  could_be_heading = found.all(each => {
    each.text == found[0].text and not each.is_beside and not each.is_above_street
  })

  found.any(each => each.is_open) and (fields > 1 or (is_on_most and not could_be_heading))
}
