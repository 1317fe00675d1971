// Reads each occupied label of a grid, and says which are in doubt.
import ./extra_lines
import ./grid { Grid }
import ./habits { Habits }
import ./headings
import ./label { Doubt, Label }
import ./mailing { Address, Mailing, Place, Reading }
import ./only_row
import ./pieces { SplitLine }
import ./seams
import ./side_fields
import ./stacking

// The address has the label's place, and all of its lines and no others.
pub spec fn is_read_from(address: Address, source: Label) -> Bool {
  source.lines.first() is some(first)
    and address.place.page == first.page
    and address.place.line == first.number
    and address.place.column == source.column + 1
    and address.lines.map(line => line.bytes) == label.spelled(source.lines, source.column)
    and address.corrected_from is none
}

pub spec fn is_uncrossed(label: Label, starts: [Int]) -> Bool {
  every line in label.lines { keeps_to_itself(line, label.column, starts) }
}

// There's a reading for each label in turn, and it's in doubt if any text crosses the label's
// edges.
pub spec fn are_read_from(readings: [Reading], labels: [Label], starts: [Int]) -> Bool {
  readings.size == labels.size and every at, reading in readings {
    is_read_from(reading.address, labels[at])
      and (reading.doubt is not none or is_uncrossed(labels[at], starts))
  }
}

// `suspect_lines` has an entry for each of the grid's lines.
type Risks { suspect_lines: List<Bool>, has_short_labels_at_bottom: Bool }

pub fn read_labels(grid: Grid) -> List<Reading> {
  claim are_read_from(result, grid.occupied_labels(), grid.column_starts)

  labels = grid.occupied_labels()
  usual = habits.observe(grid, labels)
  owners = side_fields.find_owners(grid, labels)
  risks = Risks {
    suspect_lines: headings.suspect_lines(grid, usual),
    has_short_labels_at_bottom: stacking.has_short_labels_at_bottom(grid),
  }

  labels.map(label => Reading {
    address: address_on(label),
    doubt: doubt_about(grid, usual, owners, label) else precaution(grid, risks, label),
  })
}

// The column's text on this line lies between its edges, and no text from its left reaches it.
spec fn keeps_to_itself(line: SplitLine, column: Int, starts: [Int]) -> Bool {
  every at, entry in line.pieces {
    if entry is some(piece) and starts.get(column) is some(left_edge) {
      if at < column {
        piece.end <= left_edge
      } else if at == column {
        piece.start >= left_edge
          and (if starts.get(column + 1) is some(right_edge) { piece.end <= right_edge })
      } else {
        true
      }
    }
  }
}

// The first doubt is the one that the review item gives, so their order matters.
fn doubt_about(grid: Grid, usual: Habits, owners: side_fields.Owners, label: Label) -> Doubt? {
  claim if result is none { is_uncrossed(label, grid.column_starts) }

  seams.doubt(grid, usual, label)
    else side_fields.doubt(grid, owners, label)
    else grid.notes.doubt(label, grid.expected)
    else only_row.doubt(grid.is_pieced_together, label)
    else stacking.doubt(grid, usual, label)
    else extra_lines.doubt(grid, usual, label)
    else headings.doubt_by_look(usual, label)
    else label.flaw(grid.expected)
}

// Where the file can't show whose a line is, even a label that looks sound is set aside.
fn precaution(grid: Grid, risks: Risks, label: Label) -> Doubt? {
  if headings.doubt_by_place(risks.suspect_lines, label) is some(doubt) { return doubt }

  // Any note below the upper label's town would be read as the lower one's first line.
  is_touching = risks.has_short_labels_at_bottom and not stacking.touching(grid, label).is_empty()
  if is_touching { :touching } else { none }
}

fn address_on(label: Label) -> Address {
  claim is_read_from(result, label)

  first = label.lines[0]
  place = Place { page: first.page, line: first.number, column: label.column + 1 }
  Address { place, lines: label.texts() }
}

// The mailing has each reading's address once, and has it as a record just if it isn't in doubt.
pub spec fn sorts_out(found: Mailing, readings: [Reading]) -> Bool {
  is_permutation(
    found.records,
    readings.filter(each => each.doubt is none).map(each => each.address),
  )
    and is_permutation(
      found.review.map(item => item.address),
      readings.filter(each => each.doubt is not none).map(each => each.address),
    )
}

pub proof fn order_is_ignored(found: Mailing, arranged: [Reading], readings: [Reading]) {
  require is_permutation(arranged, readings), sorts_out(found, arranged)
  claim sorts_out(found, readings)

  // The records and the review items each go through the same two steps.
  permutation_filter(arranged, readings, each => each.doubt is none)
  permutation_filter(arranged, readings, each => each.doubt is not none)

  // This is the records' second step.
  permutation_map(
    arranged.filter(each => each.doubt is none),
    readings.filter(each => each.doubt is none),
    each => each.address,
  )

  // This is the review items' second step.
  permutation_map(
    arranged.filter(each => each.doubt is not none),
    readings.filter(each => each.doubt is not none),
    each => each.address,
  )
}
