// Rows with empty fields are found by how they repeat. A file's only row has to go by its wording.
import ./label { Doubt, Label }
import ./pieces { SplitLine }
import ./rows { Band }
import ./strips { Strip }
import ./wording

// Returns the lines from the row's first name to its last town, if no column has two addresses and
// there are no more than `tallest`.
pub fn find(lines: [SplitLine], tallest: Int) -> Band? {
  has_towns = lines.any(line => line.has_town_line())
  var spans = List<Band>()
  for strip in strips.across(lines) {
    town =
      (if has_towns { strip.town_lines().first() } else { line_below_street(strip) }) else continue
    spans.push(with_line_above(strip, try address_ending_at(strip, town), tallest))
  }

  first = try spans.min_by(span => span.top)
  if spans.any(span => span.top >= first.end or span.page != first.page) { return none }
  row = Band { ..first, end: try spans.map(span => span.end).max() }
  if row.height() <= tallest { row } else { none }
}

// With no other row to compare, only its wording says that a label with a blank line is one label.
pub fn doubt(is_pieced_together: Bool, label: Label) -> Doubt? {
  if is_pieced_together and label.has_blank_line_inside() { :only_row } else { none }
}

fn line_below_street(strip: Strip) -> Int? {
  street = try strip.lines_where(piece => wording.could_be_street(piece.text)).first()
  strip.filled_lines()
    .first_where(at => at > street and not strip.reads(at, wording.could_follow_street))
}

// The address begins with the block of text that has the nearest name above its street.
fn address_ending_at(strip: Strip, town: Int) -> Band? {
  filled = strip.filled_lines()
  is_other_address = filled.any(at => {
    at > town
      and (strip.reads(at, wording.is_town_line) or strip.reads(at, wording.could_be_street))
  })

  if is_other_address { return none }
  above = filled.filter(at => at < town)
  if above.size < 2 { return none }
  var top =
    try above[..above.size - 1].last_where(at => not strip.reads(at, wording.could_follow_street))
  if above.any(at => at < top and strip.reads(at, wording.begins_a_street)) { return none }

  var end = town + 1
  while top > 0 and strip.piece(top - 1) is not none { top -= 1 }
  while end < strip.lines.size and strip.piece(end) is not none { end += 1 }
  page = strip.lines[top].page
  if strip.lines[end - 1].page == page { Band { top, end, page } } else { none }
}

// A line that's apart above a whole address is a heading. But if the address has an empty field,
// that line may be its name, above another empty field and a company.
fn with_line_above(strip: Strip, address: Band, tallest: Int) -> Band {
  if not address.label(strip.lines, strip.column).has_blank_line_inside() { return address }

  top = strip.filled_lines().last_where(at => at < address.top) else return address
  is_name = address.end - top <= tallest
    and strip.lines[top].page == address.page
    and (top == 0 or strip.piece(top - 1) is none)
    and not strip.reads(top, wording.could_be_heading)
  if is_name { Band { ..address, top } } else { address }
}
