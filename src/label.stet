// One position of the grid, and whether its text has the shape of a single address.
import ./pieces { Piece, SplitLine }
import ./printout { Word, spaced }
import ./strips { Strip }
import ./wording

// A label with this many lines could hold two addresses, unless something else marks where they
// end.
const crowded_without_town = 6
const crowded_with_town = 8

// Two doubts share this message. With `heading_by_look`, the label's own text has a page number or
// a line that stands apart. With `heading_by_place`, it may look sound, but has a suspect line from
// the top or the bottom of a page. Only that one is a precaution.
const heading_message = "one of its lines may be a page's heading or footer"

pub table Doubt    | message: Str {
  overflow         | "a line runs into the next column"
  overrun          | "a line of the label to its left runs into it"
  unclear_break    | "it isn't clear where one label's line ends and its neighbor's begins"
  out_of_line      | "a line doesn't begin where its column does"
  unclear_row      | "it isn't clear where one label ends and the one below begins"
  touching         | "it touches a label above or below, and a line could belong to either"
  loose_note       | "a note is set apart from a town, and could belong to another label"
  only_row         | "it has a blank line, and no other row shows that it's one label"
  extra_line       | "its row has an extra line, which could belong to any label in it"
  heading_by_look  | heading_message
  heading_by_place | heading_message
  side_by_side     | "this may be two labels side by side"
  unclear_field    | "a field between it and the label beside it could belong to either"
  fragment         | "one line is too little for an address"
  crowded          | "this may be more than one address"
  second_address   | "it has two addresses, and the first may be a site's"
  below_town       | "what's below its town may belong to another label"
  no_town_line     | "it has no town and postcode, as the others do, so part may be missing"
}

// Returns true if the label would have been a record, but for where it is on the page.
pub fn Doubt.is_precaution(self) -> Bool { self is :heading_by_place | :touching | :loose_note }

// `lines` are those of the label's whole row, and `top` is where they begin among the file's.
pub data Label { lines: [SplitLine], top: Int, column: Int }

// What's known about the whole file before its rows are.
pub data Expectations { has_town_lines: Bool, is_pitch_given: Bool }

// Returns true if there are about enough town lines for every label to have one.
pub fn has_town_lines(lines: [SplitLine]) -> Bool {
  filled = lines.sum(line => line.pieces.count(piece => piece is not none))
  towns = lines.sum(line => line.town_count())
  towns * crowded_with_town > filled
}

// Returns true if `count` labels are most of `total`. One label alone can't show what's usual.
pub fn are_most(count: Int, total: Int) -> Bool { count > 1 and count * 2 > total }

// A slot is one of the label's lines, counted from the top of its row.
pub fn Label.piece(self, slot: Int) -> read Piece? {
  if @lines[slot].pieces[@column] is some(piece) { piece } else { none }
}

pub spec fn Label.words(self) -> [Word] { words_down(@lines, @column) }

pub spec fn words_down(lines: [SplitLine], column: Int) -> [Word] {
  lines.flat_map(line => line.words_at(column))
}

fn Label.strip(self) -> Strip { Strip { lines: @lines, column: @column } }

pub fn Label.filled_slots(self) -> List<Int> { @strip().filled_lines() }

pub fn Label.town_slots(self) -> List<Int> { @strip().town_lines() }

pub fn Label.slots_where(self, test: fn(Piece) -> Bool) -> List<Int> { @strip().lines_where(test) }

pub fn Label.is_occupied(self) -> Bool {
  claim result == (@words().size > 0)

  @lines.any(line => line.pieces[@column] is not none)
}

// Returns the label in another column of its row, if there's such a column and it's occupied.
pub fn Label.neighbor(self, column: Int) -> Label? {
  if not 0 <= column < @lines[0].pieces.size { return none }
  other = Label { ..self, column }
  if other.is_occupied() { other } else { none }
}

// The label's words, line by line and spaced as they were printed, without its blank lines.
pub spec fn spelled(lines: [SplitLine], column: Int) -> [[u8]] {
  last = lines.last() else return []
  words = last.words_at(column)
  above = spelled(lines[..lines.size - 1], column)
  if words.size == 0 { above } else { above + [spaced(words, words[0].start)] }
}

pub fn Label.texts(self) -> List<Text> {
  claim result.map(text => text.bytes) == spelled(@lines, @column)

  @lines.filter_map(line => line.pieces[@column]?.text)
}

// Returns true if a word that's set apart within its line begins just where one of another line
// does.
pub fn Label.has_inner_column(self) -> Bool {
  if @slots_where(piece => piece.has_wide_gap()).is_empty() { return false }
  starts = @lines.flat_map(line => line.pieces[@column]?.word_starts() else [])
  var counts = Map<Int, Int>()
  for start in starts { counts.increment(start.position) }
  starts.any(start => start.is_set_apart() and counts[start.position] > 1)
}

// Returns none for an empty position, and for one that's shaped like a single address.
pub fn Label.flaw(self, expected: Expectations) -> Doubt? {
  filled = @filled_slots()
  towns = @town_slots()
  if filled.is_empty() { return none }
  if filled.size == 1 { return :fragment }
  if towns is [upper, lower] and @could_end_site(upper, lower) { return :second_address }
  if towns.size > 1 or @has_two_streets() { return :crowded }
  if towns.first() == filled[0] { return :below_town }
  if not expected.is_pitch_given {
    if could_be_two_addresses(filled, towns.first()) { return :crowded }
    if towns is [town] and @flaw_below(filled, town) is some(flaw) { return flaw }
  }

  if expected.has_town_lines and towns.is_empty() { :no_town_line } else { none }
}

// Returns true if the label below is just a street and a town, which may be the rest of this one.
pub fn Label.could_end_in(self, below: Label, expected: Expectations) -> Bool {
  if not below.lacks_name() or (@lacks_name() and @flaw(expected) is none) { return false }
  last = @filled_slots().last() else return false
  if @lines[0].page != below.lines[0].page { return false }

  blank_lines = (below.top + below.filled_slots()[0]) - (@top + last) - 1
  blank_lines == 0
    or (blank_lines == 1
      and @flaw(expected) is some(:fragment | :no_town_line | :crowded | :below_town))
}

// Returns true if there's only a street above the town, and perhaps a unit or a c/o.
pub fn Label.lacks_name(self) -> Bool {
  filled = @filled_slots()
  town = filled.find_where(slot => slot > filled[0] and @piece(slot)?.is_town_line == true)
    else return false
  above = filled[..town]
  above is [first, ..]
    and @reads(first, wording.opens_a_line)
    and above.all(slot => @reads(slot, wording.could_follow_street))
    and above.count(slot => @reads(slot, wording.could_be_street)) <= 1
}

// Counts the lines from the label's first to its last, including the blank ones.
pub fn Label.height(self) -> Int {
  filled = @filled_slots()
  if filled.is_empty() { 0 } else { filled[filled.size - 1] - filled[0] + 1 }
}

// Returns true if its first line is below the top of its row.
pub fn Label.begins_late(self) -> Bool { @is_occupied() and @piece(0) is none }

pub fn Label.has_blank_line_inside(self) -> Bool {
  filled = @filled_slots()
  filled is [first, .., last] and last - first >= filled.size
}

// Returns true if a blank line parts the first or the last line from what could be a whole address
// without it.
pub fn Label.has_loose_line(self) -> Bool {
  filled = @filled_slots()
  is_first_loose = filled is [first, second, _, ..]
    and second > first + 1
    and not @reads(second, wording.opens_a_line)
  is_last_loose = filled is [.., before_last, last]
    and last > before_last + 1
    and @piece(before_last)?.is_town_line == true
  is_first_loose or is_last_loose
}

pub fn Label.has_line_below_town(self) -> Bool {
  @town_slots().last() is some(town) and @filled_slots().last() != town
}

// Counts the lines below the town, apart from a country. If there's no town line, it counts those
// below the street, apart from units and other numbers.
pub fn Label.tail(self) -> Int? {
  if @town_slots().last() is some(town) {
    return @slots_where(piece => not wording.is_country(piece.text)).count(slot => slot > town)
  }

  street = try @street_slots().last()
  @slots_where(piece => not wording.could_follow_street(piece.text)).count(slot => slot > street)
}

// The shorter wins a tie.
pub fn commonest_tail(labels: [Label]) -> Int? {
  var counts = Map<Int?, Int>()
  for label in labels { counts.increment(label.tail()) }
  try counts.keys().min_by(tail => (-counts[tail], tail else 0))
}

// A site's address is written on one line, or has a caption, or has a street directly below it.
fn Label.could_end_site(self, upper_town: Int, lower_town: Int) -> Bool {
  if @reads(upper_town, wording.has_street_before_town) {
    return not @reads(lower_town, wording.has_street_before_town)
  }

  if upper_town > 0 and @reads(upper_town - 1, wording.has_site_caption) { return true }

  @reads(upper_town + 1, wording.opens_a_line)
    and not @reads(@filled_slots()[0], wording.opens_a_line)
}

// Returns true if the label has no blank line, and ends with its only street and one town.
pub fn Label.is_just_tall(self) -> Bool {
  @tail() == 1 and not @has_two_streets() and not @has_blank_line_inside()
}

// A town with no postcode can't be recognized, but it comes between its street and the next one.
fn Label.has_two_streets(self) -> Bool {
  [first, .., last] = @street_slots() else return false
  @slots_where(piece => not wording.could_follow_street(piece.text))
    .any(slot => first < slot < last)
}

// A first line that only begins with a number, as "3 Rivers Dental" does, is taken for a name.
fn Label.street_slots(self) -> List<Int> {
  top = @filled_slots().first()
  @slots_where(piece => not piece.is_town_line and wording.could_be_street(piece.text))
    .filter(slot => slot != top or @reads(slot, wording.begins_a_street))
}

fn Label.reads(self, slot: Int, test: fn(Str) -> Bool) -> Bool { @strip().reads(slot, test) }

fn could_be_two_addresses(filled: [Int], town_slot: Int?) -> Bool {
  town = town_slot else return filled.size >= crowded_without_town or lines_below_gap(filled) >= 2

  // A blank line above just the street and the town is an empty field.
  filled.size >= crowded_with_town
    or filled.count(slot => slot > town) > 2
    or lines_below_gap(filled) >= 3
}

fn Label.flaw_below(self, filled: [Int], town: Int) -> Doubt? {
  below = filled.filter(slot => slot > town)
  if below.any(slot => @reads(slot, wording.begins_a_street)) { return :crowded }
  is_odd = below.size > 1 or below.any(slot => not @reads(slot, wording.could_follow_town))
  if is_odd { :below_town } else { none }
}

// Counts the lines below the first blank one that has at least two above it.
fn lines_below_gap(filled: [Int]) -> Int {
  for at in 2..filled.size {
    if filled[at] - filled[at - 1] > 1 { return filled.size - at }
  }

  0
}
