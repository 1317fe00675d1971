// Addresses as CSV, with a column for each line.
import csv
import unicode
import ./mailing { Address, Place, ReviewItem }

pub fn write(addresses: [Address]) -> Text { write_table(addresses, none) }

pub fn write_review(items: [ReviewItem]) -> Text {
  write_table(items.map(item => item.address), items.map(item => item.reason))
}

fn write_table(addresses: [Address], reasons: List<Text>?) -> Text {
  line_count = addresses.map(address => address.lines.size).max() else 1
  var header: List<Text> = ["page", "file_line", "column"]
  if reasons is not none { header += ["reason", "original", "action"] }
  for number in 1..=line_count { header.push("line_{number}") }

  // The file is likely to be opened in a spreadsheet, where a line mustn't run as a formula.
  var writer = csv.Writer.for_people(',', line_ending: :lf)
  writer.write_row(header)
  for at, address in addresses {
    place = address.place
    var row: List<Text> = ["{place.page}", "{place.line}", "{place.column}"]
    if reasons is some(all) { row += [all[at], address.original(), ""] }
    row += address.lines
    row.grow_to(header.size, "")
    writer.write_row(row)
  }

  writer.take_text()
}

pub data Invalid { message: Text }

// What a person has said to do with a row of a review file.
pub type Action = keep | drop | undecided

// Reads what `write` wrote, after a person has corrected it. Only the columns line_1, line_2 and so
// on are printed, and an address's place is its line of the CSV.
pub fn read(file: [u8]) -> List<Address> {
  var reader = Reader(file), addresses = List<Address>()
  while reader.next() is some(lines) {
    if not lines.is_empty() and reader.action() != :drop {
      addresses.push(Address { place: Place { page: 1, line: reader.line(), column: 1 }, lines })
    }
  }

  addresses
}

// Goes through the rows of a file that a person may have edited. `names` are its columns' names,
// trimmed and in lower case, and `line_columns` are those of an address's lines, as they're
// spelled.
pub type Reader { rows: csv.Reader, pub readonly names: List<Text>, line_columns: List<Text> }

pub fn Reader.new(file: [u8]) -> Reader {
  text = file.utf8() else fail Invalid { message: "the records aren't UTF-8" }
  rows = csv.named_reader(text, ',') catch e { fail Invalid { message: "{e}" } }
  numbered = rows.names.filter_map(name => (try line_number(name), name)).sorted()
  if numbered.is_empty() {
    fail Invalid { message: "the records have no column line_1" }
  }

  names = rows.names.map(name => plain_name(name))
  Reader { names, line_columns: numbered.map(((_, name)) => name), rows }
}

// Moves to the next row and returns its address's lines, or returns none at the end of the file.
pub fn Reader.next(edit self) -> List<Text>? {
  has_row = @rows.next() catch e { fail Invalid { message: "{e}" } }
  if not has_row { return none }
  for at, name in @names {
    if is_misnamed_line(name) and not unicode.trim(@rows.row[at]).is_empty() {
      fail Invalid {
        message: "the record on line {@line()} has text in column {at + 1}. Give that column "
          + "a name like line_4 if it's part of the address, or like note if it isn't",
      }
    }
  }

  cells = @line_columns.map(name => cell_text(@rows.get(name) else panic("it's a column")))
  lines = cells.filter(line => not line.is_empty())
  if lines.any(line => line.chars.any(char => char.is_unsafe_to_print())) {
    fail Invalid {
      message: "the record on line {@line()} has a line break or a control code in a cell",
    }
  }

  lines
}

// Returns the line of the file on which the row begins.
pub fn Reader.line(self) -> Int { @rows.line }

pub fn Reader.is_blank(self) -> Bool { @rows.row.all(cell => unicode.trim(cell).is_empty()) }

// Returns an empty text if there's no such column.
pub fn Reader.cell(self, name: Str) -> Text {
  at = @names.find_where(each => each == name) else return ""
  cell_text(@rows.row[at])
}

// Returns none if the row's action is some other word.
pub fn Reader.action(self) -> Action? {
  match @cell("action").lower_ascii() {
    "keep" => :keep
    "drop" => :drop
    "" => :undecided
    else => none
  }
}

// Returns true if the file has anything but spaces under a column named action. It's less strict
// than Reader, since a file that needs mending before it can be used is still someone's work.
pub fn is_marked_up(file: [u8]) -> Bool {
  text = file.utf8_lossy()
  var rows = csv.reader(text, ',')
  has_header = rows.next() catch _ { false }
  if not has_header { return false }
  is_action = rows.row.map(name => plain_name(name) == "action")
  if not is_action.has(true) { return false }

  // Nothing can be told of what follows a row that isn't CSV.
  while (rows.next() catch _ { false }) {
    for at, cell in rows.row {
      if is_action.get(at) == true and not unicode.trim(cell).is_empty() { return true }
    }
  }

  false
}

fn plain_name(column_name: Str) -> Text { column_name.trim().lower_ascii() }

fn cell_text(cell: Str) -> Text { unicode.trim(csv.unescape_formula(cell)) }

fn line_number(column_name: Str) -> Int? {
  (try plain_name(column_name).strip_prefix("line_")).to_int()
}

// Someone who adds a line to an address may leave its column unnamed, or spell the name their way.
fn is_misnamed_line(column_name: Str) -> Bool {
  name = plain_name(column_name)
  line_number(name) is none and (name.is_empty() or name.starts_with("line"))
}
