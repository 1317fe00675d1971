// Addresses as CSV, with a column for each line.
import csv
import unicode
import ./mailing { Address, Place, ReviewItem }

pub fn write(addresses: [Address]) -> Text { write_table(addresses, none) }

pub fn write_review(items: [ReviewItem]) -> Text {
  write_table(items.map(item => item.address), items.map(item => item.reason))
}

fn write_table(addresses: [Address], reasons: List<Text>?) -> Text {
  line_count = addresses.map(address => address.lines.size).max() else 1
  var header: List<Text> = ["page", "file_line", "column"]
  if reasons is not none { header += ["reason", "original", "action"] }
  for number in 1..=line_count { header.push("line_{number}") }

  // The file is likely to be opened in a spreadsheet, where a line mustn't run as a formula.
  var writer = csv.Writer.for_people(',', line_ending: :lf)
  writer.write_row(header)
  for at, address in addresses {
    place = address.place
    var row: List<Text> = ["{place.page}", "{place.line}", "{place.column}"]
    if reasons is some(all) { row += [all[at], address.original(), ""] }
    row += address.lines
    row.grow_to(header.size, "")
    writer.write_row(row)
  }

  writer.take_text()
}

pub data Invalid { message: Text }

// Reads what `write` wrote, after a person has corrected it. Only the columns line_1, line_2 and so
// on are printed, and an address's place is its line of the CSV.
pub fn read(file: [u8]) -> List<Address> {
  text = file.utf8() else fail Invalid { message: "the records aren't UTF-8" }
  read_rows(text) catch csv.ParseError(e) { fail Invalid { message: "{e}" } }
}

fn read_rows(text: Str) -> List<Address> {
  var reader = csv.named_reader(text, ','), addresses = List<Address>()
  line_columns = reader.names.filter_map(name => (try line_number(name), name)).sorted()
  if line_columns.is_empty() {
    fail Invalid { message: "the records have no column line_1" }
  }

  while reader.next() {
    for at, name in reader.names {
      if is_misnamed_line(name) and not unicode.trim(reader.row[at]).is_empty() {
        fail Invalid {
          message: "the record on line {reader.line} has text in column {at + 1}. Give that column "
            + "a name like line_4 if it's part of the address, or like note if it isn't",
        }
      }
    }

    cells = line_columns.map(
      ((_, name)) => csv.unescape_formula(reader.get(name) else panic("it's a column"))
    )
    lines = cells.map(cell => "{unicode.trim(cell)}").filter(line => not line.is_empty())
    if lines.any(line => line.chars.any(char => char.is_unsafe_to_print())) {
      fail Invalid {
        message: "the record on line {reader.line} has a line break or a control code in a cell",
      }
    }

    if not lines.is_empty() {
      addresses.push(Address { place: Place { page: 1, line: reader.line, column: 1 }, lines })
    }
  }

  addresses
}

fn line_number(column_name: Str) -> Int? {
  (try column_name.trim().lower_ascii().strip_prefix("line_")).to_int()
}

// Someone who adds a line to an address may leave its column unnamed, or spell the name their way.
fn is_misnamed_line(column_name: Str) -> Bool {
  name = column_name.trim().lower_ascii()
  line_number(name) is none and (name.is_empty() or name.starts_with("line"))
}
