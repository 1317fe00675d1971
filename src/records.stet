// Addresses as CSV, with a column for each line.
import csv
import ./mailing { Address, ReviewItem }

pub fn write(addresses: [Address]) -> Text { write_table(addresses, none) }

pub fn write_review(items: [ReviewItem]) -> Text {
  write_table(items.map(item => item.address), items.map(item => item.reason))
}

fn write_table(addresses: [Address], reasons: List<Text>?) -> Text {
  line_count = addresses.map(address => address.lines.size).max() else 1
  var header: List<Text> = ["page", "file_line", "column"]
  if reasons is not none { header.push("reason") }
  for number in 1..=line_count { header.push("line_{number}") }

  // The file is likely to be opened in a spreadsheet, where a line mustn't run as a formula.
  var writer = csv.Writer.for_people(',', line_ending: :lf)
  writer.write_row(header)
  for at, address in addresses {
    place = address.place
    var row: List<Text> = ["{place.page}", "{place.line}", "{place.column}"]
    if reasons is some(all) { row.push(all[at]) }
    row += address.lines
    row.grow_to(header.size, "")
    writer.write_row(row)
  }

  writer.take_text()
}
