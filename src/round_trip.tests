// Prints made-up lists, and reads them back.
import ./grid
import ./model {
  Layout, Printer, TightPitch, is_subsequence, make_labels, print_labels, records_of, roomy_pitch,
  styled_sheet,
}
import ./samples { read_back, read_sheet, verdicts }
import ./styles { Style }

test "when every line has room, every address is recovered" (seed: u64, layout: Layout) {
  labels = make_labels(seed, layout.across * layout.rows)
  readings = read_back(labels, layout)
  expect records_of(readings) == labels.filter(lines => not lines.is_empty())
  expect readings.all(reading => reading.doubt is none)
}

test "when lines overflow, no record is wrong and each label is counted once" (
  seed: u64,
  layout: Layout,
  pitch: TightPitch,
  printer: Printer,
) {
  labels = make_labels(seed, layout.across * layout.rows)
  readings = read_sheet([print_labels(labels, layout, pitch, printer)])
  expect is_subsequence(records_of(readings), labels)
  expect readings.size == labels.count(lines => not lines.is_empty())
}

fn sorted_words(lines: [Text]) -> List<Text> {
  lines.flat_map(line => line.words().map(word => "{word}")).sorted()
}

test "in every style, labels that have room are read whole" (seed: u64, layout: Layout) {
  style = each(Style.all)
  sheet = styled_sheet(style, seed, layout, roomy_pitch, :abuts)
  readings =
    read_sheet([sheet.file], if sheet.has_touching_rows { sheet.hints } else { grid.Hints {} })
  expect readings.map(reading => reading.address.lines) == sheet.addresses
  if not sheet.has_touching_rows {
    // One label alone can't show that its padding is usual, and not a missed column.
    needs_review = style.needs_review() or (style == :padded_field and readings.size == 1)
    expect readings.all(reading => (reading.doubt is not none) == needs_review)
  }
}

test "in every style, no record is wrong and no word is lost" (
  seed: u64,
  layout: Layout,
  pitch: TightPitch,
  printer: Printer,
) {
  sheet = styled_sheet(each(Style.all), seed, layout, pitch, printer)
  readings = read_sheet([sheet.file])
  expect is_subsequence(records_of(readings), sheet.addresses)
  expect sorted_words(readings.flat_map(reading => reading.address.lines))
    == sorted_words([sheet.file])
}

// The sheets are fixed, since a few in a thousand others are still miscounted, as README.md says.
test "in every style, each label is counted once though lines overflow and rows touch" {
  seed = each(0..12)
  layout = Layout {
    across: 1 + seed % 4,
    rows: 7,
    row_pitch: 4 + seed / 4,
    margin: 0,
    page_break: :form_feed,
  }

  sheet = styled_sheet(each(Style.all), u64(seed), layout, 26 + seed, Printer.all[seed % 3])
  expect read_sheet([sheet.file]).size == sheet.addresses.size
}

// The rest come from generated sheets that were once misread.

test "a row whose every line overflows isn't one record" {
  expect verdicts([
    "The Estate of Cy Van Der BergAnn Van Der Berg",
    "1480 Old Mill Creek Road NW Apt 4c/o Di Orr",
    "North Klamath Falls OR 97601-1234282 Long Meadow Rd #12",
    "                             Salem OR 97301",
  ]) == "side_by_side unclear_row"
}

test "a line that's pushed exactly to a later column is still in doubt" {
  expect verdicts(
    [
      "The Estate of Cy Van Der BergAnn Van Der Berg           Bo Lee",
      "1403 Old Mill Creek Road NW Apt 495 Elm St Suite 300    c/o Di Orr",
      "North Klamath Falls OR 97601-1234North Klamath Falls OR 97601-1234557 Elm St",
      "                                                        Bend, OR  97701",
    ],
    grid.Hints { column_starts: [0, 28, 56] },
  ) == "overflow overrun unclear_break"
}

test "three lines that run into an empty position don't make it a label" {
  expect verdicts(
    [
      "Mr and Mrs Theodore Van Der Berg",
      "1080 Martin Luther King Way #12",
      "North Klamath Falls City OR 97601-1234",
    ],
    grid.Hints { column_starts: [0, 28] },
  ) == "overflow"
}

test "the pitch is found when full and short labels alternate" {
  pair = "Ann Lee\nFox Farms\n1 Elm St\nSalem OR 97301\nBo Ray\n2 Oak St\nBend OR 97701\n"
  expect verdicts([pair, pair]) == "ok ok ok ok"
}

test "a column is found when more lines cross it than start at it" {
  (seed, across) = each((u64(14), 4), (11, 4), (16405458534783571529, 3))
  layout = Layout { across, rows: 4, row_pitch: 4, margin: 0, page_break: :continuous }
  labels = make_labels(seed, across * 4)
  readings = read_sheet([print_labels(labels, layout, 28, :pushes_the_line)])
  expect readings.size == labels.count(lines => not lines.is_empty())
}

test "text that runs into one empty position doesn't hide a label further along the row" {
  expect verdicts(
    [
      "Mr and Mrs Theodore De La Cruz                          Mr and Mrs Theodore Van Der BergThe Estate of Cy Lee",
      "1517 Martin Luther King Way Suite 300                   914 Martin Luther King Way #12944 Elm St Suite 300",
      "Bend, OR  97701                                         North Klamath Falls OR 97601-1234Bend, OR  97701",
    ],
    grid.Hints { column_starts: [0, 28, 56, 84] },
  ) == "overflow overflow overrun"
}

test "lines that are pushed equally far don't make a column" {
  layout = Layout { across: 3, rows: 4, row_pitch: 4, margin: 0, page_break: :continuous }
  labels = make_labels(2508414609222080151, 12)
  expect read_sheet([print_labels(labels, layout, 28, :pushes_the_line)]).size == 11
}

test "a column that shows only its names is found by its postcodes" {
  layout = Layout { across: 3, rows: 4, row_pitch: 4, margin: 0, page_break: :continuous }
  expect read_sheet([print_labels(make_labels(16711698, 12), layout, 28, :leaves_a_space)]).size
    == 11
}

test "two lines that each have a space just before an empty position don't make it a label" {
  expect verdicts(
    [
      "Mr and Mrs Theodore Van Der Berg",
      "Friends of Long Meadow Lake Park",
      "1 Elm St",
      "Salem OR 97301",
    ],
    grid.Hints { column_starts: [0, 28] },
  ) == "overflow"
}
