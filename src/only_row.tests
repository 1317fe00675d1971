import ./grid { Hints }
import ./samples { read_sheet, verdicts }

const with_empty_field = "Ann Abbott\n\n14 Mill Ln\nApt 4\nSalem OR 97301"

test "a file's only label is one review item, though it has an empty field" {
  readings = read_sheet([with_empty_field], each(Hints {}, Hints { row_pitch: 5 }))
  expect readings.map(reading => reading.address.lines)
    == [["Ann Abbott", "14 Mill Ln", "Apt 4", "Salem OR 97301"]]
  expect readings[0].doubt is not none
}

test "a heading above a whole, named address is an item of its own" {
  hints = each(Hints {}, Hints { row_pitch: 9 })
  expect verdicts(["Permit list\n\nAnn Abbott\n14 Mill Ln\nSalem OR 97301"], hints) == "fragment ok"
}

test "a line that's worded as a heading is its own item, above a label with an empty field" {
  expect verdicts(["Permit list\n", with_empty_field]) == "fragment only_row"
}

test "whichever fields are empty in a file's only row, each label is read once and whole" {
  above_street =
    each("", "\n", "Fox Farms", "Fox Farms\n", "\nFox Farms\n", "c/o Di Orr", "\nc/o Di Orr")
  (street, unit) = (each("14 Mill Ln", "PO Box 9"), each("", "Apt 4"))
  town = each("Salem OR 97301", "Salem")
  lines = ["Ann Abbott", above_street, street, unit, town].join("\n").lines().map(line => "{line}")
  across = each(1, 3)
  footer: List<Text> = each([], ["\n\n\n\n\n\n\n\nPage 1"])
  hints = each(Hints {}, Hints { row_pitch: lines.size }, Hints { row_pitch: lines.size + 2 })
  sheet = lines.map(line => line.pad_end(24).repeat(across)) + footer
  expect read_sheet(sheet, hints).map(reading => reading.address.lines)
    == List.filled(across, lines.filter(line => not line.is_empty()))
      + footer.map(line => ["{line.trim()}"])
}
