import ./grid { Hints }
import ./samples { read_sheet, verdicts }

const with_empty_field = "Ann Abbott\n\n14 Mill Ln\nApt 4\nSalem OR 97301"

test "a file's only label is one review item, though it has an empty field" {
  readings = read_sheet([with_empty_field], each(Hints {}, Hints { row_pitch: 5 }))
  expect readings.map(reading => reading.address.lines)
    == [["Ann Abbott", "14 Mill Ln", "Apt 4", "Salem OR 97301"]]
  expect readings[0].doubt is not none
}

test "a heading above a whole, named address is still an item of its own" {
  hints = each(Hints {}, Hints { row_pitch: 9 })
  expect verdicts(["Permit list\n\nAnn Abbott\n14 Mill Ln\nSalem OR 97301"], hints) == "fragment ok"
}
