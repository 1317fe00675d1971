// Tries labels with a field at one side.
import random
import ./model {
  Layout, addresses_of, make_labels_with_full_first_row, pitch_with_fields, records_of,
}
import ./samples { read_back, read_sheet, verdicts }
import ./styles { pick }
import ./columns
import ./printout

test "a field at a label's right stays with that label" {
  readings = read_sheet([
    "Ann Abbott        P-100       Bob Baker         P-101",
    "14 Mill Ln        Cottage 2   220 Oak St",
    "Salem OR 97301                Keizer OR 97303",
  ])
  expect readings.size == 2
    and records_of(readings) == [
      ["Ann Abbott        P-100", "14 Mill Ln        Cottage 2", "Salem OR 97301"],
      ["Bob Baker         P-101", "220 Oak St", "Keizer OR 97303"],
    ]
}

test "a unit at the right of a file's only label stays with that label" {
  expect verdicts(["Cy Fox          P-100", "3 Ash St        Rear", "Bend OR 97701"]) == "ok"
}

test "fields that are worded as names stay with their labels, if label after label has them" {
  label = "Cy Fox          Ward Three\n3 Ash St        Lake side\nBend OR 97701\n\n"
  expect verdicts([label.repeat(3)]) == "ok ok ok"
}

test "a field that the sheet has at both its edges could be either label's" {
  expect verdicts([
    "1001   Ann Abbott           1002   Bob Baker            1003",
    "       14 Mill Ln                  220 Oak St",
    "       Salem OR 97301              Keizer OR 97303",
  ])
    .words()
    .all(verdict => verdict != "ok")
}

test "a field between two labels sets both aside, if neither edge of the sheet has one" {
  readings = read_sheet([
    "Ann Abbott        P-100       Bob Baker",
    "14 Mill Ln        Cottage 2   220 Oak St",
    "Salem OR 97301                Keizer OR 97303",
  ])
  expect readings.size == 2 and records_of(readings) == []
}

test "a first name in a field of its own isn't a label, though the rows touch" {
  label = "Quinn          Tom\n1200 Long Meadow Rd\nKlamath Falls City OR 97601\n"
  expect verdicts([label.repeat(7)]) == "ok ".repeat(7).trim()
}

type FieldStart = Int where 40 <= it <= 44

test "whichever lines have a field at their right, each label is a record with its own" (
  seed: u64,
  shape: Layout,
  start: FieldStart,
) {
  layout = Layout { ..shape, row_pitch: max(shape.row_pitch, 5) }
  var labels = make_labels_with_full_first_row(seed, layout), rng = random.new(~seed)
  for at, edit lines in labels {
    if lines.is_empty() { continue }
    field_count = if at < layout.across { 2 } else { rng.below(4) }
    fields: List<Text> = ["P-{100 + at}", pick(edit rng, "Cottage 2|Unit B|Rear"), "Ward 3"]
    for slot in 0..field_count { lines[slot] = lines[slot].pad_end(start) + fields[slot] }
  }

  expect records_of(read_back(labels, layout, pitch: pitch_with_fields)) == addresses_of(labels)
}

test "a column of addresses isn't taken for fields, even if its neighbors alone have postcodes" {
  (name, street, town) = each(
    ("Anna Bauer", "Hauptstr. 4", "10115 Berlin"),
    ("Occupant", "The Elms", "Salem"),
    ("Resident", "Route 2 Box 5", "Salem"),
    ("1001", "Bo Ray", "Rue Haute 4"),
  )
  row = """
    Ann Lee             {name}
    1 Elm St            {street}
    Salem OR 97301      {town}

    """
  expect read_sheet([row, row]).size == 4
}

test "a column isn't taken for fields if its labels have no postcode and several empty fields" {
  lines = ["Ann Abbott", "", "c/o Di Orr", "PO Box 9", "", "Salem"]
  file = lines.map(line => line.pad_end(24).repeat(3)).join("\n")
  expect columns.find(printout.read(file)).starts == [0, 24, 48]
}

// The rest come from generated sheets that were once misread.

test "what's left of a line that was run into isn't a field" {
  sheet = [
    "Ed Kowalski NorthwestJo Jensen      Bob Cole",
    "4865 Mill Ln      9111 Mill Ln      7170 High St",
    "Turner OR 97392   Turner OR 97392   Salem OR 97301",
  ]
  expect verdicts([sheet.map(line => " ".repeat(12) + line).join("\n")]) == "overflow overrun ok"
}

test "a column isn't taken for fields because its only name has a unit after it" {
  expect read_sheet([
    "Cy Abbott                Bob Jensen Apt 4         Hal Cole",
    "2697 High St and Family Trust 5478 Ferry St NE    2776 Ferry St NE",
    "Salem                    Turner                   Bend",
  ]).size == 3
}
