// Tries labels whose lines don't all begin together.
import random
import ./model {
  Layout, addresses_of, make_labels_with_full_first_row, pitch_with_fields, records_of,
}
import ./samples { read_back, read_sheet, verdicts }
import ./columns
import ./printout

test "a number that begins left of its label's other lines stays with that label" {
  expect records_of(read_sheet([
    "1001   Ann Abbott           1002   Bob Baker            1003   Cy Cole",
    "       14 Mill Ln                  220 Oak St                  9 Ash Ave",
    "       Salem OR 97301              Keizer OR 97303             Turner OR 97392",
  ]))
    == [
      ["1001   Ann Abbott", "14 Mill Ln", "Salem OR 97301"],
      ["1002   Bob Baker", "220 Oak St", "Keizer OR 97303"],
      ["1003   Cy Cole", "9 Ash Ave", "Turner OR 97392"],
    ]
}

test "a name that begins left of its label's other lines stays with that label" {
  expect records_of(read_sheet([
    "Ann Abbott            Bob Baker",
    "  14 Mill Ln            220 Oak St",
    "  Salem OR 97301        Keizer OR 97303",
  ]))
    == [
      ["Ann Abbott", "14 Mill Ln", "Salem OR 97301"],
      ["Bob Baker", "220 Oak St", "Keizer OR 97303"],
    ]
}

test "if only the labels between have numbers, the file can't show whose they are" {
  readings = read_sheet([
    "       Ann Abbott           1002   Bob Baker            1003   Cy Cole",
    "       14 Mill Ln                  220 Oak St                  9 Ash Ave",
    "       Salem OR 97301              Keizer OR 97303             Turner OR 97392",
  ])
  expect readings.size == 3 and records_of(readings) == []
}

type Hang = Int where 1 <= it <= 12

test "however far its first line hangs to the left, each label is a record" (
  seed: u64,
  shape: Layout,
  hang: Hang,
) {
  layout = Layout { ..shape, row_pitch: max(shape.row_pitch, 5) }
  has_numbers = each(false, true)
  indent = " ".repeat(if has_numbers { hang + 4 } else { hang })
  var labels = make_labels_with_full_first_row(seed, layout), rng = random.new(~seed)
  for at, edit lines in labels {
    name = lines.first() else continue
    number = if at < layout.across or rng.below(4) > 0 { "{1000 + at}" } else { "" }
    first: Text = if has_numbers { number.pad_end(indent.size) + name } else { name }
    lines = [first] + lines[1..].map(line => indent + line)
  }

  expect records_of(read_back(labels, layout, pitch: pitch_with_fields)) == addresses_of(labels)
}

test "one space is enough between a number and the name, and not every label needs one" {
  address = "\n     3 Ash St\n     Bend OR 97701\n"
  names = ["1000 Cy Fox", "1001 Ann Lee", "     Bo Ray"]
  expect verdicts([names.join("{address}\n") + address]) == "ok ok ok"
}

test "a heading that's left of the labels doesn't move their edge" {
  page = "Permit list\n  Ann Lee\n  1 Elm St\n  Bend, OR  97701\n"
  expect records_of(read_sheet([page, page])) == []
}

test "one line that's printed askew doesn't move the labels' edge" {
  expect verdicts([
    "Ann Lee             Bo Ray",
    "  1 Elm St            2 Oak St",
    "  Salem OR 97301      Bend OR 97701\n",
    "  Cy Fox              Di Orr",
    "  1200 Long Meadow Rd 4 Fir St",
    "  Salem OR 97301      Bend OR 97701",
  ]).ends_with(" ok ok")
}

// This comes from a generated sheet with a wide margin, which leaves room for labels to hang.
test "a padded town isn't taken to hang from the next label, which it nearly touches" {
  sheet = [
    "3386 Union St      5862 Union St      3305 Orchard Ct    c/o Di Orr",
    "Salem    OR  97301 Salem    OR  97301 Salem    OR  97301 1459 Orchard Ct",
    "                   Salem    OR  97301                    Salem    OR  97301\n\n",
    "                   Oma Cole           Ned Eng            Pat Holt",
  ]
  file = sheet.map(line => " ".repeat(12) + line).join("\n")
  expect columns.find(printout.read(file)).starts == [12, 31, 50, 69]
}
