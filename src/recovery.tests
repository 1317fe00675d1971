import ./samples { read_sheet, verdicts }

test "each occupied label is read, with its place" {
  readings = read_sheet([
    "",
    "Ann Lee             Bo Ray",
    "c/o Cy Fox          2 Oak St",
    "1 Elm St            Bend OR  97701",
    "Salem OR 97301",
    "\u{c}                    Di Orr",
    "                    4 Fir St",
    "                    Salem OR 97301",
  ])
  expect mailing.triage(readings) == mailing.Mailing {
    records: [
      Address {
        place: Place { page: 1, line: 2, column: 1 },
        lines: ["Ann Lee", "c/o Cy Fox", "1 Elm St", "Salem OR 97301"],
      },
      Address {
        place: Place { page: 1, line: 2, column: 2 },
        lines: ["Bo Ray", "2 Oak St", "Bend OR  97701"],
      },
      Address {
        place: Place { page: 2, line: 6, column: 2 },
        lines: ["Di Orr", "4 Fir St", "Salem OR 97301"],
      },
    ],
  }
}

test "a label that isn't shaped like one address is set aside" {
  expect verdicts(["Page 1", "", "Ann Lee", "1 Elm St", "Salem OR 97301", "", "Bo Ray", "2 Oak St"])
    == "fragment ok no_town_line"
}

test "rows that nothing parts are set aside until their pitch is given" {
  sheet = ["Ann Lee", "1 Elm St", "Salem", "Bo Ray", "2 Oak St", "Bend"]
  expect verdicts(sheet) == "unclear_row unclear_row"
  expect verdicts(["Ann Lee", "The Elms", "Salem", "Bo Ray", "The Oaks", "Bend"]) == "crowded"
  expect verdicts(sheet, grid.Hints { row_pitch: 3 }) == "ok ok"
}

// Twelve like labels, 3 across and 44 wide, with a row every 6 lines.
fn twelve_labels(lines: [Str]) -> Text {
  row = lines.map(line => line.pad_end(44).repeat(3) + "\n").join("") + "\n".repeat(6 - lines.size)
  row.repeat(4)
}

test "a site's address doesn't end a label" {
  lines: List<Text> = ["Ann Lee", "Site: 12 Elm St, Salem OR 97301", "9 Oak St", "Bend OR 97701"]
  readings = read_sheet([twelve_labels(lines)])
  expect readings.size == 12
  expect readings.all(reading => reading.doubt is none and reading.address.lines == lines)
}

test "a second address with no caption is set aside with its label" {
  lines: List<Text> = ["Ann Lee", "12 Elm St, Salem OR 97301", "9 Oak St", "Bend OR 97701"]
  readings = read_sheet([twelve_labels(lines)])
  expect readings.size == 12
  expect readings.all(
    reading => reading.doubt == :second_address and reading.address.lines == lines
  )
}

test "a site's address on two lines doesn't end a label either" {
  lines: List<Text> = ["Ann Lee", "Site: 12 Elm St", "Salem OR 97301", "9 Oak St", "Bend OR 97701"]
  readings = read_sheet([twelve_labels(lines)])
  expect readings.size == 12
  expect readings.all(
    reading => reading.doubt == :second_address and reading.address.lines == lines
  )
}

test "two lines below the town may be another address" {
  lines = ["Cy Fox", "Salem OR 97301", "Studio 54", "PO Box 9"]
  expect verdicts([twelve_labels(lines)]) == "below_town ".repeat(12).trim()
}

test "a note below the town stays with its own label" {
  lines = ["Cy Fox", "3 Ash St", "Salem OR 97301", "Return Service Requested"]
  expect verdicts([twelve_labels(lines)]) == "below_town ".repeat(12).trim()
  expect verdicts([twelve_labels(lines)], grid.Hints { row_pitch: 6 }) == "ok ".repeat(12).trim()
}

test "a site's address may have any line below it" {
  lines = ["Cy Fox", "3 Ash St, Salem OR 97301", "Fox Farms", "9 Oak St", "Bend OR 97701"]
  expect verdicts([twelve_labels(lines)]) == "second_address ".repeat(12).trim()
}

test "a site with a caption may come before the name" {
  lines = ["Site: 12 Elm St", "Salem OR 97301", "Ann Lee", "9 Oak St", "Bend OR 97701"]
  expect verdicts([twelve_labels(lines)]) == "second_address ".repeat(12).trim()
}

test "a label with no postcode isn't joined to the one below" {
  readings = read_sheet([
    "Jo Dunn\n10 Mill Ln\nTurner OR 97392\n",
    "Ann Lee\n602 Elm St\nSuite 300\nSalem, OR",
    "Bo Ray\n2 Oak St\nBend OR 97701",
  ])
  expect not readings.any(each => each.doubt is none and each.address.lines.size > 4)
}

test "a label whose ZIP code has a line of its own isn't cut in two" {
  expect verdicts([
    "Cy Fox\nFox Farms\n3 Ash St\nSalem, OR\n97301\n",
    "Ann Lee\n1 Elm St\nSalem, OR\n97301\n\n",
    "Bo Ray\nFox Farms\n2 Oak St\nSuite 300\nBend, OR\n97701",
  ]) == "ok ok crowded"
}
