import ./samples { among_rows, plain_row, read_sheet, verdicts }

test "a full label may touch the one below" {
  expect among_rows([
    "Cy Fox              Di Orr",
    "Fox Farms           4 Fir St",
    "c/o Ed Poe          Bend OR 97701",
    "3 Ash St",
    "Salem OR 97301",
  ]) == "ok ok"
}

test "an address that runs into the label below puts both in doubt" {
  expect among_rows([
    "Cy Fox",
    "Fox Farms",
    "c/o Ed Poe",
    "3 Ash St",
    each("Suite 9\nSalem OR 97301", "Salem OR 97301\nUSA"),
    "Di Orr",
    "4 Fir St",
    "Bend OR 97701",
    "",
  ]) == "unclear_row unclear_row"
}

test "a street and a town aren't a record if their name may be above them" {
  pitch_of_two = grid.Hints { row_pitch: 2 }
  expect verdicts(["Ann Lee", "", "1 Elm St", "Salem OR 97301"], pitch_of_two)
    .ends_with("unclear_row")
  expect verdicts(
    ["Ann Lee", "9 Oak St, Bend OR 97701", "1 Elm St", "Salem OR 97301"],
    pitch_of_two,
  ) == "unclear_row unclear_row"
}

test "a list may have labels with no name" {
  expect verdicts(["1 Elm St", "Salem OR 97301", "2 Oak St", "Bend OR 97701"]) == "ok ok"
  expect verdicts(["Ann Lee", "1 Elm St", "Salem OR 97301", "", "2 Oak St", "Bend OR 97701"])
    == "ok ok"
}

test "a number may follow the town, but a street may not" {
  expect among_rows(["Cy Fox", "3 Ash St", "Salem OR 97301", "07 3W 22", ""]) == "ok"
  expect among_rows(["Cy Fox", "3 Ash St", "Salem OR 97301", "9 Oak St", ""]) == "crowded"
}

test "rows that touch are in doubt if a label in either begins late" {
  late = ["Cy Fox", "3 Ash St            Di Orr", "Salem OR 97301      Bend OR 97701"]
  hints = grid.Hints { column_starts: [0, 20], row_pitch: 3 }
  expect verdicts([plain_row.join("\n"), late.join("\n")], hints) == "unclear_row ok unclear_row ok"
  expect verdicts([late.join("\n"), plain_row.join("\n")], hints) == "unclear_row ".repeat(4).trim()
}

test "a note that ends other labels isn't joined to the one below" {
  upper = "Cy Fox\nc/o Di Orr\n3 Ash St\nSalem OR 97301\nDo Not Forward"
  lower = "Bo Ray\n2 Oak St\nBend OR 97701\nDo Not Forward"
  expect not verdicts([upper, lower], grid.Hints { row_pitch: 4 }).contains("ok")
}

test "a name above an empty field isn't a note" {
  expect verdicts(["Bo Ray\n\n2 Oak St\nBend OR 97701\n".repeat(3)]) == "ok ok ok"
}

test "a name isn't joined to the label above if short labels are at the bottom of their rows" {
  expect verdicts([
    "Ann Lee             Bo Ray",
    "1 Elm St            2 Oak St",
    "Salem, OR           Bend, OR",
    "Cy Fox",
    "Fox Farms           Di Orr",
    "3 Ash St            4 Fir St",
    "Salem, OR           Bend, OR",
    "",
    "Ed Poe              Flo Gee",
    "5 Elm St            6 Oak St",
    "Salem, OR           Bend, OR",
  ]) == "unclear_row ok unclear_row ok ok ok"
}

test "a label that's cut below its site isn't two records" {
  label = "Ann Lee\n66 Elm St, Salem OR 97301\nFox Farms\n9 Oak St\nBend OR 97701"
  plain = "Bo Ray\n2 Oak St\nBend OR 97701"
  expect verdicts(["Cy Fox", label, plain], grid.Hints { row_pitch: 3 })
    == "unclear_row unclear_row ok"
}

test "a label that ends oddly is in doubt even if the position below looks empty" {
  expect not verdicts([
    "The Estate of Cy Ray Jr     Mr and Mrs Theodore Okafor",
    "Fox Farms                   c/o Di Orr",
    "55649 Old Mill Creek Road NW 47090 Old Mill Creek Road NW",
    "Salem                       Bend, Oregon",
    "Ann Van Der Berg            Mr and Mrs Theodore De La Cruz",
    "18 Long Meadow Rd           48749 Oak Ct",
    "Salem                       Bend, Oregon",
    "",
    "                            Mr and Mrs Theodore De La Cruz",
    "                            Fox Farms",
    "                            11 Martin Luther King Way",
    "                            Bend, Oregon",
    "Bo Okafor                   Bo Ray Jr",
    "1219 Old Mill Creek Road NW Suite 300 498 Long Meadow Rd #12",
    "North Klamath Falls, Oregon Bend, Oregon",
  ]).contains("ok")
}

test "each field may have a line of its own, which is blank if the field is empty" {
  with_unit = "Ann Lee\n\n1 Elm St\nApt 4\nSalem OR 97301"
  without = "Bo Ray\n\n2 Oak St\n\nBend OR 97701"
  readings = read_sheet([with_unit, without, with_unit, without])
  expect readings.all(reading => reading.doubt is none)
  expect readings.map(reading => reading.address.lines[0])
    == ["Ann Lee", "Bo Ray", "Ann Lee", "Bo Ray"]
}

test "a heading isn't the first line of the label below it" {
  page = "Permit list\n\n" + "Ann Lee\n1 Elm St\nSalem OR 97301\n\n\n\n".repeat(3)
  expect verdicts([page.repeat(2)]) == "fragment ok ok ok fragment ok ok ok"
}

test "a note that no other label has isn't the first line of the label below" {
  upper = "Cy Fox\nFox Farms\n3 Ash St\nSalem OR 97301\nDo Not Forward"
  expect not verdicts([upper, "Bo Ray\n2 Oak St\nBend OR 97701"]).ends_with("ok")
}

test "a centered label's last line isn't the first of the label below" {
  expect verdicts(
    [
      "\nAnn Abbott\n14 Mill Ln\nSalem OR 97301\n",
      "\nBo Bashir\n9 Orchard Ct\nSalem OR 97301\n",
      "Cy Castillo\nFox Farms\n220 Ferry St\nSalem OR 97302\n",
      "\nDi Dunn\n57 Pine St\nSalem OR 97302\n",
      "Ed Eriksen\nFox Farms\n66 Union St\nKeizer OR 97303",
      each("Mexico", "Hold for pickup"),
      "Flo Fujita\nc/o Marion Trust\n12 High St\nKeizer OR 97303\n",
    ],
    each(grid.Hints {}, grid.Hints { row_pitch: 5 }),
  ) == "ok ok ok ok touching touching"
}

test "a note that ends a label at the bottom of its row isn't the first line of the label below" {
  expect verdicts(
    [
      "                        Bo Bashir",
      "Ann Abbott              Fox Farms",
      "14 Mill Ln              9 Orchard Ct",
      "Salem OR 97301          Salem OR 97301",
      "                        Hold for pickup",
      "Cy Castillo             Di Dunn",
      "Fox Farms               c/o Marion Trust",
      "220 Ferry St            57 Pine St",
      "Salem OR 97302          Salem OR 97302",
      "",
      "                        Flo Fujita",
      "Ed Eriksen              c/o Marion Trust",
      "66 Union St             12 High St",
      "Keizer OR 97303         Keizer OR 97303",
      "\n",
      "Gus Greer               Hal Holt",
      "75 State St             8 Ash Ave",
      "Turner OR 97392         Turner OR 97392",
    ],
    grid.Hints { row_pitch: 5 },
  ) == "ok touching ok touching ok ok ok ok"
}

test "at the bottom of their rows, labels don't touch across a form feed" {
  short = "\n\nAnn Lee\n1 Elm St\nSalem OR 97301"
  tall = "Cy Fox\nFox Farms\nc/o Di Orr\n3 Ash St\nBend OR 97701"
  expect verdicts([short, tall, "{short}\u{c}{tall}", short], grid.Hints { row_pitch: 5 })
    == "touching touching ok ok ok"
}

test "labels with empty fields may touch, unless one of them is short" {
  full = "Ann Lee\n\n1 Elm St\nApt 4\nSalem OR 97301\nBo Ray\n\n2 Oak St\n\nBend OR 97701"
  short = "\nFox Farms\n3 Ash St\n\nBend OR 97701"
  expect verdicts([full, full, "\n\n\n\n\n\n\nPage 1"]) == "ok ok ok ok fragment"
  expect verdicts([full, full, short]) == "touching touching touching touching ok"
}
