import ./samples { read_sheet, verdicts }

const names = "Ann Lee             Bo Ray              Cy Fox"
const streets = "1 Elm St            2 Oak St            3 Ash St"
const towns = "Salem OR 97301      Bend OR 97701       Bend OR 97701"

fn with_streets(line: Str) -> Text {
  verdicts([names, line, towns, "", names, streets, towns]).trim_suffix(" ok ok ok")
}

test "a street that nearly touches the next column is parted from it" {
  readings = read_sheet([names, "1200 Long Meadow Rd 45 Oak Hollow Drive 3 Ash St", towns])
  expect readings.all(reading => reading.doubt is none)
  expect readings.map(reading => reading.address.lines[1])
    == ["1200 Long Meadow Rd", "45 Oak Hollow Drive", "3 Ash St"]
}

test "a word that crosses into the next column puts both labels in doubt" {
  expect with_streets("1200 Long Meadow Ave45 Oak St           3 Ash St") == "overflow overrun ok"
  expect with_streets("1200 Long Meadow Avenue 45 Oak St       3 Ash St") == "overflow overrun ok"
}

test "the last column has no neighbor to run into" {
  expect with_streets("1 Elm St            2 Oak St            1200 Long Meadow Avenue Apt 4")
    == "ok ok ok"
}

test "every label on a line that was pushed along is in doubt" {
  expect with_streets("1200 Long Meadow Avenue45 Oak St           3 Ash St")
    == "overflow overrun out_of_line"
  expect with_streets("1200 Old County Rd. 1245 Oak St           3 Ash St")
    == "unclear_break unclear_break out_of_line"
}

test "an overflow with a space just before the column is caught by its wording" {
  line = each(
    "1200 Long Meadow Rd Apt 4 45 Oak St     3 Ash St",
    "1200 Meadow Rd Unit 445 Oak St          3 Ash St",
    "1200 Old County Rd. 12 45 Oak St        3 Ash St",
    "12000 Martin Luther King Way 45 Oak St  3 Ash St",
    "1 Elm St          2 Oak St              3 Ash St",
  )
  expect with_streets(line) == "unclear_break unclear_break ok"
}

test "the end of a long line isn't added below a shorter neighbor" {
  last = each("Klamath Falls City, OR 97601", "Salem OR            97301")
  expect verdicts([
    names,
    "c/o Di Orr          2 Oak St            3 Ash St",
    "1 Elm St            Bend OR 97701       Bend OR 97701",
    last,
  ]) == "unclear_break unclear_break ok"
}

test "a line that other labels leave blank may hold an overflow" {
  expect verdicts([names, "Friends of the Long Meadow", streets, towns])
    == "unclear_break unclear_break ok"
}

test "a long street may be beside a neighbor's town" {
  expect verdicts([
    "Ann Lee             Bo Ray",
    "c/o Di Orr          2 Oak St",
    "1200 Long Meadow Rd Bend OR 97701",
    "Salem OR 97301",
  ]) == "ok ok"
}

test "a town that begins with a direction is trusted only if it's seen elsewhere" {
  row = [
    "Ann Lee             Bo Ray",
    "c/o Di Orr          2 Oak St",
    "1200 Long Meadow Rd West Linn OR 97068",
    "Salem OR 97301",
  ]
  expect verdicts(row) == "unclear_break unclear_break"
  expect verdicts(row[..] + ["", "Cy Fox", "3 Ash St", "West Linn OR 97068"]) == "ok ok ok"
}

test "an indent is trusted if the first column has it too" {
  expect with_streets("  1 Elm St            2 Oak St          3 Ash St") == "ok ok ok"
  expect with_streets("1 Elm St              2 Oak St          3 Ash St")
    == "unclear_break out_of_line ok"
}

test "a line that runs into an empty position stays whole, in one review item" {
  street = each("1200 Long Meadow Rd Apt 4", "1200 Long Meadow Avenue Apt 4")
  readings = read_sheet([names, streets, towns, "", "Di Orr", street, "Salem OR 97301"])
  expect readings.map(reading => reading.doubt) == [none, none, none, :overflow]
  expect readings[3].address.lines[1] == street
}

test "labels whose column wasn't found aren't joined into a record" {
  expect verdicts(["Ann Lee       Bo Ray", "1 Elm St     2 Oak St"]) == "side_by_side"
  expect verdicts(["Annabelle Lees Bo Ray", "Salem OR 97301 Bend OR 97701"]) == "side_by_side"
}

test "a padded field is trusted if most labels have it, or the columns are given" {
  numbered = "Ann Lee     #101    Bo Ray      #102    Cy Fox      #103"
  expect verdicts([numbered, streets, towns]) == "ok ok ok"
  expect verdicts(["Ann     Lee", "1       Elm St", "Salem OR 97301"], grid.Hints {
    column_starts: [0],
  }) == "ok"
}

test "with no postcode, a padded field isn't trusted if it lines up with another line's word" {
  (name, street, verdict) = each(
    ("Ann     Lee", "1       Elm St", "side_by_side"),
    ("Ann   Lee", "12345 Elm St", "side_by_side"),
    ("山田  Lee", "12345 Elm St", "ok"),
    ("Ann    Lee", "12345 Elm St", "ok"),
  )
  expect verdicts([name, street], grid.Hints { column_starts: [0] }) == verdict
}

test "a house number of five digits isn't taken for the postcode of an empty position" {
  name = each("Luis Tran", "Mr and Mrs Theodore Tran and Family")
  street = each("62310 Old Mill Creek Road NW", "62310 Old Mill Creek Oak Ct NW")
  full_row = [
    "Ann Lee                   Bo Ray                    Cy Fox",
    "1 Elm St                  2 Oak St                  3 Ash St",
    "Salem OR 97301            Bend OR 97701             Bend OR 97701",
    "",
  ]
  row = [
    "Luis Rasmussen            {name}",
    "6694 Mill Ln              {street}",
    "Bend OR 97701             Turner OR 97392",
    "",
  ]
  readings = read_sheet([row.join("\n"), full_row.join("\n"), full_row.join("\n")])
  expect readings.size == 8
  expect readings[1].address.lines == [name, street, "Turner OR 97392"]
  expect readings.filter_map(reading => reading.doubt) == [:overflow]
}

test "the ZIP code of a site isn't joined to the neighbor's street" {
  rest = each("9730145 Oak St", "97301 45 Oak St", "97301 Fox Farms")
  expect verdicts([
    "Ann Lee                    Bo Ray",
    "Site: 26 Mill Ln, Salem OR {rest}",
    "1 Elm St                   Bend OR 97701",
    "Salem OR 97301",
  ]) == "unclear_break unclear_break"
}

test "a house number of five digits may nearly touch the street before it" {
  expect with_streets("1200 Long Meadow Ln 62310 Oak St        3 Ash St") == "ok ok ok"
}

test "towns with their states in full aren't joined into a record" {
  expect verdicts(["Annabelle Lees-Brown Bo Ray", "Salem, Oregon 97301 Bend, Oregon 97701"])
    == "side_by_side"
}

test "a site's postcode doesn't make a label of the empty position that it runs into" {
  expect verdicts(
    [
      "Ann Lee",
      "Lot at 26 Long Meadow Rd, Salem OR 97301",
      "1 Elm St",
      "North Klamath Falls City OR 97601",
    ],
    grid.Hints { column_starts: [0, 27], row_pitch: 6 },
  ) == "overflow"
}

test "two spaces part any two lines, unless other labels leave that line blank" {
  close = "Friends of the Oak  Meadow Farms"
  expect verdicts([names, close, streets, towns]) == "unclear_break unclear_break ok"
  expect verdicts([names, "{close}        Fox Farms", streets, towns]) == "ok ok ok"
}

test "one space parts a line that's seen whole elsewhere" {
  row = [names, "Friends of the Oaks Fox Farms           Ash Acres", streets, towns]
  expect verdicts(row) == "unclear_break unclear_break ok"
  expect verdicts(row[..] + ["", "Di Orr", "Fox Farms", "4 Fir St", "Salem OR 97301"])
    == "ok ok ok ok"
}

test "a street that nearly touches is in doubt if either label lacks its town" {
  last = each(
    "Salem               Bend OR 97701       Bend OR 97701",
    "Salem OR 97301      Bend                Bend OR 97701",
  )
  expect verdicts([names, "1200 Long Meadow Rd 45 Oak St           3 Ash St", last])
    == "unclear_break unclear_break ok"
}

test "a lone line that's far from its neighbor is a label of its own" {
  expect verdicts([names, "1 Elm St            2 Oak St", "Salem OR 97301      Bend OR 97701"])
    == "ok ok fragment"
}

test "with no postcodes, two lines that run into an empty position stay with their label" {
  expect verdicts(
    ["Mr and Mrs Theodore Van Der Berg", "1200 Long Meadow Rd Apt 4", "Salem"],
    grid.Hints { column_starts: [0, 20] },
  ) == "overflow"
}

test "a unit's number isn't joined to the neighbor's house number" {
  expect with_streets("1200 Meadow Rd Trlr 945 Oak St          3 Ash St")
    == "unclear_break unclear_break ok"
}

test "the ZIP code of a state in full isn't joined to the neighbor's street" {
  expect verdicts([
    "Ann Lee                   Bo Ray",
    "1 Elm St                  c/o Di Orr",
    "Rancho Mirage California  92270 Fox Farms",
    "                          45 Oak St",
    "                          Salem Oregon 97301",
  ]) == "unclear_break unclear_break"
}

test "two households with no postcode aren't one record, though every street nearly touches" {
  expect verdicts([
    "Ann Abbott                 Bob Baker",
    "1840 Willamette Heights Dr 1842 Willamette Heights Dr",
    "",
    "Cy Cole                    Di Dunn",
    "1844 Willamette Heights Dr 1846 Willamette Heights Dr",
  ]) == "side_by_side side_by_side"
}

test "two households with no postcode aren't one record if a given grid lacks a column" {
  expect verdicts(
    [
      "Anna Bauer              Bernd Fuchs             Clara Hahn",
      "Hauptstr. 4             Lindenweg 12            Am Markt 7",
      "10115 Berlin            20095 Hamburg           50667 Bonn",
      "\n",
      "Dirk Kranz              Eva Lang                Fritz Meier",
      "Ringstr. 31             Schulweg 2              Gartenstr. 9",
      "80331 Ulm               04109 Leipzig           28195 Bremen",
    ],
    grid.Hints { column_starts: [0, 48] },
  ) == "side_by_side ok side_by_side ok"
}
