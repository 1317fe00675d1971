import ./samples { among_rows, plain_row }

test "a line that the printer wrapped isn't joined to the first label" {
  expect among_rows([
    "Cy Fox              Di Orr",
    "3 Ash St            1200 Long Meadow Avenue",
    "Apt 4",
    "Salem OR 97301      Bend OR 97701",
    "",
    "",
  ]) == "extra_line extra_line"
}

test "a line that the printer wrapped in a page's last row isn't joined to the first label" {
  expect among_rows([
    "Cy Fox              Di Orr",
    "3 Ash St            1200 Long Meadow Avenue",
    "Apt 4",
    "Salem OR 97301      Bend OR 97701\u{c}",
  ]) == "extra_line extra_line"
}

test "a ZIP code that the printer wrapped isn't joined to the first label" {
  expect among_rows([
    "Cy Fox              Di Orr",
    "3 Ash St            4 Fir St",
    "Salem OR 97301      North Klamath Falls OR",
    "97601",
    "",
    "",
  ]) == "extra_line extra_line"
}

test "a heading directly above a row isn't joined to a label" {
  expect among_rows(["Permit list", plain_row[0], plain_row[1], plain_row[2], "", ""])
    == "extra_line extra_line"
}
