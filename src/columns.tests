fn starts_of(lines: [Str]) -> List<Int> { find(printout.read(lines.join("\n"))).starts }

test "a street that nearly touches, or crosses, doesn't hide a column" {
  street = each("1200 Long Meadow Rd 45 Oak Ave", "1200 Long Meadow Boulevard45 Oak Ave")
  expect starts_of(["Ann Lee             Bo Ray", street, "Salem OR 97301      Bend OR 97701"])
    == [0, 20]
}

test "a town that begins with a direction still shows a column" {
  expect starts_of(["Ann Lee           Bo Ray", "Bend, OR  97701   West Linn, OR  97068"])
    == [0, 18]
}

test "fields that line up within the labels aren't columns" {
  label = [
    "  Ann Lee     #101      Bo Ray      #102",
    "  1 Elm St              2 Oak St",
    "  Salem OR    97301     Salem OR    97301",
  ]
  expect starts_of(label[..] + label + label) == [2, 24]
}

test "columns may be unevenly spaced" {
  expect starts_of(["Ann Lee     Bo Ray     Cy Fox", "1 Elm St    2 Oak St   3 Ash St"])
    == [0, 12, 23]
}

test "the pitch shows columns that are empty or nearly so" {
  expect starts_of(["Ann Lee     Bo Ray                  Occupant", "1 Elm St    2 Oak St"])
    == [0, 12, 24, 36]
}

test "one label that's out of line doesn't make a column" {
  straight = ["Ann Lee     Bo Ray", "1 Elm St    2 Oak St", ""]
  expect starts_of(straight[..] + straight + ["Cy Fox     Di Orr", "3 Ash St   4 Fir St"])
    == [0, 12]
}

test "there's always a column" {
  expect starts_of([]) == [0]
  expect starts_of(["   Ann"]) == [3]
}

test "the state in a town line of fixed fields isn't a column" {
  label = ["Ann Lee and Bo Ray Junior", "1200 Long Meadows Avenue", "Salem          OR  97301"]
  expect starts_of(label[..] + label + label) == [0]
}
