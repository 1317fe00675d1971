const header = "page,file_line,column,original,action,line_1,line_2\n"

fn refusal_of(file: [u8]) -> Text {
  _ = read(file) catch Invalid(problem) { return problem.message }
  "accepted"
}

test "columns may be in any order, and an action may have capitals or spaces" {
  file = "\u{feff} Action,line_2,note,line_1,COLUMN,file_line,page,original\r\n"
    + " Keep ,1 Elm St,\"two\nlines\", Ann ,3, 16,02,Ann | 1 Elm\r\n"
    + "DROP,,,,1,20,2,'- 2 -\r\n"
  expect read(file) == [
    Correction {
      line: 2,
      place: Place { page: 2, line: 16, column: 3 },
      original: "Ann | 1 Elm",
      action: :keep,
      lines: ["Ann", "1 Elm St"],
    },
    Correction {
      line: 4,
      place: Place { page: 2, line: 20, column: 1 },
      original: "- 2 -",
      action: :drop,
      lines: [],
    },
  ]
}

test "only a wholly blank row is passed over" {
  rows = read("page,file_line,column,action,line_1,note\n,,,,,\n\n , ,,,\u{a0},\n,,,,,ask Bo\n")
  expect rows == [Correction { line: 5, place: none, original: "", action: :undecided, lines: [] }]
}

test "any other action is refused, with its line" {
  word = each("kept", "undecided", "keep drop", "x", "0")
  expect refusal_of("{header}1,1,1,,drop,,\n\n1,1,2,,{word},Ann,\n")
    == "the row on line 4 has an action other than keep, drop or nothing"
}

test "a column that's missing or comes twice is refused, even if there are no rows" {
  name = each("page", "file_line", "column", "action")
  expect refusal_of(header.replace(name, "note")) == "there's no column named {name}"

  twice = each("page", "action", "original")
  expect refusal_of("{twice.upper_ascii()},{header}")
    == "there's more than one column named {twice}"
}

test "what --from-records refuses is refused, even in an undecided row" {
  file = each(
    "",
    "page,file_line,column,action\n1,1,1,drop\n",
    "{header}1,1,1,,,\"Ann\nLee\",\n",
    "{header}1,1,1,,,Lee, Ann,Salem\n",
    "{header}1,1,1,,,\"Ann,\n",
    "page,file_line,column,action,line_1,line 2\n1,1,1,,Ann,Salem\n",
  )
  expect records.read(file) fails Invalid { message } and message == refusal_of(file)
}

test "a row that isn't UTF-8 is refused, with its line" {
  expect refusal_of(concat([header, "1,1,1,,keep,Zo", [0xeb], ",\n"])) == "line 2 isn't UTF-8"
}
