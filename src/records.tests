import ./mailing { Place }
import ./odd_text { OddLines, spell }

test "short addresses are padded, and odd lines are quoted or marked" {
  place = Place { page: 1, line: 7, column: 2 }
  addresses = [
    Address { place, lines: ["Lee, Ann", "1 Elm St", "Salem"] },
    Address { place, lines: ["=1+1", "Bend"] },
  ]
  expect write(addresses).lines() == [
    "page,file_line,column,line_1,line_2,line_3",
    `1,7,2,"Lee, Ann",1 Elm St,Salem`,
    `"1","7","2","'=1+1","Bend",""`,
  ]
}

test "a review item has its original, and an empty action" {
  place = Place { page: 2, line: 7, column: 3 }
  items = [
    ReviewItem { address: Address { place, lines: ["Lee, Ann", "1  Elm St"] }, reason: "short" },
    ReviewItem { address: Address { place, lines: ["=== 2 ==="] }, reason: "alone" },
  ]
  expect write_review(items).lines() == [
    "page,file_line,column,reason,original,action,line_1,line_2",
    `2,7,3,short,"Lee, Ann | 1  Elm St",,"Lee, Ann",1  Elm St`,
    `"2","7","3","alone","'=== 2 ===","","'=== 2 ===",""`,
  ]
}

test "what's written reads back the same" {
  line = each("Lee, Ann", `"Bo" Ray`, "=1+1", "@home", "'=x", "'t Hooft", "Zoë", "00501")
  address = Address { place: Place { page: 1, line: 2, column: 1 }, lines: [line, "Salem"] }
  expect read(write([address])) == [address]
}

test "lines are taken by their numbers, and blank cells and rows are passed over" {
  addresses = read("\u{feff}line_10,note, Line_1,line_2\r\nSalem,x, Ann ,\r\n,,,\r\n")
  expect addresses.map(address => address.lines.join("/")) == ["Ann/Salem"]
}

test "records that can't be laid out are refused" {
  expect read(each("", "name\nAnn", "line_1\n\"Ann\nLee\"", "line_1\nLee, Ann")) fails Invalid {
    ..,
  }

  expect read([0xe9]) fails Invalid { .. }
}

test "any records and review items read back the same" (list: List<OddLines>) {
  expected = list.map(lines => spell(lines))
  addresses = expected.map(lines => Address { place: Place { page: 1, line: 1, column: 1 }, lines })
  items = addresses.map(address => ReviewItem { address, reason: "a reason, with a comma" })
  expect read(write(addresses)).map(address => address.lines) == expected
  expect read(write_review(items)).map(address => address.lines) == expected
}

test "no line of a record can move the printer to another label" {
  code = each("\n", "\r", "\t", "\u{c}", "\u{b}", "\u{8}", "\u{1b}", "\u{85}", "\u{2028}")
  expect read("line_1,line_2\n\"Ann{code}Lee\",Salem") fails Invalid { .. }
}

test "a line that's added in a column with no name isn't left off the label" {
  expect read("line_1,line_2,line_3,\nAnn Lee,1 Elm St,Apt 4,Salem OR 97301") fails Invalid { .. }
}

test "a cell is left off only if its column is named as something other than a line" {
  name =
    each("line_3", " Line_3", "LINE_03", "line 3", "Line3", "line-3", "line_3a", "line", "", " ")
  addresses = read("line_1,line_2,{name}\nAnn,1 Elm St,Salem") catch Invalid(_) { return }
  expect addresses.map(address => address.lines.join("/")) == ["Ann/1 Elm St/Salem"]
}

test "a column that's empty can have any name" {
  expect read("line_1,line 2,,\nAnn,, ,").map(address => address.lines.join("/")) == ["Ann"]
}

test "a row is left out if its action is drop, and any other is taken as correct" {
  column = each("action", " Action")
  file = "line_1,{column}\nAnn,keep\nPage 1,drop\nBo,\nPage 2, DROP \nCy,dropped\nDi,call first"
  expect read(file).map(address => (address.place.line, address.lines.join("/")))
    == [(2, "Ann"), (4, "Bo"), (6, "Cy"), (7, "Di")]
}

test "a file is marked up by any text under any column named action" {
  expect is_marked_up(
    each(
      "page,action,line_1\n1,,Ann\n2,keep,Bo\n",
      "action\nask Bo",
      "action\n'",
      "\u{feff}\" Action \",line_1\r\n\r\ndrop,\r\n",
      "action,ACTION,action\n,,keep",
      "note,action\n\"two\nlines\",keep",
    )
  )
}

test "a file is marked up even if it would be refused as corrections" {
  expect is_marked_up("page,action,line_1\n1\n2,,Ann,Salem\n3,keep")
  expect is_marked_up("action,line_1\nkeep,Ann\n,\"Bo")
  expect is_marked_up(concat(["line_1,action\nZo", [0xeb], ",keep"]))
}

test "a file with no text under a column named action isn't marked up" {
  expect not is_marked_up(
    each(
      "",
      "action",
      "action,line_1\n  ,keep\n\"\u{a0}\",drop\n",
      "line_1,action\n\"Lee,keep\",\nBo\nCy,,keep",
      "actions,transaction\nkeep,keep",
      "line_1\naction\nkeep",
      "page;action\n1;keep",
      "\"action\nkeep",
      "action\n\"keep",
    )
  )

  expect not is_marked_up([0xff, 0xfe, 0])
}

test "a review file is marked up once any one row has an action" (list: List<OddLines>) {
  place = Place { page: 1, line: 1, column: 1 }
  addresses = list.map(lines => Address { place, lines: spell(lines) })

  file = write_review(addresses.map(address => ReviewItem { address, reason: "keep, or drop" }))
  expect not is_marked_up(file) and not is_marked_up(write(addresses))

  for at in 0..addresses.size {
    edit_cell = csv.Change.set(at + 2, 5, "keep")
    expect is_marked_up(csv.with_changes(file, csv.Writer.for_programs(','), [edit_cell]))
  }
}
