import ./mailing { Place }

test "short addresses are padded, and odd lines are quoted or marked" {
  place = Place { page: 1, line: 7, column: 2 }
  addresses = [
    Address { place, lines: ["Lee, Ann", "1 Elm St", "Salem"] },
    Address { place, lines: ["=1+1", "Bend"] },
  ]
  expect write(addresses).lines() == [
    "page,file_line,column,line_1,line_2,line_3",
    `1,7,2,"Lee, Ann",1 Elm St,Salem`,
    `"1","7","2","'=1+1","Bend",""`,
  ]
}
