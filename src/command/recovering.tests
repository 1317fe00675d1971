// Reading a print file with the records command.
import server/scenarios { CommandResult, read_file, run_command, start_command, write_file }
import ./setup { pair, refused_with, with_tool }

test "records are written in the list's order, and doubtful labels are reported" with scenarios {
  stdout = """
    page,file_line,column,line_1,line_2,line_3,line_4,line_5
    1,1,1,Ruth Abbott,14 Mill Ln,Salem OR 97301,,
    1,7,1,Omar Bashir,Bashir Hardware,220 Commercial St,Keizer OR 97303,
    1,13,1,Lena Castillo,1840 Willamette Heights Dr,Salem OR 97302,,
    1,1,2,Peter Dunn,9 Orchard Ct,Turner OR 97392,,
    1,13,2,Grace Eriksen,57 Ferry St,Salem OR 97301,,
    1,1,3,Hal Fujita,PO Box 311,Keizer OR 97303,,
    1,7,3,Ada Greer,c/o Marion Trust,75 State St,Suite 200,Salem OR 97301
    1,13,3,Ivan Holt,301 Pine St,Turner OR 97392,,
    2,22,1,Carl Jensen,66 Union St,Salem OR 97301,,
    2,22,2,Sam Lund,12 High St,Salem OR 97302,,

    """
  stderr = """
    review: page 2, file line 16, column 1: a line runs into the next column
        Mae Ito
        4120 North Santiam River Highway8
        Turner OR 97392
    review: page 2, file line 16, column 2: a line of the label to its left runs into it
        Bea Kowalski
        Ash Ave
        Keizer OR 97303
    grid: 3 across, starting at 1,28,55, with a row every 6 lines
    order: down, sorted by surname
    12 labels: 10 recovered, 2 set aside for review

    """
  with_tool(() => {
    expect run_command("records notices") == CommandResult { exit_code: 1, stdout, stderr }
  })
}

test "a label that may have a heading is reported with that line" with scenarios {
  with_tool(() => {
    write_file("headed", "Permit list\n{pair}")
    expect run_command("records headed -o list --review doubts").exit_code == 1
    expect read_file("list")?.lines().get(1) == "1,1,2,Bo Ray,2 Oak St,Bend OR 97701"
    expect read_file("doubts")?.lines().get(1)
      == "1,1,1,one of its lines may be a page's heading or footer,"
        + "Permit list | Ann Lee | 1 Elm St | Salem OR 97301,,"
        + "Permit list,Ann Lee,1 Elm St,Salem OR 97301"
  })
}

test "the grid and the order can be given" with scenarios {
  with_tool(() => {
    expect run_command(
      "records pair --columns 1,17,33 --row-pitch 5 --order down --page-length 60"
    ).stderr.lines()
      == [
        "grid: 3 across, starting at 1,17,33, with a row every 5 lines",
        "order: down pages of 60 lines, as given",
        "2 labels: 2 recovered, 0 set aside for review",
      ]
    for wrong in [
      "--columns 9,9",
      "--columns 0",
      "--columns 1,",
      "--row-pitch 0",
      "--row-pitch {Int.max_value()}",
    ] {
      expect run_command("records pair {wrong}").exit_code == 2
    }
  })
}

test "empty, unreadable and unwritable files" with scenarios {
  with_tool(() => {
    write_file("empty", "")
    expect run_command("records empty").stdout == "page,file_line,column,line_1\n"
    expect run_command("records x") == refused_with(`"x": no such file or folder`)
    write_file("coded", "Ann\n\u{1b}E")
    expect run_command("records coded")
      == refused_with("line 2 has the control code 0x1b, so its columns can't be measured")
    expect run_command("records pair -o missing/list").exit_code == 3
  })
}

test "a reader that goes away ends the tool with 141" with scenarios {
  with_tool(() => {
    process = start_command("records pair")
    process.close_output()
    expect process.wait_for_exit(1m) == 141
  })
}
