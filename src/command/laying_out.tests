// Printing on other stock with the sheet command.
import server/scenarios { CommandResult, run_command, write_file }
import ./setup { refused_with, two_by_two, with_tool }

test "a sheet starts on partly used stock" with scenarios {
  with_tool(() => {
    result = run_command("sheet pair {two_by_two} --skip 3")
    expect result.exit_code == 0
    expect result.stdout.lines() == [
      "",
      "",
      "",
      "",
      "                Ann Lee",
      "                1 Elm St",
      "                Salem OR 97301",
      "\u{c}Bo Ray",
      "2 Oak St",
      "Bend OR 97701",
    ]
    for wrong in ["--skip 4", "--skip -1", "--width 0"] {
      expect run_command("sheet pair {two_by_two} {wrong}").exit_code == 2
    }
  })
}

test "the stock's gaps, margins and direction are followed" with scenarios {
  spacing = "--column-gap 1 --row-gap 0 --left-margin 3 --top-margin 2 --fill down --skip 1"
  with_tool(() => {
    expect run_command("sheet pair {two_by_two} {spacing}").stdout.lines() == [
      "",
      "",
      "                  Bo Ray",
      "                  2 Oak St",
      "                  Bend OR 97701",
      "   Ann Lee",
      "   1 Elm St",
      "   Salem OR 97301",
    ]
  })
}

test "what's too large or in doubt is reported, and isn't printed" with scenarios {
  with_tool(() => {
    result = run_command("sheet notices --across 2 --down 5 --width 25 --height 4")
    expect result.exit_code == 1
    for name in ["Castillo", "Greer", "Ito", "Kowalski"] {
      expect result.stderr.contains(name) and not result.stdout.contains(name)
    }

    expect result.stderr.contains("it needs 26 characters by 3 lines, and a new label has 25 by 4")
    expect result.stderr.ends_with("12 labels: 8 laid out, 4 set aside for review\n")
  })
}

test "a site with a caption is printed, and a label with one that has none isn't" with scenarios {
  printed = """
    Ann Abbott                          Bob Baker
    Site: 12 Elm St, Salem OR 97301     220 Oak St
    14 Mill Ln                          Keizer OR 97303
    Salem OR 97301


    Cy Cole                             Di Dunn
    9 Ash Ave                           40 Fir St, Salem OR 97301
    Turner OR 97392                     66 Union St
                                        Salem OR 97304


    Ed Eng                              Flo Fujita
    12 High St                          301 Pine St
    Salem OR 97302                      Turner OR 97392




    """
  stdout = """
    Ann Abbott                       Bob Baker
    Site: 12 Elm St, Salem OR 97301  220 Oak St
    14 Mill Ln                       Keizer OR 97303
    Salem OR 97301

    Cy Cole                          Ed Eng
    9 Ash Ave                        12 High St
    Turner OR 97392                  Salem OR 97302


    Flo Fujita
    301 Pine St
    Turner OR 97392

    """
  with_tool(() => {
    write_file("sites.prn", printed)
    result = run_command("sheet sites.prn --order across --across 2 --down 5 --width 31 --height 4")
    expect result.exit_code == 1 and result.stdout == stdout
    expect result.stderr.contains("6 labels: 5 laid out")
  })
}

test "a sheet can be made from records" with scenarios {
  with_tool(() => {
    expect run_command("records pair -o list").exit_code == 0
    expect run_command("sheet list --from-records {two_by_two}") == CommandResult {
      stdout: run_command("sheet pair {two_by_two}").stdout,
      stderr: "2 labels: 2 laid out, 0 set aside for review\n",
    }

    expect run_command("sheet pair --from-records {two_by_two}")
      == refused_with("the records have no column line_1")
  })
}

test "a sheet that's made from a review file leaves out what's dropped" with scenarios {
  marked = """
    page,file_line,column,reason,original,action,line_1,line_2,line_3
    2,16,1,a line runs into the next column,Mae Ito | 4120 North Santiam River Highway8 | Turner OR 97392,keep,Mae Ito,4120 North Santiam River Highway,Turner OR 97392
    2,28,1,one line is too little for an address,Page 2,drop,Page 2,,
    2,16,2,a line of the label to its left runs into it,Bea Kowalski | Ash Ave | Keizer OR 97303,,Bea Kowalski,8 Ash Ave,Keizer OR 97303

    """
  stdout = """
    Mae Ito                              Bea Kowalski
    4120 North Santiam River Highway     8 Ash Ave
    Turner OR 97392                      Keizer OR 97303

    """
  with_tool(() => {
    write_file("fix.csv", marked)
    expect run_command("sheet fix.csv --from-records --across 2 --down 7 --width 35 --height 4")
      == CommandResult { stdout, stderr: "2 labels: 2 laid out, 0 set aside for review\n" }
  })
}
