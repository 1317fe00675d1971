// Putting a marked-up review file back with --corrections.
import server/scenarios { CommandResult, read_file, run_command, write_file }
import ./setup {
  keep_mae, marked_header, notices, notices_kept, refused_with, two_by_two, with_tool,
}

test "kept labels take their turns in the list, and nothing is left to review" with scenarios {
  stdout = """
    page,file_line,column,line_1,line_2,line_3,line_4,line_5
    1,1,1,Ruth Abbott,14 Mill Ln,Salem OR 97301,,
    1,7,1,Omar Bashir,Bashir Hardware,220 Commercial St,Keizer OR 97303,
    1,13,1,Lena Castillo,1840 Willamette Heights Dr,Salem OR 97302,,
    1,1,2,Peter Dunn,9 Orchard Ct,Turner OR 97392,,
    1,13,2,Grace Eriksen,57 Ferry St,Salem OR 97301,,
    1,1,3,Hal Fujita,PO Box 311,Keizer OR 97303,,
    1,7,3,Ada Greer,c/o Marion Trust,75 State St,Suite 200,Salem OR 97301
    1,13,3,Ivan Holt,301 Pine St,Turner OR 97392,,
    2,16,1,Mae Ito,4120 North Santiam River Highway,Turner OR 97392,,
    2,22,1,Carl Jensen,66 Union St,Salem OR 97301,,
    2,16,2,Bea Kowalski,8 Ash Ave,Keizer OR 97303,,
    2,22,2,Sam Lund,12 High St,Salem OR 97302,,

    """
  stderr = """
    grid: 3 across, starting at 1,28,55, with a row every 6 lines
    order: down, sorted by surname
    corrections: 2 kept, 0 dropped, 0 undecided
    12 labels: 12 recovered, 0 set aside for review

    """
  with_tool(() => {
    write_file("fix.csv", notices_kept)
    expect run_command("records notices --corrections fix.csv") == CommandResult { stdout, stderr }
  })
}

test "a corrected sheet has what's kept, and not what's dropped or undecided" with scenarios {
  marked = """
    page,file_line,column,reason,original,action,line_1,line_2,line_3,line_4
    {keep_mae},
    2,16,2,a line of the label to its left runs into it,Bea Kowalski | Ash Ave | Keizer OR 97303,,Bea Kowalski,8 Ash Ave,Keizer OR 97303,
    1,7,3,"it needs 16 characters by 5 lines, and a new label has 30 by 4",Ada Greer | c/o Marion Trust | 75 State St | Suite 200 | Salem OR 97301,keep,Ada Greer,c/o Marion Trust,75 State St Suite 200,Salem OR 97301
    1,1,2,,,drop,Peter Dunn,9 Orchard Ct,Turner OR 97392,

    """
  stdout = """
                                    Ruth Abbott
                                    14 Mill Ln
                                    Salem OR 97301


    Omar Bashir                     Lena Castillo
    Bashir Hardware                 1840 Willamette Heights Dr
    220 Commercial St               Salem OR 97302
    Keizer OR 97303

    Grace Eriksen                   Hal Fujita
    57 Ferry St                     PO Box 311
    Salem OR 97301                  Keizer OR 97303


    Ada Greer                       Ivan Holt
    c/o Marion Trust                301 Pine St
    75 State St Suite 200           Turner OR 97392
    Salem OR 97301

    Carl Jensen                     Sam Lund
    66 Union St                     12 High St
    Salem OR 97301                  Salem OR 97302

    """
  with_tool(() => {
    write_file("fix.csv", marked)
    stock = "--across 2 --down 7 --width 30 --height 4 --skip 3"
    result = run_command("sheet notices --corrections fix.csv {stock} --review doubts")
    expect result.exit_code == 1 and result.stdout == "\n".repeat(5) + stdout
    expect result.stderr.lines().last_items(2) == [
      "corrections: 2 kept, 1 dropped, 1 undecided",
      "11 labels: 9 laid out, 2 set aside for review",
    ]

    // The undecided label is as it was read. The kept one that's too wide has the lines it was
    // given.
    expect read_file("doubts")?.lines() == [
      marked_header,
      "2,16,2,a line of the label to its left runs into it,"
        + "Bea Kowalski | Ash Ave | Keizer OR 97303,,Bea Kowalski,Ash Ave,Keizer OR 97303",
      `2,16,1,"it needs 32 characters by 3 lines, and a new label has 30 by 4",`
        + "Mae Ito | 4120 North Santiam River Highway8 | Turner OR 97392,,"
        + "Mae Ito,4120 North Santiam River Highway,Turner OR 97392",
    ]
  })
}

test "a heading is cut off, a footer is dropped and a record is corrected" with scenarios {
  headed = """
    Planning Division
    Ann Abbott                  Bo Bashir
    14 Mill Ln                  9 Orchard Ct
    Salem OR 97301              Turner OR 97392

    Cy Castillo                 Di Dunn
    57 Ferry St                 301 Pine St
    Salem OR 97301              Keizer OR 97303

    Ed Eriksen                  Flo Fujita
    66 Union St                 12 High St
    Salem OR 97301              Salem OR 97302


    Page 1

    """
  marked = """
    action,line_2,line_1,line_3,line_4,column,file_line,page,original
    DROP,,Page 1,,,1,15,1,Page 1
    keep,Ann Abbott,,14 Mill Ln,Salem OR 97301,1,1,1,Planning Division | Ann Abbott | 14 Mill Ln | Salem OR 97301
    keep,310 Pine St,Di Dunn,Keizer OR 97303,,2,6,1,

    """
  stdout = """
    page,file_line,column,line_1,line_2,line_3
    1,1,1,Ann Abbott,14 Mill Ln,Salem OR 97301
    1,1,2,Bo Bashir,9 Orchard Ct,Turner OR 97392
    1,6,1,Cy Castillo,57 Ferry St,Salem OR 97301
    1,6,2,Di Dunn,310 Pine St,Keizer OR 97303
    1,10,1,Ed Eriksen,66 Union St,Salem OR 97301
    1,10,2,Flo Fujita,12 High St,Salem OR 97302

    """
  with_tool(() => {
    write_file("headed", headed)
    write_file("fix.csv", marked)
    result = run_command("records headed --corrections fix.csv")
    expect result.exit_code == 0 and result.stdout == stdout
    expect result.stderr.contains("corrections: 2 kept, 1 dropped, 0 undecided\n")
  })
}

test "an item with two households is split, if both of its rows are kept" with scenarios {
  crowded = """
    Ann Abbott                  Bo Bashir
    14 Mill Ln                  9 Orchard Ct
    Salem OR 97301              Turner OR 97392




    Cy Castillo                 Ed Eriksen
    57 Ferry St                 66 Union St
    Salem OR 97301              Salem OR 97301
    Di Dunn
    301 Pine St
    Keizer OR 97303

    Flo Fujita                  Gus Greer
    12 High St                  75 State St
    Salem OR 97302              Salem OR 97301

    """
  stdout = """
    page,file_line,column,line_1,line_2,line_3
    1,1,1,Ann Abbott,14 Mill Ln,Salem OR 97301
    1,1,2,Bo Bashir,9 Orchard Ct,Turner OR 97392
    1,8,1,Cy Castillo,57 Ferry St,Salem OR 97301
    1,8,1,Di Dunn,301 Pine St,Keizer OR 97303
    1,8,2,Ed Eriksen,66 Union St,Salem OR 97301
    1,15,1,Flo Fujita,12 High St,Salem OR 97302
    1,15,2,Gus Greer,75 State St,Salem OR 97301

    """
  item = "1,8,1,this may be more than one address,"
    + "Cy Castillo | 57 Ferry St | Salem OR 97301 | Di Dunn | 301 Pine St | Keizer OR 97303"
  first_kept = "{marked_header}\n{item},keep,Cy Castillo,57 Ferry St,Salem OR 97301\n"
  command = "records crowded --row-pitch 7 --corrections fix.csv"
  with_tool(() => {
    write_file("crowded", crowded)
    write_file("fix.csv", "{first_kept}{item},keep,Di Dunn,301 Pine St,Keizer OR 97303\n")
    result = run_command(command)
    expect result.exit_code == 0 and result.stdout == stdout
    expect result.stderr.ends_with("7 labels: 7 recovered, 0 set aside for review\n")

    write_file("fix.csv", "{first_kept}{item},,Di Dunn,301 Pine St,Keizer OR 97303\n")
    expect run_command(command) == refused_with(
      "--corrections: the row on line 3 has a different action from line 2, for the same label"
    )
  })
}

test "corrections don't change which way the list runs" with scenarios {
  // The labels that are left would be in order either way.
  dropped = ["1,1,2", "1,13,2", "1,1,3", "1,7,3", "2,16,2"]
  rows = dropped.map(place => "{place},drop,\n").join("")
  with_tool(() => {
    write_file("fix.csv", "page,file_line,column,action,line_1\n{rows}")
    expect run_command("records notices --corrections fix.csv").stderr
      .contains("order: down, sorted by surname\n")
  })
}

test "a review file that hasn't been marked changes nothing" with scenarios {
  command = each("records notices", "sheet notices {two_by_two}")
  with_tool(() => {
    plain = run_command("{command} --review doubts")
    again = run_command("{command} --corrections doubts --review left")
    expect again.exit_code == 1 and again.stdout == plain.stdout
    expect read_file("left") == read_file("doubts")
  })
}

test "corrections for another print file are refused, and nothing is written" with scenarios {
  with_tool(() => {
    write_file("other", notices.replace("Mae Ito", "Kim Ito"))
    write_file("fix.csv", notices_kept)
    expect run_command("records other --corrections fix.csv -o list --review doubts")
      == refused_with(
        "--corrections: the row on line 3 has an original that isn't what its label now reads: "
          + "Kim Ito | 4120 North Santiam River Highway8 | Turner OR 97392"
      )
    expect read_file("list") is none and read_file("doubts") is none
  })
}

test "corrections are refused if they can't be read, or come with --from-records" with scenarios {
  with_tool(() => {
    expect run_command("records pair --corrections x")
      == refused_with(`"x": no such file or folder`)
    expect run_command("records pair -o list").exit_code == 0
    expect run_command("records pair --corrections list")
      == refused_with("--corrections: there's no column named action")

    write_file("fix.csv", marked_header)
    result = run_command("sheet list --from-records --corrections fix.csv {two_by_two}")
    expect result.exit_code == 2 and result.stdout == ""
    expect result.stderr.contains("can't be used with --from-records")
  })
}
