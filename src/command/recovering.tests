// Reading a print file with the records command.
import server/scenarios { CommandResult, read_file, run_command, start_command, write_file }
import ./setup { pair, refused_with, with_tool }

test "records are written in the list's order, and doubtful labels are reported" with scenarios {
  stdout = """
    page,file_line,column,line_1,line_2,line_3,line_4,line_5
    1,1,1,Ruth Abbott,14 Mill Ln,Salem OR 97301,,
    1,7,1,Omar Bashir,Bashir Hardware,220 Commercial St,Keizer OR 97303,
    1,13,1,Lena Castillo,1840 Willamette Heights Dr,Salem OR 97302,,
    1,1,2,Peter Dunn,9 Orchard Ct,Turner OR 97392,,
    1,13,2,Grace Eriksen,57 Ferry St,Salem OR 97301,,
    1,1,3,Hal Fujita,PO Box 311,Keizer OR 97303,,
    1,7,3,Ada Greer,c/o Marion Trust,75 State St,Suite 200,Salem OR 97301
    1,13,3,Ivan Holt,301 Pine St,Turner OR 97392,,
    2,22,1,Carl Jensen,66 Union St,Salem OR 97301,,
    2,22,2,Sam Lund,12 High St,Salem OR 97302,,

    """
  stderr = """
    review: page 2, file line 16, column 1: a line runs into the next column
        Mae Ito
        4120 North Santiam River Highway8
        Turner OR 97392
    review: page 2, file line 16, column 2: a line of the label to its left runs into it
        Bea Kowalski
        Ash Ave
        Keizer OR 97303
    grid: 3 across, starting at 1,28,55, with a row every 6 lines
    order: down, sorted by surname
    12 labels: 10 recovered, 2 set aside for review

    """
  with_tool(() => {
    expect run_command("records notices") == CommandResult { exit_code: 1, stdout, stderr }
  })
}

test "pages with no form feeds are found from the sorted field" with scenarios {
  printed = """
    Mae Ito                   Di Dunn
    57 Pine St                14 Mill Ln
    Salem OR 97301            Dallas OR 97304

    Bo Ray                    Zoe Abel
    9 Ash Ave                 220 Elm St
    Keizer OR 97302           Stayton OR 97305

    Sam Lund                  Hal Fox
    301 Oak St                66 Union St
    Turner OR 97303           Albany OR 97306




    Ann Webb                  Uma Gee
    8 High St                 3 Birch Ln
    Sublimity OR 97307        Scio OR 97310

    Pat Cole                  Ed Tran
    410 Ferry St              120 Park Ave
    Jefferson OR 97308        Lyons OR 97311

    Cy Ortiz                  Jo Baker
    75 State St               48 Cedar St
    Aumsville OR 97309        Monmouth OR 97312





    """
  stdout = """
    page,file_line,column,line_1,line_2,line_3
    1,1,1,Mae Ito,57 Pine St,Salem OR 97301
    1,5,1,Bo Ray,9 Ash Ave,Keizer OR 97302
    1,9,1,Sam Lund,301 Oak St,Turner OR 97303
    1,1,2,Di Dunn,14 Mill Ln,Dallas OR 97304
    1,5,2,Zoe Abel,220 Elm St,Stayton OR 97305
    1,9,2,Hal Fox,66 Union St,Albany OR 97306
    1,16,1,Ann Webb,8 High St,Sublimity OR 97307
    1,20,1,Pat Cole,410 Ferry St,Jefferson OR 97308
    1,24,1,Cy Ortiz,75 State St,Aumsville OR 97309
    1,16,2,Uma Gee,3 Birch Ln,Scio OR 97310
    1,20,2,Ed Tran,120 Park Ave,Lyons OR 97311
    1,24,2,Jo Baker,48 Cedar St,Monmouth OR 97312

    """
  with_tool(() => {
    write_file("down.prn", printed)
    result = run_command("records down.prn")
    expect result.exit_code == 0 and result.stdout == stdout
    expect result.stderr.contains("order: down pages of 15 lines, sorted by postcode")
  })
}

test "tabs and wide characters are measured, and a formula is guarded" with scenarios {
  printed = """
    山田 太郎\t\t@Home Care\r
    14 Mill Ln\t\t220 Oak St\r
    Salem, OR  97301\tKeizer OR 97303\r

    """
  stdout = """
    page,file_line,column,line_1,line_2,line_3
    1,1,1,山田 太郎,14 Mill Ln,"Salem, OR  97301"
    "1","1","2","'@Home Care","220 Oak St","Keizer OR 97303"

    """
  with_tool(() => {
    write_file("tabs.prn", printed)
    result = run_command("records tabs.prn")
    expect result.exit_code == 0 and result.stdout == stdout
    expect result.stderr.contains("starting at 1,25")
  })
}

test "a label that may have a heading is reported with that line" with scenarios {
  with_tool(() => {
    write_file("headed", "Permit list\n{pair}")
    expect run_command("records headed -o list --review doubts").exit_code == 1
    expect read_file("list")?.lines().get(1) == "1,1,2,Bo Ray,2 Oak St,Bend OR 97701"
    expect read_file("doubts")?.lines().get(1)
      == "1,1,1,one of its lines may be a page's heading or footer,"
        + "Permit list | Ann Lee | 1 Elm St | Salem OR 97301,,"
        + "Permit list,Ann Lee,1 Elm St,Salem OR 97301"
  })
}

test "a number alone on a page's last line is a footer" with scenarios {
  printed = """
    Ann Abbott              Bob Baker
    14 Mill Ln              220 Oak St
    Salem OR 97301          Keizer OR 97303



    Cy Cole                 Di Dunn
    9 Ash Ave               66 Union St
    Turner OR 97392         Salem OR 97304



    Ed Eng                  Flo Fujita
    12 High St              301 Pine St
    Salem OR 97302          Turner OR 97392

    Case 98-114


    """
  stdout = """
    page,file_line,column,line_1,line_2,line_3
    1,1,1,Ann Abbott,14 Mill Ln,Salem OR 97301
    1,1,2,Bob Baker,220 Oak St,Keizer OR 97303
    1,7,1,Cy Cole,9 Ash Ave,Turner OR 97392
    1,7,2,Di Dunn,66 Union St,Salem OR 97304
    1,13,1,Ed Eng,12 High St,Salem OR 97302
    1,13,2,Flo Fujita,301 Pine St,Turner OR 97392

    """
  with_tool(() => {
    write_file("footer.prn", printed)
    result = run_command("records footer.prn --order across")
    expect result.exit_code == 1 and result.stdout == stdout
    expect result.stderr.contains("7 labels: 6 recovered")
  })
}

test "notes that only a few labels have are set aside with those labels" with scenarios {
  printed = """
    Ann Abbott              Bob Baker
    14 Mill Ln              220 Oak St
    Salem OR 97301          Keizer OR 97303

    Permit 1001

    Cy Cole                 Di Dunn
    9 Ash Ave               66 Union St
    Turner OR 97392         Salem OR 97304



    Ed Eng                  Flo Fujita
    12 High St              301 Pine St
    Salem OR 97302          Turner OR 97392

                            Permit 1006


    """
  stdout = """
    page,file_line,column,line_1,line_2,line_3
    1,1,2,Bob Baker,220 Oak St,Keizer OR 97303
    1,7,1,Cy Cole,9 Ash Ave,Turner OR 97392
    1,7,2,Di Dunn,66 Union St,Salem OR 97304
    1,13,1,Ed Eng,12 High St,Salem OR 97302

    """
  with_tool(() => {
    write_file("few.prn", printed)
    result = run_command("records few.prn --order across")
    expect result.exit_code == 1 and result.stdout == stdout
    expect result.stderr.contains("6 labels: 4 recovered")
  })
}

test "no label is a record if a field between two could be either's" with scenarios {
  printed = """
    Ann Abbott        P-100       Bob Baker
    14 Mill Ln        Cottage 2   220 Oak St
    Salem OR 97301                Keizer OR 97303

    """
  stdout = """
    page,file_line,column,line_1

    """
  with_tool(() => {
    write_file("between.prn", printed)
    result = run_command("records between.prn")
    expect result.exit_code == 1 and result.stdout == stdout
    expect result.stderr.contains("2 labels: 0 recovered")
  })
}

test "the grid and the order can be given" with scenarios {
  with_tool(() => {
    expect run_command(
      "records pair --columns 1,17,33 --row-pitch 5 --order down --page-length 60"
    ).stderr.lines()
      == [
        "grid: 3 across, starting at 1,17,33, with a row every 5 lines",
        "order: down pages of 60 lines, as given",
        "2 labels: 2 recovered, 0 set aside for review",
      ]
    for wrong in [
      "--columns 9,9",
      "--columns 0",
      "--columns 1,",
      "--row-pitch 0",
      "--row-pitch {Int.max_value()}",
    ] {
      expect run_command("records pair {wrong}").exit_code == 2
    }
  })
}

test "an empty file has no records, and one that can't be read or written is reported"
    with scenarios {
  with_tool(() => {
    write_file("empty", "")
    expect run_command("records empty").stdout == "page,file_line,column,line_1\n"
    expect run_command("records x") == refused_with(`"x": no such file or folder`)
    write_file("coded", "Ann\n\u{1b}E")
    expect run_command("records coded")
      == refused_with("line 2 has the control code 0x1b, so its columns can't be measured")
    expect run_command("records pair -o missing/list").exit_code == 3
  })
}

test "a printer code is refused with its line's number, which counts blank lines" with scenarios {
  with_tool(() => {
    write_file("coded", "\n\u{1b}E\n{pair}\n")
    expect run_command("records coded")
      == refused_with("line 2 has the control code 0x1b, so its columns can't be measured")
  })
}

test "a reader that goes away ends the tool with 141" with scenarios {
  with_tool(() => {
    process = start_command("records pair")
    process.close_output()
    expect process.wait_for_exit(1m) == 141
  })
}
