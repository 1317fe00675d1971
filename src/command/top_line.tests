// Printing a line above every address with --top-line.
import server/scenarios { read_file, run_command, write_file }
import ./setup { marked_header, six, six_marked, two_by_two, with_tool }

const service_line = "--top-line 'ADDRESS SERVICE REQUESTED'"

test "the top line is printed above every address" with scenarios {
  stdout = """
    ADDRESS SERVICE REQUESTED       ADDRESS SERVICE REQUESTED
    Ann Abbott                      Bo Bashir
    14 Mill Ln                      220 Ferry St
    Salem OR 97301                  Keizer OR 97303


    ADDRESS SERVICE REQUESTED       ADDRESS SERVICE REQUESTED
    Cal Castillo                    Dee Dunn
    9 Orchard Ct                    57 Pine St
    Turner OR 97392                 Salem OR 97302


    ADDRESS SERVICE REQUESTED       ADDRESS SERVICE REQUESTED
    Ed Eriksen                      Fay Fujita
    PO Box 311                      66 Union St
    Keizer OR 97303                 Salem OR 97301

    """
  with_tool(() => {
    write_file("six", six)
    result = run_command("sheet six --across 2 --down 7 --width 30 --height 5 {service_line}")
    expect result.exit_code == 0 and result.stdout == stdout
    expect result.stderr.ends_with("6 labels: 6 laid out, 0 set aside for review\n")
  })
}

test "a top line leaves the labels where they were on the sheet" with scenarios {
  stdout = """


                               Case LU-27-014
                               Bo Bashir
                               220 Ferry St
                               Keizer OR 97303

       Case LU-27-014          Case LU-27-014
       Ann Abbott              Cal Castillo
       14 Mill Ln              9 Orchard Ct
       Salem OR 97301          Turner OR 97392
    \u{c}

       Case LU-27-014          Case LU-27-014
       Dee Dunn                Fay Fujita
       57 Pine St              66 Union St
       Salem OR 97302          Salem OR 97301

       Case LU-27-014
       Ed Eriksen
       PO Box 311
       Keizer OR 97303

    """
  stock = "--across 2 --down 2 --width 20 --height 5 --fill down --skip 1"
  spacing = "--left-margin 3 --top-margin 2 --column-gap 4 --row-gap 0"
  with_tool(() => {
    write_file("six", six)
    result = run_command("sheet six {stock} {spacing} --top-line 'Case LU-27-014'")
    expect result.exit_code == 0 and result.stdout == stdout
  })
}

test "a top line is trimmed, keeps its inner spaces, and goes above records" with scenarios {
  list = """
    action,line_1,line_2,line_3
    ,Ann Abbott,14 Mill Ln,Salem OR 97301
    drop,NOTICE LIST,,
    keep,Bo Bashir,220 Ferry St,Keizer OR 97303
    ,Cal Castillo,9 Orchard Ct,Turner OR 97392

    """
  stdout = """
    公告  Case 14             公告  Case 14
    Ann Abbott                Bo Bashir
    14 Mill Ln                220 Ferry St
    Salem OR 97301            Keizer OR 97303



    公告  Case 14
    Cal Castillo
    9 Orchard Ct
    Turner OR 97392

    """
  stock = "--across 2 --down 3 --width 24 --height 6"
  with_tool(() => {
    write_file("list", list)
    result = run_command("sheet list --from-records {stock} --top-line '  公告  Case 14 '")
    expect result.exit_code == 0 and result.stdout == stdout
  })
}

test "an address that already begins with the top line keeps its own" with scenarios {
  with_tool(() => {
    write_file("list", "line_1,line_2\nCase 14,Ann Lee\n")
    expect run_command("sheet list --from-records {two_by_two} --top-line 'Case 14'").stdout
      == "Case 14\nCase 14\nAnn Lee\n"
  })
}

test "a label that's in doubt gets no top line" with scenarios {
  list = """
    Ann Abbott                Bo Bashir
    14 Mill Ln                220 Ferry St
    Salem OR 97301            Keizer OR 97303


    Cal Castillo              Dee Dunn
    9 Orchard Ct              57 Pine St
    Turner OR 97392           Salem OR 97302


    Mae Ito                   Bea Kowalski
    4120 North Santiam River Highway8 Ash Ave
    Turner OR 97392           Keizer OR 97303


    Sam Lund                  Uma Vance
    12 High St                75 State St
    Salem OR 97302            Salem OR 97301

    """
  stdout = """
    ADDRESS SERVICE REQUESTED             ADDRESS SERVICE REQUESTED             ADDRESS SERVICE REQUESTED
    Ann Abbott                            Bo Bashir                             Cal Castillo
    14 Mill Ln                            220 Ferry St                          9 Orchard Ct
    Salem OR 97301                        Keizer OR 97303                       Turner OR 97392


    ADDRESS SERVICE REQUESTED             ADDRESS SERVICE REQUESTED             ADDRESS SERVICE REQUESTED
    Dee Dunn                              Sam Lund                              Uma Vance
    57 Pine St                            12 High St                            75 State St
    Salem OR 97302                        Salem OR 97302                        Salem OR 97301

    """
  with_tool(() => {
    write_file("list", list)
    result = run_command("sheet list --across 3 --down 4 --width 36 --height 5 {service_line}")
    expect result.exit_code == 1 and result.stdout == stdout
    expect result.stderr.contains("2 set aside") and not result.stderr.contains("SERVICE")
  })
}

test "each address of a split label gets the top line" with scenarios {
  stdout = """
    ADDRESS SERVICE REQUESTED       ADDRESS SERVICE REQUESTED
    Ann Abbott                      Cal Castillo
    14 Mill Ln                      9 Orchard Ct
    Salem OR 97301                  Turner OR 97392


    ADDRESS SERVICE REQUESTED       ADDRESS SERVICE REQUESTED
    Eva Castillo                    Dee Dunn
    11 Orchard Ct                   57 Pine St
    Turner OR 97392                 Salem OR 97302


    ADDRESS SERVICE REQUESTED       ADDRESS SERVICE REQUESTED
    Ed Eriksen                      Fay Fujita
    PO Box 311                      66 Union St
    Keizer OR 97303                 Salem OR 97301

    """
  command = "sheet six --across 2 --down 7 --width 30 --height 5 {service_line}"
  header = "page,file_line,column,reason,original,action,line_1\n"
  with_tool(() => {
    write_file("six", six)
    write_file("fix.csv", six_marked)
    write_file("doubts", "{header}1,1,1,it has only one line,NOTICE LIST,,NOTICE LIST\n")
    result = run_command("{command} --corrections fix.csv --review doubts")
    expect result.exit_code == 0 and result.stdout == stdout
    expect result.stderr.contains("2 kept, 1 dropped") and read_file("doubts") == header
  })
}

test "an address with no room for the top line is reported, and later gets it once" with scenarios {
  source = each("pair --corrections fix.csv", "fix.csv --from-records")
  stdout = """
    ADDRESS SERVICE REQUESTED  ADDRESS SERVICE REQUESTED
    Ann Lee                    Bo Ray
    1 Elm St                   2 Oak St
    Salem OR 97301             Bend OR 97701

    """
  reason = "with the top line, it needs 25 characters by 4 lines, and a new label has 25 by 3"
  review = """
    {marked_header}
    1,1,1,"{reason}",Ann Lee | 1 Elm St | Salem OR 97301,,Ann Lee,1 Elm St,Salem OR 97301
    1,1,2,"{reason}",Bo Ray | 2 Oak St | Bend OR 97701,,Bo Ray,2 Oak St,Bend OR 97701

    """
  options = "--across 2 --down 2 {service_line} --review doubts"
  with_tool(() => {
    cramped = run_command("sheet pair {options} --width 25 --height 3")
    expect cramped.exit_code == 1 and cramped.stdout == "" and read_file("doubts") == review

    write_file("fix.csv", review.replace(",,", ",keep,"))
    roomy = run_command("sheet {source} {options} --width 25 --height 4")
    expect roomy.exit_code == 0 and roomy.stdout == stdout
  })
}

test "a top line that's blank or has a control code is refused" with scenarios {
  text = each(
    "",
    "   ",
    "\u{a0}\u{3000}",
    "Case 14\nFirst notice",
    "Case 14\n",
    "\tCase 14",
    "Case\r14",
    "Case\u{c}14",
    "\u{1b}E",
    "Case\u{7f}",
    "Case\u{85}",
    "Case\u{2028}14",
  )
  with_tool(() => {
    result = run_command("sheet pair {two_by_two} --top-line '{text}' -o new --review doubts")
    expect result.exit_code == 2 and result.stdout == "" and result.stderr.contains("top-line")
    expect read_file("new") is none and read_file("doubts") is none
  })
}

test "a top line that's wider than the label is refused, and nothing is written" with scenarios {
  (fitting, too_wide) =
    each(("Case LU-27-014", "Case LU-27-0145"), ("  公告  Case 145 ", "公告  Case 1456 "))
  source = each("pair", "list --from-records")
  with_tool(() => {
    write_file("list", "line_1,line_2\nAnn Lee,Salem OR 97301\n")
    write_file("old", "The last mailing")
    command = "sheet {source} --across 2 --down 2 --width 14 --height 4 -o old --review doubts"
    result = run_command("{command} --top-line '{too_wide}'")
    expect result.exit_code == 2 and result.stdout == "" and result.stderr.contains("top-line")
    expect read_file("old") == "The last mailing" and read_file("doubts") is none
    expect run_command("{command} --top-line '{fitting}'").exit_code == 0
  })
}

test "only sheet takes a top line" with scenarios {
  with_tool(() => {
    expect run_command("sheet --help").stdout.contains("--top-line TEXT")
    result = run_command("records pair {service_line}")
    expect result.exit_code == 2 and result.stdout == "" and result.stderr.contains("top-line")
  })
}
