// These tests run the real main on a simulated machine.
import file_details
import server/scenarios {
  CommandResult, check_all_or_nothing, check_concurrent, read_file, run_command, start_command,
  write_file,
}

const notices: Str = embed "../examples/notices.prn"
const pair = "Ann Lee         Bo Ray\n1 Elm St        2 Oak St\nSalem OR 97301  Bend OR 97701\n"

fn with_tool(scene: fn()) {
  scenarios.run(main, autostart: false, files: [("notices", notices), ("pair", pair)], scene)
}

fn refused_with(message: Str) -> CommandResult {
  CommandResult { exit_code: 2, stderr: "labels: {message}\n" }
}

test "records are written in the list's order, and doubtful labels are reported" with scenarios {
  stdout = """
    page,file_line,column,line_1,line_2,line_3,line_4,line_5
    1,1,1,Ruth Abbott,14 Mill Ln,Salem OR 97301,,
    1,7,1,Omar Bashir,Bashir Hardware,220 Commercial St,Keizer OR 97303,
    1,13,1,Lena Castillo,1840 Willamette Heights Dr,Salem OR 97302,,
    1,1,2,Peter Dunn,9 Orchard Ct,Turner OR 97392,,
    1,13,2,Grace Eriksen,57 Ferry St,Salem OR 97301,,
    1,1,3,Hal Fujita,PO Box 311,Keizer OR 97303,,
    1,7,3,Ada Greer,c/o Marion Trust,75 State St,Suite 200,Salem OR 97301
    1,13,3,Ivan Holt,301 Pine St,Turner OR 97392,,
    2,22,1,Carl Jensen,66 Union St,Salem OR 97301,,
    2,22,2,Sam Lund,12 High St,Salem OR 97302,,

    """
  stderr = """
    review: page 2, file line 16, column 1: a line runs into the next column
        Mae Ito
        4120 North Santiam River Highway8
        Turner OR 97392
    review: page 2, file line 16, column 2: a line of the label to its left runs into it
        Bea Kowalski
        Ash Ave
        Keizer OR 97303
    grid: 3 across, starting at 1,28,55, with a row every 6 lines
    order: down, sorted by surname
    12 labels: 10 recovered, 2 set aside for review

    """
  with_tool(() => {
    expect run_command("records notices") == CommandResult { exit_code: 1, stdout, stderr }
  })
}

test "a label that may have a heading is reported with that line" with scenarios {
  with_tool(() => {
    write_file("headed", "Permit list\n{pair}")
    expect run_command("records headed -o list --review doubts").exit_code == 1
    expect read_file("list")?.lines().get(1) == "1,1,2,Bo Ray,2 Oak St,Bend OR 97701"
    expect read_file("doubts")?.lines().get(1)
      == "1,1,1,one of its lines may be a page's heading or footer,"
        + "Permit list | Ann Lee | 1 Elm St | Salem OR 97301,,"
        + "Permit list,Ann Lee,1 Elm St,Salem OR 97301"
  })
}

test "the review file is rewritten even when nothing is set aside" with scenarios {
  with_tool(() => {
    expect run_command("records notices -o list --review doubts").exit_code == 1
    expect read_file("list")?.lines().size == 11
    expect read_file("doubts")?.lines().get(1)
      == "2,16,1,a line runs into the next column,"
        + "Mae Ito | 4120 North Santiam River Highway8 | Turner OR 97392,,"
        + "Mae Ito,4120 North Santiam River Highway8,Turner OR 97392"
    expect run_command("records pair -o list --review doubts").exit_code == 0
    expect read_file("doubts") == "page,file_line,column,reason,original,action,line_1\n"
  })
}

test "the grid and the order can be given" with scenarios {
  with_tool(() => {
    expect run_command(
      "records pair --columns 1,17,33 --row-pitch 5 --order down --page-length 60"
    ).stderr.lines()
      == [
        "grid: 3 across, starting at 1,17,33, with a row every 5 lines",
        "order: down pages of 60 lines, as given",
        "2 labels: 2 recovered, 0 set aside for review",
      ]
    for wrong in [
      "--columns 9,9",
      "--columns 0",
      "--columns 1,",
      "--row-pitch 0",
      "--row-pitch {Int.max_value()}",
    ] {
      expect run_command("records pair {wrong}").exit_code == 2
    }
  })
}

test "the print file is never overwritten, and nor is one output by the other" with scenarios {
  with_tool(() => {
    expect run_command("records pair -o ./pair") == refused_with("--out would overwrite the input")
    expect run_command("records pair --review pair")
      == refused_with("--review would overwrite the input")
    expect run_command("records pair -o new --review ./new")
      == refused_with("--out and --review are the same file")
    expect read_file("pair") == pair
  })
}

test "empty, unreadable and unwritable files" with scenarios {
  with_tool(() => {
    write_file("empty", "")
    expect run_command("records empty").stdout == "page,file_line,column,line_1\n"
    expect run_command("records x") == refused_with(`"x": no such file or folder`)
    write_file("coded", "Ann\n\u{1b}E")
    expect run_command("records coded")
      == refused_with("line 2 has the control code 0x1b, so its columns can't be measured")
    expect run_command("records pair -o missing/list").exit_code == 3
  })
}

test "whatever fails, the output file is the old one or the new one" with scenarios {
  with_tool(() => check_all_or_nothing("records pair -o list"))
}

test "two runs that write one file act as if one ran after the other" with scenarios {
  with_tool(() => check_concurrent("records pair -o list", "records notices -o list"))
}

test "a reader that goes away ends the tool with 141" with scenarios {
  with_tool(() => {
    process = start_command("records pair")
    process.close_output()
    expect process.wait_for_exit(1m) == 141
  })
}

const two_by_two = "--across 2 --down 2 --width 14 --height 3"

test "a sheet starts on partly used stock" with scenarios {
  with_tool(() => {
    result = run_command("sheet pair {two_by_two} --skip 3")
    expect result.exit_code == 0
    expect result.stdout.lines() == [
      "",
      "",
      "",
      "",
      "                Ann Lee",
      "                1 Elm St",
      "                Salem OR 97301",
      "\u{c}Bo Ray",
      "2 Oak St",
      "Bend OR 97701",
    ]
    for wrong in ["--skip 4", "--skip -1", "--width 0"] {
      expect run_command("sheet pair {two_by_two} {wrong}").exit_code == 2
    }
  })
}

test "the stock's gaps, margins and direction are followed" with scenarios {
  spacing = "--column-gap 1 --row-gap 0 --left-margin 3 --top-margin 2 --fill down --skip 1"
  with_tool(() => {
    expect run_command("sheet pair {two_by_two} {spacing}").stdout.lines() == [
      "",
      "",
      "                  Bo Ray",
      "                  2 Oak St",
      "                  Bend OR 97701",
      "   Ann Lee",
      "   1 Elm St",
      "   Salem OR 97301",
    ]
  })
}

test "what's too large or in doubt is reported, and isn't printed" with scenarios {
  with_tool(() => {
    result = run_command("sheet notices --across 2 --down 5 --width 25 --height 4")
    expect result.exit_code == 1
    for name in ["Castillo", "Greer", "Ito", "Kowalski"] {
      expect result.stderr.contains(name) and not result.stdout.contains(name)
    }

    expect result.stderr.contains("it needs 26 characters by 3 lines, and a new label has 25 by 4")
    expect result.stderr.ends_with("12 labels: 8 laid out, 4 set aside for review\n")
  })
}

test "a sheet can be made from records" with scenarios {
  with_tool(() => {
    expect run_command("records pair -o list").exit_code == 0
    expect run_command("sheet list --from-records {two_by_two}") == CommandResult {
      stdout: run_command("sheet pair {two_by_two}").stdout,
      stderr: "2 labels: 2 laid out, 0 set aside for review\n",
    }

    expect run_command("sheet pair --from-records {two_by_two}")
      == refused_with("the records have no column line_1")
  })
}

test "a sheet that's made from a review file leaves out what's dropped" with scenarios {
  marked = """
    page,file_line,column,reason,original,action,line_1,line_2,line_3
    2,16,1,a line runs into the next column,Mae Ito | 4120 North Santiam River Highway8 | Turner OR 97392,keep,Mae Ito,4120 North Santiam River Highway,Turner OR 97392
    2,28,1,one line is too little for an address,Page 2,drop,Page 2,,
    2,16,2,a line of the label to its left runs into it,Bea Kowalski | Ash Ave | Keizer OR 97303,,Bea Kowalski,8 Ash Ave,Keizer OR 97303

    """
  stdout = """
    Mae Ito                              Bea Kowalski
    4120 North Santiam River Highway     8 Ash Ave
    Turner OR 97392                      Keizer OR 97303

    """
  with_tool(() => {
    write_file("fix.csv", marked)
    expect run_command("sheet fix.csv --from-records --across 2 --down 7 --width 35 --height 4")
      == CommandResult { stdout, stderr: "2 labels: 2 laid out, 0 set aside for review\n" }
  })
}

const marked_header = "page,file_line,column,reason,original,action,line_1,line_2,line_3"

const keep_mae = "2,16,1,a line runs into the next column,"
  + "Mae Ito | 4120 North Santiam River Highway8 | Turner OR 97392,keep,"
  + "Mae Ito,4120 North Santiam River Highway,Turner OR 97392"

const keep_bea = "2,16,2,a line of the label to its left runs into it,"
  + "Bea Kowalski | Ash Ave | Keizer OR 97303, Keep,Bea Kowalski,8 Ash Ave,Keizer OR 97303"

const notices_kept = "\u{feff}{marked_header}\r\n{keep_bea}\r\n{keep_mae}\r\n,,,,,,,,\r\n"

test "kept labels take their turns in the list, and nothing is left to review" with scenarios {
  stdout = """
    page,file_line,column,line_1,line_2,line_3,line_4,line_5
    1,1,1,Ruth Abbott,14 Mill Ln,Salem OR 97301,,
    1,7,1,Omar Bashir,Bashir Hardware,220 Commercial St,Keizer OR 97303,
    1,13,1,Lena Castillo,1840 Willamette Heights Dr,Salem OR 97302,,
    1,1,2,Peter Dunn,9 Orchard Ct,Turner OR 97392,,
    1,13,2,Grace Eriksen,57 Ferry St,Salem OR 97301,,
    1,1,3,Hal Fujita,PO Box 311,Keizer OR 97303,,
    1,7,3,Ada Greer,c/o Marion Trust,75 State St,Suite 200,Salem OR 97301
    1,13,3,Ivan Holt,301 Pine St,Turner OR 97392,,
    2,16,1,Mae Ito,4120 North Santiam River Highway,Turner OR 97392,,
    2,22,1,Carl Jensen,66 Union St,Salem OR 97301,,
    2,16,2,Bea Kowalski,8 Ash Ave,Keizer OR 97303,,
    2,22,2,Sam Lund,12 High St,Salem OR 97302,,

    """
  stderr = """
    grid: 3 across, starting at 1,28,55, with a row every 6 lines
    order: down, sorted by surname
    corrections: 2 kept, 0 dropped, 0 undecided
    12 labels: 12 recovered, 0 set aside for review

    """
  with_tool(() => {
    write_file("fix.csv", notices_kept)
    expect run_command("records notices --corrections fix.csv") == CommandResult { stdout, stderr }
  })
}

test "corrections for another print file are refused, and nothing is written" with scenarios {
  with_tool(() => {
    write_file("other", notices.replace("Mae Ito", "Kim Ito"))
    write_file("fix.csv", notices_kept)
    expect run_command("records other --corrections fix.csv -o list --review doubts")
      == refused_with(
        "--corrections: the row on line 3 has an original that isn't what its label now reads: "
          + "Kim Ito | 4120 North Santiam River Highway8 | Turner OR 97392"
      )
    expect read_file("list") is none and read_file("doubts") is none
  })
}

test "the corrections are never overwritten, and nor is the print file" with scenarios {
  output = each("--out", "--review")
  with_tool(() => {
    write_file("fix.csv", notices_kept)
    for command in ["records notices", "sheet notices {two_by_two}"] {
      for name in ["fix.csv", "./fix.csv"] {
        expect run_command("{command} --corrections fix.csv {output} {name}")
          == refused_with("{output} would overwrite the corrections")
      }

      expect run_command("{command} --corrections fix.csv {output} notices")
        == refused_with("{output} would overwrite the input")
    }

    expect read_file("fix.csv") == notices_kept and read_file("notices") == notices
  })
}

test "corrections are refused if they can't be read, or come with --from-records" with scenarios {
  with_tool(() => {
    expect run_command("records pair --corrections x")
      == refused_with(`"x": no such file or folder`)
    expect run_command("records pair -o list").exit_code == 0
    expect run_command("records pair --corrections list")
      == refused_with("--corrections: there's no column named action")

    write_file("fix.csv", marked_header)
    result = run_command("sheet list --from-records --corrections fix.csv {two_by_two}")
    expect result.exit_code == 2 and result.stdout == ""
    expect result.stderr.contains("can't be used with --from-records")
  })
}

test "a corrected sheet has what's kept, and not what's dropped or undecided" with scenarios {
  marked = """
    page,file_line,column,reason,original,action,line_1,line_2,line_3,line_4
    {keep_mae},
    2,16,2,a line of the label to its left runs into it,Bea Kowalski | Ash Ave | Keizer OR 97303,,Bea Kowalski,8 Ash Ave,Keizer OR 97303,
    1,7,3,"it needs 16 characters by 5 lines, and a new label has 30 by 4",Ada Greer | c/o Marion Trust | 75 State St | Suite 200 | Salem OR 97301,keep,Ada Greer,c/o Marion Trust,75 State St Suite 200,Salem OR 97301
    1,1,2,,,drop,Peter Dunn,9 Orchard Ct,Turner OR 97392,

    """
  stdout = """
                                    Ruth Abbott
                                    14 Mill Ln
                                    Salem OR 97301


    Omar Bashir                     Lena Castillo
    Bashir Hardware                 1840 Willamette Heights Dr
    220 Commercial St               Salem OR 97302
    Keizer OR 97303

    Grace Eriksen                   Hal Fujita
    57 Ferry St                     PO Box 311
    Salem OR 97301                  Keizer OR 97303


    Ada Greer                       Ivan Holt
    c/o Marion Trust                301 Pine St
    75 State St Suite 200           Turner OR 97392
    Salem OR 97301

    Carl Jensen                     Sam Lund
    66 Union St                     12 High St
    Salem OR 97301                  Salem OR 97302

    """
  with_tool(() => {
    write_file("fix.csv", marked)
    stock = "--across 2 --down 7 --width 30 --height 4 --skip 3"
    result = run_command("sheet notices --corrections fix.csv {stock} --review doubts")
    expect result.exit_code == 1 and result.stdout == "\n".repeat(5) + stdout
    expect result.stderr.lines().last_items(2) == [
      "corrections: 2 kept, 1 dropped, 1 undecided",
      "11 labels: 9 laid out, 2 set aside for review",
    ]

    // The undecided label is as it was read. The kept one that's too wide has the lines it was
    // given.
    expect read_file("doubts")?.lines() == [
      marked_header,
      "2,16,2,a line of the label to its left runs into it,"
        + "Bea Kowalski | Ash Ave | Keizer OR 97303,,Bea Kowalski,Ash Ave,Keizer OR 97303",
      `2,16,1,"it needs 32 characters by 3 lines, and a new label has 30 by 4",`
        + "Mae Ito | 4120 North Santiam River Highway8 | Turner OR 97392,,"
        + "Mae Ito,4120 North Santiam River Highway,Turner OR 97392",
    ]
  })
}

test "a heading is cut off, a footer is dropped and a record is corrected" with scenarios {
  headed = """
    Planning Division
    Ann Abbott                  Bo Bashir
    14 Mill Ln                  9 Orchard Ct
    Salem OR 97301              Turner OR 97392

    Cy Castillo                 Di Dunn
    57 Ferry St                 301 Pine St
    Salem OR 97301              Keizer OR 97303

    Ed Eriksen                  Flo Fujita
    66 Union St                 12 High St
    Salem OR 97301              Salem OR 97302


    Page 1

    """
  marked = """
    action,line_2,line_1,line_3,line_4,column,file_line,page,original
    DROP,,Page 1,,,1,15,1,Page 1
    keep,Ann Abbott,,14 Mill Ln,Salem OR 97301,1,1,1,Planning Division | Ann Abbott | 14 Mill Ln | Salem OR 97301
    keep,310 Pine St,Di Dunn,Keizer OR 97303,,2,6,1,

    """
  stdout = """
    page,file_line,column,line_1,line_2,line_3
    1,1,1,Ann Abbott,14 Mill Ln,Salem OR 97301
    1,1,2,Bo Bashir,9 Orchard Ct,Turner OR 97392
    1,6,1,Cy Castillo,57 Ferry St,Salem OR 97301
    1,6,2,Di Dunn,310 Pine St,Keizer OR 97303
    1,10,1,Ed Eriksen,66 Union St,Salem OR 97301
    1,10,2,Flo Fujita,12 High St,Salem OR 97302

    """
  with_tool(() => {
    write_file("headed", headed)
    write_file("fix.csv", marked)
    result = run_command("records headed --corrections fix.csv")
    expect result.exit_code == 0 and result.stdout == stdout
    expect result.stderr.contains("corrections: 2 kept, 1 dropped, 0 undecided\n")
  })
}

test "an item with two households is split, if both of its rows are kept" with scenarios {
  crowded = """
    Ann Abbott                  Bo Bashir
    14 Mill Ln                  9 Orchard Ct
    Salem OR 97301              Turner OR 97392




    Cy Castillo                 Ed Eriksen
    57 Ferry St                 66 Union St
    Salem OR 97301              Salem OR 97301
    Di Dunn
    301 Pine St
    Keizer OR 97303

    Flo Fujita                  Gus Greer
    12 High St                  75 State St
    Salem OR 97302              Salem OR 97301

    """
  stdout = """
    page,file_line,column,line_1,line_2,line_3
    1,1,1,Ann Abbott,14 Mill Ln,Salem OR 97301
    1,1,2,Bo Bashir,9 Orchard Ct,Turner OR 97392
    1,8,1,Cy Castillo,57 Ferry St,Salem OR 97301
    1,8,1,Di Dunn,301 Pine St,Keizer OR 97303
    1,8,2,Ed Eriksen,66 Union St,Salem OR 97301
    1,15,1,Flo Fujita,12 High St,Salem OR 97302
    1,15,2,Gus Greer,75 State St,Salem OR 97301

    """
  item = "1,8,1,this may be more than one address,"
    + "Cy Castillo | 57 Ferry St | Salem OR 97301 | Di Dunn | 301 Pine St | Keizer OR 97303"
  first_kept = "{marked_header}\n{item},keep,Cy Castillo,57 Ferry St,Salem OR 97301\n"
  command = "records crowded --row-pitch 7 --corrections fix.csv"
  with_tool(() => {
    write_file("crowded", crowded)
    write_file("fix.csv", "{first_kept}{item},keep,Di Dunn,301 Pine St,Keizer OR 97303\n")
    result = run_command(command)
    expect result.exit_code == 0 and result.stdout == stdout
    expect result.stderr.ends_with("7 labels: 7 recovered, 0 set aside for review\n")

    write_file("fix.csv", "{first_kept}{item},,Di Dunn,301 Pine St,Keizer OR 97303\n")
    expect run_command(command) == refused_with(
      "--corrections: the row on line 3 has a different action from line 2, for the same label"
    )
  })
}

test "corrections don't change which way the list runs" with scenarios {
  // The labels that are left would be in order either way.
  dropped = ["1,1,2", "1,13,2", "1,1,3", "1,7,3", "2,16,2"]
  rows = dropped.map(place => "{place},drop,\n").join("")
  with_tool(() => {
    write_file("fix.csv", "page,file_line,column,action,line_1\n{rows}")
    expect run_command("records notices --corrections fix.csv").stderr
      .contains("order: down, sorted by surname\n")
  })
}

test "a review file that hasn't been marked changes nothing" with scenarios {
  command = each("records notices", "sheet notices {two_by_two}")
  with_tool(() => {
    plain = run_command("{command} --review doubts")
    again = run_command("{command} --corrections doubts --review left")
    expect again.exit_code == 1 and again.stdout == plain.stdout
    expect read_file("left") == read_file("doubts")
  })
}

const six = """
  Ann Abbott                Bo Bashir                 Cal Castillo
  14 Mill Ln                220 Ferry St              9 Orchard Ct
  Salem OR 97301            Keizer OR 97303           Turner OR 97392


  Dee Dunn                  Ed Eriksen                Fay Fujita
  57 Pine St                PO Box 311                66 Union St
  Salem OR 97302            Keizer OR 97303           Salem OR 97301

  """

const six_marked = """
  {marked_header}
  1,1,2,,,drop,,,
  1,1,3,,,keep,Cal Castillo,9 Orchard Ct,Turner OR 97392
  1,1,3,,,keep,Eva Castillo,11 Orchard Ct,Turner OR 97392

  """

test "a marked-up file is never overwritten, and the other output isn't written" with scenarios {
  command = each("records six", "sheet six {two_by_two}", "records notices --corrections other.csv")
  (output, other) = each(("--out", "--review"), ("--review", "--out"))
  with_tool(() => {
    write_file("six", six)
    write_file("fix.csv", six_marked)
    write_file("other.csv", notices_kept)
    refusal = refused_with("{output} would overwrite a file that has actions marked in it")
    expect run_command("{command} {output} fix.csv") == refusal
    expect run_command("{command} {output} fix.csv {other} new") == refusal
    expect read_file("fix.csv") == six_marked and read_file("new") is none
  })
}

test "a file that isn't marked up is replaced" with scenarios {
  output = each("--out", "--review")
  before = each("{marked_header}\n1,1,1,short,LIST, ,LIST,,\n", notices, "\"action\nkeep", "")
  with_tool(() => {
    write_file("old", before)
    expect run_command("records pair {output} old").exit_code == 0
    expect run_command("records pair {output} new").exit_code == 0
    expect read_file("old") == read_file("new")
  })
}

test "a file that can't be read isn't taken to be unmarked" with scenarios {
  with_tool(() => {
    write_file("fix.csv", six_marked)
    scenarios.main_host().edit_disk(disk => {
      with Fs, Disk, FileInfo, FileControl = edit disk { file_details.chmod("fix.csv", 0o200) }
    })

    expect run_command("records pair --review fix.csv") == refused_with(
      `can't tell whether --review would overwrite a marked-up file: "fix.csv": access is denied`
    )
    expect read_file("fix.csv") == six_marked
  })
}

const service_line = "--top-line 'ADDRESS SERVICE REQUESTED'"

test "the top line is printed above every address" with scenarios {
  stdout = """
    ADDRESS SERVICE REQUESTED       ADDRESS SERVICE REQUESTED
    Ann Abbott                      Bo Bashir
    14 Mill Ln                      220 Ferry St
    Salem OR 97301                  Keizer OR 97303


    ADDRESS SERVICE REQUESTED       ADDRESS SERVICE REQUESTED
    Cal Castillo                    Dee Dunn
    9 Orchard Ct                    57 Pine St
    Turner OR 97392                 Salem OR 97302


    ADDRESS SERVICE REQUESTED       ADDRESS SERVICE REQUESTED
    Ed Eriksen                      Fay Fujita
    PO Box 311                      66 Union St
    Keizer OR 97303                 Salem OR 97301

    """
  with_tool(() => {
    write_file("six", six)
    result = run_command("sheet six --across 2 --down 7 --width 30 --height 5 {service_line}")
    expect result.exit_code == 0 and result.stdout == stdout
    expect result.stderr.ends_with("6 labels: 6 laid out, 0 set aside for review\n")
  })
}

test "a top line that's blank or has a control code is refused" with scenarios {
  text = each(
    "",
    "   ",
    "\u{a0}\u{3000}",
    "Case 14\nFirst notice",
    "Case 14\n",
    "\tCase 14",
    "Case\r14",
    "Case\u{c}14",
    "\u{1b}E",
    "Case\u{7f}",
    "Case\u{85}",
    "Case\u{2028}14",
  )
  with_tool(() => {
    result = run_command("sheet pair {two_by_two} --top-line '{text}' -o new --review doubts")
    expect result.exit_code == 2 and result.stdout == "" and result.stderr.contains("top-line")
    expect read_file("new") is none and read_file("doubts") is none
  })
}

test "a top line that's wider than the label is refused, and nothing is written" with scenarios {
  (fitting, too_wide) =
    each(("Case LU-27-014", "Case LU-27-0145"), ("  公告  Case 145 ", "公告  Case 1456 "))
  source = each("pair", "list --from-records")
  with_tool(() => {
    write_file("list", "line_1,line_2\nAnn Lee,Salem OR 97301\n")
    write_file("old", "The last mailing")
    command = "sheet {source} --across 2 --down 2 --width 14 --height 4 -o old --review doubts"
    result = run_command("{command} --top-line '{too_wide}'")
    expect result.exit_code == 2 and result.stdout == "" and result.stderr.contains("top-line")
    expect read_file("old") == "The last mailing" and read_file("doubts") is none
    expect run_command("{command} --top-line '{fitting}'").exit_code == 0
  })
}

test "an address that already begins with the top line keeps its own" with scenarios {
  with_tool(() => {
    write_file("list", "line_1,line_2\nCase 14,Ann Lee\n")
    expect run_command("sheet list --from-records {two_by_two} --top-line 'Case 14'").stdout
      == "Case 14\nCase 14\nAnn Lee\n"
  })
}

test "only sheet takes a top line" with scenarios {
  with_tool(() => {
    expect run_command("sheet --help").stdout.contains("--top-line TEXT")
    result = run_command("records pair {service_line}")
    expect result.exit_code == 2 and result.stdout == "" and result.stderr.contains("top-line")
  })
}

test "a top line leaves the labels where they were on the sheet" with scenarios {
  stdout = """


                               Case LU-27-014
                               Bo Bashir
                               220 Ferry St
                               Keizer OR 97303

       Case LU-27-014          Case LU-27-014
       Ann Abbott              Cal Castillo
       14 Mill Ln              9 Orchard Ct
       Salem OR 97301          Turner OR 97392
    \u{c}

       Case LU-27-014          Case LU-27-014
       Dee Dunn                Fay Fujita
       57 Pine St              66 Union St
       Salem OR 97302          Salem OR 97301

       Case LU-27-014
       Ed Eriksen
       PO Box 311
       Keizer OR 97303

    """
  stock = "--across 2 --down 2 --width 20 --height 5 --fill down --skip 1"
  spacing = "--left-margin 3 --top-margin 2 --column-gap 4 --row-gap 0"
  with_tool(() => {
    write_file("six", six)
    result = run_command("sheet six {stock} {spacing} --top-line 'Case LU-27-014'")
    expect result.exit_code == 0 and result.stdout == stdout
  })
}

test "a top line is trimmed, keeps its inner spaces, and goes above records" with scenarios {
  list = """
    action,line_1,line_2,line_3
    ,Ann Abbott,14 Mill Ln,Salem OR 97301
    drop,NOTICE LIST,,
    keep,Bo Bashir,220 Ferry St,Keizer OR 97303
    ,Cal Castillo,9 Orchard Ct,Turner OR 97392

    """
  stdout = """
    公告  Case 14             公告  Case 14
    Ann Abbott                Bo Bashir
    14 Mill Ln                220 Ferry St
    Salem OR 97301            Keizer OR 97303



    公告  Case 14
    Cal Castillo
    9 Orchard Ct
    Turner OR 97392

    """
  stock = "--across 2 --down 3 --width 24 --height 6"
  with_tool(() => {
    write_file("list", list)
    result = run_command("sheet list --from-records {stock} --top-line '  公告  Case 14 '")
    expect result.exit_code == 0 and result.stdout == stdout
  })
}

test "a label that's in doubt gets no top line" with scenarios {
  list = """
    Ann Abbott                Bo Bashir
    14 Mill Ln                220 Ferry St
    Salem OR 97301            Keizer OR 97303


    Cal Castillo              Dee Dunn
    9 Orchard Ct              57 Pine St
    Turner OR 97392           Salem OR 97302


    Mae Ito                   Bea Kowalski
    4120 North Santiam River Highway8 Ash Ave
    Turner OR 97392           Keizer OR 97303


    Sam Lund                  Uma Vance
    12 High St                75 State St
    Salem OR 97302            Salem OR 97301

    """
  stdout = """
    ADDRESS SERVICE REQUESTED             ADDRESS SERVICE REQUESTED             ADDRESS SERVICE REQUESTED
    Ann Abbott                            Bo Bashir                             Cal Castillo
    14 Mill Ln                            220 Ferry St                          9 Orchard Ct
    Salem OR 97301                        Keizer OR 97303                       Turner OR 97392


    ADDRESS SERVICE REQUESTED             ADDRESS SERVICE REQUESTED             ADDRESS SERVICE REQUESTED
    Dee Dunn                              Sam Lund                              Uma Vance
    57 Pine St                            12 High St                            75 State St
    Salem OR 97302                        Salem OR 97302                        Salem OR 97301

    """
  with_tool(() => {
    write_file("list", list)
    result = run_command("sheet list --across 3 --down 4 --width 36 --height 5 {service_line}")
    expect result.exit_code == 1 and result.stdout == stdout
    expect result.stderr.contains("2 set aside") and not result.stderr.contains("SERVICE")
  })
}

test "each address of a split label gets the top line" with scenarios {
  stdout = """
    ADDRESS SERVICE REQUESTED       ADDRESS SERVICE REQUESTED
    Ann Abbott                      Cal Castillo
    14 Mill Ln                      9 Orchard Ct
    Salem OR 97301                  Turner OR 97392


    ADDRESS SERVICE REQUESTED       ADDRESS SERVICE REQUESTED
    Eva Castillo                    Dee Dunn
    11 Orchard Ct                   57 Pine St
    Turner OR 97392                 Salem OR 97302


    ADDRESS SERVICE REQUESTED       ADDRESS SERVICE REQUESTED
    Ed Eriksen                      Fay Fujita
    PO Box 311                      66 Union St
    Keizer OR 97303                 Salem OR 97301

    """
  command = "sheet six --across 2 --down 7 --width 30 --height 5 {service_line}"
  header = "page,file_line,column,reason,original,action,line_1\n"
  with_tool(() => {
    write_file("six", six)
    write_file("fix.csv", six_marked)
    write_file("doubts", "{header}1,1,1,it has only one line,NOTICE LIST,,NOTICE LIST\n")
    result = run_command("{command} --corrections fix.csv --review doubts")
    expect result.exit_code == 0 and result.stdout == stdout
    expect result.stderr.contains("2 kept, 1 dropped") and read_file("doubts") == header
  })
}

test "an address with no room for the top line is reported, and later gets it once" with scenarios {
  source = each("pair --corrections fix.csv", "fix.csv --from-records")
  stdout = """
    ADDRESS SERVICE REQUESTED  ADDRESS SERVICE REQUESTED
    Ann Lee                    Bo Ray
    1 Elm St                   2 Oak St
    Salem OR 97301             Bend OR 97701

    """
  reason = "with the top line, it needs 25 characters by 4 lines, and a new label has 25 by 3"
  review = """
    {marked_header}
    1,1,1,"{reason}",Ann Lee | 1 Elm St | Salem OR 97301,,Ann Lee,1 Elm St,Salem OR 97301
    1,1,2,"{reason}",Bo Ray | 2 Oak St | Bend OR 97701,,Bo Ray,2 Oak St,Bend OR 97701

    """
  options = "--across 2 --down 2 {service_line} --review doubts"
  with_tool(() => {
    cramped = run_command("sheet pair {options} --width 25 --height 3")
    expect cramped.exit_code == 1 and cramped.stdout == "" and read_file("doubts") == review

    write_file("fix.csv", review.replace(",,", ",keep,"))
    roomy = run_command("sheet {source} {options} --width 25 --height 4")
    expect roomy.exit_code == 0 and roomy.stdout == stdout
  })
}
