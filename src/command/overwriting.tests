// Which files --out and --review may replace, and what's left if a run is cut short.
import file_details
import server/scenarios {
  check_all_or_nothing, check_concurrent, read_file, run_command, write_file,
}
import ./setup {
  marked_header, notices, notices_kept, pair, refused_with, six, six_marked, two_by_two, with_tool,
}

test "the print file is never overwritten, and nor is one output by the other" with scenarios {
  with_tool(() => {
    expect run_command("records pair -o ./pair") == refused_with("--out would overwrite the input")
    expect run_command("records pair --out ./pair")
      == refused_with("--out would overwrite the input")
    expect run_command("records pair --review pair")
      == refused_with("--review would overwrite the input")
    expect run_command("records pair -o new --review ./new")
      == refused_with("--out and --review are the same file")
    expect read_file("pair") == pair
  })
}

test "the corrections are never overwritten, and nor is the print file" with scenarios {
  output = each("--out", "--review")
  with_tool(() => {
    write_file("fix.csv", notices_kept)
    for command in ["records notices", "sheet notices {two_by_two}"] {
      for name in ["fix.csv", "./fix.csv"] {
        expect run_command("{command} --corrections fix.csv {output} {name}")
          == refused_with("{output} would overwrite the corrections")
      }

      expect run_command("{command} --corrections fix.csv {output} notices")
        == refused_with("{output} would overwrite the input")
    }

    expect read_file("fix.csv") == notices_kept and read_file("notices") == notices
  })
}

test "a marked-up file is never overwritten, and the other output isn't written" with scenarios {
  command = each("records six", "sheet six {two_by_two}", "records notices --corrections other.csv")
  (output, other) = each(("--out", "--review"), ("--review", "--out"))
  with_tool(() => {
    write_file("six", six)
    write_file("fix.csv", six_marked)
    write_file("other.csv", notices_kept)
    refusal = refused_with("{output} would overwrite a file that has actions marked in it")
    expect run_command("{command} {output} fix.csv") == refusal
    expect run_command("{command} {output} fix.csv {other} new") == refusal
    expect read_file("fix.csv") == six_marked and read_file("new") is none
  })
}

test "a file that can't be read isn't taken to be unmarked" with scenarios {
  with_tool(() => {
    write_file("fix.csv", six_marked)
    scenarios.main_host().edit_disk(disk => {
      with Fs, Disk, FileInfo, FileControl = edit disk { file_details.chmod("fix.csv", 0o200) }
    })

    expect run_command("records pair --review fix.csv") == refused_with(
      `can't tell whether --review would overwrite a marked-up file: "fix.csv": access is denied`
    )
    expect read_file("fix.csv") == six_marked
  })
}

test "a file that isn't marked up is replaced" with scenarios {
  output = each("--out", "--review")
  before = each("{marked_header}\n1,1,1,short,LIST, ,LIST,,\n", notices, "\"action\nkeep", "")
  with_tool(() => {
    write_file("old", before)
    expect run_command("records pair {output} old").exit_code == 0
    expect run_command("records pair {output} new").exit_code == 0
    expect read_file("old") == read_file("new")
  })
}

test "the review file is rewritten even when nothing is set aside" with scenarios {
  with_tool(() => {
    expect run_command("records notices -o list --review doubts").exit_code == 1
    expect read_file("list")?.lines().size == 11
    expect read_file("doubts")?.lines().get(1)
      == "2,16,1,a line runs into the next column,"
        + "Mae Ito | 4120 North Santiam River Highway8 | Turner OR 97392,,"
        + "Mae Ito,4120 North Santiam River Highway8,Turner OR 97392"
    expect run_command("records pair -o list --review doubts").exit_code == 0
    expect read_file("doubts") == "page,file_line,column,reason,original,action,line_1\n"
  })
}

test "whatever fails, the output file is the old one or the new one" with scenarios {
  with_tool(() => check_all_or_nothing("records pair -o list"))
}

test "two runs that write one file act as if one ran after the other" with scenarios {
  with_tool(() => check_concurrent("records pair -o list", "records notices -o list"))
}
