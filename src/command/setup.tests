// The tests in this folder run the real main on a simulated machine. This is what they share.
import server/scenarios { CommandResult }
import ../main

pub const notices: Str = embed "../../examples/notices.prn"
pub const pair = "Ann Lee         Bo Ray\n1 Elm St        2 Oak St\nSalem OR 97301  Bend OR 97701\n"

pub fn with_tool(scene: fn()) {
  scenarios.run(main.main, autostart: false, files: [("notices", notices), ("pair", pair)], scene)
}

pub fn refused_with(message: Str) -> CommandResult {
  CommandResult { exit_code: 2, stderr: "labels: {message}\n" }
}

pub const two_by_two = "--across 2 --down 2 --width 14 --height 3"

pub const marked_header = "page,file_line,column,reason,original,action,line_1,line_2,line_3"

pub const keep_mae = "2,16,1,a line runs into the next column,"
  + "Mae Ito | 4120 North Santiam River Highway8 | Turner OR 97392,keep,"
  + "Mae Ito,4120 North Santiam River Highway,Turner OR 97392"

const keep_bea = "2,16,2,a line of the label to its left runs into it,"
  + "Bea Kowalski | Ash Ave | Keizer OR 97303, Keep,Bea Kowalski,8 Ash Ave,Keizer OR 97303"

pub const notices_kept = "\u{feff}{marked_header}\r\n{keep_bea}\r\n{keep_mae}\r\n,,,,,,,,\r\n"

pub const six = """
  Ann Abbott                Bo Bashir                 Cal Castillo
  14 Mill Ln                220 Ferry St              9 Orchard Ct
  Salem OR 97301            Keizer OR 97303           Turner OR 97392


  Dee Dunn                  Ed Eriksen                Fay Fujita
  57 Pine St                PO Box 311                66 Union St
  Salem OR 97302            Keizer OR 97303           Salem OR 97301

  """

pub const six_marked = """
  {marked_header}
  1,1,2,,,drop,,,
  1,1,3,,,keep,Cal Castillo,9 Orchard Ct,Turner OR 97392
  1,1,3,,,keep,Eva Castillo,11 Orchard Ct,Turner OR 97392

  """
