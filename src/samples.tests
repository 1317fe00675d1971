// Helpers for tests that read a sheet.
import ./grid { Hints }
import ./mailing { Reading }
import ./model { Layout, print_labels, roomy_pitch }
import ./printout
import ./recovery

pub fn read_sheet(lines: [Str], hints: Hints = Hints {}) -> List<Reading> {
  recovery.read_labels(grid.discover(printout.read(lines.join("\n")), hints))
}

// Prints the labels with room to spare at their sides, and reads them.
pub fn read_back(
  labels: [List<Text>],
  layout: Layout,
  hints: Hints = Hints {},
  pitch: Int = roomy_pitch,
) -> List<Reading> {
  read_sheet([print_labels(labels, layout, pitch, :abuts)], hints)
}

// Returns a word for each label: its doubt, or "ok".
pub fn verdicts(lines: [Str], hints: Hints = Hints {}) -> Text {
  read_sheet(lines, hints).map(reading => reading.doubt?.name else "ok").join(" ")
}

pub const plain_row: List<Text> = [
  "Ann Lee             Bo Ray",
  "1 Elm St            2 Oak St",
  "Salem OR 97301      Bend OR 97701",
]

// Puts the lines among enough plain rows to show a pitch of five, and gives just their verdicts.
pub fn among_rows(lines: [Str]) -> Text {
  rows = "{plain_row.join("\n")}\n\n\n".repeat(4)
  verdicts([rows + lines.join("\n"), rows])
    .trim_prefix("ok ".repeat(8))
    .trim_suffix(" ok".repeat(8))
}
