// Helpers for tests that read a sheet.
import ./grid { Hints }
import ./mailing { Reading }
import ./model { Layout, print_labels, roomy_pitch }
import ./printout
import ./recovery

pub fn read_sheet(lines: [Str], hints: Hints = Hints {}) -> List<Reading> {
  recovery.read_labels(grid.discover(printout.read(lines.join("\n")), hints))
}

// Prints the labels with room to spare at their sides, and reads them.
pub fn read_back(
  labels: [List<Text>],
  layout: Layout,
  hints: Hints = Hints {},
  pitch: Int = roomy_pitch,
) -> List<Reading> {
  read_sheet([print_labels(labels, layout, pitch, :abuts)], hints)
}

// Returns a word for each label: its doubt, or "ok".
pub fn verdicts(lines: [Str], hints: Hints = Hints {}) -> Text {
  read_sheet(lines, hints).map(reading => reading.doubt?.name else "ok").join(" ")
}
