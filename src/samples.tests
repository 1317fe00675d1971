// Helpers for tests that read a small sheet.
import ./grid { Hints }
import ./mailing { Reading }
import ./printout
import ./recovery

pub fn read_sheet(lines: [Str], hints: Hints = Hints {}) -> List<Reading> {
  recovery.read_labels(grid.discover(printout.read(lines.join("\n")), hints))
}

// Returns a word for each label: its doubt, or "ok".
pub fn verdicts(lines: [Str], hints: Hints = Hints {}) -> Text {
  read_sheet(lines, hints).map(reading => reading.doubt?.name else "ok").join(" ")
}
