// A print file, divided into columns and rows.
import ./columns { Piece, SplitLine }
import ./label { Expectations, Label }
import ./printout { Line }
import ./rows { Band }

// What the user knows about the grid. Whatever is left out is inferred.
pub data Hints { column_starts: List<Int>? = none, row_pitch: Int? = none }

pub data Grid {
  lines: List<SplitLine>,
  column_starts: List<Int>,
  rows: List<Band>,
  row_pitch: Int?,
  expected: Expectations,
}

pub fn discover(printed: [Line], hints: Hints) -> Grid {
  column_starts = hints.column_starts else columns.find_starts(printed)
  lines = printed.map(line => columns.split(line, column_starts))
  expected = Expectations {
    has_town_lines: label.has_town_lines(lines),
    is_pitch_given: hints.row_pitch is not none,
  }

  found = rows.find(lines, hints.row_pitch, expected)
  Grid { lines, column_starts, rows: found.bands, row_pitch: found.pitch, expected }
}

// Returns the labels that have text, row by row.
pub fn Grid.occupied_labels(self) -> List<Label> {
  @rows.flat_map(row => row.labels(@lines)).filter(label => label.is_occupied())
}

pub fn Grid.indent(self, column: Int, piece: Piece) -> Int { piece.start - @column_starts[column] }

pub fn Grid.overflows(self, column: Int, piece: Piece) -> Bool {
  @column_starts.get(column + 1) is some(next) and piece.end > next
}
