// Reads each occupied label of a grid, and says which are in doubt.
import ./grid { Grid }
import ./habits { Habits }
import ./label { Doubt, Label }
import ./mailing { Address, Place, Reading }
import ./pieces { SplitLine }
import ./seams
import ./stacking

pub fn read_labels(grid: Grid) -> List<Reading> {
  // Each occupied label is read once, with all of its lines and no others.
  claim result.map(reading => reading.address.lines)
    == grid.occupied_labels().map(label => label.texts())

  usual = habits.observe(grid)
  grid.occupied_labels()
    .map(label => Reading { address: address_on(label), doubt: doubt_about(grid, usual, label) })
}

// The column's text on this line lies between its edges, and no text from its left reaches it.
spec fn keeps_to_itself(line: SplitLine, column: Int, starts: [Int]) -> Bool {
  every at, entry in line.pieces {
    if entry is some(piece) and starts.get(column) is some(left_edge) {
      if at < column {
        piece.end <= left_edge
      } else if at == column {
        piece.start >= left_edge
          and (if starts.get(column + 1) is some(right_edge) { piece.end <= right_edge })
      } else {
        true
      }
    }
  }
}

fn doubt_about(grid: Grid, usual: Habits, label: Label) -> Doubt? {
  claim if result is none {
    every line in label.lines { keeps_to_itself(line, label.column, grid.column_starts) }
  }

  seams.doubt(grid, usual, label) else stacking.doubt(grid, label) else label.flaw(grid.expected)
}

fn address_on(label: Label) -> Address {
  first = label.lines[0]
  place = Place { page: first.page, line: first.number, column: label.column + 1 }
  Address { place, lines: label.texts() }
}
