// Reads each occupied label of a grid, and says which are in doubt.
import ./grid { Grid }
import ./habits { Habits }
import ./label { Doubt, Label }
import ./mailing { Address, Place, Reading }
import ./seams
import ./stacking

pub fn read_labels(grid: Grid) -> List<Reading> {
  // Each occupied label is read once, with all of its lines and no others.
  claim result.map(reading => reading.address.lines)
    == grid.occupied_labels().map(label => label.texts())

  usual = habits.observe(grid)
  grid.occupied_labels()
    .map(label => Reading { address: address_on(label), doubt: doubt_about(grid, usual, label) })
}

fn doubt_about(grid: Grid, usual: Habits, label: Label) -> Doubt? {
  seams.doubt(grid, usual, label) else stacking.doubt(grid, label) else label.flaw(grid.expected)
}

fn address_on(label: Label) -> Address {
  first = label.lines[0]
  place = Place { page: first.page, line: first.number, column: label.column + 1 }
  Address { place, lines: label.texts() }
}
