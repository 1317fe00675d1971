// Reads each occupied label of a grid, and says which are in doubt.
import ./grid { Grid }
import ./label { Label }
import ./mailing { Address, Place, Reading }

pub fn read_labels(grid: Grid) -> List<Reading> {
  // Each occupied label is read once, with all of its lines and no others.
  claim result.map(reading => reading.address.lines)
    == grid.occupied_labels().map(label => label.texts())

  grid.occupied_labels()
    .map(label => Reading { address: address_on(label), doubt: label.flaw(grid.expected) })
}

fn address_on(label: Label) -> Address {
  first = label.lines[0]
  place = Place { page: first.page, line: first.number, column: label.column + 1 }
  Address { place, lines: label.texts() }
}
