// The shape of a sheet of labels, measured in characters and lines.
import unicode
import ./order { Direction }

pub type Extent = Int where 1 <= it <= 1000
pub type Gap = Int where 0 <= it <= 1000

// `fill` is the way in which the labels of a sheet are used up.
pub data Stock {
  across: Extent,
  down: Extent,
  width: Extent,
  height: Extent,
  column_gap: Gap = 0,
  row_gap: Gap = 0,
  left_margin: Gap = 0,
  top_margin: Gap = 0,
  fill: Direction = :across,
}

// Each counts from 0.
pub data Position { page: Int, row: Index, column: Index }

pub type Index = Int where 0 <= it < 1000

pub fn Stock.per_page(self) -> Int { @across * @down }

// How many labels are used up before the one at this position.
pub spec fn Stock.labels_before(self, position: Position) -> Int {
  on_page = match @fill {
    :across => position.row * @across + position.column
    :down => position.column * @down + position.row
  }

  position.page * (@across * @down) + on_page
}

pub spec fn Stock.has(self, position: Position) -> Bool {
  position.page >= 0 and 0 <= position.row < @down and 0 <= position.column < @across
}

pub fn Stock.position_after(self, used: Int) -> Position {
  require used >= 0
  claim @has(result) and @labels_before(result) == used

  (page, on_page) = (used / @per_page(), used % @per_page())
  match @fill {
    :across => Position { page, row: on_page / @across, column: on_page % @across }
    :down => Position { page, row: on_page % @down, column: on_page / @down }
  }
}

pub fn Stock.left_edge(self, position: Position) -> Int {
  @left_margin + position.column * (@width + @column_gap)
}

pub fn Stock.top_edge(self, position: Position) -> Int {
  @top_margin + position.row * (@height + @row_gap)
}

pub proof fn labels_never_overlap(stock: Stock, one: Position, other: Position) {
  require stock.has(one), stock.has(other), one != other
  claim one.page != other.page
    or (stock.left_edge(one) - stock.left_edge(other)).abs() >= stock.width
    or (stock.top_edge(one) - stock.top_edge(other)).abs() >= stock.height
}

pub fn Stock.fits(self, lines: [Text]) -> Bool {
  claim result
    == (lines.size <= @height and every line in lines { unicode.display_width(line) <= @width })

  lines.size <= @height and lines.all(line => unicode.display_width(line) <= @width)
}
