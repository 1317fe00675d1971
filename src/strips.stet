// One column of any run of lines, such as a page or the whole file, whatever rows it crosses.
import ./pieces { Piece, SplitLine }

// A strip's lines are counted from its own first.
pub data Strip { lines: [SplitLine], column: Int }

// Returns a strip for each column.
pub fn across(lines: [SplitLine]) -> List<Strip> {
  List.filled_by(lines.first()?.pieces.size else 0, column => Strip { lines, column })
}

pub fn Strip.piece(self, at: Int) -> read Piece? {
  if @lines[at].pieces[@column] is some(piece) { piece } else { none }
}

pub fn Strip.reads(self, at: Int, test: fn(Str) -> Bool) -> Bool {
  @piece(at) is some(piece) and test(piece.text)
}

pub fn Strip.lines_where(self, test: fn(Piece) -> Bool) -> List<Int> {
  var found = List<Int>()
  for at in 0..@lines.size {
    if @piece(at) is some(piece) and test(piece) { found.push(at) }
  }

  found
}

pub fn Strip.filled_lines(self) -> List<Int> { @lines_where(_ => true) }

pub fn Strip.town_lines(self) -> List<Int> { @lines_where(piece => piece.is_town_line) }
