// The command line.
import cli
import ./grid { Hints }
import ./order { Direction }

// Recovers the addresses from a text file of mailing labels that were printed several across.
pub data Options {
  out: cli.File?,          // write the result here, and not to standard output
  review: cli.File?,       // write what's set aside here as CSV, and not to standard error
  columns: ColumnStarts?,  // where the print file's columns start, as in 1,31,61 (inferred)
  row_pitch: Positive?,    // lines from one of its rows to the next (inferred)
  order: Direction?,       // which way its labels run (inferred)
  page_length: Positive?,  // lines on each of its pages, if it has no form feeds (inferred)
  command: Command,
}

pub type Command =
  | records(file: cli.File)  // write the addresses as CSV

pub Options is cli.Cli {
  out as "-o --out FILE",
  review as "--review FILE",
  columns as "--columns LIST",
  order as "--order",
  command as "COMMAND"
}

pub type Positive = Int where it >= 1, "has to be at least 1"

// Positions are typed counting from 1, as an editor shows them, and are held counting from 0.
pub type ColumnStarts { positions: List<Int> }

pub ColumnStarts is Shown {
  fn text(self) -> Text { @positions.map(position => "{position + 1}").join(",") }
}

pub ColumnStarts is FromText {
  misfit = "has to be rising positions from 1 up, as in 1,31,61"

  fn read(text: Str) -> ColumnStarts? {
    var positions = List<Int>()
    for part in text.split(',') {
      position = try Positive.of(try part.trim().to_int()) - 1
      if positions.last() is some(last) and position <= last { return none }
      positions.push(position)
    }

    ColumnStarts { positions }
  }
}

pub fn Options.hints(self) -> Hints {
  Hints { column_starts: @columns?.positions, row_pitch: @row_pitch }
}
