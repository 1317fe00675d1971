// The command line.
import cli
import unicode
import ./grid { Hints }
import ./order { Direction }
import ./stock { Extent, Gap, Stock }

// Recovers the addresses from a text file of mailing labels that were printed several across.
pub data Options {
  out: cli.File?,          // write the result here, and not to standard output
  review: cli.File?,       // write what's set aside here as CSV, and not to standard error
  corrections: cli.File?,  // a review file whose actions say which labels to keep or drop
  columns: ColumnStarts?,  // where the print file's columns start, as in 1,31,61 (inferred)
  row_pitch: Extent?,      // lines from one of its rows to the next (inferred)
  order: Direction?,       // which way its labels run (inferred)
  page_length: Positive?,  // lines on each of its pages, if it has no form feeds (inferred)
  command: Command,
}
  where corrections is none or not command.reads_records(),
    "--corrections needs the print file, and can't be used with --from-records"

pub type Command =
  | records(file: cli.File)              // write the addresses as CSV
  | sheet(file: cli.File, SheetOptions)  // write a print file for other label stock

pub data SheetOptions {
  across: Extent,             // labels in a row of the new stock
  down: Extent,               // rows on a sheet
  width: Extent,              // characters that fit on a label's line
  height: Extent,             // lines that fit on a label
  column_gap: Gap = 2,        // characters between labels
  row_gap: Gap = 1,           // lines between labels
  left_margin: Gap = 0,       // characters before the first column
  top_margin: Gap = 0,        // lines above the first row
  fill: Direction = :across,  // which way the new labels run
  skip: Int = 0,              // labels already used on the first sheet, counted the same way
  top_line: TopLine?,         // print this above every address, on one of its label's lines
  from_records: Bool,         // FILE is a CSV of records, and not a print file
}
  where 0 <= skip < across * down, "--skip has to be from 0 to one less than the labels on a sheet",
    unicode.display_width(top_line?.text else "") <= width, "--top-line is wider than --width"

pub SheetOptions is cli.Cli { fill as "--fill", top_line as "--top-line TEXT" }

pub Options is cli.Cli {
  out as "-o --out FILE",
  review as "--review FILE",
  corrections as "--corrections FILE",
  columns as "--columns LIST",
  order as "--order",
  command as "COMMAND"
}

pub type Positive = Int where it >= 1, "has to be at least 1"

// Positions are typed counting from 1, as an editor shows them, and are held counting from 0.
pub type ColumnStarts { positions: List<Int> }

pub ColumnStarts is Shown {
  fn text(self) -> Text { @positions.map(position => "{position + 1}").join(",") }
}

pub ColumnStarts is FromText {
  misfit = "has to be rising positions from 1 up, as in 1,31,61"

  fn read(text: Str) -> ColumnStarts? {
    var positions = List<Int>()
    for part in text.split(',') {
      position = try Positive.of(try part.trim().to_int()) - 1
      if positions.last() is some(last) and position <= last { return none }
      positions.push(position)
    }

    ColumnStarts { positions }
  }
}

pub type TopLine { pub readonly text: Text }

pub TopLine is Shown {
  fn text(self) -> Text { @text }
}

pub TopLine is FromText {
  misfit = "can't be blank, or have a line break, a tab or another control code"

  fn read(typed: Str) -> TopLine? {
    text = unicode.trim(typed)
    if text.is_empty() or typed.chars.any(char => char.is_unsafe_to_print()) { return none }
    TopLine { text }
  }
}

pub fn Command.reads_records(self) -> Bool {
  self is :sheet(_, SheetOptions { from_records: true, .. })
}

pub fn Options.input(self) -> cli.File {
  match @command {
    :records(file) | :sheet(file, _) => file
  }
}

pub fn Options.hints(self) -> Hints {
  Hints { column_starts: @columns?.positions, row_pitch: @row_pitch }
}

pub fn SheetOptions.stock(self) -> Stock {
  Stock {
    across: @across,
    down: @down,
    width: @width,
    height: @height,
    column_gap: @column_gap,
    row_gap: @row_gap,
    left_margin: @left_margin,
    top_margin: @top_margin,
    fill: @fill,
  }
}
