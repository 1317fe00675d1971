// Makes up lists, and prints them with a simple model of a label printer.
import random
import unicode
import ./grid
import ./mailing { Reading }
import ./styles { Style, pick }

// What a printer does with the next label when a line is too long.
pub type Printer = pushes_the_line | abuts | leaves_a_space

pub type Across = Int where 1 <= it <= 4
pub type RowCount = Int where 4 <= it <= 12
pub type RowPitch = Int where 4 <= it <= 7
pub type Margin = Int where 0 <= it <= 3
pub type PageBreak = continuous | form_feed | blank_lines

pub data Layout {
  across: Across,
  rows: RowCount,
  row_pitch: RowPitch,
  margin: Margin,
  page_break: PageBreak,
}

pub const rows_per_page = 5

// Columns that are this far apart have room for any made-up line, and a wide gap after it.
pub const roomy_pitch = 42

// This also leaves room for a first line that hangs, or for a field at the right.
pub const pitch_with_fields = 56

pub const plain_label: List<Text> = ["Cy Fox", "3 Ash St", "Bend OR 97701"]

// An empty position has no lines.
pub fn make_labels(seed: u64, count: Int) -> List<List<Text>> {
  var rng = random.new(seed), labels = List<List<Text>>()
  for _ in 0..count {
    var lines = List<Text>()
    if rng.below(7) > 0 {
      lines.push(
        pick(edit rng, "Ann |Bo |Mr and Mrs Theodore |The Estate of Cy ")
          + pick(edit rng, "Lee|Van Der Berg|Ray Jr|Okafor|De La Cruz")
      )
      if rng.below(3) == 0 {
        lines.push(pick(edit rng, "c/o Di Orr|Fox Farms|Friends of the Long Meadow Park"))
      }

      street = pick(edit rng, "Elm St|Long Meadow Rd|Martin Luther King Way|Old Mill Creek Road NW")
      lines.push("{1 + rng.below(2000)} {street}{pick(edit rng, "|| Apt 4| #12| Suite 300")}")
      lines.push(pick(edit rng, "Salem OR 97301|Bend, OR  97701|North Klamath Falls OR 97601-1234"))
    }

    labels.push(lines)
  }

  labels
}

// The first row is full, so that both of the sheet's edges have a label.
pub fn make_labels_with_full_first_row(seed: u64, layout: Layout) -> List<List<Text>> {
  var labels = make_labels(seed, layout.across * layout.rows)
  for at in 0..layout.across { labels[at] = plain_label }
  labels
}

// The first two rows have a label, so that the file shows its pitch.
pub fn make_labels_that_show_pitch(seed: u64, layout: Layout) -> List<List<Text>> {
  var labels = make_labels(seed, layout.across * layout.rows)
  for at in [0, Int(layout.across)] {
    if labels[at].is_empty() { labels[at] = plain_label }
  }

  labels
}

// Returns what should be read from the occupied labels: their lines, less blank ones and indents.
pub fn addresses_of(labels: [List<Text>]) -> List<List<Text>> {
  labels
    .filter(lines => not lines.is_empty())
    .map(lines => lines.filter(line => not line.is_empty()).map(line => "{line.trim()}"))
}

pub fn print_labels(labels: [List<Text>], layout: Layout, pitch: Int, printer: Printer) -> Text {
  var file = ""
  for row in 0..layout.rows {
    if row > 0 and row % rows_per_page == 0 {
      file += match layout.page_break {
        :continuous => ""
        :form_feed => "\u{c}\n"
        :blank_lines => "\n\n\n"
      }
    }

    for slot in 0..layout.row_pitch {
      var line = ""
      for column in 0..layout.across {
        text = labels[row * layout.across + column].get(slot) else ""
        line = match printer {
          :pushes_the_line => line + unicode.pad_end(text, pitch)
          :abuts => unicode.pad_end(line + text, (column + 1) * pitch)
          :leaves_a_space => unicode.pad_end("{line}{text} ", (column + 1) * pitch)
        }
      }

      file += "{" ".repeat(layout.margin)}{line}\n"
    }
  }

  file
}

pub fn records_of(readings: [Reading]) -> List<List<Text>> {
  readings.filter(reading => reading.doubt is none).map(reading => reading.address.lines)
}

pub fn is_subsequence(part: [List<Text>], whole: [List<Text>]) -> Bool {
  var matched = 0
  for item in whole {
    if matched < part.size and part[matched] == item { matched += 1 }
  }

  matched == part.size
}

pub type TightPitch = Int where 28 <= it <= 39

// `addresses` are those of the occupied labels, without their empty fields.
pub data Sheet {
  file: Text,
  addresses: List<List<Text>>,
  has_touching_rows: Bool,
  hints: grid.Hints,
}

pub fn styled_sheet(style: Style, seed: u64, shape: Layout, pitch: Int, printer: Printer) -> Sheet {
  var rng = random.new(~seed), labels = List<List<Text>>()
  for plain in make_labels(seed, shape.across * shape.rows) {
    labels.push(style.rewrite(plain, edit rng))
  }

  tallest = labels.map(lines => lines.size).max() else 0
  layout = Layout { ..shape, row_pitch: max(shape.row_pitch, tallest) }
  Sheet {
    file: print_labels(labels, layout, pitch, printer),
    addresses: addresses_of(labels),
    has_touching_rows: tallest == layout.row_pitch,
    hints: grid.Hints {
      column_starts: List.filled_by(layout.across, column => layout.margin + column * pitch),
      row_pitch: layout.row_pitch,
    },
  }
}
