import ./grid { Hints }
import ./model { Layout, make_labels, print_labels, records_of, roomy_pitch }
import ./samples { read_sheet, verdicts }

const even_row = """
  Ann Abbott              Bo Bashir
  14 Mill Ln              9 Orchard Ct
  Salem OR 97301          Salem OR 97301
  """

const tall_row = """
  Cy Castillo             Di Dunn
  Fox Farms               57 Pine St
  220 Ferry St            Salem OR 97302
  Salem OR 97302
  """

const two_rows = "{even_row}\n\n\n\n{tall_row}\n\n\n"

const two_more_rows = """
  Ed Eriksen              Flo Fujita
  66 Union St             12 High St
  Keizer OR 97303         Keizer OR 97303



  Gus Greer               Hal Holt
  75 State St             8 Ash Ave
  Turner OR 97392         Turner OR 97392




  """

test "a heading directly above a short list isn't mailed" {
  sheet: List<Text> = ["Planning Division", two_rows]
  hints = each(Hints {}, Hints { column_starts: [0, 24], row_pitch: 7 })
  expect verdicts(sheet, hints) == "heading_by_place ok ok ok"
  expect read_sheet(sheet, hints)[0].address.lines
    == ["Planning Division", "Ann Abbott", "14 Mill Ln", "Salem OR 97301"]
}

test "a heading isn't mailed from a last page that has one label" {
  pages: List<Text> = [two_rows, two_more_rows, "Ivy Ito\n3 Oak St\nTurner OR 97392"]
  expect verdicts([pages.map(page => "Planning Division\n{page}").join("\u{c}")])
    == "heading_by_place ok ok ok heading_by_place ok ok ok heading_by_place"
}

test "a footer doesn't end the label above it" {
  expect verdicts([even_row, "", tall_row, "Case 98-114"]) == "ok ok heading_by_place ok"
}

test "a footer doesn't begin the label below it" {
  expect verdicts([two_rows, "Case 98-114", two_more_rows, "Case 98-114"])
    == "ok ok ok ok heading_by_place ok ok ok fragment"
}

test "every label that has some of a suspect line is set aside" {
  expect verdicts([two_rows, even_row, "Case 98-114             Copy 2"])
    == "ok ok ok ok heading_by_place heading_by_place"
  three_across = even_row.lines().map(line => line.pad_end(48) + line[..24].trim()).join("\n")
  expect verdicts(["Planning Division       Case 98-114", three_across])
    == "heading_by_place heading_by_place ok"
}

test "a line is taken for a footer's copy only if it has just the same text, at any indent" {
  (line, verdict) = each(
    ("                        Case 98-114", "ok heading_by_place"),
    ("Case 98-115", "ok ok"),
    ("Case 98-114             Case 98-114", "ok ok"),
  )
  expect verdicts([two_rows, line, two_more_rows, "Case 98-114"])
    == "ok ok ok ok {verdict} ok ok fragment"
}

const short_at_bottom: List<Text> = [
  "Ann Abbott",
  "Abbott Hardware         Bo Bashir",
  "14 Mill Ln              9 Orchard Ct",
  "Salem OR 97301          Salem OR 97301",
  "\n",
  "Cy Castillo",
  "Fox Farms               Di Dunn",
  "220 Ferry St            57 Pine St",
  "Salem OR 97302          Salem OR 97302",
  "\n",
  "                        Flo Fujita",
  "Ed Eriksen              c/o Marion Trust",
  "66 Union St             12 High St",
  "Keizer OR 97303         Keizer OR 97303",
]

test "a tall first label is a record if other rows show that short ones are at the bottom" {
  expect verdicts(short_at_bottom.map(line => line[..])) == "ok ok ok ok ok ok"
  expect verdicts([short_at_bottom[..5].join("\n"), even_row]) == "heading_by_place ok ok ok"
}

test "a footer below an empty position doesn't show that short labels are at the bottom" {
  last_row = "Ivy Ito\n3 Oak St\nTurner OR 97392\n                        Case 98-114"
  expect verdicts(["Planning Division", two_rows, last_row])
    == "heading_by_place ok ok ok ok fragment"
}

test "a last line below the town stays in its record if it's a country" {
  expect verdicts([even_row, "", tall_row, each("USA", "Canada")]) == "ok ok ok ok"
}

test "a last line below the town stays in its record if most labels have a line there" {
  expect verdicts([
    even_row,
    "Parcel 07-1             Parcel 07-2\n\n",
    "{tall_row}          Parcel 07-4",
    "Parcel 07-3",
  ]) == "ok ok ok ok"
  expect verdicts([even_row, "Parcel 07-1\n\n", tall_row, "Parcel 07-3"])
    == "ok ok heading_by_place ok"
}

type Column = Int where 0 <= it <= 3
type Gap = Int where 0 <= it <= 2

const full_label: List<Text> = ["Cy Fox", "Fox Farms", "3 Ash St", "Bend OR 97701"]

// Every page has the same heading or footer, at any column and at any distance from the labels.
// Only one page has a full row beside it, and the others may have anything. A lone column of labels
// can't show that its first line is a heading, as README.md says.
fn expect_no_stray_line(seed: u64, shape: Layout, column: Column, gap: Gap) {
  (is_footer, has_form_feeds) = (each(false, true), each(false, true))
  across = if is_footer { shape.across } else { max(shape.across, 2) }
  layout = Layout { ..shape, across, page_break: :continuous }
  stray = each("Planning Division", "Case 98-114")
  line = " ".repeat(layout.margin + column % across * roomy_pitch) + stray
  telling_page = if has_form_feeds { Int(seed % 3) } else if is_footer { 2 } else { 0 }
  var file = "", labels = List<List<Text>>()
  for number in 0..3 {
    var page = make_labels(seed +% u64(number), across * layout.rows)
    if number == telling_page {
      for at in 0..across {
        page[if is_footer { page.size - 1 - at } else { at }] = full_label
      }
    }

    text = print_labels(page, layout, roomy_pitch, :abuts)
    file += if is_footer {
      "{text.trim_end()}\n{"\n".repeat(gap)}{line}\n\n"
    } else {
      "{line}\n{"\n".repeat(gap)}{text}"
    }

    if has_form_feeds { file += "\u{c}" }
    labels += page
  }

  starts = List.filled_by(across, at => layout.margin + at * roomy_pitch)
  hints = each(Hints {}, Hints { column_starts: starts, row_pitch: layout.row_pitch })
  readings = read_sheet([file], hints)
  expect records_of(readings).filter(record => not labels.has(record)) == []
  expect readings.flat_map(reading => reading.address.lines).sorted()
    == (labels.flat_map(lines => lines) + List.filled(3, stray)).sorted()
}

test "however near a heading or a footer is, no record has it and no line is lost" (
  seed: u64,
  shape: Layout,
  column: Column,
  gap: Gap,
) {
  expect_no_stray_line(seed, shape, column, gap)
}

test "rows that were cut in the wrong place don't show that short labels are at the bottom" {
  (seed, across) = each((u64(1), 2), (5, 2), (9, 3))
  layout = Layout { across, rows: 4, row_pitch: 4, margin: 0, page_break: :continuous }
  expect_no_stray_line(seed, layout, 0, 0)
}
