import csv
import random
import ./label { Doubt }
import ./mailing { ReviewItem }
import ./model { Layout, Printer, TightPitch, styled_sheet }
import ./odd_text { OddLines, spell }
import ./samples { read_sheet }
import ./styles { Style }

const header = "page,file_line,column,original,action,line_1,line_2\n"

fn refusal_of(file: [u8]) -> Text {
  _ = read(file) catch Invalid(problem) { return problem.message }
  "accepted"
}

test "columns may be in any order, and an action may have capitals or spaces" {
  file = "\u{feff} Action,line_2,note,line_1,COLUMN,file_line,page,original\r\n"
    + " Keep ,1 Elm St,\"two\nlines\", Ann ,3, 16,02,Ann | 1 Elm\r\n"
    + "DROP,,,,1,20,2,'- 2 -\r\n"
  expect read(file) == [
    Correction {
      line: 2,
      place: Place { page: 2, line: 16, column: 3 },
      original: "Ann | 1 Elm",
      action: :keep,
      lines: ["Ann", "1 Elm St"],
    },
    Correction {
      line: 4,
      place: Place { page: 2, line: 20, column: 1 },
      original: "- 2 -",
      action: :drop,
      lines: [],
    },
  ]
}

test "only a wholly blank row is passed over" {
  rows = read("page,file_line,column,action,line_1,note\n,,,,,\n\n , ,,,\u{a0},\n,,,,,ask Bo\n")
  expect rows == [Correction { line: 5, place: none, original: "", action: :undecided, lines: [] }]
}

test "an action other than keep, drop or nothing is refused, with its line" {
  word = each("kept", "undecided", "keep drop", "x", "0")
  expect refusal_of("{header}1,1,1,,drop,,\n\n1,1,2,,{word},Ann,\n")
    == "the row on line 4 has an action other than keep, drop or nothing"
}

test "a column that's missing or comes twice is refused, even if there are no rows" {
  name = each("page", "file_line", "column", "action")
  expect refusal_of(header.replace(name, "note")) == "there's no column named {name}"

  twice = each("page", "action", "original")
  expect refusal_of("{twice.upper_ascii()},{header}")
    == "there's more than one column named {twice}"
}

test "what --from-records refuses is refused, even in an undecided row" {
  file = each(
    "",
    "page,file_line,column,action\n1,1,1,drop\n",
    "{header}1,1,1,,,\"Ann\nLee\",\n",
    "{header}1,1,1,,,Lee, Ann,Salem\n",
    "{header}1,1,1,,,\"Ann,\n",
    "page,file_line,column,action,line_1,line 2\n1,1,1,,Ann,Salem\n",
  )
  expect records.read(file) fails Invalid { message } and message == refusal_of(file)
}

test "a row that isn't UTF-8 is refused, with its line" {
  expect refusal_of(concat([header, "1,1,1,,keep,Zo", [0xeb], ",\n"])) == "line 2 isn't UTF-8"
}

fn label_at(column: Int, lines: [Text], doubt: Doubt? = none) -> Reading {
  Reading { address: Address { place: Place { page: 1, line: 1, column }, lines }, doubt }
}

fn four_labels() -> List<Reading> {
  [
    label_at(3, ["Page 1"], :fragment),
    label_at(1, ["Ann", "1 Elm St2"], :overflow),
    label_at(2, ["Bo", "Oak St"], :overrun),
    label_at(4, ["Cy", "3 Ash St"]),
  ]
}

// Shows each label's column and lines, with a question mark if it's in doubt.
fn corrected_by(rows: Str) -> List<Text> {
  apply(read(header + rows), four_labels()).map(each => {
    mark = if each.doubt is none { "" } else { "?" }
    "{each.address.place.column}{mark} {each.address.lines.join("/")}"
  })
}

test "a kept label has its turn and isn't doubted, but its neighbor still is" {
  expect corrected_by("1,1,1,,keep,Ann,\n")
    == ["3? Page 1", "1 Ann", "2? Bo/Oak St", "4 Cy/3 Ash St"]
}

test "a label is split in the order of its rows, wherever they are in the file" {
  expect corrected_by("1,1,2,,keep,Zed,\n1,1,4,,keep,Cy,\n1,1,2,,keep,Al,\n")
    == ["3? Page 1", "1? Ann/1 Elm St2", "2 Zed", "2 Al", "4 Cy"]
}

test "a dropped label is left out, whether or not it was in doubt" {
  expect corrected_by("1,1,3,,drop,Page 1,\n1,1,4,,drop,,\n")
    == ["1? Ann/1 Elm St2", "2? Bo/Oak St"]
}

test "an undecided row changes nothing, though its lines were edited" {
  expect apply(read("{header}1,1,1,,,Ann,1 Elm St\n1,1,4,,,Di,\n"), four_labels()) == four_labels()
}

test "a kept address has its label's original" {
  corrected = apply(read("{header}1,1,1,,keep,Ann Lee,1 Elm St\n"), four_labels())
  expect corrected[1].address.original() == "Ann | 1 Elm St2"
}

fn verdict_on(rows: Str) -> Text {
  check(read(header + rows), four_labels()) catch Invalid(problem) { return problem.message }
  "accepted"
}

test "a keep needs lines, and a drop doesn't" {
  expect verdict_on("1,1,3,,drop,,\n1,1,1,,keep, ,\n")
    == "the row on line 3 is to be kept, but has no lines"
}

test "a keep or a drop has to name an occupied label" {
  action = each("keep", "drop")
  expect verdict_on("{each("2,1,1", "1,2,1", "1,1,5", "1,1,0", "-1,1,1")},,{action},Ann,\n")
    == "the row on line 2 names no occupied label"
  expect verdict_on(
    "{each(",,", "1,,1", "1,1,A", "1,1.5,1", "9".repeat(20) + ",1,1")},,{action},Ann,\n"
  ) == "the row on line 2 needs a number in page, file_line and column"
}

test "an original has to be what the label reads, on each of its rows" {
  action = each("keep", "drop")
  wrong = each("Bo | Oak St", "Ann", "ann | 1 Elm St2", "Ann | 1  Elm St2", "Ann|1 Elm St2")
  sound = "1,1,1, Ann | 1 Elm St2 ,{action},Ann,\n1,1,1,,{action},Al,\n"
  expect verdict_on(sound) == "accepted"
  expect verdict_on("{sound}1,1,1,{wrong},{action},Di,\n")
    == "the row on line 4 has an original that isn't what its label now reads: Ann | 1 Elm St2"
}

test "an undecided row needs no label, no lines and no true original" {
  expect verdict_on("9,9,9,,,Ann,\n,,,,,Bo,\nx,1,1,,,,\n1,1,1,Someone else,,,\n") == "accepted"
}

test "the rows for one label have to agree, and an empty action counts" {
  (one, other) = (each("keep", "drop", ""), each("keep", "drop", ""))
  expect verdict_on("1,1,1,,{one},Ann,\n1,1,2,,keep,Bo,\n01,1, 1,,{other},Al,\n")
    == if one == other {
      "accepted"
    } else {
      "the row on line 4 has a different action from line 2, for the same label"
    }
}

const action_at = 5
const first_line_at = 6

// Returns a review file's cells, as if every label had been set aside.
fn review_cells(readings: [Reading]) -> List<List<Text>> {
  items = readings.map(each => ReviewItem { address: each.address, reason: "a reason" })
  csv.rows(records.write_review(items), ',')
}

fn saved_with_columns_shuffled(table: [List<Text>], edit rng: random.Rng) -> Text {
  var columns = List.filled_by(table[0].size, at => at)
  rng.shuffle(edit columns)
  var writer = csv.Writer.for_programs(',')
  for row in table { writer.write_row(columns.map(at => row[at])) }
  writer.take_text()
}

// The model goes by each label's position in the list, so it would also notice two with one place.
test "any review file that's marked and shuffled changes just the labels that it names" (
  seed: u64,
  style: Style,
  layout: Layout,
  pitch: TightPitch,
  printer: Printer,
) {
  readings = read_sheet([styled_sheet(style, seed, layout, pitch, printer).file])
  table = review_cells(readings)
  var rng = random.new(seed), marked = List<(Int, List<Text>)>()
  actions = readings.map(_ => ["keep", "drop", ""][rng.below(3)])
  for at, action in actions {
    for _ in 0..rng.below(3) {
      var row = table[at + 1]
      row[action_at] = action
      row[first_line_at] = "Household {marked.size}"
      marked.push((at, row))
    }
  }

  rng.shuffle(edit marked)
  var expected = List<(Place, List<Text>, Text, Doubt?)>()
  for at, reading in readings {
    Address { place, lines, .. } = reading.address
    own = marked.filter(each => each.0 == at)
    if own.is_empty() or actions[at] == "" {
      expected.push((place, lines, lines.join(" | "), reading.doubt))
    } else if actions[at] == "keep" {
      for (_, row) in own {
        expected.push((place, [row[first_line_at]] + lines[1..], lines.join(" | "), none))
      }
    }
  }

  rows = read(saved_with_columns_shuffled(table[..1] + marked.map(each => each.1), edit rng))
  check(rows, readings)
  expect apply(rows, readings)
      .map(each => (each.address.place, each.address.lines, each.address.original(), each.doubt))
    == expected
}

test "whatever a label says, its own original is accepted" (lines: OddLines) {
  readings = [label_at(1, spell(lines))]
  var table = review_cells(readings), rng = random.new(0)
  table[1][action_at] = "keep"
  rows = read(saved_with_columns_shuffled(table, edit rng))
  check(rows, readings)
  expect not rows[0].original.is_empty() and rows[0].lines == readings[0].address.lines
}

test "labels that a form feed parts on one line of the file have places of their own" {
  readings = read_sheet(["Page 1\u{c}Page 2"])
  rows = read("{header}2,1,1,Page 2,drop,,\n")
  check(rows, readings)
  expect apply(rows, readings) == readings[..1]
}
