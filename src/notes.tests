import random
import ./grid { Hints }
import ./model { Layout, addresses_of, make_labels_that_show_pitch, plain_label, records_of }
import ./samples { read_back, read_sheet, verdicts }

const first_row = """
  Ann Abbott            Bob Baker
  14 Mill Ln            220 Oak St
  Salem OR 97301        Keizer OR 97303
  """

const second_row = """
  Cy Cole               Di Dunn
  9 Ash Ave             66 Union St
  Turner OR 97392       Salem OR 97304
  """

const third_row = """
  Ed Eng                Flo Fujita
  12 High St            301 Pine St
  Salem OR 97302        Turner OR 97392
  """

const first_permits = "Permit 1001           Permit 1002"
const second_permits = "Permit 1003           Permit 1004"

fn with_or_without_grid(row_pitch: Int) -> Hints {
  each(Hints {}, Hints { column_starts: [0, 22], row_pitch })
}

test "in a file that begins with names and ends with permits, each label has the one below it" {
  sheet = [first_row, "", first_permits, second_row, "", second_permits]
  readings = read_sheet(sheet, with_or_without_grid(5))
  expect readings.map(reading => reading.address.place.line) == [1, 1, 6, 6]
  expect records_of(readings) == [
    ["Ann Abbott", "14 Mill Ln", "Salem OR 97301", "Permit 1001"],
    ["Bob Baker", "220 Oak St", "Keizer OR 97303", "Permit 1002"],
    ["Cy Cole", "9 Ash Ave", "Turner OR 97392", "Permit 1003"],
    ["Di Dunn", "66 Union St", "Salem OR 97304", "Permit 1004"],
  ]
}

test "a note between one label's town and the next one's name sets both aside" {
  sheet = [first_row, "", "Attn: Jo Webb", second_row, "\n", third_row]
  readings = read_sheet(sheet, with_or_without_grid(5))
  expect readings.size == 6
  expect records_of(readings).map(lines => lines[0])
    == ["Bob Baker", "Di Dunn", "Ed Eng", "Flo Fujita"]
}

test "a note that touches nothing is set aside with the label in whose row it is" {
  sheet = [first_row, "\n\n", second_row, "", "Attn: Jo Webb", "", third_row]
  readings = read_sheet(sheet, with_or_without_grid(6))
  expect readings.map(reading => reading.doubt is none) == [true, true, false, true, true, true]
  expect readings[2].address.lines == ["Cy Cole", "9 Ash Ave", "Turner OR 97392", "Attn: Jo Webb"]
}

fn with_or_without_pitch(layout: Layout) -> Hints {
  each(Hints {}, Hints { row_pitch: layout.row_pitch })
}

fn with_note(lines: [Text], slot: Int, note: Str) -> List<Text> {
  lines + List<Text>.filled(slot - lines.size, "") + ["{note}"]
}

test "wherever in its row a note is, it stays with its label, and only it is in doubt" (
  seed: u64,
  shape: Layout,
) {
  layout = Layout { ..shape, row_pitch: max(shape.row_pitch, 6) }
  note = each("Attn: Jo Webb", "USA", "Do Not Forward", "Permit #")
  var labels = make_labels_that_show_pitch(seed, layout)
  var rng = random.new(~seed)
  var doubtful = Set<Int>()
  occupied = List.filled_by(labels.size, at => at).filter(at => not labels[at].is_empty())
  for index, at in occupied {
    // Most labels have no note, or else the notes could be usual, and would stay in their records.
    if index > 0 and (index % 3 > 0 or rng.below(2) == 0) { continue }
    slot = layout.row_pitch - 1 - rng.below(layout.row_pitch - 1 - labels[at].size)
    labels[at] = with_note(labels[at], slot, note.replace("#", "{1000 + at}"))
    doubtful.add(at)

    below = at + layout.across
    is_new_page =
      layout.page_break != :continuous and below / layout.across % model.rows_per_page == 0
    if slot == layout.row_pitch - 1 and not is_new_page { doubtful.add(below) }
  }

  readings = read_back(labels, layout, with_or_without_pitch(layout))
  expect readings.map(reading => reading.address.lines) == addresses_of(labels)
  expect records_of(readings)
    == addresses_of(occupied.filter(at => not doubtful.has(at)).map(at => labels[at]))
}

test "if every label ends with a number that's set apart, each is a record with its own" (
  seed: u64,
  shape: Layout,
) {
  layout = Layout { ..shape, row_pitch: max(shape.row_pitch, 6) }
  (is_fixed, has_number_on_top) = (each(false, true), each(false, true))
  var labels = make_labels_that_show_pitch(seed, layout)
  for at, edit lines in labels {
    if lines.is_empty() { continue }
    lines = with_note(lines, if is_fixed { 5 } else { lines.size + 1 }, "Permit {1000 + at}")
    if has_number_on_top and layout.row_pitch > 6 { lines.insert(0, "Parcel {at}") }
  }

  expect records_of(read_back(labels, layout, with_or_without_pitch(layout)))
    == addresses_of(labels)
}

test "a number above each name stays there, even on a label that's taller than the first" (
  seed: u64,
  shape: Layout,
) {
  layout = Layout { ..shape, row_pitch: max(shape.row_pitch, 6), page_break: :continuous }
  is_at_bottom = each(false, true)
  var labels = make_labels_that_show_pitch(seed, layout)
  for at, edit lines in labels {
    if at < layout.across { lines = plain_label }
    if lines.is_empty() { continue }
    lines.insert(0, "Permit {1000 + at}")
    if is_at_bottom { lines = List<Text>.filled(5 - lines.size, "") + lines }
  }

  expect records_of(read_back(labels, layout, with_or_without_pitch(layout)))
    == addresses_of(labels)
}

test "a footer within the last row is an item of its own" {
  footer = each("Case 98-114", "Page 1", "Sheet 1")
  page = [first_row, "\n\n", second_row, "", footer].join("\n")
  next_page = page.replace("Page 1", "Page 2").replace("Sheet 1", "Sheet 2")
  expect verdicts([page, each("\u{c}", "\n\n\n"), next_page], with_or_without_grid(6))
    == "ok ok ok ok fragment ok ok ok ok fragment"
}

test "a note that's below its town's row is an item of its own" {
  sheet = [first_row, "\n", "Attn: Jo Webb", "\n\n\n", second_row, "\n", third_row]
  expect verdicts(sheet, with_or_without_grid(5)) == "ok ok fragment ok ok ok ok"
}

test "a note that's no higher than the first row's names begins its label" {
  with_note_on_top = "Attn: Jo Webb\nCy Cole\n9 Ash Ave\nTurner OR 97392\n"
  sheet = [first_row, "\n", with_note_on_top, third_row]
  expect verdicts(sheet, with_or_without_grid(5)) == "ok ok ok ok ok"
}

test "a file that doesn't end with permits can't show whose they are" {
  sheet = [first_row, "", first_permits, second_row, "", second_permits, third_row]
  expect verdicts(sheet, with_or_without_grid(5)) == "loose_note ".repeat(6).trim()
}

test "permits that touch nothing stay in their records, if most labels have one" {
  sheet = [first_row, "", first_permits, "", second_row, "", second_permits, "", third_row]
  expect verdicts(sheet, with_or_without_grid(6)) == "ok ".repeat(6).trim()
}

test "where most labels end with a permit, one beside them may end with any words" {
  endings = "Permit 1001           Pending"
  sheet = [first_row, "", endings, second_row, "", second_permits]
  expect read_sheet(sheet).map(reading => reading.address.lines[3])
    == ["Permit 1001", "Pending", "Permit 1003", "Permit 1004"]
}
