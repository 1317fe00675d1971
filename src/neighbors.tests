// Tries each way in which a label could get text that isn't its own, or lose some that is.
import random
import ./grid { Hints }
import ./model {
  Layout, Printer, addresses_of, is_subsequence, make_labels, plain_label, print_labels, records_of,
  roomy_pitch, rows_per_page,
}
import ./samples { read_back, read_sheet }
import ./styles { Style, pick }

// Each record is the whole of one label, without its blank lines, and nothing else.
fn expect_no_wrong_record(file: Str, labels: [List<Text>], hints: Hints = Hints {}) {
  addresses = addresses_of(labels)
  records = records_of(read_sheet([file], hints))
  expect records.filter(record => not addresses.has(record)) == []
  expect is_subsequence(records.sorted(), addresses.sorted())
}

// Puts the next column at every position along one of the label's lines, with each line of a
// neighbor beside it in turn.
fn overflow_everywhere(label: List<Text>, other: List<Text> = plain_label) {
  printer = each(Printer.all)
  neighbor: List<Text> = each(
    ["Bo Ray", "45 Oak St", "Bend OR 97701"],
    ["Bo Ray", "c/o Di Orr", "45 Oak St", "Bend OR 97701"],
  )
  labels = [label, neighbor, plain_label, plain_label, plain_label, other, other, plain_label]
  layout = Layout { across: 2, rows: 4, row_pitch: 5, margin: 0, page_break: :continuous }
  for pitch in 16..40 {
    expect_no_wrong_record(print_labels(labels, layout, pitch, printer), labels)
  }
}

test "wherever a street meets the next column, its end isn't given to the neighbor" {
  street = each("1200 Long Meadow Rd", "1200 Santiam River Hwy", "1200 Commercial St SE")
  unit = each("Apt 4", "Space 21", "Fl 2", "Cabin 3", "Berth 14")
  overflow_everywhere(["Ann Lee", "{street} {unit}", "Salem OR 97301"])
}

test "wherever a road meets the next column, its number isn't given to the neighbor" {
  road = each("33420 North County Road 12", "33420 Southwest State Highway 99")
  overflow_everywhere(["Ann Lee", "{road}", "Salem OR 97301"])
}

test "if lines are seen to overflow, a number after any words isn't given to the neighbor" {
  street = each("1200 Paseo del Camino Real Casita 3", "Willamette Marina Berth 14")
  overflow_everywhere(
    ["Ann Lee", "{street}", "Salem OR 97301"],
    ["Mr and Mrs Theodore Featherstonehaugh-Cholmondeley", "3 Ash St", "Bend OR 97701"],
  )
}

test "however a town line is written, its end isn't given to the neighbor" {
  state = each(" CA", ", CA ", " California", ", California")
  zip_code = each("92270", "92270-1234", "922701234", "92270 1234")
  town = "Rancho Mirage{state} {zip_code}"
  overflow_everywhere(
    ["Ann Lee", "1 Elm St", town],
    ["Cy Fox", "3 Ash St", "Indio{state} 92201{zip_code[5..]}"],
  )
}

test "two addresses are never one record, even in one row and with no postcode between them" {
  name: List<Text> = each(["Ann Lee"], ["3 Rivers Dental"], ["Ann Lee", "Fox Farms"])
  street = each("1 Elm St", "PO Box 9", "14 Broadway")
  town = each("Salem", "Salem, OR", "Salem 97301", "Salem OR 973", "Salem OR 97301")
  lower =
    each("2 Oak St\nBend OR 97701", "Bo Ray\nPO Box 2\nBend OR 97701", "Bo Ray\n2 Oak St\nBend")
  hints = each(Hints {}, Hints { row_pitch: 9 })
  readings = read_sheet([name.join("\n"), street, town, lower], hints)
  expect not records_of(readings)
    .any(lines => lines.has(street) and lines.any(line => line.starts_with("Bend")))
}

// Prints the labels with room to spare at their sides, and the tallest touching the one below.
fn print_tightly(labels: [List<Text>], layout: Layout) -> Text {
  row_pitch = max(labels.map(lines => lines.size).max() else 0, 4)
  print_labels(labels, Layout { ..layout, row_pitch }, roomy_pitch, :abuts)
}

fn at_bottom(labels: [List<Text>]) -> List<List<Text>> {
  tallest = labels.map(lines => lines.size).max() else 0
  labels.map(lines => List<Text>.filled(tallest - lines.size, "") + lines)
}

test "in every style, no record is wrong if short labels are at the bottom" (
  seed: u64,
  layout: Layout,
) {
  style = each(Style.all)
  var rng = random.new(~seed)
  labels =
    make_labels(seed, layout.across * layout.rows).map(lines => style.rewrite(lines, edit rng))
  expect_no_wrong_record(print_tightly(at_bottom(labels), layout), labels)
}

// Returns true if labels of different heights share a row, and no page begins with the same names.
fn is_plainly_at_bottom(labels: [List<Text>], layout: Layout) -> Bool {
  var page_tops = Map<Int, List<Text>>(), uneven_tops = List<List<Text>>()
  for row in 0..layout.rows {
    occupied = labels[row * layout.across..][..layout.across].filter(lines => not lines.is_empty())
    height = occupied.map(lines => lines.size).max() else continue
    top = occupied.filter(lines => lines.size == height).map(lines => lines[0])
    page = if layout.page_break is :form_feed { row / rows_per_page } else { 0 }
    if not page_tops.has(page) { page_tops[page] = top }
    if top.size < occupied.size { uneven_tops.push(top) }
  }

  uneven_tops.any(top => not page_tops.values().has(top))
}

// If no row is more than a line short, a name that's below a town could as well be a note.
test "labels at the bottom are all read whole if a row is two lines short" (
  seed: u64,
  layout: Layout,
) {
  tall: List<Text> = ["Cy Fox", "Fox Farms", "3 Ash St", "Suite 9", "Bend OR 97701"]
  var labels = make_labels(seed, layout.across * layout.rows)
  for column in 0..layout.across {
    labels[column] = plain_label
    labels[layout.across + column] = tall
  }

  // A short list can suit another pitch just as well.
  hints = if layout.across * layout.rows < 24 { Hints { row_pitch: 5 } } else { Hints {} }
  readings = read_sheet([print_tightly(at_bottom(labels), layout)], hints)
  expect readings.map(reading => reading.address.lines)
    == labels.filter(lines => not lines.is_empty())

  // Only the first two rows touch.
  expect readings[..2 * layout.across].all(each => each.doubt == :touching)
  may_have_heading = layout.page_break is :form_feed and not is_plainly_at_bottom(labels, layout)
  expect readings[2 * layout.across..].all(
    each => each.doubt is none or (each.doubt == :heading_by_place and may_have_heading)
  )
}

test "whichever fields are empty, each label is recovered whole" (seed: u64, layout: Layout) {
  var rng = random.new(~seed)
  labels: List<List<Text>> = make_labels(seed, layout.across * layout.rows).map(lines => {
    [name, .., street, town] = lines else return []
    [
      name,
      if lines.size > 3 { lines[1] } else { "" },
      street,
      pick(edit rng, "||Apt 4|2nd Floor"),
      town,
    ]
  })

  row_pitch = max(layout.row_pitch, 5)
  hints = each(Hints {}, Hints { row_pitch })
  expect records_of(read_back(labels, Layout { ..layout, row_pitch }, hints))
    == addresses_of(labels)
}

type BlankLines = Int where 1 <= it <= 3

// With no form feeds, a page's first line can be just where the last page's next row would be.
test "no record has a page's heading or footer" (seed: u64, shape: Layout, gap: BlankLines) {
  layout = Layout { ..shape, margin: 0, page_break: :continuous }
  is_footer = each(false, true)
  var file = "", labels = List<List<Text>>()
  for number in 1..=3 {
    page = make_labels(seed +% u64(number), layout.across * layout.rows)
    text = print_labels(page, layout, roomy_pitch, :abuts)
    file += if is_footer {
      "{text}{"\n".repeat(gap)}Page {number}\n"
    } else {
      "{["Permit list", "Page {number}"][Int(seed % 2)]}\n{"\n".repeat(gap)}{text}"
    }

    labels += page
  }

  expect_no_wrong_record(file, labels)
}

test "with no town line to go by, a tall label is still one label" (seed: u64, layout: Layout) {
  var rng = random.new(~seed)
  ending = each("Salem, OR\n97301", "Leeds\nLS1 4DY", "Suite 300\nSalem")
  labels = make_labels(seed, layout.across * layout.rows).map(lines => {
    if lines.is_empty() { return lines }
    var tall = copy lines[..lines.size - 1]
    if rng.below(3) == 0 { tall.push("Building C") }
    tall + ending.lines().map(line => "{line}")
  })

  expect read_back(labels, Layout { ..layout, row_pitch: 7 }).map(reading => reading.address.lines)
    == labels.filter(lines => not lines.is_empty())
}

test "a note below one label's town is never given to another" (seed: u64) {
  // Only the first two rows have labels, since a short list says least about its pitch.
  layout = Layout { across: each(1, 2), rows: 4, row_pitch: 4, margin: 0, page_break: :continuous }
  var labels = make_labels(seed, layout.across * 2), rng = random.new(~seed)
  note = each("Do Not Forward", "Certified Mail", "Attn: Ed Poe", "Parcel 1234")
  edit label = labels[rng.below(labels.size)]
  if not label.is_empty() { label.push(note) }
  labels.grow_to(layout.across * layout.rows, [])
  expect_no_wrong_record(print_tightly(labels, layout), labels)
}

// The words could as well be a name, so only their place shows that they're in doubt.
test "whatever ends a label that's centered or at the bottom, it's never given to another" (
  seed: u64,
  shape: Layout,
) {
  layout = Layout { ..shape, row_pitch: max(shape.row_pitch, 5) }
  var labels = make_labels(seed, layout.across * layout.rows), rng = random.new(~seed)
  is_centered = each(false, true)
  var printed = labels.map(lines => {
    spare = layout.row_pitch - lines.size
    List<Text>.filled(if is_centered { spare / 2 } else { spare - 1 }, "") + lines
  })

  (at, note) = (rng.below(labels.size), each("Mexico", "Hold for pickup", "Ed Poe"))
  if not labels[at].is_empty() {
    labels[at].push(note)
    printed[at].push(note)
  }

  hints = each(Hints {}, Hints { row_pitch: layout.row_pitch })
  expect_no_wrong_record(print_labels(printed, layout, roomy_pitch, :abuts), labels, hints)
}

// Finishes the line below, from the last space that's within the paper's width.
fn wrapped(line: Str, width: Int) -> Text {
  text = line.trim_end()
  if text.size <= width { return text }
  space = text[..width + 1].find_last(' ') else panic("a label's line has a space")
  "{text[..space].trim_end()}\n{text[space + 1..]}"
}

test "a wrapped line is never given to the first label" {
  var long: List<Text> = ["Ann Lee", "1 Elm St", "Salem OR 97301"]
  slot = each(0..3)
  long[slot] = [
    "Mr and Mrs Theodore Van Der Berg",
    "1200 Long Meadow Avenue Apt 4",
    "North Klamath Falls OR 97601",
  ][slot]
  first: List<Text> = each(plain_label, ["Cy Fox", "Fox Farms", "3 Ash St", "Bend OR 97701"])
  layout = Layout {
    across: 2,
    rows: 7,
    row_pitch: each(4..=6),
    margin: each(0, 2),
    page_break: :form_feed,
  }

  row = each(0..7)
  var labels = List.filled(14, plain_label)
  labels[row * 2] = first
  labels[row * 2 + 1] = long
  lines = print_labels(labels, layout, 20, :abuts).lines()
  for width in 40..52 {
    expect_no_wrong_record(lines.map(line => wrapped(line, width)).join("\n"), labels)
  }
}

test "whichever column is missed, no record has two households" (seed: u64, shape: Layout) {
  layout = Layout { ..shape, across: max(shape.across, 2), row_pitch: max(shape.row_pitch, 5) }
  var rng = random.new(seed), labels = List<List<Text>>()
  town: List<Text> = each([], ["Salem"], ["10115 Berlin"], ["Salem OR 97301"])
  street = each("Mill Ln", "Willamette Heights Dr")
  for at in 0..layout.across * layout.rows {
    name = pick(edit rng, "Ann Lee|Zoe\u{308} Okafor|山田 太郎|The Estate of Cy Ray Jr")
    labels.push([name, "{1000 + at} {street}"] + town)
  }

  var starts = List.filled_by(layout.across, column => layout.margin + column * 27)
  starts.remove(1 + rng.below(layout.across - 1))
  hints = each(Hints {}, Hints { column_starts: starts })
  expect_no_wrong_record(print_labels(labels, layout, 27, :abuts), labels, hints)
}
