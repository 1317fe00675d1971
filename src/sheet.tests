import ./mailing { Place }
import ./order { Direction }
import ./printer { print }

fn address(lines: [Text]) -> Address {
  Address { place: Place { page: 1, line: 1, column: 1 }, lines }
}

test "a sheet starts after the used labels, and leaves out what's too large" {
  paper = Stock { across: 2, down: 2, width: 4, height: 2, column_gap: 1, row_gap: 1 }
  (wide, tall) = (address(["山田様"]), address(["a", "b", "c"]))
  list = [
    address(["Ann", "Elm"]),
    wide,
    address(["山田", "Zoë"]),
    tall,
    address(["Bo", "Oak"]),
    address(["Cy"]),
  ]
  layout = lay_out(list, paper, 1)
  expect print(layout.placed, paper) == "     Ann\n     Elm\n\n山田 Bo\nZoë  Oak\n\u{c}Cy\n"
  expect layout.too_large == [wide, tall]
}

test "a top line needs room on the label, and isn't part of what's reported" {
  paper = Stock { across: 2, down: 2, width: 4, height: 2, column_gap: 1 }
  (short, full) = (address(["Ann"]), address(["Bo", "Oak"]))
  layout = lay_out([short, full, short], paper, 0, "公告")
  expect print(layout.placed, paper) == "公告 公告\nAnn  Ann\n"
  expect layout.too_large == [full]
  expect lay_out([short, full], paper, 0, "公告!") == Layout { too_large: [short, full] }
  expect too_large_item(full, paper, "公告!") == ReviewItem {
    address: full,
    reason: "with the top line, it needs 5 characters by 3 lines, and a new label has 4 by 2",
  }
}

type Few = Int where 1 <= it <= 3
type Little = Int where 0 <= it <= 2

data SmallStock {
  across: Few,
  down: Few,
  width: Few,
  height: Few,
  gaps: [Little; 4],
  fill: Direction,
}

// The model stamps each address, a block of one letter, onto pages of blank characters. Any top
// line is a row of # above it.
test "the print file matches a plain model" (small: SmallStock, skip: u8, sizes: List<(Few, Few)>) {
  top_width = each(0..=3)
  top_height = if top_width > 0 { 1 } else { 0 }
  [column_gap, row_gap, left_margin, top_margin] = small.gaps
  SmallStock { across, down, width, height, fill, .. } = small
  used = Int(skip) % (across * down)

  var corners = List<(Int, Int)>()
  for row in 0..down {
    for column in 0..across {
      corners.push(
        (top_margin + row * (height + row_gap), left_margin + column * (width + column_gap))
      )
    }
  }

  if fill is :down { corners.sort_by(corner => corner.1) }

  var addresses = List<Address>(), pages = List<[[u8; 20]; 20]>(), next = used
  for at, (wide, tall) in sizes {
    letter = u8('a') + u8(at % 26)
    addresses.push(address(List.filled(tall, "{Char(letter)}".repeat(wide))))
    if wide > width or top_width > width or top_height + tall > height { continue }

    pages.grow_to(next / corners.size + 1, [[' '; 20]; 20])
    (top, left) = corners[next % corners.size]
    for x in left..left + top_width { pages[next / corners.size][top][x] = '#' }
    for y in top + top_height..top + top_height + tall {
      for x in left..left + wide { pages[next / corners.size][y][x] = letter }
    }

    next += 1
  }

  expected =
    pages.map(page => page.map(line => line.trim_end().utf8_lossy()).join("\n").trim_end() + "\n")
  paper = Stock { across, down, width, height, column_gap, row_gap, left_margin, top_margin, fill }
  top_line: Text? = if top_width > 0 { "#".repeat(top_width) } else { none }
  expect print(lay_out(addresses, paper, used, top_line).placed, paper) == expected.join("\u{c}")
}
