import ./mailing { Place }
import ./order { Direction }
import ./printer { print }

fn address(lines: [Text]) -> Address {
  Address { place: Place { page: 1, line: 1, column: 1 }, lines }
}

test "a sheet starts after the used labels, and leaves out what's too large" {
  paper = Stock { across: 2, down: 2, width: 4, height: 2, column_gap: 1, row_gap: 1 }
  (wide, tall) = (address(["山田様"]), address(["a", "b", "c"]))
  list = [
    address(["Ann", "Elm"]),
    wide,
    address(["山田", "Zoë"]),
    tall,
    address(["Bo", "Oak"]),
    address(["Cy"]),
  ]
  layout = lay_out(list, paper, 1)
  expect print(layout.placed, paper) == "     Ann\n     Elm\n\n山田 Bo\nZoë  Oak\n\u{c}Cy\n"
  expect layout.too_large == [wide, tall]
}

type Few = Int where 1 <= it <= 3
type Little = Int where 0 <= it <= 2

data SmallStock {
  across: Few,
  down: Few,
  width: Few,
  height: Few,
  gaps: [Little; 4],
  fill: Direction,
}

// The model stamps each address, a block of one letter, onto pages of blank characters.
test "the print file matches a plain model" (small: SmallStock, skip: u8, sizes: List<(Few, Few)>) {
  [column_gap, row_gap, left_margin, top_margin] = small.gaps
  SmallStock { across, down, width, height, fill, .. } = small
  used = Int(skip) % (across * down)

  var corners = List<(Int, Int)>()
  for row in 0..down {
    for column in 0..across {
      corners.push(
        (top_margin + row * (height + row_gap), left_margin + column * (width + column_gap))
      )
    }
  }

  if fill is :down { corners.sort_by(corner => corner.1) }

  var addresses = List<Address>(), pages = List<[[u8; 20]; 20]>(), next = used
  for at, (wide, tall) in sizes {
    letter = u8('a') + u8(at % 26)
    addresses.push(address(List.filled(tall, "{Char(letter)}".repeat(wide))))
    if wide > width or tall > height { continue }

    pages.grow_to(next / corners.size + 1, [[' '; 20]; 20])
    (top, left) = corners[next % corners.size]
    for y in top..top + tall {
      for x in left..left + wide { pages[next / corners.size][y][x] = letter }
    }

    next += 1
  }

  expected =
    pages.map(page => page.map(line => line.trim_end().utf8_lossy()).join("\n").trim_end() + "\n")
  paper = Stock { across, down, width, height, column_gap, row_gap, left_margin, top_margin, fill }
  expect print(lay_out(addresses, paper, used).placed, paper) == expected.join("\u{c}")
}
