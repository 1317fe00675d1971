import ./label

// Prints addresses on pages that are three labels across and four down, with 30 lines to a page.
fn printed(
  addresses: [List<Text>],
  direction: Direction,
  has_form_feeds: Bool = true,
) -> List<Reading> {
  var readings = List<Reading>()
  for at, lines in addresses {
    (page, position) = (at / 12, at % 12)
    (row, column) = if direction is :across {
      (position / 3, position % 3)
    } else {
      (position % 4, position / 4)
    }

    place = Place {
      page: if has_form_feeds { page + 1 } else { 1 },
      line: 3 + page * 30 + row * 6,
      column: column + 1,
    }

    readings.push(Reading { address: Address { place, lines }, doubt: none })
  }

  readings.sorted_by(reading => (reading.address.place.line, reading.address.place.column))
}

fn with_postcodes(offsets: [Int]) -> List<List<Text>> {
  offsets.map(offset => ["Occupant", "1 Elm St", "Salem OR {97300 + offset}"])
}

fn read_back(
  readings: [Reading],
  direction: Direction? = none,
  page_length: Int? = none,
) -> List<List<Text>> {
  infer(readings, direction, page_length).order
    .arrange(readings)
    .map(reading => reading.address.lines)
}

test "a sorted list is read back in its own order" {
  step = each(1, -1)
  list = with_postcodes(List.filled_by(each(0..40), at => at * step))
  expect read_back(printed(list, each(Direction.all), each(true, false))) == list
}

test "ties and a few misfiled labels don't hide the order" {
  var list = with_postcodes(List.filled_by(36, at => at / 2))
  list.swap(3, 30)
  expect read_back(printed(list, each(Direction.all))) == list
}

test "labels that are set aside as a precaution don't change the order of the others" {
  list = with_postcodes(List.filled_by(6, at => at))
  doubt: label.Doubt = each(:heading_by_place, :touching)
  var readings = printed(list, :down)
  for edit reading in readings[..4] { reading.doubt = doubt }
  expect read_back(readings) == list
}

test "the sorted field is named" {
  names = ["Zoe Abel", "Al Best", "Max Cole", "Bo Dunn", "Yo Eng", "Cy Fox", "Wu Gee"]
  list: List<List<Text>> = names.map(name => ["{name}", "1 Elm St", "Salem OR 97301"])
  expect infer(printed(list, :down), none, none)
    == Finding { order: Order { direction: :down }, sorted_by: :surname }
}

test "with no sorted field, the labels are read across unless the order is given" {
  list = with_postcodes(List.filled_by(24, at => at * at * 7 % 31))
  readings = printed(list, :down, has_form_feeds: false)
  expect infer(readings, none, none)
    == Finding { order: Order { direction: :across }, sorted_by: none }
  expect read_back(readings, :down, 30) == list
}

test "two fields that disagree equally decide nothing" {
  list: List<List<Text>> = [
    ["A", "1 Elm"],
    ["B", "3 Elm"],
    ["C", "5 Elm"],
    ["D", "2 Elm"],
    ["E", "4 Elm"],
    ["F", "6 Elm"],
  ]
  expect infer(printed(list, :across), none, none).sorted_by is none
}

test "a list that's sorted by ZIP code is read in order if its ZIP+4 codes have no hyphen" {
  list: List<List<Text>> = List.filled_by(24, at => [
    "Occupant",
    "1 Elm St",
    "Salem OR {97300 + at / 6}{1000 + at * at * 937 % 9000}",
  ])
  expect read_back(printed(list, :down)) == list
}

test "however the town line is written, a list that's sorted by ZIP code is read in order" {
  state = each(" OR", ", OR ", " Oregon", ", Oregon")
  joint = each("-", "", " ")
  list: List<List<Text>> = List.filled_by(24, at => [
    "Occupant",
    "1 Elm St",
    "Salem{state} {97300 + at / 6}{joint}{1000 + at * at * 937 % 9000}",
    "USA",
  ])
  expect read_back(printed(list, each(Direction.all))) == list
}
