// The parts of an address by which a list may have been sorted.
import text_search
import ./wording

pub table Field       | title: Str {
  postcode            | "postcode"
  first_line          | "first line"
  surname             | "surname"
  town                | "town"
  street              | "street"
  house_number        | "house number"
  first_line_number   | "number on the first line"
  second_line         | "second line"
  second_line_surname | "surname on the second line"
  last_line           | "last line"
}

// A key's runs of digits and of letters. A number sorts by its length first, so 9 is before 10.
pub type SortKey = List<(Bool, Int, Text)>

// Returns none if the address doesn't have this field.
pub fn Field.key(self, lines: [Text]) -> SortKey? {
  require lines.size >= 2

  town = lines.find_last_where(line => wording.is_town_line(line)) else (lines.size - 1)
  street = lines[..town].last_where(line => line.get(0) is some('0'..='9'))
  text: Text = match self {
    :postcode => postcode_in(lines[town])
    :first_line => lines[0]
    :surname => try surname_first(lines[0])
    :town => lines[town]
    :street => try street_name_first(try street)
    :house_number => try street
    :first_line_number => numbers_in(lines[0])
    :second_line => lines[1]
    :second_line_surname => try surname_first(lines[1])
    :last_line => lines[lines.size - 1]
  }

  key = natural_key(text)
  if key.is_empty() { none } else { key }
}

fn numbers_in(line: Str) -> Text {
  line.words().filter(word => wording.has_digit(word)).join(" ")
}

// Mail is usually sorted by just the first five digits of a ZIP+4 code.
fn postcode_in(town_line: Str) -> Text {
  numbers = numbers_in(town_line)
  if wording.is_zip_code(numbers.first_bytes(5)) { numbers.first_bytes(5) } else { numbers }
}

fn surname_first(name: Str) -> Text? {
  words = wording.plain_words(name)
    .filter(word => not wording.is_name_suffix(word) and not wording.has_digit(word))
  "{try words.last()} {name}"
}

fn street_name_first(street: Str) -> Text? {
  (number, name) = street.cut(' ')
  "{try name} {number}"
}

fn natural_key(text: Str) -> SortKey {
  var key: SortKey = []
  for run in text_search.fold(text).bytes.chunks_by(kind_of) {
    kind = kind_of(run[0])
    if kind is :separator { continue }
    key.push(
      (
        kind is :letter,
        if kind is :digit { run.size } else { 0 },
        run.utf8() else panic("runs end at ASCII bytes"),
      )
    )
  }

  key
}

type Kind = digit | letter | separator

table kind_of(byte: u8) -> Kind {
  '0'..='9'                => :digit
  'a'..='z' or 0x80..=0xff => :letter
  else                     => :separator
}
