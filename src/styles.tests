// The ways in which one list's labels differ from another's, for generated sheets.
import random

pub type Style =
  | long_house_numbers
  | boxes
  | capitals
  | accents
  | no_names
  | empty_field
  | padded_field
  | permit_above
  | parcel_below
  | note_below
  | some_countries
  | site
  | some_sites
  | site_with_no_caption
  | site_on_two_lines
  | street_and_town_together
  | states_in_full
  | padded_town
  | canadian
  | british
  | no_postcodes

// Nothing in these labels shows that they're for one household.
pub fn Style.needs_review(self) -> Bool {
  self is :note_below | :site_with_no_caption | :site_on_two_lines
}

pub fn pick(edit rng: random.Rng, choices: Str) -> Text {
  options = choices.split('|').list()
  options[rng.below(options.size)]
}

// Rewrites a label that has a name, perhaps a second line, a street and a town. The result has at
// most five lines. Each number from 10,000 up could be mistaken for a ZIP code.
pub fn Style.rewrite(self, label: [Text], edit rng: random.Rng) -> List<Text> {
  [name, .., plain_street, town] = label else return []
  second = label[1..label.size - 2]
  number = 10_000 + rng.below(90_000)
  long_street = "{number} {pick(edit rng, "Mill Ln|Oak Ct|Ferry St NE|Old Mill Creek Road NW")}"
  street = if rng.below(2) == 0 { plain_street } else { long_street }
  site = "{1 + rng.below(99)} Elm St, Salem OR 97301"
  var lines: List<Text> = [name] + second + [street, town]
  last = lines.size - 1
  match self {
    :long_house_numbers => lines[last - 1] = long_street
    :boxes => if rng.below(2) == 0 { lines[last - 1] = "PO Box {number}" }
    :capitals => for edit line in lines { line = line.upper_ascii() }
    :accents => lines[0] =
      pick(edit rng, "Zoë Muñoz|Zoe\u{308} Lee|山田 太郎|Nguyễn Thị Minh Khai và Gia Đình")
    :no_names => lines = [street, town]
    :empty_field => if second.is_empty() { lines.insert(1, "") }
    :padded_field => lines[0] = pick(edit rng, "Ann Lee|Bo Okafor").pad_end(18) + "#{number % 1000}"
    :permit_above => lines.insert(0, "Permit {number}")
    :parcel_below => lines.push("Parcel {number}")
    :note_below => lines.push("Return Service Requested")
    :some_countries => if rng.below(2) == 0 { lines.push("USA") }
    :site => lines.insert(1, "Site: {site}")
    :some_sites => if rng.below(2) == 0 { lines.insert(1, "Re: {site}") }
    :site_with_no_caption => lines.insert(1, site)
    :site_on_two_lines => lines = [name, "Site: 12 Elm St", "Salem OR 97301", street, town]
    :street_and_town_together => lines = [name] + second + [site]
    :states_in_full =>
      lines[last] = pick(edit rng, "Albany, New York 12207|North Klamath Falls, Oregon 97601")
    :padded_town => lines[last] = pick(edit rng, "Salem|Klamath Falls").pad_end(16) + "OR  97301"
    :canadian => lines[last] = pick(edit rng, "Ottawa ON K1A 0B1|Niagara-on-the-Lake, ON  L0S 1J0")
    :british => lines[last] = pick(edit rng, "London SW1A 1AA|Royal Tunbridge Wells Kent TN1 1RS")
    :no_postcodes => lines[last] = pick(edit rng, "Salem|Bend, Oregon|North Klamath Falls, Oregon")
  }

  lines
}
