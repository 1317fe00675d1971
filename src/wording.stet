// What a line of an address looks like. This is evidence for the cases that spacing can't settle.

// Words that are followed by a number or a letter.
const designators = word_set(
  "# apt apartment bldg box building dept fl floor hangar hwy lot no ofc pmb rm room route rr "
    + "rte slip space spc ste suite trailer trlr unit"
)

const street_types = word_set(
  "ave avenue blvd boulevard cir circle court crescent ct dr drive ext extension highway hwy lane "
    + "ln loop parkway pkwy pl place plaza rd road sq square st street ter terrace trail turnpike way"
)

const directions =
  word_set("n s e w ne nw se sw north south east west northeast northwest southeast southwest")

// A road or a highway that follows one of these has a number, and not a name.
const road_keepers = word_set("county forest state us")

const name_suffixes = word_set("jr sr ii iii iv esq md phd inc llc ltd co corp")
const connectives = word_set("& - and of for")
const parts_of_building = word_set("rear front upper lower basement")
const references = word_set("permit parcel account case")
const number_words = word_set("file id lot map no number ref reference")
const site_captions = word_set("site re property location project premises")
const mail_notes = word_set("certified confidential deliver forward mail personal requested")

const heading_words =
  word_set("city county department division labels list mailing notice notices office")

const countries = word_set("usa canada uk")

// The last word of each US state's name.
const states = word_set(
  "alabama alaska arizona arkansas california carolina colorado columbia connecticut dakota "
    + "delaware florida georgia hampshire hawaii idaho illinois indiana iowa island jersey kansas "
    + "kentucky louisiana maine maryland massachusetts mexico michigan minnesota mississippi "
    + "missouri montana nebraska nevada ohio oklahoma oregon pennsylvania tennessee texas utah "
    + "vermont virginia washington wisconsin wyoming york"
)

fn word_set(words: Str) -> Set<Text> { Set.of(words.words().map(word => "{word}")) }

// Returns the words in lower case, without periods or commas.
pub fn plain_words(line: Str) -> List<Text> {
  line.lower_ascii().replace(".", "").replace(",", " ").words().map(word => "{word}")
}

pub fn has_digit(word: Str) -> Bool { word.bytes.any(byte => byte.is_digit()) }

pub fn is_name_suffix(word: Str) -> Bool { name_suffixes.has(word) }

pub fn is_country(line: Str) -> Bool { plain_words(line) is [word] and countries.has(word) }

// Returns true if the line ends as "Page 2" or "Page 2 of 9" does, and isn't a deed's reference.
pub fn has_page_number(line: Str) -> Bool {
  match plain_words(line) {
    [.., "book" | "reel" | "vol" | "volume", _, _, _] => false
    [.., "page" | "page:", number] | [.., "page" | "page:", number, "of", _] => has_digit(number)
    else => false
  }
}

pub fn could_be_heading(line: Str) -> Bool {
  has_digit(line) or plain_words(line).any(word => heading_words.has(word))
}

// Leaves out each number that could count the pages, as in "Sheet 2" but not in "Permit 2".
pub fn without_page_count(line: Str) -> Text {
  words = plain_words(line)
  if is_reference(words) { return words.join(" ") }
  words.filter(word => not ["9", "99", "999"].any(pattern => matches(word, pattern))).join(" ")
}

// In a pattern, 9 stands for any digit and A for any letter.
fn matches(word: Str, pattern: Str) -> Bool {
  if word.size != pattern.size { return false }
  for at, byte in word.bytes {
    kind: u8 = if byte.is_digit() { '9' } else if byte.is_letter() { 'A' } else { byte }
    if kind != pattern[at] { return false }
  }

  true
}

pub fn is_zip_code(word: Str) -> Bool {
  matches(word, "99999") or matches(word, "99999-9999") or matches(word, "999999999")
}

// FL is Florida as well as a floor.
pub fn could_be_state(word: Str) -> Bool {
  states.has(word) or (matches(word, "AA") and (word == "fl" or not designators.has(word)))
}

// Recognizes a US state with its ZIP code, and the two halves of a Canadian or British postcode.
fn is_postcode(first: Str, second: Str) -> Bool {
  if is_zip_code(second) { return could_be_state(first) }
  if matches(second, "9A9") { return matches(first, "A9A") }
  matches(second, "9AA")
    and ["A9", "A99", "A9A", "AA9", "AA99", "AA9A"].any(pattern => matches(first, pattern))
}

// Returns true for a line that says what the mail is about, and not where it goes.
fn is_reference(words: [Text]) -> Bool {
  first = (words.first() else return false).trim_suffix(":")
  references.has(first) or site_captions.has(first)
}

// The colon matters, since a rural address in Canada may begin "Site 12".
pub fn has_site_caption(line: Str) -> Bool {
  plain_words(line).first()?.strip_suffix(":") is some(caption) and site_captions.has(caption)
}

// `is_stuck` means that more text follows with no space, as in "Salem OR 9730145 Oak St".
type PostcodeEnd { word_index: Int, is_stuck: Bool }

// Finds each postcode that has a town before it.
fn find_postcodes(words: [Text]) -> List<PostcodeEnd> {
  if is_reference(words) { return [] }

  var found = List<PostcodeEnd>()
  for at in 2..words.size {
    word = words[at]
    if is_postcode(words[at - 1], word) {
      found.push(PostcodeEnd { word_index: at, is_stuck: false })
    } else if [5, 3].any(size => is_postcode(words[at - 1], word.first_bytes(size))) {
      found.push(PostcodeEnd { word_index: at, is_stuck: true })
    }
  }

  found
}

// A town line, such as "Salem OR 97301", completes an address. A number such as "Permit 20451" must
// not count, since a label with two town lines is taken for two addresses.
pub fn is_town_line(line: Str) -> Bool {
  words = plain_words(line)
  [_, .., before_last, last] = words else return false
  has_state_in_full = line.has(',')
    and is_zip_code(last)
    and not matches(last, "999999999")  // That's as likely an account's number, after a name.
    and not designators.has(before_last)
    and not is_reference(words)
    and not references.has(before_last)
  has_state_in_full or not find_postcodes(words).is_empty()
}

// Returns true for a town line that has its street too, as "12 Elm St, Salem OR 97301" does.
pub fn has_street_before_town(town_line: Str) -> Bool {
  words = plain_words(town_line)
  number = words.find_where(word => is_house_number(word)) else return false
  find_postcodes(words[..number + 1]).is_empty() and words.size - number > 4
}

// Returns true for the end of a town line with no town before it, such as "OR 97301".
fn is_bare_postcode(text: Str) -> Bool {
  match plain_words(text) {
    [word] => is_zip_code(word)
    [first, second] => is_postcode(first, second)
    else => false
  }
}

// Counts the postcodes in text that may run across several labels. One label's "Mill Ln" and the
// next one's "62310 Elm St" don't make one.
pub fn postcode_count(line: Str) -> Int {
  words = plain_words(line)
  abbreviated = find_postcodes(words)
    .count(end => end.is_stuck or not is_street_name(words[end.word_index + 1..]))
  max(abbreviated, line.split(',').list()[1..].count(part => begins_with_state_in_full(part)))
}

// Returns true if what follows a comma begins as "Oregon 97301" or "New York 12207" does.
fn begins_with_state_in_full(part: Str) -> Bool {
  words = plain_words(part)
  at = words.find_where(word => has_digit(word)) else return false
  1 <= at <= 2
    and words[at - 1].size > 2
    and is_zip_code(words[at].first_bytes(5))
    and not designators.has(words[at - 1])
    and not references.has(words[at - 1])
}

// Returns true if the words begin as "Old Mill Road" does, and not as "St Paul" or "45 Elm St".
fn is_street_name(words: [Text]) -> Bool {
  for at, word in words {
    if has_digit(word) { return false }

    // In "Avon CT 06001" it's a state.
    is_state = word == "ct" and words.get(at + 1) is some(next) and next.starts_with("06")
    if at > 0 and street_types.has(word) and not is_state { return true }
  }

  false
}

pub fn has_text_after_postcode(line: Str) -> Bool {
  words = plain_words(line)
  find_postcodes(words)
    .any(end => end.is_stuck or not words[end.word_index + 1..].all(word => countries.has(word)))
}

// Returns true for a country, a reference number or the like, and false for a name or a street.
pub fn could_follow_town(line: Str) -> Bool {
  (has_digit(line) or is_country(line) or opens_a_line(line)) and not begins_a_street(line)
}

// Returns true for a number or an instruction, which one list has above the name and another has
// below the town.
pub fn could_be_note(line: Str) -> Bool {
  (could_follow_town(line) and not could_be_street(line))
    or plain_words(line).any(word => mail_notes.has(word))
}

// This is the surer test, for a line that's to be moved. "Ann Lee #101" is a name.
pub fn is_note(line: Str) -> Bool {
  if not could_be_note(line) or is_town_line(line) or has_page_number(line) { return false }
  words = plain_words(line).filter(word => not has_digit(word)).map(word => word.trim_suffix(":"))
  words.size <= 1 or opens_a_line(line) or words.any(word => {
    references.has(word) or number_words.has(word) or mail_notes.has(word)
  })
}

// "Permit 1001" and "Permit 1002" are of one kind, and so are any two lines that begin "Attn:".
pub fn kind_of_note(note: Str) -> Text {
  words = plain_words(note)
  if opens_a_line(note) { words[0] } else { words.filter(word => not has_digit(word)).join(" ") }
}

// One word alone is as likely a field's.
pub fn could_be_name(line: Str) -> Bool {
  plain_words(line).count(word => not has_digit(word)) > 1
    and not is_note(line)
    and not could_follow_street(line)
}

pub fn begins_a_street(line: Str) -> Bool {
  words = plain_words(line)
  words is [first, ..] and is_house_number(first) and is_street_name(words[1..])
}

// Returns true if the text begins as "45 Elm" or "PO Box" does.
pub fn could_be_street(text: Str) -> Bool {
  words = plain_words(text)
  [first, second, ..] = words else return false
  first == "po" or (is_house_number(first) and not is_house_number(second))
}

// Returns true for a unit, a box or the like, and false for a name or a town.
pub fn could_follow_street(line: Str) -> Bool {
  words = plain_words(line)
  [first, ..] = words else return false
  has_digit(first)
    or designators.has(first)
    or parts_of_building.has(first)
    or (words is [_, number] and has_digit(number) and not is_zip_code(number))
    or opens_a_line(line)
}

// Returns true if the text begins as only a new line would: "45 Elm", "PO Box" or "c/o".
pub fn opens_a_line(text: Str) -> Bool {
  could_be_street(text) or plain_words(text) is ["c/o" | "attn" | "attn:", _, ..]
}

// Accepts 12 and 12b, but not 12th.
fn is_house_number(word: Str) -> Bool {
  word.get(0) is some('0'..='9') and word.bytes.count(byte => byte.is_letter()) <= 1
}

// Returns true if the text could be the rest of a longer line, as "Apt 4" could.
pub fn could_continue_a_line(text: Str) -> Bool {
  words = plain_words(text)
  [first, ..] = words else return true

  // A neighbor's house number may be stuck to the word, as in "Northwest45 Elm St".
  word = first[..first.bytes.find_where(byte => byte.is_digit()) else first.size]
  is_bare_postcode(text)
    or (word.is_empty() and not opens_a_line(text))
    or designators.has(word)
    or street_types.has(word)
    or directions.has(word)
    or name_suffixes.has(word)
    or connectives.has(word)
    or parts_of_building.has(word)
}

// Returns true if the text needs more after it, as "12 Elm St Apt" does.
pub fn is_unfinished(text: Str) -> Bool {
  words = plain_words(text)
  last = words.last() else return true
  text.ends_with(",") or designators.has(last) or connectives.has(last) or lacks_road_number(words)
}

fn lacks_road_number(words: [Text]) -> Bool {
  [.., before_last, last] = words else return false
  last is "rd" | "road" | "highway"
    and (road_keepers.has(before_last) or is_house_number(before_last))
}

// Returns true if the text begins as a unit of any kind would, as "Cabin 3" does.
pub fn could_be_unit(text: Str) -> Bool {
  plain_words(text) is [_, second, ..] and has_digit(second)
}

// Returns true if a street goes on past its usual end, as "12 Elm St Cabin" does.
pub fn trails_off(text: Str) -> Bool { begins_a_street(text) and not is_whole_street(text) }

// Returns true if `right` may begin with the ZIP code that ends `left`, and not with a house
// number.
pub fn could_split_a_postcode(left: Str, right: Str) -> Bool {
  (some(state), some(first)) =
    (plain_words(left).last(), plain_words(right).first()) else return false
  zip_code = first.first_bytes(5)
  if left.has(',') { return is_zip_code(zip_code) and not has_digit(state) }
  is_postcode(state, zip_code) and not is_whole_street(left)
}

// Returns true if the text ends as "Salem OR 97301 1234" does.
pub fn has_spaced_extension(text: Str) -> Bool {
  plain_words(text) is [.., zip_code, last] and matches(zip_code, "99999") and matches(last, "9999")
}

// Returns true if the text both begins and ends as a street address does.
pub fn is_whole_street(text: Str) -> Bool {
  words = plain_words(text)
  [first, .., before_last, last] = words else return false
  is_house_number(first)
    and (street_types.has(last)
      or directions.has(last)
      or has_digit(last)
      or (designators.has(before_last) and last.size == 1))
}
