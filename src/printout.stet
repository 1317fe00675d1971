// Reads a print file as a printer would, and notes where on the paper each word lands.
import unicode

const tab_width = 8
const form_feed = '\u{c}'

// DOS and CP/M programs pad the end of a file with these.
const end_of_file_padding = ascii_set("\u{0}\u{1a}")

// A word covers the character positions `start..end`, counted from 0 at the paper's left edge.
pub data Word { start: Int, end: Int, text: Text }

// The words as they're printed by a head that begins at the position `from`: each one whole and in
// its turn, after the spaces that bring the head to its start.
pub spec fn spaced(words: [Word], from: Int) -> [u8] {
  last = words.last() else return []
  before = words[..words.size - 1]
  spaced(before, from) + " ".repeat(last.start - head_after(before, from)) + last.text
}

pub spec fn head_after(words: [Word], from: Int) -> Int { words.last()?.end else from }

// `number` is the line of the file as an editor counts it. Both it and `page` count from 1.
pub data Line { number: Int, page: Int, words: List<Word> }

pub type Unreadable = not_utf8(line: Int) | control_code(line: Int, code: Int)

pub fn Unreadable.message(self) -> Text {
  match self {
    :not_utf8(line) => "line {line} isn't UTF-8. Convert a copy of the file first, as with iconv"
    :control_code(line, code) =>
      "line {line} has the control code 0x{code.hex(2)}, so its columns can't be measured"
  }
}

// Returns every line, including the blank ones. A form feed begins a new page.
pub fn read(file: [u8]) -> List<Line> {
  content = without_file_marks(file)
  line_ending: u8 = if content.has('\n') { '\n' } else { '\r' }
  var lines = List<Line>(), number = 0, page = 1
  for bytes in content.split(line_ending) {
    number += 1
    text = bytes.utf8() else fail Unreadable.not_utf8(number)
    for index, part in text.split(form_feed).list() {
      if index > 0 { page += 1 }
      lines.push(Line { number, page, words: locate_words(part.trim_chars("\r"), number) })
    }
  }

  lines
}

fn without_file_marks(file: [u8]) -> [u8] {
  content = file.strip_prefix("\u{feff}") else file
  last = content.find_last_where(byte => not end_of_file_padding.has(byte)) else return []
  content[..last + 1]
}

spec fn without_spaces(text: Str) -> [u8] {
  text.char_list().flat_map(char => if char.is_space() { [] } else { utf8_of(Int(char)) })
}

fn locate_words(text: Str, line_number: Int) -> List<Word> {
  // The words have every character but the spaces, once and in order.
  claim if succeeds {
    result.flat_map(each => each.text.bytes) == without_spaces(text)
  }

  var words = List<Word>(), position = 0, word = ""
  for char in "{text} ".chars {
    invariant words.flat_map(each => each.text.bytes) + word + without_spaces(_rest)
      == without_spaces(text)
    invariant _rest.ends_with(" ") or (_rest.is_empty() and word.is_empty())

    if char != '\t' and char.is_unsafe_to_print() {
      fail Unreadable.control_code(line_number, Int(char))
    }

    if not char.is_space() {
      word.push_char(char)
      continue
    }

    if not word.is_empty() {
      end = position + unicode.display_width(word)
      words.push(Word { start: position, end, text: replace(edit word, "") })
      position = end
    }

    position += if char == '\t' {
      tab_width - position % tab_width
    } else {
      unicode.char_width(char)
    }
  }

  words
}
