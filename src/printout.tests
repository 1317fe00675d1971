fn spans(text: Str) -> Text {
  read(text).flat_map(line => line.words.map(word => "{word.start}-{word.end}")).join(" ")
}

test spans {
  ""                 => ""
  " Ann  Lee "       => "1-4 6-9"
  "Ann\tLee\t\tBo"   => "0-3 8-11 24-26"
  "Zoë Zoe\u{308} X" => "0-3 4-7 8-9"
  "山田\u{3000}X"    => "0-4 6-7"
}

// Lists each word with its page and its line of the file.
fn places(text: Str) -> Text {
  read(text)
    .flat_map(line => line.words.map(word => "{word.text}@{line.page}:{line.number}"))
    .join(" ")
}

test places {
  "a\r\n\r\nb\r\n"          => "a@1:1 b@1:3"
  "a\rb\r"                  => "a@1:1 b@1:2"
  "a\n\u{c}b\r\u{c}c"       => "a@1:1 b@2:2 c@3:2"
  "\u{feff}a\n\u{1a}\u{1a}" => "a@1:1"
}

test "what would move the columns unseen is refused" {
  expect read(['a', '\n', 0xe9]) fails :not_utf8(2)
  expect read("\u{1b}EAnn") fails :control_code(1, 0x1b)
  expect read("\nAnn\rAnn\n") fails :control_code(2, 0x0d)
}

// Each is some text of a file, and the positions that it takes up if it's part of a word.
table Token       | text: Str  | width: Int {
  letter          | "a"        | 1
  accented        | "e\u{301}" | 1
  wide            | "山"       | 2
  space           | " "        | 0
  no_break_space  | "\u{a0}"   | 0
  tab             | "\t"       | 0
  line_feed       | "\n"       | 0
  return_and_feed | "\r\n"     | 0
  new_page        | "\u{c}"    | 0
}

test "every character lands where a plain printer would put it" (tokens: List<Token>) {
  var lines: List<Line> = [Line { number: 1, page: 1, words: [] }], head = 0
  for token in tokens {
    edit line = lines[lines.size - 1]
    (number, page) = (line.number, line.page)
    match token {
      :letter | :accented | :wide => {
        if line.words.last()?.end != head {
          line.words.push(Word { start: head, end: head, text: "" })
        }

        head += token.width
        edit word = line.words[line.words.size - 1]
        word = Word { start: word.start, end: head, text: word.text + token.text }
      }
      :space | :no_break_space => head += 1
      :tab => head = (head + 1).round_up(8)
      :line_feed | :return_and_feed => {
        lines.push(Line { number: number + 1, page, words: [] })
        head = 0
      }
      :new_page => {
        lines.push(Line { number, page: page + 1, words: [] })
        head = 0
      }
    }
  }

  expect read(tokens.map(token => token.text).join("")) == lines
}
