fn spans(text: Str) -> Text {
  read(text).flat_map(line => line.words.map(word => "{word.start}-{word.end}")).join(" ")
}

test spans {
  ""                 => ""
  " Ann  Lee "       => "1-4 6-9"
  "Ann\tLee\t\tBo"   => "0-3 8-11 24-26"
  "Zoë Zoe\u{308} X" => "0-3 4-7 8-9"
  "山田\u{3000}X"    => "0-4 6-7"
}

// Lists each word with its page and its line of the file.
fn places(text: Str) -> Text {
  read(text)
    .flat_map(line => line.words.map(word => "{word.text}@{line.page}:{line.number}"))
    .join(" ")
}

test places {
  "a\r\n\r\nb\r\n"          => "a@1:1 b@1:3"
  "a\rb\r"                  => "a@1:1 b@1:2"
  "a\n\u{c}b\r\u{c}c"       => "a@1:1 b@2:2 c@3:2"
  "\u{feff}a\n\u{1a}\u{1a}" => "a@1:1"
}

test "what would move the columns unseen is refused" {
  expect read(['a', '\n', 0xe9]) fails :not_utf8(2)
  expect read("\u{1b}EAnn") fails :control_code(1, 0x1b)
  expect read("\nAnn\rAnn\n") fails :control_code(2, 0x0d)
}
