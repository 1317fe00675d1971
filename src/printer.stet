// Writes the print file for addresses that have been given their labels.
import unicode
import ./printout { Word, head_after, spaced }
import ./sheet { Placed, is_laid_out }
import ./stock { Position, Stock }

part proofs/printer

// What the label puts on one line of one page: nothing, or one of its own lines, whole, from its
// left edge. That line is printed as if it were a single word.
pub spec fn text_of(each: Placed, stock: Stock, page: Int, line: Int) -> [Word] {
  slot = line - stock.top_edge(each.position)
  if page != each.position.page or not (0 <= slot < each.lines.size) { return [] }
  text = each.lines[slot]
  start = stock.left_edge(each.position)
  [Word { start, end: start + unicode.display_width(text), text }]
}

pub spec fn texts_at(placed: [Placed], stock: Stock, page: Int, line: Int) -> [Word] {
  claim line < line_count(placed, stock, page) or result == []

  last = placed.last() else return []
  texts_at(placed[..placed.size - 1], stock, page, line) + text_of(last, stock, page, line)
}

pub spec fn page_count(placed: [Placed]) -> Int {
  claim result >= 0 and every each in placed { each.position.page < result }

  last = placed.last() else return 0
  max(page_count(placed[..placed.size - 1]), last.position.page + 1)
}

pub spec fn line_count(placed: [Placed], stock: Stock, page: Int) -> Int {
  claim result >= 0
  claim every each in placed {
    if each.position.page == page { stock.top_edge(each.position) + each.lines.size <= result }
  }

  last = placed.last() else return 0
  before = line_count(placed[..placed.size - 1], stock, page)
  if last.position.page != page { return before }
  max(before, stock.top_edge(last.position) + last.lines.size)
}

spec fn page_text(placed: [Placed], stock: Stock, page: Int) -> [u8] {
  range_list(0, line_count(placed, stock, page))
      .map(line => spaced(texts_at(placed, stock, page, line), 0))
      .join("\n")
    + "\n"
}

// The whole print file, which has nothing but those texts, spaces, line ends and form feeds.
pub spec fn file_text(placed: [Placed], stock: Stock) -> [u8] {
  range_list(0, page_count(placed)).map(page => page_text(placed, stock, page)).join("\u{c}")
}

// Every line of every label is in the file, whole, at its place.
pub spec fn clips_nothing(placed: [Placed], stock: Stock) -> Bool {
  every each in placed {
    every slot, text in each.lines {
      spec page = each.position.page
      spec line = stock.top_edge(each.position) + slot
      0 <= page < page_count(placed)
        and 0 <= line < line_count(placed, stock, page)
        and slot < stock.height
        and any word in texts_at(placed, stock, page, line) {
          word.text == text
            and word.start == stock.left_edge(each.position)
            and word.end <= word.start + stock.width
        }
    }
  }
}

// The head is never past a text's start, so no text is pushed along by the one before it.
pub spec fn pushes_nothing(placed: [Placed], stock: Stock) -> Bool {
  every page in 0..page_count(placed) {
    every line in 0..line_count(placed, stock, page) {
      are_apart(texts_at(placed, stock, page, line))
    }
  }
}

spec fn are_apart(texts: [Word]) -> Bool {
  every at, word in texts {
    word.start >= if at == 0 { 0 } else { texts[at - 1].end }
  }
}

// No text reaches any part of the label at this position.
pub spec fn leaves_blank(placed: [Placed], stock: Stock, position: Position) -> Bool {
  every line in stock.top_edge(position)..stock.top_edge(position) + stock.height {
    every word in texts_at(placed, stock, position.page, line) {
      word.end <= stock.left_edge(position) or word.start >= stock.left_edge(position) + stock.width
    }
  }
}

pub proof fn does_no_harm(placed: [Placed], stock: Stock, used: Int) {
  require is_laid_out(placed, stock, used)
  claim clips_nothing(placed, stock) and pushes_nothing(placed, stock)
  claim every peeled: Position {
    if stock.has(peeled) and stock.labels_before(peeled) < used {
      leaves_blank(placed, stock, peeled)
    }
  }

  prove every at, each in placed {
    every slot, _ in each.lines { is_printed(placed, stock, each, slot) }
  } by {
    each_line_is_printed(placed, stock, at, slot)
  }

  prove every page in 0..page_count(placed) {
    every line in 0..line_count(placed, stock, page) {
      are_apart(texts_at(placed, stock, page, line))
    }
  } by {
    texts_are_apart(placed, stock, used, page, line)
  }

  prove every peeled: Position {
    if stock.has(peeled) and stock.labels_before(peeled) < used {
      leaves_blank(placed, stock, peeled)
    }
  } by {
    used_label_is_blank(placed, stock, used, peeled)
  }
}

// `head` is the position that the printer has reached.
type PrintLine { text: Text = "", head: Int = 0 }

spec fn PrintLine.shows(self, texts: [Word]) -> Bool {
  @text == spaced(texts, 0) and @head == head_after(texts, 0)
}

spec fn is_page(lines: [PrintLine], placed: [Placed], stock: Stock, page: Int) -> Bool {
  lines.size == line_count(placed, stock, page)
    and every at, line in lines { line.shows(texts_at(placed, stock, page, at)) }
}

pub fn print(placed: [Placed], stock: Stock) -> Text {
  claim result == file_text(placed, stock)

  var pages = List<List<PrintLine>>()
  for at, each in placed {
    invariant pages.size == page_count(placed[..at])
    invariant every page, lines in pages { is_page(lines, placed[..at], stock, page) }

    pages.grow_to(each.position.page + 1, [])
    stamp(edit pages[each.position.page], each, stock, proof_only(placed[..at]))
  }

  pages.map(lines => lines.map(line => line.text).join("\n") + "\n").join("\u{c}")
}

fn stamp(
  edit lines: List<PrintLine>,
  each: Placed,
  stock: Stock,
  earlier: ProofOnly<List<Placed>>,
) {
  proved require is_page(lines, earlier, stock, each.position.page)
  claim is_page(lines, earlier + [each], stock, each.position.page)

  (top, left) = (stock.top_edge(each.position), stock.left_edge(each.position))
  lines.grow_to(top + each.lines.size, PrintLine {})
  spec page = each.position.page
  for slot, text in each.lines {
    // The lines above this slot have gained the label's text, and the rest are as they were.
    invariant every at, line in lines {
      line.shows(
        texts_at(earlier, stock, page, at)
          + if at < top + slot { text_of(each, stock, page, at) } else { [] }
      )
    }

    edit line = lines[top + slot]
    line.text += " ".repeat(left - line.head) + text
    line.head = left + unicode.display_width(text)
  }
}
