// Why addresses that are laid out are printed whole, apart, and clear of the used labels.
part of printer

spec fn is_printed(placed: [Placed], stock: Stock, each: Placed, slot: Int) -> Bool {
  line = stock.top_edge(each.position) + slot
  text_of(each, stock, each.position.page, line) is [word]
    and texts_at(placed, stock, each.position.page, line).has(word)
}

proof fn each_line_is_printed(placed: [Placed], stock: Stock, at: Int, slot: Int) {
  require 0 <= at < placed.size, 0 <= slot < placed[at].lines.size
  claim is_printed(placed, stock, placed[at], slot)

  if at < placed.size - 1 {
    each_line_is_printed(placed[..placed.size - 1], stock, at, slot)
  }
}

spec fn crosses(stock: Stock, position: Position, page: Int, line: Int) -> Bool {
  page == position.page
    and stock.top_edge(position) <= line < stock.top_edge(position) + stock.height
}

// Whichever way a page is filled, the labels of any one row come from left to right.
proof fn earlier_is_left(stock: Stock, earlier: Position, later: Position, page: Int, line: Int) {
  require stock.has(earlier),
    stock.has(later),
    stock.labels_before(earlier) < stock.labels_before(later)
  require crosses(stock, earlier, page, line), crosses(stock, later, page, line)
  claim stock.left_edge(earlier) + stock.width <= stock.left_edge(later)

  prove earlier.row == later.row
}

proof fn texts_are_left_of(
  placed: [Placed],
  stock: Stock,
  used: Int,
  next: Position,
  page: Int,
  line: Int,
) {
  require is_laid_out(placed, stock, used),
    stock.has(next),
    stock.labels_before(next) >= used + placed.size
  require crosses(stock, next, page, line)
  claim every word in texts_at(placed, stock, page, line) { word.end <= stock.left_edge(next) }

  if placed.last() is some(last) {
    texts_are_left_of(placed[..placed.size - 1], stock, used, next, page, line)
    if crosses(stock, last.position, page, line) {
      earlier_is_left(stock, last.position, next, page, line)
    }
  }
}

proof fn texts_are_apart(placed: [Placed], stock: Stock, used: Int, page: Int, line: Int) {
  require is_laid_out(placed, stock, used)
  claim are_apart(texts_at(placed, stock, page, line))

  if placed.last() is some(last) {
    earlier = placed[..placed.size - 1]
    texts_are_apart(earlier, stock, used, page, line)
    if crosses(stock, last.position, page, line) {
      texts_are_left_of(earlier, stock, used, last.position, page, line)
    }
  }
}

proof fn texts_are_right_of(
  placed: [Placed],
  stock: Stock,
  used: Int,
  peeled: Position,
  line: Int,
) {
  require is_laid_out(placed, stock, used), stock.has(peeled), stock.labels_before(peeled) < used
  require crosses(stock, peeled, peeled.page, line)
  claim every word in texts_at(placed, stock, peeled.page, line) {
    word.start >= stock.left_edge(peeled) + stock.width
  }

  if placed.last() is some(last) {
    texts_are_right_of(placed[..placed.size - 1], stock, used, peeled, line)
    if crosses(stock, last.position, peeled.page, line) {
      earlier_is_left(stock, peeled, last.position, peeled.page, line)
    }
  }
}

proof fn used_label_is_blank(placed: [Placed], stock: Stock, used: Int, peeled: Position) {
  require is_laid_out(placed, stock, used), stock.has(peeled), stock.labels_before(peeled) < used
  claim leaves_blank(placed, stock, peeled)

  prove every line in stock.top_edge(peeled)..stock.top_edge(peeled) + stock.height {
    every word in texts_at(placed, stock, peeled.page, line) {
      word.start >= stock.left_edge(peeled) + stock.width
    }
  } by {
    texts_are_right_of(placed, stock, used, peeled, line)
  }
}
