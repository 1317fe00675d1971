// Why the labels of a grid have the words of its lines.
part of grid

proof fn blank_lines_add_nothing(lines: [SplitLine], from: Int, to: Int) {
  require 0 <= from <= to <= lines.size, every at in from..to { lines[at].is_blank() }
  claim words_across(lines[..to]) == words_across(lines[..from])
  decreases to - from

  if from < to { blank_lines_add_nothing(lines, from, to - 1) }
}

// Reading a row down its columns gives the words that reading it along its lines does.
proof fn row_has_its_words(labels: [Label], lines: [SplitLine]) {
  require every line in lines { line.pieces.size == labels.size }
  require every at, each in labels { each.column == at and identical(each.lines, lines) }
  claim is_permutation(words_on(labels), words_across(lines))

  flat_map_same(
    labels,
    each => each.words(),
    range_list(0, labels.size),
    column => label.words_down(lines, column),
  )
  prove every word in words_on(labels) + words_across(lines) {
    words_on(labels).count_of(word) == words_across(lines).count_of(word)
  } by {
    columns_count_as_lines(lines, labels.size, word)
  }
}

spec fn words_by_column(lines: [SplitLine], columns: Int) -> [Word] {
  range_list(0, columns).flat_map(column => label.words_down(lines, column))
}

proof fn columns_count_as_lines(lines: [SplitLine], columns: Int, word: Word) {
  require columns >= 0, every line in lines { line.pieces.size == columns }
  claim words_by_column(lines, columns).count_of(word) == words_across(lines).count_of(word)

  if lines.last() is some(last) {
    above = lines[..lines.size - 1]
    columns_count_as_lines(above, columns, word)
    one_more_line(above, last, columns, word)
  }
}

proof fn one_more_line(above: [SplitLine], line: SplitLine, columns: Int, word: Word) {
  require 0 <= columns <= line.pieces.size
  claim words_by_column(above + [line], columns).count_of(word)
    == words_by_column(above, columns).count_of(word)
      + pieces.all_words(line.pieces[..columns]).count_of(word)

  if columns > 0 { one_more_line(above, line, columns - 1, word) }
}
