// Divides a line among the columns of labels.
import unicode
import ./printout { Line, Word, head_after, spaced }
import ./wording

// Two spaces may be inside a line, as they often are before a ZIP code.
const widest_space_in_line = 2

// The part of one line that begins in one column, with its spacing as it was printed.
pub type Piece {
  pub readonly start: Int,
  pub readonly end: Int,
  pub readonly text: Text,
  pub readonly is_town_line: Bool,
  pub readonly words: ProofOnly<List<Word>>,
}
  // The text is exactly some words of the file, and the piece lies where they do.
  claim @words.size > 0 and @start == @words[0].start and @end == head_after(@words, @start)
  claim @text == spaced(@words, @start)

pub spec fn words_in(entry: Piece?) -> [Word] {
  if entry is some(piece) { piece.words } else { [] }
}

// Returns true if text at this position could be the piece's next word.
pub fn Piece.is_close_to(self, position: Int) -> Bool { position - @end <= widest_space_in_line }

// A town line is often padded before its state or postcode, so that doesn't count.
pub fn Piece.has_wide_gap(self) -> Bool {
  not @is_town_line and @text.contains(" ".repeat(widest_space_in_line + 1))
}

pub fn Piece.has_two_parts(self) -> Bool {
  @has_wide_gap() or wording.has_text_after_postcode(@text)
}

pub fn Piece.is_street_or_town(self) -> Bool { @is_town_line or wording.could_be_street(@text) }

// `phrases` are one line's, from left to right.
pub fn phrase_at(phrases: [Piece], start: Int) -> read Piece? {
  phrase = try phrases.get(phrases.partition_point(each => each.start < start))
  if phrase.start == start { phrase } else { none }
}

// Where a word begins, and how many spaces part it from the piece's word before, if there's one.
pub data WordStart { position: Int, gap: Int }

pub fn WordStart.is_set_apart(self) -> Bool { @gap > widest_space_in_line }

pub fn Piece.word_starts(self) -> List<WordStart> {
  var starts = List<WordStart>(), position = @start, gap = 0
  for word in @text.split(' ') {
    if not word.is_empty() {
      starts.push(WordStart { position, gap })
      gap = 0
    }

    position += unicode.display_width(word) + 1
    gap += 1
  }

  starts
}

// `pieces` has an entry for each column.
pub data SplitLine { number: Int, page: Int, pieces: List<Piece?> }

pub spec fn SplitLine.words(self) -> [Word] { all_words(@pieces) }

pub spec fn SplitLine.words_at(self, column: Int) -> [Word] {
  if 0 <= column < @pieces.size { words_in(@pieces[column]) } else { [] }
}

pub spec fn all_words(pieces: [Piece?]) -> [Word] { pieces.flat_map(entry => words_in(entry)) }

// No word of the printed line is lost, repeated, changed or moved past another.
pub spec fn SplitLine.divides(self, printed: Line, columns: Int) -> Bool {
  @number == printed.number
    and @page == printed.page
    and @pieces.size == columns
    and @words() == printed.words
}

// The two differ only in which columns have which words.
pub spec fn SplitLine.is_like(self, other: SplitLine) -> Bool {
  @number == other.number
    and @page == other.page
    and @pieces.size == other.pieces.size
    and @words() == other.words()
    and @is_blank() == other.is_blank()
}

pub fn SplitLine.is_blank(self) -> Bool { @pieces.all(piece => piece is none) }

// Returns the text of all the columns, spaced as it was printed but with no indent.
pub fn SplitLine.text(self) -> Text {
  var text = "", end: Int? = none
  for entry in @pieces {
    piece = entry else continue
    text += " ".repeat(piece.start - (end else piece.start)) + piece.text
    end = piece.end
  }

  text
}

pub fn SplitLine.has_town_line(self) -> Bool { @pieces.any(piece => piece?.is_town_line == true) }

// This includes the town lines that an overflow has cut in two or run together.
pub fn SplitLine.town_count(self) -> Int {
  whole_line = @pieces.filter_map(piece => piece?.text).join(" ")
  max(wording.postcode_count(whole_line), @pieces.count(piece => piece?.is_town_line == true))
}

// Returns the nearest column to the left that has text on this line.
pub fn SplitLine.column_before(self, column: Int) -> Int? {
  @pieces[..column].find_last_where(piece => piece is not none)
}

pub fn SplitLine.piece_before(self, column: Int) -> read Piece? {
  if @pieces[try @column_before(column)] is some(piece) { piece } else { none }
}

// Moves the column's text, if it has any, onto the end of the text before it.
pub fn SplitLine.join_to_left(edit self, column: Int) {
  claim @is_like(old self)

  right = @pieces[column].take() else return
  before = @column_before(column) else panic("there's text to join it to")
  edit left = @pieces[before] else panic("the column before has text")
  left = left.followed_by(right)
  proof moving_left_keeps_words(old @pieces, @pieces, column, before)
}

proof fn moving_left_keeps_words(was: [Piece?], now: [Piece?], from: Int, to: Int) {
  require 0 <= to < from < was.size, now.size == was.size
  require every at in to + 1..from { was[at] is none }
  require every at in 0..was.size { at == to or at == from or identical(now[at], was[at]) }
  require now[from] is none, words_in(now[to]) == words_in(was[to]) + words_in(was[from])
  claim all_words(now) == all_words(was)

  prove all_words(was[to + 1..from]) == [] and all_words(now[to + 1..from + 1]) == []
  prove identical(now[..to], was[..to]) and identical(now[from + 1..], was[from + 1..])
  prove all_words(was)
    == all_words(was[..to])
      + words_in(was[to])
      + all_words(was[to + 1..from])
      + words_in(was[from])
      + all_words(was[from + 1..])
  prove all_words(now)
    == all_words(now[..to])
      + words_in(now[to])
      + all_words(now[to + 1..from + 1])
      + all_words(now[from + 1..])
}

fn Piece.followed_by(self, right: Piece) -> Piece {
  claim result.words == @words + right.words

  text = @text + " ".repeat(right.start - @end) + right.text
  proof spaced_in_two(@words, right.words, @start)
  Piece {
    start: @start,
    end: right.end,
    is_town_line: wording.is_town_line(text),
    text,
    words: proof_only(@words + right.words),
  }
}

proof fn spaced_in_two(left: [Word], right: [Word], from: Int) {
  require right.size > 0
  claim spaced(left + right, from)
    == spaced(left, from)
      + " ".repeat(right[0].start - head_after(left, from))
      + spaced(right, right[0].start)

  if right.size > 1 { spaced_in_two(left, right[..right.size - 1], from) }
}

pub fn split(line: Line, starts: [Int]) -> SplitLine {
  claim result.divides(line, starts.size)

  groups = divide(line.words, starts)
  pieces = groups.map(words => join(words))
  proof flat_map_same(pieces, entry => words_in(entry), groups, group => group)
  SplitLine { number: line.number, page: line.page, pieces }
}

// Gives each word to the column in which it begins. The first column also gets the left margin.
fn divide(words: [Word], starts: [Int]) -> List<List<Word>> {
  require starts.size > 0
  claim result.size == starts.size

  // No word is lost, repeated, cut in two or moved past another.
  claim result.flat_map(group => group) == words

  var groups = List<List<Word>>(), done = 0
  for column in 1..starts.size {
    first = done
    while done < words.size and words[done].start < starts[column] { done += 1 }
    groups.push(copy words[first..done])
  }

  groups.push(copy words[done..])
  groups
}

pub fn join(words: [Word]) -> Piece? {
  claim words_in(result) == words

  start = (try words.first()).start
  var text = "", end = start
  for word in words {
    text += " ".repeat(word.start - end) + word.text
    end = word.end
  }

  Piece { start, end, is_town_line: wording.is_town_line(text), text, words: proof_only(words) }
}
