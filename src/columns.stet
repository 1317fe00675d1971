// Finds where the columns of labels start, and divides each line among them.
import ./printout { Line, Word }
import ./wording

// Two likely starts that are closer than this are one column, whose text is out of line in places.
const narrowest_column = 8

// Two spaces may be inside a line, as they often are before a ZIP code.
const widest_space_in_line = 2

// The part of one line that begins in one column, with its spacing as it was printed.
pub data Piece { start: Int, end: Int, text: Text, is_town_line: Bool }

// Returns true if text at this position could be the piece's next word.
pub fn Piece.is_close_to(self, position: Int) -> Bool { position - @end <= widest_space_in_line }

// A town line is often padded before its state or postcode, so that doesn't count.
pub fn Piece.has_wide_gap(self) -> Bool {
  not @is_town_line and @text.contains(" ".repeat(widest_space_in_line + 1))
}

// `pieces` has an entry for each column.
pub data SplitLine { number: Int, page: Int, pieces: List<Piece?> }

pub fn SplitLine.is_blank(self) -> Bool { @pieces.all(piece => piece is none) }

// Returns the nearest column to the left that has text on this line.
pub fn SplitLine.column_before(self, column: Int) -> Int? {
  @pieces[..column].find_last_where(piece => piece is not none)
}

pub fn SplitLine.piece_before(self, column: Int) -> read Piece? {
  if @pieces[try @column_before(column)] is some(piece) { piece } else { none }
}

// Moves the column's text, if it has any, onto the end of the text before it.
pub fn SplitLine.join_to_left(edit self, column: Int) {
  right = @pieces[column].take() else return
  before = @column_before(column) else panic("there's text to join it to")
  edit left = @pieces[before] else panic("the column before has text")
  left.text += " ".repeat(right.start - left.end) + right.text
  left.end = right.end
  left.is_town_line = wording.is_town_line(left.text)
}

// The evidence that a column starts at one character position. Text that starts there counts for
// it only if more starts there before the next blank, since an address has several lines and a
// field within a line has just one. A word that runs through the position counts against it.
type Evidence { score: Int = 0, starts: Int = 0, starts_since_blank: Int = 0, next_line: Int = 0 }

type Mark = start_after_gap | start_after_one_space | middle

fn Evidence.add(edit self, line_index: Int, mark: Mark) {
  if line_index != @next_line { @starts_since_blank = 0 }
  @next_line = line_index + 1
  if mark is :start_after_gap {
    @starts += 1
    @starts_since_blank += 1
  }

  @score += weight(mark, @starts_since_blank)
}

table weight(mark: Mark, starts_since_blank: Int) -> Int {
  :middle                | _ => -1
  :start_after_one_space | _ => 0
  :start_after_gap       | 1 => -1
  :start_after_gap       | 2 => 3  // The first start now counts for the position too.
  :start_after_gap       | _ => 1
}

// Returns the positions at which columns start, from left to right. There's always at least one.
pub fn find_starts(lines: [Line]) -> List<Int> {
  var evidence = List<Evidence>(), phrase_starts = Set<Int>()
  for line_index, line in lines {
    for words in phrases(line.words) {
      phrase = join(words) else panic("a phrase has a word")
      var marks = List.filled(phrase.end - phrase.start + 1, Mark.middle)
      for word in words { marks[word.start - phrase.start] = :start_after_one_space }
      if not wording.is_bare_postcode(phrase.text) {
        marks[0] = :start_after_gap
        phrase_starts.add(phrase.start)
      }

      evidence.grow_to(phrase.end, Evidence {})
      for at in phrase.start..phrase.end { evidence[at].add(line_index, marks[at - phrase.start]) }
    }
  }

  starts = strongest_starts(evidence)
  if starts.is_empty() { return [phrase_starts.keys().min() else 0] }
  with_sparse_columns(starts, phrase_starts.keys())
}

// A phrase is a run of words with single spaces between them.
fn phrases(words: [Word]) -> List<[Word]> {
  var found = List<[Word]>(), first = 0
  for at, word in words {
    if at + 1 == words.size or words[at + 1].start - word.end > 1 {
      found.push(words[first..at + 1])
      first = at + 1
    }
  }

  found
}

fn strongest_starts(evidence: [Evidence]) -> List<Int> {
  var likely = List<Int>(), starts = List<Int>()
  for at, position in evidence {
    if position.score > 0 { likely.push(at) }
  }

  for at in likely.sorted_by(at => -evidence[at].starts) {
    if starts.all(start => (start - at).abs() >= narrowest_column) { starts.push(at) }
  }

  starts.sorted()
}

// If the columns repeat at one pitch, adds those that have too little text to be found alone.
fn with_sparse_columns(take starts: List<Int>, phrase_starts: [Int]) -> List<Int> {
  var distances = List<Int>()
  for at in 1..starts.size { distances.push(starts[at] - starts[at - 1]) }
  pitch = distances.min() else return starts
  if distances.any(distance => distance % pitch != 0) { return starts }

  on_grid = phrase_starts.filter(at => (at - starts[0]) % pitch == 0).sorted()
  count = (on_grid[on_grid.size - 1] - on_grid[0]) / pitch + 1
  List.filled_by(count, column => on_grid[0] + column * pitch)
}

pub fn split(line: Line, starts: [Int]) -> SplitLine {
  pieces = divide(line.words, starts).map(words => join(words))
  SplitLine { number: line.number, page: line.page, pieces }
}

// Gives each word to the column in which it begins. The first column also gets the left margin.
fn divide(words: [Word], starts: [Int]) -> List<List<Word>> {
  require starts.size > 0
  claim result.size == starts.size

  // No word is lost, repeated, cut in two or moved past another.
  claim result.flat_map(group => group) == words

  var groups = List<List<Word>>(), done = 0
  for column in 1..starts.size {
    invariant 0 <= done <= words.size and groups.flat_map(group => group) == words[..done]

    first = done
    while done < words.size and words[done].start < starts[column] { done += 1 }
    groups.push(copy words[first..done])
  }

  groups.push(copy words[done..])
  groups
}

fn join(words: [Word]) -> Piece? {
  start = (try words.first()).start
  var text = "", end = start
  for word in words {
    text += " ".repeat(word.start - end) + word.text
    end = word.end
  }

  Piece { start, end, is_town_line: wording.is_town_line(text), text }
}
