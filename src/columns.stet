// Finds where the columns of labels start, and divides each line among them.
import ./printout { Line, Word }
import ./wording

// Two likely starts that are closer than this are one column, whose text is out of line in places.
const narrowest_column = 8

// A start outweighs this many crossings, so that a column is found even if lines overflow into it.
const start_weight = 6

// Two spaces may be inside a line, as they often are before a ZIP code.
const widest_space_in_line = 2

// The part of one line that begins in one column, with its spacing as it was printed.
pub data Piece { start: Int, end: Int, text: Text, is_town_line: Bool }

// Returns true if text at this position could be the piece's next word.
pub fn Piece.is_close_to(self, position: Int) -> Bool { position - @end <= widest_space_in_line }

// A town line is often padded before its state or postcode, so that doesn't count.
pub fn Piece.has_wide_gap(self) -> Bool {
  not @is_town_line and @text.contains(" ".repeat(widest_space_in_line + 1))
}

// `pieces` has an entry for each column.
pub data SplitLine { number: Int, page: Int, pieces: List<Piece?> }

pub fn SplitLine.is_blank(self) -> Bool { @pieces.all(piece => piece is none) }

// This includes the town lines that an overflow has cut in two or run together.
pub fn SplitLine.town_count(self) -> Int {
  whole_line = @pieces.filter_map(piece => piece?.text).join(" ")
  max(wording.postcode_count(whole_line), @pieces.count(piece => piece?.is_town_line == true))
}

// Returns the nearest column to the left that has text on this line.
pub fn SplitLine.column_before(self, column: Int) -> Int? {
  @pieces[..column].find_last_where(piece => piece is not none)
}

pub fn SplitLine.piece_before(self, column: Int) -> read Piece? {
  if @pieces[try @column_before(column)] is some(piece) { piece } else { none }
}

// Moves the column's text, if it has any, onto the end of the text before it.
pub fn SplitLine.join_to_left(edit self, column: Int) {
  right = @pieces[column].take() else return
  before = @column_before(column) else panic("there's text to join it to")
  edit left = @pieces[before] else panic("the column before has text")
  left.text += " ".repeat(right.start - left.end) + right.text
  left.end = right.end
  left.is_town_line = wording.is_town_line(left.text)
}

// The evidence that a column starts at one character position. Text that starts there counts for it
// if more starts there before the next blank, since an address has several lines and a field within
// a line has just one. A word that runs through the position counts against it.
type Evidence { score: Int = 0, starts: Int = 0, starts_since_blank: Int = 0, next_line: Int = 0 }

// A start is strong if it's worded as a line of its own. It's weak if it follows a single space, or
// its wording could continue the text before it.
type Mark = strong_start | start | weak_start | middle

fn Evidence.add(edit self, line_index: Int, mark: Mark) {
  if line_index != @next_line { @starts_since_blank = 0 }
  @next_line = line_index + 1
  match mark {
    :middle => @score -= 1
    :weak_start => {}
    :start | :strong_start => {
      if mark is :strong_start and @starts > 0 { @score += start_weight }
      if @starts_since_blank > 0 { @score += 2 * start_weight }
      @starts += 1
      @starts_since_blank += 1
    }
  }
}

fn first_mark(phrase: Piece) -> Mark {
  if phrase.is_town_line or wording.opens_a_line(phrase.text) { return :strong_start }
  if wording.could_continue_a_line(phrase.text) { :weak_start } else { :start }
}

// A run of words with single spaces between them. It has a mark for each position that it covers.
type Phrase { start: Int, marks: List<Mark> }

fn Phrase.crosses(self, position: Int) -> Bool { @marks.get(position - @start) == :middle }

fn phrase_of(words: [Word]) -> Phrase {
  piece = join(words) else panic("a phrase has a word")
  var marks = List.filled(piece.end - piece.start, Mark.middle)
  for word in words {
    if word.start == word.end { continue }
    marks[word.start - piece.start] = if word.start == piece.start {
      first_mark(piece)
    } else {
      :weak_start
    }
  }

  Phrase { start: piece.start, marks }
}

fn phrases(words: [Word]) -> List<Phrase> {
  var found = List<Phrase>(), first = 0
  for at, word in words {
    if at + 1 == words.size or words[at + 1].start - word.end > 1 {
      found.push(phrase_of(words[first..at + 1]))
      first = at + 1
    }
  }

  found
}

// Returns the positions at which columns start, from left to right. There's always at least one.
pub fn find_starts(lines: [Line]) -> List<Int> {
  var trusted = lines.map(line => phrases(line.words)), starts = List<Int>(), from = 0
  strong_starts = marked_starts(trusted, :strong_start)
  phrase_starts = strong_starts + marked_starts(trusted, :start)
  while first_start(trusted, from) is some(start) {
    starts.push(start)
    from = start + narrowest_column

    // Once a line has overflowed, the rest of it may have been pushed along.
    trusted.retain(line => not line.any(phrase => phrase.crosses(start)))
  }

  if starts.is_empty() {
    return [lines.filter_map(line => line.words.first()?.start).min() else 0]
  }

  with_sparse_columns(with_halfway_columns(starts, strong_starts), phrase_starts)
}

fn marked_starts(lines: [List<Phrase>], mark: Mark) -> List<Int> {
  lines.flat_map(line => line.filter_map(phrase => if phrase.marks.first() == mark {
    phrase.start
  } else {
    none
  }))
}

// Exactly halfway between two columns, one strong start is enough, however many lines cross it.
fn with_halfway_columns(starts: [Int], strong_starts: [Int]) -> List<Int> {
  var all: List<Int> = [starts[0]]
  for at in 1..starts.size {
    half = (starts[at] - starts[at - 1]) / 2
    if half >= narrowest_column and strong_starts.has(starts[at] - half) {
      all.push(starts[at] - half)
    }

    all.push(starts[at])
  }

  all
}

// Returns the start of the first column at or after the position `from`.
fn first_start(lines: [List<Phrase>], from: Int) -> Int? {
  var evidence = List<Evidence>()
  for line_index, line in lines {
    for phrase in line {
      end = phrase.start + phrase.marks.size
      if end <= from { continue }
      evidence.grow_to(end - from, Evidence {})
      for at in max(phrase.start, from)..end {
        evidence[at - from].add(line_index, phrase.marks[at - phrase.start])
      }
    }
  }

  likely = try evidence.find_where(each => each.score > 0)
  low = max(likely - narrowest_column + 1, 0)
  nearby = evidence[low..min(likely + narrowest_column, evidence.size)]
  from + low + try nearby.find_max_by(each => each.starts)
}

// If the columns repeat at one pitch, adds those that have too little text to be found alone.
fn with_sparse_columns(take starts: List<Int>, phrase_starts: [Int]) -> List<Int> {
  var distances = List<Int>()
  for at in 1..starts.size { distances.push(starts[at] - starts[at - 1]) }
  pitch = distances.min() else return starts
  if distances.any(distance => distance % pitch != 0) { return starts }

  // The last column's text needn't be on the grid, since all of it may have been pushed along.
  first = phrase_starts.filter(at => (at - starts[0]) % pitch == 0).min()
    else panic("a column has a start")
  last = phrase_starts.max() else panic("a column has a start")
  List.filled_by((last - first) / pitch + 1, column => first + column * pitch)
}

pub fn split(line: Line, starts: [Int]) -> SplitLine {
  pieces = divide(line.words, starts).map(words => join(words))
  SplitLine { number: line.number, page: line.page, pieces }
}

// Gives each word to the column in which it begins. The first column also gets the left margin.
fn divide(words: [Word], starts: [Int]) -> List<List<Word>> {
  require starts.size > 0
  claim result.size == starts.size

  // No word is lost, repeated, cut in two or moved past another.
  claim result.flat_map(group => group) == words

  var groups = List<List<Word>>(), done = 0
  for column in 1..starts.size {
    invariant 0 <= done <= words.size and groups.flat_map(group => group) == words[..done]

    first = done
    while done < words.size and words[done].start < starts[column] { done += 1 }
    groups.push(copy words[first..done])
  }

  groups.push(copy words[done..])
  groups
}

fn join(words: [Word]) -> Piece? {
  start = (try words.first()).start
  var text = "", end = start
  for word in words {
    text += " ".repeat(word.start - end) + word.text
    end = word.end
  }

  Piece { start, end, is_town_line: wording.is_town_line(text), text }
}
