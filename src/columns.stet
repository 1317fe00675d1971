// Finds where the columns of labels start.
import ./hanging
import ./pieces { Piece }
import ./printout { Line, Word }
import ./side_fields
import ./wording

// Two likely starts that are closer than this are one column, whose text is out of line in places.
const narrowest_column = 8

// A start outweighs this many crossings, so that a column is found even if lines overflow into it.
const start_weight = 6

// The evidence that a column starts at one character position. Text that starts there counts for it
// if more starts there before the next blank, since an address has several lines and a field within
// a line has just one. A word that runs through the position counts against it.
type Evidence { score: Int = 0, starts: Int = 0, starts_since_blank: Int = 0, next_line: Int = 0 }

// A start is strong if it's worded as a line of its own. It's weak if it follows a single space, or
// its wording could continue the text before it.
type Mark = strong_start | start | weak_start | middle

fn Evidence.add(edit self, line_index: Int, mark: Mark) {
  if line_index != @next_line { @starts_since_blank = 0 }
  @next_line = line_index + 1
  match mark {
    :middle => @score -= 1
    :weak_start => {}
    :start | :strong_start => {
      if mark is :strong_start and @starts > 0 { @score += start_weight }
      if @starts_since_blank > 0 { @score += 2 * start_weight }
      @starts += 1
      @starts_since_blank += 1
    }
  }
}

fn first_mark(phrase: Piece) -> Mark {
  if phrase.is_town_line or wording.opens_a_line(phrase.text) { return :strong_start }

  // A town line that's printed from fields of fixed width has its state apart, on every label.
  if wording.could_be_state(phrase.text.lower_ascii()) { return :weak_start }
  is_short = phrase.text.words().count() <= 2
  if is_short and wording.could_continue_a_line(phrase.text) { :weak_start } else { :start }
}

// A run of words with single spaces between them. It has a mark for each position that it covers.
type Phrase { piece: Piece, marks: List<Mark> }

fn Phrase.crosses(self, position: Int) -> Bool { @marks.get(position - @piece.start) == :middle }

fn phrase_of(words: [Word]) -> Phrase {
  piece = pieces.join(words) else panic("a phrase has a word")
  var marks = List.filled(piece.end - piece.start, Mark.middle)
  for word in words {
    if word.start == word.end { continue }
    marks[word.start - piece.start] = if word.start == piece.start {
      first_mark(piece)
    } else {
      :weak_start
    }
  }

  Phrase { piece, marks }
}

fn phrases(words: [Word]) -> List<Phrase> {
  var found = List<Phrase>(), first = 0
  for at, word in words {
    if at + 1 == words.size or words[at + 1].start - word.end > 1 {
      found.push(phrase_of(words[first..at + 1]))
      first = at + 1
    }
  }

  found
}

// `starts` has each column's left edge, from left to right. There's always at least one.
pub data Columns { starts: List<Int>, field_places: side_fields.Places = side_fields.Places {} }

pub fn find(lines: [Line]) -> Columns {
  marked = lines.map(line => phrases(line.words))
  texts = marked.map(line => line.map(phrase => phrase.piece))
  strong_starts = marked_starts(marked, :strong_start)
  phrase_starts = strong_starts + marked_starts(marked, :start)
  aligned = find_aligned(marked, texts)
  if aligned.columns.is_empty() {
    return Columns { starts: [lines.filter_map(line => line.words.first()?.start).min() else 0] }
  }

  seen = with_halfway_columns(lines, aligned.columns, strong_starts, phrase_starts)
    .filter(start => not aligned.fields.has(start))
  bodies = body_starts(texts, seen)
  hang = hanging.find(texts, bodies)
  all = with_sparse_columns(if hang == 0 { seen } else { bodies }, phrase_starts)
  starts = all.filter(start => start >= hang).map(start => start - hang)
  Columns { starts, field_places: side_fields.locate(texts, starts, hang, aligned.fields) }
}

// The positions at which text lines up, sorted by whether it's labels or only their side fields.
type Aligned { columns: List<Int> = [], fields: List<Int> = [] }

// Goes from left to right. `texts` has every line's phrases, even once it's no longer `trusted`.
fn find_aligned(take trusted: List<List<Phrase>>, texts: [List<Piece>]) -> Aligned {
  var aligned = Aligned {}, from = 0
  while first_start(trusted, from) is some(start) {
    if side_fields.has_only_fields(texts, start) {
      aligned.fields.push(start)
      from = start + 1
      continue
    }

    aligned.columns.push(start)
    from = start + max(narrowest_column, (steady_pitch(aligned.columns) else 0) / 2)

    // Once a line has overflowed, the rest of it may have been pushed along.
    trusted.retain(line => not line.any(phrase => phrase.crosses(start)))
  }

  aligned
}

// Moves each start to where its streets and towns begin, as it may have been found at its names.
fn body_starts(lines: [List<Piece>], starts: [Int]) -> List<Int> {
  var counts = Map<Int, Int>()
  for line in lines {
    for phrase in line {
      if phrase.is_street_or_town() { counts.increment(phrase.start) }
    }
  }

  starts.map(start => {
    nearby = List.filled_by(narrowest_column, offset => start + offset)
    nearby.min_by(at => (-(counts.get(at) else 0), at)) else start
  })
}

// Text that starts less than half of this pitch further on was pushed there, and isn't a column.
fn steady_pitch(starts: [Int]) -> Int? {
  [.., first, second, third] = starts else return none
  if third - second == second - first { third - second } else { none }
}

fn marked_starts(lines: [List<Phrase>], mark: Mark) -> List<Int> {
  marked = lines.flat_map(line => line.filter(phrase => phrase.marks.first() == mark))
  marked.map(phrase => phrase.piece.start)
}

// Exactly halfway between two columns, one strong start is enough, however many lines cross it. So
// is any start, if a line has two postcodes between those columns.
fn with_halfway_columns(
  lines: [Line],
  starts: [Int],
  strong_starts: [Int],
  phrase_starts: [Int],
) -> List<Int> {
  var all: List<Int> = [starts[0]]
  for at in 1..starts.size {
    half = (starts[at] - starts[at - 1]) / 2
    middle = starts[at] - half
    is_column = strong_starts.has(middle)
      or (phrase_starts.has(middle)
        and lines.any(line => postcodes_between(line, starts[at - 1], starts[at]) > 1))
    if half >= narrowest_column and is_column { all.push(middle) }

    all.push(starts[at])
  }

  all
}

fn postcodes_between(line: Line, from: Int, to: Int) -> Int {
  wording.postcode_count(
    line.words.filter(word => from <= word.start < to).map(word => word.text).join(" ")
  )
}

// Returns the start of the first column at or after the position `from`.
fn first_start(lines: [List<Phrase>], from: Int) -> Int? {
  var evidence = List<Evidence>()
  for line_index, line in lines {
    for phrase in line {
      (start, end) = (phrase.piece.start, phrase.piece.end)
      if end <= from { continue }
      evidence.grow_to(end - from, Evidence {})
      for at in max(start, from)..end {
        evidence[at - from].add(line_index, phrase.marks[at - start])
      }
    }
  }

  likely = try evidence.find_where(each => each.score > 0)
  low = max(likely - narrowest_column + 1, 0)
  nearby = evidence[low..min(likely + narrowest_column, evidence.size)]
  from + low + try nearby.find_max_by(each => each.starts)
}

// If the columns repeat at one pitch, adds those that have too little text to be found alone.
fn with_sparse_columns(take starts: List<Int>, phrase_starts: [Int]) -> List<Int> {
  var distances = List<Int>()
  for at in 1..starts.size { distances.push(starts[at] - starts[at - 1]) }
  pitch = distances.min() else return starts
  if distances.any(distance => distance % pitch != 0) { return starts }

  // The last column's text needn't be on the grid, since all of it may have been pushed along.
  first = phrase_starts.filter(at => (at - starts[0]) % pitch == 0).min()
    else panic("a column has a start")
  last = phrase_starts.max() else panic("a column has a start")
  List.filled_by((last - first) / pitch + 1, column => first + column * pitch)
}
