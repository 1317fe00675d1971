// Finds rows by how the lines are spaced. Blank lines alone don't show them, since a full label
// touches the one below and a label may have a blank line inside it. So each likely pitch is tried,
// and the one that explains the file best is kept.
import ./label { Expectations, Label }
import ./only_row
import ./pieces { Piece, SplitLine }
import ./rows { Alignment, Band, Rows, beginning_at, cover, end_of, has_town_line }
import ./strips { Strip }
import ./wording

const candidates_per_measure = 3

// This only bounds the search, if the pitch is large.
const tallest_with_empty_fields = 12

// A layout gains by each block that lands on its grid, and loses by each line that it would leave
// in a misshapen label. A tie goes to no pitch at all, and then to labels at the top.
pub fn likeliest_rows(lines: [SplitLine], given_pitch: Int?, expected: Expectations) -> Rows {
  claim cover(result.bands, lines, lines.size)

  blocks = find_blocks(lines)

  // A given pitch excuses some odd labels, but they still tell one alignment from the other.
  strict = Expectations { ..expected, is_pitch_given: false }
  var best = Rows { pitch: none, bands: blocks }, best_score: Int? = none
  if given_pitch is none { best_score = -misshapen_lines(lines, blocks, strict) }
  pitches = if given_pitch is some(pitch) {
    Set.of([pitch])
  } else {
    likely_pitches(lines, blocks, expected)
  }

  for alignment in Alignment.all {
    for pitch in pitches {
      runs = if alignment is :top {
        merge(lines, blocks, pitch)
      } else {
        merge_upward(lines, blocks, pitch)
      }

      bands = cut_all(lines, runs, pitch, alignment)
      var score = regularity(runs, pitch, alignment) - misshapen_lines(lines, bands, strict)
      if alignment is :bottom { score -= oddly_ending_lines(lines, bands, strict) }
      if best_score is some(to_beat) and score <= to_beat { continue }
      best = Rows { pitch, alignment, bands }
      best_score = score
    }
  }

  with_only_row_whole(lines, best, given_pitch) else best
}

// Returns none unless the file has one row of addresses, and it has been cut up.
fn with_only_row_whole(lines: [SplitLine], found: Rows, given_pitch: Int?) -> Rows? {
  claim if result is some(whole) { cover(whole.bands, lines, lines.size) }

  row = try only_row.find(lines, given_pitch else tallest_with_empty_fields)
  tops = found.bands.map(band => band.top).filter(top => not row.top < top < row.end)
  if tops.size == found.bands.size { return none }
  bands = beginning_at(lines, Set.of(tops + [row.top, row.end]))
  Rows { pitch: given_pitch, bands, is_pieced_together: true }
}

// A block is a run of lines with no blank line or page break in it.
fn find_blocks(lines: [SplitLine]) -> List<Band> {
  claim cover(result, lines, lines.size)

  var blocks = List<Band>()
  for at, line in lines {
    if line.is_blank() { continue }
    if edit blocks.last() is some(last) and last.end == at and last.page == line.page {
      last.end += 1
    } else {
      blocks.push(Band { top: at, end: at + 1, page: line.page })
    }
  }

  blocks
}

fn misshapen_lines(lines: [SplitLine], bands: [Band], expected: Expectations) -> Int {
  var count = 0, uppers = List<Label>()
  for band in bands {
    labels = band.labels(lines)
    for column, label in labels {
      if is_misshapen(label, expected) { count += label.filled_slots().size }

      // With no town lines to go by, any two lines would do for a label, unless it needs a street.
      if not expected.has_town_lines and label.tail() is none { count += label.filled_slots().size }

      if uppers.get(column) is some(upper) and upper.could_end_in(label, expected) {
        count += upper.filled_slots().size + label.filled_slots().size
      }
    }

    uppers = labels
  }

  count
}

// Rows can end at even steps by chance. If that's really how they were printed, their labels end
// alike, and none begins with the country of the one above.
fn oddly_ending_lines(lines: [SplitLine], bands: [Band], expected: Expectations) -> Int {
  labels = without_lone_lines(bands)
    .flat_map(band => band.labels(lines))
    .filter(each => each.is_occupied() and each.flaw(expected) != :no_town_line)
  usual = label.commonest_tail(labels)
  labels
    .filter(each => each.tail() != usual or wording.is_country(each.texts()[0]))
    .sum(each => each.filled_slots().size)
}

// Some lists have tall labels, or a site or a note on every one. Cutting those up would only hide
// the doubt.
fn is_misshapen(label: Label, expected: Expectations) -> Bool {
  match label.flaw(expected) {
    none | some(:second_address | :below_town) => false
    some(:crowded) => expected.has_town_lines or not label.is_just_tall()
    else => true
  }
}

// A lone line may be a heading, which needn't be on the grid.
fn without_lone_lines(bands: [Band]) -> List<Band> { bands.filter(band => band.height() > 1) }

fn regularity(bands: [Band], pitch: Int, alignment: Alignment) -> Int {
  rows = without_lone_lines(bands)
  var score = 0
  for at in 1..rows.size {
    if rows[at].page != rows[at - 1].page { continue }
    distance = rows[at].edge(alignment) - rows[at - 1].edge(alignment)
    score += if distance % pitch == 0 { 1 } else { -1 }
  }

  score
}

// Measures between the things that come once in a label. If labels have a blank line inside, it's
// every second start of text that does, and a pair of blocks makes a row.
fn likely_pitches(lines: [SplitLine], blocks: [Band], expected: Expectations) -> Set<Int> {
  var to_next_start = List<Int>(), to_second_start = List<Int>(), to_next_anchor = List<Int>()
  for strip in strips.across(lines) {
    starts = strip.filled_lines().filter(at => could_begin_label(strip, at))
    to_next_start += distances(starts, 1)
    to_second_start += distances(starts, 2)
    to_next_anchor += distances(strip.lines_where(piece => is_anchor(piece, expected)), 1)
  }

  var pair_heights = List<Int>()
  for at in 1..blocks.size { pair_heights.push(blocks[at].end - blocks[at - 1].top) }
  to_next_block = distances(without_lone_lines(blocks).map(block => block.top), 1)
  to_next_end = distances(without_lone_lines(blocks).map(block => block.end), 1)
  measures = [
    to_next_block,
    to_next_end,
    to_next_start,
    to_next_anchor,
    to_second_start,
    pair_heights,
  ]
  Set.of(measures.flat_map(values => commonest(values)).filter(pitch => pitch > 1))
}

// A label has one town line. In a list with no postcodes, it has one street.
fn is_anchor(piece: Piece, expected: Expectations) -> Bool {
  if expected.has_town_lines { piece.is_town_line } else { wording.is_whole_street(piece.text) }
}

// A label ends with its town, or with one line below that, such as a country.
fn could_begin_label(strip: Strip, at: Int) -> Bool {
  if at == 0 { return true }
  above = strip.piece(at - 1) else return true
  above.is_town_line
    or (at > 1
      and strip.piece(at - 2)?.is_town_line == true
      and wording.could_follow_town(above.text))
}

fn distances(positions: [Int], step: Int) -> List<Int> {
  var found = List<Int>()
  for at in step..positions.size { found.push(positions[at] - positions[at - step]) }
  found
}

fn commonest(values: [Int]) -> List<Int> {
  var counts = Map<Int, Int>()
  for value in values { counts.increment(value) }
  ranked = counts.keys().sorted_by(value => (-counts[value], value))
  copy ranked.first_items(candidates_per_measure)
}

// Joins the blocks that a blank line inside the labels has parted. A heading or a footer may also
// be within one pitch of a row, but doesn't repeat at that pitch.
fn merge(lines: [SplitLine], blocks: [Band], pitch: Int) -> List<Band> {
  claim if cover(blocks, lines, lines.size) { cover(result, lines, lines.size) }

  tops = Set.of(blocks.map(block => (block.page, block.top)))
  var bands = List<Band>(), usual_offsets = Set<Int>()
  for at, block in blocks {
    invariant end_of(bands) == end_of(blocks[..at])
    invariant if cover(blocks, lines, lines.size) { cover(bands, lines, end_of(bands)) }

    if edit bands.last() is some(band)
        and block.page == band.page
        and finishes_last_row(lines, band, block, pitch) {
      band.end = block.end
      continue
    }

    if edit bands.last() is some(row) and block.page == row.page and block.end - row.top <= pitch {
      offset = block.top - row.top
      row_repeats = repeats(row, pitch, tops)
      block_repeats = repeats(block, pitch, tops)
      if row_repeats.any(steps => block_repeats.has(steps)) { usual_offsets.add(offset) }

      // One repeat of the row's top alone may be chance. If the rows go on from the block instead,
      // what's above it is a heading, printed where the last page's next row would have been.
      is_on_grid = row_repeats.size >= 2 and (row_repeats.has(1) or block_repeats.is_empty())
      is_loose_end = block.height() <= 2
        and (has_town_line(lines, block) or row_repeats.size >= block_repeats.size)
      could_finish_row = not has_town_line(lines, row) and (is_loose_end or is_on_grid)
      if usual_offsets.has(offset) or could_finish_row {
        row.end = block.end
        continue
      }
    }

    bands.push(block)
  }

  bands
}

// If each field has a line of its own, an empty one leaves a blank line and every label ends on its
// row's last. This joins the blocks that are within one label's height of the town below them.
fn merge_upward(lines: [SplitLine], blocks: [Band], pitch: Int) -> List<Band> {
  claim if cover(blocks, lines, lines.size) { cover(result, lines, lines.size) }

  towns = List.filled_by(lines.size, at => at).filter(at => lines[at].has_town_line())
  height = usual_height(lines, towns, pitch)
  var bands = List<Band>()
  for at, block in blocks {
    invariant end_of(bands) == end_of(blocks[..at])
    invariant if cover(blocks, lines, lines.size) { cover(bands, lines, end_of(bands)) }

    if edit bands.last() is some(band)
        and towns.get(towns.partition_point(line => line < band.end - 1)) is some(town)
        and block.top <= town < band.end - 1 + height
        and block.page == band.page
        and lines[town].page == band.page {
      band.end = block.end
    } else {
      bands.push(block)
    }
  }

  bands
}

// Returns how far up from their towns most rows reach, or 0 if there are too few to tell.
fn usual_height(lines: [SplitLine], towns: [Int], pitch: Int) -> Int {
  for height in reverse 1..=min(pitch, tallest_with_empty_fields) {
    count = towns.count(town => lines.get(town + 1 - height)?.is_blank() == false)
    if label.are_most(count, towns.size) { return height }
  }

  0
}

// Where full labels touch, a blank line inside one is all that ends a band. Returns true if the
// band's last row has no town yet, and the block begins with that row's street and town.
fn finishes_last_row(lines: [SplitLine], band: Band, block: Band, pitch: Int) -> Bool {
  row = Band { ..band, top: band.top + (band.height() - 1) / pitch * pitch }
  block.height() >= 2
    and block.top + 2 <= row.top + pitch
    and not has_town_line(lines, row)
    and Band { ..block, end: block.top + 2 }.labels(lines).any(label => label.lacks_name())
}

// Returns how many pitches away, up to two, other blocks begin.
fn repeats(band: Band, pitch: Int, tops: Set<(Int, Int)>) -> List<Int> {
  [-2, -1, 1, 2].filter(steps => tops.has((band.page, band.top + steps * pitch)))
}

fn cut_all(lines: [SplitLine], bands: [Band], pitch: Int, alignment: Alignment) -> List<Band> {
  claim if cover(bands, lines, lines.size) { cover(result, lines, lines.size) }

  var rows = List<Band>()
  for at, band in bands {
    invariant end_of(rows) == end_of(bands[..at])

    rows += cut(band, pitch, alignment)
  }

  rows
}

// Parts the rows that touch one another.
fn cut(band: Band, pitch: Int, alignment: Alignment) -> List<Band> {
  require pitch > 0, band.top < band.end

  // The rows cover the band from top to bottom, with no line left out or shared.
  claim result.size > 0 and result[0].top == band.top and result[result.size - 1].end == band.end
  claim every at in 1..result.size { result[at].top == result[at - 1].end }
  claim every row in result { 0 < row.end - row.top <= pitch }
  claim every row in result {
    band.top <= row.top and row.end <= band.end and row.page == band.page
  }

  var rows = List<Band>(), top = band.top
  var height = if alignment is :top { pitch } else { (band.height() - 1) % pitch + 1 }
  while band.end - top > height {
    rows.push(Band { ..band, top, end: top + height })
    top += height
    height = pitch
  }

  rows.push(Band { ..band, top })
  rows
}
