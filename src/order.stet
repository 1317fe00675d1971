// Tells whether the labels run across or down, by which way of reading them leaves a field sorted.
import ./sort_keys { Field, SortKey }
import ./mailing { Address, Place, Reading }

// In a file with no form feeds, pages of up to this many rows are tried.
const most_rows_on_a_page = 40

pub type Direction = across | down

// The pages of a file that has no form feeds: one begins at `first_line`, and every `length` lines.
pub data Paging { first_line: Int, length: Int } where length > 0

// `paging` matters only going down, where each page is finished before the next is begun.
pub data Order { direction: Direction, paging: Paging? = none }

pub data Finding { order: Order, sorted_by: Field? }

fn Order.key(self, place: Place) -> (Int, Int, Int) {
  page = match @paging {
    some(paging) => (place.line - paging.first_line).floor_div(paging.length)
    none => place.page
  }

  match @direction {
    :across => (page, place.line, place.column)
    :down => (page, place.column, place.line)
  }
}

pub fn Order.arrange(self, readings: [Reading]) -> List<Reading> {
  claim is_permutation(result, readings)

  readings.sorted_by(reading => @key(reading.address.place))
}

// One way to read the addresses: their indexes in that order.
type Trial { order: Order, sequence: List<Int> }

// How well an order suits one field.
type Fit { order: Order, misplaced: Int }

// Keeps to the direction and the page length, if they're given. If no field tells the directions
// apart, or two fields disagree equally, the labels are taken to run across.
pub fn infer(readings: [Reading], direction: Direction?, page_length: Int?) -> Finding {
  // A label that's set aside just as a precaution still counts, so that the others keep their
  // order.
  addresses = readings
    .filter(reading => reading.doubt?.is_precaution() else true)
    .map(reading => reading.address)
  across = trial(addresses, Order { direction: :across })
  downs = likely_pagings(readings, page_length)
    .map(paging => trial(addresses, Order { direction: :down, paging }))

  var votes = Field.all.filter_map(field => vote(field, addresses, across, downs))
  if direction is some(given) { votes.retain(each => each.order.direction == given) }
  if votes.max_by(each => each.margin) is some(best)
      and not votes.any(
        each => each.margin == best.margin and each.order.direction != best.order.direction
      ) {
    return Finding { order: best.order, sorted_by: best.field }
  }

  Finding { order: if direction == :down { downs[0].order } else { across.order }, sorted_by: none }
}

fn trial(addresses: [Address], order: Order) -> Trial {
  indexes = List.filled_by(addresses.size, at => at)
  Trial { order, sequence: indexes.sorted_by(at => order.key(addresses[at].place)) }
}

// The first is the one to use if nothing shows another to be better.
fn likely_pagings(readings: [Reading], page_length: Int?) -> List<Paging?> {
  // A lone line may be a heading, and so says nothing about where the rows begin.
  places =
    readings.filter_map(each => if each.address.lines.size > 1 { each.address.place } else { none })
  first = places.first() else return [none]
  if places.any(place => place.page != first.page) { return [none] }
  if page_length is some(length) { return [Paging { first_line: 1, length }] }

  var pagings: List<Paging?> = [none]
  for place in places {
    if pagings.size > most_rows_on_a_page { break }
    if place.line > first.line {
      pagings.push_unique(Paging { first_line: first.line, length: place.line - first.line })
    }
  }

  // Pages of one row would read just as the labels do across.
  if pagings.size > 1 { pagings.remove(1) }
  pagings
}

// `margin` is how many more labels the other direction would leave out of place.
type Vote { field: Field, order: Order, margin: Int }

fn vote(field: Field, addresses: [Address], across: Trial, downs: [Trial]) -> Vote? {
  ranks = ranks_of(addresses.map(address => field.key(address.lines)))
  down = downs.map(each => fit(each, ranks)).min_by(each => each.misplaced)
    else panic("there's always a paging")
  fits = [fit(across, ranks), down].sorted_by(each => each.misplaced)
  (better, worse) = (fits[0], fits[1])

  // One label in five may be misfiled, but a short list could come that close by chance.
  is_sorted = better.misplaced <= max(ranks.count(rank => rank is not none) - 4, 0) / 5
  if not is_sorted or worse.misplaced <= 2 * better.misplaced { return none }
  Vote { field, order: better.order, margin: worse.misplaced - better.misplaced }
}

// Replaces each key with a number that sorts the same way.
fn ranks_of(keys: [SortKey?]) -> List<Int?> {
  var indexed = List<(SortKey, Int)>()
  for at, key in keys {
    if key is some(present) { indexed.push((present, at)) }
  }

  indexed.sort()
  var ranks = List<Int?>.filled(keys.size, none), rank = 0
  for position, (key, at) in indexed {
    if position > 0 and key != indexed[position - 1].0 { rank += 1 }
    ranks[at] = rank
  }

  ranks
}

// Counts the fewest labels that would have to be moved to sort the list, up or down.
fn fit(trial: Trial, ranks: [Int?]) -> Fit {
  values = trial.sequence.filter_map(at => ranks[at])
  in_place = max(longest_rising(values), longest_rising(values.reversed()))
  Fit { order: trial.order, misplaced: values.size - in_place }
}

// Returns the length of the longest subsequence that never falls.
fn longest_rising(values: [Int]) -> Int {
  // This holds the lowest value at which a subsequence of each length can end.
  var endings = List<Int>()
  for value in values {
    at = endings.partition_point(ending => ending <= value)
    if at == endings.size { endings.push(value) } else { endings[at] = value }
  }

  endings.size
}
