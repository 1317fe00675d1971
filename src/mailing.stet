// The addresses that were recovered, and those that were set aside.
import ./label { Doubt }

// Where a label was found: its page, the line of the file on which its row begins, and its column
// of labels. Each counts from 1.
pub data Place { page: Int, line: Int, column: Int }

// If a person gave the `lines`, `corrected_from` has those that were read from the label. It's
// shared, since a misread label may be long and be split into many addresses.
pub data Address { place: Place, lines: List<Text>, corrected_from: Frozen<List<Text>>? = none }

// Returns the label's lines as they were read from the input, on one line.
pub fn Address.original(self) -> Text { (@corrected_from?.value else @lines).join(" | ") }

// What was read from one occupied label.
pub data Reading { address: Address, doubt: Doubt? }

pub data ReviewItem { address: Address, reason: Text }

pub data Mailing { records: List<Address> = [], review: List<ReviewItem> = [] }

pub fn triage(readings: [Reading]) -> Mailing {
  // Every reading becomes one record or one review item, and no doubtful one becomes a record.
  claim result.records.size + result.review.size == readings.size
  claim result.records == readings.filter(each => each.doubt is none).map(each => each.address)
  claim result.review.map(item => item.address)
    == readings.filter(each => each.doubt is not none).map(each => each.address)

  var mailing = Mailing {}
  for reading in readings {
    if reading.doubt is some(doubt) {
      mailing.review.push(ReviewItem { address: reading.address, reason: doubt.message })
    } else {
      mailing.records.push(reading.address)
    }
  }

  mailing
}
