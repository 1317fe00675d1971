// What the command says to the person who runs it.
import ./corrections { Correction }
import ./grid { Grid }
import ./mailing { ReviewItem }
import ./order { Finding }

pub fn grid_found(grid: Grid) -> Text {
  starts = grid.column_starts.map(start => "{start + 1}").join(",")
  rows = grid.row_pitch.map(pitch => "a row every {pitch} lines") else "rows parted by blank lines"
  "grid: {grid.column_starts.size} across, starting at {starts}, with {rows}"
}

pub fn order_found(finding: Finding, is_given: Bool) -> Text {
  reason = match finding.sorted_by {
    some(field) => "sorted by {field.title}"
    none if is_given => "as given"
    none => "assumed, since no sorted field tells (see --order)"
  }

  pages = finding.order.paging.map(paging => " pages of {paging.length} lines") else ""
  "order: {finding.order.direction.name}{pages}, {reason}"
}

pub fn review_item(item: ReviewItem) -> Text {
  place = item.address.place
  heading =
    "review: page {place.page}, file line {place.line}, column {place.column}: {item.reason}"
  heading + item.address.lines.map(line => "\n    {line}").join("")
}

pub fn corrections_made(rows: [Correction]) -> Text {
  kept = rows.count(row => row.action == :keep)
  dropped = rows.count(row => row.action == :drop)
  "corrections: {kept} kept, {dropped} dropped, {rows.size - kept - dropped} undecided"
}

pub fn totals(done: Int, verb: Str, set_aside: Int) -> Text {
  "{(done + set_aside).with_noun("label", "labels")}: {done} {verb}, {set_aside} set aside for review"
}
