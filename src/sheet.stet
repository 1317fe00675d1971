// Lays addresses out on new stock.
import unicode
import ./mailing { Address, ReviewItem }
import ./stock { Position, Stock }

// A new label, and the lines to print on it.
pub data Placed { lines: List<Text>, position: Position }

pub data Layout { placed: List<Placed> = [], too_large: List<Address> = [] }

// Each label's lines fit on it, and the labels after the used ones are taken one by one.
pub spec fn is_laid_out(placed: [Placed], stock: Stock, used: Int) -> Bool {
  every at, each in placed {
    each.lines.size <= stock.height
      and (every line in each.lines { unicode.display_width(line) <= stock.width })
      and stock.has(each.position)
      and stock.labels_before(each.position) == used + at
  }
}

// The top line takes one of the label's lines, and has to be narrow enough too.
pub spec fn has_room(stock: Stock, top_line: Text?, address: Address) -> Bool {
  (every line in address.lines { unicode.display_width(line) <= stock.width }) and match top_line {
    some(line) => address.lines.size < stock.height and unicode.display_width(line) <= stock.width
    none => address.lines.size <= stock.height
  }
}

// There's a label for each address in turn. It has any top line, then the address, and no more.
pub spec fn are_labels_for(placed: [Placed], top_line: Text?, addresses: [Address]) -> Bool {
  placed.size == addresses.size and every at, each in placed {
    match top_line {
      some(line) => each.lines == [line] + addresses[at].lines
      none => each.lines == addresses[at].lines
    }
  }
}

fn label_lines(top_line: Text?, address: Address) -> List<Text> {
  if top_line is some(line) { [line] + address.lines } else { address.lines }
}

// `used` is how many labels have already been peeled off the stock.
pub fn lay_out(addresses: [Address], stock: Stock, used: Size, top_line: Text? = none) -> Layout {
  // Each address is placed whole and in its turn if it fits, and is otherwise reported as it is.
  claim are_labels_for(
    result.placed,
    top_line,
    addresses.filter(each => has_room(stock, top_line, each)),
  )
  claim result.too_large == addresses.filter(each => not has_room(stock, top_line, each))
  claim is_laid_out(result.placed, stock, used)

  var layout = Layout {}
  for address in addresses {
    lines = label_lines(top_line, address)
    if stock.fits(lines) {
      position = stock.position_after(used + layout.placed.size)
      layout.placed.push(Placed { lines, position })
    } else {
      layout.too_large.push(address)
    }
  }

  layout
}

pub fn too_large_item(address: Address, stock: Stock, top_line: Text?) -> ReviewItem {
  lines = label_lines(top_line, address)
  width =
    lines.map(line => unicode.display_width(line)).max() else panic("an empty address would fit")
  counting = if top_line is none { "" } else { "with the top line, " }
  needed = "{width} characters by {lines.size} lines"
  ReviewItem {
    address,
    reason: "{counting}it needs {needed}, and a new label has {stock.width} by {stock.height}",
  }
}
