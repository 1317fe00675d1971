// Lays addresses out on new stock.
import unicode
import ./mailing { Address, ReviewItem }
import ./stock { Position, Stock }

pub data Placed { address: Address, position: Position }

pub data Layout { placed: List<Placed> = [], too_large: List<Address> = [] }

// Each address fits its label, and the labels after the used ones are taken one by one.
pub spec fn is_laid_out(placed: [Placed], stock: Stock, used: Int) -> Bool {
  every at, each in placed {
    each.address.lines.size <= stock.height
      and (every line in each.address.lines { unicode.display_width(line) <= stock.width })
      and stock.has(each.position)
      and stock.labels_before(each.position) == used + at
  }
}

// `used` is how many labels have already been peeled off the stock.
pub fn lay_out(addresses: [Address], stock: Stock, used: Size) -> Layout {
  // Each address is placed whole and in its turn if it fits, and is otherwise reported.
  claim result.placed.map(each => each.address) == addresses.filter(each => stock.fits(each.lines))
  claim result.too_large == addresses.filter(each => not stock.fits(each.lines))
  claim is_laid_out(result.placed, stock, used)

  var layout = Layout {}
  for address in addresses {
    if stock.fits(address.lines) {
      position = stock.position_after(used + layout.placed.size)
      layout.placed.push(Placed { address, position })
    } else {
      layout.too_large.push(address)
    }
  }

  layout
}

pub fn too_large_item(address: Address, stock: Stock) -> ReviewItem {
  width = address.lines.map(line => unicode.display_width(line)).max()
    else panic("an empty address would fit")
  needed = "{width} characters by {address.lines.size} lines"
  ReviewItem {
    address,
    reason: "it needs {needed}, and a new label has {stock.width} by {stock.height}",
  }
}
