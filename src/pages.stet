// Where each page's text begins and ends, which is where a heading or a footer would be.
import ./pieces { SplitLine }

// `first` and `last` are its first and last lines of text, among the file's.
pub data Page { first: Int, last: Int }

// Returns the pages that form feeds mark, leaving out the blank ones.
pub fn with_text(lines: [SplitLine]) -> List<Page> {
  var found = List<Page>(), top = 0
  for page in lines.chunks_by(line => line.page) {
    if page.find_where(line => not line.is_blank()) is some(first) {
      last = page.find_last_where(line => not line.is_blank()) else panic("the page has text")
      found.push(Page { first: top + first, last: top + last })
    }

    top += page.size
  }

  found
}

// Returns the first and the last line of each page.
pub fn edges(pages: [Page]) -> List<Int> { pages.flat_map(page => [page.first, page.last]) }
