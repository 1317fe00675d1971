import ./pieces
import ./printout

test "a page runs from its first line of text to its last, and a blank page is left out" {
  file = "\nAnn\n\nBo\n\u{c}\n\u{c}Cy\n"
  found = with_text(printout.read(file).map(line => pieces.split(line, [0])))
  expect found == [Page { first: 1, last: 3 }, Page { first: 7, last: 7 }]
  expect edges(found) == [1, 3, 7, 7]
}
