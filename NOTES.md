# Notes

## Open questions
- Is a note that stands alone on a page's last line, within the last row, a footer? For now a number is,
  unless other labels have numbers with the same caption. A country, an `Attn:` or an instruction is set
  aside with its label, so that the record doesn't lack it.
- Does a file that begins with names and ends with notes show whose they are, if only some labels have
  one? For now most labels have to. Otherwise they're set aside.

## Rules that must always hold
1. No record has text from a neighbor's label. If it's doubtful whose text it is, both labels are set
   aside for review.
2. Every occupied label gives exactly one record or one review item, unless I dropped or split it, and
   no record lacks part of its label. No text is silently dropped.
3. An address that's too large for the new stock, counting any top line, is reported, and never clipped.
4. Nothing is printed where a label has already been peeled off, and no two addresses share a label.
5. Neither the print file that a run reads by name, which is the only copy, nor my corrections are ever
   overwritten. That includes a CSV file that has anything but spaces under `action`, even if it isn't
   given as `--corrections`.
6. A correction changes only the label that it names, and a label that's set aside is never mailed
   until I keep it. The grid, the order and every other verdict come from the print file alone.
7. With `--top-line`, every address that's printed has the line above it, exactly once. Without the
   option, nothing is added to a label.
8. The top line is never part of an address in a review item, so a round trip doesn't print it twice.
9. An ordinary list comes back as records, and that includes one with a number above each name.

## Other rules
The owner has settled the first six.
- A list with no sorted field is read across, with a warning.
- A file that isn't UTF-8, or has printer codes, is refused with the line's number.
- A site on one line that begins with a caption (Site, Re, Property, Location, Project or Premises)
  stays in its record. Any other second address sets the label aside.
- Long streets that nearly touch stay records. Being able to give the grid is enough for the miscounts
  that README.md lists, and for two named addresses on one label. `--page-length` is enough for pages
  that are misjudged.
- A file that the shell opens with `>` or `>>` is the user's to look after.
- A list with empty fields and no short label is outside README.md's rule on labels that touch.
- Tabs stop every 8 characters, wide characters count as two, and a form feed begins a page.
- A record keeps the spacing within each line, and drops indents and blank lines.
- A lone line, such as a page heading, counts as a label and is set aside.
- In a list whose addresses have postcodes, one without is set aside, since part may be missing.
- One line below the town, such as a country or a number, is part of the record. A label with a note
  there, a street or two lines is set aside, unless `--row-pitch` is given. A page's last line also
  comes under README.md's rule on footers.
- Short labels may be at the top of their rows or at the bottom. If both fit, it's the top.
- A label with two streets and a town between them is set aside, even if that town has no postcode.
- Two labels that touch are set aside if the upper has more or fewer lines below its town than most,
  or the lower begins with a note and most don't. Giving `--row-pitch` doesn't change that.
- A label with a page number is set aside. So is one whose first or last line stands apart from a whole
  address, unless most labels have blank lines and it isn't a note. So is a row in which a line may have been wrapped.
- For the rule on headings and footers in README.md, a line is a whole line of the file, across all its
  columns. Two have the same text if only their indents differ. "Most labels" means more than half,
  and at least two.
- A row doesn't show that short labels are plainly at the bottom if it may have been cut in the wrong
  place, or if one of its labels begins below where another ends.
- A label that's set aside only by README.md's rules on headings, labels that touch or notes still helps
  to tell the order.
- A number is a note if it has at most one word with it, or a word such as Permit, File, Lot or No. So
  `Ann Lee #101` is a name. A page number is never a note.
- A note that's within a town's row goes in that label's review item, and not in the one that it touches.
  If the rows have no pitch, it's within the row only if it's one blank line below it and touches nothing.
- A file's only row with empty fields is pieced together as its only label is. Those labels may become
  records, but the owner will ask for that separately.
- Above an only label that has an empty field, one more line that's apart is taken for its name, unless it
  has a number or a word such as List, Notice or Division.
- A label with no name above its street is set aside if it touches a named label above it, or is
  one blank line below an unfinished one, since it may be the rest of that label. So is that label.
- A line that runs into an empty position is set aside with its own label. The last column has no
  right edge, so a long line there isn't in doubt.
- The sorted field may be a name, surname, postcode, town, street, house number or reference number,
  rising or falling. Up to about one label in five may be misfiled.
- Labels that run down do so page by page. With no form feeds, pages of up to 40 rows are inferred
  from the sorted field, and longer ones need `--page-length`.
- An address that's too large isn't wrapped or abbreviated, and uses up no label.
- `--skip` counts labels in the direction of `--fill`, and applies to the first sheet only.
- A CSV cell that a spreadsheet would run as a formula gets a leading `'`, which `--from-records`
  removes. That option takes each row as correct unless its action is `drop`, and ignores the options
  for the old grid. It refuses text in a column that has no name or a misspelled `line_N`, even in a
  row that's dropped, and passes over other columns.
- A review item's `original` is its lines as they were read from the input, which with `--from-records`
  is the CSV. Its `action` is always empty. Items on standard error show neither.
- The names of the corrections' columns may have capitals, or spaces around them. Two columns that both
  read as `page`, `file_line`, `column`, `original` or `action` are refused.
- An `original` has to match exactly, but for spaces around it and the `'` that guards a formula.
- An undecided row needn't name a label, and its `original` isn't checked. A row with any text at all,
  if only a note, is counted. Several `drop` rows for one label are allowed, and each is counted.
- The totals count each address that a label was split into, and don't count a dropped label.
- A tab or a line break in `--top-line` is refused even at either end, where a space is left off. Marks
  that change the direction of text, and bytes that aren't UTF-8, count as control codes.
- An output is marked up if any column that reads as `action` has text. That's so even if its rows differ
  in length, its accents aren't UTF-8, or it stops reading as CSV further down.
- An output that's an ordinary file but can't be read is refused with exit 2, since it may be marked up.
