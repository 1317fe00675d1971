# Notes

## Rules that must always hold
1. No record has text from a neighbor's label. If it's doubtful whose text it is, both labels are set
   aside for review.
2. Every occupied label gives exactly one record or one review item, unless the user dropped or split it,
   and no record lacks part of its label. No text is silently dropped.
3. An address that's too large for the new stock, counting any top line, is reported, and never clipped.
4. Nothing is printed where a label has already been peeled off, and no two addresses share a label.
5. Neither the print file that a run reads by name, which is the only copy, nor the user's corrections are
   ever overwritten. That includes a CSV file that has anything but spaces under `action`, even if it isn't
   given as `--corrections`.
6. A correction changes only the label that it names, and a label that's set aside is never mailed until
   the user keeps it. The grid, the order and every other verdict come from the print file alone.
7. With `--top-line`, every address that's printed has the line above it, exactly once, and no review item
   has it in its address, so a round trip doesn't print it twice. Nothing else is ever added to a label.
8. An ordinary list comes back as records, and that includes one with a number above each name.

## Other rules

### Reading the print file
- A file that isn't UTF-8, or has printer codes, is refused with the line's number.
- Tabs stop every 8 characters, wide characters count as two, and a form feed begins a page.
- A record keeps the spacing within each line, and drops indents and blank lines.
- A long street that nearly touches the next column stays a record, and so does any long line in the last
  column, which has no right edge. A line that runs into an empty position is set aside with its own label.
- Short labels may be at the top of their rows or at the bottom. If both fit, it's the top.
- "Most labels", here and in README.md, means more than half, and at least two.

### The shape of one label
- A lone line, such as a page heading, counts as a label and is set aside. So is any label with a page number.
- In a list whose addresses have postcodes, one without is set aside, since part may be missing.
- A site on one line that begins with a caption (Site, Re, Property, Location, Project or Premises) stays in
  its record. Any other second address sets the label aside, even if the town between the two streets has
  no postcode.
- One line directly below the town, such as a country or a number, is part of the record. A label with an
  instruction there, a street or two lines is set aside, unless `--row-pitch` is given.
- A label whose first or last line stands apart from a whole address is set aside, unless most labels have
  blank lines and that line isn't a note.
- A row in which the printer may have wrapped a line is set aside.

### Labels above one another
- Two labels that touch are set aside if the upper has more or fewer lines below its town than most, or the
  lower begins with a note and most don't. That holds even with `--row-pitch`.
- A label with no name above its street is set aside if it touches a named label above it, or is one blank
  line below an unfinished one, since it may be the rest of that label. So is that label.
- A list with empty fields and no short label doesn't count as having its short labels at the bottom.
- A file's only row is pieced together as its only label is. If a label there has an empty field, one more
  line that's apart above it is taken for its name, unless that line has a number or a word such as List,
  Notice or Division.

### Headings and notes
- A heading or a footer is a whole line of the file, across all its columns. Two have the same text if only
  their indents differ.
- A row doesn't show that short labels are plainly at the bottom if it may have been cut in the wrong place,
  or if one of its labels begins below where another ends.
- A number is a note if it has at most one word with it, or a word such as Permit, File, Lot or No. So
  `Ann Lee #101` is a name. A page number is never a note.
- A note that's within a town's row goes in that label's review item, and not in the one that it touches.
  If the rows have no pitch, it's within the row only if it's one blank line below it and touches nothing.

### The order
- The sorted field may be a name, surname, postcode, town, street, house number or reference number, rising
  or falling. Up to about one label in five may be misfiled.
- A label that's set aside only by README.md's rules on headings, labels that touch or notes still helps to
  tell the order.
- Labels that run down do so page by page. With no form feeds, pages of up to 40 rows are inferred from the
  sorted field, and longer ones need `--page-length`.

### The new sheet
- An address that's too large isn't wrapped or abbreviated, and uses up no label.
- `--skip` counts labels in the direction of `--fill`, and applies to the first sheet only.
- A tab or a line break in `--top-line` is refused even at either end. Marks that change the direction of
  text, and bytes that aren't UTF-8, count as control codes.

### Records, review files and corrections
- A cell that a spreadsheet would run as a formula gets a leading `'`, which is removed when it's read back.
- `--from-records` ignores the options for the old grid. It refuses text in a column that has no name or a
  misspelled `line_N`, even in a row that's dropped.
- With `--from-records`, a review item's `original` is its lines in the CSV. Items on standard error show
  neither `original` nor `action`.
- The names of the corrections' columns may have capitals, or spaces around them. Two columns that both read
  as `page`, `file_line`, `column`, `original` or `action` are refused.
- An `original` has to match exactly, but for spaces around it and the `'` that guards a formula. An
  undecided row's isn't checked, and that row needn't name a label.
- The count of corrections includes every row with any text, if only a note, and each of several `drop` rows
  for one label, which are allowed. The count of labels includes each address that a label was split into,
  and no dropped label.
- An output is marked up if any column that reads as `action` has text. That's so even if its rows differ in
  length, its accents aren't UTF-8, or it stops reading as CSV further down.
