# labels

`labels` recovers a mailing list when all that's left of it is a print file: a text file of address labels,
printed several across. It works out where each label is and which way the list runs. Then it writes the
addresses as CSV records, or lays them out again for other label stock. If it can't tell whose some text is,
it sets those labels aside for a person to review.

## Recovering a list

The sample print file, `examples/notices.prn`, begins like this:

    Ruth Abbott                Peter Dunn                 Hal Fujita
    14 Mill Ln                 9 Orchard Ct               PO Box 311
    Salem OR 97301             Turner OR 97392            Keizer OR 97303



    Omar Bashir                                           Ada Greer
    Bashir Hardware                                       c/o Marion Trust
    220 Commercial St                                     75 State St
    Keizer OR 97303                                       Suite 200
                                                          Salem OR 97301

From the top of this project, run `stet build`, which writes the program to `tmp/main`. Then recover the list:

    $ tmp/main records examples/notices.prn --out tmp/list.csv --review tmp/review.csv
    grid: 3 across, starting at 1,28,55, with a row every 6 lines
    order: down, sorted by surname
    12 labels: 10 recovered, 2 set aside for review
    $ head -n 5 tmp/list.csv
    page,file_line,column,line_1,line_2,line_3,line_4,line_5
    1,1,1,Ruth Abbott,14 Mill Ln,Salem OR 97301,,
    1,7,1,Omar Bashir,Bashir Hardware,220 Commercial St,Keizer OR 97303,
    1,13,1,Lena Castillo,1840 Willamette Heights Dr,Salem OR 97302,,
    1,1,2,Peter Dunn,9 Orchard Ct,Turner OR 97392,,

Each record says where its label was, and then gives its lines. The records go down each column, because the
surnames are sorted that way. A list with no sorted field is read across, with a warning.

Two labels were set aside, because one's street runs into the other's. They're in `tmp/review.csv`, each with
its reason and the line of the print file to look at. Without `--review` they go to standard error, and without
`--out` the records go to standard output.

If the grid or the order that it reports is wrong, give the right one, as in `--columns 1,28,55`,
`--row-pitch 6`, `--order down` or `--page-length 66`. The row pitch is the number of lines from the top of one
row to the top of the next. Some unusual files are misread with no warning, so read [Limits](#limits) before you
mail a list.

| Exit code | Meaning |
|-|-|
| 0 | Every label was written, but for any that you dropped. |
| 1 | Some were set aside, and the rest were written. |
| 2 | The options, the input or the corrections were refused, or an output is marked up. |
| 3 | An output couldn't be written. |

## Printing on other stock

The `sheet` command writes a new print file. This one is for stock that has 2 by 7 labels, each 30 characters
by 4 lines, and whose first three labels are gone:

    $ tmp/main sheet examples/notices.prn --across 2 --down 7 --width 30 --height 4 --skip 3 --out tmp/new.prn --review tmp/review.csv
    grid: 3 across, starting at 1,28,55, with a row every 6 lines
    order: down, sorted by surname
    12 labels: 9 laid out, 3 set aside for review

Ada Greer's label is now set aside too, because it has five lines and an address is never clipped.
`tmp/main sheet --help` lists the gaps, margins and other options.

### A line above every address

`--top-line TEXT` prints TEXT as the first line of each new label that gets an address. It takes one of the
label's `--height` lines, and works with `--corrections` and `--from-records` too.

    $ tmp/main sheet examples/notices.prn --across 2 --down 7 --width 30 --height 6 --top-line 'ADDRESS SERVICE REQUESTED'
    ADDRESS SERVICE REQUESTED       ADDRESS SERVICE REQUESTED
    Ruth Abbott                     Omar Bashir
    14 Mill Ln                      Bashir Hardware
    Salem OR 97301                  220 Commercial St
                                    Keizer OR 97303
    ...

## Putting your corrections back

1. Run either command with `--review`, as the first example does. In that file, `original` has each label's
   lines as they were read, and `action` is empty.

       page,file_line,column,reason,original,action,line_1,line_2,line_3
       2,16,1,a line runs into the next column,Mae Ito | 4120 North Santiam River Highway8 | Turner OR 97392,,Mae Ito,4120 North Santiam River Highway8,Turner OR 97392
       2,16,2,a line of the label to its left runs into it,Bea Kowalski | Ash Ave | Keizer OR 97303,,Bea Kowalski,Ash Ave,Keizer OR 97303

2. In a spreadsheet, mend the lines and fill in `action`. Here the 8 belongs to `8 Ash Ave`, and both
   rows get `keep`. Save it as CSV in UTF-8, **under another name,** such as `tmp/fix.csv`, since the
   next run needs a `--review` file that it can replace.
3. Run again, on the same print file and with the same options for its grid.

       $ tmp/main records examples/notices.prn --corrections tmp/fix.csv --out tmp/list.csv --review tmp/review.csv
       grid: 3 across, starting at 1,28,55, with a row every 6 lines
       order: down, sorted by surname
       corrections: 2 kept, 0 dropped, 0 undecided
       12 labels: 12 recovered, 0 set aside for review

| Action | Meaning |
|-|-|
| `keep` | The row's lines are the label's address, in its turn. They aren't doubted again, but are reported if they're too large for the stock. |
| `drop` | The label is left out of the result and the review, and uses no new label. |
| empty | The row changes nothing, even if you've edited its lines. |

Each run starts from the print file, and the new review file has only what's still set aside. So go on working
in `tmp/fix.csv`: mend the rows that it has, and add the items that it doesn't.

`--from-records` prints a file of records or of review items by itself. It takes every row as correct,
**even an undecided one,** and leaves out only those whose action is `drop`.

    $ tmp/main sheet tmp/fix.csv --from-records --across 2 --down 7 --width 35 --height 4

## What's proved

The compiler proves the following for every input, and `stet prove` checks the proofs. They hold for runs
that finish. It isn't proved that a run never panics.

**From the print file to the list,** before any corrections, and whatever grid is inferred or given:

- Once the file is split into lines, no text is lost or repeated: each word is on exactly one label.
- Each label that has text becomes one record or one review item. That has the label's place and all of
  its words, line by line and spaced as they were printed, and no others.
- A label that's in doubt never becomes a record. It's always in doubt if its text runs past its
  column's edge, or text from its left runs into it.

Here a label is one column of one row on one page, in the grid that the program found. **It isn't proved
that a record is one household's whole address:** with the wrong grid, it can lack some of its text, or
have a neighbor's. Finding the grid and the order is only tested, and so is keeping to those that you give.

**With corrections:**

- The grid, the order and which labels are in doubt are settled first, from the print file and the
  options alone.
- A label that no row keeps or drops has the same lines as it would without corrections. If it's in
  doubt, it's still set aside.
- The labels stay in the order that was found. That a run without corrections uses that same order is
  only tested.
- A kept label gives a record for each of its rows, in their order, with that row's lines and the label's
  place and original lines. A dropped label gives no record and no review item.
- Corrections are refused if a `keep` has no lines, or one label's rows have different actions. They're
  also refused if a `keep` or a `drop` names no occupied label, or has an `original` that doesn't match.

Reading the rows from your file is only tested. So are how an `original` is put together, and that no two
labels have the same `page`, `file_line` and `column`.

**On the new sheet:**

- The addresses that fit are given the labels after the used ones, in turn, and no two labels overlap.
  A top line counts toward the fit, in both height and width.
- Each of those labels has the top line, if one is given, then its address's lines, and no others.
- Every other address is a review item, along with those that were in doubt. The top line is never added
  to a review item's address.
- The text that's written has every line of those labels, whole and within its label. It has
  nothing else but spaces, line ends and form feeds, and no text is on a used label.

This takes a line to be as wide as Unicode says, and to have no control codes. Refusing those is only
tested, and so are trimming the top line and working out the stock's size and the labels' edges from
the options.

**In the command:**

- `--out` and `--review` are written only after a check that neither is this run's input or corrections.
  **That doesn't protect the print file** if you pipe it in, or if the input is a CSV with
  `--from-records`. A file that the shell opens, with `>` or `>>`, isn't checked at all.
- An existing ordinary file is replaced only after it has been read and no marks were found. Finding the
  marks is only tested.
- The whole result is sent to `--out`, and every review item to `--review` if that's given. That they
  reach the files is only tested.
- A run that writes its result exits with 0 if nothing was set aside, and never otherwise.

## What's only tested

`stet test --scripts` runs the tests. They've met only made-up files.

- Splitting the file into lines and pages, and measuring where each word lands, are compared with a model
  printer.
- Finding the right grid and order, and judging whose text is whose when it nearly touches, are tested on
  generated sheets in 21 styles. Those are read back and compared with the lists they were made from, and a
  script does so for 100,000 labels. Other sheets have headings, wrapped lines, empty fields, or short labels
  at the bottom of their rows. The proofs would allow setting every label aside, and these tests don't.
- The rules on headings and labels that touch are tested on generated pages with a heading or a footer in each
  column, and on centered and bottom-set lists with a note on any label.
- The rules on notes, fields and missed columns are tested on generated lists with a note anywhere in its row,
  a first line that hangs by any distance, fields on any lines, or any column left out. A script recovers
  100,000 labels that have hanging numbers, fields and permits.
- Putting corrections back is tested on generated review files that are marked, shuffled and compared with a
  model. A script corrects all of 100,000 labels.
- Other tests cover writing and reading the CSV, refusing a top line that's wider than the label, the messages
  on standard error, and the other exit codes.

## Limits

The program can go only by the evidence in the file, so it can misjudge one. In one run of 20,000 awkward
sheets, most with lines that overflow or are cut short, about 1 in 70 had too many or too few review items.
[The rules in detail](#the-rules-in-detail) explains the notes, fields and suspect lines that are named here.

### A record can be wrong

- In a list with no known postcodes, whose rows touch and whose labels mostly have an empty field below the
  name, **every record can have the next household's name in place of its own,** even with the grid given. The
  sign is that the first row's names are set aside alone.
- Where most labels begin with a note, a like one that's set apart below a town, and touches the next label,
  can go out on that label, with exit 0.
- A heading or footer with no page number can still be read as a line of a label that it touches, or
  that's a blank line away in a list whose labels have blank lines inside. That happens if no copy of
  it is suspect:
  - A heading has text above every label in its row, as in any list that's one across, or short labels
    are plainly at the bottom.
  - A footer is below a town with no postcode, or most labels have a line below their town, if only a
    country. In a short list whose rows touch, a wrong pitch can make it seem that they do.
  - It's neither first nor last in the file, and no form feed is beside it. So a heading of two lines
    is found only by its first, and one that changes from page to page needs form feeds.
- Where labels touch in a list that's read as having its short labels at the top, a line between one's
  town and the next one's name could be either's. It's set aside if it's a note, or ends another label
  too, unless most labels have such a line or it's a country directly below the town. Anything else may be
  read as the lower label's first line, most often in a short list whose pitch isn't given. So may a number
  be read as the upper one's last, in a short list that has one above each name and is really set at the
  bottom.
- A label with two addresses, each with a name and neither with a caption such as `Site:`, can't be
  told from two labels that touch. Give `--row-pitch`, and it's set aside.
- An overflow that has a space exactly before the next column can't be told from a street that nearly
  touches, if it leaves a whole street behind, or if nothing else in the file overflows.
- If labels have empty fields and some of their postcodes were cut short, a name can be parted from its
  street, or with `--row-pitch` be joined to the label above.
- A line that's set apart below a town can still go to the label below, or be missing from its record:
  - It isn't worded as a note, as `Hold for pickup` isn't, or the town has no known postcode.
  - It's a number that reads as a page's first or last line does, and no other label has one with its
    caption. Then it's taken for a footer.
  - The rows' pitch isn't found, as in a file of one row or a short one with a heading. Give `--row-pitch`.
  - A heading directly above the first row, or a note on top of it, makes that row seem to begin higher.
  - It's above every name but the first row's, and a footer like it ends the file. Then each goes to the
    label above.
- Fields at a label's right are still taken for another label, and its record lacks them, if they read
  as an address: one is a street or a town, there are three lines and the first has no number, or they're
  worded as a name on only a label or two. So are two lines that hang eight or more places to the left.
- If the first column has no hanging numbers, one in another column can go to the label on its left. That
  happens if some label with none to its right has a field within three places of there.
- Two households side by side can be one record if their column is missed, and they have one known
  postcode between them, or none and no words that line up after three spaces.
- In a file's only label, a name that has an empty field and then a company below it is taken for a
  heading, and the record lacks it.
- In a list of a few labels, a printer's test pattern of X's can be a record, as can any label with no
  postcode. A line of the pattern can also begin the records below it.
- A sheet that was printed with `--top-line`, and is read as a print file, has that line in each address.
- `--from-records` prints rows whose action is anything but `drop`, such as `delete`, and ignores a `drop`
  in a second column named `Action`. It leaves off the text in a column such as `city` or
  `address_line_3`. If two files of records are joined, it prints the second header as an address.
- Corrections that are cut short in their last cell are accepted, so a town can lose its ZIP code.

### Review items can be too many or too few

- If almost every line of a column has been run into, the column or its rows can be missed, and one
  review item then holds two labels. Give the grid to part them.
- If several lines run into an empty position, they can be taken for a label and get a review item of
  their own. A label whose every line was pushed along can share its neighbor's item.
- In a short list whose rows touch, the pitch can be wrong, so that a review item holds part of a label,
  or two. Give `--row-pitch`.
- Labels that touch are sometimes miscounted if short ones are centered in their rows, or are at the
  bottom and only one line short.
- A note that does begin its label is set aside, along with the label above, if no label of the first row
  begins so high. That's likeliest where short labels are at the bottom, or the list has only two rows.
- A number that hangs beside an empty position can be a review item of its own, if few others hang.
- The wording that it knows is English, with US, Canadian and British postcodes. Other lists are read
  mostly by their spacing, and more of their labels are set aside.

### The order can be wrong

If it is, give `--order`, and `--page-length` for pages that have no form feeds.

- Labels that run down such pages are misplaced if the first row is empty, or they don't begin on their
  row's first line. If many share a ZIP code, a wrong page length can be reported as if it were known.
- A form feed after a banner page makes `--page-length` be ignored, with no warning, and the labels that
  follow are read down as one page. Remove the banner from a copy of the file.
- Some sorted lists aren't seen to be, and are read across with the warning that this was assumed:
  - The list is by town and a town has several ZIP codes, or it's by ZIP+4 and two towns share a ZIP code.
  - It's by street, and each street's numbers aren't in order too, or it's by unit number.
  - It's by a number between the street and the town.
  - It's by surname, and many names end in `Trust` or `et al`.
  - It's two sorted lists, one after the other.
- In a list of about a dozen labels or fewer, another field can be sorted by chance, and be reported as
  the reason.

### Work can be lost

`--out` and `--review` will replace a print file that this run doesn't read by name, and edits that aren't
recognized as marks. [Marked-up files aren't overwritten](#marked-up-files-arent-overwritten) lists those.

## The rules in detail

NOTES.md has the rules that must always hold, and the smaller ones that aren't given here.

### Headings, footers and labels that touch

The file can't always show whose a line is, so these two rules may set aside some sound labels. They
hold even if the grid is given, and they change no other label's text, place or verdict.

**A heading or a footer** is found by its place. The first and the last line of text in the file, and on
each page that form feeds mark, are suspect in three cases:

- The line stands alone, and so is a review item of one line.
- It's a first line, and some label in its row begins lower. This doesn't apply if short labels are
  plainly at the bottom: labels also begin unevenly in a row that's neither a page's first, nor topped
  by a line with the same text as a page's first or last.
- It's a last line, and is below its label's town. This doesn't apply if it's a known country (USA,
  Canada or UK), or if most labels have a line below their town.

Every label that has text from a suspect line is set aside, and so is one that has text from any other
line with just the same text. The review item keeps the line, for you to delete.

**Labels that touch** have one's first line directly below the other's last. Where a list is read as having
its short labels at the bottom, both are set aside, whatever the words. Centered labels are often read that way.

### Notes, fields and missed columns

**A note below a town** is a reference number, a known country or a usual mailing instruction. These
rules are for one that has a blank line above it, and they hold even if the grid is given. Notes that
are set apart like that stay in records only if most labels have one.

- If most labels have one, and the file begins with names and ends with such notes, each belongs to the
  label above it. So it does if most labels have one and it touches nothing.
- Otherwise, if it touches the next name and is higher in its row than any label of the first row begins,
  both labels are set aside. That doesn't apply where the file begins with such notes and most labels
  have one, as with a number above each name.
- If it touches nothing and is within its town's row, that label is set aside with it.
- A number alone on a page's last line is a footer, unless other labels have numbers with its caption. A
  country, an `Attn:` or an instruction there is set aside with its label.

**A number or a name that hangs to the left** of its label's other lines is part of that label, if some
label with none to its left shows it. **Fields at a label's right** are part of it too, if some label
with none to its right has one in that place. Where the file can't show whose a field is, the labels on
both sides are set aside. Give `--columns` to settle it.

**A label with no known postcode** may be two side by side. It's set aside if two of its lines have a word
that begins at the same place, and one has three or more spaces between that word and the text before
it. That holds even with `--columns`.

**A file's only label** is one review item, with all its lines, if an empty field would have parted it. A
heading above a whole, named address is an item of its own.

### The top line

- An address that doesn't fit below the top line is set aside, and its review item doesn't have the line.
- Spaces around TEXT are left off. It's refused, and nothing is written, if it's blank or wider than
  `--width`, or has a line break, a tab or another control code. If it begins with a dash, write
  `--top-line=TEXT`.
- An address's own lines are all printed. So if you've pasted the same text into your records, delete
  that column.

### Corrections

- Rows and columns may be in any order. A line that you add needs a column named as the others are,
  such as `line_5`.
- A row names its label by `page`, `file_line` and `column`. To correct or drop a record, add a row with
  those three and its lines from the records, and leave `original` empty.
- To split an item that holds two households, copy its row and keep both. They come in the rows' order.
- Keeping one label doesn't release its neighbor, or change the grid or the order.

The run is refused, and writes nothing, if:

- The file can't be read as records, or lacks `page`, `file_line`, `column` or `action`.
- An action is some other word, a `keep` has no lines, or one label's rows have different actions.
- A `keep` or a `drop` names no occupied label, or has an `original` that isn't what the label now reads.
  That usually means another print file or another grid. If it's the spreadsheet that changed the cell,
  as it may a heading that's a date, empty the cell and it isn't checked.
- `--out` or `--review` is the corrections, or `--from-records` is given too.

### Marked-up files aren't overwritten

Either command exits with 2, and writes nothing, if `--out` or `--review` is an ordinary file that reads
as CSV and has anything but spaces under a column named `action`. The name may have capitals, or spaces
around it. An ordinary file that can't be read is refused too. Any other file is replaced, so
**this doesn't recognize:**

- A review file in which you've mended lines or added notes, but have filled in no action.
- Edited records that have no `action` column, or a file whose column was renamed or isn't named in its
  first row.
- A file that was saved as a workbook, in UTF-16, with semicolons or tabs for commas, or with the line
  ends of an old Mac.
- Marks that are only in or below a row that isn't valid CSV, such as one with a stray quote.
- Marks that you haven't saved when the run begins.
- A file that the shell opens, with `>` or `>>`.
