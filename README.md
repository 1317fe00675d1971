# labels

Recovers the addresses from a text file of mailing labels that were printed several across. It finds
the grid, tells from a sorted field whether the labels run across or down, and writes CSV records or
a print file for other label stock. Labels whose text is in doubt are set aside for a person to review.

Build it with `stet build`, which writes `tmp/main`.

## Running it

    $ tmp/main records examples/notices.prn --out tmp/list.csv --review tmp/review.csv
    grid: 3 across, starting at 1,28,55, with a row every 6 lines
    order: down, sorted by surname
    12 labels: 10 recovered, 2 set aside for review

Each review item gives its reason, and the line of the print file to look at. Without `--review`
they go to standard error. If the grid or the order is wrong, give it with `--columns 1,28,55`,
`--row-pitch 6`, `--order down` or `--page-length 66`.

This lays the list out on stock that has 2 by 7 labels, each 30 characters by 4 lines, and whose first
three labels are gone. It also reports Ada Greer, whose address has five lines.

    $ tmp/main sheet examples/notices.prn --across 2 --down 7 --width 30 --height 4 --skip 3

To print the labels that were set aside, correct their lines in the review file, and then run:

    $ tmp/main sheet tmp/review.csv --from-records --across 2 --down 7 --width 35 --height 4

`tmp/main sheet --help` lists the gaps, margins and other options.

| Exit code | Meaning |
|-|-|
| 0 | Every label was written. |
| 1 | Some were set aside, and the rest were written. |
| 2 | The options or the input were refused. |
| 3 | An output couldn't be written. |

## What's proved

- Dividing a line among the columns loses, repeats and cuts no word.
- Once the grid is found, each occupied label is read once, is kept when the labels are put in
  order, and becomes one record or one review item. One that's in doubt never becomes a record.
- A label is always put in doubt if its text runs past its column's edge, or text from its left runs
  into it.
- Each address is given a new label whole if it fits, and is otherwise listed as too large.
- New labels are taken in turn after the used ones, and no two overlap.
- Nothing is written until the check that no output is the input has passed.

## What's only tested

Finding the grid, its occupied labels and their order, judging whose text is whose when it nearly
touches, the check on file names, the code that joins the steps, and writing the CSV and the print
file. Generated sheets are read back and compared with the lists they were made from, and a script
does so for 100,000 labels.

Those judgments rest on evidence in the file, so they have limits:

- If almost every line of a column has been run into, the column or its rows can be missed, and one
  review item then holds two labels. Give the grid to part them.
- An overflow that has a space exactly before the next column, and reads there like the start of a
  new line, can't be told from a street that nearly touches.
- The wording that it knows is English, with US, Canadian and British postcodes. Other lists are read
  mostly by their spacing, and more of their labels are set aside.
