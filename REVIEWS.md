# Reviews

## 2027-01-08, at f8f9039

I ran the built program on about 30,000 generated sheets and compared each with its list: padded and
indented fields, odd labels among plain ones, four ways of overflowing, and 13 ways of sorting. I also
tried a file twice over, one cut short, two grids in one file, each kind of line end, links, pipes, the
program's own output as input, the round trip with a top line, and marked-up files of many shapes.
Nothing panicked, and 30,000 labels took under 8 s in each of 54 layouts. I found no bug in the new
sheet, the top line or the corrections. Each input below is run as `labels records FILE`.

### Bugs, worst first

**1. A neighbor's number is joined to a record, where a label's first line begins left of its others.**

    1001   Ann Abbott           1002   Bob Baker            1003   Cy Cole
           14 Mill Ln                  220 Oak St                  9 Ash Ave
           Salem OR 97301              Keizer OR 97303             Turner OR 97392

- Right: three records, each with its own number, as `--columns 1,29,57` gives. Setting them aside would
  be safe too. SPEC.md says that a line is never joined to a neighboring household's address.
- Seen: columns at 8,36,64. Bob's **record** begins `Bob Baker            1003`, which is Cy's number, and
  Cy's record has none. Only Ann is set aside. Of 300 such labels, 100 became records with a
  neighbor's number.
- A plain hanging indent is misread too, though safely. With the street and the town two spaces in from
  the name, the columns were put at the indent, names were cut in two, and 300 of 300 sound labels
  were set aside. `--columns` recovered them all.

**2. A field that's set to the right is taken for another label, and the record goes out without it.**

    Ann Abbott        P-100       Bob Baker         P-101
    14 Mill Ln        Cottage 2   220 Oak St
    Salem OR 97301                Keizer OR 97303

- Right: two labels, and Ann's has `Cottage 2`, as `--columns 1,31` gives. SPEC.md says that every
  occupied label yields exactly one record or one review item. README.md doesn't list this miscount.
- Seen: `3 labels`. Ann's **record** is `Ann Abbott`, `14 Mill Ln`, `Salem OR 97301`, with no unit. `P-100`
  and `Cottage 2` are a review item of their own, which doesn't point to her.
- Names in fixed fields (`Quinn          Tom`) can do the same where rows touch. Seven such labels, one
  across, gave 3 records with a surname alone, and 11 review items.

**3. A list that's sorted by town isn't seen to be, if a town has several ZIP codes.**

    Ann Young             Di Dunn
    14 Mill Ln            66 Union St
    Keizer OR 97303       Salem OR 97304

    Bob Zane              Al Eng
    220 Oak St            12 High St
    Keizer OR 97303       Salem OR 97302

    Sam Adams             Flo Baker
    9 Ash Ave             301 Pine St
    Salem OR 97305        Turner OR 97392

    Cy Cole               Hal Holt
    57 Ferry St           75 State St
    Salem OR 97301        Turner OR 97392

- Right: down, since the towns are sorted that way and not across. SPEC.md says that any sorted field is
  used, and NOTES.md names the town, the street and a reference number.
- Seen: `order: across, assumed, since no sorted field tells`, and the records in that order, with exit 0.
  With one ZIP code for all of Salem, it says `down, sorted by town`.
- The same happens to a list that's sorted by street, unless each street's numbers are in order too (90
  labels by street and then surname, or with even numbers before odd). So it does to one that's sorted
  by a `Permit 1001` line between the street and the town. In any other place, that line is found.

### For the owner to decide

These are documented or look deliberate. I saw each one, and each could hurt.

**A wrong label is mailed, with no warning:**

- An overflow with a space just before the next column. `9100 Southwest Farm to Market Road 12` beside
  `5605 Orchard Ct` gave a record at `125605 Orchard Ct`. Some record was wrong in 35 of 10,000 sheets
  that had a few long lines.
- In a list that's one across, a heading directly above the first label becomes its first line.
- A label with an owner's and an agent's address becomes two records, unless `--row-pitch` is given.
- `--from-records` prints a review file's undecided rows, and those marked `delete` or `dropped`. It also
  leaves off the text in a column such as `city` or `address_line_3`.
- A corrections file that's cut short in its last cell is accepted, so a town can lose its ZIP code.
- A sheet that was printed with `--top-line`, and is then read as a print file, has that line as part of
  each address. The next mailing showed the old case number below the new one.

**Work is overwritten:**

- The print file, if it isn't that run's input by name: `sheet list.csv --from-records --out notices.prn`,
  or `cat notices.prn | labels records /dev/stdin --out notices.prn`. NOTES.md says that it never is.
- A review file with mended lines but no action yet, or whose marks are below a stray quote, or are saved
  during the run.

**The order is wrong:**

- In a list of about a dozen labels or fewer, another field can be sorted by chance, and is reported as
  the reason. Seven labels that ran across by surname came out `down, sorted by surname on the second line`.
- A form feed after a two-line banner page makes `--page-length` be ignored, with no word of it. The labels
  that follow are then read down as one long page.

**Nothing is printed:** a top line that's wider than the label replaces `--out` with an empty file, with exit 1.
