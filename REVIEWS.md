# Reviews

Bugs 1 and 2 of the first review and bugs 1 to 3 of the second are fixed, and a top line that's too wide
is refused. The owner keeps the other findings as limits, and README.md gives those that can do harm.

## 2027-01-08, at f8f9039

I ran the built program on about 30,000 generated sheets and compared each with its list: padded and
indented fields, odd labels among plain ones, four ways of overflowing, and 13 ways of sorting. I also
tried a file twice over, one cut short, two grids in one file, each kind of line end, links, pipes, the
program's own output as input, the round trip with a top line, and marked-up files of many shapes.
Nothing panicked, and 30,000 labels took under 8 s in each of 54 layouts. I found no bug in the new
sheet, the top line or the corrections. Each input below is run as `labels records FILE`.

### Bugs, worst first

**1. A neighbor's number is joined to a record, where a label's first line begins left of its others.**

    1001   Ann Abbott           1002   Bob Baker            1003   Cy Cole
           14 Mill Ln                  220 Oak St                  9 Ash Ave
           Salem OR 97301              Keizer OR 97303             Turner OR 97392

- Right: three records, each with its own number, as `--columns 1,29,57` gives. Setting them aside would
  be safe too. SPEC.md says that a line is never joined to a neighboring household's address.
- Seen: columns at 8,36,64. Bob's **record** begins `Bob Baker            1003`, which is Cy's number, and
  Cy's record has none. Only Ann is set aside. Of 300 such labels, 100 became records with a
  neighbor's number.
- A plain hanging indent is misread too, though safely. With the street and the town two spaces in from
  the name, the columns were put at the indent, names were cut in two, and 300 of 300 sound labels
  were set aside. `--columns` recovered them all.

**2. A field that's set to the right is taken for another label, and the record goes out without it.**

    Ann Abbott        P-100       Bob Baker         P-101
    14 Mill Ln        Cottage 2   220 Oak St
    Salem OR 97301                Keizer OR 97303

- Right: two labels, and Ann's has `Cottage 2`, as `--columns 1,31` gives. SPEC.md says that every
  occupied label yields exactly one record or one review item. README.md doesn't list this miscount.
- Seen: `3 labels`. Ann's **record** is `Ann Abbott`, `14 Mill Ln`, `Salem OR 97301`, with no unit. `P-100`
  and `Cottage 2` are a review item of their own, which doesn't point to her.
- Names in fixed fields (`Quinn          Tom`) can do the same where rows touch. Seven such labels, one
  across, gave 3 records with a surname alone, and 11 review items.

**3. A list that's sorted by town isn't seen to be, if a town has several ZIP codes.**

    Ann Young             Di Dunn
    14 Mill Ln            66 Union St
    Keizer OR 97303       Salem OR 97304

    Bob Zane              Al Eng
    220 Oak St            12 High St
    Keizer OR 97303       Salem OR 97302

    Sam Adams             Flo Baker
    9 Ash Ave             301 Pine St
    Salem OR 97305        Turner OR 97392

    Cy Cole               Hal Holt
    57 Ferry St           75 State St
    Salem OR 97301        Turner OR 97392

- Right: down, since the towns are sorted that way and not across. SPEC.md says that any sorted field is
  used, and NOTES.md names the town, the street and a reference number.
- Seen: `order: across, assumed, since no sorted field tells`, and the records in that order, with exit 0.
  With one ZIP code for all of Salem, it says `down, sorted by town`.
- The same happens to a list that's sorted by street, unless each street's numbers are in order too (90
  labels by street and then surname, or with even numbers before odd). So it does to one that's sorted
  by a `Permit 1001` line between the street and the town. In any other place, that line is found.

### For the owner to decide

These are documented or look deliberate. I saw each one, and each could hurt.

**A wrong label is mailed, with no warning:**

- An overflow with a space just before the next column. `9100 Southwest Farm to Market Road 12` beside
  `5605 Orchard Ct` gave a record at `125605 Orchard Ct`. Some record was wrong in 35 of 10,000 sheets
  that had a few long lines.
- In a list that's one across, a heading directly above the first label becomes its first line.
- A label with an owner's and an agent's address becomes two records, unless `--row-pitch` is given.
- `--from-records` prints a review file's undecided rows, and those marked `delete` or `dropped`. It also
  leaves off the text in a column such as `city` or `address_line_3`.
- A corrections file that's cut short in its last cell is accepted, so a town can lose its ZIP code.
- A sheet that was printed with `--top-line`, and is then read as a print file, has that line as part of
  each address. The next mailing showed the old case number below the new one.

**Work is overwritten:**

- The print file, if it isn't that run's input by name: `sheet list.csv --from-records --out notices.prn`,
  or `cat notices.prn | labels records /dev/stdin --out notices.prn`. NOTES.md says that it never is.
- A review file with mended lines but no action yet, or whose marks are below a stray quote, or are saved
  during the run.

**The order is wrong:**

- In a list of about a dozen labels or fewer, another field can be sorted by chance, and is reported as
  the reason. Seven labels that ran across by surname came out `down, sorted by surname on the second line`.
- A form feed after a two-line banner page makes `--page-length` be ignored, with no word of it. The labels
  that follow are then read down as one long page.

**Nothing is printed:** a top line that's wider than the label replaces `--out` with an empty file, with exit 1.

## 2027-01-08, at bfe48ee

This looks where the review above didn't. The code is the same, so that review's bugs are still open.

I ran the built program on about 65,000 generated sheets and compared each with its list. They had some
70 kinds of label: a line set apart at the head or the foot, postal endorsements, rural, military and
foreign addresses, no town or no name, and a printer's test pattern. I also tried lists sorted by two
fields, nearly empty sheets, tabs, double spacing, ruled and boxed labels, files with no line ends, odd
CSV for `--from-records`, and extreme option values. Nothing panicked, and 16,000 labels took under a
second in each of 10 odd shapes. Each input below is run as `labels records FILE`.

### Bugs, worst first

**1. A label's last line goes to the household below, if there's a blank line above it.**

    Ann Abbott            Bob Baker
    14 Mill Ln            220 Oak St
    Salem OR 97301        Keizer OR 97303

    Permit 1001           Permit 1002
    Cy Cole               Di Dunn
    9 Ash Ave             66 Union St
    Turner OR 97392       Salem OR 97304

    Permit 1003           Permit 1004

- Right: four labels of five lines, with `Permit 1001` on Ann's. Setting them aside would be safe too.
  SPEC.md says that a line is never joined to a neighboring household's address, and README.md that a
  number between one label's town and the next one's name is set aside.
- Seen: `6 labels`. Cy's **record** is `Permit 1001`, `Cy Cole`, `9 Ash Ave`, `Turner OR 97392`, and `sheet`
  prints it so. Di has Bob's permit, and Ann and Bob have none. Only the last two permits are set aside.
- **Giving the grid doesn't help:** `--columns 1,23 --row-pitch 5` gives the same records.
- Of 300 six-line labels with the permit on the sixth line, 297 records had a neighbor's permit and the
  other 3 had none. With one more blank line between the rows, all 300 were right.
- One such label is enough, and then nothing warns. Put `Attn: Jo Webb` for `Permit 1001`, and delete the
  other permits. Cy's record begins `Attn: Jo Webb`, **with exit 0,** whether or not the grid is given.

**2. Two households become one record, in a list of names and long streets with no town lines.**

    Ann Abbott                 Bob Baker
    1840 Willamette Heights Dr 1842 Willamette Heights Dr

    Cy Cole                    Di Dunn
    1844 Willamette Heights Dr 1846 Willamette Heights Dr

- Right: four records, or four review items as `--columns 1,28` gives. SPEC.md names streets that nearly
  touch, and says that no line is joined to a neighbor's. README.md allows a missed column only to put
  two labels in a review item.
- Seen: `1 across` and `2 labels: 2 recovered`, **with exit 0.** Each record has both names and both streets.
- 300 such labels, three across, gave 100 records. It happened where every street was that long, as for
  the neighbors on one road, and not where 1 in 20 was shorter. With a town below each, all 300 were right.

**3. A record goes out without a line that's set apart below its town, though the rows don't touch.**

    Ann Abbott            Bob Baker
    14 Mill Ln            220 Oak St
    Salem OR 97301        Keizer OR 97303



    Cy Cole               Di Dunn
    9 Ash Ave             66 Union St
    Turner OR 97392       Salem OR 97304

    Attn: Jo Webb

    Ed Eng                Flo Fujita
    12 High St            301 Pine St
    Salem OR 97302        Turner OR 97392

- Right: six labels, with Cy's whole or set aside. The line is the fifth of his row's six. SPEC.md says that
  every occupied label yields exactly one record or one review item, and NOTES.md that a label is set
  aside if its last line stands apart from a whole address.
- Seen: `7 labels`, even with `--columns 1,23 --row-pitch 6`. Cy's **record** lacks the line, which is a review
  item of its own and doesn't point to him. A permit number or `USA` in that place does the same.
- With the line on every tenth of 300 labels, all 30 were parted from it, and it counted `330 labels`.

**4. In a very short list, a line of a printer's test pattern is joined to the addresses below it.**

    XXXXXXXXXXXXXXXXXXXXXX  XXXXXXXXXXXXXXXXXXXXXX  XXXXXXXXXXXXXXXXXXXXXX
    XXXXXXXXXXXXXXXXXXXXXX  XXXXXXXXXXXXXXXXXXXXXX  XXXXXXXXXXXXXXXXXXXXXX
    XXXXXXXXXXXXXXXXXXXXXX  XXXXXXXXXXXXXXXXXXXXXX  XXXXXXXXXXXXXXXXXXXXXX
    XXXXXXXXXXXXXXXXXXXXXX  XXXXXXXXXXXXXXXXXXXXXX  XXXXXXXXXXXXXXXXXXXXXX
    XXXXXXXXXXXXXXXXXXXXXX  XXXXXXXXXXXXXXXXXXXXXX  XXXXXXXXXXXXXXXXXXXXXX

    Pat Jones               Mae Greer               Vic King
    c/o Ed Zane             8018 Ferry St           1337 High St
    8263 Ash Ave            Salem OR 97301          Salem OR 97302
    Stayton OR 97383


    Ruth Zane
    31 River Rd N
    Apt 1
    Stayton OR 97383

- Right: four records, and the three labels of X's set aside. A blank line parts them from the addresses.
- Seen: Mae's and Vic's **records** begin with a line of X's, and Pat is set aside. It happened in 43 of 479
  lists of four addresses, and in none of about 1,500 that had 12 or more.

### For the owner to decide

- **A wrong page length is reported as if it were known.** I sorted 60 labels by ZIP code and then surname,
  with 25 in the first of two ZIP codes, and ran them down 66-line pages of 3 by 10 with no form feeds. It
  said `down pages of 30 lines, sorted by postcode`, with exit 0, and 45 records were out of place. They're
  still in ZIP order, and `--page-length 66` mends it, which NOTES.md says is enough. But nothing tells the
  user to give it, and README.md's list of wrong orders doesn't have this case.
- More sorted lists are read across, with the "assumed" warning, as in bug 3 of the review above: by unit
  number, by ZIP+4 where two towns share a ZIP code, by surname where a third of the names end in `Trust`
  or `et al`, and two sorted lists one after the other.
- In a list of a few labels, those with no postcode can be records. Two labels of X's, 14 wide, above two
  addresses were both written, with exit 0.
- `--from-records` on two files of records that were joined with `cat` prints the second header as an
  address, `line_1` above `line_2`. If a file has both `action` and `Action`, a `drop` in the second is
  ignored and the row is printed. Both exit with 0.
