#!/bin/sh
# Lays out a large list down each page, strips the form feeds, and recovers the list in its order.
# Then it corrects every label, and prints each below a top line.
set -eu

awk 'BEGIN {
  print "line_1,line_2,line_3,line_4"
  for (i = 0; i < 100000; i++) {
    name = "Resident " (i * 7919 % 100003)
    street = (1000 + i * 37 % 9000) (i % 5 ? " Elm St" : " Willamette Heights Dr")
    town = sprintf("Salem OR %05d", 10000 + i / 3)
    if (i % 4) print name "," street "," town ","
    else print name ",Fox Farms," street "," town
  }
}' > list.csv

"$PROGRAM" sheet list.csv --from-records --across 3 --down 10 --width 26 --height 4 \
  --column-gap 1 --row-gap 0 --fill down --out form-feeds.prn

# Each page is padded with blank lines to a length of 45.
awk '{ if (sub(/^\f/, "")) while (count % 45) { print ""; count++ } print; count++ }' \
  form-feeds.prn > padded.prn

for file in form-feeds.prn padded.prn; do
  "$PROGRAM" records "$file" --out recovered.csv
  cut -d, -f4- recovered.csv | cmp - list.csv
done

# No label fits this stock, so all are in the review file. Keeping them, last first, gives the list.
"$PROGRAM" sheet padded.prn --across 1 --down 1 --width 1 --height 1 --review all.csv || [ $? = 1 ]
{
  head -n 1 all.csv
  sed '1d; s/,,/,keep,/' all.csv | awk '{ rows[NR] = $0 } END { for (i = NR; i; i--) print rows[i] }'
} > marked.csv
"$PROGRAM" records padded.prn --corrections marked.csv --out corrected.csv 2> err
grep -q '^corrections: 100000 kept, 0 dropped, 0 undecided$' err
cmp recovered.csv corrected.csv

# A quarter of the addresses have four lines, which leaves no room for the top line.
with_top_line() {
  "$PROGRAM" sheet padded.prn --corrections marked.csv --across 1 --down 10 --width 26 --height 4 \
    --top-line 'Case 14' --out topped.prn --review all.csv
}
with_top_line || [ $? = 1 ]
awk -F, 'NR > 1 && $4 == "" { print "Case 14\n" $1 "\n" $2 "\n" $3 }' list.csv > expected
tr -d '\f' < topped.prn | grep . | cmp - expected
[ "$(wc -l < all.csv)" -eq 25001 ]
[ "$(grep -c 'Case 14' all.csv)" = 0 ]

# One mark, in the last row, is enough to protect the review file.
sed '$s/,,/,keep,/' all.csv > last.csv
cp last.csv all.csv
with_top_line 2> err || [ $? = 2 ]
grep -q overwrite err
cmp last.csv all.csv
