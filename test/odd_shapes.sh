#!/bin/sh
# Each file takes a second or two, and would take many minutes if the work grew with its square.
set -eu

finishes() {
  file=$1 expected_code=$2
  shift 2
  code=0
  timeout 40 "$PROGRAM" records "$file" "$@" --out list.csv --review review.csv 2> err || code=$?
  if [ "$code" != "$expected_code" ]; then
    echo "$file: expected exit code $expected_code, but got $code: $(cat err)"
    exit 1
  fi
}

# Nothing shows where these rows end, so each column is one label.
awk 'BEGIN { for (i = 0; i < 100000; i++) printf "%-30s%s\n", "Name " i, "Other Person" }' > no_rows
finishes no_rows 1

# One of those labels is split into an address for each of its lines, and the other is dropped.
awk 'BEGIN {
  print "page,file_line,column,action,line_1\n1,1,2,drop,"
  for (i = 0; i < 100000; i++) print "1,1,1,keep,Name " i
}' > split.csv
finishes no_rows 0 --corrections split.csv

rows() {
  awk -v count="$1" -v across="$2" -v gap="$3" 'BEGIN {
    split("Ann Lee,1 Elm St,Salem OR 97301", lines, ",")
    for (row = 0; row < count; row++) {
      for (slot = 1; slot <= 3; slot++) {
        for (column = 0; column < across; column++) printf "%-16s", lines[slot]
        print ""
      }
      printf "%s", gap
    }
  }'
}

rows 30000 1 '' > no_blank_lines
finishes no_blank_lines 0

rows 30000 1 '\f' > many_pages
finishes many_pages 0

rows 30000 1 '' | tr '\n' ' ' > no_line_ends
finishes no_line_ends 1

# One stray mark stretches the grid to 62,500 columns.
rows 20 2 '\n' > stray_mark
awk 'BEGIN { for (i = 0; i < 1000000; i++) printf " "; print "x" }' >> stray_mark
finishes stray_mark 1
