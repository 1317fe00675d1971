#!/bin/sh
# Each file takes a second or two, and would take many minutes if the work grew with its square.
set -eu

finishes() {
  code=0
  timeout 40 "$PROGRAM" records "$1" --out list.csv --review review.csv 2> err || code=$?
  if [ "$code" != "$2" ]; then
    echo "$1: expected exit code $2, but got $code: $(cat err)"
    exit 1
  fi
}

# Nothing shows where these rows end, so each column is one label.
awk 'BEGIN { for (i = 0; i < 100000; i++) printf "%-30s%s\n", "Name " i, "Other Person" }' > no_rows
finishes no_rows 1

rows() {
  awk -v count="$1" -v across="$2" -v gap="$3" 'BEGIN {
    split("Ann Lee,1 Elm St,Salem OR 97301", lines, ",")
    for (row = 0; row < count; row++) {
      for (slot = 1; slot <= 3; slot++) {
        for (column = 0; column < across; column++) printf "%-16s", lines[slot]
        print ""
      }
      printf "%s", gap
    }
  }'
}

rows 30000 1 '' > no_blank_lines
finishes no_blank_lines 0

rows 30000 1 '\f' > many_pages
finishes many_pages 0

rows 30000 1 '' | tr '\n' ' ' > no_line_ends
finishes no_line_ends 1

# One stray mark stretches the grid to 62,500 columns.
rows 20 2 '\n' > stray_mark
awk 'BEGIN { for (i = 0; i < 1000000; i++) printf " "; print "x" }' >> stray_mark
finishes stray_mark 1
