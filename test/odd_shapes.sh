#!/bin/sh
# Each file takes a second or two, and would take many minutes if the work grew with its square.
set -eu

finishes() {
  code=0
  timeout 40 "$PROGRAM" records "$1" --out list.csv --review review.csv 2> err || code=$?
  if [ "$code" != "$2" ]; then
    echo "$1: expected exit code $2, but got $code: $(cat err)"
    exit 1
  fi
}

# Nothing shows where these rows end, so each column is one label.
awk 'BEGIN { for (i = 0; i < 100000; i++) printf "%-30s%s\n", "Name " i, "Other Person" }' > no_rows
finishes no_rows 1
