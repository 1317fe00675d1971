#!/bin/sh
# Recovers 100,000 labels whose rows touch. Each has a number that hangs to the left, two fields at
# its right and a permit that's set apart below its town.
set -eu

awk 'function label(i, slot) {
  if (slot == 0) return sprintf("%-8s%-20s%s", i, "Ann Lee", "P-" i)
  if (slot == 1) return sprintf("%-8s%-20s%s", "", (1 + i % 9000) " Elm St", "Cottage 2")
  if (slot == 2) return "        Salem OR 97301"
  return slot == 4 ? "        Permit " i : ""
}
BEGIN {
  print "line_1,line_2,line_3,line_4" > "list.csv"
  for (first = 1000; first < 101000; first += 2) {
    for (slot = 0; slot < 5; slot++) printf "%-42s%s\n", label(first, slot), label(first + 1, slot)
    for (i = first; i < first + 2; i++) {
      print label(i, 0) "," substr(label(i, 1), 9) ",Salem OR 97301,Permit " i > "list.csv"
    }
  }
}' > labels.prn

"$PROGRAM" records labels.prn --order across --out recovered.csv
cut -d, -f4- recovered.csv | cmp - list.csv
