#!/bin/sh
# Runs far more students than any school has through the built program, $PROGRAM, both as many
# classes and as one.
set -eu

printf 'rows 6\ncolumns 5\nevery class\npanel row 1: {class}\npanel rows 2-3 columns 1-2\n' > plan.txt

for classes in 4000 1; do
  awk -v classes="$classes" 'BEGIN {
    print "class,surname,given name,id"
    for (id = 0; id < 100000; id++) print "C" id % classes ",Núñez-" id * 7919 % 100003 ",Ana," id
  }' > roster.csv

  "$PROGRAM" roster.csv plan.txt --signature 16 > layout.csv
  grep ',portrait,' layout.csv > portraits
  test "$(wc -l < portraits)" -eq 100000
  test "$(cut -d, -f9 portraits | sort -u | wc -l)" -eq 100000
  test "$(cut -d, -f1,4,5 portraits | sort -u | wc -l)" -eq 100000
  test $(($(tail -n 1 layout.csv | cut -d, -f1) % 16)) -eq 0

  # Each is in their own class, in surname order, and clear of the panels on its first page.
  LC_ALL=C awk -F, -v classes="$classes" '
    $3 == "panel" { panels++; first_page = $1 }
    $3 == "portrait" {
      if ($6 != "C" $9 % classes) wrong = "in the wrong class"
      if ($6 == class && $7 < surname) wrong = "out of order"
      if ($1 == first_page && ($4 == 1 || ($4 <= 3 && $5 <= 2))) wrong = "under a panel"
      if (wrong) { print wrong ": " $0; exit }
      class = $6; surname = $7
    }
    END { exit wrong || panels != 2 * classes }
  ' layout.csv

  "$PROGRAM" roster.csv plan.txt --signature 16 --preview > preview.txt
  test "$(grep -o 'Núñez' preview.txt | wc -l)" -eq 100000
done
