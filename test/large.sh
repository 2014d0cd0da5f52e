#!/bin/sh
# Runs far more students than any school has through the built program, $PROGRAM, both as many
# classes and as one.
set -eu

printf 'rows 6\ncolumns 5\nevery class\npanel row 1: {class}\npanel rows 2-3 columns 1-2\n' > plan.txt

for classes in 4000 1; do
  awk -v classes="$classes" 'BEGIN {
    print "class,surname,given name,id"
    for (id = 0; id < 100000; id++) print "C" id % classes ",Núñez-" id * 7919 % 100003 ",Ana," id
  }' > roster.csv

  "$PROGRAM" roster.csv plan.txt --signature 16 > layout.csv
  grep ',portrait,' layout.csv > portraits
  test "$(wc -l < portraits)" -eq 100000
  test "$(cut -d, -f9 portraits | sort -u | wc -l)" -eq 100000
  test "$(cut -d, -f1,4,5 portraits | sort -u | wc -l)" -eq 100000
  test $(($(tail -n 1 layout.csv | cut -d, -f1) % 16)) -eq 0

  # Each is in their own class, in surname order, and clear of the panels on its first page.
  LC_ALL=C awk -F, -v classes="$classes" '
    $3 == "panel" { panels++; first_page = $1 }
    $3 == "portrait" {
      if ($6 != "C" $9 % classes) wrong = "in the wrong class"
      if ($6 == class && $7 < surname) wrong = "out of order"
      if ($1 == first_page && ($4 == 1 || ($4 <= 3 && $5 <= 2))) wrong = "under a panel"
      if (wrong) { print wrong ": " $0; exit }
      class = $6; surname = $7
    }
    END { exit wrong || panels != 2 * classes }
  ' layout.csv

  "$PROGRAM" roster.csv plan.txt --signature 16 --preview > preview.txt
  test "$(grep -o 'Núñez' preview.txt | wc -l)" -eq 100000
done

# Classes that share pages, and are each kept on one spread.
printf 'rows 6\ncolumns 5\nstart row\nkeep together\nevery class\npanel row 1\n' > plan.txt
awk 'BEGIN {
  print "class,surname,given name,id"
  for (id = 0; id < 100000; id++) print "C" int(id / 15) ",Núñez-" id * 7919 % 100003 ",Ana," id
}' > roster.csv

"$PROGRAM" roster.csv plan.txt --signature 16 --plain > layout.csv
test "$(grep ',portrait,' layout.csv | cut -d, -f9 | sort -u | wc -l)" -eq 100000
test "$(grep ',portrait,' layout.csv | cut -d, -f1,4,5 | sort -u | wc -l)" -eq 100000

# Each class takes four rows, so after page 1 there are three to a spread, on two shared pages.
awk -F, '
  $3 == "panel" || $3 == "portrait" {
    row = $1 * 6 + $4
    if ($6 != class) { class = $6; above = lowest; spread = int($1 / 2); if ($4 > 1) shared++ }
    if (row <= above) wrong = "in a row of the class before"
    if (int($1 / 2) != spread) wrong = "on a second spread"
    if (wrong) { print wrong ": " $0; exit }
    if ($3 == "panel") row = $1 * 6 + $10
    if (row > lowest) lowest = row
  }
  END { exit wrong || shared != 4444 }
' layout.csv

"$PROGRAM" roster.csv plan.txt --signature 16 --preview > preview.txt
test "$(grep -o 'Núñez' preview.txt | wc -l)" -eq 100000
test "$(grep -o '├' preview.txt | wc -l)" -eq 4444

# Each class fills all but the last row of its page, and there are just 250 signatures of them. So a
# panel of one row shares the last page, and one of two rows needs another signature.
awk 'BEGIN {
  print "class,surname,given name,id"
  for (id = 0; id < 100000; id++) print "C" id % 4000 ",Núñez-" id * 7919 % 100003 ",Ana," id
}' > roster.csv

for top in 6 5; do
  printf 'rows 6\ncolumns 5\nbook\npanel page last rows %s-6: Credits\n' "$top" > plan.txt
  "$PROGRAM" roster.csv plan.txt --signature 16 --plain > layout.csv
  last=$((top == 6 ? 4000 : 4016))
  test "$(grep ',panel,' layout.csv)" = "$last,left,panel,$top,1,,,,,6,5,Credits"
  test "$(tail -n 1 layout.csv | cut -d, -f1)" -eq "$last"
  test "$(grep ',padding,' layout.csv | wc -l)" -eq $((top == 6 ? 0 : 15))
  test "$(grep ',portrait,' layout.csv | cut -d, -f1,4,5 | sort -u | wc -l)" -eq 100000
done

# Everyone has the same name, and each id comes again 50,000 lines later with a leading zero, in a
# class with a stray space. Searching the lines above for each warning would take minutes.
awk 'BEGIN {
  print "class,surname,given name,id"
  for (id = 0; id < 50000; id++) print "C" id % 2000 ",Núñez,Ana," id
  for (id = 0; id < 50000; id++) print "C " id % 2000 ",Núñez,Ana,0" id
}' > roster.csv

printf 'rows 6\ncolumns 5\nclass C 1999\n' > plan.txt
"$PROGRAM" roster.csv plan.txt --signature 16 --plain > layout.csv 2> messages
test "$(grep ',portrait,' layout.csv | cut -d, -f1,4,5 | sort -u | wc -l)" -eq 100000
test "$(grep -c 'is also on line' messages)" -eq 50000
grep -q 'roster.csv:100001: Ana Núñez is also on line 50001,' messages
test "$(grep -c 'only in its spaces' messages)" -eq 2000
test "$(grep -c 'class C 1999 comes before class C0,' messages)" -eq 1
