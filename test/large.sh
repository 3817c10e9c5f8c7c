#!/bin/sh
# Runs each command on a story of 1,000,000 pages, the most that a plan can have.
set -eu

# One chapter is all spreads, and the rest are short, so there are many places for a break.
awk 'BEGIN {
  print "post mon tue wed thu fri sat sun from 1900-01-01"
  print "draw 3 pages every 4 days"
  print "finished 100000 pages by 1899-12-31"
  for (i = 0; i < 20000; i++) print "chapter 40 pages: Part " i
  print "chapter 200000 pages"
  for (i = 1; i < 200000; i += 2) print "spread " i "-" (i + 1)
}' > plan.txt

"$PROGRAM" publish --through 1999-12-31 > receipt
test "$(wc -l < receipt)" -eq 36524

"$PROGRAM" show --today 2000-01-01 > listing
test "$(grep -c '^[A-Z][a-z][a-z] [0-9].* chapter' listing)" -eq 900000
grep -q '^to miss nothing .* none$' listing

"$PROGRAM" status --today 2000-01-01 > status
tail -n "$(wc -l < status)" listing | cmp - status

# Thousands of chapters need a break, and each line is added below the chapter that its row names.
"$PROGRAM" recover --today 2000-01-01 --spare 365 > recovery
test "$(grep -c '^break .* after chapter' recovery)" -gt 10000
awk 'NR == FNR { if ($1 == "break") line[$6] = $1 " " $2 " " $3; next }
  { print }
  $1 == "chapter" { print line[++chapter] }' recovery plan.txt > mended
mv mended plan.txt
test "$("$PROGRAM" recover --today 2000-01-01 --spare 365)" = 'Nothing is tight.'
