#!/bin/sh
# The search for a break mustn't try every length. In a story this long, that takes many minutes.
set -eu

# Takes the pages that she has finished, more lines for the plan, and a line of the status.
expect_quickly() {
  cat > plan.txt <<END
post mon tue wed thu fri sat sun from 2000-01-01
work mon tue wed thu fri sat sun
draw 1 page every 1 day
finished $1 pages by 1999-12-31
chapter 10 pages
chapter 100000 pages
$2
END

  timeout 20 "$PROGRAM" status --today 2000-01-01 > status && grep -q "^$3" status ||
    { echo "expected '$3' within 20 s, but got: $(cat status)"; exit 1; }
}

# A late page and a late special, each where a long break helps and where none does.
away='away 2000-01-01 to 2199-12-31'  # 73,049 days
expect_quickly 10 "$away" 'to make that update  *73040 updates'
expect_quickly 5 "$away" 'No break'
expect_quickly 10 'special 2200-01-01 30000 pages: Book' 'to make that update  *29990 updates'
expect_quickly 100000 "$away
special 2200-01-01: Card" 'No break'

# Specials take all of her time for 400 years, so her one unfinished page has to wait for them all.
yearly=$(awk 'BEGIN {
  for (year = 2000; year < 2400; year++) {
    is_leap = year % 4 == 0 && (year % 100 != 0 || year % 400 == 0)
    print "special " (year + 1) "-01-01 " (365 + is_leap) " pages: Annual"
  }
}')
expect_quickly 100009 "$yearly" 'to miss nothing  *45689 updates'
