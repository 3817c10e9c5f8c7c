#!/bin/sh
# `recover` has a few seconds for 100 chapters of 30 pages, however far off the plan's dates are.
set -eu

# Takes the days in which she draws a page, more lines for the plan, and a line of the output.
expect_quickly() {
  cat > plan.txt <<END
post mon thu from 2027-01-04
draw 1 page every $1 days
finished 5 pages by 2027-01-07
$(awk 'BEGIN { for (i = 0; i < 100; i++) print "chapter 30 pages" }')
$2
END

  timeout 5 "$PROGRAM" recover --today 2027-01-08 --spare 7 > out && grep -q "^$3" out ||
    { echo "expected '$3' within 5 s, but got: $(cat out)"; exit 1; }
}

# A chapter takes her 24 weeks, or 3,000, and goes out in 15.
expect_quickly 4 '' 'break 18 updates  *after chapter 99'
expect_quickly 500 '' 'break 5970 updates  *after chapter 99'
expect_quickly 4 'special 9999-12-31: Finale' 'break 18 updates  *after chapter 99'

# This special takes nearly all of her time, so most of the story waits until it's out.
expect_quickly 4 'special 9000-01-01 454700 pages: Book' 'The story then ends on ... 904'
