#!/bin/sh
# The search for a break mustn't try every length. In a story this long, that takes many minutes.
set -eu

cat > plan.txt <<'END'
post mon tue wed thu fri sat sun from 2000-01-01
draw 3 pages every 10 days
finished 100000 pages by 1999-12-31
chapter 10 pages
chapter 100000 pages
away 2000-01-01 to 2200-01-01
special 2200-01-01: Card
END

timeout 20 "$PROGRAM" status --today 2000-01-01 > status
grep -q '^No break between chapters can prevent it' status
