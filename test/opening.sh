#!/bin/sh
# Runs each command on an opening of 1,000,000 pages, the most that a plan can have.
set -eu

cat > plan.txt <<'END'
post mon from 2000-01-03
work mon tue wed thu fri sat sun
draw 100000 pages every 1 day
finished 0 pages by 2000-01-02
chapter 1000000 pages
open with 1000000 pages
END

"$PROGRAM" status --today 2000-01-03 > status
grep -q '^First miss .*pages 1-1000000), ready on Thu 2000-01-13$' status

"$PROGRAM" recover --today 2000-01-03 > recovery
grep -o '^break 2000-01-03 to 2000-01-10' recovery >> plan.txt

"$PROGRAM" publish --through 2000-01-17 > receipt
test "$(tail -n +2 archive.csv)" = '2000-01-17,1,1,1000000,'

"$PROGRAM" show --today 2000-01-18 > listing
grep -q '^Mon 2000-01-17  1-1000000  *0  chapter 1, pages 1-1000000$' listing
