#!/bin/sh
# Tests the output and exit codes of the built program, $PROGRAM. It runs in an empty folder.
set -eu

# Runs a command, saves what it prints in the files out and err, and checks its exit code.
expect_exit() {
  expected_code=$1
  shift
  code=0
  "$@" > out 2> err || code=$?
  if [ "$code" != "$expected_code" ]; then
    echo "$*: expected exit code $expected_code, but got $code: $(cat err)"
    exit 1
  fi
}

expect_text() {
  grep -qF -- "$2" "$1" || { echo "expected '$2' in $1, but got: $(cat "$1")"; exit 1; }
}

mkdir comic
cat > comic/plan.txt <<'END'
post mon thu from 2021-01-04
chapter 4 pages
spread 2-3
draw 3 pages every 10 days
finished 3 pages by 2021-01-03
END

expect_exit 0 "$PROGRAM" show comic --today 2021-01-08
expect_text out 'Thu 2021-01-07  2-3       0  chapter 1, pages 2-3'

expect_exit 0 "$PROGRAM" publish comic --through 2021-01-07
expect_text comic/archive.csv '2021-01-07,1,2,3,'
(cd comic && expect_exit 0 "$PROGRAM" show)

# An archive may be a link, but not a broken one.
mkdir comic/old
mv comic/archive.csv comic/old
ln -s old/archive.csv comic/archive.csv
expect_exit 0 "$PROGRAM" status comic
expect_text out '2 updates recorded'

mv comic/old/archive.csv comic/old/renamed.csv
files=$(ls -AR comic)
for command in show status recover publish; do
  expect_exit 2 "$PROGRAM" "$command" comic
  expect_text err archive.csv
done
test "$(ls -AR comic)" = "$files"

expect_exit 2 "$PROGRAM" show missing
expect_text err 'no such file or folder'

expect_exit 0 "$PROGRAM" --help
expect_text out usage
