#!/bin/sh
# Tests the output and exit codes of the built program, $PROGRAM. It runs in an empty folder.
set -eu

# Runs a command, saves what it prints in the files out and err, and checks its exit code.
expect_exit() {
  expected_code=$1
  shift
  code=0
  "$PROGRAM" "$@" > out 2> err || code=$?
  if [ "$code" != "$expected_code" ]; then
    echo "$*: expected exit code $expected_code, but got $code: $(cat err)"
    exit 1
  fi
}

expect_text() {
  grep -qF -- "$2" "$1" || { echo "expected '$2' in $1, but got: $(cat "$1")"; exit 1; }
}

expect_exit 0 --help
expect_text out usage
expect_exit 3 book status
test ! -e book

expect_exit 0 book install 1 --rating 500 --capacity 10 --brick 25 --tolerance 15
expect_exit 0 book hang 1 drop 100 --add 4
expect_exit 1 book hang 1 wall 100 --add 7
expect_exit 0 book status 1
expect_text out 'set 1: pipe 100 lb, 4 bricks, even, in weight'

# A change stays recorded if its confirmation can't be printed.
code=0
"$PROGRAM" book bricks 1 --add 1 > /dev/full 2> err || code=$?
test "$code" = 5
expect_exit 0 book status 1
expect_text out '5 bricks'

# A change finds the folder however its path is spelled.
ln -s book link
for folder in book/ book/. ./book/../book link; do
  expect_exit 0 "$folder" opening "$folder"
done

# Damage to a confirmed entry is reported, and isn't read past.
cp -R book damaged
at=$(grep -boa drop damaged/rail.0 | cut -d: -f1)
printf X | dd of=damaged/rail.0 bs=1 seek="$at" conv=notrunc 2> /dev/null
expect_exit 3 damaged status
expect_text err 'is damaged'
expect_exit 3 damaged bricks 1 --add 1

# The largest numbers that fit are counted exactly.
most=922337203685477580.7
expect_exit 0 huge install 1 --rating $most --capacity 9223372036854775807 --brick 0.1 --tolerance 0
expect_exit 0 huge fit $most
expect_text out 'add 9,223,372,036,854,775,807 bricks'
expect_exit 0 huge hang 1 moon $most
expect_text out "$most lb pipe-heavy, OUT OF WEIGHT"
expect_exit 0 huge weigh 1 moon $most
expect_text out "pipe $most lb"
expect_exit 0 huge strike 1 moon --add 9223372036854775807
expect_text out "$most lb arbor-heavy, OUT OF WEIGHT"
expect_exit 1 huge bricks 1 --add 9223372036854775807
expect_exit 0 huge bricks 1 --pull 9223372036854775807
expect_exit 0 huge audit
