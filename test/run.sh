#!/bin/sh
# Tests the output and exit codes of the built program, $PROGRAM. It runs in an empty folder.
set -eu

# Runs a command, saves what it prints in the files out and err, and checks its exit code.
expect_exit() {
  expected_code=$1
  shift
  code=0
  "$@" > out 2> err || code=$?
  if [ "$code" != "$expected_code" ]; then
    echo "$*: expected exit code $expected_code, but got $code: $(cat err)"
    exit 1
  fi
}

expect_text() {
  grep -qF -- "$2" "$1" || { echo "expected '$2' in $1, but got: $(cat "$1")"; exit 1; }
}

printf 'class,surname\n3A,Wu\n3A,Ávila\n' > roster.csv
printf 'rows 2\ncolumns 2\n' > plan.txt
expect_exit 0 "$PROGRAM" roster.csv plan.txt --signature 4
expect_text out '1,right,portrait,1,1,3A,Ávila'
expect_text err 'plus 3 blank pages'

if [ -e /dev/full ]; then
  expect_exit 3 sh -c '"$PROGRAM" roster.csv plan.txt --signature 4 > /dev/full'
  expect_text err 'the output is incomplete'
fi

printf '4B,Ng\n' >> roster.csv
expect_exit 1 "$PROGRAM" roster.csv plan.txt --signature 4
expect_text err 'class 4B has to end with a lone portrait'

expect_exit 2 "$PROGRAM" missing plan.txt --signature 4
expect_text err 'no such file or folder'

expect_exit 0 "$PROGRAM" --help
expect_text out usage
