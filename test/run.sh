#!/bin/sh
# Tests the output and exit codes of the built program, $PROGRAM. It runs in an empty folder.
set -e
set -u

# Runs a command, saves what it prints in the files out and err, and checks its exit code.
expect_exit() {
  expected_code=$1
  shift
  code=0
  "$@" > out 2> err || code=$?
  if [ "$code" != "$expected_code" ]; then
    echo "$*: expected exit code $expected_code, but got $code: $(cat err)"
    exit 1
  fi
}

expect_text() {
  grep -qF -- "$2" "$1" || { echo "expected '$2' in $1, but got: $(cat "$1")"; exit 1; }
}

cp "$(dirname "$0")/../examples/family.txt" .
expect_exit 0 "$PROGRAM" family.txt
expect_text out 'Unresolved nights: 0'

expect_exit 1 "$PROGRAM" family.txt --year 2026
expect_text err '361 nights are unresolved'

# Warnings come after the report, and losing them doesn't change the exit code.
"$PROGRAM" family.txt --year 2028 > both 2>&1
test "$(tail -n 4 both | grep -c '^nights: warning: ')" = 4
"$PROGRAM" family.txt --year 2028 > out 2>&-

# A report that couldn't be written exits with 3, whether or not it has unresolved nights.
without_stdout() { "$@" >&-; }
onto_full_disk() { "$@" > /dev/full; }
for year in 2026 2027; do
  expect_exit 3 without_stdout "$PROGRAM" family.txt --year "$year"
  expect_text err 'the output is incomplete'
  test "$(grep -c warning err)" = 0
  if [ -c /dev/full ]; then
    expect_exit 3 onto_full_disk "$PROGRAM" family.txt --year "$year"
    expect_text err 'the disk is full'
  fi
done

expect_exit 3 without_stdout "$PROGRAM" family.txt --year 2028 --through 2030
test "$(grep -c warning err)" = 0

expect_exit 2 "$PROGRAM" missing
expect_text err 'no such file or folder'

expect_exit 0 "$PROGRAM" --help
expect_text out usage
