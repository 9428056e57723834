#!/bin/sh
# Tests the output and exit codes of the built program, $PROGRAM. It runs in an empty folder.
set -eu

expect_exit() {
  expected=$1
  shift
  code=0
  "$PROGRAM" "$@" > out 2> err || code=$?
  [ "$code" = "$expected" ] || { echo "$*: exit code $code, not $expected: $(cat err)"; exit 1; }
}

printf '##\n##\n\n##\n#.\n' > nook.txt
expect_exit 0 nook.txt --table nook.csv --picture nook.svg
[ "$(tail -n 1 nook.svg)" = "</svg>" ]
grep -qx '1,0,1,top,#,1,0,1,3,0' nook.csv
[ "$(wc -l < nook.csv)" -eq 25 ]

# No other name for the level lets it be overwritten.
cp nook.txt before
ln -s nook.txt soft
ln nook.txt hard
expect_exit 2 nook.txt --table soft
expect_exit 2 nook.txt --table hard
expect_exit 2 nook.txt --picture soft
cmp nook.txt before

expect_exit 2 missing --table -
grep -q 'no such file or folder' err

expect_exit 0 --help
grep -q usage out
