#!/bin/sh
# Tests the output and exit codes of the built program, $PROGRAM. It runs in an empty folder.
set -eu

expect_exit() {
  expected=$1
  shift
  code=0
  "$PROGRAM" "$@" > out 2> err || code=$?
  [ "$code" = "$expected" ] || { echo "$*: exit code $code, not $expected: $(cat err)"; exit 1; }
}

printf '##\n##\n\n##\n#.\n' > nook.txt
expect_exit 0 nook.txt --table nook.csv --picture nook.svg --mesh nook.ply
[ "$(tail -n 1 nook.svg)" = "</svg>" ]
grep -qx '1,0,1,top,#,1,0,1,3,0' nook.csv
[ "$(wc -l < nook.csv)" -eq 25 ]
[ "$(wc -l < nook.ply)" -eq $((13 + 24 * 6)) ]

# No other name for the level lets it be overwritten.
cp nook.txt before
ln -s nook.txt soft
ln nook.txt hard
expect_exit 2 nook.txt --table soft
expect_exit 2 nook.txt --table hard
expect_exit 2 nook.txt --picture soft
expect_exit 2 nook.txt --picture hard
expect_exit 2 nook.txt --mesh soft
expect_exit 2 nook.txt --mesh hard
expect_exit 2 soft --table nook.txt
for option in --table --picture --mesh; do
  code=0
  "$PROGRAM" nook.txt $option - >> nook.txt 2> err || code=$?
  [ "$code" = 2 ]
  grep -qx -- "aobake: $option would overwrite the level" err
done
cmp nook.txt before

# No other name for one output lets another replace it. `expect_exit` prints to the file `out`.
expect_clash() {
  for one in --table --picture --mesh; do
    for other in --table --picture --mesh; do
      [ $one != $other ] || continue
      expect_exit 2 nook.txt $one "$1" $other "$2"
      grep -q "can't go to the same place" err
    done
  done
}

ln -s unwritten dangling
ln -s dangling chained
expect_clash dangling unwritten
expect_clash chained unwritten
expect_clash chained dangling
[ ! -e unwritten ]
expect_clash - out
expect_clash - /dev/stdout
[ -z "$("$PROGRAM" nook.txt --table - --picture /dev/stdout 2> err)" ]
grep -q "can't go to the same place" err

# Links and streams that lead to different places are written.
expect_exit 0 nook.txt --table dangling --picture -
cmp unwritten nook.csv
cmp out nook.svg
"$PROGRAM" nook.txt --table /dev/null --mesh - | cmp - nook.ply
cat nook.txt | "$PROGRAM" /dev/stdin --table - --picture /dev/null | cmp - nook.csv
"$PROGRAM" nook.txt --table /dev/stdout --picture piped.svg | cmp - nook.csv
"$PROGRAM" nook.txt --table - --picture /dev/null > /dev/null

# The level or an output may be a pipe with no name, as a shell's <(…) and >(…) are.
cat nook.txt | "$PROGRAM" /dev/fd/3 --table from_pipe.csv 3<&0
cmp from_pipe.csv nook.csv
"$PROGRAM" nook.txt --table /dev/fd/3 3>&1 > /dev/null | cmp - nook.csv

# No name for another file lets an output replace it, even if standard output leads there too.
echo 'My log.' > log
cp log old_log
ln -s log soft_log
ln -s soft_log chained_log
ln log hard_log
for name in log soft_log chained_log hard_log; do
  expect_exit 2 nook.txt --table - --mesh $name
  grep -qx -- "aobake: --mesh would replace $name, which isn't a mesh" err
  [ ! -s out ]
done
code=0
"$PROGRAM" nook.txt --table log >> log 2> err || code=$?
[ "$code" = 2 ]
cmp log old_log

# A stream is added to, whatever its file holds.
ln -s /dev/stdout to_stdout
for name in - /dev/stdout /dev/fd/1 to_stdout; do
  cp old_log log
  "$PROGRAM" nook.txt --table $name >> log
  cat old_log nook.csv | cmp - log
done
cp old_log log
"$PROGRAM" nook.txt --table /dev/stderr 2>> log
cat old_log nook.csv | cmp - log

# A named pipe is written, and nothing is read from it.
mkfifo pipe
timeout 20 cat pipe > from_fifo.csv &
expect_exit 0 nook.txt --table pipe
wait $!
cmp from_fifo.csv nook.csv

# Only the start of an old output is read. This one is 20 GB long, but takes no room.
cp nook.ply huge.ply
truncate -s 20G huge.ply
(ulimit -t 2; expect_exit 0 nook.txt --mesh huge.ply)
cmp huge.ply nook.ply

# A generator that fails leaves the old mesh alone.
cp nook.ply kept.ply
false | expect_exit 1 /dev/stdin --mesh kept.ply
grep -qx 'aobake: /dev/stdin: the level has no rows' err
cmp kept.ply nook.ply

# A save deletes this file, so neither a link nor a stream may make it the level or an output.
stray=.o.ply.854bec7e12448727.saving~
ln -s $stray to_stray
expect_exit 2 nook.txt --table to_stray --mesh o.ply
[ ! -e $stray ]
code=0
"$PROGRAM" nook.txt --table - --mesh o.ply > $stray 2> err || code=$?
[ "$code" = 2 ]
grep -qF .saving~ err
cp nook.txt $stray
for name in $stray to_stray /dev/stdin; do
  expect_exit 2 $name --mesh o.ply < $stray
  grep -qF .saving~ err
done
cmp $stray nook.txt
[ ! -e o.ply ]
expect_exit 0 nook.txt --mesh o.ply
[ ! -e $stray ]

expect_exit 2 missing --table -
grep -q 'no such file or folder' err

expect_exit 0 --help
grep -q usage out
