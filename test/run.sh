#!/bin/sh
# Tests that the built program reads and writes real files, links, pipes and streams.
set -eu
. "$(dirname "$0")/helpers.sh"

each_output_is_whole() {
  [ "$(tail -n 1 nook.svg)" = "</svg>" ]
  grep -qx '1,0,1,top,#,1,0,1,3,0' nook.csv
  [ "$(wc -l < nook.csv)" -eq 25 ]
  [ "$(wc -l < nook.ply)" -eq $((13 + 24 * 6)) ]
}
check each_output_is_whole

links_and_streams_to_different_places_are_written() {
  ln -s unwritten dangling
  expect_exit 0 nook.txt --table dangling --picture - > out
  cmp unwritten nook.csv
  cmp out nook.svg
  "$PROGRAM" nook.txt --table /dev/null --mesh - | cmp - nook.ply
  cat nook.txt | "$PROGRAM" /dev/stdin --table - --picture /dev/null | cmp - nook.csv
  "$PROGRAM" nook.txt --table /dev/stdout --picture piped.svg | cmp - nook.csv
  expect_exit 0 nook.txt --table - --picture /dev/null > /dev/null
}
check links_and_streams_to_different_places_are_written

# A shell's <(…) and >(…) are such pipes.
the_level_or_an_output_may_be_a_pipe_with_no_name() {
  cat nook.txt | expect_exit 0 /dev/fd/3 --table from_pipe.csv 3<&0
  cmp from_pipe.csv nook.csv
  "$PROGRAM" nook.txt --table /dev/fd/3 3>&1 > /dev/null | cmp - nook.csv
}
check the_level_or_an_output_may_be_a_pipe_with_no_name

a_stream_is_added_to_whatever_its_file_holds() {
  echo 'My log.' > old_log
  ln -s /dev/stdout to_stdout
  for name in - /dev/stdout /dev/fd/1 to_stdout; do
    cp old_log log
    expect_exit 0 nook.txt --table $name >> log
    cat old_log nook.csv | cmp - log
  done
  cp old_log log
  "$PROGRAM" nook.txt --table /dev/stderr 2>> log
  cat old_log nook.csv | cmp - log
}
check a_stream_is_added_to_whatever_its_file_holds

a_named_pipe_is_written_and_never_read() {
  mkfifo pipe
  timeout 20 cat pipe > from_fifo.csv &
  expect_exit 0 nook.txt --table pipe
  wait $!
  cmp from_fifo.csv nook.csv
}
check a_named_pipe_is_written_and_never_read

a_missing_level_is_reported() {
  expect_exit 2 missing --table -
  grep -q 'no such file or folder' err
}
check a_missing_level_is_reported

help_is_printed() {
  expect_exit 0 --help > out
  grep -q usage out
}
check help_is_printed
