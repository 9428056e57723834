#!/bin/sh
# Tests that no real link or redirection lets the built program lose one of the user's files.
set -eu
. "$(dirname "$0")/helpers.sh"

no_name_for_the_level_lets_it_be_overwritten() {
  cp nook.txt before
  ln -s nook.txt soft
  ln nook.txt hard
  for option in --table --picture --mesh; do
    expect_exit 2 nook.txt $option soft
    expect_exit 2 nook.txt $option hard
    expect_exit 2 nook.txt $option - >> nook.txt
    grep -qx -- "aobake: $option would overwrite the level" err
  done
  expect_exit 2 soft --table nook.txt
  cmp nook.txt before
}
check no_name_for_the_level_lets_it_be_overwritten

# Tries two names on each pair of outputs, with standard output going to the file `out`.
expect_clash() {
  for one in --table --picture --mesh; do
    for other in --table --picture --mesh; do
      [ $one != $other ] || continue
      expect_exit 2 nook.txt $one "$1" $other "$2" > out
      grep -q "can't go to the same place" err
    done
  done
}

no_name_for_one_output_lets_another_replace_it() {
  ln -s unwritten dangling
  ln -s dangling chained
  expect_clash dangling unwritten
  expect_clash chained unwritten
  expect_clash chained dangling
  [ ! -e unwritten ]
  expect_clash - out
  expect_clash - /dev/stdout
  [ -z "$("$PROGRAM" nook.txt --table - --picture /dev/stdout 2> err)" ]
  grep -q "can't go to the same place" err
}
check no_name_for_one_output_lets_another_replace_it

no_name_for_another_file_lets_an_output_replace_it() {
  echo 'My log.' > log
  cp log old_log
  ln -s log soft_log
  ln -s soft_log chained_log
  ln log hard_log
  for name in log soft_log chained_log hard_log; do
    expect_exit 2 nook.txt --table - --mesh $name > out
    grep -qx -- "aobake: --mesh would replace $name, which isn't a mesh" err
    [ ! -s out ]
  done

  # It makes no difference that standard output leads there too.
  expect_exit 2 nook.txt --table log >> log
  cmp log old_log
}
check no_name_for_another_file_lets_an_output_replace_it

# This one is 20 GB long, but takes no room.
only_the_start_of_an_old_output_is_read() {
  cp nook.ply huge.ply
  truncate -s 20G huge.ply
  (ulimit -t 2; expect_exit 0 nook.txt --mesh huge.ply)
  cmp huge.ply nook.ply
}
check only_the_start_of_an_old_output_is_read

a_generator_that_fails_leaves_the_old_mesh_alone() {
  cp nook.ply kept.ply
  false | expect_exit 1 /dev/stdin --mesh kept.ply
  grep -qx 'aobake: /dev/stdin: the level has no rows' err
  cmp kept.ply nook.ply
}
check a_generator_that_fails_leaves_the_old_mesh_alone

# A save of o.ply deletes this file, so neither a link nor a stream may make it the level or an
# output.
nothing_may_lead_to_a_saving_name() {
  stray=.o.ply.854bec7e12448727.saving~
  ln -s $stray to_stray
  expect_exit 2 nook.txt --table to_stray --mesh o.ply
  [ ! -e $stray ]
  expect_exit 2 nook.txt --table - --mesh o.ply > $stray
  grep -qF .saving~ err
  cp nook.txt $stray
  for name in $stray to_stray /dev/stdin; do
    expect_exit 2 $name --mesh o.ply < $stray
    grep -qF .saving~ err
  done
  cmp $stray nook.txt
  [ ! -e o.ply ]
  expect_exit 0 nook.txt --mesh o.ply
  [ ! -e $stray ]
}
check nothing_may_lead_to_a_saving_name
