# What the scripts in this folder share. Each starts in an empty folder, with the built program's
# path in $PROGRAM.

# Runs the program with the arguments after the exit code. Its messages go to the file `err`.
expect_exit() {
  expected=$1
  shift
  code=0
  "$PROGRAM" "$@" 2> err || code=$?
  [ "$code" = "$expected" ] || { echo "$*: exit code $code, not $expected: $(cat err)" >&2; exit 1; }
}

# Runs a function in a folder of its own, which starts with a level and its three outputs.
check() (
  echo "$1"
  mkdir "$1"
  cd "$1"
  printf '##\n##\n\n##\n#.\n' > nook.txt
  expect_exit 0 nook.txt --table nook.csv --picture nook.svg --mesh nook.ply
  "$1"
)

# Prints a checkerboard with this even number of voxels each way. No level of that size has more
# faces, and every inner corner has both side neighbors solid.
checkerboard() {
  awk -v size="$1" 'BEGIN {
    for (x = 0; x < size; x += 2) { even = even "#."; odd = odd ".#" }
    for (y = 0; y < size; y++) {
      for (z = 0; z < size; z++) print ((y + z) % 2 ? odd : even)
      print ""
    }
  }'
}
