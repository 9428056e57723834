#!/bin/sh
# Bakes boxes of large levels. The limit on CPU time leaves room for a slow machine, but not for
# work that grows with the box's size, or for baking a whole checkerboard to keep one box.
set -eu
. "$(dirname "$0")/helpers.sh"

quickly() { (ulimit -t 2; "$PROGRAM" "$@"); }

# A checkerboard of 256 voxels each way has 50 million faces.
checkerboard 256 > checks.txt

# Each corner of an inner box has both side neighbors solid, even on the box's border.
quickly checks.txt --box 16,1,16,31,64,31 --table box.csv --mesh box.ply --picture box.svg
faces=$((6 * 16 * 64 * 16 / 2))
[ "$(wc -l < box.csv)" -eq $((1 + faces)) ]
[ "$(grep -c ',3,3,3,3,0$' box.csv)" -eq "$faces" ]
grep -qx "element face $((2 * faces))" box.ply

# A row of 50,000 voxels under 20,000 layers of one, so even its bounding box has a billion cells.
awk 'BEGIN {
  for (x = 0; x < 50000; x++) printf "#"
  print ""
  for (y = 0; y < 20000; y++) print "\n#"
}' > sparse.txt

far=999999999
"$PROGRAM" sparse.txt --table whole.csv --mesh whole.ply --merge
quickly sparse.txt --box 0,0,0,$far,$far,$far --table huge.csv --mesh huge.ply --merge
cmp whole.csv huge.csv
cmp whole.ply huge.ply

quickly sparse.txt --box 50000,0,0,$far,$far,$far --table missed.csv
[ "$(wc -l < missed.csv)" -eq 1 ]
