#!/bin/sh
# Bakes a checkerboard of 128 voxels each way, which has the most faces that a level of that size
# can have. Every inner corner has both side neighbors solid.
set -eu

awk 'BEGIN {
  for (x = 0; x < 64; x++) { even = even "#."; odd = odd ".#" }
  for (y = 0; y < 128; y++) {
    for (z = 0; z < 128; z++) print ((y + z) % 2 ? odd : even)
    print ""
  }
}' > level.txt

"$PROGRAM" level.txt --table - --picture level.svg --diagonals |
  awk '/,3,3,3,3,0$/ { dark++ } END { print NR - 1, dark }' > counts

faces=$((6 * 128 * 128 * 128 / 2))
inner_faces=$((3 * 127 * 126 * 126))
[ "$(cat counts)" = "$faces $inner_faces" ] || { echo "wrong counts: $(cat counts)"; exit 1; }

# The picture grows with the level's area, and not its volume.
[ "$(tail -n 1 level.svg)" = "</svg>" ]
[ "$(grep -c '^<use ' level.svg)" -le $((9 * 128 * 128)) ]
