#!/bin/sh
# Bakes a checkerboard of 128 voxels each way.
set -eu
. "$(dirname "$0")/helpers.sh"

checkerboard 128 > level.txt

"$PROGRAM" level.txt --table - --picture level.svg --diagonals |
  awk '/,3,3,3,3,0$/ { dark++ } END { print NR - 1, dark }' > counts

faces=$((6 * 128 * 128 * 128 / 2))
inner_faces=$((3 * 127 * 126 * 126))
[ "$(cat counts)" = "$faces $inner_faces" ] || { echo "wrong counts: $(cat counts)"; exit 1; }

# The picture grows with the level's area, and not its volume.
[ "$(tail -n 1 level.svg)" = "</svg>" ]
[ "$(grep -c '^<use ' level.svg)" -le $((9 * 128 * 128)) ]
