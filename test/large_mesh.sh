#!/bin/sh
# Merges large levels. The limits on CPU time leave room for a slow machine, but not for work that
# grows with a level's bounding box or with the square of its faces.
set -eu
ulimit -t 20

# Prints the number of quads, and the area that they cover.
measure() {
  awk 'function gap(a, b) { return a == b ? 1 : a > b ? a - b : b - a }
    NR > 13 && NF == 7 {
      if (vertices % 4 == 0) { x = $1; y = $2; z = $3 }
      if (vertices % 4 == 2) area += gap(x, $1) * gap(y, $2) * gap(z, $3)
      vertices++
    }
    END { printf "%d %d\n", vertices / 4, area }' "$1"
}

awk 'BEGIN {
  for (z = 0; z < 256; z++) for (x = 0; x < 256; x++)
    height[z * 256 + x] = 32 + 18 * sin(x / 17) * cos(z / 23) + 10 * sin((x + z) / 7)
  for (y = 0; y < 64; y++) {
    for (z = 0; z < 256; z++) {
      row = ""
      for (x = 0; x < 256; x++) {
        depth = height[z * 256 + x] - y
        row = row (depth < 0 ? "." : depth < 1 ? "g" : "#")
      }
      print row
    }
    print ""
  }
}' > hills.txt

(ulimit -t 2; "$PROGRAM" hills.txt --table hills.csv --mesh hills.ply --merge)
faces=$(($(wc -l < hills.csv) - 1))
set -- $(measure hills.ply)
[ "$1" -lt "$faces" ] && [ "$2" = "$faces" ] || { echo "hills: $* for $faces faces"; exit 1; }

# One row of 500,000 voxels under 100,000 layers of one, in a box of 50 billion cells.
awk 'BEGIN {
  for (x = 0; x < 500000; x++) printf "#"
  print ""
  for (y = 0; y < 100000; y++) print "\n#"
}' > sparse.txt

"$PROGRAM" sparse.txt --mesh sparse.ply --merge
[ "$(measure sparse.ply)" = "12 $((4 * 600000 + 2))" ] || { measure sparse.ply; exit 1; }
