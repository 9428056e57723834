# Notes

## Open questions about the spec
- **Which faces are "visible"?** The table has every face with air in front of it, on all six sides and in sealed rooms too, since a game's camera moves. The picture has those that its own camera sees.
- **What is a corner's value when a side neighbor is air?** The spec only fixes the 3. It's the number of solid voxels among the three neighbors, so 0 is open and a higher number is darker.
- **What lies outside the level?** Air, so a level has outer walls and an underside, and its edges are unshadowed.
- **Which diagonal wins a tie?** The one from corner 0 to corner 2, in every tie and not only when all four corners are equal.
- **Should a line be a row or a color when it could be either?** Only the exact form `b=#c9694a` is refused. So `b=#c96` and `b=red` become rows without a warning, and shift the rest of their layer. The real row `#=#bbbbbb` is refused until it's given a `.` at its end.
- **How large should the picture be?** It has no size of its own, and fits its window. So on a level of more than about 64 voxels across, the diagonals can only be made out in a viewer that zooms.
- **Should uncolored characters be easier to tell apart?** Their hues are fixed, and about 50 pairs look the same, such as `A` and `c`, or `1` and `h`. Choosing hues by the characters that a level uses would mend that, but would recolor existing levels.

## Rules that must always hold
1. A corner's occlusion is a whole number from 0 to 3, and only its two side neighbors and its diagonal neighbor decide it.
2. A corner with both side neighbors solid is 3, whatever the diagonal holds.
3. I never get a face between two solid voxels, and I get every face between a solid voxel and air exactly once.
4. Each quad is split along the diagonal whose corners have the smaller total, and four equal corners always get the same split.
5. Shadow never jumps where two faces of one flat floor or wall meet.
6. The picture shows the nearest faces, lit by the same values and splits that the table has.
7. My level file is never overwritten.

## Other rules
- Rows and layers may differ in size. They line up at the north-west corner, and what's missing is air.
- Several blank lines count as one, so a layer of air is written as a single `.`. Comments and colors don't end a layer, and blank space at the end of a line is ignored.
- A line ends with LF or CR LF. A CR with more text after it on the line is refused, even in a comment.
- A character can be given only one color. Without one, `#` is pale stone, and any other has a fixed hue that depends only on the character.
- A color that lacks its spaces, such as `b=#c9694a`, is refused and not read as a row.
- A level with no solid voxel gives a table with no rows and an empty picture.
- The table's rows are ordered by y, z, x, and then side in README.md's order. A material of `,` or `"` is quoted.
- In the picture, tops are brightest, then south and north walls, and then east and west ones. That isn't in the table.
- A run is refused before it writes anything if an output is the level, or the two outputs are one file. That goes for any link to it, even before it exists, and for `-` when standard output leads there, unless that is a terminal or another device. Both outputs can never be `-`.
- Each output is replaced whole, the table first. So if the picture can't be written, the table is already the new one. But if a path can't be checked for a clash, as with a link that loops, neither is written.
- A run that's interrupted while it saves can leave a hidden `.saving~` file beside the output. The next save of that output removes it.
