# Notes

## Open questions about the spec
None.

## Rules that must always hold
1. A corner's occlusion is a whole number from 0 to 3, and only its two side neighbors and its diagonal neighbor decide it.
2. A corner with both side neighbors solid is 3, whatever the diagonal holds.
3. I never get a face between two solid voxels, and I get every face between a solid voxel and air exactly once. With `--box`, that's every such face of the voxels in the box.
4. Each quad is split along the diagonal whose corners have the smaller total, and four equal corners always get the same split.
5. Shadow never jumps where two faces of one flat floor or wall meet.
6. The picture shows the nearest faces, lit by the same values and splits that the table has.
7. My level file is never overwritten, and no output overwrites another.
8. Merged or not, the mesh covers each of the table's faces exactly once, facing the air, and nothing else.
9. Merging never changes the color or the shadow at any point of the surface.
10. No output has a face of a voxel that's outside the box.
11. A box that holds the whole level gives every output exactly as it is without one.
12. A file that isn't empty is only ever replaced by the kind of output that it starts as.
13. A run that exits with 1 or 2 changes no file.
14. If a run exits with 0, every output that I named was written, and my level is as it was.

## Other rules
- Every face with air in front of it is visible, on all six sides and in sealed rooms too. The picture has those that its own camera sees.
- A corner's value below 3 is the number of solid voxels among its three neighbors.
- Outside the level is air, so a level has outer walls and an underside, and its edges are unshadowed.
- Every tie is split from corner 0 to corner 2, and not only one between four equal corners.
- Rows and layers may differ in size. They line up at the north-west corner, and what's missing is air.
- Several blank lines count as one, so a layer of air is written as a single `.`. Comments and colors don't end a layer, and blank space at the end of a line is ignored.
- A line ends with LF or CR LF. A CR with more text after it on the line is refused, even in a comment.
- A character can be given only one color. Without one, `#` is pale stone, and any other has a fixed hue that depends only on the character, even where two look alike, as `A` and `c` do.
- A color that lacks its spaces, such as `b=#c9694a`, is refused and not read as a row. Only that exact form is: `b=red` and `b=#c96` are rows. The row `#=#bbbbbb` needs a `.` at its end.
- A level whose rows are all air gives a table with no rows, a mesh with no quads and an empty picture. So does a box with nothing to bake, whether it misses the level or is buried in it.
- The table's rows are ordered by y, z, x, and then side in README.md's order. A material of `,` or `"` is quoted.
- The picture is framed to what it draws. It has no size of its own, and fits its window.
- In the picture and the mesh, tops are brightest, then south and north walls, and then east and west ones. Bottoms get a fifth of a top's light. That isn't in the table.
- The mesh has a quad for each row of the table, in the table's order. A vertex has exactly the picture's color for its material, side and value. `--view` and `--diagonals` don't affect it.
- `--merge` changes only the mesh, and is a wrong option without `--mesh`. Faces join only if they have the same side, plane, character and four values, so two characters of one color don't.
- In the table's order, each face that no rectangle has yet starts one. It grows as far as it can along x (z for east and west), and then by whole lines along y (z for tops and bottoms). It never takes another's face, and is written in its first face's turn, with that face's values and split.
- Merged hills of 256 × 64 × 256 take a second at most, and the air that a level leaves unwritten costs nothing.
- `--box` chooses which voxels get faces, and those outside it are still their neighbors. So its table is just the whole table's rows for those voxels. Taking the outside for air would put walls between solid voxels and make shadows jump between chunks, against rules 3 and 5.
- A box's picture has the nearest of its own faces that look at the camera, even those that the rest of the level would hide. Where the box cuts through solid voxels it's open, and shows the faces behind the cut or the background. If no face looks at the camera, the picture is empty.
- `--merge` joins only the box's own rows, so a rectangle never leaves the box.
- Leading zeros count toward the nine digits of a box's number, so `0000000001` is a wrong option.
- The whole level is read whatever the box, so its colors count and its mistakes are refused wherever they stand. A huge box costs no more than one that just holds the level.
- A level's mistakes, such as having no rows, are reported before anything about the outputs' files.
- A run is refused before it writes anything if an output is the level, or two outputs are one file. That goes for any link to it, even before it exists, and for `-` when standard output leads there, unless that is a terminal or another device. Only one output can be `-`.
- A `.saving~` name is refused after those clashes. A link counts by the name that it finally leads to, and so do `-` and `/dev/stdin` when they're redirected. A folder's name doesn't count.
- What an output would replace is checked last, and in the order of saving. Only the file's first bytes are read, and an empty file needn't be readable.
- Nothing is replaced by writing to a descriptor such as `/dev/stderr` or `/dev/fd/3`, or through a link to the file that standard output or standard error goes to, so what those hold isn't checked. A file that's named directly is checked, even if standard output goes there too.
- Each output is replaced whole, the table first, then the picture, and the mesh last. So if one can't be written, those before it are already new, and those after it are left alone. But if a path can't be checked for a clash, as with a link that loops, none is written.
- A run that's interrupted while it saves can leave a hidden `.saving~` file beside the output. The next save of that output removes it.
