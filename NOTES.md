# Notes

## Open questions about the spec
None.

## Rules that must always hold
1. A corner's occlusion is a whole number from 0 to 3, and only its two side neighbors and its diagonal neighbor decide it. It's 3 if both side neighbors are solid, whatever the diagonal holds.
2. I get every face between a solid voxel and air exactly once, even in a sealed room, and no other face. With `--box`, that's every such face of the voxels in the box, and no output has any other.
3. Each quad is split along the diagonal whose corners have the smaller total, and four equal corners always get the same split.
4. Shadow never jumps where two faces of one flat floor or wall meet.
5. The picture shows the nearest faces, lit by the same values and splits that the table has.
6. Merged or not, the mesh covers each of the table's faces exactly once, facing the air, and nothing else. Merging never changes the color or the shadow at any point of it.
7. A box that holds the whole level gives every output exactly as it is without one.
8. A run never loses my work. My level stays as it was, no output overwrites another, and a file that isn't empty is only ever replaced by the kind of output that it starts as. If the run exits with 0, every output that I named was written.
9. A run that exits with 1 or 2 changes no file.

## Other rules

### The level
- Outside the level is air, so a level has outer walls and an underside, and its edges are unshadowed.
- Rows and layers may differ in size. They line up at the north-west corner, and what's missing is air.
- A color may stand anywhere, and doesn't end a layer.
- A line ends with LF or CR LF, and blank space at its end is ignored. A CR with more text after it on the line is refused, even in a comment.
- A character can be given only one color. Without one, `#` is pale stone, and any other has a fixed hue that depends only on the character.
- A color that lacks only its spaces, such as `b=#c9694a`, is refused and not read as a row. So the row `#=#bbbbbb` needs a `.` at its end.

### The outputs
- A level whose rows are all air gives a table with no rows, a mesh with no quads and an empty picture.
- A voxel's rows in the table are in the order of README.md's table of sides. A material of `,` or `"` is quoted.
- With `--merge`, each face that no rectangle has yet starts one, in the table's order. It grows as far as it can along x (z for east and west), and then by whole lines along y (z for tops and bottoms). It never takes another's face, and is written in its first face's turn, with that face's values and split.
- Merged hills of 256 × 64 × 256 take a second at most, and the air that a level leaves unwritten costs nothing.
- The picture has no size of its own, and fits its window.

### A box
- A box's picture has its faces even where the rest of the level would hide them. If none of them looks at the camera, the picture is empty.
- Leading zeros count toward the nine digits of a box's number, so `0000000001` is a wrong option.
- The level's colors count and its mistakes are refused wherever they stand, even outside the box.

### Files
- Refusals come in this order: a wrong option, the level's mistakes, a clash, a `.saving~` name, and then what an output would replace. Each check takes the outputs in the order of saving.
- It's a clash if an output is the level, or two outputs are one file. That goes for any link to it, even before it exists, and for `-` when standard output leads there, unless that is a terminal or another device. Only one output can be `-`.
- For `.saving~`, a link counts by the name that it finally leads to, and so do `-` and `/dev/stdin` when they're redirected. A folder's name doesn't count.
- Only the first bytes of a file that would be replaced are read, and an empty one needn't be readable.
- Nothing is replaced by writing to a descriptor such as `/dev/stderr` or `/dev/fd/3`, or through a link to the file that standard output or standard error goes to, so what those hold isn't checked. A file that's named directly is checked, even if standard output goes there too.
- Each output is replaced whole, the table first, then the picture, and the mesh last. So if one can't be written, those before it are already new, and those after it are left alone. But if a path can't be checked for a clash, as with a link that loops, none is written.
- A run that's interrupted while it saves can leave a hidden `.saving~` file beside the output. The next save of that output removes it.
