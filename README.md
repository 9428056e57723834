# aobake

Bakes soft corner shadow (ambient occlusion) into a voxel level. It writes a table of the values for a game engine to load, and an isometric SVG that's lit by them.

    stet build
    tmp/main examples/courtyard.txt --picture tmp/courtyard.svg --table tmp/courtyard.csv
    tmp/main examples/courtyard.txt --picture tmp/seams.svg --diagonals --view sw

Give `--picture`, `--table` or both, with `-` to print one. `--diagonals` draws each face's split: pink where the other split would change the shadow, and faint white where it wouldn't. On a face of nearly the same color, the pink is paler and the white is gray. `--view` is the corner that the camera is above: `se` (the default), `sw`, `nw` or `ne`.

It exits with 1 for a mistake in the level, 2 for a wrong option or a level that can't be read, and 3 for an output that can't be written.

## The level
    // A floor, and two brick walls that meet.
    b = #e0906c

    ###
    ###
    ###

    bbb
    b..
    b..

Layers go from the bottom up (y), with blank lines between them. In a layer, rows go south (z), and a row runs east (x). `.` is air, and any other printable ASCII character but a space or `/` is a solid voxel. A line such as `b = #e0906c` gives a character its base color, and one that starts with `//` is a comment.

Write a color in just that form, with both spaces and six hex digits. A line such as `b=red` or `b=#c96` is read as a row of voxels, with no warning, and shifts the rest of its layer.

## The table
It's CSV, with a row for each face that has air in front of it. This is the floor in the corner of the level above:

    x,y,z,side,material,ao0,ao1,ao2,ao3,split
    1,0,1,top,#,2,0,2,3,1

`ao0` to `ao3` go from 0 (open) to 3 (fully occluded). Each counts the solid voxels among a corner's two side neighbors and its diagonal one, and is 3 whenever both sides are solid. If `split` is 0, the triangles are corners 0 1 2 and 2 3 0. If it's 1, they're 1 2 3 and 3 0 1.

The corners go counterclockwise as seen from outside. Add these offsets to the row's x, y and z:

| side | faces | corner 0 | corner 1 | corner 2 | corner 3 |
|-|-|-|-|-|-|
| east | +x | 1,0,1 | 1,0,0 | 1,1,0 | 1,1,1 |
| west | -x | 0,0,0 | 0,0,1 | 0,1,1 | 0,1,0 |
| top | +y | 0,1,1 | 1,1,1 | 1,1,0 | 0,1,0 |
| bottom | -y | 0,0,0 | 1,0,0 | 1,0,1 | 0,0,1 |
| south | +z | 0,0,1 | 1,0,1 | 1,1,1 | 0,1,1 |
| north | -z | 1,0,0 | 0,0,0 | 0,1,0 | 1,1,0 |

## What's proved, and what's tested
Proved, for every level that fits in memory:
- **Reading.** A text is accepted exactly when it has no mistake, and then gives the voxels and colors that it spells. A mistyped color with no spaces, such as `b=red`, is a valid row and not a mistake. The proof starts once the file has been read.
- **The bake** gives each face between a solid voxel and air exactly once, with its voxel's material, and no other face. They're ordered by y, z, x and side.
- **Corners.** Each one's value follows from its three neighbors as above. Making one of them solid never lightens it, and two faces of one flat floor or wall have the same value at a vertex that they share.
- **Splits.** A quad is split along the diagonal with the smaller total, and from corner 0 in a tie. So the split never runs through a quad's only dark corner.
- **The table's text** is the header and then a line for each face, with its values and split. The proof stops where those bytes are handed over to be saved or printed.
- **The nearest faces.** Where a line of sight meets a solid voxel, the last face on that line in the painting order is a baked one, with nothing solid in front of it. That's for lines a thousandth of a voxel apart, but not those that meet an edge exactly. The proof stops at the order, before any SVG is written.
- **The command.** Both writers get the whole bake of the file that was read, and the picture's gets the level's colors, the chosen view and the switch. Apart from `--help`, a run that exits with 0 has called each writer that was asked for, and no save has failed.
- **The level file.** Only the saving of an output changes a file, and none is saved to a path until the system has said that it isn't the level. That can't stop another program from moving files meanwhile.

Only tested:
- The direction that each side faces and the corner offsets above, which the proofs take as given. Also reading the options, the exit codes of failures, and the place and wording of a mistake.
- That each output reaches its own file or standard output. Generated levels of up to 12 voxels each way go through the command as text, and the whole table is compared with a plain model's.
- Drawing the SVG: where faces land, their shading and their diagonals. The command's picture is compared, pixel by pixel, with what a depth buffer draws from the model's table. That's done from all four views, on generated levels of up to 7 voxels each way that choose colors, and on one larger level.
- That each diagonal differs visibly from the face under it, whatever the level's colors.
- That tops are brighter than south and north walls, and those than east and west ones, and that no two uncolored characters have the same color. Some are too close to tell apart, such as `%` and `~`.
- Recognizing that the two outputs are one file, or that standard output is the level, and that a crash leaves each output old or new.

There's no limit on size but memory. Hills of 256 × 64 × 256 voxels take 0.1 s and 30 MB. A checkerboard of 256 each way, with 50 million faces, takes 8 s and 1.7 GB.
