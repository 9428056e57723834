# aobake

Bakes soft corner shadow (ambient occlusion) into a voxel level. It writes a colored mesh for a game engine to load, a table of the values, and an isometric SVG that's lit by them.

    stet build
    tmp/main examples/courtyard.txt --mesh tmp/courtyard.ply --merge
    tmp/main examples/courtyard.txt --picture tmp/courtyard.svg --table tmp/courtyard.csv
    tmp/main examples/courtyard.txt --picture tmp/seams.svg --diagonals --view sw

Give any of `--mesh`, `--picture` and `--table`, with `-` to print one of them. `--merge` makes the mesh smaller. `--diagonals` draws each face's split: pink where the other split would change the shadow, and faint white where it wouldn't. On a face of nearly the same color, the pink is paler and the white is gray. `--view` is the corner that the camera is above: `se` (the default), `sw`, `nw` or `ne`. Those two affect only the picture.

It exits with 1 for a mistake in the level, 2 for a wrong option or a level that can't be read, and 3 for an output that can't be written.

## The level
    // A floor, and two brick walls that meet.
    b = #e0906c

    ###
    ###
    ###

    bbb
    b..
    b..

Layers go from the bottom up (y), with blank lines between them. In a layer, rows go south (z), and a row runs east (x). `.` is air, and any other printable ASCII character but a space or `/` is a solid voxel. A line such as `b = #e0906c` gives a character its base color, and one that starts with `//` is a comment.

Write a color in just that form, with both spaces and six hex digits. A line such as `b=red` or `b=#c96` is read as a row of voxels, with no warning, and shifts the rest of its layer.

## The table
It's CSV, with a row for each face that has air in front of it. This is the floor in the corner of the level above:

    x,y,z,side,material,ao0,ao1,ao2,ao3,split
    1,0,1,top,#,2,0,2,3,1

`ao0` to `ao3` go from 0 (open) to 3 (fully occluded). Each counts the solid voxels among a corner's two side neighbors and its diagonal one, and is 3 whenever both sides are solid. If `split` is 0, the triangles are corners 0 1 2 and 2 3 0. If it's 1, they're 1 2 3 and 3 0 1.

The corners go counterclockwise as seen from outside. Add these offsets to the row's x, y and z:

| side | faces | corner 0 | corner 1 | corner 2 | corner 3 |
|-|-|-|-|-|-|
| east | +x | 1,0,1 | 1,0,0 | 1,1,0 | 1,1,1 |
| west | -x | 0,0,0 | 0,0,1 | 0,1,1 | 0,1,0 |
| top | +y | 0,1,1 | 1,1,1 | 1,1,0 | 0,1,0 |
| bottom | -y | 0,0,0 | 1,0,0 | 1,0,1 | 0,0,1 |
| south | +z | 0,0,1 | 1,0,1 | 1,1,1 | 0,1,1 |
| north | -z | 1,0,0 | 0,0,0 | 0,1,0 | 1,1,0 |

## The mesh
It's ASCII PLY. A vertex has `x`, `y` and `z`, then `red`, `green` and `blue`, and then `ao`, its corner's value. The color is sRGB from 0 to 255, and is just what the picture gives that material, side and value, so draw the mesh with its vertex colors and no lights. Bottoms get a fifth of a top's light.

Each row of the table is a quad, in the table's order. It has four vertices of its own, corners 0 to 3, and two triangles that follow its split, as above.

`--merge` joins faces into rectangles, which takes the courtyard from 706 quads to 281. Faces join only if they have the same side, plane, character and four values, so the surface looks the same. It needs `--mesh`, and changes no other output.

**A merged quad's corner can lie on another's edge, where some renderers show pinholes.** If yours does, leave out `--merge`.

## One chunk
`--box X0,Y0,Z0,X1,Y1,Z1` bakes just the voxels from the lowest, X0,Y0,Z0, to the highest, X1,Y1,Z1. Both ends are included, so `--box 16,0,0,31,63,15` is a chunk of 16 × 64 × 16. This bakes the 8 × 8 columns around the courtyard's tower:

    tmp/main examples/courtyard.txt --box 0,0,0,7,63,7 --mesh tmp/chunk.ply --merge --picture tmp/chunk.svg

It applies to every output. The table and the mesh keep the level's coordinates, so a chunk loads in place, and the picture is framed to what it draws. Each number has one to nine digits. A box may reach past the level, and one with nothing to bake gives what a level of air does.

The voxels outside the box still hide and shade those inside, so chunks fit together with no walls between them and no jump in the shadow. That means two things:
- **After an edit on a chunk's border, bake the chunks that touch that voxel too,** even at a corner.
- **A chunk is open where the box cuts through solid voxels.** Its picture shows the faces behind the cut there, or the background.

## What's proved, and what's tested
Proved, for every level that fits in memory:
- **Reading.** A text is accepted exactly when it has no mistake, and then gives the voxels and colors that it spells. A mistyped color with no spaces, such as `b=red`, is a valid row and not a mistake. The proof starts once the file has been read.
- **The bake** gives each face between a solid voxel and air exactly once, with its voxel's material, and no other face. They're ordered by y, z, x and side.
- **A box** gives just the whole bake's faces for the voxels in it, with the same values and order. So one that holds every solid voxel gives the whole bake. Its text is accepted exactly when it's six numbers of one to nine digits with no lowest above its highest, and then gives those numbers.
- **Corners.** Each one's value follows from its three neighbors as above. Making one of them solid never lightens it, and two faces of one flat floor or wall have the same value at a vertex that they share.
- **Splits.** A quad is split along the diagonal with the smaller total, and from corner 0 in a tie. So the split never runs through a quad's only dark corner.
- **The table's text** is the header and then a line for each face, with its values and split. The proof stops where those bytes are handed over to be saved or printed.
- **The nearest faces.** Where a line of sight meets a solid voxel, the last face on that line in the painting order is a baked one, with nothing solid in front of it. With a box, it's the nearest of the box's faces on that line that look at the camera. That's for lines a thousandth of a voxel apart, but not those that meet an edge exactly. The proof stops at the order, before any SVG is written.
- **The mesh's quads.** Merged or not, they cover each face exactly once and nothing else, and a quad has the character and the four values of every face that it covers. Its vertices outline just those faces, counterclockwise as seen from the air. Unmerged, there's one for each face, in order.
- **Merging changes no point.** Blended across its two triangles, a stretched quad gives each point the same color and shadow as the face there would.
- **A quad's lines** hold its vertices, its values and the triangles of its split. The header, the lines' order and numbering, and the colors themselves are only tested.
- **The command.** The table's and the picture's writers get the bake of the file that was read, in the box if there is one and otherwise whole, and the mesh's gets its quads, merged only if that was asked for. The picture's and the mesh's get the level's colors, and the picture's gets the chosen view and the switch. Apart from `--help`, a run that exits with 0 has called each writer that was asked for, and no save has failed.
- **The level file.** Only the saving of an output changes a file, and none is saved to a path until the system has said that it isn't the level. That can't stop another program from moving files meanwhile.

Only tested:
- The direction that each side faces and the corner offsets above, which the proofs take as given. Also reading the options, the exit codes of failures, and the place and wording of a mistake.
- That each output reaches its own file or standard output. Generated levels of up to 12 voxels each way go through the command as text, and the whole table is compared with a plain model's.
- Drawing the SVG: where faces land, their shading and their diagonals. The command's picture is compared, pixel by pixel, with what a depth buffer draws from the model's table. That's done from all four views, on generated levels of up to 7 voxels each way that choose colors, and on one larger level.
- Which rectangles `--merge` chooses, and the mesh as a whole file. Both are compared with a plain model's, on generated levels of up to 8 voxels each way. The file is also read back as a renderer would, at four points of every face, merged and not.
- A box's outputs as whole files. They're compared with the same models on generated boxes, and the picture's model then leaves out the faces that look away. Also that a box around the whole level changes no byte of them, and that a huge box costs no more.
- That each diagonal differs visibly from the face under it, whatever the level's colors.
- That tops are brighter than south and north walls, and those than east and west ones, and that no two uncolored characters have the same color. Some are too close to tell apart, such as `%` and `~`.
- Recognizing that two outputs are one file, or that standard output is the level, and that a crash leaves each output old or new.

There's no limit on size but memory. Hills of 256 × 64 × 256 voxels take 0.1 s and 30 MB. A checkerboard of 256 each way, with 50 million faces, takes 8 s and 1.7 GB. With `--mesh --merge`, the hills take 0.2 s and 35 MB, and the checkerboard 27 s and 4.4 GB. A box still reads the whole level, but bakes only its own part, so one chunk of the hills takes 0.03 s.
