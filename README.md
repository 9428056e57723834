# aobake

aobake gives a blocky game level soft shadows in its corners (ambient occlusion), so that the game needs no lighting pass. You write the level as layers of characters, and it works out how dark each corner of each face is. It can then write a colored mesh for your engine to load, a table of the values, and an isometric picture that's lit by them.

## A first bake
Run this in the project's folder. It builds the program as tmp/main, writes a small level, and bakes it.

    stet build
    cat > tmp/corner.txt <<'END'
    // A floor, and two brick walls that meet.
    b = #e0906c

    ###
    ###
    ###

    bbb
    b..
    b..
    END
    tmp/main tmp/corner.txt --mesh tmp/corner.ply --picture tmp/corner.svg --table tmp/corner.csv

It prints nothing when all goes well. Open tmp/corner.svg in a browser to see the floor darken where the walls meet, and load tmp/corner.ply in your engine. There's a larger level to try in examples/courtyard.txt.

You can give any of `--mesh`, `--picture` and `--table`, and `-` in place of a file prints that output. `tmp/main --help` lists all the options.

## The level
Layers go from the bottom up (y), with blank lines between them. In a layer, rows go south (z), and a row runs east (x). `.` is air, and any other printable ASCII character but a space or `/` is a solid voxel. A line such as `b = #e0906c` gives a character its base color, and one that starts with `//` is a comment.

**An empty row or layer needs a `.` in it.** You can leave out the air at the end of a row, but a blank line always ends the layer, and several count as one. So leaving out a row or a layer of air moves the voxels after it. **A comment doesn't end a layer,** so put a blank line before one that starts the next.

Write a color just as in `b = #e0906c`, with both spaces and six hex digits. A line such as `b=red` or `b=#c96` is read as a row of voxels, with no warning, and shifts the rest of its layer.

A level with no row at all is a mistake, so a generator that fails before its first row replaces no output. For a level of air, write a single `.`. **A level that's cut short after its first row has begun may still bake,** since nothing marks its end.

## The table
It's CSV, with a row for each face that has air in front of it. This is the floor in the corner of the first example:

    x,y,z,side,material,ao0,ao1,ao2,ao3,split
    1,0,1,top,#,2,0,2,3,1

`ao0` to `ao3` go from 0 (open) to 3 (fully occluded). Each counts the solid voxels among a corner's two side neighbors and its diagonal one, and is 3 whenever both sides are solid. If `split` is 0, the triangles are corners 0 1 2 and 2 3 0. If it's 1, they're 1 2 3 and 3 0 1.

The corners go counterclockwise as seen from outside. Add these offsets to the row's x, y and z:

| side | faces | corner 0 | corner 1 | corner 2 | corner 3 |
|-|-|-|-|-|-|
| east | +x | 1,0,1 | 1,0,0 | 1,1,0 | 1,1,1 |
| west | -x | 0,0,0 | 0,0,1 | 0,1,1 | 0,1,0 |
| top | +y | 0,1,1 | 1,1,1 | 1,1,0 | 0,1,0 |
| bottom | -y | 0,0,0 | 1,0,0 | 1,0,1 | 0,0,1 |
| south | +z | 0,0,1 | 1,0,1 | 1,1,1 | 0,1,1 |
| north | -z | 1,0,0 | 0,0,0 | 0,1,0 | 1,1,0 |

## The mesh
It's ASCII PLY. A vertex has `x`, `y` and `z`, then `red`, `green` and `blue`, and then `ao`, its corner's value. The color is sRGB from 0 to 255, and is just what the picture gives that material, side and value, so draw the mesh with its vertex colors and no lights. Bottoms get a fifth of a top's light.

Each row of the table is a quad, in the table's order. It has four vertices of its own, corners 0 to 3, and two triangles that follow its split, as above.

`--merge` joins faces into rectangles, which takes the courtyard from 706 quads to 281. Faces join only if they have the same side, plane, character and four values, so the surface looks the same. It needs `--mesh`, and changes no other output.

**A merged quad's corner can lie on another's edge, where some renderers show pinholes.** So use `--merge` only if yours doesn't.

## The picture
It's an isometric SVG, which opens in a browser. `--view` is the corner that the camera is above: `se` (the default), `sw`, `nw` or `ne`.

`--diagonals` draws each face's split. The line is pink where the other split would change the shadow, and faint white where it wouldn't. On a face of nearly the same color, the pink is paler and the white is gray. These two options affect only the picture.

    tmp/main examples/courtyard.txt --picture tmp/seams.svg --diagonals --view sw

**On a large level, use `--box` to see the diagonals, and to get a picture that opens quickly.** The picture fits its window, so the lines fade away as the level grows, and a browser can take many seconds to show 256 × 256 columns.

## One chunk
`--box X0,Y0,Z0,X1,Y1,Z1` bakes just the voxels from the lowest, X0,Y0,Z0, to the highest, X1,Y1,Z1. Both ends are included, so `--box 16,0,0,31,63,15` is a chunk of 16 × 64 × 16. This bakes the 8 × 8 columns around the courtyard's tower:

    tmp/main examples/courtyard.txt --box 0,0,0,7,63,7 --mesh tmp/chunk.ply --picture tmp/chunk.svg

It applies to every output. The table and the mesh keep the level's coordinates, so a chunk loads in place, and the picture is framed to what it draws. Each number has one to nine digits. A box may reach past the level, and one with nothing to bake gives what a level of air does.

The voxels outside the box still hide and shade those inside, so chunks fit together with no walls between them and no jump in the shadow. That means two things:
- **After an edit on a chunk's border, bake the chunks that touch that voxel too,** even at a corner.
- **A chunk is open where the box cuts through solid voxels.** Its picture shows the faces behind the cut there, or the background.

## When a run fails
The program exits with 1 for a mistake in the level, 2 for a wrong option, a refused file or a level that can't be read, and 3 for an output that can't be written. A run that exits with 1 or 2 changes no file.

Giving `--table`, `--picture`, `--mesh`, `--box` or `--view` twice is a wrong option, even with the same value. Repeating `--merge` or `--diagonals` is harmless.

## What an output may replace
An output replaces a file only if that's empty, or starts as the same kind of output does:
- a table, with `x,y,z,side,material,ao0,ao1,ao2,ao3,split`
- a picture, with `<svg xmlns=`
- a mesh, with `ply`, then LF or CR LF, and then `format ascii 1.0`

Any other file, even through a link, refuses the run with 2 before anything is written or printed. So a slip such as `--mesh *.txt` can't replace a level. If the file can't be read to tell, the run exits with 3 and writes nothing. `-`, pipes, devices and `/dev/stdout` replace nothing, so they aren't checked.

**A file of your own that starts in one of those ways is still replaced,** such as an SVG that you drew or a mesh from another tool.

A level or an output is also refused if its name ends in `.saving~`, or if it's a symbolic link that leads to such a name. A save uses those names for its unfinished file, and deletes one that an interrupted run left.

## Time and memory
There's no limit on a level's size but memory. Times vary with the machine, its disk and its load, so take these as a rough guide. They're from several runs that saved to a file.

| Level | Options | Time | Memory |
|-|-|-|-|
| Hills of 256 × 64 × 256 voxels | `--table` | 0.1 to 0.2 s | 25 MB |
| The hills | `--mesh` | 0.2 to 0.3 s | 40 MB |
| The hills | `--mesh --merge` | 0.2 to 0.5 s | 35 MB |
| One chunk of the hills | `--table --box` | 0.02 s | 20 MB |
| A checkerboard of 256 each way, with 50 million faces | `--table` | 5 to 8 s | 1.7 GB |
| The checkerboard | `--mesh --merge` | 40 to 70 s | 4.5 GB |

The checkerboard is the worst case for its size, and its mesh is a file of 7.5 GB. A box still reads the whole level, but bakes only its own part.

## What's proved, and what's tested
The bake's rules are proved, and the finished files are only tested. `stet prove` checks the proofs, and `stet test --scripts` runs the tests.

These are proved, for every level that fits in memory:
- **Reading.** A level's text is accepted exactly when it has a row and no mistake, and then gives the voxels and colors that it spells. A line such as `b=red` counts as a row, and not as a mistake.
- **The bake** gives each face between a solid voxel and air exactly once, with its voxel's material, and no other face. They're ordered by y, z, x and side.
- **A box** gives just the whole bake's faces for the voxels in it, with the same values and order. So one that holds every solid voxel gives the whole bake.
- **A box's value** is accepted exactly when it's six numbers of one to nine digits, with no lowest above its highest. The box then has those numbers.
- **Corners.** Each one's value follows from its three neighbors as above, and making one of them solid never lightens it. Where two faces of one flat floor or wall share a vertex, they give it the same value.
- **Splits.** A quad is split along the diagonal with the smaller total, and from corner 0 in a tie. So the split never runs through a quad's only dark corner.
- **The table's text** is the header and then a line for each face, with its values and split.
- **The picture's order.** Faces are ordered from back to front, so that the last one at any spot is the nearest, and nothing solid is in front of it. With a box, it's only the nearest of the box's own faces that look at the camera. That's proved for spots a thousandth of a voxel apart, except those exactly on an edge.
- **The mesh's quads,** merged or not, cover each face exactly once, and nothing else. A quad has the character and the four values of every face that it covers, and its vertices outline just those faces. Unmerged, there's one quad for each face, in order.
- **Merging changes no shadow.** Every point of a merged quad has the same shadow as it would without `--merge`. The same goes for its color, given that only the character, side and value decide a vertex's color.
- **A quad's text** has its own vertices and values, and the two triangles of its split.
- **The command** hands the right things to the code that writes each output: the bake of the file that it read, the level's colors, and your `--box`, `--merge`, `--view` and `--diagonals`. If it exits with 0, other than for `--help`, that code has run for each output that you asked for, and no save has failed.
- **The level file.** Only saving an output changes a file, and nothing is saved to a path until the system has said that it isn't the level. That can't stop another program from moving files meanwhile.
- **Other files.** Nothing is saved or printed until what each output would replace has been found to be empty, or to start as its kind does. Finding that file and reading its start are only tested, and so are the three starts. Another program can still put a file there meanwhile.
- **A refused run.** One that exits with 1 or 2 has saved and printed no output.

**The proofs don't reach the finished files.** They cover the table's whole text, but only the picture's order, and the mesh's quads and the text of each one. Drawing the SVG, putting the PLY together, working out the colors and saving each file are only tested.

These are only tested:
- **The sides.** The proofs take as given the direction that each side faces, and the corner offsets above. So it's only tested that faces and triangles go counterclockwise as seen from the air.
- **Options and messages.** Tests cover reading the options, refusing a repeated one, the exit codes of failures, and the place and wording of a mistake.
- **Each output reaches its own file or standard output.** Generated levels of up to 12 voxels each way go through the command as text, and the whole table is compared with a plain model's.
- **The SVG has each face in its place, with its shading and its diagonal.** The command's picture is compared, pixel by pixel, with what a depth buffer draws from the model's table. That's done from all four views, on generated levels of up to 7 voxels each way that choose colors, and on one larger level.
- **The mesh's file has its header and every quad,** in order and rightly numbered, and `--merge` chooses the rectangles that NOTES.md describes. The file is compared with a plain model's, on generated levels of up to 8 voxels each way. It's also read back as a renderer would, at four points of every face, merged and not.
- **A box's files** are compared with the same models on generated boxes, and the picture's model then leaves out the faces that look away. A box around the whole level changes no byte of them, and a huge box costs no more.
- **Each diagonal differs visibly from the face under it,** whatever the level's colors.
- **Colors.** Tops are brighter than south and north walls, which are brighter than east and west ones. No two uncolored characters have the same color, though some are too close to tell apart, such as `%` and `~`.
- **Clashes and crashes.** The program recognizes that two outputs are one file, or that standard output is the level. A crash leaves each output old or new.
- **Slips.** A `.saving~` name is refused, and a run that exits with 0 leaves the level as it was and each output in its file. All the files are compared before and after generated slips, in folders of levels, old outputs and links.
