# aobake

Bakes soft corner shadow (ambient occlusion) into a voxel level. It writes a table of the values for a game engine to load, and an isometric SVG that's lit by them.

    stet build
    tmp/main examples/courtyard.txt --picture tmp/courtyard.svg --table tmp/courtyard.csv
    tmp/main examples/courtyard.txt --picture tmp/seams.svg --diagonals --view sw

Give `--picture`, `--table` or both, with `-` to print one. `--diagonals` draws each face's split: pink where the other split would change the shadow, and faint white where it wouldn't. `--view` is the corner that the camera is above: `se` (the default), `sw`, `nw` or `ne`.

It exits with 1 for a mistake in the level, 2 for a wrong option or a level that can't be read, and 3 for an output that can't be written.

## The level
    // A floor, and two brick walls that meet.
    b = #e0906c

    ###
    ###
    ###

    bbb
    b..
    b..

Layers go from the bottom up (y), with blank lines between them. In a layer, rows go south (z), and a row runs east (x). `.` is air, and any other printable ASCII character but a space or `/` is a solid voxel. A line such as `b = #e0906c` gives a character its base color, and one that starts with `//` is a comment.

## The table
It's CSV, with a row for each face that has air in front of it. This is the floor in the corner of the level above:

    x,y,z,side,material,ao0,ao1,ao2,ao3,split
    1,0,1,top,#,2,0,2,3,1

`ao0` to `ao3` go from 0 (open) to 3 (fully occluded). Each counts the solid voxels among a corner's two side neighbors and its diagonal one, and is 3 whenever both sides are solid. If `split` is 0, the triangles are corners 0 1 2 and 2 3 0. If it's 1, they're 1 2 3 and 3 0 1.

The corners go counterclockwise as seen from outside. Add these offsets to the row's x, y and z:

| side | faces | corner 0 | corner 1 | corner 2 | corner 3 |
|-|-|-|-|-|-|
| east | +x | 1,0,1 | 1,0,0 | 1,1,0 | 1,1,1 |
| west | -x | 0,0,0 | 0,0,1 | 0,1,1 | 0,1,0 |
| top | +y | 0,1,1 | 1,1,1 | 1,1,0 | 0,1,0 |
| bottom | -y | 0,0,0 | 1,0,0 | 1,0,1 | 0,0,1 |
| south | +z | 0,0,1 | 1,0,1 | 1,1,1 | 0,1,1 |
| north | -z | 1,0,0 | 0,0,0 | 0,1,0 | 1,1,0 |

## What's proved, and what's tested
Proved, for every level once it has been read:
- The bake gives each face between a solid voxel and air exactly once, with its voxel's material, and no other face.
- Each corner's value follows from its three neighbors as above. Making one of them solid never lightens it.
- Two faces of one flat floor or wall have the same value at a vertex that they share.
- A quad is split along the diagonal with the smaller total, and from corner 0 in a tie. So the split never runs through a quad's only dark corner.

Only tested:
- Reading the level, writing the CSV, and the directions and corner offsets above, which the proofs take as given.
- The picture. What's in front is compared with rays cast through generated levels, and the SVG is read back to compare its colors and diagonals with the baked faces.
- That no output overwrites the level or the other output, and that a crash leaves the old table or the new one.

There's no limit on size but memory. Hills of 256 × 64 × 256 voxels take 0.1 s and 30 MB. A checkerboard of 256 each way, with 50 million faces, takes 8 s and 1.7 GB.
