# Reviews

## 2027-01-07, of cbc35bc
**No bug found.** There are some gaps for the owner to decide, below.

### What I tried
- **Answers.** 2,500 generated levels, against a separate model of README.md and NOTES.md. They had ragged rows, any character, colors anywhere and CR LF, and most had a box. The table, both meshes and the picture's frame all matched, as did the face and shadow at 15,000 spots of the pictures, from all four views. I also looked at five pictures in Chromium.
- **Boxes.** Single voxels, huge and empty boxes, and 14 wrong values. The tables of the 256 chunks of the 256 × 64 × 256 hills add up to exactly the whole table.
- **Text.** A byte order mark, UTF-16, stray CRs, odd spaces, near misses of a color or a comment, an empty file, and the program's own outputs as levels.
- **Files.** Other names for the level and the outputs, through links, descriptors and redirections. Also pipes, a full disk, a kill during a save, six runs saving one file, and a level replaced during a run. The level was never replaced or removed but for 1 and 8 below, and a saved file was always old or new.
- **Size.** A floor of 2,000 × 2,000, lines of a million voxels or more along each axis, noise in 91 materials, and the hills. None took over 3 s. README.md's checkerboard took 9 s for the table, but 62 and 64 s with `--mesh --merge`, where README.md says 27 s. That may be the machine.

### For the owner to decide
Most of these look deliberate, but each could hurt a user. The worst is first.

1. **Swapping the level and the table destroys the level.** After `aobake level.txt --table level.csv`, the slip `aobake level.csv --table level.txt` exits with 0 and replaces the real level with a table. A table's text is a valid level, while a mesh or a picture is refused. Should a level that starts with the table's header be refused?
2. **A mistyped color or comment becomes voxels, with no warning.** `b=red`, `b=#c96`, `b=c9694a`, `b=#c9694aff`, `#comment` and `---` are each baked as a row, and push the rest of their layer one step south. README.md warns of the colors only. Should such lines get a warning?
3. **Blank lines can move voxels, with no warning.** Air that's left unwritten is fine at a row's end, but an empty row or layer is lost. In `###⏎###⏎###⏎⏎⏎.#⏎`, where the second layer's first row is empty, the voxel lands at z = 0 and not 1. A script that trims trailing dots would write that. Likewise, a comment with no blank line doesn't end a layer. Only NOTES.md says these. Should README.md?
4. **A chunk's picture can be empty, or have holes.** With `###⏎###⏎###⏎⏎###⏎###⏎###⏎`, `--box 0,0,0,1,0,1` gives 8 rows and a picture of nothing, since all 8 look away. README.md's own chunk has gaps in its walls, and a face that floats. The ticket wants to look at a chunk, so should the picture alone close the cut?
5. **Redoing only the edited chunk can leave its neighbor stale.** Adding a voxel at 1,1,0 above `##` changes the top of 0,0,0 from 0,0,0,0 to 0,1,1,0, in the box `0,0,0,0,9,0` that doesn't hold the edit. README.md warns of it, and it's what keeps the shadow from jumping. Is that what the engine expects?
6. **A repeated option drops the earlier one, with no warning.** Two `--box` bake only the second, and `--box junk --box 1,0,0,1,0,0` exits with 0, though the ticket calls `junk` a wrong option. `-t a.csv -t b.csv` writes only b.csv. Should a repeat be refused?
7. **A failed run can leave outputs that disagree.** `--table t.csv --mesh nodir/m.ply` saves the new table, and then exits with 3.
8. **A level with the name of an output's temporary file is deleted.** `aobake .o.ply.854bec7e12448727.saving~ --mesh o.ply` exits with 0, and the level is gone. So is a table that's saved under that name. I don't count it against rule 7, since it takes that exact name, which no real level would have.
9. **A merged mesh has corners on other quads' edges,** 152 of them in the courtyard, where a renderer may show pinholes. README.md warns of it. I didn't try a game engine.
10. **Some default colors can't be told apart.** The tops of `%` and `~` are 211,119,195 and 211,120,194, and those of `A` and `c` are 202,204,118 and 199,207,118.
