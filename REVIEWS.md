# Reviews

## 2027-01-07, of cbc35bc
**No bug found.** There are some gaps for the owner to decide, below.

### What I tried
- **Answers.** 2,500 generated levels, against a separate model of README.md and NOTES.md. They had ragged rows, any character, colors anywhere and CR LF, and most had a box. The table, both meshes and the picture's frame all matched, as did the face and shadow at 15,000 spots of the pictures, from all four views. I also looked at five pictures in Chromium.
- **Boxes.** Single voxels, huge and empty boxes, and 14 wrong values. The tables of the 256 chunks of the 256 × 64 × 256 hills add up to exactly the whole table.
- **Text.** A byte order mark, UTF-16, stray CRs, odd spaces, near misses of a color or a comment, an empty file, and the program's own outputs as levels.
- **Files.** Other names for the level and the outputs, through links, descriptors and redirections. Also pipes, a full disk, a kill during a save, six runs saving one file, and a level replaced during a run. The level was never replaced or removed but for 1 and 8 below, and a saved file was always old or new.
- **Size.** A floor of 2,000 × 2,000, lines of a million voxels or more along each axis, noise in 91 materials, and the hills. None took over 3 s. README.md's checkerboard took 9 s for the table, but 62 and 64 s with `--mesh --merge`, where README.md says 27 s. That may be the machine.

### For the owner to decide
Most of these look deliberate, but each could hurt a user. The worst is first.

1. **Swapping the level and the table destroys the level.** After `aobake level.txt --table level.csv`, the slip `aobake level.csv --table level.txt` exits with 0 and replaces the real level with a table. A table's text is a valid level, while a mesh or a picture is refused. Should a level that starts with the table's header be refused?
2. **A mistyped color or comment becomes voxels, with no warning.** `b=red`, `b=#c96`, `b=c9694a`, `b=#c9694aff`, `#comment` and `---` are each baked as a row, and push the rest of their layer one step south. README.md warns of the colors only. Should such lines get a warning?
3. **Blank lines can move voxels, with no warning.** Air that's left unwritten is fine at a row's end, but an empty row or layer is lost. In `###⏎###⏎###⏎⏎⏎.#⏎`, where the second layer's first row is empty, the voxel lands at z = 0 and not 1. A script that trims trailing dots would write that. Likewise, a comment with no blank line doesn't end a layer. Only NOTES.md says these. Should README.md?
4. **A chunk's picture can be empty, or have holes.** With `###⏎###⏎###⏎⏎###⏎###⏎###⏎`, `--box 0,0,0,1,0,1` gives 8 rows and a picture of nothing, since all 8 look away. README.md's own chunk has gaps in its walls, and a face that floats. The ticket wants to look at a chunk, so should the picture alone close the cut?
5. **Redoing only the edited chunk can leave its neighbor stale.** Adding a voxel at 1,1,0 above `##` changes the top of 0,0,0 from 0,0,0,0 to 0,1,1,0, in the box `0,0,0,0,9,0` that doesn't hold the edit. README.md warns of it, and it's what keeps the shadow from jumping. Is that what the engine expects?
6. **A repeated option drops the earlier one, with no warning.** Two `--box` bake only the second, and `--box junk --box 1,0,0,1,0,0` exits with 0, though the ticket calls `junk` a wrong option. `-t a.csv -t b.csv` writes only b.csv. Should a repeat be refused?
7. **A failed run can leave outputs that disagree.** `--table t.csv --mesh nodir/m.ply` saves the new table, and then exits with 3.
8. **A level with the name of an output's temporary file is deleted.** `aobake .o.ply.854bec7e12448727.saving~ --mesh o.ply` exits with 0, and the level is gone. So is a table that's saved under that name. I don't count it against rule 7, since it takes that exact name, which no real level would have.
9. **A merged mesh has corners on other quads' edges,** 152 of them in the courtyard, where a renderer may show pinholes. README.md warns of it. I didn't try a game engine.
10. **Some default colors can't be told apart.** The tops of `%` and `~` are 211,119,195 and 211,120,194, and those of `A` and `c` are 202,204,118 and 199,207,118.

## 2027-01-07, again, of b9ec936
**No bug found.** I looked where the review above didn't. Its ten gaps are still open, and I add six.

### What I tried
- **Meshes in a renderer.** I drew the courtyard and hills of 64 × 24 × 64 with WebGL in Chromium, from 24 cameras each, with back faces culled. Unmerged chunks, loaded together, look just like the whole mesh, with no crack. Merged ones have pinholes (14 below).
- **Pictures in Chromium.** Hills of 64 to 512 columns each way, the ticket's chunk, ten colors from black to white, and the courtyard moved up to a million voxels east, which still draws well.
- **Options and paths.** About 80 command lines: joined and missing values, `..` through links and missing folders, trailing slashes, names of 255 bytes or not in UTF-8, and the outputs' modes. None replaced the level that it named, or let two outputs meet.
- **Streams.** Pipes that stall for over two minutes, sockets, a terminal, closed and nonblocking streams, a limit on file size, and three signals during a save. Each output was whole, or the run failed and the old file stayed. A socket as the level, or a `/dev/fd/3` that already has text, is refused with a message.
- **Text.** The courtyard cut short at each of its 1,244 bytes, two levels joined, the same level twice, and control characters.
- **Time.** Merging grew in step with the faces, on checkerboards and on triangular floors and walls. README.md's merged checkerboard took 33 s when printed to `/dev/null`, near its 27 s. So the 62 s above may have been the disk.

### For the owner to decide
The worst is first.

11. **Forgetting an output's name can destroy another level.** With a.txt and b.txt both levels, `aobake --mesh *.txt` exits with 0 and replaces a.txt with the mesh of b.txt. Rule 7 guards only the level that's read, and refusing a table as a level, as 1 asks, wouldn't stop this. Should a save refuse to replace a file that isn't empty and doesn't start as that kind of output does?
12. **A level that's empty or cut short replaces good outputs, with no warning.** `false | aobake /dev/stdin --mesh level.ply` exits with 0 and leaves a mesh with no quads. Of the courtyard's 1,244 cuts, 1,196 are accepted, since the format has no end mark. NOTES.md allows a level of air. Should one with no row at all be refused?
13. **`--diagonals` fades away on a large level.** The lines shrink with the picture, which fits its window. At 1,400 × 1,000 they're faint on hills of 64 × 64 columns, and can't be seen on README.md's 256 × 256. They're clear on a chunk. Should README.md say to use `--box` for them?
14. **The pinholes of 9 are real.** The merged courtyard showed the background through about 19 pixels of each 1,280 × 720 frame, and the merged hills through about 54. Every frame had some, whole or in chunks, and no unmerged one had any. That was a software renderer with no antialiasing, and a GPU may show fewer. README.md warns of them, but both of its mesh examples use `--merge`. Should they?
15. **A large picture is slow to open.** README.md's hills took Chromium 12 s to show, and hills of 512 × 64 × 512 took 58 s, though the tool wrote them in 0.4 s. Is a PPM wanted for such levels?
16. **Some faces show little in the picture.** Where a nearer voxel hides half of a face, its edge can cover nearly all of that face's pink diagonal, as on the top and the south side of the courtyard's 3,4,0 from `se`. A black material shows no shadow or shape, and a top of `#1d2330` is the background's own color.
