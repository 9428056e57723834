# Notes

## Open questions about the spec
- **Which faces are "visible"?** The table has every face with air in front of it, on all six sides and in sealed rooms too, since a game's camera moves. The picture has those that its own camera sees.
- **What is a corner's value when a side neighbor is air?** The spec only fixes the 3. It's the number of solid voxels among the three neighbors, so 0 is open and a higher number is darker.
- **What lies outside the level?** Air, so a level has outer walls and an underside, and its edges are unshadowed.
- **Which diagonal wins a tie?** The one from corner 0 to corner 2, in every tie and not only when all four corners are equal.

## Rules that must always hold
1. A corner's occlusion is a whole number from 0 to 3, and only its two side neighbors and its diagonal neighbor decide it.
2. A corner with both side neighbors solid is 3, whatever the diagonal holds.
3. I never get a face between two solid voxels, and I get every face between a solid voxel and air exactly once.
4. Each quad is split along the diagonal whose corners have the smaller total, and four equal corners always get the same split.
5. Shadow never jumps where two faces of one flat floor or wall meet.
6. The picture shows the nearest faces, lit by the same values and splits that the table has.
7. My level file is never overwritten.
