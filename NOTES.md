# Notes

## Open questions
- SPEC.md doesn't say whether a diagonal step counts. Here it doesn't, so a cave can be played with four directions or with eight.
- SPEC.md doesn't say what to do with a chamber that locked rock seals off, if it's no pocket and none of its floor is locked. It could be filled, but that might silently lose much of a cave, so it's refused. A closed ring of rock around 6 by 6 unlocked cells is refused for about one seed in seven.
- SPEC.md doesn't say whether the largest chamber can be a pocket. Here it can, so a small map may lose all its floor and be refused. With the defaults, that's 8% of seeds at 16 by 12, and every seed at 5 by 5. The largest chamber could be kept instead.
- SPEC.md doesn't say whether each of a room's doors has to lead somewhere. Here digging stops once all floor connects, so a second door often faces rock. Each door could get a passage, but that would change saved seeds' caves.
- SPEC.md gives no size. The package is meant for anything from one screen to some thousands of cells on a side.

## What must always hold
1. I can walk from the entrance to every floor cell, or else I get no cave and am told why.
2. A cell that I locked is exactly as I drew it.
3. The outer wall is solid, so nobody walks off the map.
4. The same seed and settings give the same cave, cell for cell, as the plain version does, on any processor and any number of cores.
5. The entrance and the exit are two different floor cells, and no cell is a longer walk from the entrance than the exit.
6. I'm not refused a cave whose chambers could have been joined.
7. A seed that I saved gives the same cave in later versions of the package.

## Other rules
- The rules count locked cells and the outer wall as neighbors, like any others.
- `rock_percent` is rounded to the nearest 128th.
- A side is from 3 to 2^28 - 1 cells, so that the number of cells fits a Size. Memory runs out long before both sides reach that. The searches number their blocks and pieces with 32 bits, so a map that needed over 250 GB could panic even on a machine that had it.
- A cell's noise depends only on the seed and its position, so resizing a map keeps the noise that was there.
- A room may lock rock in the outer wall, and its unlocked cells may hang over any edge of the map, so its left and top may be negative.
- If several locks are bad, the first one in the order of the rooms is reported.
- Pockets are filled once, before any digging. A pocket that locked rock seals off is filled like any other.
- A passage is the quickest route to other floor, where a random half of the rock takes five times as long to dig. Widening goes around locked rock, so a passage can be narrower there.
- The seed picks a corner, and the entrance is the floor cell nearest to it. If several cells tie for the exit, it's the first in reading order.
- The entrance or the exit may be on a room's floor.
- There's no least distance to the exit. A game that needs one can test `exit_distance`, and try another seed.
