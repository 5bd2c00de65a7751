# Notes
There's no open question about the spec. README.md explains the terms.

## What must always hold
1. I can walk from the entrance to every floor cell, or else I get no cave and am told why.
2. A cell that I locked is exactly as I drew it, and every doorstep is floor.
3. The outer wall is solid, so nobody walks off the map.
4. The same seed and settings give the same cave, cell for cell, as the plain version does, on any processor and any number of cores.
5. A seed that I saved gives the same cave in later versions of the package. The one exception is a cave from before the rule for lone entrances, which that rule may refuse.
6. The entrance and the exit are two different floor cells, and no cell is a longer walk from the entrance than the exit. If I gave an entrance, it's that very cell.
7. I'm not refused a cave whose chambers could have been joined. With `fill_sealed` on, I'm only told `:cut_off` when floor that I locked, or my entrance, is sealed off from the kept part.
8. A seed and settings that give a cave with `fill_sealed` off give the very same cave with it on.
9. With every door shut, I can walk between two floor cells that aren't doors exactly when they have the same area number. So a doorstep leads to all the floor of its area, and the entrance to all of area 0, where a key can always be fetched.
10. If no room locks any floor, a cave that I get has at least `min_chamber_size` floor cells.
11. A new game that adds the package and makes a cave can be released.

## Other rules
Each "first" cell is in reading order. If chambers, parts or areas tie for the largest, the one whose first cell comes first wins.

### The map and its noise
- The package is for maps from one screen to some thousands of cells on a side.
- A side is at most 2^28 - 1 cells, so that the number of cells fits a Size. The searches number their blocks and pieces with 32 bits, so a map that needed over 250 GB could panic even on a machine that had it.
- `rock_percent` is rounded to the nearest 128th.
- A cell's noise depends only on the seed and its position, so resizing a map keeps the noise that was there.
- The rules count locked cells and the outer wall as neighbors, like any others.

### Locks
- A room may lock rock in the outer wall, and its unlocked cells may hang over any edge of the map, so its left and top may be negative.
- A door and a dot on one cell make a door. Rock that any room locks, earlier or later, isn't a doorstep.
- A given entrance may be on a dot or a doorstep. It isn't lone then, since a room locks that floor.

### Filling and digging
- Pockets are filled once, before the kept part is chosen and before any digging. A pocket that locked rock seals off is filled like any other.
- A part isn't kept just for having the entrance. If a lone entrance's part is kept for its other floor, its chamber counts as that part's floor from then on.
- Each area's largest chamber, once all filling is done, is its main one, and the others dig toward any other floor.
- A passage is the quickest route, where a random half of the rock takes five times as long to dig. Widening goes around locked rock and doors, so a passage can be narrower there.

### The ends and the area numbers
- If no `entrance` is given, it's the floor cell of area 0 that's nearest to the seed's corner. If several cells tie for the exit, it's the first. Either may be on a room's floor.
- There's no least distance to the exit. A game that needs one can test `exit_distance`, and try another seed.
- The areas that have floor, other than area 0, are numbered from 1 in the order of their first floor cells in the finished cave. With no doors, all floor is in area 0.

### Which refusal you get
- The first bad lock in the order of the rooms is reported, or else the first blocked door, or else `:bad_entrance`. `:cut_off` and `:too_little_floor` come after those.
- With `fill_sealed` on, a `:cut_off` names the first locked floor cell outside the kept part, and then the kept part's first floor cell. A kept part with just one floor cell gets `:too_little_floor`.
- With it off, a `:cut_off` in a design with doors names the first floor cell outside the part with the largest chamber, and then that chamber's first cell. Both are taken with the doors shut, after pockets are filled and before any digging. With no doors, it names the first cell of a chamber that found no route, and then the main chamber's.
