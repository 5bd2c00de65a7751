# Notes

## What must always hold
1. I can walk from the entrance to every floor cell, or else I get no cave and am told why.
2. A cell that I locked is exactly as I drew it.
3. The outer wall is solid, so nobody walks off the map.
4. The same seed and settings give the same cave, cell for cell, as the plain version does, on any processor and any number of cores.
5. The entrance and the exit are two different floor cells, and no cell is a longer walk from the entrance than the exit.
6. I'm not refused a cave whose chambers could have been joined.
7. A seed that I saved gives the same cave in later versions of the package. The one exception is a cave that a lone entrance now turns into a refusal, as set out below.
8. With `fill_sealed` on, I'm only told `:cut_off` when floor that I locked is sealed off from the kept part. An entrance that I gave counts as such floor.
9. A seed and settings that give a cave with `fill_sealed` off give the very same cave with it on.
10. With every door shut, I can walk between two floor cells that aren't doors exactly when they have the same area number. So a key in area 0 can always be fetched.
11. Every doorstep is floor, and with every door shut it still leads to all the floor of its area.
12. If I give an entrance and get a cave, its entrance is that very cell.
13. With every door shut, I can walk from the entrance to all of area 0.
14. A new game that adds the package and makes a cave can be released.
15. If no room locks any floor, a cave that I get has at least `min_chamber_size` floor cells.

## Other rules
- A diagonal step doesn't count, so all floor can be reached with four directions or with eight. But area numbers and shut doors hold with eight only if the game forbids a diagonal step between two cells that are each rock or a shut door.
- The package is for maps from one screen to some thousands of cells on a side. Thousands of locked lanes may be slow.
- The rules count locked cells and the outer wall as neighbors, like any others.
- `rock_percent` is rounded to the nearest 128th.
- A side is from 3 to 2^28 - 1 cells, so that the number of cells fits a Size. Memory runs out long before both sides reach that. The searches number their blocks and pieces with 32 bits, so a map that needed over 250 GB could panic even on a machine that had it.
- A cell's noise depends only on the seed and its position, so resizing a map keeps the noise that was there.
- A room may lock rock in the outer wall, and its unlocked cells may hang over any edge of the map, so its left and top may be negative.
- If several locks are bad, the first one in the order of the rooms is reported. A blocked door is only reported if no other lock is bad, and then it's the first in reading order.
- Pockets are filled once, before any digging. A pocket that locked rock seals off is filled like any other.
- The largest chamber can be a pocket, so a small map may lose all its floor and be refused.
- With `fill_sealed` off, which is the default, a cave is refused if locked rock separates two of the chambers that are left. In a design with doors, that `:cut_off` names the first floor cell outside the part with the largest chamber, and then that chamber's first cell. Both are taken with the doors shut, after pockets are filled and before any digging, and the first chamber wins a tie.
- Locked rock and the outer wall divide the other cells into parts. Two cells are in the same part if a passage could join them with the doors open.
- With `fill_sealed` on, one part is kept, after pockets are filled and before any digging. Of the parts that still have floor, not counting a lone entrance's chamber, it's the one with the most cells, rock and floor alike. In a tie, it's the one whose first cell comes first in reading order.
- If another part has locked floor, that's a `:cut_off`, which names the first such locked cell in reading order, and then the kept part's first floor cell.
- Otherwise the other parts' floor is filled as if it were pockets. So the main chamber is the largest one that's left, and a kept part with just one floor cell gets `:too_little_floor`.
- A dot in a room's wall is locked floor like any other. It can be reached, and it may face rock.
- A passage is the quickest route to other floor, where a random half of the rock takes five times as long to dig. Widening goes around locked rock, so a passage can be narrower there.
- If no `entrance` is given, the seed picks a corner, and the entrance is the floor cell of area 0 that's nearest to it. If several cells tie for the exit, it's the first in reading order.
- The entrance or the exit may be on a room's floor. The exit may be on a door or behind one, since it has to be the farthest cell, and walks go through doors.
- There's no least distance to the exit. A game that needs one can test `exit_distance`, and try another seed.

## Doors
- A door is locked floor, and is refused wherever a dot would be. A door and a dot on one cell make a door.
- Each cell beside a door is a doorstep, unless it's the outer wall, another door, or rock that any room locks, earlier or later. A doorstep is locked floor, just as a dot is.
- A door is blocked unless it has doorsteps on two opposite sides.
- Locked rock, the outer wall and doors divide the other cells into areas.
- Chambers are found and joined with every door shut. Each area's largest chamber is its main one, and no passage or widening goes through a door.
- Area 0 is the area of the `entrance`, if one is given. Otherwise it's the largest area that has floor, counting rock and floor alike. In a tie, it's the one whose first cell comes first in reading order. Its only floor may be the entrance.
- The other areas that have floor are numbered from 1, in the reading order of their first floor cells in the finished cave. Rock, doors and cells beyond the map have no number.

## A given entrance
- It's locked floor, just as a dot is: for the rules, pockets and passages, and for the cells that a `:cut_off` names. With `fill_sealed` on, its part isn't kept just for having it.
- It's *lone* if, when pockets are filled, its chamber has fewer than `min_chamber_size` cells, and no floor that a room locks. Dots, doors and doorsteps are such floor, even on the entrance's own cell.
- If a lone entrance's chamber is the only floor left after pockets are filled, that's `:too_little_floor`, with `fill_sealed` on or off.
- In choosing the kept part, a lone entrance's chamber doesn't count as floor. If another part is then kept, that's a `:cut_off`. If the entrance's part is kept for its other floor, the chamber is joined like any other, and may have the part's first floor cell.
- It may be on a dot or a doorstep. It gets `:bad_entrance` if it's beyond the map, in the outer wall, on locked rock or on a door.
- A bad lock or a blocked door is reported before `:bad_entrance`, and `:cut_off` or `:too_little_floor` after it.
- A game that saves it as JSON saves its x and y.
- A cave takes about as long with it as without, whichever area it's in.
