# Reviews

## 2027-01-08, at faa8c05
One bug, where a given entrance meets `fill_sealed`.

### A sealed-off entrance can get the whole cave filled, and not `:cut_off`
**Input.** Both designs have `fill_sealed: true`, and a wall of locked rock with no gap. The entrance is on the side that has a few more cells, where the seed leaves no other chamber. Other settings are the defaults.

| | Seed | Map | Wall | `entrance` |
|-|-|-|-|-|
| A | 445 | 80 by 40, `rock_percent` 65 | (39, 1) to (39, 38) | (60, 20) |
| B | 10 | 16 by 12 | (7, 1) to (7, 10) | (12, 5) |

**Right answer.** A `:cut_off` that names the entrance, since the wall separates its chamber from all the other floor. README.md says "If locked rock seals it off from the rest of the cave, you get `:cut_off`, with `fill_sealed` on or off", and so does the ticket for `entrance`.

**What it did.**

| | No entrance given | Entrance, `fill_sealed` off | Entrance, `fill_sealed` on |
|-|-|-|-|
| A | A cave of 144 cells | `:cut_off` at (59, 20) and (36, 14) | **A cave of 3 cells, with no warning** |
| B | A cave of 18 cells | `:cut_off` at (12, 5) and (4, 3) | **`:too_little_floor`** |

B's message blames the rules and the filling of pockets, which had left enough floor. Giving the entrance turns a cave into that refusal on 58 of seeds 0 to 499 with A's design, and on 16 of 0 to 199 with B's. With A's design at the default 48% rock, it did so on none of 500.

The written rules disagree here. NOTES.md's rule for the kept part gives what the program did, and so does a dot in place of B's entrance. The ticket's case 6 also expects a cave when the entrance is in the larger part, but there that part has floor of its own. If the owner wants today's answers, it's the sentence in README.md that's wrong.

### For the owner to decide
These follow the written rules, but could hurt a game. Other settings are the defaults.
1. **Should the exit keep off doors?** Stacked levels with the same rooms can work when you try them, and fail on a player's seed. At 80 by 40, with a room at (6, 3) whose lines are `###`, `.+.` and `###`, seed 1007 puts the exit on the door (7, 4). The next level gets `:bad_entrance`, whatever its seed. That's 11 of seeds 0 to 4,999.
2. **Is refusing an entrance on locked rock what you want?** This is NOTES.md's open question. At 80 by 40, put a level with README.md's vault at (3, 3) under a level with no rooms. It's refused for 14 of the upper level's seeds 0 to 499, such as seed 9, whose exit is (4, 3).
3. **Should a cave that's only the entrance's pocket be refused?** You said that you'd rather be refused than get a cave under `min_chamber_size`. At 16 by 12, seed 202 gets `:too_little_floor`, but with the entrance (8, 6) it gives a cave of two cells.
4. **Should area 0 always have room for a key?** At 80 by 40 with 65% rock, and a room at (35, 17) whose lines are `#####`, `+...#` and `#####`, seed 104 has no floor in area 0 but the entrance. So the key is under the player's feet. That's 5 of seeds 0 to 499, and 234 at 70% rock.

### What else was tried, with no fault found
- 64,500 small designs against a separate model in Python, comparing every cell, area number, end and refusal. They had overlapping rooms, doors, any rules, and entrances on and around locks, walls and the limits of an Int. The model follows NOTES.md, and takes the hash and the digging's order from tests/plain.stet.
- 6,240 larger designs of that kind against the plain version, up to 900 by 900 and 20 by 33,000.
- About 100 timed maps, up to 16,384 by 16,384 and 4,000,000 by 3. They had ten Life-like rules, 0 to 100% rock, 255 nested vaults, 16,129 small ones, a locked maze, and an entrance near, far or absent. Each took under 3 s, except for two kinds that README.md calls slow: 2,000 locked lanes took 34 s, and a checkerboard of doors at 2048 by 2048 took 4 s and 1.2 GB.
- README.md's three examples, in a new project after `stet add`. Each prints what's shown.
- Odd rules and drawings: empty, lower case, repeated digits, CR LF, tabs, non-ASCII text and the farthest coordinates.
- 24 large caves made in parallel, which are the same as when they're made in turn.
