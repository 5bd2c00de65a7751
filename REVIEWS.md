# Reviews

## 2027-01-08, at faa8c05
One bug, where a given entrance meets `fill_sealed`.

### A sealed-off entrance can get the whole cave filled, and not `:cut_off`
**Input.** Both designs have `fill_sealed: true`, and a wall of locked rock with no gap. The entrance is on the side that has a few more cells, where the seed leaves no other chamber. Other settings are the defaults.

| | Seed | Map | Wall | `entrance` |
|-|-|-|-|-|
| A | 445 | 80 by 40, `rock_percent` 65 | (39, 1) to (39, 38) | (60, 20) |
| B | 10 | 16 by 12 | (7, 1) to (7, 10) | (12, 5) |

**Right answer.** A `:cut_off` that names the entrance, since the wall separates its chamber from all the other floor. README.md says "If locked rock seals it off from the rest of the cave, you get `:cut_off`, with `fill_sealed` on or off", and so does the ticket for `entrance`.

**What it did.**

| | No entrance given | Entrance, `fill_sealed` off | Entrance, `fill_sealed` on |
|-|-|-|-|
| A | A cave of 144 cells | `:cut_off` at (59, 20) and (36, 14) | **A cave of 3 cells, with no warning** |
| B | A cave of 18 cells | `:cut_off` at (12, 5) and (4, 3) | **`:too_little_floor`** |

B's message blames the rules and the filling of pockets, which had left enough floor. Giving the entrance turns a cave into that refusal on 58 of seeds 0 to 499 with A's design, and on 16 of 0 to 199 with B's. With A's design at the default 48% rock, it did so on none of 500.

The written rules disagree here. NOTES.md's rule for the kept part gives what the program did, and so does a dot in place of B's entrance. The ticket's case 6 also expects a cave when the entrance is in the larger part, but there that part has floor of its own. If the owner wants today's answers, it's the sentence in README.md that's wrong.

### For the owner to decide
These follow the written rules, but could hurt a game. Other settings are the defaults.
1. **Should the exit keep off doors?** Stacked levels with the same rooms can work when you try them, and fail on a player's seed. At 80 by 40, with a room at (6, 3) whose lines are `###`, `.+.` and `###`, seed 1007 puts the exit on the door (7, 4). The next level gets `:bad_entrance`, whatever its seed. That's 11 of seeds 0 to 4,999.
2. **Is refusing an entrance on locked rock what you want?** This is NOTES.md's open question. At 80 by 40, put a level with README.md's vault at (3, 3) under a level with no rooms. It's refused for 14 of the upper level's seeds 0 to 499, such as seed 9, whose exit is (4, 3).
3. **Should a cave that's only the entrance's pocket be refused?** You said that you'd rather be refused than get a cave under `min_chamber_size`. At 16 by 12, seed 202 gets `:too_little_floor`, but with the entrance (8, 6) it gives a cave of two cells.
4. **Should area 0 always have room for a key?** At 80 by 40 with 65% rock, and a room at (35, 17) whose lines are `#####`, `+...#` and `#####`, seed 104 has no floor in area 0 but the entrance. So the key is under the player's feet. That's 5 of seeds 0 to 499, and 234 at 70% rock.

### What else was tried, with no fault found
- 64,500 small designs against a separate model in Python, comparing every cell, area number, end and refusal. They had overlapping rooms, doors, any rules, and entrances on and around locks, walls and the limits of an Int. The model follows NOTES.md, and takes the hash and the digging's order from tests/plain.stet.
- 6,240 larger designs of that kind against the plain version, up to 900 by 900 and 20 by 33,000.
- About 100 timed maps, up to 16,384 by 16,384 and 4,000,000 by 3. They had ten Life-like rules, 0 to 100% rock, 255 nested vaults, 16,129 small ones, a locked maze, and an entrance near, far or absent. Each took under 3 s, except for two kinds that README.md calls slow: 2,000 locked lanes took 34 s, and a checkerboard of doors at 2048 by 2048 took 4 s and 1.2 GB.
- README.md's three examples, in a new project after `stet add`. Each prints what's shown.
- Odd rules and drawings: empty, lower case, repeated digits, CR LF, tabs, non-ASCII text and the farthest coordinates.
- 24 large caves made in parallel, which are the same as when they're made in turn.

## 2027-01-08, a second review, at 2931846
One new bug, which stops a game from shipping. The code hasn't changed since the review above, so its bug and its questions are still open.

### A game that calls `generate` can't be released
**Input.** In a new project (`stet new game tool`, with the sample's src/ files and test/ removed), run `stet add PATH/TO/caves games/caves`, save this as src/main.stet, and run `stet release`. Each of README.md's three examples does the same.

```stet
import games/caves { Settings }

fn main() { Console.print(caves.generate(1, Settings { width: 80, height: 40 }).drawing()) }
```

**Right answer.** A released program. SPEC.md asks for "a package that other programs import", and a release is how a Stet program ships. With the package as it was at df3368e, before `entrance` was added, the same steps release README.md's first example, on the same machine and toolchain.

**What it did.** After about 75 s, it built nothing:

```text
deps/games.caves/locks.stet:173: not proved: no proof was found. The search reached its limit where the function ends at line 179, …
  It couldn't prove `@are_just(rooms)`.
…
The release wasn't built.
release: FAILED: the claim at deps/games.caves/locks.stet:173 isn't proved.
```

It failed every time, with `--fresh`, with `--thorough --fresh`, and with the package's proofs/found/ copied into the game. `stet prove` in the game fails too.

It's easy to miss, since these all pass: `stet prove --thorough --fresh` and `stet release` in the package, and `stet build` and `stet prove deps` in the game. So the claim is true, and the built game prints its cave.

### For the owner to decide
1. **Should a shut door stop a player who moves diagonally?** NOTES.md says that a cave can be played with eight directions, but areas only count four. At 80 by 40 with the defaults, put a vault with rounded corners at (35, 17), whose lines are `?#####?`, `#.....#`, `+.....#`, `#.....#` and `?#####?`. It always gets its own area number. But if your game lets a player step diagonally between two rocks, they can get in with the door shut on 418 of seeds 0 to 499. With seed 1, they step from (35, 17) to (36, 18). With `#` in the corners, no seed lets them in.
2. **Should a game be able to save an entrance as JSON?** README.md says to save it along with the seed, but `Save is Json` doesn't compile in a game if `Save` has a `Point` or a `Settings`. `Save is Bytes` does compile.

### What else was tried, with no fault found
- The 96 saved seeds, built as JavaScript and as Wasm. Both give the expected caves.
- 6,000 random designs against five earlier versions, back to ae97779, before the tuning. Every cave and refusal is the same. They had no doors, `entrance` or `fill_sealed`.
- 5,734 designs against the plain version, most of them large enough for several cores. They had long corridors side by side, so that huge chambers tie, with walls, doors and entrances, often on the edges of blocks.
- 5,000 random schedules at 1024 by 1024, each under 0.2 s, and the slowest twelve at 8192 by 8192, each under 8 s.
- About 35 maps of 4096 by 4096, each under 1 s. They had diagonal corridors and walls, rings, 2,046 switchbacks, a grid of 28,225 areas, or a `passage_radius` of 1,000.
- 300,000 seeds at 80 by 40 with the defaults, and 100,000 with the settings of each README.md example and of the demo. None was refused.
- A cave made at build time as a `const`, a `generate` that's stopped by a CPU or memory limit and then called again, and all 262,144 rules printed and parsed back.
