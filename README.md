# caves
This Stet package grows natural-looking game caves from a seed, around any rooms that you draw by hand. A player can walk from the entrance to all of the floor, or else you get no cave and are told why. The same seed and settings always give the same cave.

## Making a cave
Add the package with `stet add PATH/TO/caves games/caves`, and then run this:

```stet
import games/caves { Room, Rule, Settings, Stage }

const shrine = """
  #######
  #.....#
  ......#
  #######
  """

fn main() {
  settings = Settings {
    width: 56,
    height: 16,
    schedule: [Stage { rule: Rule.parse("B5678/S45678"), steps: 4 }],
    rooms: [Room.draw(26, 6, shrine)],
  }

  cave = caves.generate(7, settings)  // If there's no cave, this fails with the reason.
  Console.print(cave.drawing())
}
```
```text
########################################################
###############################....##########..#########
##########.........###########......######.......#######
#########............#########........#...........######
####<.###.............########...............#......####
###....##.............#########............####......###
###...##...............############....#########.....###
####......................#.....####...############..###
####............................####....##########...###
####......................#######.#.....#######......###
####............##.........#............#######>.....###
####...........####.....................########....####
#########.....######...###.#..####.....#################
###################################..###################
########################################################
########################################################
```

A `Cave` has `width()`, `height()`, `is_floor(x, y)`, `floor_count()`, `entrance` (`<`), `exit` (`>`) and `exit_distance`. The top left cell is (0, 0), a step goes up, down, left or right, and *reading order* goes along each row from the top. For a larger demo, run `stet build demo/main.stet -o tmp/demo && tmp/demo 7`, with any seed.

A cave is made in these stages:
1. **Your rooms are locked.** Nothing changes a *locked* cell, or the rock of the outer wall.
2. **The rest is grown from noise.** Each step of your schedule turns every cell into rock or floor by counting the rocks around it. The rule `B5678/S45678` says that floor becomes rock if 5 to 8 of its eight neighbors are rock, that rock stays if 4 to 8 are, and that every other cell becomes floor.
3. **Pockets are filled.** A *chamber* is all the floor that you can walk to from one cell. A *pocket* is a chamber that has fewer than `min_chamber_size` cells and no locked floor.
4. **Sealed floor is refused or filled.** Locked rock and the outer wall divide the other cells into *parts*, which no passage could join. If several parts have floor, the cave is refused, in case you forgot a gap in a wall. With `fill_sealed` on, the largest of them, counting rock and floor alike, is the *kept part*. The others are filled, and the cave is only refused if they have locked floor.
5. **Winding passages are dug** until the chambers connect.
6. **The ends are placed.** Unless you give the entrance, it goes near a corner that the seed picks. The exit is the longest walk from it.

## Settings
| Field | Default | Meaning |
|-|-|-|
| `width`, `height` | | The size in cells, with the outer wall. Each is at least 3. |
| `rock_percent` | 48 | The share of rock in the noise, from 0 to 100. Around 45 gives open halls, and 55 gives small chambers and tunnels. |
| `schedule` | 5 steps of `Rule.smooth()` | The rules to run, in order, each with a number of steps. `Rule.pillars()`, `caverns()` and `erode()` are built in too. |
| `rooms` | none | The locked cells. In `Room.draw(left, top, drawing)`, `#` is rock, a dot is floor, `+` is a [door](#doors), and `?` or a space is left to the cave. An editor can build a `Room` from a list of `Lock`s. |
| `min_chamber_size` | 12 | The size below which a chamber can be a pocket. |
| `passage_radius` | 1 | How many cells are dug on each side of a passage's middle line. |
| `fill_sealed` | `false` | Whether to fill sealed floor. It never changes a cave that you'd get without it. |
| `entrance` | none | The cell where the entrance goes, for [stacked levels](#stacked-levels). |

- **A number that's out of range panics** where you pass it, as does a negative size, radius or count of steps. So check one that a player typed, as with `caves.Side.of(n)`.
- **A small map needs a smaller `min_chamber_size`,** since even the largest chamber can be a pocket. With the defaults, 8% of seeds are refused at 16 by 12, and every seed at 5 by 5.
- **A dot in a room's wall may face rock,** since digging stops once all floor connects. For a way in that always leads somewhere, draw a door.

## Doors
A door is locked floor that your game can shut. The cells beside it are its *doorsteps*, unless they're locked rock, the outer wall or other doors. Doorsteps are locked floor too, and a door needs them on two opposite sides.

Locked rock, the outer wall and doors divide the other cells into *areas*. Chambers are found and joined with every door shut, so shutting the doors never splits an area's floor. `area_at(x, y)` gives a floor cell's area, or `none` for a door, rock or a cell beyond the map. `area_count()` is how many areas have floor, and `doors` lists the doors in reading order. The entrance is always in area 0, so that's the place for a key:

```stet
import games/caves { Point, Room, Settings }
import random

const vault = """
  #########
  #.......#
  +.......+
  #########
  """

fn main() {
  seed: u64 = 7
  cave = caves.generate(seed, Settings { width: 56, height: 14, rooms: [Room.draw(24, 5, vault)] })

  // A player can get to all of area 0 without opening a door.
  var places = List<Point>()
  for y in 0..cave.height() {
    for x in 0..cave.width() {
      if cave.area_at(x, y) == 0 { places.push(Point { x, y }) }
    }
  }

  var rng = random.new(seed)
  key = places[rng.below(places.size)]
  Console.print("{cave.drawing()}\nThe key is at {key}.")
}
```
```text
########################################################
###############################....###########.#########
##########.........############.....######......>#######
#########............##########.......#..........#######
####<.###.............##########.............#...#######
###...###.............###########..........#############
###....................##.......#......#################
####....................+.......+......#################
####....................#########.......################
####....................................################
####............##......................################
#####..........#####.............#.....#################
########################################################
########################################################
The key is at (15, 9).
```

- **Area 0 is the largest area that has floor,** counting rock and floor alike, unless you give an entrance. That could be the inside of a very large room. In solid rock, the entrance may be its only floor.
- **The exit may be behind a door, or on one,** since walks go through doors. The drawing then shows that door as `>`.
- **A player who moves diagonally can slip into a room** at a corner that you left to the cave. Draw `#` in the corners, as above, or forbid a diagonal step between two cells that are each rock or a shut door. Area numbers only hold in eight directions if you forbid that step.

## Stacked levels
To make the stairs line up, give each level the exit of the one before as its `entrance`:

```stet
import games/caves { Settings }

fn main() {
  var settings = Settings { width: 48, height: 10, rock_percent: 42 }
  for seed in u64(1)..=3 {
    cave = caves.generate(seed, settings)
    Console.print("Level {seed}, from {cave.entrance} to {cave.exit}\n{cave.drawing()}")
    settings.entrance = cave.exit  // The next level starts right under this one's stairs.
  }
}
```
```text
Level 1, from (42, 3) to (3, 1)
################################################
###>..##########################################
##.....##..############.......####..############
##.............#######................###.<#####
##..............######......................####
##.....###...............#.................#####
##....#######............######...........######
###..#########..........########.........#######
#################################..#############
################################################
Level 2, from (3, 1) to (44, 6)
################################################
###<...#########################################
###......######......##...##....#######...######
###.......####...................#####.....#####
###........##.....................###.......####
###..........................................###
###..........................##.............>###
####.......................#######..........####
########...##########...########################
################################################
Level 3, from (44, 6) to (7, 2)
################################################
###########.....################....############
#######>........#####.......#................###
######..........####..........................##
######.........####...........................##
#####..........###.....#####..................##
####...........##.....#######...........##..<###
####................##########.........#########
############..##..#############.......##########
################################################
```

- **Save the entrance along with the seed.** It's locked floor, as if you had drawn a dot there, so it can change other cells. In JSON, save its `x` and `y`, since a `Point` isn't `Json`.
- **An exit can be refused as the next entrance,** if the next level is smaller or has locked rock or a door there. That can happen even with the same rooms, since an exit may be on a door. The next level's seed makes no difference, so move the room, or try another seed for the level above.
- **An entrance doesn't make a cave by itself.** It's *lone* if its chamber would be a pocket but for the entrance's own lock. That chamber is joined to the other floor, but it's refused if there is none, and it doesn't count in choosing the kept part.

## When there's no cave
`generate` fails with a `Problem`, which prints as a sentence.

| `Problem` | Why |
|-|-|
| `:lock_outside_map(at)` | A room doesn't fit. |
| `:floor_on_outer_wall(at)` | A room has a dot or a door in the outer wall. |
| `:locks_disagree(at)` | Two rooms overlap, one with rock and one with a dot or a door. |
| `:door_blocked(at)` | A door doesn't have doorsteps on two opposite sides. |
| `:bad_entrance(at)` | The `entrance` is beyond the map, in the outer wall, on locked rock or on a door. |
| `:cut_off(a, b)` | Locked rock separates two floor cells, as when a room has no way in, or a chamber grows inside a hollow block. With `fill_sealed` on, `a` is locked floor outside the kept part, and may be the entrance. A door cuts nothing off. |
| `:too_little_floor` | Fewer than two floor cells were left, or only a lone entrance's chamber. Try less rock, a smaller `min_chamber_size`, or another seed. |

## Speed
Cells are bits, which the rules and the searches move in vectors. A map of over about half a million cells also uses several cores, unless you set `STET_CORES=1`. These times are for all of `generate`, on four cores of an AMD EPYC server with AVX-512. The *plain version* is a simple model of the package, which works a cell at a time.

| Map | This package | Plain version |
|-|-:|-:|
| 128 × 128 | 0.07 ms | 1.4 ms |
| 1024 × 1024 | 1.7 ms | 100 ms |
| 4096 × 4096 | 24 ms | 2 s |
| 4096 × 4096, with 55% rock and so many passages | 55 ms | 34 s |

Making a cave usually takes 1.5 to 2.5 bytes a cell. The finished cave takes a bit a cell, or 3.5 with doors, and is quickest to read a row at a time. More steps, an entrance or `fill_sealed` make little difference to the time, and a few hundred small rooms with doors about double it.

Unusual designs cost much more. Noise that no rule has smoothed, or a rule that leaves specks of floor, can take 30 bytes a cell or more. So can a map that's only a few cells high or wide. At 4096 × 4096, thousands of walled lanes or millions of parts or areas can take 20 s or 3 GB.

To time your own machine, run `stet build test/large_maps.stet -o tmp/bench && tmp/bench 1024`, or build bench/levels.stet for a whole game's levels.

## What's proved, and what's tested
The proofs hold for every seed and all settings. But it's only tested that you get a cave at all, since they would allow `:too_little_floor` every time.

**These are proved:**
- Each locked cell is as you drew it, every doorstep is floor, the outer wall is all rock, and the size is the one that you asked for.
- The entrance and the exit are two different floor cells, and an entrance that you gave is that very cell. The shortest walk between them takes `exit_distance` steps, and no cell is farther from the entrance.
- `doors` has just the doors that you drew, each once and in reading order, and none is blocked. A cell has an area number exactly when it's floor and not a door. The numbers are below `area_count()`, and the entrance's is 0.
- If you're refused for a lock, a door or the entrance, that's true of the cell that's named. With `fill_sealed` on, the first cell of a `:cut_off` is locked floor.
- `Room.draw` locks each `#`, dot and `+` at its place and nothing else. It only refuses a drawing for an unknown symbol, at the line and column that it names.
- Before pockets are filled, every cell is what your locks and your schedule make of the seed's noise.
- `Room.draw`, `Rule.parse`, `is_floor`, `area_at`, the noise, the schedule and the exit's walk never panic, unless memory runs out. The schedule, finding the chambers, each search for a route, the widening of passages and the exit's walk never hang.

**These are checked on every call.** The digging isn't proved, so `generate` checks its own work, and those checks are proved right. A bug would panic, and not give you a cave or a refusal that broke one of these rules.
- You can walk from the entrance to every floor cell.
- With every door shut, you can walk between two numbered cells exactly when they have the same area number.
- The two cells of a `:cut_off` aren't locked rock, and no passage could join them.

**The rest is only tested,** mostly by comparing every cell, area number, end and refusal with the plain version's, on generated designs and on maps of millions of cells. That covers the noise's hash, what's filled and dug, which floor is in each area, every tie, and which refusal you get. Other tests cover what this page says of `fill_sealed`, lone entrances and diagonal steps, and `floor_count`, `drawing` and `Rule.parse`. They also check that a cave with no floor locked by a room has at least `min_chamber_size` cells, that the largest maps work, and that a new game can be released. Saved seeds are tried with each kind of vector and on 1 to 8 cores, but on only one family of processors.

It isn't proved that `generate` as a whole never panics or hangs. Many indexes and 32-bit numbers are checked as it runs, and so are the limits on a few loops. Sharing work among cores and joining dug cells to their chambers aren't proved to end.

## For the next programmer
Start at `generate` and `join_chambers` in caves.stet, which run the stages in order. NOTES.md has the rules that must always hold, and the finer points, such as ties.

| Job | Modules |
|-|-|
| What a game passes and is told | settings, rooms, rules, points, problem |
| Storing cells | boards, blocks, and terrain for a cave that's being made |
| 1. Locking | locks |
| 2. Growing | noise, automaton |
| 3. Filling pockets | pockets and census, on chambers, strips and pieces |
| 4. Sealed floor | sealed, regions, and barriers to confirm a `:cut_off` |
| 5. Digging | areas picks the main chambers, digging runs the rounds, and passages widens the routes. Those come from routes, finder, survey, search and window. |
| Numbering the areas | areas, floor_plan, numbering, labels, and floods, which barriers uses too |
| 6. Placing the ends | ends, walk |
| The terms of the claims | drawn, growth and paths. Most long proofs are in proofs/. |

`stet test` runs the .tests files beside the modules and in tests/, which also has the plain version and what the scripts share. test/ has the scripts, which build large maps or a whole game, and `stet test --scripts` runs those too. slow/ has two that are run by hand, since they need 16 GB or several minutes. Never merge tests/plain.stet, the model in tests/searches/ or a spec function with the code that it checks, or one slip could change both. If `stet prove` needs its longer search for a proof, split that proof, since a game has to find it again.
