# caves
A Stet package that grows game caves from a seed. It fills a grid with noise, runs your schedule of neighbor rules around the rooms that you've locked, fills tiny pockets, digs winding passages until everything connects, and places an entrance and the exit that's the longest walk from it.

Add it with `stet add PATH/TO/caves games/caves`, and then:

```stet
import games/caves { Room, Rule, Settings, Stage }

const shrine = """
  #######
  #.....#
  ......#
  #######
  """

fn main() {
  settings = Settings {
    width: 56,
    height: 16,
    schedule: [Stage { rule: Rule.parse("B5678/S45678"), steps: 4 }],
    rooms: [Room.draw(26, 6, shrine)],
  }

  cave = caves.generate(7, settings)  // If there's no cave, this fails with the reason.
  Console.print(cave.drawing())
}
```
```text
########################################################
###############################....##########..#########
##########.........###########......######.......#######
#########............#########........#...........######
####<.###.............########...............#......####
###....##.............#########............####......###
###...##...............############....#########.....###
####......................#.....####...############..###
####............................####....##########...###
####......................#######.#.....#######......###
####............##.........#............#######>.....###
####...........####.....................########....####
#########.....######...###.#..####.....#################
###################################..###################
########################################################
########################################################
```

A `Cave` has `width()`, `height()`, `is_floor(x, y)`, `floor_count()`, `entrance` (`<`), `exit` (`>`) and `exit_distance`, and for [doors](#doors) it has `doors` (`+`), `area_at(x, y)` and `area_count()`. The top left cell is (0, 0), and a step goes up, down, left or right.

For a larger demo, run `stet build demo/main.stet -o tmp/demo && tmp/demo 7`, with any seed.

## Settings
| Field | Default | Meaning |
|-|-|-|
| `width`, `height` | | The size in cells, with the outer wall. |
| `rock_percent` | 48 | The share of rock in the noise. Around 45 gives open halls, and 55 gives small chambers and tunnels. |
| `schedule` | 5 steps of `Rule.smooth()` | Stages that run in order, each a rule and a number of steps. |
| `rooms` | none | Locked cells. In `Room.draw(left, top, drawing)`, `#` is rock, `.` is floor, `+` is a [door](#doors), and `?` or a space is left to the cave. An editor can also build a `Room` from a list of `Lock`s. |
| `min_chamber_size` | 12 | A chamber with fewer cells is filled, unless it has locked floor. |
| `passage_radius` | 1 | How many cells are dug on each side of a passage's middle line. |
| `fill_sealed` | `false` | Fills the floor that locked rock seals off, instead of refusing the cave. See [Sealed floor](#sealed-floor). |
| `entrance` | none | The cell where the entrance goes. Without it, the seed picks a corner. See [Stacked levels](#stacked-levels). |

A side has to be at least 3, `rock_percent` from 0 to 100, and the steps, the chamber size and the radius at least 0. A number outside its type's range panics where you pass it, so check one that a player typed, as with `caves.Side.of(n)`.

**A small map needs a smaller `min_chamber_size`.** Even the largest chamber is filled if it's under that size. With the defaults, 8% of seeds at 16 by 12 get `:too_little_floor`, and every seed at 5 by 5.

A dot in a room's wall is locked floor like any other. It can be reached, but it may face rock, since digging stops once all floor connects. For a way in that always leads somewhere, draw a door.

The rule `B5678/S45678` says that floor becomes rock if 5 to 8 of its eight neighbors are rock, that rock stays if 4 to 8 are, and that every other cell becomes floor. `Rule.smooth()`, `pillars()`, `caverns()` and `erode()` are built in.

## Stacked levels
To make the stairs line up, give each level the exit of the one before as its `entrance`:

```stet
import games/caves { Settings }

fn main() {
  var settings = Settings { width: 48, height: 10, rock_percent: 42 }
  for seed in u64(1)..=3 {
    cave = caves.generate(seed, settings)
    Console.print("Level {seed}, from {cave.entrance} to {cave.exit}\n{cave.drawing()}")
    settings.entrance = cave.exit  // The next level starts right under this one's stairs.
  }
}
```
```text
Level 1, from (42, 3) to (3, 1)
################################################
###>..##########################################
##.....##..############.......####..############
##.............#######................###.<#####
##..............######......................####
##.....###...............#.................#####
##....#######............######...........######
###..#########..........########.........#######
#################################..#############
################################################
Level 2, from (3, 1) to (44, 6)
################################################
###<...#########################################
###......######......##...##....#######...######
###.......####...................#####.....#####
###........##.....................###.......####
###..........................................###
###..........................##.............>###
####.......................#######..........####
########...##########...########################
################################################
Level 3, from (44, 6) to (7, 2)
################################################
###########.....################....############
#######>........#####.......#................###
######..........####..........................##
######.........####...........................##
#####..........###.....#####..................##
####...........##.....#######...........##..<###
####................##########.........#########
############..##..#############.......##########
################################################
```

- The cell is locked floor, as if you had drawn a dot there. So any rock that the seed put there is dug out, the rules count it as floor, its chamber is never filled, and passages join it to the rest. That can change other cells, so save the entrance along with the seed. In JSON, save its `x` and `y`, since a `Point` isn't `Json`.
- The entrance is *lone* if its chamber has fewer than `min_chamber_size` cells, and no dot, door or doorstep, even under the entrance itself. If that chamber is the only floor left after pockets are filled, you get `:too_little_floor`.
- Its area is area 0, even if another is larger.
- You get `:bad_entrance` if it's beyond the map, in the outer wall, on rock that a room locks, or on a door. If locked rock seals it off from the rest of the cave, you get `:cut_off`, with `fill_sealed` on or off. The exception is with it on, when the entrance's side is the [part that's kept](#sealed-floor), and the other side is filled as usual. A lone entrance's chamber is never enough for that.
- So an exit can be refused as the next entrance, if the next level is smaller or has a room there. That can happen even with the same rooms, since an exit may be on a door. A `:bad_entrance` doesn't depend on the seed, so move the room, or try another seed for the level above.

## Doors
A `+` in a drawing, or a `Lock` whose cell is `:door`, is floor that your game can shut. This makes a vault, and chooses a cell for its key:

```stet
import games/caves { Point, Room, Settings }
import random

const vault = """
  #########
  #.......#
  +.......+
  #########
  """

fn main() {
  seed: u64 = 7
  cave = caves.generate(seed, Settings { width: 56, height: 14, rooms: [Room.draw(24, 5, vault)] })

  // A player can get to all of area 0 without opening a door.
  var places = List<Point>()
  for y in 0..cave.height() {
    for x in 0..cave.width() {
      if cave.area_at(x, y) == 0 { places.push(Point { x, y }) }
    }
  }

  var rng = random.new(seed)
  key = places[rng.below(places.size)]
  Console.print("{cave.drawing()}\nThe key is at {key}.")
}
```
```text
########################################################
###############################....###########.#########
##########.........############.....######......>#######
#########............##########.......#..........#######
####<.###.............##########.............#...#######
###...###.............###########..........#############
###....................##.......#......#################
####....................+.......+......#################
####....................#########.......################
####....................................################
####............##......................################
#####..........#####.............#.....#################
########################################################
########################################################
The key is at (15, 9).
```

- Each cell above, below, left or right of a door is its *doorstep*, unless it's locked rock, the outer wall or another door. A doorstep is locked floor, as if you had drawn a dot there. A door needs them on two opposite sides.
- A door counts as floor, for the rules, `is_floor` and `floor_count`, and is refused wherever a dot would be. Where rooms overlap, a door and a dot make a door.
- Locked rock, the outer wall and doors divide the other cells into *areas*. Each area's chambers are joined with every door shut, so shutting the doors never splits an area's floor.
- The entrance is in area 0. Unless you [give an entrance](#stacked-levels), that's the largest area that has floor, counting rock and floor alike, or the first in a tie. That could be the inside of a very large room. In solid rock, the entrance may be its only floor.
- `area_at(x, y)` numbers the other areas from 1, in the reading order of their first floor cells. It returns `none` for rock, a door or a cell beyond the map. `area_count()` is how many areas have floor. With no doors, all floor is in area 0.
- Walks go through doors, so the exit may be behind one, or even on one, which the drawing then shows as `>`.
- `doors` lists each door once, in reading order.

**If your player moves in eight directions,** area numbers and shut doors hold only if your game forbids a diagonal step between two cells that are each rock or a shut door. Otherwise a player can slip into a room at a corner that you left to the cave. Drawing `#` in a room's corners, as above, also keeps such a player out.

## When there's no cave
| `Problem` | Why |
|-|-|
| `:lock_outside_map(at)` | A room doesn't fit. |
| `:floor_on_outer_wall(at)` | A room would open the outer wall. |
| `:locks_disagree(at)` | Two rooms overlap, one with rock and one with floor or a door. |
| `:door_blocked(at)` | A door doesn't have doorsteps on two opposite sides. This names the first such door in reading order, if no other lock is bad. |
| `:bad_entrance(at)` | The `entrance` is beyond the map, in the outer wall, on locked rock or on a door. The problems above are reported before this one, and those below after it. |
| `:cut_off(a, b)` | Locked rock separates two floor cells, as when a room has no way in, or the noise grows a chamber inside a hollow block. To have such chambers filled, set [`fill_sealed`](#sealed-floor). |
| `:too_little_floor` | Fewer than two floor cells were left, or only the chamber of a [lone entrance](#stacked-levels). Try less rock, a smaller `min_chamber_size`, or another seed. |

## Sealed floor
Locked rock can enclose cells that you left to the cave. By default, a seed that grows a chamber in there gets `:cut_off`, in case you forgot a gap in a wall. With `fill_sealed: true`:
- Locked rock and the outer wall divide the other cells into *parts*. Two cells are in the same part if a passage could join them. Doors don't divide parts, so nothing is sealed off just by being behind one.
- After pockets are filled, one part is kept. Of those that still have floor, not counting the chamber of a [lone entrance](#stacked-levels), it's the one with the most cells, rock and floor alike. In a tie, it's the one whose first cell comes first in reading order.
- If another part has locked floor, such as a room with no way in or the `entrance` that you gave, you still get `:cut_off(a, b)`. Here `a` is the first such locked cell in reading order, and `b` is the kept part's first floor cell.
- Otherwise the floor in the other parts is filled, as if it were pockets.

A seed that gives a cave with the setting off gives the same cave with it on.

## Speed
Cells are bits, and the rules and the searches move 512 of them at a time with AVX-512, or 256 with AVX2. A map of more than about half a million cells also uses several cores, which never changes the cave. To keep it to one, set `STET_CORES=1`.

These times are for all of `generate`, on four cores of an AMD EPYC server with AVX-512.

| Map | This package | Plain version |
|-|-:|-:|
| 128 × 128 | 0.07 ms | 1.4 ms |
| 1024 × 1024 | 1.7 ms | 100 ms |
| 4096 × 4096 | 24 ms | 2 s |
| 4096 × 4096, with 100 steps | 25 ms | 4.8 s |
| 4096 × 4096, with 55% rock and so many passages | 55 ms | 34 s |

bench/levels.stet makes a game's batch of 2,108 levels, from 256 to 4096 cells on a side, and reads all of their 370 million cells. That takes 0.7 to 1 s, and peaks at about 55 MB. It takes about a third longer without AVX-512, or with one core. Reading is quickest a row at a time, where the compiler can vectorize your calls of `is_floor`.

With the defaults it needs about 1.5 bytes a cell while it runs, and a map that needs many passages takes about 2.5. A few rooms far apart in solid rock take about 6. Noise that no rule has smoothed takes 15, or about 30 if it's mostly rock, and a rule that leaves specks of floor can take more than that. A map that's only a few cells high or wide takes more too, since cells are kept in blocks of 16 by 32. The finished cave takes a bit a cell.

Each chamber searches for its own route, so it's slow if locked walls keep many of them far from any other floor. With 2,000 walled lanes that open into solid rock, and a chamber at the end of each, 4096 × 4096 takes 18 s. With 64 lanes it takes 0.4 s.

With `fill_sealed` on, 4096 × 4096 with a hundred hollow blocks takes about 30 ms (test/sealed_maps.stet). Finding the parts costs more if there are very many: a locked checkerboard of that size has eight million, and takes 3 to 6 s.

With doors, 4096 × 4096 with 256 small vaults takes about 50 ms, and reading every cell's `area_at` takes about 80 ms (test/door_maps.stet). Floor outside the largest area is numbered a cell at a time, so if the vaults hold most of the map, it takes 0.2 s. A checkerboard of doors, with eight million areas, takes 17 s and 3 GB. A few hundred vaults add about a byte a cell while it runs. The finished cave then takes 3.5 bits a cell, and 2 KB more for each block that has two or more areas besides the largest. A design with no doors pays for none of this.

Giving an `entrance` makes little difference to the time, even if it's inside a small vault.

To time your own machine, run `stet build bench/levels.stet -o tmp/levels && tmp/levels`, or for the table, `stet build test/large_maps.stet -o tmp/bench && tmp/bench 1024`.

## What's proved, and what's tested
The proofs hold for every seed and all settings. But it's only tested that you get a cave at all, since they would allow `:too_little_floor` every time.

**Proved** of the cave:
- Each locked cell is as you drew it, the outer wall is all rock, and the size is the one that you asked for.
- The entrance and the exit are two different floor cells. The shortest walk between them takes `exit_distance` steps, and no cell is farther from the entrance. paths.stet says what a walk is.
- If you gave an `entrance`, the cave's entrance is that very cell.
- `doors` has just the doors that you drew, each once and in reading order. None is blocked, and every doorstep is floor.
- A cell has an area number exactly when it's floor and not a door. The numbers are below `area_count()`, and the entrance's is 0.

**Checked on every call.** The digging isn't proved, so `generate` checks its own work, and those checks are proved right. If a bug broke one of these rules, it would panic and not give you a wrong answer.
- You can walk from the entrance to every floor cell.
- With every door shut, you can walk between two numbered cells exactly when they have the same area number. So a key on any cell numbered 0 can be fetched from the entrance, and a doorstep leads to every cell that has its number. It's only tested that all the floor of an [area](#doors) gets one number.
- The two cells of a `:cut_off` aren't locked rock, and no passage could join them.

**Proved** of a refusal:
- If you're told that a lock is outside the map, opens the outer wall or disagrees with another, or that a door is blocked, that's true of the cell that's named.
- A `:bad_entrance` names the entrance that you gave, and that cell is beyond the map, in the outer wall, locked rock or a door.
- With `fill_sealed` on, the first cell of a `:cut_off` is floor that you locked, which may be a doorstep or the entrance that you gave.

**Proved** of the steps on the way:
- `Room.draw` locks each `#`, dot and `+` at its place and nothing else, and only refuses a drawing that has an unknown symbol, at the line and column that it names. No other cells are locked but the doorsteps, an entrance that you gave and the outer wall.
- Before pockets are filled and passages are dug, every cell is what your schedule makes of the seed's noise, in order, from its eight neighbors on the map. An entrance that you gave is floor throughout. growth.stet spells this out for one cell. It's only tested that the noise has the right hash, and that the finished cave differs from this grid just by what's filled and dug.
- `Room.draw`, `Rule.parse`, `is_floor`, `area_at`, the noise, the schedule and the exit's walk never panic, unless memory runs out.
- The schedule, the floods that find connected cells, each search for a route, the widening of passages and the exit's walk never hang. Five loops have a limit that's checked as they run, so that a bug would panic and not go round forever: the rounds of digging, the flood of a small chamber, tracing a route back, the flood that numbers an area, and the flood that confirms a `:cut_off`.

**Only tested:**
- The cave, its entrance, its exit and any refusal are the same as those of the plain version in tests/plain.stet. That covers which pockets are filled, where passages go, and which cells are picked for the entrance and for an exit that ties. It's tried on generated designs, on patterns of locks with any rules, on drawn maps and on maps of two million cells.
- With `fill_sealed` on, the same comparison covers which part is kept, what's filled, and that a `:cut_off` names the first sealed lock and the kept part's first floor. It's also only tested that turning it on changes no cave that you'd get without it.
- With doors, it covers which floor is in each area, which area has the entrance, the order of the other numbers, `area_count()`, and which cells a refusal names (test/door_maps.stet has the largest maps).
- With an `entrance`, it covers how that cell's chamber is joined, when it's lone and what that does, the order of the other areas' numbers, and which refusal comes first.
- If no room locks any floor, a cave has at least `min_chamber_size` floor cells.
- A shut door keeps out a player who moves diagonally, within the limit under [Doors](#doors). That's tried on one vault, with 500 seeds.
- A new game that adds the package can be released, which proves again the claims that it relies on (test/new_game.sh). The same for this page's examples is run by hand (slow/readme_games.sh).
- Each of the search's shortcuts finds the same route as a slow model, on 30,000 scenes that are full of ties (test/searches.sh).
- The two cells of a `:cut_off` are floor that had to be joined, `:too_little_floor` is only reported when the plain version agrees, and the default settings give a roomy cave at 80 by 40.
- 96 saved seeds and settings give the caves that they always have. That's tried with AVX-512 if the processor has it, with AVX2 and with no vectors, each on 1, 2, 3 and 8 cores (test/saved_seeds.sh). No test runs on another family of processors.
- `floor_count`, `drawing`, and what `Rule.parse` reads.
- The longest allowed side works in both directions, and so does a map of more than 2^32 cells. That takes 16 GB, so slow/largest_maps.stet is run by hand.

It isn't proved that `generate` as a whole never panics or hangs. In tracking chambers, digging, numbering the areas and choosing the entrance, indexes and 32-bit numbers are checked as they run, so one that didn't fit would panic and not wrap. The code that shares work among cores isn't proved to end, and nor is the joining of dug cells to their chambers (`Strip.add`).
