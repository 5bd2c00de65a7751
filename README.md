# caves
A Stet package that grows game caves from a seed. It fills a grid with noise, runs your schedule of neighbor rules around the rooms that you've locked, fills tiny pockets, digs winding passages until everything connects, and places an entrance and the exit that's the longest walk from it.

Add it with `stet add PATH/TO/caves games/caves`, and then:

```stet
import games/caves { Room, Rule, Settings, Stage }

const shrine = """
  #######
  #.....#
  ......#
  #######
  """

fn main() {
  settings = Settings {
    width: 56,
    height: 16,
    schedule: [Stage { rule: Rule.parse("B5678/S45678"), steps: 4 }],
    rooms: [Room.draw(26, 6, shrine)],
  }

  cave = caves.generate(7, settings)  // If there's no cave, this fails with the reason.
  Console.print(cave.drawing())
}
```
```text
########################################################
###############################....##########..#########
##########.........###########......######.......#######
#########............#########........#...........######
####<.###.............########...............#......####
###....##.............#########............####......###
###...##...............############....#########.....###
####......................#.....####...############..###
####............................####....##########...###
####......................#######.#.....#######......###
####............##.........#............#######>.....###
####...........####.....................########....####
#########.....######...###.#..####.....#################
###################################..###################
########################################################
########################################################
```

A `Cave` has `width()`, `height()`, `is_floor(x, y)`, `floor_count()`, `entrance` (`<`), `exit` (`>`) and `exit_distance`. The top left cell is (0, 0), and a step goes up, down, left or right.

For a larger demo, run `stet build demo/main.stet -o tmp/demo && tmp/demo 7`, with any seed.

## Settings
| Field | Default | Meaning |
|-|-|-|
| `width`, `height` | | The size in cells, with the outer wall. |
| `rock_percent` | 48 | The share of rock in the noise. Around 45 gives open halls, and 55 gives small chambers and tunnels. |
| `schedule` | 5 steps of `Rule.smooth()` | Stages that run in order, each a rule and a number of steps. |
| `rooms` | none | Locked cells. In `Room.draw(left, top, drawing)`, `#` is rock, `.` is floor, and `?` or a space is left to the cave. An editor can also build a `Room` from a list of `Lock`s. |
| `min_chamber_size` | 12 | A chamber with fewer cells is filled, unless it has locked floor. |
| `passage_radius` | 1 | How many cells are dug on each side of a passage's middle line. |

The rule `B5678/S45678` says that floor becomes rock if 5 to 8 of its eight neighbors are rock, that rock stays if 4 to 8 are, and that every other cell becomes floor. `Rule.smooth()`, `pillars()`, `caverns()` and `erode()` are built in.

## When there's no cave
| `Problem` | Why |
|-|-|
| `:lock_outside_map(at)` | A room doesn't fit. |
| `:floor_on_outer_wall(at)` | A room would open the outer wall. |
| `:locks_disagree(at)` | Two rooms overlap, one with rock and one with floor. |
| `:cut_off(a, b)` | Locked rock separates two floor cells, as when a room has no door. |
| `:too_little_floor` | Fewer than two floor cells were left. Try less rock, or another seed. |

## Speed
Cells are bits in tiles of 8 by 8. The rules count neighbors for 256 cells at a time with AVX2, and the searches move a tile's cells at once. These times are for all of `generate`, on one core of a Xeon server.

| Map | This package | Plain version |
|-|-:|-:|
| 128 × 128 | 0.2 ms | 2.4 ms |
| 1024 × 1024 | 6 ms | 170 ms |
| 4096 × 4096 | 82 ms | 2.7 s |
| 4096 × 4096, with 100 steps | 160 ms | 7.7 s |
| 4096 × 4096, with 55% rock and so many passages | 470 ms | 37 s |

With the defaults it needs about 2 bytes a cell while it runs, and a map that needs many passages can take 10. The finished cave takes a bit a cell. To time your own machine, run `stet build test/large_maps.stet -o tmp/bench && tmp/bench 1024`.

## What's proved, and what's tested
**Proved,** for every seed and all settings:
- In any cave that you get, each locked cell is as you drew it, the outer wall is all rock, and the size is the one that you asked for. Reading a drawing into locks is only tested.
- The vector step gives every cell of a tile what the rule says for its eight neighbors. Running those steps over the map in your schedule's order is only tested.

**Checked on every call:** the walk that finds the exit has to reach all floor. If a bug left some out, `generate` would panic and not return that cave.

**Only tested,** on generated designs and on maps of two million cells:
- The cave, its entrance, its exit and any refusal are the same as those of the plain version in tests/plain.stet.

**Only tested,** on generated designs, by a separate walk:
- All floor is reachable, and no cell is a longer walk from the entrance than the exit.
- `:cut_off` is only reported when no passage could join the two cells, and the default settings give a roomy cave.

It isn't proved that `generate` never panics, or that it always ends.
