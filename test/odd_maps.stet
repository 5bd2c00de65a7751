// Compares the package with the plain version on designs that look nothing like a cave. They have
// any rules, locks in a pattern all over the map, and settings at their limits.
import caves { Cell, Lock, Point, Room, Rule, Settings, Stage }
import random { Rng }
import ../tests/trials

type Pattern = blank | grid | diagonals | rings | switchbacks | posts

fn any_settings(edit rng: Rng) -> Settings {
  area = [100, 2_000, 10_000, 10_000, 10_000, 30_000, 90_000, 600_000][rng.below(8)]
  short =
    near_a_blocks_edge(edit rng, rng.between(3, if rng.chance(0.3) { 8 } else { area.isqrt() }))
  long = near_a_blocks_edge(edit rng, min(area / short, 40_000))
  (width, height) = if rng.chance(0.5) { (long, short) } else { (short, long) }
  Settings {
    width,
    height,
    rock_percent: if rng.chance(0.25) { 100 } else { rng.between(0, 100) },
    schedule: List.filled_by(rng.below(3), _ => any_stage(edit rng)),
    rooms: [any_room(edit rng, width, height)],
    min_chamber_size: [0, 1, 2, 12, 200, Size.largest()][rng.below(6)],
    passage_radius: [0, 0, 1, 1, 2, 17, 70, Size.largest()][rng.below(8)],
  }
}

// Half of the time, this moves a side's end to within a cell or two of a block's.
fn near_a_blocks_edge(edit rng: Rng, side: Int) -> caves.Side {
  max(3, if rng.chance(0.5) { side.round_up(16) + rng.between(-1, 2) } else { side })
}

fn any_stage(edit rng: Rng) -> Stage {
  rule = Rule { birth: u16(rng.below(512)), survival: u16(rng.below(512)) }
  Stage { rule, steps: rng.below(6) }
}

// Locks a pattern as rock or as floor, perhaps with gaps in it and dots of floor around it.
fn any_room(edit rng: Rng, width: Int, height: Int) -> Room {
  (pattern, period) = (Pattern.all[rng.below(Pattern.all.size)], rng.between(2, 70))
  cell: Cell = if rng.chance(0.5) { :rock } else { :floor }
  gaps = [0.0, 0.002, 0.02, 0.2][rng.below(4)]
  dots = [0.0, 0.0001, 0.001, 0.05][rng.below(4)]
  var locks = List<Lock>()
  for y in 1..height - 1 {
    for x in 1..width - 1 {
      is_on_pattern = match pattern {
        :blank => false
        :grid => x % period == 0 or y % period == 0
        :diagonals => (x + y) % period == 0
        :rings => min(min(x, width - 1 - x), min(y, height - 1 - y)) % period == 0
        :switchbacks => y % period == 0 and x != [1, width - 2][y / period % 2]
        :posts => x % period == 0 and y % period == 0
      }

      if is_on_pattern and not rng.chance(gaps) {
        locks.push(Lock { at: Point { x, y }, cell })
      } else if rng.chance(dots) {
        locks.push(Lock { at: Point { x, y }, cell: :floor })
      }
    }
  }

  Room { locks }
}

fn main() -> u8 { trials.run("odd_maps", 300, any_settings) }
