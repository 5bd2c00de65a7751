// Compares the package with the plain version on random designs that are too large for a test's
// own build. They have the long routes and the huge chambers that take the search's other paths.
import caves { Lock, Point, Room, Rule, Settings, Stage }
import random { Rng }
import ../tests/trials

fn any_settings(edit rng: Rng) -> Settings {
  area = [5_000, 60_000, 60_000, 600_000][rng.below(4)]
  long = if rng.chance(0.2) { rng.between(40, area / 4) } else { rng.between(40, 1000) }
  short = (area / long).clamp(3, 1000)
  (width, height) = if rng.chance(0.5) { (long, short) } else { (short, long) }
  Settings {
    width,
    height,
    rock_percent: if rng.chance(0.2) { rng.between(60, 80) } else { rng.between(44, 62) },
    schedule: List.filled_by(rng.between(1, 2), _ => any_stage(edit rng)),
    rooms: any_rooms(edit rng, width, height),
    min_chamber_size: [0, 12, 12, 200, 3000][rng.below(5)],
    passage_radius: [0, 1, 1, 1, 2, 5, 40][rng.below(7)],
  }
}

fn any_stage(edit rng: Rng) -> Stage {
  rules = [Rule.smooth(), Rule.smooth(), Rule.pillars(), Rule.caverns()]
  Stage { rule: rules[rng.below(rules.size)], steps: rng.between(1, 4) }
}

// Each room is a long line of rock or of floor, which may be straight or diagonal. Lines of rock
// make routes go the long way around, and sometimes cut the map in two.
fn any_rooms(edit rng: Rng, width: Int, height: Int) -> List<Room> {
  var rooms = List<Room>(), taken = Set<Point>()
  for _ in 0..rng.below(4) * rng.below(8) {
    var at = Point { x: rng.below(width), y: rng.below(height) }, locks = List<Lock>()
    (dx, dy) = [(1, 0), (0, 1), (1, 1), (-1, 1)][rng.below(4)]
    cell: caves.Cell = if rng.chance(0.7) { :rock } else { :floor }
    for _ in 0..rng.below(min(width, height) + 20) {
      if not (0 < at.x < width - 1 and 0 < at.y < height - 1) or taken.has(at) { break }
      taken.add(at)
      locks.push(Lock { at, cell })
      at = Point { x: at.x + dx, y: at.y + dy }
    }

    rooms.push(Room { locks })
  }

  rooms
}

fn main() -> u8 { trials.run("random_maps", 120, any_settings) }
