// Makes varied settings from a seed. Generated values seldom have rooms that fit their map, or
// rules that leave a cave with several chambers.
import caves { Cell, Lock, Point, Room, Rule, Settings, Stage }
import random { Rng }
import ./additions

pub fn from_seed(seed: u64) -> Settings {
  var rng = random.new(seed)
  width = rng.between(3, 70)
  height = rng.between(3, 40)
  Settings {
    width,
    height,
    rock_percent: if rng.chance(0.2) { rng.between(0, 100) } else { rng.between(40, 62) },
    schedule: List.filled_by(rng.below(4), _ => any_stage(edit rng)),
    rooms: any_rooms(edit rng, width, height),
    min_chamber_size: rng.below(3) * rng.below(12),
    passage_radius: rng.below(3),
  }
}

// The same, with fill_sealed on, and with straight or diagonal walls right across the map. The
// rooms are left as they are, so one may open a wall.
pub fn divided(seed: u64) -> Settings {
  var rng = random.new(~seed), settings = Settings { ..from_seed(seed), fill_sealed: true }
  taken = Set.of(settings.rooms.flat_map(room => room.locks.map(lock => lock.at)))
  for _ in 0..rng.between(1, 3) {
    through = Point { x: rng.below(settings.width), y: rng.below(settings.height) }
    (dx, dy) = [(1, 0), (0, 1), (1, 1), (-1, 1)][rng.below(4)]
    var locks = List<Lock>()
    for y in 0..settings.height {
      for x in 0..settings.width {
        at = Point { x, y }
        is_on_wall = (x - through.x) * dy == (y - through.y) * dx
        if is_on_wall and not taken.has(at) { locks.push(Lock { at, cell: :rock }) }
      }
    }

    settings.rooms.push(Room { locks })
  }

  settings
}

// Either of those, with doors, and with fill_sealed on or off.
pub fn with_doors(seed: u64) -> Settings {
  var rng = random.new(seed +% 1)
  settings = if rng.chance(0.5) { from_seed(seed) } else { divided(seed) }
  fill_sealed = rng.chance(0.5)
  additions.with_doors(Settings { ..settings, fill_sealed }, edit rng)
}

// Any of those, with an entrance.
pub fn with_entrance(seed: u64) -> Settings {
  var rng = random.new(seed +% 2)
  settings = match rng.below(4) {
    0 => from_seed(seed)
    1 => divided(seed)
    else => with_doors(seed)
  }

  additions.with_entrance(settings, edit rng)
}

// The same, with a min_chamber_size that often makes a pocket of the entrance's chamber.
pub fn with_large_pockets(seed: u64) -> Settings {
  var rng = random.new(seed +% 3)
  settings = with_entrance(seed)
  min_chamber_size = 2 + rng.below(settings.width * settings.height / 4)
  Settings { ..settings, min_chamber_size }
}

// The same with rooms that only lock rock, or else a halved map.
pub fn with_no_locked_floor(seed: u64) -> Settings {
  var rng = random.new(seed +% 4)
  if rng.chance(0.5) { return halved(edit rng) }
  var settings = with_large_pockets(seed)
  for edit room in settings.rooms { room.locks.retain(lock => lock.cell is :rock) }
  settings
}

// A wall runs down near the middle, and there's so much rock that either side may have no chamber.
fn halved(edit rng: Rng) -> Settings {
  (width, height) = (rng.between(12, 50), rng.between(8, 30))
  settings = Settings {
    width,
    height,
    rock_percent: rng.between(45, 62),
    rooms: [Room.draw(width / 2 + rng.between(-2, 1), 0, "#\n".repeat(height))],
    min_chamber_size: rng.between(2, 30),
    fill_sealed: true,
  }

  additions.with_entrance(settings, edit rng)
}

fn any_stage(edit rng: Rng) -> Stage {
  odd_rule = Rule { birth: u16(rng.below(512)), survival: u16(rng.below(512)) }
  rules = [Rule.smooth(), Rule.smooth(), Rule.pillars(), Rule.caverns(), Rule.erode(), odd_rule]
  Stage { rule: rules[rng.below(rules.size)], steps: rng.below(4) }
}

// Each room is a ring of rock with a few gaps or none, around floor or unlocked cells. It's cut
// short by the outer wall and by earlier rooms, so the locks are always valid.
fn any_rooms(edit rng: Rng, width: Int, height: Int) -> List<Room> {
  var rooms = List<Room>(), taken = Set<Point>()
  for _ in 0..rng.below(4) {
    (left, top) = (rng.below(width), rng.below(height))
    (right, bottom) = (left + rng.below(14), top + rng.below(14))
    is_hollow = rng.chance(0.3)
    var locks = List<Lock>()
    for y in max(top, 1)..min(bottom + 1, height - 1) {
      for x in max(left, 1)..min(right + 1, width - 1) {
        at = Point { x, y }
        is_ring = x == left or x == right or y == top or y == bottom
        if taken.has(at) or (is_hollow and not is_ring) { continue }
        cell: Cell = if is_ring and rng.chance(0.9) { :rock } else { :floor }
        taken.add(at)
        locks.push(Lock { at, cell })
      }
    }

    rooms.push(Room { locks })
  }

  rooms
}
