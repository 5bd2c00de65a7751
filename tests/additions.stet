// Adds doors or an entrance to a random design. The tests and the scripts share this.
import caves { Point, Settings }
import random { Rng }

// The plain version is too slow with many more areas than this many doors make.
const most_doors = 300

// Turns some locks into doors, mostly in walls. No door is blocked, unless by another.
pub fn with_doors(take settings: Settings, edit rng: Rng) -> Settings {
  var locks = settings.rooms.flat_map(room => copy room.locks), doors = Set<Point>()
  rock = Set.of(locks.filter(lock => lock.cell is :rock).map(lock => lock.at))
  rng.shuffle(edit locks)
  for lock in locks {
    if doors.size == most_doors { break }
    is_picked = rng.chance(if lock.cell is :rock { 0.15 } else { 0.03 })
    if is_picked and has_way_through(lock.at, rock, settings) { doors.add(lock.at) }
  }

  for edit room in settings.rooms {
    for edit lock in room.locks {
      if doors.has(lock.at) { lock.cell = :door }
    }
  }

  settings
}

// The entrance goes on any cell of the map, so some have to be refused.
pub fn with_entrance(take settings: Settings, edit rng: Rng) -> Settings {
  entrance = Point { x: rng.below(settings.width), y: rng.below(settings.height) }
  Settings { ..settings, entrance }
}

fn has_way_through(at: Point, rock: Set<Point>, settings: Settings) -> Bool {
  [(1, 0), (0, 1)].any(((dx, dy)) => [-1, 1].all(step => {
    (x, y) = (at.x + step * dx, at.y + step * dy)
    0 < x < settings.width - 1 and 0 < y < settings.height - 1 and not rock.has(Point { x, y })
  }))
}
