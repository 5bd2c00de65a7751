// Compares the package with the plain version on maps that are drawn to trip its shortcuts, or to
// pass any hidden limit, in ways that random maps seldom do.
import caves { Cell, Lock, Point, Room, Settings }
import ../tests/comparison { are_same }
import ../tests/plain

fn rectangle(left: Int, top: Int, right: Int, bottom: Int, cell: Cell = :floor) -> Room {
  var locks = List<Lock>()
  for y in top..=bottom {
    for x in left..=right { locks.push(Lock { at: Point { x, y }, cell }) }
  }

  Room { locks }
}

// Two combs, whose teeth run side by side. Routes tie all along them, and the first in reading
// order is at the top right, which is in a late batch of the search from the left comb.
fn combs() -> Settings {
  var rooms: List<Room> = [rectangle(2, 10, 2, 590), rectangle(610, 13, 630, 600)]
  for y in 10..600 by 64 {
    rooms.push(rectangle(2, y, 600, y))
    rooms.push(rectangle(if y == 10 { 500 } else { 10 }, y + 3, 610, y + 3))
  }

  Settings { width: 640, height: 610, rock_percent: 100, rooms }
}

// The corridor's left end is close to other floor, but a wall makes that a long way to dig. The
// quickest route is from its right end, where there's nothing nearby.
fn near_but_walled_off() -> Settings {
  rooms: List<Room> = [
    rectangle(30, 200, 330, 200),
    rectangle(20, 3, 20, 397, :rock),
    rectangle(5, 201, 15, 260),
    rectangle(410, 201, 412, 203),
    rectangle(410, 210, 412, 212),
  ]

  Settings { width: 420, height: 400, rock_percent: 100, rooms }
}

// Locked walls fold the map into one lane, which is many times as long as the map's sides. There's
// floor at the lane's start, and at one other cell.
fn switchbacks(x: Int, y: Int, passage_radius: Size) -> Settings {
  var rooms: List<Room> = [rectangle(1, 1, 1, 1), rectangle(x, y, x, y)]
  for wall in 1..50 {
    rooms.push(rectangle(2 - wall % 2, 3 * wall, 148 - wall % 2, 3 * wall, :rock))
  }

  Settings { width: 150, height: 151, rock_percent: 100, rooms, passage_radius }
}

// Left of the wall is a pocket of over half a million cells, which has to be filled.
fn vast_pocket() -> Settings {
  rooms: List<Room> = [rectangle(790, 1, 790, 698, :rock), rectangle(795, 5, 795, 5)]
  Settings { width: 800, height: 700, rock_percent: 0, rooms, min_chamber_size: 800 * 700 }
}

fn main() -> u8 {
  maps = [
    ("combs", combs()),
    ("near but walled off", near_but_walled_off()),
    ("a route through all the switchbacks", switchbacks(1, 149, 0)),
    ("widening through all the switchbacks", switchbacks(5, 1, Size.largest())),
    ("a vast pocket", vast_pocket()),
  ]

  for (name, settings) in maps {
    for seed in 0..3 {
      if not are_same(caves.generate(u64(seed), settings), plain.generate(u64(seed), settings)) {
        Log.line("{name}, seed {seed}: the caves differ")
        return 1
      }
    }
  }

  0
}
