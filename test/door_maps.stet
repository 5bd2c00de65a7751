// Times maps whose doors and areas are in many blocks and strips, and the reading of all their area
// numbers, and compares the caves with the plain version's.
import caves { Cave, Coordinate, Point, Room, Settings }
import ../tests/comparison { are_same }
import ../tests/plain

// A square ring of rock around a symbol, with a door in its left side and one in its right.
fn vault(left: Coordinate, top: Coordinate, inside: Size, symbol: Str) -> Room {
  (edge, row) = ("#".repeat(inside + 2) + "\n", symbol.repeat(inside))
  Room.draw(left, top, edge + "+{row}+\n" + "#{row}#\n".repeat(inside - 1) + edge)
}

// The vaults are spread evenly, in a square with this many on a side.
fn vaults(side: caves.Side, across: Size, inside: Size, symbol: Str) -> Settings {
  gap = side / across
  rooms = List.filled_by(across * across, n => {
    vault(n % across * gap + 3, n / across * gap + 3, inside, symbol)
  })

  Settings { width: side, height: side, rooms }
}

fn cases() -> List<(Text, Settings)> {
  in_first_vault = Point { x: 5, y: 5 }
  [
    ("256 vaults", vaults(4096, 16, 7, ".")),
    (
      "256 vaults, entered in one",
      Settings { ..vaults(4096, 16, 7, "."), entrance: in_first_vault },
    ),
    ("256 hollow vaults that hold most of the map", vaults(4096, 16, 240, "?")),
    ("55% rock", Settings { ..vaults(1001, 16, 30, "?"), rock_percent: 55 }),
    ("solid rock", Settings { ..vaults(1001, 8, 60, "?"), rock_percent: 100 }),
    ("raw noise", Settings { ..vaults(1001, 4, 200, "?"), schedule: [], min_chamber_size: 0 }),
    ("a vault that has the entrance", vaults(1001, 1, 900, "?")),
    ("several vaults to a block", vaults(303, 50, 1, ".")),
    (
      "several to a block, entered in one",
      Settings { ..vaults(303, 40, 2, "."), entrance: in_first_vault },
    ),
  ]
}

fn floor_in_areas(cave: Cave) -> Int {
  var sizes = List.filled(cave.area_count(), 0)
  for y in 0..cave.height() {
    for x in 0..cave.width() {
      if cave.area_at(x, y) is some(area) { sizes[area] += 1 }
    }
  }

  sizes.sum()
}

fn main() -> u8 {
  for (name, settings) in cases() {
    start = Clock.monotonic()
    cave = caves.generate(1, settings)
    made = Clock.monotonic()
    numbered = floor_in_areas(cave)
    reading = Clock.monotonic() - made
    Console.print("{name}: {(made - start).ms()} ms to make, {reading.ms()} ms to read")
    is_right = cave.area_count() == settings.rooms.size + 1
      and numbered + cave.doors.size == cave.floor_count()
      and are_same(cave, plain.generate(1, settings))
    if not is_right {
      Log.line("{name}: the cave is wrong")
      return 1
    }
  }

  0
}
