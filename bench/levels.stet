// Times a game's batch of levels, made one after another, and prints a checksum of the caves.
// An argument says how many times to make the batch, with new seeds each time.
import caves { Cave, Room, Rule, Settings, Stage }

const shrine = """
  ??#########??
  ###.......###
  #...#...#...#
  .............
  #...#...#...#
  ###.......###
  ??#########??
  """

// The rooms are spread evenly, in a square with this many on a side.
data Levels { count: Size, side: caves.Side, rooms_across: Size }

const batch = [
  Levels { count: 2000, side: 256, rooms_across: 3 },
  Levels { count: 100, side: 1024, rooms_across: 6 },
  Levels { count: 8, side: 4096, rooms_across: 16 },
]

fn settings_for(levels: Levels, rock_percent: caves.Percent) -> Settings {
  gap = levels.side / levels.rooms_across
  var rooms = List<Room>()
  for row in 0..levels.rooms_across {
    for column in 0..levels.rooms_across {
      rooms.push(Room.draw(column * gap + gap / 2 - 6, row * gap + gap / 2 - 3, shrine))
    }
  }

  Settings {
    width: levels.side,
    height: levels.side,
    rock_percent,
    schedule: [Stage { rule: Rule.pillars(), steps: 3 }, Stage { rule: Rule.smooth(), steps: 4 }],
    rooms,
  }
}

// Reads every cell once, as a game would to place its tiles.
fn checksum(cave: Cave) -> u64 {
  var sum = u64(cave.exit_distance + cave.entrance.x + cave.entrance.y + cave.exit.x + cave.exit.y)
  for y in 0..cave.height() {
    var row = 0
    for x in 0..cave.width() {
      if cave.is_floor(x, y) { row += x }
    }

    sum = sum *% 1_000_003 +% u64(row)
  }

  sum
}

fn main() -> u8 {
  repeats = Size.of(if Env.args() is [word] { word.to_int() else -1 } else { 1 }) else {
    Log.line("usage: levels [REPEATS]")
    return 2
  }

  var seed: u64 = 0, sum: u64 = 0
  for levels in batch {
    for rock_percent in [45, 50, 55, 60] {
      settings = settings_for(levels, rock_percent)
      var making = 0s, reading = 0s
      for _ in 0..repeats * levels.count / 4 {
        seed += 1
        start = Clock.monotonic()
        cave = caves.generate(seed, settings)
        made = Clock.monotonic()
        sum = sum *% 31 +% checksum(cave)
        making += made - start
        reading += Clock.monotonic() - made
      }

      Log.line(
        "{levels.side} cells, {rock_percent}% rock: {making.ms()} ms to make, {reading.ms()} ms to read"
      )
    }
  }

  Console.print(sum.hex(16))
  0
}
