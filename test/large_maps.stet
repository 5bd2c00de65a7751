// Times the package and the plain version on large maps, and checks that they make the same caves.
// An argument sets the length of a side.
import caves { Room, Rule, Settings, Stage }
import ../tests/comparison { are_same }
import ../tests/plain

// Smaller maps may have no floor, and larger ones would make the thin maps too long.
type MapSide = Int where 64 <= it <= 65_536

const hall = """
  #######
  #.....#
  .......
  #######
  """

fn cases(side: MapSide) -> List<(Text, Settings)> {
  usual = Settings { width: side, height: side }
  far_apart: List<Room> = [Room.draw(1, 1, "."), Room.draw(side - 2, side - 2, ".")]
  pillars: List<Stage> = [
    Stage { rule: Rule.pillars(), steps: 3 },
    Stage { rule: Rule.smooth(), steps: 4 },
  ]
  halls = List.filled_by(16, n => Room.draw(side * (n % 4) / 4 + 2, side * (n / 4) / 4 + 2, hall))
  [
    ("default", usual),
    ("100 steps", Settings { ..usual, schedule: [Stage { rule: Rule.caverns(), steps: 100 }] }),
    ("55% rock", Settings { ..usual, rock_percent: 55 }),
    ("pillars and rooms", Settings { ..usual, rock_percent: 60, schedule: pillars, rooms: halls }),
    ("65% rock", Settings { ..usual, rock_percent: 65 }),
    ("raw noise", Settings { ..usual, schedule: [], min_chamber_size: 0, passage_radius: 0 }),
    ("one tunnel", Settings { ..usual, rock_percent: 100, rooms: far_apart }),
    ("wide", Settings { width: side * side / 20, height: 20 }),
    ("tall", Settings { width: 20, height: side * side / 20 }),
  ]
}

fn milliseconds(time: Duration) -> Text { "{(time.float_seconds() * 1000.0).to_fixed(2)} ms" }

fn main() -> u8 {
  side = MapSide.of(if Env.args() is [word] { word.to_int() else 0 } else { 1500 }) else {
    Log.line("usage: large_maps [SIDE], where SIDE is from 64 to 65536")
    return 2
  }

  for (name, settings) in cases(side) {
    start = Clock.monotonic()
    cave = caves.generate(1, settings)
    middle = Clock.monotonic()
    expected = plain.generate(1, settings)
    end = Clock.monotonic()
    if not are_same(cave, expected) {
      Log.line("{name}: the caves differ")
      return 1
    }

    Console.print("{name}: {milliseconds(middle - start)}, plain {milliseconds(end - middle)}")
  }

  0
}
