// Prints a line for each of some fixed seeds and settings, which test/saved_seeds.sh compares with
// expected.txt. Games save seeds, so those lines must never change. Add new cases at the end.
import caves { Cave, Point, Room, Rule, Settings, Stage }

const shrine = """
  ??#####??
  ###...###
  ........#
  ###...###
  ??#####??
  """

const vault = "###\n#.#\n###"

// Between them, these vary every setting and use every built-in rule.
fn designs(width: caves.Side, height: caves.Side) -> List<(Text, Settings)> {
  usual = Settings { width, height }
  shrines = List.filled_by(3, n => Room.draw(2 + n * (width - 12) / 2, height / 2 - 2, shrine))
  ends: List<Room> = [Room.draw(1, 1, "."), Room.draw(width - 2, height - 2, ".")]
  wall = Room.draw(width / 3, 0, "#\n".repeat(height))
  gate = Room.draw(width / 3, 0, "#\n#\n+\n" + "#\n".repeat(height - 3))
  doors: List<Room> = [gate, Room.draw(width / 2, height / 2, "###\n+.+\n###")]
  [
    ("defaults", usual),
    ("open", Settings { ..usual, rock_percent: 40 }),
    ("tunnels", Settings { ..usual, rock_percent: 57 }),
    (
      "pillars",
      Settings { ..usual, schedule: [stage(Rule.pillars(), 3), stage(Rule.smooth(), 2)] },
    ),
    ("caverns", Settings { ..usual, schedule: [stage(Rule.caverns(), 15)] }),
    ("eroded", Settings { ..usual, rock_percent: 75, schedule: [stage(Rule.erode(), 2)] }),
    ("maze", Settings { ..usual, schedule: [stage(Rule.parse("B3/S12345"), 9)] }),
    ("noise", Settings { ..usual, schedule: [], min_chamber_size: 0, passage_radius: 0 }),
    ("few chambers", Settings { ..usual, rock_percent: 53, min_chamber_size: 150 }),
    ("wide passages", Settings { ..usual, rock_percent: 60, passage_radius: 4 }),
    ("rooms", Settings { ..usual, rock_percent: 54, rooms: shrines }),
    ("one tunnel", Settings { ..usual, rock_percent: 100, rooms: ends }),
    ("no door", Settings { ..usual, rooms: [Room.draw(width / 2, height / 2, vault)] }),
    ("sealed third", Settings { ..usual, rooms: [wall], fill_sealed: true }),
    ("doors", Settings { ..usual, rock_percent: 54, rooms: doors }),
    ("entrance", Settings { ..usual, rooms: doors, entrance: Point { x: 1, y: height - 2 } }),
  ]
}

fn stage(rule: Rule, steps: Size) -> Stage { Stage { rule, steps } }

// This is FNV-1a, of each cell in reading order. Floor counts as 1, plus any area number.
fn fingerprint(cave: Cave) -> u64 {
  var hash: u64 = 0xcbf2_9ce4_8422_2325
  for y in 0..cave.height() {
    for x in 0..cave.width() {
      cell = Int(cave.is_floor(x, y)) + (cave.area_at(x, y) else 0)
      hash = (hash ^ u64(cell)) *% 0x100_0000_01b3
    }
  }

  hash
}

fn outcome(seed: u64, settings: Settings) -> Text {
  cave = caves.generate(seed, settings) catch problem { return "{problem}" }
  "{fingerprint(cave).hex(16)}, {cave.exit_distance} steps from {cave.entrance} to {cave.exit}"
}

// The last three are large enough to be shared among cores.
const maps: List<(u64, caves.Side, caves.Side)> = [
  (0, 48, 24),
  (2, 97, 65),
  (u64.max_value(), 256, 256),
  (3, 1000, 700),
  (1 << 63, 40, 12_000),
  (0x1234_5678_9abc_def0, 9000, 30),
]

fn main() {
  for (seed, width, height) in maps {
    for (name, settings) in designs(width, height) {
      Console.print("{width} x {height}, {name}: {outcome(seed, settings)}")
    }
  }
}
