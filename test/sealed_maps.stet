// Times fill_sealed on maps whose parts cross many blocks and strips, and compares the caves and
// the refusals with the plain version's.
import caves { Coordinate, Point, Room, Settings }
import ../tests/comparison { agree, problem_with }

fn hollow_block(left: Coordinate, top: Coordinate, inside: Size) -> Room {
  edge = "#".repeat(inside + 2) + "\n"
  Room.draw(left, top, edge + "#{"?".repeat(inside)}#\n".repeat(inside) + edge)
}

fn square(side: caves.Side, take rooms: List<Room>) -> Settings {
  Settings { width: side, height: side, rooms, fill_sealed: true }
}

fn hundred_blocks(inside: Size) -> Settings {
  square(4096, List.filled_by(100, n => hollow_block(n % 10 * 400 + 50, n / 10 * 400 + 50, inside)))
}

// Only chambers with locked floor are left, and the entrance's runs through every strip.
fn all_pockets(take rooms: List<Room>) -> Settings {
  entrance = Point { x: 100, y: 1 }
  Settings { ..square(1001, rooms), rock_percent: 0, min_chamber_size: 1_000_000, entrance }
}

// Each comes with whether it should give a cave.
fn cases() -> List<(Text, Settings, Bool)> {
  halving = Room.draw(500, 0, "#\n".repeat(1001))
  [
    ("a hundred small hollow blocks", hundred_blocks(10), true),
    ("a hundred large hollow blocks", hundred_blocks(350), true),
    ("a block that holds most of the map", square(1001, [hollow_block(50, 50, 900)]), true),
    ("equal halves", square(1001, [halving]), true),
    ("halves that differ by a cell", square(1001, [halving, Room.draw(1, 999, "#")]), true),
    ("locked floor in the second half", square(1001, [halving, Room.draw(999, 999, ".")]), false),
    ("a huge lone entrance", all_pockets([halving]), false),
    ("the same, sealed off from a dot", all_pockets([halving, Room.draw(999, 999, ".")]), false),
    ("a dot at the far end of its chamber", all_pockets([halving, Room.draw(100, 999, ".")]), true),
  ]
}

fn main() -> u8 {
  for (name, settings, should_give_cave) in cases() {
    start = Clock.monotonic()
    gave_cave = problem_with(1, settings) is none
    Console.print("{name}: {(Clock.monotonic() - start).ms()} ms")
    if gave_cave != should_give_cave or not agree(1, settings) {
      Log.line("{name}: the outcome is wrong")
      return 1
    }
  }

  0
}
