// What a shut door does to a player who moves in eight directions.
import caves { Cave, Point, Room, Settings }

fn vault_with_corners(corner: Str) -> Settings {
  edge = "{corner}#####{corner}"
  drawing = "{edge}\n#.....#\n+.....#\n#.....#\n{edge}"
  Settings { width: 80, height: 40, rooms: [Room.draw(35, 17, drawing)] }
}

// A player who can squeeze may step diagonally between two cells that are rock or a shut door.
fn gets_into_vault(cave: Cave, can_squeeze: Bool) -> Bool {
  var is_seen = List.filled(cave.width() * cave.height(), false)
  var waiting: List<Point> = [cave.entrance]
  while waiting.pop() is some(Point { x, y }) {
    if 36 <= x <= 40 and 18 <= y <= 20 { return true }
    for to_y in y - 1..=y + 1 {
      for to_x in x - 1..=x + 1 {
        cell = to_y * cave.width() + to_x
        if is_seen[cell] or not is_open(cave, to_x, to_y) { continue }
        if can_squeeze or is_open(cave, to_x, y) or is_open(cave, x, to_y) {
          is_seen[cell] = true
          waiting.push(Point { x: to_x, y: to_y })
        }
      }
    }
  }

  false
}

fn is_open(cave: Cave, x: Int, y: Int) -> Bool {
  cave.is_floor(x, y) and not cave.doors.has(Point { x, y })
}

fn break_in_count(settings: Settings, can_squeeze: Bool) -> Int {
  var count = 0
  for seed in u64(0)..500 {
    count += Int(gets_into_vault(caves.generate(seed, settings), can_squeeze))
  }

  count
}

test "a round corner may be floor, so a player who can squeeze gets past the door" {
  cave = caves.generate(1, vault_with_corners("?"))
  expect cave.is_floor(35, 17) and cave.is_floor(36, 18)
  expect break_in_count(vault_with_corners("?"), can_squeeze: true) == 418
}

test "a shut door keeps out a player who can't squeeze" {
  expect break_in_count(vault_with_corners("?"), can_squeeze: false) == 0
}

test "rock in the corners keeps out a player who can squeeze" {
  expect break_in_count(vault_with_corners("#"), can_squeeze: true) == 0
}
