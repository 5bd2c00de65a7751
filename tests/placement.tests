// A game may work out any position for a room. It gets a cave, or is told which cell doesn't fit.
import caves { Cave, Point, Room, Settings }

const width = 7
const height = 5

// The drawing has one lock, with two unlocked cells on each side of it.
fn hall_with_lock(x: Int, y: Int, symbol: Str) -> Cave {
  room = Room.draw(x - 2, y - 2, "?????\n?????\n??{symbol}??\n?????\n?????")
  caves.generate(1, Settings { width, height, rock_percent: 0, schedule: [], rooms: [room] })
}

fn expect_placed_or_refused(x: Int, y: Int) {
  at = Point { x, y }
  if not (0 <= x < width and 0 <= y < height) {
    expect hall_with_lock(x, y, "#") fails :lock_outside_map(named) and named == at
    expect hall_with_lock(x, y, ".") fails :lock_outside_map(named) and named == at
  } else if x == 0 or y == 0 or x == width - 1 or y == height - 1 {
    expect hall_with_lock(x, y, "#").floor_count() == 15
    expect hall_with_lock(x, y, ".") fails :floor_on_outer_wall(named) and named == at
  } else {
    cave = hall_with_lock(x, y, "#")
    expect cave.floor_count() == 14 and not cave.is_floor(x, y)
    expect hall_with_lock(x, y, ".").floor_count() == 15
  }
}

test "a room may hang over any edge or corner" {
  expect_placed_or_refused(each(-2..width + 2), each(-2..height + 2))
}

test "a room may be far from the map, in any direction" (x: i32, y: i32) {
  expect_placed_or_refused(x, y)
}
