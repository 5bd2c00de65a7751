// Makes maps with the longest allowed side, and with more than 2^32 cells, where a number that's
// too narrow would show. They're too large for the plain version. This needs about 16 GB, so it
// isn't among the scripts in test/. Run it by
// `stet build slow/largest_maps.stet -o tmp/largest && tmp/largest`.
import caves { Cave, Point, Room, Settings }

const longest = (1 << 28) - 1

// This has more than 2^32 cells.
const huge = 66_000

// Two cells in the bottom right corner, with only a straight passage between them.
fn has_last_passage(width: caves.Side, height: caves.Side, fill_sealed: Bool = false) -> Bool {
  is_wide = width >= height
  last = Point { x: width - 2, y: height - 2 }
  first = if is_wide {
    Point { ..last, x: last.x - 100 }
  } else {
    Point { ..last, y: last.y - 100 }
  }

  var rooms: List<Room> = [Room.draw(first.x, first.y, "."), Room.draw(last.x, last.y, ".")]
  if is_wide {
    rooms.push(Room.draw(first.x - 1, first.y - 1, "#".repeat(102) + "\n#"))
  }

  settings = Settings { width, height, rock_percent: 100, schedule: [], rooms, fill_sealed }
  cave = caves.generate(1, settings)
  cave.floor_count() == 101 and cave.exit_distance == 100 and has_ends_at(cave, first, last)
}

fn has_ends_at(cave: Cave, a: Point, b: Point) -> Bool {
  (cave.entrance == a and cave.exit == b) or (cave.entrance == b and cave.exit == a)
}

// A cave that's returned is proved to connect, so this only asks that it's roomy.
fn has_roomy_cave(side: caves.Side) -> Bool {
  cave = caves.generate(1, Settings { width: side, height: side })
  side * side / 2 < cave.floor_count() < side * side * 2 / 3 and cave.exit_distance > side * 3 / 2
}

// The wall's right has just over 2^32 cells, so a count that wrapped would keep its left.
fn keeps_larger_part() -> Bool {
  rooms: List<Room> = [Room.draw(700, 0, "#\n".repeat(huge))]
  cave = caves.generate(1, Settings { width: huge, height: huge, rooms, fill_sealed: true })
  cave.entrance.x > 700 and cave.floor_count() > huge * huge / 2
}

// A corridor that ends in the bottom right corner, with a door before its last cell. That's the
// exit, unless it's given as the entrance.
fn has_last_door(width: caves.Side, height: caves.Side, is_entrance: Bool = false) -> Bool {
  last = Point { x: width - 2, y: height - 2 }
  room = if width >= height {
    Room.draw(last.x - 1, last.y - 1, "##\n+")
  } else {
    Room.draw(last.x, last.y - 1, "+")
  }

  var settings = Settings { width, height, rock_percent: 100, schedule: [], rooms: [room] }
  if is_entrance { settings.entrance = last }
  cave = caves.generate(1, settings)
  (end, area) = if is_entrance { (cave.entrance, 0) } else { (cave.exit, 1) }
  cave.floor_count() == 3 and end == last and cave.area_at(last.x, last.y) == area
}

fn report(name: Str, is_right: Bool) -> Bool {
  Console.print("{name}: {if is_right { "right" } else { "wrong" }}")
  is_right
}

fn main() -> u8 {
  are_right = [
    report("tall", has_last_passage(3, longest)),
    report("wide", has_last_passage(longest, 3)),
    report("square", has_last_passage(huge, huge)),
    report("square, with the defaults", has_roomy_cave(huge)),
    report("tall, with fill_sealed", has_last_passage(3, longest, fill_sealed: true)),
    report("wide, with fill_sealed", has_last_passage(longest, 3, fill_sealed: true)),
    report("square, with fill_sealed", keeps_larger_part()),
    report("tall, with a door", has_last_door(3, longest)),
    report("wide, with a door", has_last_door(longest, 3)),
    report("square, with a door", has_last_door(huge, huge)),
    report("tall, with an entrance", has_last_door(3, longest, is_entrance: true)),
    report("wide, with an entrance", has_last_door(longest, 3, is_entrance: true)),
    report("square, with an entrance", has_last_door(huge, huge, is_entrance: true)),
  ]

  if are_right.has(false) { 1 } else { 0 }
}
