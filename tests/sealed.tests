// What fill_sealed keeps, fills and refuses.
import caves { Point, Room, Settings }
import ./helpers { at, bare_map, hollow_block, summary, wall }

fn filling(take settings: Settings) -> Settings { Settings { ..settings, fill_sealed: true } }

fn wall_down(x: caves.Coordinate, top: caves.Coordinate, length: Size) -> Room {
  Room.draw(x, top, "#\n".repeat(length))
}

fn map_with_block() -> Settings { Settings { width: 80, height: 40, rooms: [hollow_block()] } }

test "a chamber in a hollow block is refused by default, and filled with fill_sealed" {
  expect caves.generate(0, map_with_block()) fails :cut_off(
    Point { x: 35, y: 17 },
    Point { x: 24, y: 1 },
  )
  cave = caves.generate(0, filling(map_with_block()))
  expect summary(cave) == (1455, at(5, 33), at(74, 6), 98)
  for y in 15..25 {
    for x in 30..42 { expect not cave.is_floor(x, y) }
  }
}

test "every seed gives a cave around a hollow block, and the same one if it gave one before" {
  var same_count = 0
  for seed in 0..500 {
    cave = caves.generate(u64(seed), filling(map_with_block()))
    unfilled = caves.generate(u64(seed), map_with_block()) catch :cut_off(_, _) { continue }
    expect cave.drawing() == unfilled.drawing() and summary(cave) == summary(unfilled)
    same_count += 1
  }

  expect same_count == 191
}

test "a wall across a corner" {
  rooms: List<Room> = [wall_down(12, 0, 11), Room.draw(0, 10, "#".repeat(13))]
  cave = caves.generate(1, Settings { width: 80, height: 40, rooms, fill_sealed: true })
  expect summary(cave) == (1299, at(73, 4), at(3, 36), 120)
}

test "the larger part is kept" {
  settings = bare_map([wall(3)])
  expect caves.generate(1, settings) fails :cut_off(Point { x: 1, y: 1 }, Point { x: 4, y: 1 })
  expect caves.generate(1, filling(settings)).drawing() == """
    #########
    ####...<#
    ####....#
    ####>...#
    #########
    """
}

test "the first part is kept in a tie" {
  expect caves.generate(1, filling(bare_map([wall(4)]))).drawing() == """
    #########
    #..<#####
    #...#####
    #>..#####
    #########
    """
}

test "a tie goes by the parts' first cells, and not their first floor" {
  rooms: List<Room> = [Room.draw(1, 1, "???#...\n???#???\n??.#???")]
  expect caves.generate(1, Settings {
    ..filling(bare_map(rooms)),
    rock_percent: 100,
  }) fails :cut_off(Point { x: 5, y: 1 }, Point { x: 3, y: 3 })
}

test "locked floor that's sealed off is refused" {
  settings = bare_map([wall(3), Room.draw(2, 2, ".")])
  expect caves.generate(1, filling(settings)) fails :cut_off(
    Point { x: 2, y: 2 },
    Point { x: 4, y: 1 },
  )
  expect caves.generate(1, settings) fails :cut_off(Point { x: 1, y: 1 }, Point { x: 4, y: 1 })
}

test "the refusal names the first sealed lock in reading order, in any part and any room" {
  // The middle part is kept, and has the first locked floor of all.
  var rooms: List<Room> = [Room.draw(1, 1, "?#?.?#?\n?#???#?\n.#???#."), Room.draw(7, 2, ".")]
  if each(false, true) { rooms.reverse() }
  expect caves.generate(1, filling(bare_map(rooms))) fails :cut_off(
    Point { x: 7, y: 2 },
    Point { x: 3, y: 1 },
  )
}

test "a part's cells count, and not its floor" {
  settings = Settings { width: 40, height: 20, rooms: [wall_down(18, 1, 18)], fill_sealed: true }
  expect summary(caves.generate(1, settings)) == (123, at(36, 3), at(21, 7), 29)
}

test "a part with no floor isn't kept" {
  settings = Settings {
    ..bare_map([Room.draw(1, 1, "..#\n###")]),
    rock_percent: 100,
    fill_sealed: each(false, true),
  }

  expect summary(caves.generate(1, settings)) == (2, at(2, 1), at(1, 1), 1)
}

test "a part that only had pockets isn't kept" {
  settings = Settings { ..bare_map([Room.draw(1, 1, "..#\n###")]), min_chamber_size: 16 }
  expect summary(caves.generate(1, filling(settings))) == (2, at(2, 1), at(1, 1), 1)
}

test "there's too little floor if there's none, or the kept part has one cell" {
  solid = Settings { ..bare_map([wall(3)]), rock_percent: 100 }
  specks = bare_map([Room.draw(1, 1, "?#?#?#?\n#######\n#######")])
  expect caves.generate(1, filling(each(solid, specks))) fails :too_little_floor
}
