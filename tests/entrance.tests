// What a given entrance does to a cave, and where it's refused.
import caves { Cave, Point, Room, Rule, Settings, Stage }
import ./helpers { at, bare_cave, bare_map, gate, summary, wall }

fn filled_cave(take rooms: List<Room>, entrance: Point) -> Cave {
  caves.generate(1, Settings { ..bare_map(rooms, entrance), fill_sealed: true })
}

fn level(seed: u64, entrance: Point?) -> Cave {
  caves.generate(seed, Settings { width: 80, height: 40, entrance })
}

test "each of three levels starts under the exit of the one before, where there was rock" {
  expect level(1, none).exit == at(10, 2)
  expect summary(level(2, at(10, 2))) == (1643, at(10, 2), at(74, 1), 115)
  expect summary(level(3, at(74, 1))) == (1521, at(74, 1), at(12, 35), 122)
  expect not level(2, none).is_floor(10, 2) and not level(3, none).is_floor(74, 1)
}

test "the stairs line up through 500 levels" {
  var stairs = level(0, none).exit
  for seed in u64(1)..=500 {
    cave = level(seed, stairs)
    expect cave.entrance == stairs and cave.is_floor(stairs.x, stairs.y)
    stairs = cave.exit
  }
}

test "in the open, the corners tie for the exit" {
  expect summary(bare_cave(entrance: at(4, 2))) == (21, at(4, 2), at(1, 1), 4)
}

test "an entrance in rock is dug out, isn't a pocket, and is joined to other floor" {
  solid = Settings {
    ..bare_map(entrance: at(1, 2)),
    rock_percent: 100,
    min_chamber_size: 12,
    passage_radius: 0,
    fill_sealed: each(false, true),
  }

  expect caves.generate(1, solid) fails :too_little_floor
  cave = caves.generate(1, Settings { ..solid, rooms: [Room.draw(7, 2, ".")] })
  expect cave.exit_distance == 6
  expect cave.drawing() == """
    #########
    #########
    #<.....>#
    #########
    #########
    """
}

test "the rules count the entrance as floor" {
  schedule: List<Stage> = [Stage { rule: Rule.parse("B012345678/S01234568"), steps: 1 }]
  cave = caves.generate(1, Settings { ..bare_map(entrance: at(4, 2)), rock_percent: 100, schedule })
  expect cave.exit_distance == 2
  expect cave.drawing() == """
    #########
    ###>..###
    ###.<.###
    ###...###
    #########
    """
}

test "the entrance's area is area 0, even if it's the smaller" {
  cave = bare_cave([gate(5)], at(7, 1))
  expect cave.area_at(6, 1) == 0 and cave.area_at(1, 1) == 1 and cave.exit_distance == 8
  expect cave.drawing() == """
    #########
    #>...#.<#
    #....+..#
    #....#..#
    #########
    """
}

test "the entrance may be on a doorstep or a dot" {
  cave = bare_cave([gate(5), Room.draw(6, 2, each("?", "."))], at(6, 2))
  expect cave.area_at(6, 1) == 0 and cave.area_at(1, 1) == 1
  expect summary(cave) == (19, at(6, 2), at(1, 1), 6)
}

test "the largest area is numbered in reading order, like the others" {
  cave = caves.generate(1, Settings { ..bare_map([gate(3), gate(9)], at(11, 1)), width: 13 })
  expect cave.area_at(10, 1) == 0 and cave.area_at(1, 1) == 1 and cave.area_at(4, 1) == 2
}

test "an entrance that's sealed off is refused, as a dot would be" {
  expect bare_cave([wall(3)], at(2, 2)) fails :cut_off(Point { x: 1, y: 1 }, Point { x: 4, y: 1 })
  expect filled_cave([wall(3)], at(2, 2)) fails :cut_off(Point { x: 2, y: 2 }, Point { x: 4, y: 1 })
  expect summary(filled_cave([wall(3)], at(5, 2))) == (12, at(5, 2), at(7, 1), 3)
}

test "of a sealed entrance and a sealed dot, the first in reading order is named" {
  (entrance, dot) = each((at(2, 1), at(1, 2)), (at(1, 2), at(2, 1)))
  rooms: List<Room> = [wall(3), Room.draw(dot.x, dot.y, ".")]
  expect filled_cave(rooms, entrance) fails :cut_off(Point { x: 2, y: 1 }, Point { x: 4, y: 1 })
}

test "an entrance on a door or beyond the map is refused" {
  entrance = each(at(5, 2), at(9, 2), at(-1, 0), at(Int.max_value(), Int.min_value()))
  expect bare_cave([gate(5)], entrance) fails :bad_entrance(named) and named == entrance
}

test "locked rock and the outer wall aren't dug out for an entrance" {
  entrance = each(at(5, 1), at(0, 2), at(8, 2), at(3, 0), at(3, 4))
  expect bare_cave([gate(5)], entrance) fails :bad_entrance(named) and named == entrance
}

test "a bad entrance is reported after the rooms' faults, and before the cave's" {
  beyond = at(9, 2)
  expect bare_cave([gate(1)], beyond) fails :door_blocked(Point { x: 1, y: 2 })
  expect bare_cave([gate(4), wall(4)], beyond) fails :locks_disagree(Point { x: 4, y: 2 })
  expect bare_cave([wall(3)], beyond) fails :bad_entrance(_)
  expect caves.generate(1, Settings {
    ..bare_map(entrance: beyond),
    rock_percent: 100,
  }) fails :bad_entrance(_)
}

test "an entrance's pocket doesn't make a cave by itself" {
  settings = Settings { width: 16, height: 12, entrance: at(8, 6), fill_sealed: each(false, true) }
  expect caves.generate(202, settings) fails :too_little_floor
  cave = caves.generate(202, Settings { ..settings, min_chamber_size: 2 })
  expect cave.floor_count() == 2 and cave.exit == at(8, 7)
}

test "an entrance on a doorstep isn't lone, even if that's its whole chamber" {
  settings = Settings { ..bare_map([gate(5)], at(6, 2)), rock_percent: 100, min_chamber_size: 12 }
  expect summary(caves.generate(1, settings)) == (3, at(6, 2), at(4, 2), 2)
}

test "an entrance is lone one cell under min_chamber_size, unless a room locks some of its floor" {
  settings = Settings {
    ..bare_map(entrance: at(4, 2)),
    min_chamber_size: 22,
    fill_sealed: each(false, true),
  }

  cave = caves.generate(1, Settings { ..settings, min_chamber_size: 21 })
  expect summary(cave) == (21, at(4, 2), at(1, 1), 4)
  expect caves.generate(1, settings) fails :too_little_floor

  dot = each(Room.draw(4, 2, "."), Room.draw(1, 1, "."))
  expect caves.generate(1, Settings { ..settings, rooms: [dot] }).drawing() == cave.drawing()
}

// A wall runs right down the map, and leaves a few more cells on its right than on its left.
fn walled(width: caves.Side, height: caves.Side, entrance: Point?) -> Settings {
  rooms: List<Room> = [Room.draw(width / 2 - 1, 1, "#\n".repeat(height - 2))]
  Settings { width, height, rooms, entrance, fill_sealed: true }
}

test "a lone entrance that's sealed off doesn't get the cave filled" {
  settings = Settings { ..walled(80, 40, at(60, 20)), rock_percent: 65 }
  expect caves.generate(445, settings) fails :cut_off(Point { x: 60, y: 20 }, Point { x: 30, y: 3 })
  unfilled = Settings { ..settings, fill_sealed: false }
  expect caves.generate(445, unfilled) fails :cut_off(
    Point { x: 59, y: 20 },
    Point { x: 36, y: 14 },
  )
}

test "the seeds that aren't refused for a lone entrance give the caves that they always have" {
  settings = Settings { ..walled(80, 40, at(60, 20)), rock_percent: 65 }
  var cave_count = 0, cut_off_count = 0, too_little_count = 0, fingerprint: u64 = 0
  for seed in u64(0)..500 {
    cave = caves.generate(seed, settings) catch problem {
      cut_off_count += Int(problem is :cut_off(_, _))
      too_little_count += Int(problem is :too_little_floor)
      continue
    }

    cave_count += 1
    for symbol in cave.drawing().bytes {
      fingerprint = (fingerprint ^ u64(symbol)) *% 0x100_0000_01b3
    }
  }

  expect (cave_count, cut_off_count, too_little_count) == (426, 69, 5)
  expect fingerprint == 0x325f_a7c6_900b_8134
}

test "a lone entrance that's sealed off isn't blamed on the rules, though a dot is" {
  settings = Settings { ..walled(16, 12, at(12, 5)), fill_sealed: each(false, true) }
  expect caves.generate(10, settings) fails :cut_off(Point { x: 12, y: 5 }, Point { x: 4, y: 3 })

  var dotted = walled(16, 12, none)
  dotted.rooms.push(Room.draw(12, 5, "."))
  expect caves.generate(10, dotted) fails :too_little_floor
}

test "a lone entrance's chamber doesn't count in choosing the kept part" {
  settings = Settings { ..bare_map([wall(3), Room.draw(2, 2, ".")], at(5, 2)), fill_sealed: true }
  (large_enough, lone) =
    (Settings { ..settings, min_chamber_size: 12 }, Settings { ..settings, min_chamber_size: 13 })
  expect caves.generate(1, large_enough) fails :cut_off(Point { x: 2, y: 2 }, Point { x: 4, y: 1 })
  expect caves.generate(1, lone) fails :cut_off(Point { x: 5, y: 2 }, Point { x: 1, y: 1 })
}

test "a lone entrance can still be the first floor of a part that's kept for its other floor" {
  rooms: List<Room> = [wall(3), Room.draw(2, 2, ".????.")]
  solid = Settings { ..bare_map(rooms, at(4, 1)), rock_percent: 100, min_chamber_size: 12 }
  settings = Settings { ..solid, fill_sealed: true }
  expect caves.generate(1, settings) fails :cut_off(Point { x: 2, y: 2 }, Point { x: 4, y: 1 })
}
