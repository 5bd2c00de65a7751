// How doors are drawn, dug around and played.
import caves { Lock, Point, Room, Settings }
import ./helpers { area_sizes, at, bare_cave, bare_map, gate, wall }

test "in solid rock, a door's doorsteps are floor, and are joined around it" {
  cave = caves.generate(1, Settings { ..bare_map([Room.draw(4, 2, "+")]), rock_percent: 100 })
  expect cave.drawing() == """
    #########
    ##....<##
    ###.+.###
    ##>..####
    #########
    """
}

test "a door and a dot make a door, in either order" {
  other = Room.draw(5, 2, each(".", "+"))
  cave = bare_cave(if each(true, false) { [gate(5), other] } else { [other, gate(5)] })
  expect cave.doors == [at(5, 2)] and cave.drawing() == bare_cave([gate(5)]).drawing()
}

test "an editor can list doors in any order, and the cave has them in reading order" {
  locks = [at(3, 3), at(6, 1), at(3, 3), at(2, 1)].map(door => Lock { at: door, cell: :door })
  expect bare_cave([Room { locks }]).doors == [at(2, 1), at(6, 1), at(3, 3)]
}

test "a door is refused wherever a dot would be" {
  expect bare_cave([Room.draw(9, 2, "+")]) fails :lock_outside_map(Point { x: 9, y: 2 })
  expect bare_cave([Room.draw(4, 0, "+")]) fails :floor_on_outer_wall(Point { x: 4, y: 0 })
  expect bare_cave([gate(4), wall(4)]) fails :locks_disagree(Point { x: 4, y: 2 })
  expect bare_cave([wall(4), gate(4)]) fails :locks_disagree(Point { x: 4, y: 2 })
}

test "a door is blocked by the outer wall, by another door or by a corner" {
  expect bare_cave([gate(1)]) fails :door_blocked(Point { x: 1, y: 2 })
  expect bare_cave([Room.draw(4, 1, "##\n++\n##")]) fails :door_blocked(Point { x: 4, y: 2 })
  expect bare_cave([Room.draw(3, 1, "##\n#+")]) fails :door_blocked(Point { x: 4, y: 2 })
}

test "a later room's rock isn't a doorstep, and may block a door" {
  door = Room.draw(4, 2, "+")
  expect not bare_cave([door, Room.draw(5, 2, "#")]).is_floor(5, 2)
  expect bare_cave([gate(4), Room.draw(5, 2, "#")]) fails :door_blocked(Point { x: 4, y: 2 })
}

test "other bad locks are reported first, and then the first blocked door in reading order" {
  expect bare_cave([gate(1), Room.draw(8, 2, "+")]) fails :floor_on_outer_wall(Point { x: 8, y: 2 })
  expect bare_cave([gate(1), Room.draw(7, 1, "+")]) fails :door_blocked(Point { x: 7, y: 1 })
}

test "a sealed doorstep is refused, as a dot would be" {
  settings = Settings { ..bare_map([gate(2), wall(4)]), width: 13, fill_sealed: true }
  expect caves.generate(1, settings) fails :cut_off(Point { x: 1, y: 2 }, Point { x: 5, y: 1 })
}

test "the way goes around a room, and not through its doors" {
  settings = Settings {
    ..bare_map([Room.draw(3, 2, "#####\n+...+\n#####")]),
    width: 11,
    height: 7,
    rock_percent: 100,
    passage_radius: 0,
  }

  cave = caves.generate(1, settings)
  expect cave.exit_distance == 8
  expect cave.drawing() == """
    ###########
    ###########
    ###########
    ##.+...+<##
    ##.#####.##
    ##>......##
    ###########
    """
}

test "widening doesn't go through a door" {
  rooms: List<Room> = [gate(5), Room.draw(1, 1, ".")]
  cave = caves.generate(1, Settings { ..bare_map(rooms), rock_percent: 100, passage_radius: 99 })
  expect cave.floor_count() == 14 and not cave.is_floor(7, 2)
}

test "floor in another part is cut off, though floor behind a door isn't" {
  settings = Settings { ..bare_map([wall(2), gate(8)]), width: 13 }
  expect caves.generate(1, settings) fails :cut_off(Point { x: 1, y: 1 }, Point { x: 3, y: 1 })
  cave = caves.generate(1, Settings { ..settings, fill_sealed: true })
  expect cave.area_count() == 2
  expect cave.drawing() == """
    #############
    ###....<#..>#
    ###.....+...#
    ###.....#...#
    #############
    """
}

test "a refusal names the chamber that's largest with the doors shut" {
  settings = Settings { ..bare_map([gate(4), wall(7)]), width: 13 }
  expect caves.generate(1, settings) fails :cut_off(Point { x: 1, y: 1 }, Point { x: 8, y: 1 })
}

fn map_with_vault() -> Settings {
  vault = """
    #########
    #.......#
    +.......+
    #.......#
    #########
    """

  Settings { width: 80, height: 40, rooms: [Room.draw(35, 17, vault)] }
}

test "a vault is an area of its own" {
  cave = caves.generate(1, map_with_vault())
  expect cave.floor_count() == 1367 and area_sizes(cave) == [1344, 21]
  expect cave.doors == [at(35, 19), at(43, 19)]
  expect (cave.entrance, cave.exit, cave.exit_distance) == (at(73, 4), at(10, 2), 113)
}

test "with every seed, both of a vault's doors lead to the entrance's area" {
  for seed in u64(0)..500 {
    cave = caves.generate(seed, map_with_vault())
    expect cave.area_count() == 2 and cave.area_at(34, 19) == 0 and cave.area_at(44, 19) == 0
  }
}

test "the entrance is in the largest area" {
  cave = bare_cave([gate(5)])
  expect cave.exit_distance == 5 and cave.area_at(1, 1) == 0 and cave.area_at(6, 1) == 1
  for (x, y) in [(5, 1), (5, 2), (-1, 0)] { expect cave.area_at(x, y) is none }
  expect cave.drawing() == """
    #########
    #...<#.>#
    #....+..#
    #....#..#
    #########
    """
}

test "if areas tie, the entrance is in the first" {
  cave = bare_cave([gate(4)])
  expect (cave.entrance, cave.exit, cave.exit_distance) == (at(3, 1), at(7, 1), 6)
}

test "an area's rock counts toward its size, and a tie goes by first cells and not first floor" {
  rooms: List<Room> = [gate(each(4, 5)), Room.draw(6, 1, "..\n..\n..")]
  cave = caves.generate(1, Settings { ..bare_map(rooms), rock_percent: 100 })
  expect area_sizes(cave)[0] == 1 and cave.area_at(6, 1) == 1
}

test "the other areas are numbered by their first floor, and not their first cells" {
  rooms: List<Room> = [gate(3), gate(9), Room.draw(10, 1, ".")]
  cave = caves.generate(1, Settings { ..bare_map(rooms), width: 13, rock_percent: 100 })
  expect cave.area_at(4, 2) == 0 and cave.area_at(10, 2) == 1 and cave.area_at(2, 2) == 2
}

test "each leaf of a double door has its own doorsteps" {
  cave = caves.generate(1, Settings { ..bare_map([Room.draw(4, 1, "+\n+\n#")]), rock_percent: 100 })
  expect cave.area_count() == 2 and cave.exit_distance == 3
  expect cave.drawing() == """
    #########
    ###<+.###
    ###.+>###
    #########
    #########
    """
}

test "a door may divide nothing" {
  cave = bare_cave([Room.draw(4, 2, "+")])
  expect area_sizes(cave) == [20]
  expect (cave.entrance, cave.exit, cave.exit_distance) == (at(7, 1), at(1, 3), 8)
}

test "the exit may be on a door, and its mark wins" {
  // The bend on the right makes both ways to the door equally long.
  ring = Room.draw(1, 1, ".......\n.#####.\n.#...#.\n.+.#...")
  cave = caves.generate(1, Settings { ..bare_map([ring]), height: 6 })
  expect cave.doors == [cave.exit] and cave.area_at(2, 4) is none
  expect cave.drawing() == """
    #########
    #......<#
    #.#####.#
    #.#...#.#
    #.>.#...#
    #########
    """
}

test "with no doors, all floor is in area 0" (x: Int, y: Int) {
  cave = bare_cave([])
  expect cave.doors.is_empty() and area_sizes(cave) == [21]
  expect (cave.area_at(x, y) is some(0)) == cave.is_floor(x, y)
}
