// How doors are drawn, dug around and played.
import caves { Cave, Coordinate, Lock, Point, Room, Settings }

fn at(x: Int, y: Int) -> Point { Point { x, y } }

fn gate(x: Coordinate) -> Room { Room.draw(x, 1, "#\n+\n#") }

fn wall(x: Coordinate) -> Room { Room.draw(x, 1, "#\n#\n#") }

fn bare_map(take rooms: List<Room>) -> Settings {
  Settings { width: 9, height: 5, rock_percent: 0, schedule: [], min_chamber_size: 1, rooms }
}

fn bare_cave(take rooms: List<Room>) -> Cave { caves.generate(1, bare_map(rooms)) }

test "in solid rock, a door's doorsteps are floor, and are joined around it" {
  cave = caves.generate(1, Settings { ..bare_map([Room.draw(4, 2, "+")]), rock_percent: 100 })
  expect cave.drawing() == """
    #########
    ##....<##
    ###.+.###
    ##>..####
    #########
    """
}

test "a door and a dot make a door, in either order" {
  other = Room.draw(5, 2, each(".", "+"))
  cave = bare_cave(if each(true, false) { [gate(5), other] } else { [other, gate(5)] })
  expect cave.doors == [at(5, 2)] and cave.drawing() == bare_cave([gate(5)]).drawing()
}

test "an editor can list doors in any order, and the cave has them in reading order" {
  locks = [at(3, 3), at(6, 1), at(3, 3), at(2, 1)].map(door => Lock { at: door, cell: :door })
  expect bare_cave([Room { locks }]).doors == [at(2, 1), at(6, 1), at(3, 3)]
}

test "a door is refused wherever a dot would be" {
  expect bare_cave([Room.draw(9, 2, "+")]) fails :lock_outside_map(Point { x: 9, y: 2 })
  expect bare_cave([Room.draw(4, 0, "+")]) fails :floor_on_outer_wall(Point { x: 4, y: 0 })
  expect bare_cave([gate(4), wall(4)]) fails :locks_disagree(Point { x: 4, y: 2 })
  expect bare_cave([wall(4), gate(4)]) fails :locks_disagree(Point { x: 4, y: 2 })
}

test "a door is blocked by the outer wall, by another door or by a corner" {
  expect bare_cave([gate(1)]) fails :door_blocked(Point { x: 1, y: 2 })
  expect bare_cave([Room.draw(4, 1, "##\n++\n##")]) fails :door_blocked(Point { x: 4, y: 2 })
  expect bare_cave([Room.draw(3, 1, "##\n#+")]) fails :door_blocked(Point { x: 4, y: 2 })
}

test "a later room's rock isn't a doorstep, and may block a door" {
  door = Room.draw(4, 2, "+")
  expect not bare_cave([door, Room.draw(5, 2, "#")]).is_floor(5, 2)
  expect bare_cave([gate(4), Room.draw(5, 2, "#")]) fails :door_blocked(Point { x: 4, y: 2 })
}

test "other bad locks are reported first, and then the first blocked door in reading order" {
  expect bare_cave([gate(1), Room.draw(8, 2, "+")]) fails :floor_on_outer_wall(Point { x: 8, y: 2 })
  expect bare_cave([gate(1), Room.draw(7, 1, "+")]) fails :door_blocked(Point { x: 7, y: 1 })
}

test "a sealed doorstep is refused, as a dot would be" {
  settings = Settings { ..bare_map([gate(2), wall(4)]), width: 13, fill_sealed: true }
  expect caves.generate(1, settings) fails :cut_off(Point { x: 1, y: 2 }, Point { x: 5, y: 1 })
}

test "the way goes around a room, and not through its doors" {
  settings = Settings {
    ..bare_map([Room.draw(3, 2, "#####\n+...+\n#####")]),
    width: 11,
    height: 7,
    rock_percent: 100,
    passage_radius: 0,
  }

  cave = caves.generate(1, settings)
  expect cave.exit_distance == 8
  expect cave.drawing() == """
    ###########
    ###########
    ###########
    ##.+...+<##
    ##.#####.##
    ##>......##
    ###########
    """
}

test "widening doesn't go through a door" {
  rooms: List<Room> = [gate(5), Room.draw(1, 1, ".")]
  cave = caves.generate(1, Settings { ..bare_map(rooms), rock_percent: 100, passage_radius: 99 })
  expect cave.floor_count() == 14 and not cave.is_floor(7, 2)
}

test "floor in another part is cut off, though floor behind a door isn't" {
  settings = Settings { ..bare_map([wall(2), gate(8)]), width: 13 }
  expect caves.generate(1, settings) fails :cut_off(Point { x: 1, y: 1 }, Point { x: 3, y: 1 })
}

test "a refusal names the chamber that's largest with the doors shut" {
  settings = Settings { ..bare_map([gate(4), wall(7)]), width: 13 }
  expect caves.generate(1, settings) fails :cut_off(Point { x: 1, y: 1 }, Point { x: 8, y: 1 })
}
