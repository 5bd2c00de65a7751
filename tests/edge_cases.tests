// Answers that cut across the features: the smallest maps, settings that mean the same, and designs
// that use several features at once.
import caves { InvalidDrawing, Point, Room, Rule, Settings, Stage }
import ./helpers { area_sizes, at, bare_map, gate, hollow_block, summary, wall }

const usual = Settings { width: 80, height: 40 }

test "the smallest cave has two cells" {
  hall = Settings { width: 4, height: 3, rock_percent: 0, schedule: [], min_chamber_size: 2 }
  cave = caves.generate(1, hall)
  expect cave.drawing() == "####\n#><#\n####" and cave.exit_distance == 1

  one_cell = Settings { ..hall, width: 3, min_chamber_size: 0 }
  expect caves.generate(1, one_cell) fails :too_little_floor
  expect caves.generate(1, Settings { ..hall, min_chamber_size: 3 }) fails :too_little_floor
}

test "a stage may be split, or have no steps" {
  cave = caves.generate(1, usual)
  expect summary(cave) == (1377, at(73, 4), at(10, 2), 127)

  schedule: List<Stage> = [
    Stage { rule: Rule.smooth(), steps: 2 },
    Stage { rule: Rule.erode(), steps: 0 },
    Stage { rule: Rule.smooth(), steps: 3 },
  ]

  expect caves.generate(1, Settings { ..usual, schedule }).drawing() == cave.drawing()
}

test "a cave can be pasted back as a room, once its ends are dots" {
  drawing = caves.generate(1, usual).drawing()
  expect Room.draw(0, 0, drawing) fails InvalidDrawing { line: 3, column: 11 }

  room = Room.draw(0, 0, drawing.replace("<", ".").replace(">", "."))
  pasted = caves.generate(2, Settings { ..usual, rooms: [room], entrance: at(73, 4) })
  expect pasted.drawing() == drawing
}

test "resizing a map keeps the noise" {
  settings = Settings { width: 20, height: 10, rock_percent: 10, schedule: [] }
  small = caves.generate(1, settings)
  large = caves.generate(1, Settings { ..settings, width: 40, height: 20 })
  expect small.floor_count() == 125 and large.floor_count() == 615
  for y in 1..=8 {
    for x in 1..=18 { expect small.is_floor(x, y) == large.is_floor(x, y) }
  }
}

test "the first bad lock goes by the order of the rooms" {
  (dot, rock) = (Room.draw(4, 4, "."), Room.draw(9, 0, "#"))
  expect caves.generate(1, bare_map([dot, rock])) fails :floor_on_outer_wall(Point { x: 4, y: 4 })
  expect caves.generate(1, bare_map([rock, dot])) fails :lock_outside_map(Point { x: 9, y: 0 })
}

test "a sealed doorstep above a door is named before the door" {
  settings = bare_map([Room.draw(1, 2, "#+"), wall(3)])
  filling = Settings { ..settings, fill_sealed: true }
  expect caves.generate(1, filling) fails :cut_off(Point { x: 2, y: 1 }, Point { x: 4, y: 1 })
  expect caves.generate(1, settings) fails :cut_off(Point { x: 1, y: 1 }, Point { x: 4, y: 1 })
}

test "a lone entrance is joined to a door, unless it's sealed off" {
  solid = Settings {
    ..bare_map([gate(4)], at(7, 1)),
    rock_percent: 100,
    min_chamber_size: 12,
    passage_radius: 0,
    fill_sealed: each(false, true),
  }

  cave = caves.generate(1, solid)
  expect cave.exit_distance == 5 and area_sizes(cave)[0] == 4 and cave.area_at(3, 2) == 1
  expect cave.drawing() == """
    #########
    #######<#
    ###>+...#
    #########
    #########
    """

  walled = Settings { ..solid, rooms: [gate(2), wall(4)], entrance: at(7, 2) }
  expect caves.generate(1, walled) fails :cut_off(Point { x: 7, y: 2 }, Point { x: 1, y: 2 })
}

test "sealed floor, a door and an entrance in one design" {
  with_door = """
    #########
    #???????#
    +???????#
    #???????#
    #???????#
    #???????#
    #########
    """

  rooms: List<Room> = [hollow_block(), Room.draw(55, 10, with_door)]
  settings = Settings { ..usual, rooms, entrance: at(61, 14) }
  expect caves.generate(0, settings) fails :cut_off(Point { x: 35, y: 17 }, Point { x: 24, y: 1 })

  cave = caves.generate(0, Settings { ..settings, fill_sealed: true })
  expect summary(cave) == (1392, at(61, 14), at(12, 4), 105) and area_sizes(cave) == [17, 1374]
}
