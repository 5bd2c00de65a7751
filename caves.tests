// The drawing, without the entrance and the exit.
fn Cave.outline(self) -> Text { @drawing().replace("<", ".").replace(">", ".") }

test "with no rock in the noise, only the outer wall is left" {
  cave = generate(1, Settings { width: 10, height: 4, rock_percent: 0, schedule: [] })
  expect cave.outline() == """
    ##########
    #........#
    #........#
    ##########
    """
}

test "everything beyond the map is rock" (x: Int, y: Int) {
  cave = generate(1, Settings {
    width: 5,
    height: 4,
    rock_percent: 0,
    schedule: [],
    min_chamber_size: 0,
  })

  expect cave.is_floor(x, y) == (1 <= x <= 3 and 1 <= y <= 2)
}

fn empty_hall_after(take schedule: List<Stage>) -> Text {
  generate(1, Settings { width: 7, height: 5, rock_percent: 0, schedule, min_chamber_size: 0 })
    .outline()
}

test "the outer wall counts as rock, so smoothing rounds a hall's corners" {
  expect empty_hall_after([Stage { rule: Rule.smooth(), steps: 1 }]) == """
    #######
    ##...##
    #.....#
    ##...##
    #######
    """
}

test "stages run in order" {
  smooth = Stage { rule: Rule.smooth(), steps: 1 }
  clear = Stage { rule: Rule.parse("B/S"), steps: 1 }
  expect empty_hall_after([smooth, clear]) == empty_hall_after([])
  expect empty_hall_after([clear, smooth]) == empty_hall_after([smooth])
}

test "a room outlasts rules that would clear it or bury it" {
  settings = Settings {
    width: 6,
    height: 4,
    min_chamber_size: 0,
    rooms: [Room.draw(1, 1, "#..")],
    schedule: [Stage { rule: Rule.parse("B/S"), steps: 1 }],
  }

  expect generate(1, settings).outline() == "######\n##...#\n#....#\n######"

  bury = Stage { rule: Rule.parse("B012345678/S012345678"), steps: 1 }
  buried = generate(1, Settings { ..settings, schedule: [bury] })
  expect buried.outline() == "######\n##..##\n######\n######"
}

fn hall_with(take rooms: List<Room>) -> Cave {
  generate(1, Settings { width: 8, height: 6, rock_percent: 0, schedule: [], rooms })
}

test "a room that doesn't fit is refused" {
  expect hall_with([Room.draw(7, 2, "##")]) fails :lock_outside_map(Point { x: 8, y: 2 })
  expect hall_with([Room.draw(2, 5, "#.")]) fails :floor_on_outer_wall(Point { x: 3, y: 5 })
  expect hall_with([Room.draw(7, 5, "#??\n???")]) succeeds
}

fn hall_with_centered(row: Str) -> Cave { hall_with([Room.draw((8 - row.size) / 2, 2, row)]) }

test "a centered room may be wider than the map, but its locks may not" {
  expect not hall_with_centered("????##????").is_floor(3, 2)
  expect hall_with_centered("##########") fails :lock_outside_map(Point { x: -1, y: 2 })
}

test "rooms may overlap only where they agree" {
  wall = Room.draw(2, 2, "##")
  gap = Room.draw(3, 2, ".")
  expect hall_with([wall, wall]) succeeds
  expect hall_with([wall, gap]) fails :locks_disagree(Point { x: 3, y: 2 })
  expect hall_with([gap, wall]) fails :locks_disagree(Point { x: 3, y: 2 })
}

test "a pocket is filled if it's under the size, unless it has locked floor" {
  // The wall leaves four cells on the left, and six on the right.
  wall = Room.draw(3, 1, "#\n#")
  settings = Settings { width: 8, height: 4, rock_percent: 0, schedule: [], rooms: [wall] }
  expect generate(1, Settings { ..settings, min_chamber_size: 5 }).floor_count() == 6
  expect generate(1, Settings { ..settings, min_chamber_size: 6 }).floor_count() == 6

  rooms: List<Room> = [wall, Room.draw(1, 1, ".")]
  cave = generate(1, Settings { ..settings, rooms, min_chamber_size: 7 })
  expect cave.floor_count() == 4 and cave.is_floor(2, 2)
}

test "the largest chamber can be a pocket" {
  settings = Settings { width: 5, height: 5, rock_percent: 0, schedule: [] }
  expect generate(1, settings) fails :too_little_floor
  expect generate(1, Settings { ..settings, min_chamber_size: 9 }).floor_count() == 9
}

// The noise is all rock, so the only floor is the rooms' and the passages'.
fn rock_with(take rooms: List<Room>, passage_radius: Size = 0) -> Cave {
  generate(1, Settings { width: 12, height: 7, rock_percent: 100, rooms, passage_radius })
}

test "a passage winds around hard rock, and is widened by its radius" {
  ends = Room.draw(2, 3, ".??????.")
  expect rock_with([ends]).outline() == """
    ############
    ############
    ############
    ##.#####..##
    ##..###..###
    ###.....####
    ############
    """

  expect rock_with([ends], passage_radius: 1).outline() == """
    ############
    ############
    ########.###
    ##..###...##
    #.........##
    ##.......###
    ############
    """
}

test "a passage goes around a room to reach its gap" {
  room = Room.draw(2, 1, "###\n..#\n###")
  expect rock_with([room, Room.draw(5, 2, ".")]).outline() == """
    ############
    ############
    #...#.######
    #.###.######
    #...#.######
    ###...######
    ############
    """
}

test "a dot in a room's wall may face rock" {
  cave = rock_with([Room.draw(3, 2, "###\n...\n###"), Room.draw(1, 3, ".")])
  expect cave.outline().lines()[3] == "#.....######"
}

test "widening doesn't reach through a locked wall" {
  cave = rock_with([Room.draw(1, 2, ".????????.\n##########")], passage_radius: 1 << 50)
  expect cave.floor_count() == 20
}

test "a room with no gap is refused" {
  rooms: List<Room> = [Room.draw(6, 2, "?#?\n#.#\n?#?"), Room.draw(1, 1, "..")]
  expect rock_with(rooms) fails :cut_off(Point { x: 7, y: 3 }, Point { x: 1, y: 1 })
}

expect rock_with([]) fails :too_little_floor

test "the exit is the longest walk away, and not the farthest in a straight line" {
  // This seed puts the entrance on the right.
  cave = rock_with([Room.draw(1, 1, "..........\n.#########\n..........")])
  expect cave.exit_distance == 20
  expect cave.drawing() == """
    ############
    #.........<#
    #.##########
    #.........>#
    ############
    ############
    ############
    """
}

test "the seed picks the corner that the entrance is in" {
  settings = Settings { width: 9, height: 9, rock_percent: 0, schedule: [] }
  expect Set.of(List.filled_by(30, seed => generate(u64(seed), settings).entrance)).size == 4
}

test "it takes two cells to hold an entrance and an exit" {
  expect rock_with([Room.draw(4, 4, ".")]) fails :too_little_floor
  expect rock_with([Room.draw(4, 4, "..")]).exit_distance == 1
}
