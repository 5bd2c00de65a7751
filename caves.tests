test "with no rock in the noise, only the outer wall is left" {
  cave = generate(1, Settings { width: 10, height: 4, rock_percent: 0, schedule: [] })
  expect cave.drawing() == """
    ##########
    #........#
    #........#
    ##########
    """
}

test "everything beyond the map is rock" (x: Int, y: Int) {
  cave = generate(1, Settings { width: 5, height: 4, rock_percent: 0, schedule: [] })
  expect cave.is_floor(x, y) == (1 <= x <= 3 and 1 <= y <= 2)
}

fn empty_hall_after(take schedule: List<Stage>) -> Text {
  generate(1, Settings { width: 7, height: 5, rock_percent: 0, schedule }).drawing()
}

test "the outer wall counts as rock, so smoothing rounds a hall's corners" {
  expect empty_hall_after([Stage { rule: Rule.smooth(), steps: 1 }]) == """
    #######
    ##...##
    #.....#
    ##...##
    #######
    """
}

test "stages run in order" {
  smooth = Stage { rule: Rule.smooth(), steps: 1 }
  clear = Stage { rule: Rule.parse("B/S"), steps: 1 }
  expect empty_hall_after([smooth, clear]) == empty_hall_after([])
  expect empty_hall_after([clear, smooth]) == empty_hall_after([smooth])
}
