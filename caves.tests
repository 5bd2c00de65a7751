test "with no rock in the noise, only the outer wall is left" {
  cave = generate(1, Settings { width: 10, height: 4, rock_percent: 0 })
  expect cave.drawing() == """
    ##########
    #........#
    #........#
    ##########
    """
}

test "everything beyond the map is rock" (x: Int, y: Int) {
  cave = generate(1, Settings { width: 5, height: 4, rock_percent: 0 })
  expect cave.is_floor(x, y) == (1 <= x <= 3 and 1 <= y <= 2)
}
