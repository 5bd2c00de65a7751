const here = Point { x: 3, y: 4 }

test "each reason says what went wrong, and where" {
  expect "{Problem.lock_outside_map(here)}" == "a room locks (3, 4), which is outside the map"
  expect "{Problem.floor_on_outer_wall(here)}"
    == "a room has floor at (3, 4), which is in the outer wall"
  expect "{Problem.locks_disagree(here)}" == "(3, 4) is locked both as rock and as floor"
  expect "{Problem.too_little_floor}".contains("no room for an entrance and an exit")
  expect "{Problem.cut_off(here, Point { x: 9, y: 1 })}"
    == "locked rock blocks every passage between the floor at (3, 4) and at (9, 1)"
  expect "{Problem.door_blocked(here)}".starts_with("the door at (3, 4) is blocked")
  expect "{Problem.bad_entrance(here)}".starts_with("the entrance at (3, 4) has to be inside")
}
