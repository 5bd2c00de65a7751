// The drawing starts just inside the outer wall of a map that fits it.
fn separate_in(drawing: Str, a: Point, b: Point) -> Bool {
  lines = drawing.lines()
  rooms: List<Room> = [Room.draw(1, 1, drawing)]
  layout = Layout { width: lines[0].size + 2, height: lines.size + 2 }
  separate(Locks(layout, rooms), a, b, proof_only(rooms))
}

const top_left = Point { x: 1, y: 1 }
const bottom_right = Point { x: 3, y: 3 }

test "a wall separates two cells, even if it's diagonal" {
  expect separate_in(
    each("?#?\n?#?\n?#?", "???\n###\n???", "??#\n?#?\n#??"),
    top_left,
    bottom_right,
  )
}

test "a way around in all four directions is found" {
  spiral = "?????\n####?\n???#?\n?###?\n?????"
  expect not separate_in(spiral, top_left, Point { x: 3, y: 3 })
}

test "a cell of locked rock isn't floor that's cut off" {
  expect not separate_in(each("##?\n?#?\n?#?", "?#?\n?#?\n?##"), top_left, bottom_right)
}
