fn walk_from(start: Point, layout: Layout, cells: [Point]) -> Farthest? {
  farthest(layout, layout.board_of(cells), start)
}

const map = Layout { width: 100, height: 70 }

test "a walk from a cell of either color follows a corridor through several squares" {
  first = each(1, 2)
  across = List.filled_by(90, n => Point { x: first + n, y: 5 })
  down = List.filled_by(60, n => Point { x: first + 89, y: 6 + n })
  expect walk_from(across[0], map, across + down) == Farthest { cell: down[59], distance: 149 }
}

// This is the check that generate makes on every cave.
test "there's no answer if any floor is out of reach" {
  start = Point { x: 31, y: 31 }
  apart = each(Point { x: 32, y: 32 }, Point { x: 34, y: 31 }, Point { x: 98, y: 68 })
  expect walk_from(start, map, [start, Point { x: 30, y: 31 }, apart]) is none
}
