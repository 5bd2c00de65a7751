// The cells of a map.

// The top left cell is (0, 0), and y grows downward.
pub data Point { x: Int, y: Int }

Point is Shown {
  fn text(self) -> Text { "({@x}, {@y})" }
}

// A cell of the map as one number, so that comparing two gives their reading order.
pub type Position = distinct Int where 0 <= it <= 1 << 56

pub inline fn Position.at(x: Int, y: Int) -> Position { Position(y * (1 << 28) + x) }

pub inline fn Position.point(self) -> Point {
  Point { x: Int(self) % (1 << 28), y: Int(self) >> 28 }
}

// Sorts some cells, and drops any repeats.
pub fn in_reading_order(cells: [Point]) -> List<Point> {
  claim every cell in cells { is_listed(result, cell.x, cell.y) }
  claim every cell in result { is_listed(cells, cell.x, cell.y) }
  claim is_in_reading_order(result)

  var places = cells.map(cell => (cell.y, cell.x))
  places.sort()
  places.dedup()
  places.map(((y, x)) => Point { x, y })
}

// The claims about lists of cells are written in terms of these definitions.

pub spec fn is_listed(cells: [Point], x: Int, y: Int) -> Bool {
  any cell in cells { cell.x == x and cell.y == y }
}

// This also rules out repeats.
pub spec fn is_in_reading_order(cells: [Point]) -> Bool {
  every n in 1..cells.size { (cells[n - 1].y, cells[n - 1].x) < (cells[n].y, cells[n].x) }
}

pub spec fn is_beside_any(cells: [Point], x: Int, y: Int) -> Bool {
  is_listed(cells, x, y - 1)
    or is_listed(cells, x, y + 1)
    or is_listed(cells, x - 1, y)
    or is_listed(cells, x + 1, y)
}
