// The cells of a map.

// The top left cell is (0, 0), and y grows downward.
pub data Point { x: Int, y: Int }

Point is Shown {
  fn text(self) -> Text { "({@x}, {@y})" }
}

// A cell of the map as one number, so that comparing two gives their reading order.
pub type Position = distinct Int where 0 <= it <= 1 << 56

pub inline fn Position.at(x: Int, y: Int) -> Position { Position(y * (1 << 28) + x) }

pub inline fn Position.point(self) -> Point {
  Point { x: Int(self) % (1 << 28), y: Int(self) >> 28 }
}
