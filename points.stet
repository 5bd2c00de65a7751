// The cells of a map.

// The top left cell is (0, 0), and y grows downward.
pub data Point { x: Int, y: Int }

Point is Shown {
  fn text(self) -> Text { "({@x}, {@y})" }
}
