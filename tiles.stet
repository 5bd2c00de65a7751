// Sets of cells, at one bit for each cell.
//
// A tile is a u64 that holds a square of 8 by 8 cells, with cell (x, y) in bit 8 * y + x. A board
// is a list of tiles, row by row. Squares suit searches better than rows of 64 do, since the front
// of a search crosses several cells of a square at once, whichever way it's heading.
import ./settings { Point, Side }

pub const left_column: u64 = 0x0101_0101_0101_0101
pub const right_column: u64 = 0x8080_8080_8080_8080

// Some of the cells of one tile.
pub data Patch { tile: Size, cells: u64 }

// Keeps only the first of the cells, in reading order.
pub inline fn Patch.first_cell(self) -> Patch {
  Patch { tile: @tile, cells: @cells & (0 -% @cells) }
}

// Returns the cells of the same tile that are one step from any of these.
pub inline fn spread(cells: u64) -> u64 {
  (cells >> 8) | (cells <<% 8) | ((cells >> 1) & ~right_column) | ((cells <<% 1) & ~left_column)
}

// These four return the cells that are one step from a patch, over one edge of its tile.
pub inline fn Patch.over_top(self, stride: Size) -> Patch {
  Patch { tile: @tile - stride, cells: @cells <<% 56 }
}

pub inline fn Patch.over_bottom(self, stride: Size) -> Patch {
  Patch { tile: @tile + stride, cells: @cells >> 56 }
}

pub inline fn Patch.over_left(self) -> Patch {
  Patch { tile: @tile - 1, cells: (@cells & left_column) << 7 }
}

pub inline fn Patch.over_right(self) -> Patch {
  Patch { tile: @tile + 1, cells: (@cells & right_column) >> 7 }
}

// Says where each cell is in a board. A ring of empty tiles surrounds the map, so that code can
// look at a tile's neighbors without testing for an edge.
pub data Layout { width: Side, height: Side }

// The number of tiles in a row of a board.
pub fn Layout.stride(self) -> Size { (@width + 7) / 8 + 2 }

pub fn Layout.tile_rows(self) -> Size { (@height + 7) / 8 + 2 }

pub fn Layout.tile_count(self) -> Size { @stride() * @tile_rows() }

pub fn Layout.empty_board(self) -> List<u64> { List.filled(@tile_count(), u64(0)) }

pub fn Layout.contains(self, point: Point) -> Bool {
  0 <= point.x < @width and 0 <= point.y < @height
}

pub fn Layout.is_outer_wall(self, point: Point) -> Bool {
  point.x == 0 or point.y == 0 or point.x == @width - 1 or point.y == @height - 1
}

pub fn Layout.patch_at(self, point: Point) -> Patch {
  require @contains(point)

  Patch {
    tile: (point.y / 8 + 1) * @stride() + point.x / 8 + 1,
    cells: u64(1) << (point.y % 8 * 8 + point.x % 8),
  }
}

// Returns the first of a patch's cells, in reading order.
pub fn Layout.first_point(self, patch: Patch) -> Point {
  require patch.cells != 0

  bit = patch.cells.trailing_zeros()
  Point {
    x: (patch.tile % @stride() - 1) * 8 + bit % 8,
    y: (patch.tile / @stride() - 1) * 8 + bit / 8,
  }
}

pub fn Layout.has(self, board: [u64], point: Point) -> Bool {
  if not @contains(point) { return false }
  patch = @patch_at(point)
  board[patch.tile] & patch.cells != 0
}

// Returns a board of all the cells but the outer wall.
pub fn Layout.interior(self) -> List<u64> {
  claim result.size == @tile_count()
  claim every point: Point {
    if @is_outer_wall(point) { not @has(result, point) }
  }

  var board = @empty_board()
  stride = @stride()
  columns = List.filled_by(stride, column => inner_columns(column, @width))
  for row in 0..@tile_rows() {
    rows = inner_rows(row, @height)
    for column, cells in columns { board[row * stride + column] = cells & rows }
  }

  board
}

// Whether a column or a row of a tile lies between the two walls.
fn is_inner(tile: Size, line: Size, side: Side) -> Bool { 0 < (tile - 1) * 8 + line < side - 1 }

fn inner_columns(tile: Size, width: Side) -> u64 {
  claim every bit in 0..64 { has_bit(result, bit) == is_inner(tile, bit % 8, width) }

  var cells: u64 = 0
  for x in 0..8 {
    if is_inner(tile, x, width) { cells |= left_column << x }
  }

  cells
}

fn inner_rows(tile: Size, height: Side) -> u64 {
  claim every bit in 0..64 { has_bit(result, bit) == is_inner(tile, bit / 8, height) }

  var cells: u64 = 0
  for y in 0..8 {
    if is_inner(tile, y, height) { cells |= u64(0xff) << (y * 8) }
  }

  cells
}
