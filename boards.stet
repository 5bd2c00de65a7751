// Sets of cells, at one bit for each cell.
//
// A word is a u32 that holds a column of 32 cells, with the top one in bit 0. A band is 32 rows of
// the map, with a word for each x, and a board is a list of words, band by band. So the words to a
// word's left and right are next to it in memory, and code that goes along a row can be vectorized.
import ./blocks { block_at, has_cells }
import ./points { Point, is_listed }
import ./settings { Side }

// Where a cell is kept in a board. The mask has just that cell's bit.
pub data Bit { word: Size, mask: u32 }

// A Bit in half the space, for the long lists of rock that routes go through.
pub type PackedBit = distinct Int where 0 <= it <= 1 << 56

// The row counts from the top of the word.
pub inline fn PackedBit.at(word: Int, row: Int) -> PackedBit { PackedBit(word * 32 + row) }

pub inline fn PackedBit.unpacked(self) -> Bit {
  Bit { word: Int(self) / 32, mask: u32(1) << (Int(self) % 32) }
}

// Says where each cell is in a board. There are empty words before and after the map, so that code
// can look at a word's neighbors without testing for an edge. The sides need none: a band's last
// word is next to the following band's first, but the outer wall keeps both of those empty.
pub data Layout { width: Side, height: Side }

// The range leaves no test for overflow in finding a cell's word.
type Band = Int where 0 <= it <= 1 << 23

// The number of words in a band, which is a whole number of blocks (see blocks.stet).
pub fn Layout.stride(self) -> Size { (@width + 15) / 16 * 16 }

pub fn Layout.band_count(self) -> Size { (@height + 31) / 32 }

// Returns the first word of a band, counting from the map's top one.
pub fn Layout.band_start(self, band: Band) -> Size { (band + 1) * @stride() + 16 }

pub fn Layout.word_count(self) -> Size { (@band_count() + 2) * @stride() + 32 }

// Returns how many shares to split work into, for threads. On a small map it would take longer to
// move the data between cores than to do the work on one.
pub fn Layout.share_count(self) -> Size {
  if @word_count() < 16_000 { 1 } else { 8 }
}

pub fn Layout.empty_board(self) -> List<u32> { List.filled(@word_count(), u32(0)) }

pub fn Layout.contains(self, point: Point) -> Bool {
  0 <= point.x < @width and 0 <= point.y < @height
}

pub fn Layout.is_outer_wall(self, point: Point) -> Bool {
  point.x == 0 or point.y == 0 or point.x == @width - 1 or point.y == @height - 1
}

pub fn Layout.bit_of(self, point: Point) -> Bit {
  require @contains(point)

  Bit { word: @band_start(point.y / 32) + point.x, mask: u32(1) << (point.y % 32) }
}

// Returns a block's top left cell. Block n is the 16 words from 16 * n on.
pub inline fn Layout.corner_of(self, block: Size) -> Point {
  across = @stride() / 16
  Point { x: (block - 1) % across * 16, y: ((block - 1) / across - 1) * 32 }
}

// Returns the fewest steps from a point to any cell of a block, through rock or not.
pub fn Layout.distance_to_block(self, point: Point, block: Size) -> Int {
  Point { x, y } = @corner_of(block)
  (point.x.clamp(x, x + 15) - point.x).abs() + (point.y.clamp(y, y + 31) - point.y).abs()
}

pub fn Layout.has(self, board: [u32], point: Point) -> Bool {
  claim result == @holds(board, point.x, point.y)

  if not @contains(point) { return false }
  bit = @bit_of(point)
  board[bit.word] & bit.mask != 0
}

// Returns the first of a board's cells in reading order that's wanted. It's quick if there are few.
pub simd fn Layout.first_where(self, board: [u32], is_wanted: fn(Point) -> Bool) -> Point? {
  claim if result is some(cell) { @has(board, cell) }

  var first: Point? = none
  for band in 0..@band_count() {
    for left in 0..@width by 16 {
      if not has_cells(block_at(board, (@band_start(band) + left) / 16)) { continue }
      for x in left..min(left + 16, @width) {
        cell = @first_in_word(board, band, x, is_wanted) else continue
        if cell.y < (first?.y else @height) { first = cell }
      }
    }

    if first is not none { break }
  }

  first
}

inline fn Layout.first_in_word(
  self,
  board: [u32],
  band: Size,
  x: Size,
  is_wanted: fn(Point) -> Bool,
) -> Point? {
  claim if result is some(cell) { cell.x == x and cell.y >= 0 and @bit_at(board, x, cell.y) }

  var rest = board[@band_start(band) + x]
  while rest != 0 {
    decreases rest

    cell = Point { x, y: 32 * band + rest.trailing_zeros() }
    if is_wanted(cell) { return cell }
    rest &= rest - 1
  }

  none
}

// The cells have to be on the map.
pub fn Layout.board_of(self, cells: [Point]) -> List<u32> {
  claim @is_board_of(result, cells)

  var board = @empty_board()
  for done, cell in cells {
    invariant @is_board_of(board, cells[..done])

    bit = @bit_of(cell)
    board[bit.word] |= bit.mask
  }

  board
}

// Returns the cells of a board that aren't in another.
pub fn difference(board: [u32], other: [u32]) -> List<u32> {
  require other.size == board.size
  claim result.size == board.size
  claim every word in 0..board.size { result[word] == board[word] & ~other[word] }

  List.filled_by(board.size, word => board[word] & ~other[word])
}

// Returns a copy of a board without some cells, which have to be on the map.
pub fn Layout.without(self, board: [u32], cells: [Point]) -> List<u32> {
  proved require @is_walled(board)
  claim @is_walled(result) and every y in 0..@height {
    every x in 0..@width {
      @holds(result, x, y) == (@holds(board, x, y) and not is_listed(cells, x, y))
    }
  }

  difference(board, @board_of(cells))
}

// Returns a board of all the cells but the outer wall.
pub fn Layout.interior(self) -> List<u32> {
  claim result.size == @word_count()
  claim every y in 0..32 * @band_count() {
    every x in 0..@stride() { @bit_at(result, x, y) == @is_inside_wall(x, y) }
  }

  var board = @empty_board()
  for band in 0..@band_count() {
    invariant every word in @band_start(band)..board.size { board[word] == 0 }

    start = @band_start(band)
    board[start + 1..start + @width - 1].fill(inner_rows(band, @height))
  }

  board
}

// Returns the cells of a band's word that lie between the top and bottom walls.
fn inner_rows(band: Size, height: Side) -> u32 {
  claim every bit in 0..32 { has_bit(result, bit) == (0 < band * 32 + bit < height - 1) }

  var cells: u32 = 0
  for bit in 0..32 {
    if 0 < band * 32 + bit < height - 1 { cells |= u32(1) << bit }
  }

  cells
}

// The claims about boards are written in terms of these definitions.

pub spec fn Layout.is_inside_wall(self, x: Int, y: Int) -> Bool {
  0 < x < @width - 1 and 0 < y < @height - 1
}

pub spec fn Layout.word_of(self, x: Int, y: Int) -> Int { (y / 32 + 1) * @stride() + 16 + x }

// A cell's bit. This also reads the spare cells that fill out the map's last blocks.
pub spec fn Layout.bit_at(self, board: [u32], x: Int, y: Int) -> Bool {
  word = @word_of(x, y)
  0 <= word < board.size and has_bit(board[word], y % 32)
}

// This is `has`, for a proof's numbers.
pub spec fn Layout.holds(self, board: [u32], x: Int, y: Int) -> Bool {
  0 <= x < @width and 0 <= y < @height and @bit_at(board, x, y)
}

// Whether a board has any of a cell's four neighbors.
pub spec fn Layout.borders(self, board: [u32], x: Int, y: Int) -> Bool {
  @holds(board, x, y - 1)
    or @holds(board, x, y + 1)
    or @holds(board, x - 1, y)
    or @holds(board, x + 1, y)
}

// Whether a board has nothing in the outer wall, or in the spare cells beyond it.
pub spec fn Layout.is_walled(self, board: [u32]) -> Bool {
  board.size == @word_count() and every y in 0..32 * @band_count() {
    every x in 0..@stride() {
      if @bit_at(board, x, y) { @is_inside_wall(x, y) }
    }
  }
}

pub spec fn Layout.is_board_of(self, board: [u32], cells: [Point]) -> Bool {
  board.size == @word_count() and every y in 0..@height {
    every x in 0..@width { @holds(board, x, y) == is_listed(cells, x, y) }
  }
}

pub spec fn Layout.is_subset(self, board: [u32], other: [u32]) -> Bool {
  every y in 0..@height {
    every x in 0..@width {
      if @holds(board, x, y) { @holds(other, x, y) }
    }
  }
}
