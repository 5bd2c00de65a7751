// Random numbers that depend only on the seed and a position, so that any number of them can be
// worked out side by side. A change here changes the cave of every seed that a game has saved.
import ./settings { Percent }
import ./tiles { Layout, left_column, right_column }

// Each use of the numbers has its own range of y. The floor's starts at 0.
const hardness_y = 1 << 30
const corner_y = 1 << 31

pub type Noise { key: u64 }

// The seed is mixed first, so that nearby seeds have unrelated numbers.
pub fn Noise.new(seed: u64) -> Noise { Noise { key: mix(seed) } }

// Returns 64 random bits for a pair of numbers, each below 2^32.
inline fn Noise.at(self, x: Size, y: Size) -> u64 {
  mix(@key +% ((u64(y) <<% 32) | u64(x)) *% 0x9e37_79b9_7f4a_7c15)
}

// This is SplitMix64's output function.
inline fn mix(n: u64) -> u64 {
  a = (n ^ (n >> 30)) *% 0xbf58_476d_1ce4_e5b9
  b = (a ^ (a >> 27)) *% 0x94d0_49bb_1331_11eb
  b ^ (b >> 31)
}

// Returns a board of the cells that start as floor. It takes no notice of the outer wall.
pub fn Noise.floor(self, layout: Layout, rock_percent: Percent) -> List<u64> {
  var board = layout.empty_board()
  stride = layout.stride()
  threshold = u64((rock_percent * 128 + 50) / 100)
  for row in 1..layout.tile_rows() - 1 {
    @fill_row(row - 1, threshold, edit board[row * stride + 1..(row + 1) * stride - 1])
  }

  board
}

// One random number serves a column of a tile. The low seven bits of each of its bytes are a
// cell's roll, and the cell is floor if that's at least the threshold.
simd fn Noise.fill_row(self, row: Size, threshold: u64, edit tiles: [u64]) {
  require threshold <= 128, tiles.size < 1 << 28

  thresholds = threshold * left_column
  for index in 0..tiles.size {
    var cells: u64 = 0
    for column in 0..8 {
      // A byte keeps its top bit unless the subtraction has to borrow it.
      compared = (@at(index * 8 + column, row) | right_column) -% thresholds
      cells |= (compared & right_column) >> (7 - column)
    }

    tiles[index] = cells
  }
}

// Returns a board of the cells where rock is hard to dig, which is half of them.
pub simd fn Noise.hard_rock(self, layout: Layout) -> List<u64> {
  var board = layout.empty_board()
  stride = layout.stride()
  for row in 1..layout.tile_rows() - 1 {
    for column in 1..stride - 1 {
      board[row * stride + column] = @at(column - 1, hardness_y + row - 1)
    }
  }

  board
}

// Returns a number from 0 to 3.
pub fn Noise.corner(self) -> Size { Size(@at(0, corner_y) % 4) }
