// Random numbers that depend only on the seed and a position, so that any number of them can be
// worked out side by side. A change here changes the cave of every seed that a game has saved.
import ./settings { Percent }
import ./boards { Layout }

// Each use of the numbers has its own range of y. The floor's starts at 0.
const hardness_y = 1 << 30
const corner_y = 1 << 31

const golden_ratio: u64 = 0x9e37_79b9_7f4a_7c15
const low_bits: u64 = 0x0101_0101_0101_0101
const high_bits: u64 = 0x8080_8080_8080_8080

pub type Noise { key: u64 }

// The seed is mixed first, so that nearby seeds have unrelated numbers.
pub fn Noise.new(seed: u64) -> Noise { Noise { key: mix(seed) } }

// Returns 64 random bits for a pair of numbers, each below 2^32.
inline fn Noise.at(self, x: Size, y: Size) -> u64 {
  mix(@key +% u64(y) *% (golden_ratio <<% 32) +% u64(x) *% golden_ratio)
}

// This is SplitMix64's output function.
inline fn mix(n: u64) -> u64 {
  a = (n ^ (n >> 30)) *% 0xbf58_476d_1ce4_e5b9
  b = (a ^ (a >> 27)) *% 0x94d0_49bb_1331_11eb
  b ^ (b >> 31)
}

// Returns a board of the cells that start as floor. It takes no notice of the outer wall.
pub fn Noise.floor(self, layout: Layout, rock_percent: Percent) -> List<u32> {
  claim result.size == layout.word_count()
  claim every y in 0..layout.height {
    every x in 0..layout.width {
      layout.holds(result, x, y) == @starts_as_floor(x, y, rock_percent)
    }
  }

  var board = layout.empty_board()
  threshold = u64((rock_percent * 128 + 50) / 100)
  for band in 0..layout.band_count() {
    invariant every y in 0..32 * band {
      every x in 0..layout.width { layout.bit_at(board, x, y) == (@roll(x, y) >= threshold) }
    }

    start = layout.band_start(band)
    @fill_band(band, threshold, edit board[start..start + layout.stride()])
  }

  board
}

// One random number serves a column of eight cells. The low seven bits of each of its bytes are a
// cell's roll, and the cell is floor if that's at least the threshold.
simd fn Noise.fill_band(self, band: Size, threshold: u64, edit words: [u32]) {
  require threshold <= 128, band < 1 << 28, words.size <= 1 << 28
  claim every x in 0..words.size / 8 * 8 { @is_word_of_floor(words[x], x, band, threshold) }

  for square in 0..words.size / 8 {
    var columns = [u64(0); 8]
    for quarter in 0..4 {
      invariant every x in 0..8 {
        @has_rolls(columns[x], square * 8 + x, band, quarter, threshold)
      }

      for x in 0..8 {
        columns[x] |= passing_rolls(@at(square * 8 + x, band * 4 + quarter), threshold, quarter)
      }
    }

    for x in 0..8 {
      invariant every k in 0..square * 8 + x { @is_word_of_floor(words[k], k, band, threshold) }

      proof rolls_make_a_word(self, columns[x], square * 8 + x, band, threshold)
      words[square * 8 + x] = as_word(columns[x])
    }
  }
}

// Sets this bit of each byte whose roll is at least the threshold.
inline fn passing_rolls(number: u64, threshold: u64, bit: Int) -> u64 {
  proved require threshold <= 128 and 0 <= bit < 4
  claim every k in 0..64 {
    has_bit(result, k) == (k % 8 == bit and roll_in(number, k / 8) >= threshold)
  }

  // A byte keeps its top bit unless the subtraction has to borrow it.
  compared = (number | high_bits) -% threshold * low_bits
  (compared & high_bits) >> (7 - bit)
}

// Returns a board of the cells where rock is hard to dig, which is half of them. One random number
// serves a square of 8 by 8 cells, with a byte for each row.
pub simd fn Noise.hard_rock(self, layout: Layout) -> List<u32> {
  var board = layout.empty_board()
  for band in 0..layout.band_count() {
    for square in 0..layout.stride() / 8 {
      var columns = [u64(0); 8]
      for quarter in 0..4 {
        bits = @at(square, hardness_y + band * 4 + quarter)
        for x in 0..8 { columns[x] |= ((bits >> x) & low_bits) <<% quarter }
      }

      edit words = board[layout.band_start(band) + square * 8..][..8]
      for x in 0..8 { words[x] = as_word(columns[x]) }
    }
  }

  board
}

// Moves bit q of byte n to bit 8 * q + n, for each q below 4. The other bits have to be 0.
inline fn as_word(bytes: u64) -> u32 {
  claim if every k in 0..64 { k % 8 < 4 or not has_bit(bytes, k) } {
    every y in 0..32 { has_bit(result, y) == has_bit(bytes, 8 * (y % 8) + y / 8) }
  } by bits

  folded = u32.wrap(bytes | (bytes >> 28))
  swap_bits(swap_bits(folded, 0x00aa_00aa, 7), 0x0000_cccc, 14)
}

// Swaps each of the mask's bits with the one that's this far above it.
inline fn swap_bits(word: u32, mask: u32, distance: Int) -> u32 {
  require 0 <= distance < 32

  changes = (word ^ (word >> distance)) & mask
  word ^ changes ^ (changes <<% distance)
}

// Returns a number from 0 to 3.
pub fn Noise.corner(self) -> Size { Size(@at(0, corner_y) % 4) }

// The claims above are written in terms of these definitions.

pub spec fn Noise.starts_as_floor(self, x: Int, y: Int, rock_percent: Int) -> Bool {
  @roll(x, y) >= (rock_percent * 128 + 50) / 100
}

// A cell's random number, from 0 to 127.
spec fn Noise.roll(self, x: Int, y: Int) -> Int {
  if 0 <= x < 1 << 32 and 0 <= y < 1 << 35 { roll_in(@at(x, y / 8), y % 8) } else { 0 }
}

spec fn roll_in(number: u64, byte: Int) -> Int {
  require 0 <= byte < 8

  (number >> (8 * byte)) & 127
}

// Whether bit q of byte n is the cell in row 8 * q + n of a band, for the first few q.
spec fn Noise.has_rolls(
  self,
  bytes: u64,
  x: Int,
  band: Int,
  quarters: Int,
  threshold: Int,
) -> Bool {
  every k in 0..64 {
    has_bit(bytes, k)
      == (k % 8 < quarters and @roll(x, 32 * band + 8 * (k % 8) + k / 8) >= threshold)
  }
}

spec fn Noise.is_word_of_floor(self, word: u32, x: Int, band: Int, threshold: Int) -> Bool {
  every y in 0..32 { has_bit(word, y) == (@roll(x, 32 * band + y) >= threshold) }
}

proof fn rolls_make_a_word(noise: Noise, bytes: u64, x: Int, band: Int, threshold: Int) {
  require noise.has_rolls(bytes, x, band, 4, threshold)
  claim noise.is_word_of_floor(as_word(bytes), x, band, threshold)
}
