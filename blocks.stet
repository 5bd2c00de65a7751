// The searches work on blocks. A block is 16 words side by side, which is 16 by 32 cells, and fills
// one AVX-512 register or two of AVX2's. Each loop here becomes an instruction or a few, once it's
// inlined in a simd function.

pub type Block = [u32; 16]

pub const no_cells: Block = [0; 16]

pub const top_row: u32 = 1
pub const bottom_row: u32 = 1 << 31

pub spec fn has_cell(block: Block, x: Int, y: Int) -> Bool {
  0 <= x < 16 and 0 <= y < 32 and has_bit(block[x], y)
}

pub spec fn is_empty(block: Block) -> Bool {
  every x in 0..16 {
    every y in 0..32 { not has_cell(block, x, y) }
  }
}

pub inline fn union(a: Block, b: Block) -> Block {
  claim every x in 0..16 { result[x] == a[x] | b[x] }

  var cells = no_cells
  for x in 0..16 { cells[x] = a[x] | b[x] }
  cells
}

pub inline fn intersection(a: Block, b: Block) -> Block {
  claim every x in 0..16 { result[x] == a[x] & b[x] }

  var cells = no_cells
  for x in 0..16 { cells[x] = a[x] & b[x] }
  cells
}

pub inline fn difference(a: Block, b: Block) -> Block {
  claim every x in 0..16 { result[x] == a[x] & ~b[x] }

  var cells = no_cells
  for x in 0..16 { cells[x] = a[x] & ~b[x] }
  cells
}

// Returns the cells that are in these rows, given as a bit for each.
pub inline fn in_rows(block: Block, rows: u32) -> Block {
  claim every x in 0..16 { result[x] == block[x] & rows }

  var cells = no_cells
  for x in 0..16 { cells[x] = block[x] & rows }
  cells
}

// Returns a bit for each column that has any of the cells.
pub inline fn columns(block: Block) -> u32 {
  claim every x in 0..32 { has_bit(result, x) == (x < 16 and block[x] != 0) }

  var found: u32 = 0
  for x in 0..16 {
    found |= if block[x] != 0 { u32(1) << x } else { 0 }
  }

  found
}

// Returns a bit for each row that has any of the cells.
pub inline fn rows(block: Block) -> u32 {
  claim every y in 0..32 {
    has_bit(result, y) == any x in 0..16 { has_cell(block, x, y) }
  }

  var found: u32 = 0
  for x in 0..16 { found |= block[x] }
  found
}

pub inline fn has_cells(block: Block) -> Bool {
  claim result == not is_empty(block)

  columns(block) != 0
}

// Returns the x and y of the first cell in reading order.
pub inline fn first_cell(block: Block) -> (Int, Int) {
  claim if not is_empty(block) { has_cell(block, result.0, result.1) }

  y = rows(block).trailing_zeros()
  (columns(in_rows(block, u32(1) << y)).trailing_zeros(), y)
}

// These four give each cell the value of its neighbor on one side, which may be in the next block.
pub inline fn from_above(block: Block, above: Block) -> Block {
  claim every x in 0..16 { result[x] == (block[x] <<% 1) | (above[x] >> 31) }

  var cells = no_cells
  for x in 0..16 { cells[x] = (block[x] <<% 1) | (above[x] >> 31) }
  cells
}

pub inline fn from_below(block: Block, below: Block) -> Block {
  claim every x in 0..16 { result[x] == (block[x] >> 1) | (below[x] <<% 31) }

  var cells = no_cells
  for x in 0..16 { cells[x] = (block[x] >> 1) | (below[x] <<% 31) }
  cells
}

pub inline fn from_left(block: Block, left: Block) -> Block {
  claim every x in 0..16 {
    result[x] == if x == 0 { left[15] } else { block[x - 1] }
  }

  var cells = no_cells
  for x in 0..16 {
    cells[x] = if x == 0 { left[15] } else { block[x - 1] }
  }

  cells
}

pub inline fn from_right(block: Block, right: Block) -> Block {
  claim every x in 0..16 {
    result[x] == if x == 15 { right[0] } else { block[x + 1] }
  }

  var cells = no_cells
  for x in 0..16 {
    cells[x] = if x == 15 { right[0] } else { block[x + 1] }
  }

  cells
}

// Returns the block that's made of a board's words from 16 * index on.
pub inline fn block_at(board: [u32], index: Size) -> Block {
  claim index * 16 + 16 <= board.size and every x in 0..16 { result[x] == board[index * 16 + x] }

  words = board[index * 16..index * 16 + 16]
  var cells = no_cells
  for x in 0..16 { cells[x] = words[x] }
  cells
}

pub inline fn set_block(edit board: [u32], index: Size, cells: Block) {
  edit words = board[index * 16..index * 16 + 16]
  for x in 0..16 { words[x] = cells[x] }
}

// Returns the cells that are one step from any of these, within the block.
pub inline fn spread(block: Block) -> Block {
  union(
    union(from_above(block, no_cells), from_below(block, no_cells)),
    union(from_left(block, no_cells), from_right(block, no_cells)),
  )
}

pub inline fn cell_count(block: Block) -> Int {
  var count: u32 = 0
  for x in 0..16 { count += u32(block[x].count_ones()) }
  count
}

// Some cells in each of several blocks of a board. The two lists are apart so that each Block lies
// in one cache line.
pub type Patches { pub readonly blocks: List<Size> = [], pub readonly cells: List<Block> = [] }
  where blocks.size == cells.size

pub fn Patches.new() -> Patches { Patches {} }

pub inline fn Patches.count(self) -> Size { @blocks.size }

pub fn Patches.reserve(edit self, count: Size) {
  @blocks.reserve_exact(count)
  @cells.reserve_exact(count)
}

pub inline fn Patches.push(edit self, block: Size, cells: Block) {
  @blocks.push(block)
  @cells.push(cells)
}

pub inline fn Patches.set_cells(edit self, index: Size, cells: Block) { @cells[index] = cells }

pub inline fn Patches.clear(edit self) {
  @blocks.clear()
  @cells.clear()
}

// A number that grows whenever a block gains a cell, for showing that floods end.
pub spec fn weight(block: Block) -> Int {
  opaque

  claim 0 <= result <= 16 * u32.max_value()

  block.sum()
}

pub spec fn is_inside(block: Block, other: Block) -> Bool {
  every x in 0..16 { block[x] & ~other[x] == 0 }
}

pub proof fn weight_grows(block: Block, other: Block) {
  require is_inside(block, other)
  claim weight(block) <= weight(other)
  claim if weight(block) == weight(other) {
    every x in 0..16 { block[x] == other[x] }
  }

  prove every x in 0..16 { block[x] <= other[x] }
}
