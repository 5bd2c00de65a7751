// Keeps track of the chambers as the floor changes. A chamber is all the floor that can be reached
// from one cell by steps up, down, left and right.
//
// The floor is held as pieces, each within one block, and pieces that touch are joined in a
// union-find forest. So a cell is only flooded once, however many rounds of digging follow.
import ./blocks { Block, Patches, block_at, columns, has_cells, in_rows, no_cells }
import ./boards { Layout }
import ./pieces
import ./settings { Point }

// The number of a piece. A chamber goes by that of its earliest piece. It would take over 400 GB of
// pieces to use these up.
pub type Id = u32

// This piece has no cells, and ends each block's list.
const no_piece: Id = 0

// The floor is split this many blocks at a time, so that the work stays in the cache.
const blocks_at_once = 64

data Piece { block: u32, next_in_block: Id }

// Where a chamber lies.
data Bounds {
  // The position of its first cell in reading order.
  first_cell: Size,
  // The outermost cells on the other three sides.
  left: u32,
  right: u32,
  bottom: u32,
}

inline fn Bounds.including(self, other: Bounds) -> Bounds {
  Bounds {
    first_cell: min(@first_cell, other.first_cell),
    left: min(@left, other.left),
    right: max(@right, other.right),
    bottom: max(@bottom, other.bottom),
  }
}

// The first and last columns and rows that a chamber is in.
pub data Extent { left: Size, right: Size, top: Size, bottom: Size }

pub inline fn Extent.block_count(self) -> Size {
  (@right / 16 - @left / 16 + 1) * (@bottom / 32 - @top / 32 + 1)
}

pub type Chambers {
  layout: Layout,
  pieces: List<Piece>,
  cells: List<Block>,
  // These are only kept up for each chamber's earliest piece.
  bounds: List<Bounds>,
  // An earlier piece of the same chamber, or else the piece itself. Whenever a public method
  // returns, it's the earliest.
  parents: List<Id>,
  first_in_block: List<Id>,
  // The chambers, in the reading order of their first cells.
  pub readonly in_order: List<Id> = [],
}

pub simd fn Chambers.of(layout: Layout, floor: [u32]) -> Chambers {
  block_count = floor.size / 16
  var chambers = Chambers {
    layout,
    pieces: [Piece { block: 0, next_in_block: no_piece }],
    bounds: [Bounds { first_cell: 0, left: 0, right: 0, bottom: 0 }],
    cells: [no_cells],
    parents: [no_piece],
    first_in_block: List.filled(block_count, no_piece),
  }

  var patches = Patches()
  for start in 0..block_count by blocks_at_once {
    for block in start..min(start + blocks_at_once, block_count) {
      cells = block_at(floor, block)
      if has_cells(cells) { patches.push(block, cells) }
    }

    first_new = chambers.pieces.size
    pieces.split(edit patches, (block, cells) => { _ = chambers.add_piece(block, cells) })
    for piece in first_new..chambers.pieces.size {
      chambers.join_back(Id(piece), chambers.pieces[piece].block, chambers.cells[piece], floor)
    }
  }

  chambers.settle(1)
  chambers
}

// Adds the cells that were dug, and joins the chambers that they touch. They have to be in floor
// already, and in exactly the blocks that are listed.
pub simd fn Chambers.add(edit self, dug_blocks: [Size], dug: [u32], floor: [u32]) {
  first_new = @pieces.size
  var patches = Patches()
  for batch in dug_blocks.chunks(blocks_at_once) {
    for block in batch { patches.push(block, block_at(dug, block)) }
    @prefetch(batch)
    pieces.split(edit patches, (block, cells) => {
      piece = @merge_into_block(block, cells)
      @join_back(piece, block, cells, floor)
      @join_forward(piece, block, cells, floor)
    })
  }

  @settle(first_new)
}

// Forgets the chambers that is_removed picks, and calls removed with each of their pieces.
pub inline fn Chambers.remove_where(
  edit self,
  is_removed: fn(Id) -> Bool,
  removed: fn(Size, Block),
) {
  for piece in 1..@pieces.size {
    if not is_removed(@parents[piece]) { continue }
    removed(@pieces[piece].block, @cells[piece])
    @unlink(Id(piece))
  }

  @in_order.retain(chamber => not is_removed(chamber))
}

// Starts to load the first few pieces of some blocks. Going down one block's list at a time would
// wait for memory at each piece.
pub inline fn Chambers.prefetch(self, some_blocks: [Size]) {
  if @pieces.size < 2000 { return }
  for block in some_blocks {
    var piece = @first_in_block[block]
    for _ in 0..4 {
      @cells.prefetch(piece)
      @parents.prefetch(piece)
      @bounds.prefetch(piece)
      piece = @pieces[piece].next_in_block
    }
  }
}

// Every Id is less than this.
pub fn Chambers.id_limit(self) -> Size { @pieces.size }

pub fn Chambers.first_point(self, chamber: Id) -> Point {
  boards.point_at(@bounds[chamber].first_cell)
}

pub inline fn Chambers.extent_of(self, chamber: Id) -> Extent {
  Bounds { first_cell, left, right, bottom } = @bounds[chamber]
  Extent { left, right, top: boards.point_at(first_cell).y, bottom }
}

// The cell has to be floor.
pub fn Chambers.chamber_at(self, point: Point) -> Id {
  cell = @layout.patch_at(point)
  @parents[@piece_at(cell.word, cell.cells)]
}

// Returns a chamber's cells in a block.
pub inline fn Chambers.cells_of(self, chamber: Id, block: Size) -> Block {
  var cells = no_cells, piece = @first_in_block[block]
  while piece != no_piece {
    cells = blocks.union(cells, @cells[piece * Id(Int(@parents[piece] == chamber))])
    piece = @pieces[piece].next_in_block
  }

  cells
}

// Calls visit with the chamber and the block of every piece.
pub inline fn Chambers.each_place(self, visit: fn(Id, Size)) {
  for piece in 1..@pieces.size { visit(@parents[piece], @pieces[piece].block) }
}

// Calls visit with the chamber, the block and the cells of every piece.
pub inline fn Chambers.each_piece(self, visit: fn(Id, Size, Block)) {
  for piece in 1..@pieces.size { visit(@parents[piece], @pieces[piece].block, @cells[piece]) }
}

inline fn Chambers.add_piece(edit self, block: Size, cells: Block) -> Id {
  piece = Id(@pieces.size)
  next_in_block = replace(edit @first_in_block[block], piece)
  @pieces.push(Piece { block: u32(block), next_in_block })
  @cells.push(cells)
  @bounds.push(@bounds_of(block, cells))
  @parents.push(piece)
  piece
}

// Moves a piece to block 0, which is outside the map.
inline fn Chambers.unlink(edit self, piece: Id) {
  Piece { block, next_in_block } =
    replace(edit @pieces[piece], Piece { block: 0, next_in_block: no_piece })
  var before = @first_in_block[block]
  if before == piece {
    @first_in_block[block] = next_in_block
    return
  }

  while @pieces[before].next_in_block != piece { before = @pieces[before].next_in_block }
  @pieces[before].next_in_block = next_in_block
}

inline fn Chambers.bounds_of(self, block: Size, cells: Block) -> Bounds {
  corner = @layout.corner_of(block)
  (x, y) = blocks.first_cell(cells)
  (xs, ys) = (columns(cells), blocks.rows(cells))
  Bounds {
    first_cell: boards.position_of(corner.x + x, corner.y + y),
    left: u32(corner.x + xs.trailing_zeros()),
    right: u32(corner.x + xs.bit_width() - 1),
    bottom: u32(corner.y + ys.bit_width() - 1),
  }
}

// Merges connected cells with the pieces of their block that they touch, or else makes them a new
// piece, and returns it.
inline fn Chambers.merge_into_block(edit self, block: Size, cells: Block) -> Id {
  reach = blocks.union(cells, blocks.spread(cells))
  var merged = @first_in_block[block]
  while merged != no_piece and not has_cells(blocks.intersection(reach, @cells[merged])) {
    merged = @pieces[merged].next_in_block
  }

  if merged == no_piece { return @add_piece(block, cells) }

  // The other pieces leave the block's list, which keeps it short.
  var all_cells = blocks.union(cells, @cells[merged]), last = merged
  var piece = @pieces[merged].next_in_block
  while piece != no_piece {
    next = @pieces[piece].next_in_block
    if has_cells(blocks.intersection(reach, @cells[piece])) {
      all_cells = blocks.union(all_cells, @cells[piece])
      @pieces[last].next_in_block = next
      @join(merged, piece)
    } else {
      last = piece
    }

    piece = next
  }

  @cells[merged] = all_cells
  chamber = @root_of(merged)
  @bounds[chamber] = @bounds[chamber].including(@bounds_of(block, cells))
  merged
}

// Joins a piece to those that touch these cells of it from the left or from above.
inline fn Chambers.join_back(edit self, piece: Id, block: Size, cells: Block, floor: [u32]) {
  above = block - @layout.stride() / 16
  @join_to_column(piece, block * 16 - 1, cells[0] & floor[block * 16 - 1])
  touching = columns(in_rows(cells, 1)) & columns(in_rows(block_at(floor, above), 1 << 31))
  @join_to_row(piece, above, 1 << 31, touching)
}

// Does the same for the right and below.
inline fn Chambers.join_forward(edit self, piece: Id, block: Size, cells: Block, floor: [u32]) {
  below = block + @layout.stride() / 16
  @join_to_column(piece, block * 16 + 16, cells[15] & floor[block * 16 + 16])
  touching = columns(in_rows(cells, 1 << 31)) & columns(in_rows(block_at(floor, below), 1))
  @join_to_row(piece, below, 1, touching)
}

// Cells that are side by side belong to one chamber, so these two only look up one of each run.
inline fn Chambers.join_to_column(edit self, piece: Id, word: Size, cells: u32) {
  var runs = cells & ~(cells <<% 1)
  while runs != 0 {
    @join(piece, @piece_at(word, runs & (0 -% runs)))
    runs &= runs - 1
  }
}

inline fn Chambers.join_to_row(edit self, piece: Id, block: Size, row: u32, xs: u32) {
  var runs = xs & ~(xs <<% 1)
  while runs != 0 {
    @join(piece, @piece_at(block * 16 + runs.trailing_zeros(), row))
    runs &= runs - 1
  }
}

// Returns no_piece for a cell that's yet to be added. Its own piece will do the joining then.
inline fn Chambers.piece_at(self, word: Size, cell: u32) -> Id {
  var piece = @first_in_block[word / 16]
  while piece != no_piece and @cells[piece][word % 16] & cell == 0 {
    piece = @pieces[piece].next_in_block
  }

  piece
}

inline fn Chambers.join(edit self, piece: Id, other: Id) {
  if other == no_piece { return }
  (a, b) = (@root_of(piece), @root_of(other))
  if a == b { return }
  (earlier, later) = (min(a, b), max(a, b))
  @parents[later] = earlier
  @bounds[earlier] = @bounds[earlier].including(@bounds[later])
}

inline fn Chambers.root_of(edit self, start: Id) -> Id {
  var piece = @parents[start]
  while @parents[piece] != piece {
    @parents[piece] = @parents[@parents[piece]]
    piece = @parents[piece]
  }

  @parents[start] = piece
  piece
}

// Points each piece straight at its chamber, and lists the chambers again.
fn Chambers.settle(edit self, first_new: Size) {
  edit parents = @parents[..]
  for piece in 0..parents.size { parents[piece] = parents[parents[piece]] }
  for piece in first_new..parents.size { @in_order.push(Id(piece)) }
  @in_order.retain(piece => parents[piece] == piece)
  @in_order.sort_by_int(chamber => @bounds[chamber].first_cell)
}
