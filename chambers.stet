// Keeps track of the chambers as the floor changes. A chamber is all the floor that can be reached
// from one cell by steps up, down, left and right.
//
// The floor is held as pieces, each within one block, and pieces that touch are joined in a
// union-find forest. So a cell is only flooded once, however many rounds of digging follow.
import ./blocks { Block, Patches, block_at, columns, has_cells, in_rows, no_cells }
import ./boards { Layout }
import ./pieces
import ./settings { Point }

// The number of a piece. A chamber goes by that of its earliest piece.
pub type Id = Size

// This piece has no cells, and ends each block's list.
const no_piece: Id = 0

// The floor is split this many blocks at a time, so that the work stays in the cache.
const blocks_at_once = 64

data Piece {
  block: Size,
  next_in_block: Id,
  // A chamber's pieces form a ring.
  next_in_chamber: Id,
  // This is only kept up in a chamber's earliest piece. It's the position of the chamber's first
  // cell in reading order.
  first_cell: Size,
}

pub type Chambers {
  layout: Layout,
  pieces: List<Piece>,
  cells: List<Block>,
  // An earlier piece of the same chamber, or else the piece itself. Whenever a public method
  // returns, it's the earliest.
  parents: List<Id>,
  first_in_block: List<Id>,
  // The chambers, in the reading order of their first cells.
  pub readonly in_order: List<Id> = [],
}

pub simd fn Chambers.of(layout: Layout, floor: [u32]) -> Chambers {
  block_count = floor.size / 16
  var chambers = Chambers {
    layout,
    pieces: [Piece { block: 0, next_in_block: no_piece, next_in_chamber: no_piece, first_cell: 0 }],
    cells: [no_cells],
    parents: [no_piece],
    first_in_block: List.filled(block_count, no_piece),
  }

  var patches = Patches()
  for start in 0..block_count by blocks_at_once {
    for block in start..min(start + blocks_at_once, block_count) {
      cells = block_at(floor, block)
      if has_cells(cells) { patches.push(block, cells) }
    }

    first_new = chambers.pieces.size
    pieces.split(edit patches, (block, cells) => { _ = chambers.add_piece(block, cells) })
    for piece in first_new..chambers.pieces.size {
      chambers.join_back(piece, chambers.pieces[piece].block, chambers.cells[piece], floor)
    }
  }

  chambers.settle(1)
  chambers
}

// Adds cells that were dug, and joins the chambers that they touch. They have to be in floor
// already. This uses up the patches.
pub simd fn Chambers.add(edit self, edit patches: Patches, floor: [u32]) {
  first_new = @pieces.size
  pieces.split(edit patches, (block, cells) => {
    piece = @merge_into_block(block, cells)
    @join_back(piece, block, cells, floor)
    @join_forward(piece, block, cells, floor)
  })

  @settle(first_new)
}

// Forgets the chambers that is_removed picks, and calls removed with each of their pieces.
pub inline fn Chambers.remove_where(
  edit self,
  is_removed: fn(Id) -> Bool,
  removed: fn(Size, Block),
) {
  for piece in 1..@pieces.size {
    if not is_removed(@parents[piece]) { continue }
    removed(@pieces[piece].block, replace(edit @cells[piece], no_cells))
  }

  @in_order.retain(chamber => not is_removed(chamber))
}

// Every Id is less than this.
pub fn Chambers.id_limit(self) -> Size { @pieces.size }

pub fn Chambers.first_point(self, chamber: Id) -> Point {
  @layout.point_at(@pieces[chamber].first_cell)
}

// The cell has to be floor.
pub fn Chambers.chamber_at(self, point: Point) -> Id {
  cell = @layout.patch_at(point)
  @parents[@piece_at(cell.word, cell.cells)]
}

// Calls visit with the block and the cells of each of a chamber's pieces.
pub inline fn Chambers.each_piece_of(self, chamber: Id, visit: fn(Size, Block)) {
  var piece = chamber
  loop {
    visit(@pieces[piece].block, @cells[piece])
    piece = @pieces[piece].next_in_chamber
    if piece == chamber { return }
  }
}

// Calls visit with the chamber, the block and the cells of every piece.
pub inline fn Chambers.each_piece(self, visit: fn(Id, Size, Block)) {
  for piece in 1..@pieces.size { visit(@parents[piece], @pieces[piece].block, @cells[piece]) }
}

inline fn Chambers.add_piece(edit self, block: Size, cells: Block) -> Id {
  piece = @pieces.size
  next_in_block = replace(edit @first_in_block[block], piece)
  first_cell = @first_position(block, cells)
  @pieces.push(Piece { block, next_in_block, next_in_chamber: piece, first_cell })
  @cells.push(cells)
  @parents.push(piece)
  piece
}

inline fn Chambers.first_position(self, block: Size, cells: Block) -> Size {
  (x, y) = blocks.first_cell(cells)
  @layout.position_of(block * 16 + x, y)
}

// Adds connected cells to a piece that they touch, or else makes them a new one, and returns it.
inline fn Chambers.merge_into_block(edit self, block: Size, cells: Block) -> Id {
  reach = blocks.union(cells, blocks.spread(cells))
  var merged = no_piece, piece = @first_in_block[block]
  while piece != no_piece {
    if has_cells(blocks.intersection(reach, @cells[piece])) {
      if merged == no_piece { merged = piece } else { @join(merged, piece) }
    }

    piece = @pieces[piece].next_in_block
  }

  if merged == no_piece { return @add_piece(block, cells) }
  @cells[merged] = blocks.union(@cells[merged], cells)
  position = @first_position(block, cells)
  edit chamber = @pieces[@root_of(merged)]
  chamber.first_cell = min(chamber.first_cell, position)
  merged
}

// Joins a piece to those that touch these cells of it from the left or from above.
inline fn Chambers.join_back(edit self, piece: Id, block: Size, cells: Block, floor: [u32]) {
  above = block - @layout.stride() / 16
  @join_to_column(piece, block * 16 - 1, cells[0] & floor[block * 16 - 1])
  touching = columns(in_rows(cells, 1)) & columns(in_rows(block_at(floor, above), 1 << 31))
  @join_to_row(piece, above, 1 << 31, touching)
}

// Does the same for the right and below.
inline fn Chambers.join_forward(edit self, piece: Id, block: Size, cells: Block, floor: [u32]) {
  below = block + @layout.stride() / 16
  @join_to_column(piece, block * 16 + 16, cells[15] & floor[block * 16 + 16])
  touching = columns(in_rows(cells, 1 << 31)) & columns(in_rows(block_at(floor, below), 1))
  @join_to_row(piece, below, 1, touching)
}

// Cells that are side by side belong to one chamber, so these two only look up one of each run.
inline fn Chambers.join_to_column(edit self, piece: Id, word: Size, cells: u32) {
  var runs = cells & ~(cells <<% 1)
  while runs != 0 {
    @join(piece, @piece_at(word, runs & (0 -% runs)))
    runs &= runs - 1
  }
}

inline fn Chambers.join_to_row(edit self, piece: Id, block: Size, row: u32, xs: u32) {
  var runs = xs & ~(xs <<% 1)
  while runs != 0 {
    @join(piece, @piece_at(block * 16 + runs.trailing_zeros(), row))
    runs &= runs - 1
  }
}

// Returns no_piece for a cell that's yet to be added. Its own piece will do the joining then.
inline fn Chambers.piece_at(self, word: Size, cell: u32) -> Id {
  var piece = @first_in_block[word / 16]
  while piece != no_piece and @cells[piece][word % 16] & cell == 0 {
    piece = @pieces[piece].next_in_block
  }

  piece
}

inline fn Chambers.join(edit self, piece: Id, other: Id) {
  if other == no_piece { return }
  (a, b) = (@root_of(piece), @root_of(other))
  if a == b { return }
  (earlier, later) = (min(a, b), max(a, b))
  @parents[later] = earlier
  Piece { next_in_chamber, first_cell, .. } = @pieces[later]
  @pieces[later].next_in_chamber = replace(edit @pieces[earlier].next_in_chamber, next_in_chamber)
  @pieces[earlier].first_cell = min(@pieces[earlier].first_cell, first_cell)
}

inline fn Chambers.root_of(edit self, start: Id) -> Id {
  var piece = @parents[start]
  while @parents[piece] != piece {
    @parents[piece] = @parents[@parents[piece]]
    piece = @parents[piece]
  }

  @parents[start] = piece
  piece
}

// Points each piece straight at its chamber, and lists the chambers again.
fn Chambers.settle(edit self, first_new: Id) {
  edit parents = @parents[..]
  for piece in 0..parents.size { parents[piece] = parents[parents[piece]] }
  for piece in first_new..parents.size { @in_order.push(piece) }
  @in_order.retain(piece => parents[piece] == piece)
  @in_order.sort_by_int(chamber => @pieces[chamber].first_cell)
}
