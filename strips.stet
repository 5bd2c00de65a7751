// Keeps track of what's connected within one strip of the map, which is some whole bands. Each
// strip can be given to a thread of its own.
//
// The floor is held as pieces, each within one block, and pieces that touch are joined in a
// union-find forest. So a cell is only flooded once, however many rounds of digging follow. Each
// tree is a fragment, which is all that's connected without leaving the strip.
import ./blocks {
  Block, Patches, block_at, bottom_row, columns, has_cells, in_rows, no_cells, top_row,
}
import ./boards { Layout }
import ./pieces
import ./points { Position }

// The number of a piece, a fragment or a chamber. It would take over 400 GB of pieces to use these
// up.
pub type Id = u32

// This piece has no cells, and ends each block's list.
const no_piece: Id = 0

// Cells are split this many blocks at a time, so that the work stays in the cache.
const blocks_at_once = 64

data Piece { block: u32, next_in_block: Id }

// Where some floor lies.
pub data Bounds {
  // Its first cell in reading order.
  first_cell: Position,
  // The outermost cells on the other three sides.
  left: u32,
  right: u32,
  bottom: u32,
}

pub inline fn Bounds.including(self, other: Bounds) -> Bounds {
  Bounds {
    first_cell: min(@first_cell, other.first_cell),
    left: min(@left, other.left),
    right: max(@right, other.right),
    bottom: max(@bottom, other.bottom),
  }
}

// While cells are being added, a fragment may have several of these, each with any piece of it.
pub data Fragment { piece: Id, bounds: Bounds }

pub data Tally { cells: Int = 0, locked_cells: Int = 0 }

pub type Strip {
  layout: Layout,
  pub readonly first_block: Size,
  end_block: Size,
  // The start of each block's list of pieces. This also has a band of empty lists above the strip
  // and one below, and begins at block list_base.
  first_in_block: List<Id>,
  list_base: Size,
  // These four have an item for each piece.
  pieces: List<Piece> = [Piece { block: 0, next_in_block: no_piece }],
  cells: List<Block> = [no_cells],
  // An earlier piece of the same fragment, or else the piece itself, which is then the fragment's
  // root.
  parents: List<Id> = [no_piece],
  fragment_of: List<Id> = [],
  // The fragments are numbered in the reading order of their first cells.
  pub readonly fragments: List<Fragment> = [],
  // The fragment at each place where floor crosses the strip's top or bottom, from left to right.
  pub readonly fragments_going_up: List<Id> = [],
  pub readonly fragments_going_down: List<Id> = [],
}
  // Every link leads to an earlier piece, so there are no cycles.
  claim every piece, parent in @parents { parent <= piece }
  claim every piece in 1..@pieces.size { @pieces[piece].next_in_block < piece }
  claim every first in @first_in_block { first < @pieces.size }
  claim @pieces.size > 0 and @parents.size == @pieces.size

pub simd fn Strip.of(layout: Layout, floor: [u32], first_block: Size, end_block: Size) -> Strip {
  claim terminates

  across = layout.stride() / 16
  var strip = Strip {
    layout,
    first_block,
    end_block,
    first_in_block: List.filled(end_block - first_block + 2 * across, no_piece),
    list_base: first_block - across,
  }

  // Most caves have two or three pieces to a block.
  strip.reserve(4 * (end_block - first_block))
  var patches = Patches()
  patches.reserve(blocks_at_once + 1)
  for start in first_block..end_block by blocks_at_once {
    for block in start..min(start + blocks_at_once, end_block) {
      cells = block_at(floor, block)
      if has_cells(cells) { patches.push(block, cells) }
    }

    first_new = strip.pieces.size
    pieces.split(edit patches, (block, cells) => {
      piece = strip.add_piece(block, cells)
      strip.fragments.push(Fragment { piece, bounds: strip.bounds_of(block, cells) })
    })

    for piece in first_new..strip.pieces.size {
      strip.join_back(Id(piece), strip.pieces[piece].block, strip.cells[piece], floor)
    }
  }

  strip.number_fragments()
  strip.list_crossings(floor)
  strip
}

// Adds the strip's share of the cells that were dug, and joins the fragments that they touch. They
// have to be in floor already, and in exactly the blocks that are listed.
pub simd fn Strip.add(edit self, dug_blocks: [Size], dug: [u32], floor: [u32]) {
  own_blocks = dug_blocks.filter(block => (@first_block <= block) & (block < @end_block))
  @fragments.reserve_exact(2 * own_blocks.size)
  var patches = Patches()
  patches.reserve(blocks_at_once + 1)
  for batch in own_blocks.chunks(blocks_at_once) {
    for block in batch { patches.push(block, block_at(dug, block)) }
    @prefetch(batch)
    pieces.split(edit patches, (block, cells) => {
      piece = @merge_into_block(block, cells)
      @fragments.push(Fragment { piece, bounds: @bounds_of(block, cells) })
      @join_back(piece, block, cells, floor)
      @join_forward(piece, block, cells, floor)
    })
  }

  if not own_blocks.is_empty() { @number_fragments() }
  @list_crossings(floor)
}

// Counts each fragment's cells, and those of them that are locked. This is only right before any
// digging.
pub simd fn Strip.tally(self, locked: [u32]) -> List<Tally> {
  claim terminates

  var tallies = List.filled(@fragments.size, Tally {})
  for piece in 1..@pieces.size {
    cells = @cells[piece]
    edit tally = tallies[@fragment_of[piece]]
    tally.cells += blocks.cell_count(cells)
    locked_cells = blocks.intersection(cells, block_at(locked, @pieces[piece].block))
    if has_cells(locked_cells) { tally.locked_cells += blocks.cell_count(locked_cells) }
  }

  tallies
}

// Forgets some fragments, and returns their pieces. This too has to come before any digging. It
// leaves the lists of crossings out of date until the next call of add.
pub simd fn Strip.remove(edit self, is_removed: [Bool]) -> Patches {
  claim terminates

  var removed = Patches(), count: Size = 1, new_ids = List.filled(@pieces.size, no_piece)
  @first_in_block.fill(no_piece)
  for piece in 1..@pieces.size {
    invariant every id in new_ids { id < count }
    invariant every first in @first_in_block { first < count }

    (block, cells) = (@pieces[piece].block, @cells[piece])
    if is_removed[@fragment_of[piece]] {
      removed.push(block, cells)
      continue
    }

    new_ids[piece] = Id(count)
    next_in_block = replace(edit @first_in_block[block - @list_base], Id(count))
    @pieces[count] = Piece { block, next_in_block }
    @cells[count] = cells
    @parents[count] = new_ids[@parents[piece]]
    count += 1
  }

  @pieces.truncate(count)
  @cells.truncate(count)
  @parents.truncate(count)
  for edit fragment in @fragments { fragment.piece = new_ids[fragment.piece] }
  @fragments.retain(fragment => fragment.piece != no_piece)
  @fragments.shrink_to_fit()
  @label_pieces()
  removed
}

// The cell has to be floor in this strip.
pub inline fn Strip.fragment_at(self, word: Size, mask: u32) -> Id {
  @fragment_of[@piece_at(word, mask)]
}

// Returns a block's cells that are in the fragments that is_wanted picks.
pub inline fn Strip.cells_where(self, block: Size, is_wanted: fn(Id) -> Bool) -> Block {
  var cells = no_cells, piece = @first_in_block[block - @list_base]
  while piece != no_piece {
    decreases piece

    // This reads the empty piece in place of an unwanted one, to save a branch.
    cells = blocks.union(cells, @cells[piece * Id(Int(is_wanted(@fragment_of[piece])))])
    piece = @pieces[piece].next_in_block
  }

  cells
}

// Calls visit with the fragment and the block of every piece.
pub inline fn Strip.each_piece(self, visit: fn(Id, Size)) {
  for piece in 1..@pieces.size { visit(@fragment_of[piece], @pieces[piece].block) }
}

// Starts to load the first few pieces of some blocks. Going down one block's list at a time would
// wait for memory at each piece, unless the strip is small.
inline fn Strip.prefetch(self, some_blocks: [Size]) {
  if @pieces.size < 2000 { return }
  for block in some_blocks {
    var piece = @first_in_block[block - @list_base]
    for _ in 0..4 {
      @cells.prefetch(piece)
      @parents.prefetch(piece)
      piece = @pieces[piece].next_in_block
    }
  }
}

fn Strip.reserve(edit self, count: Size) {
  @pieces.reserve_exact(count)
  @cells.reserve_exact(count)
  @parents.reserve_exact(count)
  @fragments.reserve_exact(count)
}

inline fn Strip.add_piece(edit self, block: Size, cells: Block) -> Id {
  piece = Id(@pieces.size)
  next_in_block = replace(edit @first_in_block[block - @list_base], piece)
  @pieces.push(Piece { block: u32(block), next_in_block })
  @cells.push(cells)
  @parents.push(piece)
  piece
}

inline fn Strip.bounds_of(self, block: Size, cells: Block) -> Bounds {
  corner = @layout.corner_of(block)
  (x, y) = blocks.first_cell(cells)
  (xs, ys) = (columns(cells), blocks.rows(cells))
  Bounds {
    first_cell: Position.at(corner.x + x, corner.y + y),
    left: u32(corner.x + xs.trailing_zeros()),
    right: u32(corner.x + xs.bit_width() - 1),
    bottom: u32(corner.y + ys.bit_width() - 1),
  }
}

// Merges connected cells with the pieces of their block that they touch, or else makes them a new
// piece, and returns it.
inline fn Strip.merge_into_block(edit self, block: Size, cells: Block) -> Id {
  claim terminates

  reach = blocks.union(cells, blocks.spread(cells))
  var merged = @first_in_block[block - @list_base]
  while merged != no_piece and not has_cells(blocks.intersection(reach, @cells[merged])) {
    decreases merged

    merged = @pieces[merged].next_in_block
  }

  if merged == no_piece { return @add_piece(block, cells) }

  // The other pieces leave the block's list, which keeps it short.
  var all_cells = blocks.union(cells, @cells[merged]), last = merged
  var piece = @pieces[merged].next_in_block
  while piece != no_piece {
    invariant piece < last
    decreases piece

    next = @pieces[piece].next_in_block
    if has_cells(blocks.intersection(reach, @cells[piece])) {
      all_cells = blocks.union(all_cells, @cells[piece])
      @pieces[last].next_in_block = next
      @join(merged, piece)
    } else {
      last = piece
    }

    piece = next
  }

  @cells[merged] = all_cells
  merged
}

// Joins a piece to those that touch these cells of it from the left or from above.
inline fn Strip.join_back(edit self, piece: Id, block: Size, cells: Block, floor: [u32]) {
  (left, above) = (block * 16 - 1, block - @layout.stride() / 16)
  each_run(cells[0] & floor[left], y => @join(piece, @piece_at(left, u32(1) << y)))
  touching = columns(in_rows(cells, top_row)) & columns(in_rows(block_at(floor, above), bottom_row))
  each_run(touching, x => @join(piece, @piece_at(above * 16 + x, bottom_row)))
}

// Does the same for the right and below.
inline fn Strip.join_forward(edit self, piece: Id, block: Size, cells: Block, floor: [u32]) {
  claim terminates

  (right, below) = (block * 16 + 16, block + @layout.stride() / 16)
  each_run(cells[15] & floor[right], y => @join(piece, @piece_at(right, u32(1) << y)))
  touching = columns(in_rows(cells, bottom_row)) & columns(in_rows(block_at(floor, below), top_row))
  each_run(touching, x => @join(piece, @piece_at(below * 16 + x, top_row)))
}

// Returns no_piece for a cell in another strip. It does that too for a cell that's yet to be added,
// whose own piece will do the joining.
inline fn Strip.piece_at(self, word: Size, mask: u32) -> Id {
  var piece = @first_in_block[word / 16 - @list_base]
  while piece != no_piece and @cells[piece][word % 16] & mask == 0 {
    decreases piece

    piece = @pieces[piece].next_in_block
  }

  piece
}

inline fn Strip.join(edit self, piece: Id, other: Id) {
  if other == no_piece { return }
  (a, b) = (@root_of(piece), @root_of(other))
  @parents[max(a, b)] = min(a, b)
}

inline fn Strip.root_of(edit self, start: Id) -> Id {
  var piece = @parents[start]
  while @parents[piece] != piece {
    decreases piece

    @parents[piece] = @parents[@parents[piece]]
    piece = @parents[piece]
  }

  @parents[start] = piece
  piece
}

// Combines the items of fragments that have been joined, and puts them in order.
fn Strip.number_fragments(edit self) {
  edit parents = @parents[..]
  for piece in 0..parents.size { parents[piece] = parents[parents[piece]] }

  // Until the pieces are labeled, fragment_of says where each root's item is, if it has one yet.
  @fragment_of.clear()
  @fragment_of.grow_to(parents.size, Id.max_value())
  edit places = @fragment_of[..]
  edit fragments = @fragments[..]
  var count: Size = 0
  for index in 0..fragments.size {
    (root, bounds) = (parents[fragments[index].piece], fragments[index].bounds)
    place = min(places[root], Id(count))
    places[root] = place
    fragments[count].bounds = bounds
    fragments[place] = Fragment { piece: root, bounds: fragments[place].bounds.including(bounds) }
    count += Int(place == count)
  }

  @fragments.truncate(count)
  @fragments.sort_by_int(fragment => Int(fragment.bounds.first_cell))
  @label_pieces()
}

// Each piece's parent has to be its root, and so does each fragment's piece.
fn Strip.label_pieces(edit self) {
  edit fragment_of = @fragment_of[..]
  fragment_of[no_piece] = 0
  for number, fragment in @fragments { fragment_of[fragment.piece] = Id(number) }
  for piece, root in @parents { fragment_of[piece] = fragment_of[root] }
}

simd fn Strip.list_crossings(edit self, floor: [u32]) {
  across = @layout.stride() / 16
  @fragments_going_up.clear()
  @fragments_going_down.clear()
  for column in 0..across {
    (top, bottom) = (@first_block + column, @end_block - across + column)
    each_run(
      crossings_over(floor, top, across),
      x => @fragments_going_up.push(@fragment_at(top * 16 + x, top_row)),
    )
    each_run(crossings_over(floor, bottom + across, across), x => {
      @fragments_going_down.push(@fragment_at(bottom * 16 + x, bottom_row))
    })
  }
}

// Returns a bit for each column in which floor crosses the top of a block.
inline fn crossings_over(floor: [u32], block: Size, across: Size) -> u32 {
  columns(in_rows(block_at(floor, block), top_row))
    & columns(in_rows(block_at(floor, block - across), bottom_row))
}

// Calls visit with the lowest bit of each run of set bits. Cells that are side by side belong to
// one fragment, so it's enough to look up one of them.
inline fn each_run(bits: u32, visit: fn(Size)) {
  var starts = bits & ~(bits <<% 1)
  while starts != 0 {
    visit(starts.trailing_zeros())
    starts &= starts - 1
  }
}
