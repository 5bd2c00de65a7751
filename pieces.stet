// Splits the cells of blocks into pieces. A piece is all the cells that can be reached from one of
// them without leaving its block.
import ./blocks { Block, Patches, difference, has_cells, no_cells, union }

// Each step of a flood waits for the one before, so this many are run side by side.
const group_size = 4

// Calls found with the block and the cells of each piece. This uses up the patches.
pub inline fn split(edit patches: Patches, found: fn(Size, Block)) {
  var next: Size = 0
  while next < patches.count() {
    count = min(group_size, patches.count() - next)
    var open = [no_cells; group_size]
    for n in 0..group_size { open[n] = patches.cells[next + min(n, count - 1)] }
    pieces = first_pieces(open)
    for n in 0..group_size {
      if n >= count { break }
      block = patches.blocks[next + n]
      found(block, pieces[n])
      rest = difference(open[n], pieces[n])
      if has_cells(rest) { patches.push(block, rest) }
    }

    next += count
  }

  patches.clear()
}

// Returns the piece that has each block's first cell. None of the blocks can be empty.
inline fn first_pieces(open: [Block; group_size]) -> [Block; group_size] {
  var pieces = [no_cells; group_size]
  for n in 0..group_size {
    (first_x, first_y) = blocks.first_cell(open[n])
    (column, cell) = (u32(first_x), u32(1) << first_y)
    for x in 0..16 {
      pieces[n][x] = if u32(x) == column { cell } else { 0 }
    }
  }

  loop {
    var added = no_cells
    for n in 0..group_size {
      before = grow(grow(pieces[n], open[n]), open[n])
      pieces[n] = grow(before, open[n])
      added = union(added, difference(pieces[n], before))
    }

    if not has_cells(added) { return pieces }
  }
}

// Takes a step up, left or right, and then any number of steps down.
inline fn grow(piece: Block, open: Block) -> Block {
  left = blocks.from_left(piece, no_cells)
  right = blocks.from_right(piece, no_cells)
  var grown = no_cells
  for x in 0..16 {
    stepped = (piece[x] | left[x] | right[x] | (piece[x] >> 1)) & open[x]

    // The carry clears each open cell from there to the next rock.
    grown[x] = stepped | (open[x] & ~(open[x] +% stepped))
  }

  grown
}
