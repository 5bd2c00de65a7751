// Splits the cells of blocks into pieces. A piece is all the cells that can be reached from one of
// them without leaving its block.
import ./blocks { Block, Patches, difference, has_cells, no_cells, union }

// Each step of a flood waits for the one before, so this many are run side by side.
const group_size = 4

// Calls found with the block and the cells of each piece. This uses up the patches, none of which
// can be empty. Each flood stays with a block until it's done, so a block's pieces come close
// together.
pub inline fn split(edit patches: Patches, found: fn(Size, Block)) {
  count = patches.count()

  // A flood that has run out of work is given this.
  patches.push(0, no_cells)
  var indexes = [count; group_size], next = min(group_size, count), left = count
  for n in 0..group_size { indexes[n] = min(n, count) }
  while left > 0 {
    var open = [no_cells; group_size]
    for n in 0..group_size { open[n] = patches.cells[indexes[n]] }
    pieces = first_pieces(open)
    for n in 0..group_size {
      index = indexes[n]
      if index == count { continue }
      rest = difference(open[n], pieces[n])
      patches.set_cells(index, rest)
      is_done = Int(not has_cells(rest))
      indexes[n] = index + is_done * (min(next, count) - index)
      next += is_done
      left -= is_done
      found(patches.blocks[index], pieces[n])
    }
  }

  patches.clear()
}

// Returns the piece that has each block's first cell, or no cells if it's empty.
inline fn first_pieces(open: [Block; group_size]) -> [Block; group_size] {
  var pieces = [no_cells; group_size]
  for n in 0..group_size {
    rows = blocks.rows(open[n])
    cell = rows & (0 -% rows)
    column = u32(blocks.columns(blocks.in_rows(open[n], cell)).trailing_zeros())
    for x in 0..16 {
      pieces[n][x] = if u32(x) == column { cell } else { 0 }
    }
  }

  loop {
    var added = no_cells
    for n in 0..group_size {
      before = grow(grow(pieces[n], open[n]), open[n])
      pieces[n] = grow(before, open[n])
      added = union(added, difference(pieces[n], before))
    }

    if not has_cells(added) { return pieces }
  }
}

// Takes a step up, left or right, and then any number of steps down.
inline fn grow(piece: Block, open: Block) -> Block {
  left = blocks.from_left(piece, no_cells)
  right = blocks.from_right(piece, no_cells)
  var grown = no_cells
  for x in 0..16 {
    stepped = (piece[x] | left[x] | right[x] | (piece[x] >> 1)) & open[x]

    // The carry clears each open cell from there to the next rock.
    grown[x] = stepped | (open[x] & ~(open[x] +% stepped))
  }

  grown
}
