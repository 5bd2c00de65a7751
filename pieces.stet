// Splits the cells of blocks into pieces. A piece is all the cells that can be reached from one of
// them without leaving its block.
import ./blocks {
  Block, Patches, difference, has_cells, is_empty, is_inside, no_cells, union, weight,
}

// Each step of a flood waits for the one before, so this many are run side by side.
const group_size = 4

// Calls found with the block and the cells of each piece. This uses up the patches, none of which
// can be empty. Each flood stays with a block until it's done, so a block's pieces come close
// together.
pub inline fn split(edit patches: Patches, found: fn(Size, Block)) {
  count = patches.count()

  // A flood that has run out of work is given this.
  patches.push(0, no_cells)
  var indexes = [count; group_size], next = min(group_size, count), left = count
  for n in 0..group_size { indexes[n] = min(n, count) }
  while left > 0 {
    invariant are_floods(indexes, next, left, count) and patches.cells.size == count + 1
    decreases (
      left,
      total_weight([
        patches.cells[indexes[0]],
        patches.cells[indexes[1]],
        patches.cells[indexes[2]],
        patches.cells[indexes[3]],
      ]),
    )

    var open = [no_cells; group_size]
    for n in 0..group_size { open[n] = patches.cells[indexes[n]] }
    pieces = first_pieces(open)
    spec (first_indexes, first_left) = (indexes, left)
    for n in 0..group_size {
      invariant are_floods(indexes, next, left, count) and patches.cells.size == count + 1
      invariant left <= first_left
      invariant if left == first_left {
        indexes == first_indexes and every k in 0..group_size {
          now = weight(patches.cells[indexes[k]])
          if k < n and indexes[k] != count { now < weight(open[k]) } else { now == weight(open[k]) }
        }
      }

      index = indexes[n]
      if index == count { continue }
      rest = difference(open[n], pieces[n])
      proof rest_is_lighter(open[n], pieces[n], rest)
      patches.set_cells(index, rest)
      is_done = Int(not has_cells(rest))
      indexes[n] = index + is_done * (min(next, count) - index)
      next += is_done
      left -= is_done
      found(patches.blocks[index], pieces[n])
    }
  }

  patches.clear()
}

// Returns the piece that has each block's first cell, or no cells if it's empty.
inline fn first_pieces(open: [Block; group_size]) -> [Block; group_size] {
  claim every n in 0..group_size {
    is_inside(result[n], open[n]) and has_start(result[n], open[n])
  }

  var pieces = [no_cells; group_size]
  for n in 0..group_size { pieces[n] = only_first_cell(open[n]) }

  loop {
    invariant every n in 0..group_size {
      is_inside(pieces[n], open[n]) and has_start(pieces[n], open[n])
    }

    decreases group_size * 16 * u32.max_value() - total_weight(pieces)

    spec earlier = pieces
    var added = no_cells
    for n in 0..group_size {
      invariant every k in 0..n {
        is_inside(earlier[k], pieces[k]) and is_inside(pieces[k], open[k])
      }

      invariant every k in 0..n { weight(earlier[k]) <= weight(pieces[k]) }
      invariant is_empty(added) or any k in 0..n { weight(earlier[k]) < weight(pieces[k]) }

      (grown, last_added) = grow_thrice(pieces[n], open[n])
      pieces[n] = grown
      added = union(added, last_added)
    }

    if not has_cells(added) { return pieces }
  }
}

inline fn only_first_cell(open: Block) -> Block {
  claim is_inside(result, open) and has_start(result, open)

  rows = blocks.rows(open)
  cell = rows & (0 -% rows)
  column = u32(blocks.columns(blocks.in_rows(open, cell)).trailing_zeros())
  var cells = no_cells
  for x in 0..16 {
    cells[x] = if u32(x) == column { cell } else { 0 }
  }

  spec y = rows.trailing_zeros()
  prove if not is_empty(open) { y < 32 and has_bit(rows, y) and has_bit(cell, y) }
  prove if not is_empty(open) {
    any x in 0..16 { open[x] & cell != 0 }
  }

  prove if not is_empty(open) { column < 16 and blocks.has_cell(cells, column, y) }
  cells
}

// Returns the piece, and the cells that it gained in the last of the three.
inline fn grow_thrice(piece: Block, open: Block) -> (Block, Block) {
  proved require is_inside(piece, open)
  claim is_inside(piece, result.0) and is_inside(result.0, open)
  claim weight(piece) + Int(not is_empty(result.1)) <= weight(result.0)

  before = grow(grow(piece, open), open)
  grown = grow(before, open)
  proof blocks.weight_grows(piece, before)
  proof blocks.weight_grows(before, grown)
  (grown, difference(grown, before))
}

// Takes a step up, left or right, and then any number of steps down.
inline fn grow(piece: Block, open: Block) -> Block {
  claim is_inside(result, open) and if is_inside(piece, open) { is_inside(piece, result) }

  left = blocks.from_left(piece, no_cells)
  right = blocks.from_right(piece, no_cells)
  var grown = no_cells
  for x in 0..16 {
    stepped = (piece[x] | left[x] | right[x] | (piece[x] >> 1)) & open[x]

    // The carry clears each open cell from there to the next rock.
    grown[x] = stepped | (open[x] & ~(open[x] +% stepped))
  }

  grown
}

// These show that the loops end.

spec fn has_start(piece: Block, open: Block) -> Bool { is_empty(open) or not is_empty(piece) }

spec fn total_weight(group: [Block; group_size]) -> Int {
  weight(group[0]) + weight(group[1]) + weight(group[2]) + weight(group[3])
}

// Whether each flood has a patch of its own, or else there are none to hand out.
spec fn are_floods(indexes: [Size; group_size], next: Int, left: Int, count: Int) -> Bool {
  busy = Int(indexes[0] != count)
    + Int(indexes[1] != count)
    + Int(indexes[2] != count)
    + Int(indexes[3] != count)
  left == busy + max(count - next, 0) and every n in 0..group_size {
    if indexes[n] == count {
      next >= count
    } else {
      indexes[n] < min(next, count) and every k in 0..n { indexes[k] != indexes[n] }
    }
  }
}

proof fn rest_is_lighter(open: Block, piece: Block, rest: Block) {
  require is_inside(piece, open),
    has_start(piece, open),
    every x in 0..16 { rest[x] == open[x] & ~piece[x] }
  claim is_empty(rest) or weight(rest) < weight(open)

  blocks.weight_grows(rest, open)
}
