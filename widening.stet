// Widens routes into passages.
import ./blocks { Block, Patches, block_at, difference, has_cells, intersection, no_cells, union }
import ./boards { Layout, Patch }

// This is scratch space, which is empty between calls.
pub type Widener {
  across: Size,
  // The cells that have been reached, and the blocks that have any.
  reached: List<u32>,
  touched: List<Size> = [],
  is_touched: List<Bool>,
  front: Patches = Patches(),
  next: Patches = Patches(),
}

pub fn Widener.new(layout: Layout) -> Widener {
  Widener {
    across: layout.stride() / 16,
    reached: layout.empty_board(),
    is_touched: List.filled(layout.word_count() / 16, false),
  }
}

// Adds the cells within radius steps of the routes to passages. The steps go around locked rock and
// not through it, or widening could open a pocket on the far side of a room's wall.
pub simd fn Widener.widen(
  edit self,
  routes: [Patch],
  radius: Size,
  passable: [u32],
  edit passages: Patches,
) {
  for cell in routes {
    @reached[cell.word] |= cell.cells
    @touch(cell.word / 16)
  }

  for block in @touched { @next.push(block, block_at(@reached, block)) }
  for _ in 0..radius {
    if @next.count() == 0 { break }
    swap(edit @front, edit @next)
    @next.clear()
    for index in 0..@front.count() {
      (block, cells) = (@front.blocks[index], @front.cells[index])
      @reach(block, blocks.spread(cells), passable)
      @reach(block - @across, blocks.from_below(no_cells, cells), passable)
      @reach(block - 1, blocks.from_right(no_cells, cells), passable)
      @reach(block + 1, blocks.from_left(no_cells, cells), passable)
      @reach(block + @across, blocks.from_above(no_cells, cells), passable)
    }
  }

  for block in @touched {
    passages.push(block, block_at(@reached, block))
    blocks.set_block(edit @reached, block, no_cells)
    @is_touched[block] = false
  }

  @touched.clear()
  @next.clear()
}

inline fn Widener.touch(edit self, block: Size) {
  if not replace(edit @is_touched[block], true) { @touched.push(block) }
}

inline fn Widener.reach(edit self, block: Size, cells: Block, passable: [u32]) {
  if not has_cells(cells) { return }
  before = block_at(@reached, block)
  added = difference(intersection(cells, block_at(passable, block)), before)
  if not has_cells(added) { return }
  blocks.set_block(edit @reached, block, union(before, added))
  @touch(block)
  @next.push(block, added)
}
