// Collects a round's routes, and widens them into passages.
import ./blocks { Patches, block_at, columns, difference, has_cells, in_rows, no_cells, union }
import ./boards { Bit, Layout, PackedBit }

pub type Passages {
  across: Size,
  pub readonly cells: List<u32>,
  // The blocks that have any of those cells.
  used: BlockSet,
  // These two are scratch space.
  growing: BlockSet,
  added: Patches = Patches(),
}

pub fn Passages.new(layout: Layout) -> Passages {
  Passages {
    across: layout.stride() / 16,
    cells: layout.empty_board(),
    used: BlockSet(layout),
    growing: BlockSet(layout),
  }
}

pub inline fn Passages.blocks(self) -> [Size] { @used.blocks() }

pub fn Passages.add_route(edit self, route: [PackedBit]) {
  for cell in route {
    Bit { word, mask } = cell.unpacked()
    @cells[word] |= mask
    @used.add_if(true, word / 16)
  }
}

// Adds the cells within radius steps. The steps go around locked rock and not through it, or
// widening could open a pocket on the far side of a room's wall.
pub simd fn Passages.widen(edit self, radius: Size, passable: [u32]) {
  claim terminates

  if radius == 0 { return }
  for block in @used.blocks() { @growing.add_around(block, block_at(@cells, block), @across) }
  for step in 1..=radius {
    if @growing.blocks().is_empty() { break }
    @added.reserve(@growing.size)
    for block in @growing.blocks() {
      before = block_at(@cells, block)
      vertical = union(
        blocks.from_above(before, block_at(@cells, block - @across)),
        blocks.from_below(before, block_at(@cells, block + @across)),
      )

      sideways = union(
        blocks.from_left(before, block_at(@cells, block - 1)),
        blocks.from_right(before, block_at(@cells, block + 1)),
      )

      added = blocks.intersection(
        difference(union(vertical, sideways), before),
        block_at(passable, block),
      )
      if has_cells(added) { @added.push(block, added) }
    }

    @growing.clear()
    for index, block in @added.blocks {
      added = @added.cells[index]
      blocks.set_block(edit @cells, block, union(block_at(@cells, block), added))
      @used.add_if(true, block)
      if step < radius { @growing.add_around(block, added, @across) }
    }

    @added.clear()
  }
}

pub simd fn Passages.clear(edit self) {
  for block in @used.blocks() { blocks.set_block(edit @cells, block, no_cells) }
  @used.clear()
}

// Whether a block is new to the set is too random to predict, so it's added without a branch.
type BlockSet { list: List<Size>, size: Size = 0, has: List<Bool> }

fn BlockSet.new(layout: Layout) -> BlockSet {
  count = layout.word_count() / 16
  BlockSet { list: List.filled(count + 1, 0), has: List.filled(count, false) }
}

inline fn BlockSet.blocks(self) -> [Size] { @list[..@size] }

inline fn BlockSet.add_if(edit self, is_wanted: Bool, block: Size) {
  had = @has[block]
  @has[block] = had | is_wanted
  @list[@size] = block
  @size += Int(is_wanted & (not had))
}

// Adds a block, and each one that's a step from these cells of it.
inline fn BlockSet.add_around(edit self, block: Size, cells: blocks.Block, across: Size) {
  @add_if(true, block)
  @add_if(has_cells(in_rows(cells, blocks.top_row)), block - across)
  @add_if(columns(cells) & 1 != 0, block - 1)
  @add_if(columns(cells) >> 15 != 0, block + 1)
  @add_if(has_cells(in_rows(cells, blocks.bottom_row)), block + across)
}

fn BlockSet.clear(edit self) {
  for block in @list[..@size] { @has[block] = false }
  @size = 0
}
