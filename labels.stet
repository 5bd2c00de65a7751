// A number for each of some cells of a board. It takes little memory if few blocks have cells with
// different numbers.
import ./boards { Layout }
import ./points { Point, is_listed }

// A label is a u32, so none can be mistaken for this.
pub const no_label = 1 << 32

type LabelOrNone = Int where 0 <= it <= no_label

const cells_in_block = 16 * 32

// While a block's cells all have its first label, by_cell is empty.
data BlockLabels { first: LabelOrNone = no_label, by_cell: List<u32> = [] }

pub type Labels { pub readonly layout: Layout, blocks: List<BlockLabels> }
  claim @blocks.size == @layout.word_count() / 16
  claim every labels in @blocks {
    labels.by_cell.size == 0 or labels.by_cell.size == cells_in_block
  }

pub fn Labels.new(layout: Layout) -> Labels {
  Labels { layout, blocks: List.filled(layout.word_count() / 16, BlockLabels {}) }
}

// A cell that was never given a label may have any.
pub inline fn Labels.get(self, cell: Point) -> Size {
  claim result == @at(cell.x, cell.y)

  (block, index) = place_of(@layout, cell)
  labels = @blocks[block]
  if labels.by_cell.is_empty() { labels.first } else { labels.by_cell[index] }
}

pub inline fn Labels.set(edit self, cell: Point, label: u32) {
  spec before = old self
  claim @layout == before.layout and @at(cell.x, cell.y) == label
  claim every y in 0..@layout.height {
    every x in 0..@layout.width {
      (x == cell.x and y == cell.y) or before.at(x, y) == no_label or @at(x, y) == before.at(x, y)
    }
  }

  (block, index) = place_of(@layout, cell)
  edit labels = @blocks[block]
  if labels.by_cell.is_empty() {
    if labels.first == no_label { labels.first = label }
    if labels.first == label { return }
    labels.by_cell = List.filled(cells_in_block, u32(labels.first))
  }

  labels.by_cell[index] = label
}

pub inline fn Labels.set_all(edit self, cells: [Point], label: u32) {
  claim @has_set(old self, cells, label)

  for done, cell in cells {
    invariant @has_set(old self, cells[..done], label)

    @set(cell, label)
  }
}

// Returns a cell's block, and its place among that block's cells.
inline fn place_of(layout: Layout, cell: Point) -> (Size, Size) {
  word = layout.bit_of(cell).word
  (word / 16, cell.y % 32 * 16 + word % 16)
}

// This is `get`, for a proof's numbers.
pub spec fn Labels.at(self, x: Int, y: Int) -> Int {
  word = @layout.word_of(x, y)
  labels = @blocks.get(word / 16) else return no_label
  labels.by_cell.get(y % 32 * 16 + word % 16) else labels.first
}

// Whether some cells have been given a label, and the others have kept any that they had.
pub spec fn Labels.has_set(self, before: Labels, cells: [Point], label: Int) -> Bool {
  @layout == before.layout and every y in 0..@layout.height {
    every x in 0..@layout.width {
      if is_listed(cells, x, y) {
        @at(x, y) == label
      } else {
        before.at(x, y) == no_label or @at(x, y) == before.at(x, y)
      }
    }
  }
}
