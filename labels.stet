// A number for each of some cells of a board. It takes little memory if few blocks have cells with
// different numbers.
import ./boards { Layout }
import ./settings { Point }

pub const no_label: u32 = 0

const cells_in_block = 16 * 32

// While a block's cells all have its first label, by_cell is empty.
data BlockLabels { first: u32 = no_label, by_cell: List<u32> = [] }

pub type Labels { pub readonly layout: Layout, blocks: List<BlockLabels> }

pub fn Labels.new(layout: Layout) -> Labels {
  Labels { layout, blocks: List.filled(layout.word_count() / 16, BlockLabels {}) }
}

// A cell that was never given a label may have any.
pub inline fn Labels.get(self, cell: Point) -> u32 {
  (block, index) = place_of(@layout, cell)
  labels = @blocks[block]
  if labels.by_cell.is_empty() { labels.first } else { labels.by_cell[index] }
}

pub inline fn Labels.set(edit self, cell: Point, label: u32) {
  (block, index) = place_of(@layout, cell)
  edit labels = @blocks[block]
  if labels.by_cell.is_empty() {
    if labels.first == no_label { labels.first = label }
    if labels.first == label { return }
    labels.by_cell = List.filled(cells_in_block, labels.first)
  }

  labels.by_cell[index] = label
}

// Returns a cell's block, and its place among that block's cells.
inline fn place_of(layout: Layout, cell: Point) -> (Size, Size) {
  word = layout.patch_at(cell).word
  (word / 16, cell.y % 32 * 16 + word % 16)
}
