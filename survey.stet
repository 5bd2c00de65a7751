// Says which chambers are in and near each block, for one round of digging.
//
// After a few rounds most of a chamber is far from any other, and a search needn't start there.
import ./blocks { Block, block_at, no_cells }
import ./boards { Layout }
import ./chambers { Chambers, Id }

// A chamber's blocks are listed from top to bottom, this many columns of them at a time.
const columns_at_once = 8

// The least and the greatest chamber for each block. With no floor, least is above greatest.
data Ranges { least: List<Id>, greatest: List<Id> }

pub type Survey {
  across: Size,
  within: Ranges,
  near: Ranges,
  // A route of up to this many steps can only start in an exposed block, which is one that has more
  // than one chamber near it.
  pub readonly reach: Size,
}

pub fn Survey.of(layout: Layout, chambers: Chambers, reach: Size) -> Survey {
  block_count = layout.word_count() / 16
  var least = List.filled(block_count, Id.max_value()), greatest = List.filled(block_count, Id(0))
  chambers.find_ranges(edit least, edit greatest)

  // A route moves at most one cell in a step.
  across = layout.stride() / 16
  within = Ranges { least, greatest }
  near = within.widened(1, reach.ceil_div(16)).widened(across, reach.ceil_div(32))
  Survey { across, within, near, reach: reach.round_up(16) }
}

// Makes each range cover those that are up to count strides before and after it.
simd fn Ranges.widened(self, stride: Size, count: Size) -> Ranges {
  var wider = copy self
  size = @least.size
  for n in 1..=count {
    gap = min(n * stride, size)
    include(
      @least[gap..],
      @greatest[gap..],
      edit wider.least[..size - gap],
      edit wider.greatest[..size - gap],
    )
    include(
      @least[..size - gap],
      @greatest[..size - gap],
      edit wider.least[gap..],
      edit wider.greatest[gap..],
    )
  }

  wider
}

inline fn include(least: [Id], greatest: [Id], edit all_least: [Id], edit all_greatest: [Id]) {
  require greatest.size == least.size, all_least.size == least.size, all_greatest.size == least.size

  for block in 0..least.size {
    all_least[block] = min(all_least[block], least[block])
    all_greatest[block] = max(all_greatest[block], greatest[block])
  }
}

// Lists the blocks that may have some of a chamber, or only the exposed ones, and returns whether
// that's all of them. Blocks that are close in the list tend to be close on the map.
pub inline fn Survey.list_blocks(
  self,
  chambers: Chambers,
  chamber: Id,
  is_exposed_only: Bool,
  edit found: List<Size>,
) -> Bool {
  extent = chambers.extent_of(chamber)
  found.grow_to(extent.block_count() + 1, 0)
  var count: Size = 0, all_count: Size = 0
  end = extent.right / 16 + 1
  for left in extent.left / 16..end by columns_at_once {
    for band in extent.top / 32..=extent.bottom / 32 {
      for column in left..min(left + columns_at_once, end) {
        block = (band + 1) * @across + column + 1
        may_have = (@within.least[block] <= chamber) & (chamber <= @within.greatest[block])
        is_exposed = @near.least[block] < @near.greatest[block]
        found[count] = block
        count += Int(may_have & (is_exposed | (not is_exposed_only)))
        all_count += Int(may_have)
      }
    }
  }

  found.truncate(count)
  count == all_count
}

// Returns a chamber's cells in a block.
pub inline fn Survey.cells_of(
  self,
  chambers: Chambers,
  floor: [u32],
  chamber: Id,
  block: Size,
) -> Block {
  (least, greatest) = (@within.least[block], @within.greatest[block])
  if (chamber < least) | (chamber > greatest) { return no_cells }
  if least == greatest { block_at(floor, block) } else { chambers.cells_of(chamber, block) }
}
