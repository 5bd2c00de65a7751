// Fills the chambers that are too small to be worth a passage.
import ./blocks { cell_count }
import ./chambers { Chambers }
import ./settings { Point }
import ./terrain { Terrain }

// Fills each chamber that has fewer than min_size cells, unless some of them are locked. Returns
// the first cell of the largest chamber that's left, or of the first in a tie.
pub simd fn fill(edit terrain: Terrain, edit chambers: Chambers, min_size: Size) -> Point? {
  claim terrain.locks == old terrain.locks

  var sizes = List.filled(chambers.id_limit(), 0), is_locked = List.filled(sizes.size, false)
  chambers.each_piece((chamber, block, cells) => {
    sizes[chamber] += cell_count(cells)
    is_locked[chamber] |= terrain.has_locked_floor(block, cells)
  })

  chambers.remove_where(
    chamber => (sizes[chamber] < min_size) & (not is_locked[chamber]),
    (block, cells) => terrain.fill(block, cells),
  )

  largest = try chambers.in_order.min_by(chamber => -sizes[chamber])
  chambers.first_point(largest)
}
