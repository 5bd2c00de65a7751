// Fills the chambers that are too small to be worth a passage.
import ./chambers { Chambers, Id }
import ./settings { Point }
import ./strips { Tally }
import ./terrain { Terrain }

// Fills each chamber that has fewer than min_size cells, unless some of them are locked. Returns
// the first cell of the largest chamber that's left, or of the first in a tie.
pub fn fill(edit terrain: Terrain, edit chambers: Chambers, min_size: Size) -> Point? {
  claim terrain.locks == old terrain.locks

  tallies = chambers.tally(terrain.locks.floor)
  is_pocket = tallies.map(tally => (tally.cells < min_size) & (not tally.is_locked))
  fill_chosen(edit terrain, edit chambers, tallies, is_pocket)
}

// Does the same, with the caller saying which chambers are pockets.
pub fn fill_chosen(
  edit terrain: Terrain,
  edit chambers: Chambers,
  tallies: [Tally],
  is_pocket: [Bool],
) -> Point? {
  claim terrain.locks == old terrain.locks

  var largest: Point? = none, largest_size = 0
  for chamber, tally in tallies {
    if tally.cells > largest_size and not is_pocket[chamber] {
      (largest, largest_size) = (chambers.first_point(Id(chamber)), tally.cells)
    }
  }

  for patches in chambers.remove(is_pocket) { terrain.fill(patches) }
  largest
}
