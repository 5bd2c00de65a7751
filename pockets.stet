// Fills the chambers that are too small to be worth a passage.
import ./chambers { Chambers }
import ./patches { Patches }
import ./terrain { Terrain }

// Fills each chamber that has fewer than min_size cells, unless some of them are locked. Returns
// the largest chamber that's left, or the first in a tie. That's empty if there's no floor.
pub fn fill(edit terrain: Terrain, min_size: Size) -> Patches {
  claim terrain.locks == old terrain.locks

  var chambers = Chambers.of(terrain.locks.layout, terrain.floor), chamber = Patches()
  var largest = Patches(), largest_size = 0
  while chambers.next(edit chamber) is not none {
    size = chamber.cell_count()
    if size < min_size and not chamber.items().any(patch => terrain.has_locked_floor(patch)) {
      for patch in chamber.items() { terrain.fill(patch) }
    } else if size > largest_size {
      swap(edit largest, edit chamber)
      largest_size = size
    }
  }

  largest
}
