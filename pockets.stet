// Fills the chambers that are too small to be worth a passage.
import ./chambers { Chambers, Id }
import ./locks { Locks }
import ./points { Point }
import ./strips { Tally }
import ./terrain { Terrain }

// What's left once the pockets are filled.
pub data Remains {
  // The first cell of the largest chamber, or of the first in a tie.
  main_cell: Point,
  // The entrance's chamber, if it's lone. There's then some other chamber too.
  lone_chamber: Id?,
}

// Fills each chamber that has fewer than min_size cells, unless some of them are locked. Returns
// none if no floor is left, or only a lone entrance's chamber.
pub fn fill(edit terrain: Terrain, edit chambers: Chambers, min_size: Size) -> Remains? {
  claim terrain.locks == old terrain.locks

  tallies = chambers.tally(terrain.locks.floor)
  is_pocket = tallies.map(tally => (tally.cells < min_size) & (tally.locked_cells == 0))
  lone = lone_entrance(terrain.locks, chambers, tallies, min_size)
  main_cell = try fill_chosen(edit terrain, edit chambers, tallies, is_pocket)
  if lone is not none and chambers.count() == 1 { return none }
  Remains { main_cell, lone_chamber: lone.map(at => chambers.chamber_at(at)) }
}

// Returns the entrance if it's lone, which means that its chamber would be a pocket but for the
// entrance's own lock.
fn lone_entrance(locks: Locks, chambers: Chambers, tallies: [Tally], min_size: Size) -> Point? {
  entrance = try locks.entrance
  tally = tallies[chambers.chamber_at(entrance)]
  has_room_floor = tally.locked_cells > 1 or locks.is_entrance_on_lock
  if tally.cells < min_size and not has_room_floor { entrance } else { none }
}

// Fills the chambers that the caller says are pockets, and returns the first cell of the largest
// that's left, or of the first in a tie.
pub fn fill_chosen(
  edit terrain: Terrain,
  edit chambers: Chambers,
  tallies: [Tally],
  is_pocket: [Bool],
) -> Point? {
  claim terrain.locks == old terrain.locks

  var largest: Point? = none, largest_size = 0
  for chamber, tally in tallies {
    if tally.cells > largest_size and not is_pocket[chamber] {
      (largest, largest_size) = (chambers.first_point(Id(chamber)), tally.cells)
    }
  }

  for patches in chambers.remove(is_pocket) { terrain.fill(patches) }
  largest
}
