// Fills the chambers that are too small to be worth a passage.
import ./census { Census }
import ./chambers { Chambers, Id }
import ./locks { Locks }
import ./points { Point }
import ./strips { Tally }
import ./terrain { Terrain }

// What's left once the pockets are filled.
pub data Remains {
  // The entrance's chamber, if it's lone. There's then some other chamber too.
  lone_chamber: Id?,
}

// Fills each chamber that has fewer than min_size cells, unless some of them are locked. Returns
// none if no floor is left, or only a lone entrance's chamber.
pub fn fill(edit terrain: Terrain, edit census: Census, min_size: Size) -> Remains? {
  claim terrain.locks == old terrain.locks

  is_pocket = census.tallies.map(tally => (tally.cells < min_size) & (tally.locked_cells == 0))
  census.fill(edit terrain, is_pocket)
  lone = lone_entrance(terrain.locks, census.chambers, census.tallies, min_size)
  if census.chambers.count() == Int(lone is not none) { return none }
  Remains { lone_chamber: lone.map(at => census.chambers.chamber_at(at)) }
}

// Returns the entrance if it's lone, which means that its chamber would be a pocket but for the
// entrance's own lock.
fn lone_entrance(locks: Locks, chambers: Chambers, tallies: [Tally], min_size: Size) -> Point? {
  entrance = try locks.entrance
  tally = tallies[chambers.chamber_at(entrance)]
  has_room_floor = tally.locked_cells > 1 or locks.is_entrance_on_lock
  if tally.cells < min_size and not has_room_floor { entrance } else { none }
}
