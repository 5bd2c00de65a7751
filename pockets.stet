// A pocket is a chamber that's too small to be worth a passage, and has no locked floor. Pockets
// are filled.
//
// A given entrance is lone if its chamber would be a pocket but for the entrance's own lock. That
// chamber stays, but it doesn't count as floor: it can't make a cave by itself, or get its part
// kept.
import ./census { Census }
import ./chambers { Id }
import ./locks { Locks }
import ./strips { Tally }
import ./terrain { Terrain }

fn is_pocket(tally: Tally, min_size: Size) -> Bool {
  (tally.cells < min_size) & (tally.locked_cells == 0)
}

pub fn fill(edit terrain: Terrain, edit census: Census, min_size: Size) {
  claim terrain.locks == old terrain.locks

  census.fill(edit terrain, census.tallies.map(tally => is_pocket(tally, min_size)))
}

// Returns all the chambers but a lone entrance's. The pockets have to be filled already.
pub fn chambers_that_count(locks: Locks, census: Census, min_size: Size) -> List<Id> {
  var counted = List.filled_by(census.chambers.count(), chamber => Id(chamber))
  if lone_chamber(locks, census, min_size) is some(lone) { _ = counted.remove(lone) }
  counted
}

fn lone_chamber(locks: Locks, census: Census, min_size: Size) -> Id? {
  chamber = census.chambers.chamber_at(try locks.entrance)
  var tally = census.tallies[chamber]

  // Take away the entrance's own lock. Its cell stays locked if it's also a dot or a doorstep.
  if not locks.is_entrance_on_lock { tally.locked_cells -= 1 }
  if is_pocket(tally, min_size) { chamber } else { none }
}
