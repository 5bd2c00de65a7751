// Fills the floor that locked rock seals off, for the setting fill_sealed.
//
// Locked rock and the outer wall divide the other cells into parts. Those are the chambers that
// there would be if all other rock were dug out, so they're found in the same way. They aren't the
// parts of a strip, which only Chambers sees.
import ./chambers { Chambers, Id }
import ./locks { Locks, is_locked_floor }
import ./pockets
import ./problem { Problem }
import ./rooms { Lock, Room }
import ./settings { Point }
import ./terrain { Terrain }

// Keeps the largest part that has floor, or the first in a tie, and fills the rest like pockets.
// Returns the first cell of the largest chamber that's left. There has to be some floor.
pub fn fill(edit terrain: Terrain, edit chambers: Chambers, rooms: [Room]) -> Point fails Problem {
  proved require terrain.locks.are_just(rooms)
  claim terrain.locks == old terrain.locks
  claim if fails problem {
    problem is :cut_off(at, _) and is_locked_floor(terrain.locks.layout, rooms, at.x, at.y)
  }

  parts = Chambers.of(terrain.locks.layout, terrain.locks.passable)
  part_tallies = parts.tally(terrain.locks.floor)
  first_cells = List.filled_by(chambers.count(), chamber => chambers.first_point(Id(chamber)))
  part_of_chamber = first_cells.map(cell => parts.chamber_at(cell))

  // Parts and chambers are both numbered in reading order.
  first_kept_chamber = part_of_chamber.find_min_by(part => (-part_tallies[part].cells, part))
    else panic("there's no floor")
  kept = part_of_chamber[first_kept_chamber]
  if first_locked_floor_outside(kept, parts, terrain.locks, rooms) is some(locked) {
    fail :cut_off(locked, first_cells[first_kept_chamber])
  }

  tallies = chambers.tally(terrain.locks.floor)
  is_sealed = part_of_chamber.map(part => part != kept)
  pockets.fill_chosen(edit terrain, edit chambers, tallies, is_sealed)
    else panic("the kept part has no floor")
}

// The first is in reading order, whatever order the rooms are in.
fn first_locked_floor_outside(kept: Id, parts: Chambers, locks: Locks, rooms: [Room]) -> Point? {
  proved require locks.are_just(rooms)
  claim if result is some(at) { is_locked_floor(locks.layout, rooms, at.x, at.y) }

  var first: Point? = none
  for room in rooms {
    for lock in room.locks {
      if lock.cell is :rock or parts.chamber_at(lock.at) == kept { continue }
      at = first_cell_locked_by(lock, locks)
      if first is some(earlier) and (earlier.y, earlier.x) < (at.y, at.x) { continue }
      first = at
    }
  }

  first
}

// A door also locks its doorsteps, and the ones above it and to its left come before it.
fn first_cell_locked_by(lock: Lock, locks: Locks) -> Point {
  if lock.cell is :door {
    Point { x, y } = lock.at
    for side in [Point { x, y: y - 1 }, Point { x: x - 1, y }] {
      if locks.layout.has(locks.floor, side) { return side }
    }
  }

  lock.at
}
