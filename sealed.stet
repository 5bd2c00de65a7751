// Fills the floor that locked rock seals off, or refuses the design for it.
import ./census { Census }
import ./chambers { Id }
import ./drawn { is_locked_floor }
import ./locks { Locks }
import ./points { Point }
import ./problem { Problem }
import ./regions { Regions }
import ./rooms { Lock, Room }
import ./terrain { Terrain }

// Fails if any floor is in another part than the main chamber, and names the first such cell.
pub fn refuse_any(locks: Locks, census: Census) fails Problem {
  claim if fails problem { problem is :cut_off(_, _) }

  parts = Regions.of(locks, census.chambers)
  main_cell = census.main_cell()
  main_part = parts.region_at(main_cell)
  if parts.of_chamber.find_where(part => part != main_part) is some(chamber) {
    fail :cut_off(census.chambers.first_point(Id(chamber)), main_cell)
  }
}

// Keeps the largest part that has floor, or the first in a tie, and fills the rest like pockets.
// A lone entrance's chamber doesn't count as floor in that choice, and there has to be another.
pub fn fill(edit terrain: Terrain, edit census: Census, lone_chamber: Id?, rooms: [Room])
    fails Problem {
  proved require terrain.locks.are_finished_for(rooms)
  claim terrain.locks == old terrain.locks
  claim if fails problem {
    problem is :cut_off(at, _)
      and is_locked_floor(terrain.locks.layout, rooms, terrain.locks.entrance, at.x, at.y)
  }

  parts = Regions.of(terrain.locks, census.chambers)
  var with_floor = copy parts.of_chamber
  if lone_chamber is some(chamber) { _ = with_floor.swap_remove(chamber) }
  kept = parts.largest_of(with_floor)
  if first_locked_floor_outside(kept, parts, terrain.locks, rooms) is some(locked) {
    first_kept_chamber = parts.of_chamber.find(kept) else panic("the kept part has no floor")
    fail :cut_off(locked, census.chambers.first_point(Id(first_kept_chamber)))
  }

  census.fill(edit terrain, parts.of_chamber.map(part => part != kept))
}

// The first is in reading order, whatever order the rooms are in.
fn first_locked_floor_outside(kept: Id, parts: Regions, locks: Locks, rooms: [Room]) -> Point? {
  proved require locks.are_finished_for(rooms)
  claim if result is some(at) {
    is_locked_floor(locks.layout, rooms, locks.entrance, at.x, at.y)
  }

  var first: Point? = none
  if locks.entrance is some(at) and parts.region_at(at) != kept { first = at }
  for room in rooms {
    for lock in room.locks {
      if lock.cell is :rock or parts.region_at(lock.at) == kept { continue }
      at = first_cell_locked_by(lock, locks)
      if first is some(earlier) and (earlier.y, earlier.x) < (at.y, at.x) { continue }
      first = at
    }
  }

  first
}

// A door also locks its doorsteps, and the ones above it and to its left come before it.
fn first_cell_locked_by(lock: Lock, locks: Locks) -> Point {
  if lock.cell is :door {
    Point { x, y } = lock.at
    for side in [Point { x, y: y - 1 }, Point { x: x - 1, y }] {
      if locks.layout.has(locks.floor, side) { return side }
    }
  }

  lock.at
}
