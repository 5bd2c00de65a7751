// Fills the floor that locked rock seals off, or refuses the design for it.
import ./census { Census }
import ./chambers { Id }
import ./locks { Locks }
import ./problem { Problem }
import ./regions { Regions }
import ./terrain { Terrain }

// Fails if any floor is in another part than the main chamber, and names the first such cell. With
// no doors, this leaves that to the digging, where a chamber will find no route. With doors, each
// area is dug by itself, so no search would find that another is out of reach.
pub fn refuse_before_digging(locks: Locks, census: Census) fails Problem {
  claim if fails problem { problem is :cut_off(_, _) }

  if not locks.has_doors() { return }
  parts = Regions.of(locks, census.chambers)
  main_cell = census.main_cell()
  main_part = parts.region_at(main_cell)
  if parts.of_chamber.find_where(part => part != main_part) is some(chamber) {
    fail :cut_off(census.chambers.first_point(Id(chamber)), main_cell)
  }
}

// Keeps the largest part that has any of the counted chambers, or the first in a tie, and fills the
// floor in the others. Fails if some of that floor is locked, and names the first such cell.
pub fn fill(edit terrain: Terrain, edit census: Census, counted: [Id]) fails Problem {
  claim terrain.locks == old terrain.locks
  claim if fails problem {
    problem is :cut_off(at, _) and terrain.locks.layout.has(terrain.locks.floor, at)
  }

  parts = Regions.of(terrain.locks, census.chambers)
  kept = parts.largest_of(counted.map(chamber => parts.of_chamber[chamber]))
  is_sealed = parts.of_chamber.map(part => part != kept)
  sealed_lock =
    terrain.locks.layout.first_where(terrain.locks.floor, cell => parts.region_at(cell) != kept)
  if sealed_lock is some(at) {
    first_kept = is_sealed.find(false) else panic("the kept part has no floor")
    fail :cut_off(at, census.chambers.first_point(Id(first_kept)))
  }

  census.fill(edit terrain, is_sealed)
}
