// Locked rock and the outer wall divide the other cells into parts. Those are the chambers that
// there would be if all other rock were dug out, so they're found in the same way. They aren't the
// parts of a strip, which only Chambers sees.
import ./chambers { Chambers, Id }
import ./locks { Locks }
import ./points { Point }
import ./strips { Tally }

// Like chambers, parts are numbered in the reading order of their first cells.
pub type Parts {
  dug_out: Chambers,
  tallies: List<Tally>,
  // The part that each of the floor's chambers is in.
  pub readonly of_chamber: List<Id>,
}

pub fn Parts.of(locks: Locks, chambers: Chambers) -> Parts {
  dug_out = Chambers.of(locks.layout, locks.passable)
  of_chamber =
    List.filled_by(chambers.count(), n => dug_out.chamber_at(chambers.first_point(Id(n))))
  Parts { tallies: dug_out.tally(locks.floor), dug_out, of_chamber }
}

// The cell can't be locked rock, or in the outer wall.
pub fn Parts.part_at(self, cell: Point) -> Id { @dug_out.chamber_at(cell) }

// Returns the largest of some parts, or the first in a tie. There has to be at least one.
pub fn Parts.largest_of(self, parts: [Id]) -> Id {
  parts.min_by(part => (-@tallies[part].cells, part)) else panic("there's no floor")
}
