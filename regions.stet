// Divides the cells that aren't locked rock into regions, which are the chambers that there would
// be if all other rock were dug out. With the doors open, those are the parts that sealed.stet
// chooses among. With the doors shut, they're the areas.
import ./chambers { Chambers, Id }
import ./locks { Locks }
import ./points { Point }
import ./strips { Tally }

// Like chambers, regions are numbered in the reading order of their first cells.
pub type Regions {
  dug_out: Chambers,
  tallies: List<Tally>,
  // The region that each of the floor's chambers is in.
  pub readonly of_chamber: List<Id>,
}

pub fn Regions.of(locks: Locks, chambers: Chambers) -> Regions {
  dug_out = Chambers.of(locks.layout, locks.passable)
  of_chamber =
    List.filled_by(chambers.count(), n => dug_out.chamber_at(chambers.first_point(Id(n))))
  Regions { tallies: dug_out.tally(locks.floor), dug_out, of_chamber }
}

// The cell can't be locked rock, or in the outer wall.
pub fn Regions.region_at(self, cell: Point) -> Id { @dug_out.chamber_at(cell) }

// Returns the largest of some regions, or the first in a tie. There has to be at least one.
pub fn Regions.largest_of(self, regions: [Id]) -> Id {
  regions.min_by(region => (-@tallies[region].cells, region)) else panic("there's no floor")
}
