// Joins the chambers of a design that has doors.
//
// Locked rock, the outer wall and doors divide the other cells into areas. So they're the regions
// that there would be if the doors were locked rock, and the digging is done on a copy where they
// are.
import ./census { Census }
import ./chambers { Id }
import ./digging
import ./noise { Noise }
import ./points { Point }
import ./regions { Regions }
import ./strips { Tally }
import ./terrain { Terrain }

// The areas that have floor.
pub data Areas {
  // A floor cell of each, in the order of their numbers. If an entrance was given, it's the first.
  starts: List<Point>,
  // The number of the largest.
  largest: Size = 0,
}

// Whether area 0 is the given entrance's, or else the largest.
pub spec fn Areas.has_area_0_for(self, entrance: Point?) -> Bool {
  if entrance is some(at) { @starts.first() == at } else { @largest == 0 }
}

// Digs until each area's floor is one chamber.
pub fn connect(edit terrain: Terrain, take census: Census, noise: Noise, radius: Size) -> Areas {
  claim terrain.locks == old terrain.locks
  claim result.has_area_0_for(terrain.locks.entrance)

  var shut = terrain.with_doors_shut()
  areas = Regions.of(shut.locks, census.chambers)
  main_chambers = largest_in_each(areas, census.tallies)
  chambers = census.into_chambers()
  main_cells = main_chambers.map(chamber => chambers.first_point(chamber))
  var starts = digging.connect(edit shut, chambers, main_cells, noise, radius) catch _ {
    panic("a search missed a route within an area")
  }

  terrain.dig(shut.floor)
  largest = areas.largest_of(areas.of_chamber)
  area_0 = if terrain.locks.entrance is some(at) { areas.region_at(at) } else { largest }
  starts.sort_by(cell => (areas.region_at(cell) != area_0, cell.y, cell.x))
  starts[0] = terrain.locks.entrance else return Areas { starts }
  number = starts.find_where(cell => areas.region_at(cell) == largest)
    else panic("the largest area has floor")
  Areas { starts, largest: number }
}

// Returns the largest chamber of each area that has any, or its first in a tie.
fn largest_in_each(areas: Regions, tallies: [Tally]) -> List<Id> {
  var largest = Map<Id, Id>()
  for chamber, area in areas.of_chamber {
    edit so_far = largest.get_or_insert(area, Id(chamber))
    if tallies[chamber].cells > tallies[so_far].cells { so_far = Id(chamber) }
  }

  largest.values()
}
