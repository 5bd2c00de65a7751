// Locked rock, the outer wall and doors divide the other cells into areas. Before the digging, this
// picks each area's main chamber, and afterward it puts the areas in the order of their numbers.
import ./census { Census }
import ./chambers { Chambers, Id }
import ./locks { Locks }
import ./points { Point }
import ./regions { Regions }
import ./strips { Tally }

// The areas that have floor.
pub data Areas {
  // The first cell of each one's main chamber, which is its largest, or its first in a tie.
  main_cells: List<Point>,
  // The one of those cells that's in the largest area.
  in_largest: Point,
}

pub fn Areas.of(locks: Locks, census: Census) -> Areas {
  // With no doors, all the floor has to end up as one area, so there's no need to look for others.
  if not locks.has_doors() {
    main_cell = census.main_cell()
    return Areas { main_cells: [main_cell], in_largest: main_cell }
  }

  areas = Regions.of(locks.with_doors_shut(), census.chambers)
  main_of = main_chambers(areas, census.tallies)
  main_of_largest =
    main_of.get(areas.largest_of(areas.of_chamber)) else panic("the largest area has floor")
  Areas {
    main_cells: main_of.map((_, chamber) => census.chambers.first_point(chamber)),
    in_largest: census.chambers.first_point(main_of_largest),
  }
}

// Returns the main chamber of each area that has any.
fn main_chambers(areas: Regions, tallies: [Tally]) -> Map<Id, Id> {
  var largest = Map<Id, Id>()
  for chamber, area in areas.of_chamber {
    edit so_far = largest.get_or_insert(area, Id(chamber))
    if tallies[chamber].cells > tallies[so_far].cells { so_far = Id(chamber) }
  }

  largest
}

pub data AreaOrder {
  // A floor cell of each area, in the order of their numbers.
  starts: List<Point>,
  // The number of the largest.
  largest: Size,
}

// Area 0 is the given entrance's, or else the largest, and the others go by their first floor. The
// digging has to be done, so that the chambers are the areas' floor, in that same reading order.
pub fn Areas.in_order(self, chambers: Chambers, entrance: Point?) -> AreaOrder {
  claim result.has_area_0_for(entrance)

  largest = chambers.chamber_at(@in_largest)
  start_0 = entrance else chambers.first_point(largest)
  area_0 = if entrance is some(at) { chambers.chamber_at(at) } else { largest }
  var order = AreaOrder { starts: [start_0], largest: 0 }
  for chamber in 0..chambers.count() {
    if chamber == area_0 { continue }
    if chamber == largest { order.largest = order.starts.size }
    order.starts.push(chambers.first_point(Id(chamber)))
  }

  order
}

// Whether area 0 is the given entrance's, or else the largest.
pub spec fn AreaOrder.has_area_0_for(self, entrance: Point?) -> Bool {
  if entrance is some(at) { @starts.first() == at } else { @largest == 0 }
}
