// The finished floor, with the number of each cell's area.
import ./areas { AreaOrder }
import ./boards { Layout }
import ./numbering { Numbering }
import ./paths { Maze }
import ./points { Point }

pub type FloorPlan {
  pub readonly layout: Layout,
  // This includes the doors.
  pub readonly floor: List<u32>,
  // With no doors, all floor is in area 0, so no time or memory is spent on this.
  numbering: Numbering?,
}
  claim @floor.size == @layout.word_count()

pub fn FloorPlan.of(
  layout: Layout,
  take floor: List<u32>,
  doors: [Point],
  order: AreaOrder,
) -> FloorPlan {
  proved require layout.is_walled(floor)

  if doors.is_empty() { return FloorPlan { layout, floor, numbering: none } }
  numbering = Numbering.of(layout, layout.without(floor, doors), order.starts, order.largest)
    else panic("an area's floor isn't one chamber")
  FloorPlan { layout, floor, numbering }
}

pub inline fn FloorPlan.area_at(self, cell: Point) -> Size? {
  if @numbering is some(numbering) { return numbering.area_at(cell) }
  if @layout.has(@floor, cell) { 0 } else { none }
}

// The cell has to be floor.
pub inline fn FloorPlan.is_door(self, cell: Point) -> Bool {
  @numbering is some(numbering) and numbering.area_at(cell) is none
}

pub fn FloorPlan.area_count(self) -> Size { @numbering?.area_count else 1 }

pub fn FloorPlan.floor_of_largest_area(self) -> [u32] {
  if @numbering is some(numbering) { numbering.floor_of_largest() } else { @floor }
}

pub spec fn FloorPlan.maze(self, start: Point) -> Maze {
  Maze { layout: @layout, floor: @floor, start }
}

// The floor without the doors.
pub spec fn FloorPlan.shut_floor(self) -> [u32] {
  if @numbering is some(numbering) { numbering.floor } else { @floor }
}
