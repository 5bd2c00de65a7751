// Gives each floor cell its area's number, in a cave that has doors.
//
// The other areas are flooded a cell at a time, and what's left is area 0, which is usually most of
// the map. The walk then checks, in vectors, that it's all one chamber.
import ./boards { Layout, Patch }
import ./labels { Labels }
import ./settings { Point }
import ./walk

pub type Numbering {
  layout: Layout,
  // The floor without the doors.
  floor: List<u32>,
  // The floor that no flood has reached, which ends up as area 0's.
  unreached: List<u32>,
  // The numbers of the rest.
  labels: Labels,
  pub readonly area_count: Size,
}

// The floor leaves out the doors, and chamber n is the one that has starts[n]. Returns none unless
// each chamber has exactly one of the starts.
pub fn Numbering.of(layout: Layout, take floor: List<u32>, starts: [Point]) -> Numbering? {
  var numbering = Numbering {
    layout,
    unreached: floor,
    floor,
    labels: Labels(layout),
    area_count: starts.size,
  }

  for area in 1..starts.size {
    if not layout.has(numbering.unreached, starts[area]) { return none }
    numbering.flood(starts[area], u32(area))
  }

  if not layout.has(numbering.unreached, starts[0]) { return none }
  _ = try walk.farthest(layout, numbering.unreached, starts[0])
  numbering
}

pub inline fn Numbering.area_at(self, cell: Point) -> Size? {
  if @layout.has(@unreached, cell) { return 0 }
  if @layout.has(@floor, cell) { @labels.get(cell) } else { none }
}

pub fn Numbering.floor_of_area_0(self) -> [u32] { @unreached }

fn Numbering.flood(edit self, start: Point, area: u32) {
  var front = List<Point>(), next = List<Point>()
  @enter(start.x, start.y, area, edit front)
  for _ in 0..@layout.width * @layout.height {
    if front.is_empty() { return }
    next.clear()
    for cell in front {
      @enter(cell.x, cell.y - 1, area, edit next)
      @enter(cell.x, cell.y + 1, area, edit next)
      @enter(cell.x - 1, cell.y, area, edit next)
      @enter(cell.x + 1, cell.y, area, edit next)
    }

    swap(edit front, edit next)
  }

  panic("each step but the last reaches a new cell")
}

// Numbers a cell and moves it to the front, if it's floor that's yet to be reached.
inline fn Numbering.enter(edit self, x: Int, y: Int, area: u32, edit front: List<Point>) {
  cell = Point { x, y }
  if not @layout.has(@unreached, cell) { return }
  Patch { word, cells } = @layout.patch_at(cell)
  @unreached[word] &= ~cells
  @labels.set(cell, area)
  front.push(cell)
}
