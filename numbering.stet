// Gives each floor cell its area's number, in a cave that has doors.
//
// The areas are flooded a cell at a time, apart from the largest, which is usually most of the map.
// That one is what's left, and the walk checks, in vectors, that it's all one chamber.
part proofs/numbering

import ./boards { Layout }
import ./floods { Flood, is_flooded }
import ./labels { Labels, no_label }
import ./paths { Maze, Steps }
import ./points { Point, is_listed }
import ./walk

pub type Numbering {
  pub readonly layout: Layout,
  // The floor without the doors.
  pub readonly floor: List<u32>,
  // The floor that no flood has reached, which ends up as the largest area's.
  unreached: List<u32>,
  // The numbers of the rest.
  labels: Labels,
  pub readonly area_count: Size,
  // The largest area's number. That's 0, unless an entrance was given in another.
  pub readonly largest: Size,
}
  claim @labels.layout == @layout and @layout.is_walled(@floor) and @unreached.size == @floor.size
  claim every word in 0..@floor.size { @unreached[word] & ~@floor[word] == 0 }

// The floor leaves out the doors, and chamber n is the one that has starts[n]. Returns none unless
// each chamber has exactly one of the starts. Which of them is called the largest only affects
// speed.
pub fn Numbering.of(
  layout: Layout,
  take floor: List<u32>,
  starts: [Point],
  largest: Size,
) -> Numbering? {
  proved require layout.is_walled(floor)
  claim terminates
  claim if result is some(found) {
    found.layout == layout
      and found.floor == old floor
      and found.largest == largest
      and found.is_right()
  }

  claim if result is some(found) {
    every area, start in starts { found.number(start.x, start.y) == area }
  }

  var numbering = Numbering {
    layout,
    unreached: floor,
    floor,
    labels: Labels(layout),
    area_count: starts.size,
    largest,
  }

  for area in 0..starts.size {
    // The floods so far have each numbered one whole chamber, and changed nothing else.
    invariant numbering.layout == layout
      and numbering.floor == old floor
      and numbering.area_count == starts.size
      and numbering.largest == largest
      and numbering.has_numbered(starts, area)

    // Their starts have kept their numbers.
    invariant every earlier, start in starts[..area] {
      earlier == largest
        or (earlier != no_label
          and numbering.is_floor(start.x, start.y)
          and numbering.number(start.x, start.y) == earlier)
    }

    if area == largest { continue }
    if not layout.has(numbering.unreached, starts[area]) { return none }
    spec before = numbering
    numbering.flood(starts[area], u32(area))
    proof area_is_numbered(before, numbering, starts, area)
  }

  if not layout.has(numbering.unreached, starts[largest]) { return none }
  farthest = try walk.farthest(layout, numbering.unreached, starts[largest])
  proof floods_are_right(numbering, starts, farthest.distance)
  numbering
}

pub inline fn Numbering.area_at(self, cell: Point) -> Size? {
  claim never panics
  claim (result is not none) == @is_floor(cell.x, cell.y)
  claim if result is some(area) { area == @number(cell.x, cell.y) }

  if @layout.has(@unreached, cell) { return @largest }
  if @layout.has(@floor, cell) { @labels.get(cell) } else { none }
}

pub fn Numbering.floor_of_largest(self) -> [u32] {
  claim every y in 0..@layout.height {
    every x in 0..@layout.width {
      if @layout.holds(result, x, y) { @is_floor(x, y) and @number(x, y) == @largest }
    }
  }

  @unreached
}

// Numbers the chamber that has start, which no flood can have reached.
fn Numbering.flood(edit self, start: Point, area: u32) {
  spec before = old self
  proved require area != no_label
  proved require @is_unreached(start.x, start.y)
  claim @is_flooded_from(before, start, area)

  spec maze = Maze { layout: @layout, floor: @unreached, start }
  var flood = Flood(@layout, edit @unreached, start)
  while not flood.front.is_empty() {
    invariant flood.maze == maze and is_flooded(maze, @unreached, flood.front)
    invariant @has_labeled(before, area, flood.front)
    decreases flood.steps_left

    @labels.set_all(flood.front, area)
    flood.step(edit @unreached)
  }

  proof chamber_is_flooded(before, self, start, area)
}

// The claims are written in terms of these definitions.

pub spec fn Numbering.is_floor(self, x: Int, y: Int) -> Bool { @layout.holds(@floor, x, y) }

// The cell has to be floor.
pub spec fn Numbering.number(self, x: Int, y: Int) -> Int {
  if @is_unreached(x, y) { @largest } else { @labels.at(x, y) }
}

// Whether a walk joins two cells exactly when they have the same number.
pub spec fn Numbering.is_right(self) -> Bool {
  every a: Point {
    every b: Point {
      if @is_floor(a.x, a.y) and @is_floor(b.x, b.y) {
        @number(a.x, a.y) < @area_count
          and @maze(a).leads_to(b.x, b.y) == (@number(a.x, a.y) == @number(b.x, b.y))
      }
    }
  }
}

spec fn Numbering.maze(self, start: Point) -> Maze {
  Maze { layout: @layout, floor: @floor, start }
}

spec fn Numbering.is_unreached(self, x: Int, y: Int) -> Bool { @layout.holds(@unreached, x, y) }
