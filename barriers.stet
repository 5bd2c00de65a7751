// Checks that locked rock separates two cells, before a design is refused for it. The searches
// aren't proved, and without this, one that gave up too soon would blame the designer.
//
// This only runs once generation has failed, so it goes a cell at a time.
import ./boards { Layout }
import ./drawn { is_drawn }
import ./floods { Flood, is_flooded }
import ./locks { Locks }
import ./paths { Maze }
import ./points { Point }
import ./problem { Problem }
import ./rooms { Room }

// Whether both cells could be floor, and yet no passage of any length could join them.
pub spec fn are_cut_off(layout: Layout, rooms: [Room], a: Point, b: Point) -> Bool {
  can_be_floor(layout, rooms, a.x, a.y)
    and can_be_floor(layout, rooms, b.x, b.y)
    and every steps: Size { not can_dig(layout, rooms, a, b.x, b.y, steps) }
}

spec fn can_be_floor(layout: Layout, rooms: [Room], x: Int, y: Int) -> Bool {
  layout.is_inside_wall(x, y) and not is_drawn(rooms, x, y, :rock)
}

// Whether a passage from start could get to a cell in this many steps or fewer.
spec fn can_dig(layout: Layout, rooms: [Room], start: Point, x: Int, y: Int, steps: Int) -> Bool {
  decreases steps + 1

  if steps < 0 or not can_be_floor(layout, rooms, x, y) { return false }
  (x == start.x and y == start.y)
    or can_dig(layout, rooms, start, x, y - 1, steps - 1)
    or can_dig(layout, rooms, start, x, y + 1, steps - 1)
    or can_dig(layout, rooms, start, x - 1, y, steps - 1)
    or can_dig(layout, rooms, start, x + 1, y, steps - 1)
}

// Panics if the problem is a :cut_off that isn't true.
pub fn confirm(problem: Problem, locks: Locks, rooms: ProofOnly<List<Room>>) {
  proved require locks.are_finished_for(rooms)
  claim if problem is :cut_off(a, b) { are_cut_off(locks.layout, rooms, a, b) }

  if problem is :cut_off(a, b) and not separate(locks, a, b, rooms) {
    panic("floor that could be joined was said to be cut off")
  }
}

// Returns whether the locks cut a off from b.
fn separate(locks: Locks, a: Point, b: Point, rooms: ProofOnly<List<Room>>) -> Bool {
  proved require locks.are_finished_for(rooms)
  claim terminates
  claim if result { are_cut_off(locks.layout, rooms, a, b) }

  layout = locks.layout
  unreached = beyond_reach(layout, locks.passable, a)
  prove every steps: Size {
    if can_dig(layout, rooms, a, b.x, b.y, steps) { not layout.holds(unreached, b.x, b.y) }
  } by {
    passages_stay_in_reach(locks, rooms, unreached, a, b.x, b.y, steps)
  }

  layout.has(locks.passable, a) and layout.has(unreached, b)
}

// Returns the open cells that a flood from start doesn't get to.
fn beyond_reach(layout: Layout, open: [u32], start: Point) -> List<u32> {
  spec maze = Maze { layout, floor: open, start }
  claim is_flooded(maze, result, [])

  var unreached = copy open
  var flood = Flood(layout, edit unreached, start)
  while not flood.front.is_empty() {
    decreases flood.steps_left

    flood.step(edit unreached)
  }

  unreached
}

proof fn passages_stay_in_reach(
  locks: Locks,
  rooms: [Room],
  unreached: [u32],
  start: Point,
  x: Int,
  y: Int,
  steps: Int,
) {
  spec layout = locks.layout

  require locks.are_finished_for(rooms)
  require is_flooded(Maze { layout, floor: locks.passable, start }, unreached, [])

  claim if can_dig(layout, rooms, start, x, y, steps) {
    layout.holds(locks.passable, x, y) and not layout.holds(unreached, x, y)
  }

  decreases steps + 1

  if steps > 0 {
    passages_stay_in_reach(locks, rooms, unreached, start, x, y - 1, steps - 1)
    passages_stay_in_reach(locks, rooms, unreached, start, x, y + 1, steps - 1)
    passages_stay_in_reach(locks, rooms, unreached, start, x - 1, y, steps - 1)
    passages_stay_in_reach(locks, rooms, unreached, start, x + 1, y, steps - 1)
  }
}
