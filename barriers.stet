// Checks that locked rock separates two cells, before a design is refused for it. The searches
// aren't proved, and without this, one that gave up too soon would blame the designer.
//
// This only runs once generation has failed, so it goes a cell at a time.
import ./boards { Layout }
import ./drawn { is_drawn }
import ./locks { Locks }
import ./points { Point, is_listed }
import ./problem { Problem }
import ./rooms { Room }

// Whether both cells could be floor, and yet no passage of any length could join them.
pub spec fn are_cut_off(layout: Layout, rooms: [Room], a: Point, b: Point) -> Bool {
  can_be_floor(layout, rooms, a.x, a.y)
    and can_be_floor(layout, rooms, b.x, b.y)
    and every steps: Size { not can_dig(layout, rooms, a, b.x, b.y, steps) }
}

spec fn can_be_floor(layout: Layout, rooms: [Room], x: Int, y: Int) -> Bool {
  layout.is_inside_wall(x, y) and not is_drawn(rooms, x, y, :rock)
}

// Whether a passage from start could get to a cell in this many steps or fewer.
spec fn can_dig(layout: Layout, rooms: [Room], start: Point, x: Int, y: Int, steps: Int) -> Bool {
  decreases steps + 1

  if steps < 0 or not can_be_floor(layout, rooms, x, y) { return false }
  (x == start.x and y == start.y)
    or can_dig(layout, rooms, start, x, y - 1, steps - 1)
    or can_dig(layout, rooms, start, x, y + 1, steps - 1)
    or can_dig(layout, rooms, start, x - 1, y, steps - 1)
    or can_dig(layout, rooms, start, x + 1, y, steps - 1)
}

// Panics if the problem is a :cut_off that isn't true.
pub fn confirm(problem: Problem, locks: Locks, rooms: ProofOnly<List<Room>>) {
  proved require locks.are_finished_for(rooms)
  claim if problem is :cut_off(a, b) { are_cut_off(locks.layout, rooms, a, b) }

  if problem is :cut_off(a, b) and not separate(locks, a, b, rooms) {
    panic("floor that could be joined was said to be cut off")
  }
}

// Returns whether the locks cut a off from b.
fn separate(locks: Locks, a: Point, b: Point, rooms: ProofOnly<List<Room>>) -> Bool {
  proved require locks.are_finished_for(rooms)
  claim terminates
  claim if result { are_cut_off(locks.layout, rooms, a, b) }

  layout = locks.layout
  unreached = beyond_reach(layout, locks.passable, a)
  prove every steps: Size {
    if can_dig(layout, rooms, a, b.x, b.y, steps) { not layout.holds(unreached, b.x, b.y) }
  } by {
    passages_stay_in_reach(locks, rooms, unreached, a, b.x, b.y, steps)
  }

  layout.has(locks.passable, a) and layout.has(unreached, b)
}

// Returns the open cells that a flood from start doesn't get to.
fn beyond_reach(layout: Layout, open: [u32], start: Point) -> List<u32> {
  claim not layout.holds(result, start.x, start.y) and is_flooded(layout, open, result, [])

  var unreached = copy open, front = List<Point>(), next = List<Point>()
  enter(layout, start.x, start.y, edit unreached, edit front)
  for _ in 0..layout.width * layout.height {
    // The flood can only go on from its front, so it's complete once that's empty.
    invariant is_flooded(layout, open, unreached, front)

    if front.is_empty() { return unreached }
    next.clear()
    for done, cell in front {
      // The start stays reached, and the flood can go on from the rest of this front and the next.
      invariant not layout.holds(unreached, start.x, start.y)
      invariant is_flooded(layout, open, unreached, front[done..] + next)

      enter_neighbors(layout, cell, edit unreached, edit next)
    }

    swap(edit front, edit next)
  }

  panic("each step but the last reaches a new cell")
}

inline fn enter_neighbors(
  layout: Layout,
  cell: Point,
  edit unreached: [u32],
  edit front: List<Point>,
) {
  spec before = old unreached
  claim every y in 0..layout.height {
    every x in 0..layout.width {
      is_neighbor = (x == cell.x and (y == cell.y - 1 or y == cell.y + 1))
        or (y == cell.y and (x == cell.x - 1 or x == cell.x + 1))
      is_entered = is_neighbor and layout.holds(before, x, y)
      layout.holds(unreached, x, y) == (layout.holds(before, x, y) and not is_entered)
        and is_listed(front, x, y) == (is_listed(old front, x, y) or is_entered)
    }
  }

  enter(layout, cell.x, cell.y - 1, edit unreached, edit front)
  enter(layout, cell.x, cell.y + 1, edit unreached, edit front)
  enter(layout, cell.x - 1, cell.y, edit unreached, edit front)
  enter(layout, cell.x + 1, cell.y, edit unreached, edit front)
}

// Moves a cell to the front, if it's yet to be reached.
inline fn enter(layout: Layout, x: Int, y: Int, edit unreached: [u32], edit front: List<Point>) {
  spec before = old unreached
  claim front == if layout.holds(before, x, y) { old front + [Point { x, y }] } else { old front }
  claim every row in 0..layout.height {
    every column in 0..layout.width {
      layout.holds(unreached, column, row)
        == (layout.holds(before, column, row) and not (column == x and row == y))
    }
  }

  cell = Point { x, y }
  if not layout.has(unreached, cell) { return }
  bit = layout.bit_of(cell)
  unreached[bit.word] &= ~bit.mask
  front.push(cell)
}

// Whether only open cells are unreached, and only the front can lead to any of them.
spec fn is_flooded(layout: Layout, open: [u32], unreached: [u32], front: [Point]) -> Bool {
  every y in 0..layout.height {
    every x in 0..layout.width {
      if layout.holds(unreached, x, y) {
        layout.holds(open, x, y)
      } else if layout.holds(open, x, y) and is_beside(layout, unreached, x, y) {
        any cell in front { cell.x == x and cell.y == y }
      } else {
        true
      }
    }
  }
}

spec fn is_beside(layout: Layout, board: [u32], x: Int, y: Int) -> Bool {
  layout.holds(board, x, y - 1)
    or layout.holds(board, x, y + 1)
    or layout.holds(board, x - 1, y)
    or layout.holds(board, x + 1, y)
}

proof fn passages_stay_in_reach(
  locks: Locks,
  rooms: [Room],
  unreached: [u32],
  start: Point,
  x: Int,
  y: Int,
  steps: Int,
) {
  spec layout = locks.layout

  require locks.are_finished_for(rooms), is_flooded(layout, locks.passable, unreached, [])
  require not layout.holds(unreached, start.x, start.y)

  claim if can_dig(layout, rooms, start, x, y, steps) {
    layout.holds(locks.passable, x, y) and not layout.holds(unreached, x, y)
  }

  decreases steps + 1

  if steps > 0 {
    passages_stay_in_reach(locks, rooms, unreached, start, x, y - 1, steps - 1)
    passages_stay_in_reach(locks, rooms, unreached, start, x, y + 1, steps - 1)
    passages_stay_in_reach(locks, rooms, unreached, start, x - 1, y, steps - 1)
    passages_stay_in_reach(locks, rooms, unreached, start, x + 1, y, steps - 1)
  }
}
