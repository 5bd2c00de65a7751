// Floods a chamber a cell at a time, for work that's too small or too rare to need vectors.
//
// The caller has a board of the cells that the flood may enter, and each is taken off it as it's
// reached.
part proofs/floods

import ./boards { Bit, Layout }
import ./paths { Maze }
import ./points { Point, is_beside_any, is_listed }

pub type Flood {
  layout: Layout,
  // The cells that were reached last. The flood is complete once there are none.
  pub readonly front: List<Point>,
  // This is scratch space.
  next: List<Point> = [],
  // Each step but the last reaches a new cell. If a bug kept one going, this count would panic.
  pub readonly steps_left: Size,
  // The board as it was at first, and the start.
  pub readonly maze: ProofOnly<Maze>,
}
  claim @maze.layout == @layout

// The first front is the start, if that's on the board.
pub fn Flood.new(layout: Layout, edit unreached: [u32], start: Point) -> Flood {
  spec maze = Maze { layout, floor: old unreached, start }
  claim result.maze == maze and is_flooded(maze, unreached, result.front)
  claim has_moved(layout, old unreached, unreached, result.front)

  var front = List<Point>()
  enter(layout, start.x, start.y, edit unreached, edit front)
  proof paths.leads_on(maze, start.x, start.y)
  Flood { layout, front, steps_left: layout.width * layout.height, maze: proof_only(maze) }
}

pub inline fn Flood.step(edit self, edit unreached: [u32]) {
  proved require is_flooded(@maze, unreached, @front)
  claim @maze == old @maze and is_flooded(@maze, unreached, @front)
  claim has_moved(@layout, old unreached, unreached, @front)
  claim @steps_left < old @steps_left

  @steps_left -= 1
  spec before = unreached
  enter_all_beside(@layout, @front, edit unreached, edit @next)
  proof flood_goes_on(@maze, before, @front, unreached, @next)
  swap(edit @front, edit @next)
}

// Makes a list of the unreached cells that are beside the front, and takes them off the board.
inline fn enter_all_beside(
  layout: Layout,
  front: [Point],
  edit unreached: [u32],
  edit next: List<Point>,
) {
  claim has_stepped(layout, old unreached, front, unreached, next)

  next.clear()
  for done, cell in front {
    invariant has_stepped(layout, old unreached, front[..done], unreached, next)

    enter_neighbors(layout, cell, edit unreached, edit next)
  }
}

inline fn enter_neighbors(
  layout: Layout,
  cell: Point,
  edit unreached: [u32],
  edit next: List<Point>,
) {
  claim has_entered_neighbors(layout, cell, old unreached, old next, unreached, next)

  enter(layout, cell.x, cell.y - 1, edit unreached, edit next)
  enter(layout, cell.x, cell.y + 1, edit unreached, edit next)
  enter(layout, cell.x - 1, cell.y, edit unreached, edit next)
  enter(layout, cell.x + 1, cell.y, edit unreached, edit next)
}

// Moves a cell to the front, if it's yet to be reached.
inline fn enter(layout: Layout, x: Int, y: Int, edit unreached: [u32], edit front: List<Point>) {
  spec before = old unreached
  claim front == if layout.holds(before, x, y) { old front + [Point { x, y }] } else { old front }
  claim has_no_new_bits(before, unreached)
  claim every row in 0..layout.height {
    every column in 0..layout.width {
      layout.holds(unreached, column, row)
        == (layout.holds(before, column, row) and not (column == x and row == y))
    }
  }

  cell = Point { x, y }
  if not layout.has(unreached, cell) { return }
  Bit { word, mask } = layout.bit_of(cell)
  unreached[word] &= ~mask
  front.push(cell)
}

// The claims about floods are written in terms of these definitions.

// Whether a flood has taken its start off the board, and only cells that the start leads to, and
// can only go on from its front.
pub spec fn is_flooded(maze: Maze, unreached: [u32], front: [Point]) -> Bool {
  layout = maze.layout
  not layout.holds(unreached, maze.start.x, maze.start.y)
    and (every cell in front { maze.leads_to(cell.x, cell.y) })
    and every y in 0..layout.height {
      every x in 0..layout.width {
        if layout.holds(unreached, x, y) {
          maze.is_floor(x, y)
        } else if maze.is_floor(x, y) {
          maze.leads_to(x, y) and (is_listed(front, x, y) or not layout.borders(unreached, x, y))
        } else {
          true
        }
      }
    }
}

// Whether the front's cells, and no others, have been taken off a board.
pub spec fn has_moved(layout: Layout, before: [u32], after: [u32], front: [Point]) -> Bool {
  has_no_new_bits(before, after)
    and (every cell in front { layout.holds(before, cell.x, cell.y) })
    and every y in 0..layout.height {
      every x in 0..layout.width {
        layout.holds(after, x, y) == (layout.holds(before, x, y) and not is_listed(front, x, y))
      }
    }
}

// This covers a board's spare cells too, which are beyond the map.
spec fn has_no_new_bits(before: [u32], after: [u32]) -> Bool {
  after.size == before.size and every word in 0..before.size { after[word] & ~before[word] == 0 }
}
