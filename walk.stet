// Finds the floor that's the longest walk from a cell, by a breadth-first search in vectors.
//
// Color the map like a checkerboard. Every step leads to the other color, so a front is all of one
// color, and one block can hold a front for a square of 32 by 32 cells. Its word n stands for
// columns 2n and 2n + 1, of which each row has one cell of that color.
//
// The search only visits the squares near its front. It chooses them once for a leg of several
// steps, and the steps themselves have no branches.
import ./blocks { Block, block_at, columns, difference, has_cells, in_rows, no_cells, union }
import ./boards { Layout }
import ./settings { Point }

// This is even, so that each leg starts from the same color.
const leg_steps = 8

// From these parts of a square, a leg can get into the next one.
const top_rows: u32 = (1 << leg_steps) - 1
const bottom_rows: u32 = top_rows << (32 - leg_steps)
const left_words: u32 = (1 << (leg_steps / 2)) - 1
const right_words: u32 = left_words << (16 - leg_steps / 2)

const even_rows: u32 = 0x5555_5555

pub data Farthest { cell: Point, distance: Size }

// These have a block for each color, and color 0 is that of the starting cell.
data Square { unreached: [Block; 2], front: [Block; 2] }

inline fn Square.is_unfinished(self) -> Bool { has_cells(union(@unreached[0], @unreached[1])) }

type Walk {
  // A ring of empty squares surrounds the map, apart from its sides, as in a board.
  squares: List<Square>,
  across: Size,
  // For each color, the rows in which it has the left cell of each pair of columns.
  left_rows: [u32; 2],
}

// Returns the cell that's the longest walk from start, or the first in reading order if there's a
// tie. Returns none if some floor can't be reached at all.
pub simd fn farthest(layout: Layout, floor: [u32], start: Point) -> Farthest? {
  var walk = Walk.over(layout, floor, start), distance: Size = 0
  var nearby = Nearby.around(walk, walk.square_at(start))
  loop {
    nearby.follow_front(walk)
    for _ in 0..leg_steps / 2 {
      if not walk.step(nearby.squares(), 0) { return walk.finish(nearby.squares(), distance) }
      if not walk.step(nearby.squares(), 1) { return walk.finish(nearby.squares(), distance + 1) }
      distance += 2
    }
  }
}

inline fn Walk.over(layout: Layout, floor: [u32], start: Point) -> Walk {
  blocks_across = layout.stride() / 16

  // An odd number keeps a column of squares from competing for one set of the processor's cache.
  across = ((blocks_across + 1) / 2) | 1
  empty = Square { unreached: [no_cells; 2], front: [no_cells; 2] }
  left_rows = if (start.x + start.y) % 2 == 0 { even_rows } else { ~even_rows }
  var walk = Walk {
    squares: List.filled((layout.band_count() + 2) * across + 2, empty),
    across,
    left_rows: [left_rows, ~left_rows],
  }

  for band in 0..layout.band_count() {
    first = layout.band_start(band) / 16
    for column in 0..blocks_across by 2 {
      left = block_at(floor, first + column)
      right = if column + 1 < blocks_across {
        block_at(floor, first + column + 1)
      } else {
        no_cells
      }

      walk.squares[(band + 1) * across + column / 2 + 1].unreached = [
        one_color(left, right, left_rows),
        one_color(left, right, ~left_rows),
      ]
    }
  }

  edit square = walk.squares[walk.square_at(start)]
  square.front[0][start.x % 32 / 2] = u32(1) << (start.y % 32)
  square.unreached[0] = difference(square.unreached[0], square.front[0])
  walk
}

// Packs the cells of one color from two blocks into one.
inline fn one_color(left: Block, right: Block, left_rows: u32) -> Block {
  var evens = no_cells, odds = no_cells
  for x in 0..16 {
    evens[x] = if x < 8 { left[2 * x] } else { right[2 * x - 16] }
  }

  for x in 0..16 {
    odds[x] = if x < 8 { left[2 * x + 1] } else { right[2 * x - 15] }
  }

  union(in_rows(evens, left_rows), in_rows(odds, ~left_rows))
}

fn Walk.square_at(self, point: Point) -> Size { (point.y / 32 + 1) * @across + point.x / 32 + 1 }

type Color = Int where 0 <= it <= 1

// Takes a step from the front of one color, and returns whether that reached anything.
inline fn Walk.step(edit self, nearby: [Size], from: Color) -> Bool {
  to = 1 - from
  across = @across
  left_rows = @left_rows[to]
  edit squares = @squares[..]
  var all_reached = no_cells
  for at in nearby {
    front = squares[at].front[from]
    vertical = union(
      blocks.from_above(front, squares[at - across].front[from]),
      blocks.from_below(front, squares[at + across].front[from]),
    )

    // One of a cell's neighbors in its row shares its word, and the other is in the next word.
    sideways = union(
      in_rows(blocks.from_left(front, squares[at - 1].front[from]), left_rows),
      in_rows(blocks.from_right(front, squares[at + 1].front[from]), ~left_rows),
    )

    reached =
      blocks.intersection(union(union(front, vertical), sideways), squares[at].unreached[to])
    squares[at].unreached[to] = difference(squares[at].unreached[to], reached)
    squares[at].front[to] = reached
    all_reached = union(all_reached, reached)
  }

  has_cells(all_reached)
}

simd fn Walk.finish(self, nearby: [Size], distance: Size) -> Farthest? {
  if @squares.any(square => square.is_unfinished()) { return none }

  color = distance % 2
  var cells = List<Point>()
  for at in nearby {
    front = @squares[at].front[color]
    if not has_cells(front) { continue }
    (pair, y) = blocks.first_cell(front)
    x = 2 * pair + Int((@left_rows[color] >> y) & 1 == 0)
    cells.push(Point { x: (at - 1) % @across * 32 + x, y: ((at - 1) / @across - 1) * 32 + y })
  }

  cell = cells.min_by(point => (point.y, point.x)) else panic("a front is never empty")
  Farthest { cell, distance }
}

// The squares that the front is in, or could enter during the next leg. A square that drops out may
// keep an old front of color 1, which is harmless, since its neighbors have all been reached.
type Nearby {
  // Only the first `size` count, so that a square can be added or not without a branch.
  list: List<Size>,
  size: Size,
  // 1 for a square that has unreached floor and isn't listed, and otherwise 0.
  is_candidate: List<u8>,
}

inline fn Nearby.around(walk: Walk, start: Size) -> Nearby {
  Nearby {
    list: [start],
    size: 1,
    is_candidate: List.filled_by(
      walk.squares.size,
      at => u8(Int(walk.squares[at].is_unfinished())),
    ),
  }
}

inline fn Nearby.squares(self) -> [Size] { @list[..@size] }

inline fn Nearby.follow_front(edit self, walk: Walk) {
  @list.grow_to(9 * @size + 1, 0)
  edit list = @list[..]
  edit is_candidate = @is_candidate[..]
  var front_count: Size = 0
  for index in 0..@size {
    at = list[index]
    has_front = has_cells(walk.squares[at].front[0])
    is_candidate[at] = u8(Int(walk.squares[at].is_unfinished() & (not has_front)))
    list[front_count] = at
    front_count += Int(has_front)
  }

  var size = front_count
  for index in 0..front_count {
    at = list[index]
    front = walk.squares[at].front[0]
    top = columns(in_rows(front, top_rows))
    all = columns(front)
    bottom = columns(in_rows(front, bottom_rows))
    (above, below) = (at - walk.across, at + walk.across)
    size = add_if(top & left_words != 0, above - 1, edit is_candidate, edit list, size)
    size = add_if(top != 0, above, edit is_candidate, edit list, size)
    size = add_if(top & right_words != 0, above + 1, edit is_candidate, edit list, size)
    size = add_if(all & left_words != 0, at - 1, edit is_candidate, edit list, size)
    size = add_if(all & right_words != 0, at + 1, edit is_candidate, edit list, size)
    size = add_if(bottom & left_words != 0, below - 1, edit is_candidate, edit list, size)
    size = add_if(bottom != 0, below, edit is_candidate, edit list, size)
    size = add_if(bottom & right_words != 0, below + 1, edit is_candidate, edit list, size)
  }

  @size = size
}

// Returns the list's new size.
inline fn add_if(
  is_near: Bool,
  at: Size,
  edit is_candidate: [u8],
  edit list: [Size],
  size: Size,
) -> Size {
  added = is_candidate[at] & u8(Int(is_near))
  is_candidate[at] ^= added
  list[size] = at
  size + added
}
