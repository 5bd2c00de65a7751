// Finds the floor that's the longest walk from a cell, by a breadth-first search in vectors.
//
// Color the map like a checkerboard. Every step leads to the other color, so a front is all of one
// color, and one block can hold a front for a square of 32 by 32 cells. Its word n stands for
// columns 2n and 2n + 1, of which each row has one cell of that color.
//
// The search only visits the squares near its front. It chooses them once for a leg of several
// steps, and the steps themselves have no branches.
part proofs/walk

import ./blocks {
  Block, block_at, columns, difference, has_cell, has_cells, in_rows, is_empty, no_cells, union,
}
import ./boards { Layout }
import ./paths { Maze }
import ./points { Point }

// This is even, so that each leg starts from the same color.
const leg_steps = 8

// From these edges of a square, a leg can get into the next one.
const top_rows: u32 = (1 << leg_steps) - 1
const bottom_rows: u32 = top_rows << (32 - leg_steps)
const left_words: u32 = (1 << (leg_steps / 2)) - 1
const right_words: u32 = left_words << (16 - leg_steps / 2)

const even_rows: u32 = 0x5555_5555

pub data Farthest { cell: Point, distance: Size }

// These have a block for each color, and color 0 is that of the starting cell.
data Square { unreached: [Block; 2], front: [Block; 2] }

inline fn Square.is_unfinished(self) -> Bool {
  claim result == @has_unreached()

  has_cells(union(@unreached[0], @unreached[1]))
}

type Walk {
  // A ring of empty squares surrounds the map, apart from its sides, as in a board.
  squares: List<Square>,
  across: Size,
  // For each color, the rows in which it has the left cell of each pair of columns.
  left_rows: [u32; 2],
  maze: ProofOnly<Maze>,
}

// Returns the cell that's the longest walk from start, or the first in reading order if there's a
// tie. Returns none if some floor can't be reached at all.
pub simd fn farthest(layout: Layout, floor: [u32], start: Point) -> Farthest? {
  spec maze = Maze { layout, floor, start }
  proved require is_walkable(maze)
  claim is_answer(maze, result)
  claim never panics

  var walk = Walk.over(layout, floor, start), distance: Size = 0
  var nearby = Nearby.around(walk, walk.square_at(start))
  prove maze.is_at(start.x, start.y, 0)
  loop {
    // The squares say which cells are within this distance, and the list has all of the front.
    invariant walk.has_taken(distance, nearby.listed()) and nearby.suits(walk)
    decreases layout.width * layout.height - distance

    proof paths.walks_are_short(maze, distance)
    nearby.follow_front(walk, proof_only(distance))
    spec leg_start = distance
    for pair in 0..leg_steps / 2 {
      invariant walk.maze == maze
        and distance == leg_start + 2 * pair
        and not maze.has_none_at(distance)
      invariant walk.has_taken(distance, nearby.listed()) and nearby.suits(walk)

      squares = nearby.squares()
      if not walk.step(squares, 0, proof_only(distance)) { return walk.finish(squares, distance) }
      distance += 1
      if not walk.step(squares, 1, proof_only(distance)) { return walk.finish(squares, distance) }
      distance += 1
    }
  }
}

// An odd number keeps a column of squares from competing for one set of the processor's cache.
fn squares_across(layout: Layout) -> Size {
  claim 32 * result >= layout.stride() and 1 <= result <= (1 << 23) + 1

  ((layout.stride() / 16 + 1) / 2) | 1
}

inline fn Walk.over(layout: Layout, floor: [u32], start: Point) -> Walk {
  spec maze = Maze { layout, floor, start }
  proved require is_walkable(maze)
  claim result.maze == maze and result.has_taken(0, [square_of(maze, start.x, start.y)])

  (blocks_across, across) = (layout.stride() / 16, squares_across(layout))
  empty = Square { unreached: [no_cells; 2], front: [no_cells; 2] }
  left_rows = if (start.x + start.y) % 2 == 0 { even_rows } else { ~even_rows }
  var walk = Walk {
    squares: List.filled((layout.band_count() + 2) * across + 2, empty),
    across,
    left_rows: [left_rows, ~left_rows],
    maze: proof_only(maze),
  }

  for band in 0..layout.band_count() {
    invariant walk.maze == maze and walk.is_filled_to(band, 0)

    first = layout.band_start(band) / 16
    for half in 0..(blocks_across + 1) / 2 {
      invariant walk.maze == maze and walk.is_filled_to(band, half)

      column = 2 * half
      left = block_at(floor, first + column)
      right = if column + 1 < blocks_across {
        block_at(floor, first + column + 1)
      } else {
        no_cells
      }

      spec before = walk
      at = (band + 1) * across + half + 1
      walk.squares[at].unreached = [
        one_color(left, right, left_rows),
        one_color(left, right, ~left_rows),
      ]
      proof blocks_have_the_floor(maze, band, half, left, right)
      proof square_is_filled(before, walk, band, half, left, right)
    }
  }

  spec filled = walk
  edit square = walk.squares[walk.square_at(start)]
  square.front[0][start.x % 32 / 2] = u32(1) << (start.y % 32)
  square.unreached[0] = difference(square.unreached[0], square.front[0])
  proof start_is_marked(filled, walk)
  walk
}

// Packs the cells of one color from two blocks into one.
inline fn one_color(left: Block, right: Block, left_rows: u32) -> Block {
  claim is_packed(result, left, right, left_rows)

  var evens = no_cells, odds = no_cells
  for x in 0..16 {
    evens[x] = if x < 8 { left[2 * x] } else { right[2 * x - 16] }
  }

  for x in 0..16 {
    odds[x] = if x < 8 { left[2 * x + 1] } else { right[2 * x - 15] }
  }

  union(in_rows(evens, left_rows), in_rows(odds, ~left_rows))
}

fn Walk.square_at(self, point: Point) -> Size {
  proved require @is_laid_out() and @maze.is_floor(point.x, point.y)
  claim result == square_of(@maze, point.x, point.y)

  (point.y / 32 + 1) * @across + point.x / 32 + 1
}

type Color = Int where 0 <= it <= 1

// Takes a step from the front of one color, and returns whether that reached anything.
inline fn Walk.step(edit self, nearby: [Size], from: Color, distance: ProofOnly<Size>) -> Bool {
  proved require from == distance % 2 and @has_taken(distance, nearby)
  proved require are_inner(@maze, nearby) and are_distinct(nearby)
  proved require covers(@maze, nearby, distance + 1)
  claim @maze == old @maze and @is_shrunk_from(old self)
  claim if result { @has_taken(distance + 1, nearby) } else { @has_ended(distance, nearby) }
  claim result == not @maze.has_none_at(distance + 1)

  to = 1 - from
  across = @across
  left_rows = @left_rows[to]
  spec before = self
  edit squares = @squares[..]
  var all_reached = no_cells
  for index, at in nearby {
    invariant every other in 0..squares.size {
      if has_square(nearby[..index], other) {
        is_stepped(before.maze, other, distance, before.squares[other], squares[other])
      } else {
        squares[other] == before.squares[other]
      }
    }

    invariant every other in 0..squares.size {
      squares[other].front[from] == before.squares[other].front[from]
    }

    invariant is_empty(all_reached)
      == every k in 0..index { is_empty(squares[nearby[k]].front[to]) }

    prove not has_square(nearby[..index], at)
    reached = blocks.intersection(
      beside_front(squares, at, across, from, left_rows),
      squares[at].unreached[to],
    )
    proof reaches_the_next_front(before, distance, at, reached)
    squares[at].unreached[to] = difference(squares[at].unreached[to], reached)
    squares[at].front[to] = reached
    proof square_is_stepped(before.maze, at, distance, before.squares[at], squares[at])
    all_reached = union(all_reached, reached)
  }

  proof step_is_taken(before, self, nearby, distance)
  has_cells(all_reached)
}

// Returns a square's cells that are a step from the front of one color. They have the other color,
// whose left_rows these are.
inline fn beside_front(
  squares: [Square],
  at: Size,
  across: Size,
  from: Color,
  left_rows: u32,
) -> Block {
  proved require 1 <= across <= at and at + across < squares.size
  claim every pair in 0..16 {
    every y in 0..32 {
      has_cell(result, pair, y) == is_beside_front(squares, at, across, from, left_rows, pair, y)
    }
  }

  front = squares[at].front[from]
  vertical = union(
    blocks.from_above(front, squares[at - across].front[from]),
    blocks.from_below(front, squares[at + across].front[from]),
  )

  // One of a cell's neighbors in its row shares its word, and the other is in the next word.
  sideways = union(
    in_rows(blocks.from_left(front, squares[at - 1].front[from]), left_rows),
    in_rows(blocks.from_right(front, squares[at + 1].front[from]), ~left_rows),
  )

  union(union(front, vertical), sideways)
}

simd fn Walk.finish(self, nearby: [Size], distance: Size) -> Farthest? {
  proved require @has_ended(distance, nearby) and are_inner(@maze, nearby)
  proved require not @maze.has_none_at(distance) and covers(@maze, nearby, distance)
  claim is_answer(@maze, result)
  claim never panics

  proof ending_is_final(self, distance, nearby)
  if @squares.any(square => square.is_unfinished()) { return none }

  color = distance % 2
  proof last_front_is_listed(self, distance, nearby)
  var cells = List<Point>()
  for index, at in nearby {
    invariant every cell in cells { @maze.is_at(cell.x, cell.y, distance) }
    invariant cells.size > 0 or every k in 0..index { is_empty(@squares[nearby[k]].front[color]) }

    front = @squares[at].front[color]
    if not has_cells(front) { continue }
    (pair, y) = blocks.first_cell(front)
    x = 2 * pair + Int((@left_rows[color] >> y) & 1 == 0)
    cell = Point { x: (at - 1) % @across * 32 + x, y: ((at - 1) / @across - 1) * 32 + y }
    prove cell.x == x_of(@maze, at, color, pair, y) and cell.y == y_of(@maze, at, y)
    cells.push(cell)
  }

  cell = cells.min_by(point => (point.y, point.x)) else panic("a front is never empty")
  Farthest { cell, distance }
}

// The squares that the front is in, or could enter during the next leg. A square that drops out may
// keep an old front of color 1, which is harmless, since its neighbors have all been reached.
type Nearby {
  // Only the first `size` count, so that a square can be added or not without a branch.
  list: List<Size>,
  size: Size,
  // 1 for a square that has unreached floor and isn't listed, and otherwise 0.
  is_candidate: List<u8>,
}

inline fn Nearby.around(walk: Walk, start: Size) -> Nearby {
  proved require walk.has_taken(0, [start]) and is_inner(walk.maze, start)
  claim result.listed() == [start] and result.suits(walk)

  prove every at in 0..walk.squares.size {
    if not is_inner(walk.maze, at) { not walk.squares[at].has_unreached() }
  } by {
    square_is_finished(walk, 0, at)
  }

  Nearby {
    list: [start],
    size: 1,
    is_candidate: List.filled_by(
      walk.squares.size,
      at => u8(Int(walk.squares[at].is_unfinished())),
    ),
  }
}

inline fn Nearby.squares(self) -> [Size] { @list[..@size] }

inline fn Nearby.follow_front(edit self, walk: Walk, distance: ProofOnly<Size>) {
  proved require distance % 2 == 0 and walk.has_taken(distance, @listed()) and @suits(walk)
  claim walk.has_taken(distance, @listed()) and @suits(walk)
  claim every steps in distance..=distance + leg_steps { covers(walk.maze, @listed(), steps) }

  spec before = self
  @list.grow_to(9 * @size + 1, 0)
  edit list = @list[..]
  edit is_candidate = @is_candidate[..]
  front_count = keep_front(walk, edit is_candidate, edit list, @size)
  proof front_is_kept(walk, distance, before, list[..front_count], is_candidate)

  spec (kept, first_candidates) = (list[..front_count], is_candidate)
  var size = front_count
  for index in 0..front_count {
    invariant is_extended(kept, first_candidates, list[..size], is_candidate)

    at = list[index]
    size =
      add_neighbors(walk.squares[at].front[0], at, walk.across, edit is_candidate, edit list, size)
  }

  proof leg_is_covered(walk, distance, kept, first_candidates, list[..size], is_candidate)
  @size = size
}

// Drops the squares that have no front, and returns the list's new size.
inline fn keep_front(walk: Walk, edit is_candidate: [u8], edit list: [Size], size: Size) -> Size {
  proved require size <= list.size and is_candidate.size == walk.squares.size
  proved require are_distinct(list[..size]) and every at in list[..size] { at < walk.squares.size }
  spec before = (old list)[..size]
  claim result <= size and is_front_of(walk, before, old is_candidate, list[..result], is_candidate)

  var front_count: Size = 0
  for index in 0..size {
    invariant front_count <= index and every k in index..size { list[k] == before[k] }

    // What's kept so far is the squares with a front, among those that have been looked at.
    invariant is_front_of(
      walk,
      before[..index],
      old is_candidate,
      list[..front_count],
      is_candidate,
    )

    at = list[index]
    is_in_front = has_cells(walk.squares[at].front[0])
    is_candidate[at] = u8(Int(walk.squares[at].is_unfinished() & (not is_in_front)))
    list[front_count] = at
    front_count += Int(is_in_front)
  }

  front_count
}

// Adds the squares that a square's front could enter during a leg, and returns the list's new size.
inline fn add_neighbors(
  front: Block,
  at: Size,
  across: Size,
  edit is_candidate: [u8],
  edit list: [Size],
  old_size: Size,
) -> Size {
  proved require across < at < is_candidate.size - across - 1
  proved require old_size + 8 <= list.size and is_tidy(list[..old_size], is_candidate)
  claim old_size <= result <= old_size + 8
  claim is_extended((old list)[..old_size], old is_candidate, list[..result], is_candidate)
  claim is_surrounded(front, at, across, is_candidate)

  top = columns(in_rows(front, top_rows))
  all = columns(front)
  bottom = columns(in_rows(front, bottom_rows))
  proof edges_are_seen(front, top, all, bottom)
  (above, below) = (at - across, at + across)
  var size = old_size
  size = add_if(top & left_words != 0, above - 1, edit is_candidate, edit list, size)
  size = add_if(top != 0, above, edit is_candidate, edit list, size)
  size = add_if(top & right_words != 0, above + 1, edit is_candidate, edit list, size)
  size = add_if(all & left_words != 0, at - 1, edit is_candidate, edit list, size)
  size = add_if(all & right_words != 0, at + 1, edit is_candidate, edit list, size)
  size = add_if(bottom & left_words != 0, below - 1, edit is_candidate, edit list, size)
  size = add_if(bottom != 0, below, edit is_candidate, edit list, size)
  add_if(bottom & right_words != 0, below + 1, edit is_candidate, edit list, size)
}

// Returns the list's new size.
inline fn add_if(
  is_near: Bool,
  at: Size,
  edit is_candidate: [u8],
  edit list: [Size],
  size: Size,
) -> Size {
  proved require at < is_candidate.size and size < list.size and is_tidy(list[..size], is_candidate)
  claim size <= result <= size + 1
  claim is_extended((old list)[..size], old is_candidate, list[..result], is_candidate)
  claim if is_near { is_candidate[at] == 0 }

  added = is_candidate[at] & u8(Int(is_near))
  is_candidate[at] ^= added
  list[size] = at
  size + added
}

// What farthest needs, and what it says.

pub spec fn is_walkable(maze: Maze) -> Bool {
  maze.layout.is_walled(maze.floor) and maze.is_floor(maze.start.x, maze.start.y)
}

pub spec fn is_answer(maze: Maze, answer: Farthest?) -> Bool {
  Farthest { cell, distance } = answer else return maze.is_split()
  maze.is_all_within(distance) and maze.is_at(cell.x, cell.y, distance)
}
