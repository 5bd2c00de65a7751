// Why the walk's answer is right. Each bit of a square stands for a cell of the maze, and after
// some steps, the bits say which cells are within that many.
part of walk

// Where each bit's cell is.

spec fn across_of(maze: Maze) -> Int {
  opaque

  claim result >= 1 and 32 * result >= maze.layout.width

  squares_across(maze.layout)
}

spec fn square_count(maze: Maze) -> Int { (maze.layout.band_count() + 2) * across_of(maze) + 2 }

spec fn left_of(maze: Maze, at: Int) -> Int {
  opaque

  claim 0 <= result < 32 * across_of(maze) and result % 32 == 0

  (at - 1).floor_mod(across_of(maze)) * 32
}

spec fn top_of(maze: Maze, at: Int) -> Int {
  opaque

  claim result % 32 == 0

  ((at - 1).floor_div(across_of(maze)) - 1) * 32
}

spec fn square_of(maze: Maze, x: Int, y: Int) -> Int {
  opaque

  (y / 32 + 1) * across_of(maze) + x / 32 + 1
}

// 0 if a color has the left cell of each pair in a row, and otherwise 1.
spec fn side_of(maze: Maze, color: Int, y: Int) -> Int {
  (y + color + maze.start.x + maze.start.y).floor_mod(2)
}

spec fn x_of(maze: Maze, at: Int, color: Int, pair: Int, y: Int) -> Int {
  left_of(maze, at) + 2 * pair + side_of(maze, color, y)
}

spec fn y_of(maze: Maze, at: Int, y: Int) -> Int { top_of(maze, at) + y }

// Whether a square has all eight of its neighbors.
spec fn is_inner(maze: Maze, at: Int) -> Bool {
  across_of(maze) < at < square_count(maze) - across_of(maze) - 1
}

proof fn squares_adjoin(maze: Maze, at: Int) {
  spec across = across_of(maze)
  claim left_of(maze, at - across) == left_of(maze, at)
    and top_of(maze, at - across) == top_of(maze, at) - 32
  claim left_of(maze, at + across) == left_of(maze, at)
    and top_of(maze, at + across) == top_of(maze, at) + 32
  claim if left_of(maze, at) > 0 {
    left_of(maze, at - 1) == left_of(maze, at) - 32 and top_of(maze, at - 1) == top_of(maze, at)
  }

  claim if left_of(maze, at) + 32 < 32 * across {
    left_of(maze, at + 1) == left_of(maze, at) + 32 and top_of(maze, at + 1) == top_of(maze, at)
  }
}

spec fn color_of(maze: Maze, x: Int, y: Int) -> Int {
  (x + y + maze.start.x + maze.start.y).floor_mod(2)
}

proof fn cell_has_a_bit(maze: Maze, x: Int, y: Int) {
  require 0 <= x < maze.layout.width, 0 <= y < maze.layout.height

  spec at = square_of(maze, x, y)
  claim is_inner(maze, at) and left_of(maze, at) == x / 32 * 32 and top_of(maze, at) == y / 32 * 32
  claim x_of(maze, at, color_of(maze, x, y), x % 32 / 2, y % 32) == x
    and y_of(maze, at, y % 32) == y
}

// What the bits say.

spec fn Square.has_unreached(self) -> Bool {
  not is_empty(@unreached[0]) or not is_empty(@unreached[1])
}

// Whether a block has just the floor that's more than this many steps away.
spec fn is_beyond(maze: Maze, at: Int, color: Int, block: Block, steps: Int) -> Bool {
  every pair in 0..16 {
    every row in 0..32 {
      (x, y) = (x_of(maze, at, color, pair, row), y_of(maze, at, row))
      has_cell(block, pair, row) == (maze.is_floor(x, y) and not maze.is_within(x, y, steps))
    }
  }
}

// Whether a block has just the floor that's exactly this many steps away.
spec fn is_front(maze: Maze, at: Int, color: Int, block: Block, steps: Int) -> Bool {
  every pair in 0..16 {
    every row in 0..32 {
      has_cell(block, pair, row)
        == maze.is_at(x_of(maze, at, color, pair, row), y_of(maze, at, row), steps)
    }
  }
}

// The same, except that it may also have what's left of an old front.
spec fn has_front(maze: Maze, at: Int, color: Int, block: Block, steps: Int) -> Bool {
  every pair in 0..16 {
    every row in 0..32 {
      (x, y) = (x_of(maze, at, color, pair, row), y_of(maze, at, row))
      if has_cell(block, pair, row) {
        maze.is_within(x, y, steps)
      } else {
        not maze.is_at(x, y, steps)
      }
    }
  }
}

spec fn is_up_to_date(maze: Maze, at: Int, square: Square, steps: Int) -> Bool {
  every color in 0..2 {
    is_beyond(maze, at, color, square.unreached[color], steps)
      and has_front(maze, at, color, square.front[color], steps)
  }
}

spec fn Walk.is_laid_out(self) -> Bool {
  is_walkable(@maze)
    and @across == across_of(@maze)
    and @squares.size == square_count(@maze)
    and every color in 0..2 {
      every y in 0..32 {
        has_bit(@left_rows[color], y) == (side_of(@maze, color, y) == 0)
      }
    }
}

spec fn Walk.has_reached(self, steps: Int) -> Bool {
  @is_laid_out()
    and steps >= 0
    and every at in 0..@squares.size { is_up_to_date(@maze, at, @squares[at], steps) }
}

spec fn Walk.lists_front(self, steps: Int, nearby: [Size]) -> Bool {
  color = steps.floor_mod(2)
  every at in 0..@squares.size {
    if has_square(nearby, at) {
      is_front(@maze, at, color, @squares[at].front[color], steps)
    } else {
      is_empty(@squares[at].front[0])
    }
  }
}

spec fn Walk.has_taken(self, steps: Int, nearby: [Size]) -> Bool {
  @has_reached(steps) and @lists_front(steps, nearby)
}

// Whether the step after these found nothing.
spec fn Walk.has_ended(self, steps: Int, nearby: [Size]) -> Bool {
  steps >= 0
    and @has_reached(steps + 1)
    and @lists_front(steps, nearby)
    and @maze.has_none_at(steps + 1)
}

spec fn Walk.is_shrunk_from(self, before: Walk) -> Bool {
  @squares.size == before.squares.size and every at in 0..@squares.size {
    if @squares[at].has_unreached() { before.squares[at].has_unreached() }
  }
}

spec fn are_inner(maze: Maze, squares: [Size]) -> Bool {
  every at in squares { is_inner(maze, at) }
}

spec fn are_distinct(squares: [Size]) -> Bool {
  every j in 0..squares.size {
    every i in 0..j { squares[i] != squares[j] }
  }
}

// Whether some squares have all the floor that's exactly this many steps away.
spec fn covers(maze: Maze, squares: [Size], steps: Int) -> Bool {
  every y in 0..maze.layout.height {
    every x in 0..maze.layout.width {
      if maze.is_at(x, y, steps) { has_square(squares, square_of(maze, x, y)) }
    }
  }
}

// A step.

spec fn is_beside_front(
  squares: [Square],
  at: Int,
  across: Int,
  from: Color,
  left_rows: u32,
  pair: Int,
  y: Int,
) -> Bool {
  require 1 <= across <= at, at + across < squares.size

  front = squares[at].front[from]
  above = if y > 0 {
    has_cell(front, pair, y - 1)
  } else {
    has_cell(squares[at - across].front[from], pair, 31)
  }

  below = if y < 31 {
    has_cell(front, pair, y + 1)
  } else {
    has_cell(squares[at + across].front[from], pair, 0)
  }

  left = if pair > 0 {
    has_cell(front, pair - 1, y)
  } else {
    has_cell(squares[at - 1].front[from], 15, y)
  }

  right = if pair < 15 {
    has_cell(front, pair + 1, y)
  } else {
    has_cell(squares[at + 1].front[from], 0, y)
  }

  has_cell(front, pair, y) or above or below or if has_bit(left_rows, y) { left } else { right }
}

spec fn is_stepped(maze: Maze, at: Int, steps: Int, before: Square, after: Square) -> Bool {
  opaque

  from = steps.floor_mod(2)
  to = 1 - from
  after.front[from] == before.front[from]
    and after.unreached[from] == before.unreached[from]
    and is_front(maze, at, to, after.front[to], steps + 1)
    and is_beyond(maze, at, to, after.unreached[to], steps + 1)
}

proof fn square_is_stepped(maze: Maze, at: Int, steps: Int, before: Square, after: Square) {
  spec from = steps.floor_mod(2)
  spec to = 1 - from

  require is_beyond(maze, at, to, before.unreached[to], steps),
    is_front(maze, at, to, after.front[to], steps + 1)
  require after.front[from] == before.front[from], after.unreached[from] == before.unreached[from]
  require every x in 0..16 {
    after.unreached[to][x] == before.unreached[to][x] & ~after.front[to][x]
  }

  claim is_stepped(maze, at, steps, before, after)

  prove every pair in 0..16 {
    every row in 0..32 {
      (x, y) = (x_of(maze, at, to, pair, row), y_of(maze, at, row))
      has_cell(after.unreached[to], pair, row)
        == (maze.is_floor(x, y) and not maze.is_within(x, y, steps + 1))
    }
  } by {
    paths.stays_within(maze, x_of(maze, at, to, pair, row), y_of(maze, at, row), steps, steps + 1)
  }
}

proof fn reaches_the_next_front(walk: Walk, steps: Int, at: Int, reached: Block) {
  spec from = steps.floor_mod(2)

  require walk.has_reached(steps), is_inner(walk.maze, at)
  require every pair in 0..16 {
    every y in 0..32 {
      has_cell(reached, pair, y)
        == (has_cell(walk.squares[at].unreached[1 - from], pair, y)
          and is_beside_front(
            walk.squares,
            at,
            walk.across,
            from,
            walk.left_rows[1 - from],
            pair,
            y,
          ))
    }
  }

  claim is_front(walk.maze, at, 1 - from, reached, steps + 1)

  prove every pair in 0..16 {
    every y in 0..32 {
      has_cell(reached, pair, y) == walk.maze.is_at(
        x_of(walk.maze, at, 1 - from, pair, y),
        y_of(walk.maze, at, y),
        steps + 1,
      )
    }
  } by {
    reaches_cell(walk, steps, at, from, pair, y)
  }
}

proof fn reaches_cell(walk: Walk, steps: Int, at: Int, from: Color, pair: Int, row: Int) {
  require walk.has_reached(steps), is_inner(walk.maze, at), 0 <= pair < 16, 0 <= row < 32

  spec maze = walk.maze
  spec x = x_of(maze, at, 1 - from, pair, row)
  spec y = y_of(maze, at, row)
  spec is_unreached = has_cell(walk.squares[at].unreached[1 - from], pair, row)
  spec is_by_front =
    is_beside_front(walk.squares, at, walk.across, from, walk.left_rows[1 - from], pair, row)
  claim (is_unreached and is_by_front) == maze.is_at(x, y, steps + 1)

  bit_means(walk, steps, at, 1 - from, pair, row, x, y)
  if is_unreached {
    prove maze.layout.is_inside_wall(x, y)
    squares_adjoin(maze, at)
    if row > 0 {
      bit_means(walk, steps, at, from, pair, row - 1, x, y - 1)
    } else {
      bit_means(walk, steps, at - walk.across, from, pair, 31, x, y - 1)
    }

    if row < 31 {
      bit_means(walk, steps, at, from, pair, row + 1, x, y + 1)
    } else {
      bit_means(walk, steps, at + walk.across, from, pair, 0, x, y + 1)
    }

    if side_of(maze, 1 - from, row) == 0 {
      bit_means(walk, steps, at, from, pair, row, x + 1, y)
      if pair > 0 {
        bit_means(walk, steps, at, from, pair - 1, row, x - 1, y)
      } else {
        bit_means(walk, steps, at - 1, from, 15, row, x - 1, y)
      }
    } else {
      bit_means(walk, steps, at, from, pair, row, x - 1, y)
      if pair < 15 {
        bit_means(walk, steps, at, from, pair + 1, row, x + 1, y)
      } else {
        bit_means(walk, steps, at + 1, from, 0, row, x + 1, y)
      }
    }
  }
}

proof fn bit_means(
  walk: Walk,
  steps: Int,
  at: Int,
  color: Int,
  pair: Int,
  row: Int,
  x: Int,
  y: Int,
) {
  require walk.has_reached(steps),
    0 <= at < walk.squares.size,
    0 <= color < 2,
    0 <= pair < 16,
    0 <= row < 32
  require x == x_of(walk.maze, at, color, pair, row), y == y_of(walk.maze, at, row)

  spec maze = walk.maze
  claim has_cell(walk.squares[at].unreached[color], pair, row)
    == (maze.is_floor(x, y) and not maze.is_within(x, y, steps))
  claim if has_cell(walk.squares[at].front[color], pair, row) {
    maze.is_within(x, y, steps)
  } else {
    not maze.is_at(x, y, steps)
  }
}

// Whether a block's cells have any floor that's exactly this many steps away.
spec fn is_missed(maze: Maze, at: Int, color: Int, steps: Int) -> Bool {
  every pair in 0..16 {
    every row in 0..32 {
      not maze.is_at(x_of(maze, at, color, pair, row), y_of(maze, at, row), steps)
    }
  }
}

// A step misses the color that it leaves from, and the squares that aren't listed.
proof fn step_misses(maze: Maze, nearby: [Size], at: Int, color: Int, steps: Int) {
  require 0 <= color < 2,
    covers(maze, nearby, steps + 1),
    color == steps.floor_mod(2) or not has_square(nearby, at)
  claim is_missed(maze, at, color, steps + 1)

  prove every pair in 0..16 {
    every row in 0..32 {
      not maze.is_at(x_of(maze, at, color, pair, row), y_of(maze, at, row), steps + 1)
    }
  } by {
    (x, y) = (x_of(maze, at, color, pair, row), y_of(maze, at, row))
    if maze.is_at(x, y, steps + 1) { paths.colors_alternate(maze, x, y, steps + 1) }
  }
}

proof fn missed_block_stays(
  maze: Maze,
  at: Int,
  color: Int,
  unreached: Block,
  front: Block,
  steps: Int,
) {
  require is_missed(maze, at, color, steps + 1)
  require is_beyond(maze, at, color, unreached, steps), has_front(maze, at, color, front, steps)
  claim is_beyond(maze, at, color, unreached, steps + 1)
    and has_front(maze, at, color, front, steps + 1)

  prove every pair in 0..16 {
    every row in 0..32 {
      (x, y) = (x_of(maze, at, color, pair, row), y_of(maze, at, row))
      maze.is_within(x, y, steps + 1) == maze.is_within(x, y, steps)
    }
  } by {
    paths.stays_within(
      maze,
      x_of(maze, at, color, pair, row),
      y_of(maze, at, row),
      steps,
      steps + 1,
    )
  }
}

proof fn unreached_shrinks(
  maze: Maze,
  at: Int,
  color: Int,
  before: Block,
  after: Block,
  steps: Int,
) {
  require is_beyond(maze, at, color, before, steps),
    is_beyond(maze, at, color, after, steps + 1),
    is_empty(before)
  claim is_empty(after)

  prove every pair in 0..16 {
    every row in 0..32 { not has_cell(after, pair, row) }
  } by {
    paths.stays_within(
      maze,
      x_of(maze, at, color, pair, row),
      y_of(maze, at, row),
      steps,
      steps + 1,
    )
  }
}

proof fn square_keeps_up(
  maze: Maze,
  nearby: [Size],
  at: Int,
  steps: Int,
  before: Square,
  after: Square,
) {
  require is_up_to_date(maze, at, before, steps), covers(maze, nearby, steps + 1)
  require if has_square(nearby, at) {
    is_stepped(maze, at, steps, before, after)
  } else {
    after == before
  }

  claim is_up_to_date(maze, at, after, steps + 1)
  claim if after.has_unreached() { before.has_unreached() }

  prove every color in 0..2 {
    is_beyond(maze, at, color, after.unreached[color], steps + 1)
      and has_front(maze, at, color, after.front[color], steps + 1)
  } by {
    if color == steps.floor_mod(2) or not has_square(nearby, at) {
      step_misses(maze, nearby, at, color, steps)
      missed_block_stays(maze, at, color, before.unreached[color], before.front[color], steps)
    }
  }

  if not before.has_unreached() {
    unreached_shrinks(maze, at, 0, before.unreached[0], after.unreached[0], steps)
    unreached_shrinks(maze, at, 1, before.unreached[1], after.unreached[1], steps)
  }
}

proof fn step_is_taken(before: Walk, after: Walk, nearby: [Size], steps: Int) {
  require before.has_taken(steps, nearby), covers(before.maze, nearby, steps + 1)
  require after.maze == before.maze, after.is_laid_out(), are_inner(before.maze, nearby)
  require every at in 0..after.squares.size {
    if has_square(nearby, at) {
      is_stepped(before.maze, at, steps, before.squares[at], after.squares[at])
    } else {
      after.squares[at] == before.squares[at]
    }
  }

  claim after.has_taken(steps + 1, nearby) and after.is_shrunk_from(before)
  claim if every at in nearby { is_empty(after.squares[at].front[1 - steps.floor_mod(2)]) } {
    after.has_ended(steps, nearby)
  } else {
    not after.maze.has_none_at(steps + 1)
  }

  maze = before.maze
  prove every at in 0..after.squares.size {
    is_up_to_date(maze, at, after.squares[at], steps + 1)
      and (before.squares[at].has_unreached() or not after.squares[at].has_unreached())
  } by {
    square_keeps_up(maze, nearby, at, steps, before.squares[at], after.squares[at])
  }

  if every at in nearby { is_empty(after.squares[at].front[1 - steps.floor_mod(2)]) } {
    prove every y in 0..maze.layout.height {
      every x in 0..maze.layout.width { not maze.is_at(x, y, steps + 1) }
    } by {
      if maze.is_at(x, y, steps + 1) { front_has_cell(after, steps + 1, x, y) }
    }
  }

  if maze.has_none_at(steps + 1) {
    prove every at in nearby { is_empty(after.squares[at].front[1 - steps.floor_mod(2)]) } by {
      front_is_empty(
        maze,
        at,
        1 - steps.floor_mod(2),
        after.squares[at].front[1 - steps.floor_mod(2)],
        steps + 1,
      )
    }
  }
}

proof fn front_is_empty(maze: Maze, at: Int, color: Int, front: Block, steps: Int) {
  require is_front(maze, at, color, front, steps), maze.has_none_at(steps)
  claim is_empty(front)
}

proof fn front_has_cell(walk: Walk, steps: Int, x: Int, y: Int) {
  require walk.has_reached(steps), walk.maze.is_at(x, y, steps)

  spec at = square_of(walk.maze, x, y)
  claim is_inner(walk.maze, at) and has_cell(walk.squares[at].front[steps % 2], x % 32 / 2, y % 32)

  cell_has_a_bit(walk.maze, x, y)
  paths.colors_alternate(walk.maze, x, y, steps)
}

// The front of the last step is still in the listed squares.
proof fn last_front_is_listed(walk: Walk, steps: Int, nearby: [Size]) {
  require walk.has_ended(steps, nearby),
    not walk.maze.has_none_at(steps),
    covers(walk.maze, nearby, steps)
  claim any at in nearby {
    0 <= at < walk.squares.size and not is_empty(walk.squares[at].front[steps % 2])
  }

  maze = walk.maze
  prove every y in 0..maze.layout.height {
    every x in 0..maze.layout.width {
      if maze.is_at(x, y, steps) {
        any at in nearby {
          0 <= at < walk.squares.size and not is_empty(walk.squares[at].front[steps % 2])
        }
      }
    }
  } by {
    cell_has_a_bit(maze, x, y)
    paths.colors_alternate(maze, x, y, steps)
    prove has_cell(walk.squares[square_of(maze, x, y)].front[steps % 2], x % 32 / 2, y % 32)
  }
}

proof fn unreached_has_cell(walk: Walk, steps: Int, x: Int, y: Int) {
  require walk.has_reached(steps), walk.maze.is_floor(x, y), not walk.maze.is_within(x, y, steps)

  spec at = square_of(walk.maze, x, y)
  claim is_inner(walk.maze, at) and walk.squares[at].has_unreached()

  cell_has_a_bit(walk.maze, x, y)
  bit_means(walk, steps, at, color_of(walk.maze, x, y), x % 32 / 2, y % 32, x, y)
}

// A square is finished if all of its floor is within reach.
proof fn square_is_finished(walk: Walk, steps: Int, at: Int) {
  require walk.has_reached(steps), 0 <= at < walk.squares.size
  require walk.maze.is_all_within(steps) or not is_inner(walk.maze, at)
  claim not walk.squares[at].has_unreached()

  prove every color in 0..2 {
    every pair in 0..16 {
      every row in 0..32 { not has_cell(walk.squares[at].unreached[color], pair, row) }
    }
  } by {
    (x, y) = (x_of(walk.maze, at, color, pair, row), y_of(walk.maze, at, row))
    if walk.maze.is_floor(x, y) { cell_has_a_bit(walk.maze, x, y) }
  }
}

proof fn ending_is_final(walk: Walk, steps: Int, nearby: [Size]) {
  require walk.has_ended(steps, nearby)
  claim if any square in walk.squares { square.has_unreached() } {
    walk.maze.is_split()
  } else {
    walk.maze.is_all_within(steps)
  }

  maze = walk.maze
  paths.last_step_decides(maze, steps)
  if maze.is_all_within(steps + 1) {
    prove every at in 0..walk.squares.size { not walk.squares[at].has_unreached() } by {
      square_is_finished(walk, steps + 1, at)
    }
  }

  if every square in walk.squares { not square.has_unreached() } {
    prove every y in 0..maze.layout.height {
      every x in 0..maze.layout.width {
        if maze.is_floor(x, y) { maze.is_within(x, y, steps + 1) }
      }
    } by {
      if not maze.is_within(x, y, steps + 1) { unreached_has_cell(walk, steps + 1, x, y) }
    }
  }
}

// The list of nearby squares.

spec fn Nearby.listed(self) -> [Size] { @list[..min(@size, @list.size)] }

spec fn has_square(squares: [Size], at: Int) -> Bool {
  any square in squares { square == at }
}

// Whether a square is listed, or could be.
spec fn is_known(listed: [Size], is_candidate: [u8], at: Int) -> Bool {
  has_square(listed, at) or (0 <= at < is_candidate.size and is_candidate[at] == 1)
}

spec fn is_suited(walk: Walk, listed: [Size], is_candidate: [u8]) -> Bool {
  is_candidate.size == walk.squares.size
    and are_inner(walk.maze, listed)
    and are_distinct(listed)
    and every at in 0..walk.squares.size {
      is_candidate[at] <= 1
        and if is_known(listed, is_candidate, at) {
          is_inner(walk.maze, at)
        } else {
          not walk.squares[at].has_unreached()
        }
    }
}

spec fn Nearby.suits(self, walk: Walk) -> Bool {
  @size <= @list.size and is_suited(walk, @listed(), @is_candidate)
}

// Whether no square is listed twice, or could be.
spec fn is_tidy(listed: [Size], is_candidate: [u8]) -> Bool {
  are_distinct(listed)
    and (every at in listed { at < is_candidate.size and is_candidate[at] == 0 })
    and every flag in is_candidate { flag <= 1 }
}

// Whether the second list is the squares of the first that have a front.
spec fn is_front_of(
  walk: Walk,
  before: [Size],
  was_candidate: [u8],
  kept: [Size],
  is_candidate: [u8],
) -> Bool {
  was_candidate.size == walk.squares.size
    and is_candidate.size == walk.squares.size
    and are_distinct(kept)
    and (every at in kept { at < walk.squares.size })
    and every at in 0..walk.squares.size {
      square = walk.squares[at]
      has_square(kept, at) == (has_square(before, at) and not is_empty(square.front[0]))
        and is_candidate[at]
          == if has_square(before, at) {
            Int(square.has_unreached() and is_empty(square.front[0]))
          } else {
            Int(was_candidate[at])
          }
    }
}

proof fn front_is_kept(walk: Walk, steps: Int, before: Nearby, kept: [Size], is_candidate: [u8]) {
  require steps % 2 == 0, walk.has_taken(steps, before.listed()), before.suits(walk)
  require is_front_of(walk, before.listed(), before.is_candidate, kept, is_candidate)
  claim walk.has_taken(steps, kept)
    and is_suited(walk, kept, is_candidate)
    and is_tidy(kept, is_candidate)
}

// Whether the second list is the first, followed by some of the candidates.
spec fn is_extended(
  before: [Size],
  was_candidate: [u8],
  after: [Size],
  is_candidate: [u8],
) -> Bool {
  is_tidy(after, is_candidate)
    and is_candidate.size == was_candidate.size
    and before.size <= after.size
    and (every k in 0..before.size { after[k] == before[k] })
    and every at in 0..is_candidate.size {
      is_candidate[at] <= was_candidate[at]
        and is_known(after, is_candidate, at) == is_known(before, was_candidate, at)
    }
}

// Whether no square that's within a leg of a front is still a candidate.
spec fn is_surrounded(front: Block, at: Int, across: Int, is_candidate: [u8]) -> Bool {
  0 <= across < at < is_candidate.size - across - 1 and every pair in 0..16 {
    every row in 0..32 {
      if has_cell(front, pair, row) {
        (is_left, is_right) = (2 * pair < leg_steps, 2 * pair >= 32 - leg_steps)
        (is_top, is_bottom) = (row < leg_steps, row >= 32 - leg_steps)
        (if is_top and is_left { is_candidate[at - across - 1] == 0 })
          and (if is_top { is_candidate[at - across] == 0 })
          and (if is_top and is_right { is_candidate[at - across + 1] == 0 })
          and (if is_left { is_candidate[at - 1] == 0 })
          and (if is_right { is_candidate[at + 1] == 0 })
          and (if is_bottom and is_left { is_candidate[at + across - 1] == 0 })
          and (if is_bottom { is_candidate[at + across] == 0 })
          and (if is_bottom and is_right { is_candidate[at + across + 1] == 0 })
      }
    }
  }
}

proof fn edges_are_seen(front: Block, top: u32, all: u32, bottom: u32) {
  require every x in 0..16 {
    has_bit(top, x) == (front[x] & top_rows != 0)
      and has_bit(all, x) == (front[x] != 0)
      and has_bit(bottom, x) == (front[x] & bottom_rows != 0)
  }

  claim every pair in 0..16 {
    every row in 0..32 {
      if has_cell(front, pair, row) {
        sees(all, pair)
          and (if row < leg_steps { sees(top, pair) })
          and (if row >= 32 - leg_steps { sees(bottom, pair) })
      }
    }
  }
}

spec fn sees(pairs: u32, pair: Int) -> Bool {
  pairs != 0
    and (if 2 * pair < leg_steps { pairs & left_words != 0 })
    and (if 2 * pair >= 32 - leg_steps { pairs & right_words != 0 })
}

proof fn leg_is_covered(
  walk: Walk,
  steps: Int,
  kept: [Size],
  was_candidate: [u8],
  listed: [Size],
  is_candidate: [u8],
) {
  require steps % 2 == 0, walk.has_taken(steps, kept), is_suited(walk, kept, was_candidate)
  require is_extended(kept, was_candidate, listed, is_candidate)
  require every at in kept {
    is_surrounded(walk.squares[at].front[0], at, walk.across, is_candidate)
  }

  claim walk.has_taken(steps, listed) and is_suited(walk, listed, is_candidate)
  claim every later in steps..=steps + leg_steps { covers(walk.maze, listed, later) }

  maze = walk.maze
  prove every at in kept { has_square(listed, at) }

  prove every later in steps..=steps + leg_steps {
    every y in 0..maze.layout.height {
      every x in 0..maze.layout.width {
        if maze.is_at(x, y, later) { has_square(listed, square_of(maze, x, y)) }
      }
    }
  } by {
    cell_is_covered(walk, steps, listed, is_candidate, x, y, later)
  }
}

// A cell that the leg will reach is near one that's in the front now.
proof fn cell_is_covered(
  walk: Walk,
  steps: Int,
  listed: [Size],
  is_candidate: [u8],
  x: Int,
  y: Int,
  later: Int,
) {
  require steps % 2 == 0, walk.has_reached(steps), is_suited(walk, listed, is_candidate)
  require every at in 0..walk.squares.size {
    if not is_empty(walk.squares[at].front[0]) {
      has_square(listed, at)
        and is_surrounded(walk.squares[at].front[0], at, walk.across, is_candidate)
    }
  }

  require steps <= later <= steps + leg_steps, walk.maze.is_at(x, y, later)
  claim has_square(listed, square_of(walk.maze, x, y))

  maze = walk.maze
  paths.earlier_is_near(maze, x, y, later, later - steps)
  (from_x, from_y) = maze.earlier(x, y, later, later - steps)
  front_has_cell(walk, steps, from_x, from_y)
  if later > steps {
    paths.stays_within(maze, x, y, steps, later - 1)
    unreached_has_cell(walk, steps, x, y)
  }

  near_cell_is_no_candidate(
    maze,
    walk.squares[square_of(maze, from_x, from_y)].front[0],
    is_candidate,
    from_x,
    from_y,
    x,
    y,
  )
}

proof fn near_cell_is_no_candidate(
  maze: Maze,
  front: Block,
  is_candidate: [u8],
  from_x: Int,
  from_y: Int,
  x: Int,
  y: Int,
) {
  spec from = square_of(maze, from_x, from_y)
  spec to = square_of(maze, x, y)

  require 0 <= from_x, 0 <= from_y, 0 <= x, 0 <= y
  require x - leg_steps <= from_x <= x + leg_steps, y - leg_steps <= from_y <= y + leg_steps
  require has_cell(front, from_x % 32 / 2, from_y % 32),
    is_surrounded(front, from, across_of(maze), is_candidate)

  claim to == from or (0 <= to < is_candidate.size and is_candidate[to] == 0)
}

// Filling in the squares.

// Whether the squares before this one have their floor, and nothing else has been set.
spec fn Walk.is_filled_to(self, band: Int, column: Int) -> Bool {
  @is_laid_out() and every at in 0..@squares.size {
    square = @squares[at]
    is_done = top_of(@maze, at) < 32 * band
      or (top_of(@maze, at) == 32 * band and left_of(@maze, at) < 32 * column)
    every color in 0..2 {
      is_empty(square.front[color])
        and if is_done {
          is_beyond(@maze, at, color, square.unreached[color], -1)
        } else {
          is_empty(square.unreached[color])
        }
    }
  }
}

spec fn are_halves(maze: Maze, band: Int, column: Int, left: Block, right: Block) -> Bool {
  every x in 0..16 {
    every y in 0..32 {
      has_cell(left, x, y) == maze.is_floor(32 * column + x, 32 * band + y)
        and has_cell(right, x, y) == maze.is_floor(32 * column + 16 + x, 32 * band + y)
    }
  }
}

proof fn blocks_have_the_floor(maze: Maze, band: Size, column: Int, left: Block, right: Block) {
  spec layout = maze.layout
  spec first = layout.word_of(32 * column, 32 * band)
  spec has_right = 32 * column + 16 < layout.stride()

  require layout.is_walled(maze.floor),
    band < layout.band_count(),
    0 <= 32 * column < layout.stride()
  require every x in 0..16 { maze.floor.get(first + x) == left[x] }
  require if has_right {
    every x in 0..16 { maze.floor.get(first + 16 + x) == right[x] }
  } else {
    is_empty(right)
  }

  claim are_halves(maze, band, column, left, right)
}

proof fn square_is_filled(
  before: Walk,
  after: Walk,
  band: Int,
  column: Int,
  left: Block,
  right: Block,
) {
  spec maze = before.maze
  spec at = (band + 1) * before.across + column + 1

  require 0 <= band < maze.layout.band_count(), 0 <= 32 * column < maze.layout.width
  require before.is_filled_to(band, column), after.is_laid_out(), after.maze == maze
  require are_halves(maze, band, column, left, right), 0 <= at < after.squares.size
  require every other in 0..after.squares.size {
    after.squares[other].front == before.squares[other].front
      and (other == at or after.squares[other] == before.squares[other])
  }

  require every color in 0..2 {
    is_packed(after.squares[at].unreached[color], left, right, after.left_rows[color])
  }

  claim after.is_filled_to(band, column + 1)

  cell_has_a_bit(maze, 32 * column, 32 * band)
  prove at == square_of(maze, 32 * column, 32 * band)
  prove every color in 0..2 {
    is_beyond(maze, at, color, after.squares[at].unreached[color], -1)
  }
}

spec fn is_packed(block: Block, left: Block, right: Block, left_rows: u32) -> Bool {
  every pair in 0..16 {
    every y in 0..32 {
      x = 2 * pair + if has_bit(left_rows, y) { 0 } else { 1 }
      has_cell(block, pair, y)
        == if x < 16 { has_cell(left, x, y) } else { has_cell(right, x - 16, y) }
    }
  }
}

proof fn start_is_marked(filled: Walk, walk: Walk) {
  spec maze = filled.maze
  spec start = square_of(maze, maze.start.x, maze.start.y)

  require filled.is_filled_to(maze.layout.band_count(), 0), walk.is_laid_out(), walk.maze == maze
  require every at in 0..walk.squares.size {
    every color in 0..2 {
      every pair in 0..16 {
        every row in 0..32 {
          is_start = at == start
            and color == 0
            and pair == maze.start.x % 32 / 2
            and row == maze.start.y % 32
          has_cell(walk.squares[at].front[color], pair, row) == is_start
            and has_cell(walk.squares[at].unreached[color], pair, row)
              == (has_cell(filled.squares[at].unreached[color], pair, row) and not is_start)
        }
      }
    }
  }

  claim walk.has_reached(0)
  claim every at in 0..walk.squares.size {
    is_front(maze, at, 0, walk.squares[at].front[0], 0)
      and (at == start or is_empty(walk.squares[at].front[0]))
  }

  cell_has_a_bit(maze, maze.start.x, maze.start.y)

  prove every at in 0..walk.squares.size {
    every color in 0..2 {
      every pair in 0..16 {
        every row in 0..32 {
          maze.is_within(x_of(maze, at, color, pair, row), y_of(maze, at, row), 0)
            == (at == start
              and color == 0
              and pair == maze.start.x % 32 / 2
              and row == maze.start.y % 32)
        }
      }
    }
  }

  prove every at in 0..walk.squares.size {
    every color in 0..2 {
      is_beyond(maze, at, color, walk.squares[at].unreached[color], 0)
    }
  } by {
    prove every pair in 0..16 {
      every row in 0..32 {
        (x, y) = (x_of(maze, at, color, pair, row), y_of(maze, at, row))
        has_cell(walk.squares[at].unreached[color], pair, row)
          == (maze.is_floor(x, y) and not maze.is_within(x, y, 0))
      }
    } by {
      prove has_cell(filled.squares[at].unreached[color], pair, row)
        == maze.is_floor(x_of(maze, at, color, pair, row), y_of(maze, at, row))
    }
  }
}
