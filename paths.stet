// Says where a player can walk, for the claims about a cave. None of this is compiled.
import ./boards { Layout }
import ./points { Point }

// Some floor, and the cell that the player starts from.
pub spec data Maze { layout: Layout, floor: List<u32>, start: Point }

pub spec fn Maze.is_floor(self, x: Int, y: Int) -> Bool { @layout.holds(@floor, x, y) }

// Whether a player can get to a cell in this many steps or fewer. A step goes up, down, left or
// right, from floor to floor.
pub spec fn Maze.is_within(self, x: Int, y: Int, steps: Int) -> Bool {
  decreases steps + 1

  if steps < 0 or not @is_floor(x, y) { return false }
  (x == @start.x and y == @start.y)
    or @is_within(x, y - 1, steps - 1)
    or @is_within(x, y + 1, steps - 1)
    or @is_within(x - 1, y, steps - 1)
    or @is_within(x + 1, y, steps - 1)
}

// Whether the shortest walk to a cell takes exactly this many steps.
pub spec fn Maze.is_at(self, x: Int, y: Int, steps: Int) -> Bool {
  @is_within(x, y, steps) and not @is_within(x, y, steps - 1)
}

pub spec fn Maze.is_all_within(self, steps: Int) -> Bool {
  every y in 0..@layout.height {
    every x in 0..@layout.width {
      if @is_floor(x, y) { @is_within(x, y, steps) }
    }
  }
}

pub proof fn stays_within(maze: Maze, x: Int, y: Int, steps: Int, more: Int) {
  require steps <= more
  claim if maze.is_within(x, y, steps) { maze.is_within(x, y, more) }
  decreases steps + 1

  if steps > 0 {
    stays_within(maze, x, y - 1, steps - 1, more - 1)
    stays_within(maze, x, y + 1, steps - 1, more - 1)
    stays_within(maze, x - 1, y, steps - 1, more - 1)
    stays_within(maze, x + 1, y, steps - 1, more - 1)
  }
}

// A shortest walk comes from a neighbor that's one step nearer.
pub proof fn step_back(maze: Maze, x: Int, y: Int, steps: Int) {
  require maze.is_at(x, y, steps), steps > 0
  claim maze.is_at(x, y - 1, steps - 1)
    or maze.is_at(x, y + 1, steps - 1)
    or maze.is_at(x - 1, y, steps - 1)
    or maze.is_at(x + 1, y, steps - 1)
}

// On a checkerboard, every step leads to the other color.
pub proof fn colors_alternate(maze: Maze, x: Int, y: Int, steps: Int) {
  require maze.is_at(x, y, steps)
  claim (x + y + maze.start.x + maze.start.y + steps) % 2 == 0
  decreases steps + 1

  if steps > 0 {
    if maze.is_at(x, y - 1, steps - 1) { colors_alternate(maze, x, y - 1, steps - 1) }
    if maze.is_at(x, y + 1, steps - 1) { colors_alternate(maze, x, y + 1, steps - 1) }
    if maze.is_at(x - 1, y, steps - 1) { colors_alternate(maze, x - 1, y, steps - 1) }
    if maze.is_at(x + 1, y, steps - 1) { colors_alternate(maze, x + 1, y, steps - 1) }
  }
}

// The cell that a shortest walk to this one was in, some steps earlier.
pub spec fn Maze.earlier(self, x: Int, y: Int, steps: Int, back: Int) -> (Int, Int) {
  decreases back

  if back <= 0 { return (x, y) }
  if @is_at(x, y - 1, steps - 1) { return @earlier(x, y - 1, steps - 1, back - 1) }
  if @is_at(x, y + 1, steps - 1) { return @earlier(x, y + 1, steps - 1, back - 1) }
  if @is_at(x - 1, y, steps - 1) { return @earlier(x - 1, y, steps - 1, back - 1) }
  @earlier(x + 1, y, steps - 1, back - 1)
}

pub proof fn earlier_is_near(maze: Maze, x: Int, y: Int, steps: Int, back: Int) {
  require maze.is_at(x, y, steps), 0 <= back <= steps

  spec cell = maze.earlier(x, y, steps, back)
  claim maze.is_at(cell.0, cell.1, steps - back)
  claim x - back <= cell.0 <= x + back and y - back <= cell.1 <= y + back

  decreases back

  if back > 0 {
    if maze.is_at(x, y - 1, steps - 1) { earlier_is_near(maze, x, y - 1, steps - 1, back - 1) }
    if maze.is_at(x, y + 1, steps - 1) { earlier_is_near(maze, x, y + 1, steps - 1, back - 1) }
    if maze.is_at(x - 1, y, steps - 1) { earlier_is_near(maze, x - 1, y, steps - 1, back - 1) }
    if maze.is_at(x + 1, y, steps - 1) { earlier_is_near(maze, x + 1, y, steps - 1, back - 1) }
  }
}

pub spec fn Maze.has_none_at(self, steps: Int) -> Bool {
  every y in 0..@layout.height {
    every x in 0..@layout.width { not @is_at(x, y, steps) }
  }
}

// Whether there's floor that no number of steps leads to.
pub spec fn Maze.is_split(self) -> Bool {
  every steps: Size { not @is_all_within(steps) }
}

// Once a step finds nothing new, no later one does.
proof fn nothing_is_farther(maze: Maze, last: Int, x: Int, y: Int, steps: Int) {
  require last >= 0, maze.has_none_at(last + 1), maze.is_within(x, y, steps)
  claim maze.is_within(x, y, last)
  decreases steps + 1

  if steps <= last {
    stays_within(maze, x, y, steps, last)
  } else if maze.is_within(x, y, steps - 1) {
    nothing_is_farther(maze, last, x, y, steps - 1)
  } else {
    earlier_is_near(maze, x, y, steps, steps - last - 1)
  }
}

pub proof fn last_step_decides(maze: Maze, last: Int) {
  require last >= 0, maze.has_none_at(last + 1)
  claim if maze.is_all_within(last + 1) { maze.is_all_within(last) } else { maze.is_split() }

  prove every steps: Size {
    every y in 0..maze.layout.height {
      every x in 0..maze.layout.width {
        if maze.is_within(x, y, steps) { maze.is_within(x, y, last + 1) }
      }
    }
  } by {
    nothing_is_farther(maze, last, x, y, steps)
  }
}

// The number of cells that are within some steps.
spec fn Maze.count_within(self, steps: Int) -> Int {
  range_list(0, @layout.width * @layout.height).count(cell => @has_within(cell, steps))
}

// The cells are numbered in reading order.
spec fn Maze.has_within(self, cell: Int, steps: Int) -> Bool {
  @is_within(cell % @layout.width, cell / @layout.width, steps)
}

// A shortest walk never comes to a cell twice.
pub proof fn walks_are_short(maze: Maze, steps: Int) {
  require not maze.has_none_at(steps)
  claim steps < maze.layout.width * maze.layout.height

  prove every y in 0..maze.layout.height {
    every x in 0..maze.layout.width {
      if maze.is_at(x, y, steps) { steps < maze.count_within(steps) }
    }
  } by {
    each_step_adds_a_cell(maze, x, y, steps)
  }
}

proof fn each_step_adds_a_cell(maze: Maze, x: Int, y: Int, steps: Int) {
  require maze.is_at(x, y, steps)
  claim steps < maze.count_within(steps)
  decreases steps + 1

  (width, area) = (maze.layout.width, maze.layout.width * maze.layout.height)
  prove every cell in 0..area {
    if maze.has_within(cell, steps - 1) { maze.has_within(cell, steps) }
  } by {
    stays_within(maze, cell % width, cell / width, steps - 1, steps)
  }

  added = y * width + x
  prove 0 <= added < area and added % width == x and added / width == y
  cells = range_list(0, area)
  count_grows(
    cells,
    added,
    cell => maze.has_within(cell, steps - 1),
    cell => maze.has_within(cell, steps),
  )
  if steps > 0 {
    (last_x, last_y) = maze.earlier(x, y, steps, 1)
    each_step_adds_a_cell(maze, last_x, last_y, steps - 1)
  }
}

proof fn count_grows(cells: [Int], at: Int, had: fn(Int) -> Bool, has: fn(Int) -> Bool) {
  require every cell in cells {
    if had(cell) { has(cell) }
  }

  claim cells.count(had) + Int(0 <= at < cells.size and has(cells[at]) and not had(cells[at]))
    <= cells.count(has)
}

// Unlike `any steps: Int`, this has no limit.
pub spec data Steps { count: Int }

// Whether a player can get to a cell at all.
pub spec fn Maze.leads_to(self, x: Int, y: Int) -> Bool {
  opaque

  any steps: Steps { @is_within(x, y, steps.count) }
}

// Any walk can go one step farther.
pub proof fn leads_on(maze: Maze, x: Int, y: Int) {
  spec is_next = (x == maze.start.x and y == maze.start.y)
    or maze.leads_to(x, y - 1)
    or maze.leads_to(x, y + 1)
    or maze.leads_to(x - 1, y)
    or maze.leads_to(x + 1, y)
  claim if maze.is_floor(x, y) and is_next { maze.leads_to(x, y) }

  if not maze.is_floor(x, y) { return }
  some_steps_lead(maze, x, y, Steps { count: 0 })
  prove every steps: Steps {
    if maze.is_within(x, y - 1, steps.count)
        or maze.is_within(x, y + 1, steps.count)
        or maze.is_within(x - 1, y, steps.count)
        or maze.is_within(x + 1, y, steps.count) {
      maze.leads_to(x, y)
    }
  } by {
    some_steps_lead(maze, x, y, Steps { count: steps.count + 1 })
  }
}

proof fn some_steps_lead(maze: Maze, x: Int, y: Int, steps: Steps) {
  claim if maze.is_within(x, y, steps.count) { maze.leads_to(x, y) }
}

// Walks can be reversed and joined, so another player gets to both ends of one, or to neither.
pub proof fn ends_are_alike(maze: Maze, other: Maze, x: Int, y: Int, steps: Int) {
  require other.layout == maze.layout, maze.layout.is_subset(maze.floor, other.floor)
  claim if maze.is_within(x, y, steps) {
    other.leads_to(x, y) == other.leads_to(maze.start.x, maze.start.y)
  }

  decreases steps + 1

  if maze.is_within(x, y, steps) {
    ends_are_alike(maze, other, x, y - 1, steps - 1)
    ends_are_alike(maze, other, x, y + 1, steps - 1)
    ends_are_alike(maze, other, x - 1, y, steps - 1)
    ends_are_alike(maze, other, x + 1, y, steps - 1)
    leads_on(other, x, y)
    leads_on(other, x, y - 1)
    leads_on(other, x, y + 1)
    leads_on(other, x - 1, y)
    leads_on(other, x + 1, y)
  }
}

// A walk is still a walk if there's more floor around it.
pub proof fn more_floor_leads_there(maze: Maze, other: Maze, x: Int, y: Int) {
  require other.layout == maze.layout, other.start == maze.start
  require maze.layout.is_subset(maze.floor, other.floor), maze.is_floor(maze.start.x, maze.start.y)
  claim if maze.leads_to(x, y) { other.leads_to(x, y) }

  prove every steps: Steps {
    if maze.is_within(x, y, steps.count) { other.leads_to(x, y) }
  } by {
    ends_are_alike(maze, other, x, y, steps.count)
  }
}

pub proof fn all_floor_is_joined(maze: Maze, steps: Int) {
  require maze.is_all_within(steps)
  claim every a: Point {
    every b: Point {
      if maze.is_floor(a.x, a.y) and maze.is_floor(b.x, b.y) {
        Maze { ..maze, start: a }.leads_to(b.x, b.y)
      }
    }
  } by {
    from_a = Maze { ..maze, start: a }
    leads_on(from_a, a.x, a.y)
    ends_are_alike(maze, from_a, a.x, a.y, steps)

    // That took a to the maze's start, and this takes it on to b.
    ends_are_alike(maze, from_a, b.x, b.y, steps)
  }
}

// The rest checks is_within against another way to say it, as a list of the cells that are visited.

pub spec fn Maze.is_walk(self, cells: [(Int, Int)]) -> Bool {
  cells.size > 0
    and cells[0] == (@start.x, @start.y)
    and (every cell in cells { @is_floor(cell.0, cell.1) })
    and every n in 1..cells.size {
      (cells[n].0 - cells[n - 1].0).abs() + (cells[n].1 - cells[n - 1].1).abs() == 1
    }
}

// No walk is overlooked.
pub proof fn every_walk_counts(maze: Maze, cells: [(Int, Int)]) {
  require maze.is_walk(cells)
  claim every n, cell in cells { maze.is_within(cell.0, cell.1, n) }
}

// Nothing is within reach unless there's a walk to it.
pub proof fn there_is_a_walk(maze: Maze, x: Int, y: Int, steps: Int) {
  require maze.is_within(x, y, steps)

  spec cells = maze.walk_to(x, y, steps)
  claim maze.is_walk(cells) and cells.size <= steps + 1 and cells[cells.size - 1] == (x, y)
}

spec fn Maze.walk_to(self, x: Int, y: Int, steps: Int) -> [(Int, Int)] {
  require @is_within(x, y, steps)
  claim @is_walk(result) and result.size <= steps + 1 and result[result.size - 1] == (x, y)
  decreases steps + 1

  if x == @start.x and y == @start.y { return [(x, y)] }
  if @is_within(x, y - 1, steps - 1) { return @walk_to(x, y - 1, steps - 1) + [(x, y)] }
  if @is_within(x, y + 1, steps - 1) { return @walk_to(x, y + 1, steps - 1) + [(x, y)] }
  if @is_within(x - 1, y, steps - 1) { return @walk_to(x - 1, y, steps - 1) + [(x, y)] }
  @walk_to(x + 1, y, steps - 1) + [(x, y)]
}
