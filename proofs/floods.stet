// Shows that a step keeps a flood right.
part of floods

// Whether the cells of a board that are beside the front have moved to the next front.
spec fn has_stepped(
  layout: Layout,
  before: [u32],
  front: [Point],
  after: [u32],
  next: [Point],
) -> Bool {
  has_moved(layout, before, after, next) and every y in 0..layout.height {
    every x in 0..layout.width {
      is_listed(next, x, y) == (layout.holds(before, x, y) and is_beside_any(front, x, y))
    }
  }
}

spec fn has_entered_neighbors(
  layout: Layout,
  cell: Point,
  before: [u32],
  waiting: [Point],
  after: [u32],
  next: [Point],
) -> Bool {
  has_no_new_bits(before, after)
    and (every added in next {
      is_listed(waiting, added.x, added.y) or layout.holds(before, added.x, added.y)
    })
    and every y in 0..layout.height {
      every x in 0..layout.width {
        is_entered = is_beside_any([cell], x, y) and layout.holds(before, x, y)
        layout.holds(after, x, y) == (layout.holds(before, x, y) and not is_entered)
          and is_listed(next, x, y) == (is_listed(waiting, x, y) or is_entered)
      }
    }
}

proof fn flood_goes_on(maze: Maze, before: [u32], front: [Point], after: [u32], next: [Point]) {
  require is_flooded(maze, before, front), has_stepped(maze.layout, before, front, after, next)
  claim is_flooded(maze, after, next)

  leads_beside(maze, front)
}

// This is apart from flood_goes_on, where the search for it would be long.
proof fn leads_beside(maze: Maze, front: [Point]) {
  require every cell in front { maze.leads_to(cell.x, cell.y) }
  claim every y in 0..maze.layout.height {
    every x in 0..maze.layout.width {
      if maze.is_floor(x, y) and is_beside_any(front, x, y) { maze.leads_to(x, y) }
    }
  } by {
    paths.leads_on(maze, x, y)
  }
}
