// Shows that a step keeps a flood right.
part of floods

// Whether the cells of a board that are beside the front have moved to the next front.
spec fn has_stepped(
  layout: Layout,
  before: [u32],
  front: [Point],
  after: [u32],
  next: [Point],
) -> Bool {
  has_moved(layout, before, after, next) and every y in 0..layout.height {
    every x in 0..layout.width {
      is_listed(next, x, y) == (layout.holds(before, x, y) and is_beside_any(front, x, y))
    }
  }
}

proof fn flood_goes_on(maze: Maze, before: [u32], front: [Point], after: [u32], next: [Point]) {
  require is_flooded(maze, before, front), has_stepped(maze.layout, before, front, after, next)
  claim is_flooded(maze, after, next)

  leads_beside(maze, front)
}

// This is apart from flood_goes_on, where the search for it would be long.
proof fn leads_beside(maze: Maze, front: [Point]) {
  require every cell in front { maze.leads_to(cell.x, cell.y) }
  claim every y in 0..maze.layout.height {
    every x in 0..maze.layout.width {
      if maze.is_floor(x, y) and is_beside_any(front, x, y) { maze.leads_to(x, y) }
    }
  } by {
    paths.leads_on(maze, x, y)
  }
}
