// Shows that the floods give each chamber a number of its own.
part of numbering

spec fn Numbering.is_same_map(self, other: Numbering) -> Bool {
  @layout == other.layout
    and @floor == other.floor
    and @area_count == other.area_count
    and @largest == other.largest
}

// Whether the cells that a flood has reached have its number, apart from its front, and those that
// earlier floods reached have kept theirs.
spec fn Numbering.has_labeled(self, before: Numbering, area: Int, front: [Point]) -> Bool {
  @is_same_map(before)
    and (every cell in front { before.is_unreached(cell.x, cell.y) })
    and every y in 0..@layout.height {
      every x in 0..@layout.width {
        if before.is_unreached(x, y) {
          @is_unreached(x, y) or is_listed(front, x, y) or @number(x, y) == area
        } else {
          not @is_unreached(x, y)
            and (before.number(x, y) == no_label or @number(x, y) == before.number(x, y))
        }
      }
    }
}

// Whether a flood has numbered only cells that start leads to, and can't go on.
spec fn Numbering.is_flooded_from(self, before: Numbering, start: Point, area: Int) -> Bool {
  @has_labeled(before, area, [])
    and not @is_unreached(start.x, start.y)
    and every y in 0..@layout.height {
      every x in 0..@layout.width {
        if before.is_unreached(x, y) and not @is_unreached(x, y) {
          before.maze(start).leads_to(x, y) and not @layout.borders(@unreached, x, y)
        }
      }
    }
}

// The flood only knew of the floor that was still unreached, but a walk there is a walk on the
// floor.
proof fn chamber_is_flooded(before: Numbering, now: Numbering, start: Point, area: Int) {
  spec maze = Maze { layout: before.layout, floor: before.unreached, start }

  require before.is_unreached(start.x, start.y)
  require now.has_labeled(before, area, []), is_flooded(maze, now.unreached, [])

  claim now.is_flooded_from(before, start, area)

  // This step is apart, since the search for it would be long here.
  unreached_is_floor(before)
  prove every y in 0..maze.layout.height {
    every x in 0..maze.layout.width {
      if maze.leads_to(x, y) { before.maze(start).leads_to(x, y) }
    }
  } by {
    paths.more_floor_leads_there(maze, before.maze(start), x, y)
  }
}

proof fn unreached_is_floor(numbering: Numbering) {
  claim numbering.layout.is_subset(numbering.unreached, numbering.floor)
}

// Whether the areas before end have been flooded, each from its start, apart from the largest.
spec fn Numbering.has_numbered(self, starts: [Point], end: Int) -> Bool {
  end <= starts.size and @neighbors_agree() and every y in 0..@layout.height {
    every x in 0..@layout.width {
      area = @number(x, y)
      if @is_floor(x, y) and not @is_unreached(x, y) {
        0 <= area < end
          and area != @largest
          and area != no_label
          and @maze(starts[area]).leads_to(x, y)
      }
    }
  }
}

// Whether floor cells that are side by side have the same number.
spec fn Numbering.neighbors_agree(self) -> Bool {
  every y in 0..@layout.height {
    every x in 0..@layout.width {
      (if @is_floor(x, y) and @is_floor(x + 1, y) { @number(x, y) == @number(x + 1, y) })
        and if @is_floor(x, y) and @is_floor(x, y + 1) { @number(x, y) == @number(x, y + 1) }
    }
  }
}

proof fn area_is_numbered(before: Numbering, now: Numbering, starts: [Point], area: Int) {
  require 0 <= area < starts.size, area != before.largest, area != no_label
  require before.has_numbered(starts, area)
  require now.is_flooded_from(before, starts[area], area)
  claim now.has_numbered(starts, area + 1)
}

proof fn walks_keep_their_number(numbering: Numbering, start: Point, x: Int, y: Int, steps: Int) {
  require numbering.neighbors_agree()
  claim if numbering.maze(start).is_within(x, y, steps) {
    numbering.number(x, y) == numbering.number(start.x, start.y)
  }

  decreases steps + 1

  if steps > 0 {
    walks_keep_their_number(numbering, start, x, y - 1, steps - 1)
    walks_keep_their_number(numbering, start, x, y + 1, steps - 1)
    walks_keep_their_number(numbering, start, x - 1, y, steps - 1)
    walks_keep_their_number(numbering, start, x + 1, y, steps - 1)
  }
}

spec fn Numbering.is_finished(self, starts: [Point], distance: Int) -> Bool {
  @largest < starts.size
    and @has_numbered(starts, starts.size)
    and Maze { layout: @layout, floor: @unreached, start: starts[@largest] }.is_all_within(distance)
}

// A walk gets to a cell exactly when one gets to the start of that cell's area.
proof fn cell_is_like_its_start(
  numbering: Numbering,
  starts: [Point],
  distance: Int,
  from: Point,
  cell: Point,
) {
  require numbering.is_finished(starts, distance), numbering.is_floor(cell.x, cell.y)

  spec area = numbering.number(cell.x, cell.y)
  spec maze = numbering.maze(from)
  claim 0 <= area < starts.size
    and maze.leads_to(cell.x, cell.y) == maze.leads_to(starts[area].x, starts[area].y)

  start = starts[area]
  if numbering.is_unreached(cell.x, cell.y) {
    paths.ends_are_alike(
      Maze { layout: numbering.layout, floor: numbering.unreached, start },
      maze,
      cell.x,
      cell.y,
      distance,
    )
  } else {
    prove every steps: Steps {
      if numbering.maze(start).is_within(cell.x, cell.y, steps.count) {
        maze.leads_to(cell.x, cell.y) == maze.leads_to(start.x, start.y)
      }
    } by {
      // The flood got here by a walk from the start.
      paths.ends_are_alike(numbering.maze(start), maze, cell.x, cell.y, steps.count)
    }
  }
}

proof fn floods_are_right(numbering: Numbering, starts: [Point], distance: Int) {
  require numbering.is_finished(starts, distance), numbering.area_count == starts.size
  claim numbering.is_right()

  prove every a: Point {
    every b: Point {
      if numbering.is_floor(a.x, a.y) and numbering.is_floor(b.x, b.y) {
        numbering.number(a.x, a.y) < starts.size
          and numbering.maze(a).leads_to(b.x, b.y)
            == (numbering.number(a.x, a.y) == numbering.number(b.x, b.y))
      }
    }
  } by {
    paths.leads_on(numbering.maze(a), a.x, a.y)
    cell_is_like_its_start(numbering, starts, distance, a, a)

    // So a leads to its area's start, and from there to b if that has the same number.
    cell_is_like_its_start(numbering, starts, distance, a, b)
    prove every steps: Steps {
      if numbering.maze(a).is_within(b.x, b.y, steps.count) {
        numbering.number(a.x, a.y) == numbering.number(b.x, b.y)
      }
    } by {
      walks_keep_their_number(numbering, a, b.x, b.y, steps.count)
    }
  }
}
