// Grows game caves from random noise.

pub module

import ./areas { AreaOrder, Areas }
import ./barriers
import ./boards { Layout }
import ./census { Census }
import ./digging
import ./drawn
import ./ends { Ends }
import ./floor_plan { FloorPlan }
import ./noise { Noise }
import ./paths { Maze }
import ./pockets
import ./points
import ./problem
import ./rooms
import ./rules
import ./sealed
import ./settings as model
import ./terrain { Terrain, obeys_locks }

pub type Cell = rooms.Cell
pub type Coordinate = rooms.Coordinate
pub type Counts = rules.Counts
pub type InvalidDrawing = rooms.InvalidDrawing
pub type InvalidRule = rules.InvalidRule
pub type Lock = rooms.Lock
pub type Percent = model.Percent
pub type Point = points.Point
pub type Problem = problem.Problem
pub type Room = rooms.Room
pub type Rule = rules.Rule
pub type Settings = model.Settings
pub type Side = model.Side
pub type Stage = model.Stage

pub type Cave {
  plan: FloorPlan,
  pub readonly entrance: Point,
  // No cell is a longer walk from the entrance.
  pub readonly exit: Point,
  // The fewest steps up, down, left and right that lead from the entrance to the exit.
  pub readonly exit_distance: Size,
  // Each door once, in reading order.
  pub readonly doors: List<Point>,
}

pub fn generate(seed: u64, settings: Settings) -> Cave fails Problem {
  claim if succeeds {
    result.width() == settings.width and result.height() == settings.height
  }

  // Locked cells are as they were drawn.
  claim if succeeds {
    every room in settings.rooms {
      every lock in room.locks {
        result.is_floor(lock.at.x, lock.at.y) == (lock.cell is not :rock)
      }
    }
  }

  // No floor is in the outer wall, or beyond it.
  claim if succeeds {
    every point: Point {
      if result.is_floor(point.x, point.y) {
        0 < point.x < settings.width - 1 and 0 < point.y < settings.height - 1
      }
    }
  }

  // The entrance and the exit are two different floor cells.
  claim if succeeds {
    result.is_floor(result.entrance.x, result.entrance.y)
      and result.is_floor(result.exit.x, result.exit.y)
      and result.entrance != result.exit
  }

  // Every floor cell can be reached from the entrance, in no more steps than the exit.
  claim if succeeds {
    every point: Point {
      if result.is_floor(point.x, point.y) { result.can_reach(point, result.exit_distance) }
    }
  }

  // There's no shorter way to the exit.
  claim if succeeds {
    every steps in 0..result.exit_distance { not result.can_reach(result.exit, steps) }
  }

  spec map = Layout { width: settings.width, height: settings.height }

  // The doors are those that were drawn, each once and in reading order, and none is blocked.
  claim if succeeds {
    points.is_in_reading_order(result.doors) and every point: Point {
      result.doors.has(point) == drawn.is_drawn(settings.rooms, point.x, point.y, :door)
        and not drawn.is_blocked_door(map, settings.rooms, point.x, point.y)
    }
  }

  // Every doorstep is floor.
  claim if succeeds {
    every point: Point {
      if drawn.is_doorstep(map, settings.rooms, point.x, point.y) {
        result.is_floor(point.x, point.y)
      }
    }
  }

  // Shutting the doors leaves all the other floor, and only that has area numbers.
  claim if succeeds {
    every point: Point {
      is_left = result.is_floor(point.x, point.y) and not result.doors.has(point)
      map.holds(result.shut_floor(), point.x, point.y) == is_left
        and (result.area_at(point.x, point.y) is not none) == is_left
    }
  }

  // With every door shut, a walk joins two cells exactly when they have the same number.
  claim if succeeds {
    every a: Point {
      every b: Point {
        if result.area_at(a.x, a.y) is some(area) and result.area_at(b.x, b.y) is some(other) {
          area < result.area_count() and result.can_walk_with_doors_shut(a, b) == (area == other)
        }
      }
    }
  }

  claim if succeeds { result.area_at(result.entrance.x, result.entrance.y) == 0 }

  // With every door shut, the entrance leads to all of area 0.
  claim if succeeds {
    every point: Point {
      if result.area_at(point.x, point.y) == 0 {
        result.can_walk_with_doors_shut(result.entrance, point)
      }
    }
  }

  // An entrance that was given is never moved, and is only refused where there can't be one.
  claim if succeeds and settings.entrance is some(given) { result.entrance == given }
  claim if fails :bad_entrance(at) {
    settings.entrance == at and not drawn.can_be_entrance(map, settings.rooms, at)
  }

  // Rooms are only refused for a fault that they have, at the cell that's named.
  claim if fails problem {
    problem is :bad_entrance(_) | :too_little_floor | :cut_off(_, _)
      or drawn.is_fault_of(problem, map, settings.rooms)
  }

  // Two cells are only said to be cut off if no passage could join them.
  claim if fails :cut_off(a, b) { barriers.are_cut_off(map, settings.rooms, a, b) }

  // With fill_sealed, the first of them is locked floor, which may be a doorstep or the entrance.
  claim if fails :cut_off(a, _) {
    if settings.fill_sealed {
      drawn.is_locked_floor(map, settings.rooms, settings.entrance, a.x, a.y)
    }
  }

  noise = Noise(seed)
  var terrain = Terrain.grown(noise, settings)
  layout = terrain.locks.layout
  order = join_chambers(edit terrain, noise, settings) catch problem {
    barriers.confirm(problem, terrain.locks, proof_only(settings.rooms))
    fail problem
  }

  proof obeys_locks(terrain)
  plan = FloorPlan.of(layout, terrain.floor, terrain.locks.doors, order)
  Ends { entrance, exit, distance } =
    ends.place(layout, plan.floor, plan.floor_of_largest_area(), settings.entrance, noise)
  if distance == 0 { fail :too_little_floor }
  spec maze = plan.maze(entrance)
  prove every steps in 0..distance { not maze.is_within(exit.x, exit.y, steps) } by {
    paths.stays_within(maze, exit.x, exit.y, steps, distance - 1)
  }

  proof paths.all_floor_is_joined(maze, distance)
  Cave { plan, entrance, exit, exit_distance: distance, doors: terrain.locks.doors }
}

// Fills the pockets, fills or refuses any floor that's sealed off, and digs until each area's floor
// is one chamber.
fn join_chambers(edit terrain: Terrain, noise: Noise, settings: Settings) -> AreaOrder
    fails Problem {
  proved require terrain.locks.are_finished_for(settings.rooms)
  claim terrain.locks == old terrain.locks
  claim if succeeds { result.has_area_0_for(terrain.locks.entrance) }
  claim if fails problem { problem is :too_little_floor | :cut_off(_, _) }
  claim if fails :cut_off(a, _) {
    if settings.fill_sealed {
      drawn.is_locked_floor(terrain.locks.layout, settings.rooms, terrain.locks.entrance, a.x, a.y)
    }
  }

  var census = Census.of(terrain)
  pockets.fill(edit terrain, edit census, settings.min_chamber_size)
  counted = pockets.chambers_that_count(terrain.locks, census, settings.min_chamber_size)
  if counted.is_empty() { fail :too_little_floor }

  if settings.fill_sealed {
    sealed.fill(edit terrain, edit census, counted)
  } else {
    sealed.refuse_before_digging(terrain.locks, census)
  }

  areas = Areas.of(terrain.locks, census)
  var chambers = census.into_chambers()
  radius = settings.passage_radius
  digging.connect(edit terrain, edit chambers, areas.main_cells, noise, radius) catch no_route {
    if settings.fill_sealed { panic("a search missed a route within the kept part") }
    fail :cut_off(no_route.from, areas.in_largest)
  }

  areas.in_order(chambers, terrain.locks.entrance)
}

pub fn Cave.width(self) -> Side { @plan.layout.width }

pub fn Cave.height(self) -> Side { @plan.layout.height }

// A door counts as floor, and everything beyond the map counts as rock.
pub fn Cave.is_floor(self, x: Int, y: Int) -> Bool {
  claim never panics

  @plan.layout.has(@plan.floor, Point { x, y })
}

// Returns the number of the area that a floor cell is in. The entrance's is 0, and the others go
// from 1, in the reading order of their first floor cells. Rock, doors and cells beyond the map
// have none.
pub fn Cave.area_at(self, x: Int, y: Int) -> Size? {
  claim never panics

  @plan.area_at(Point { x, y })
}

// Returns how many areas have floor.
pub fn Cave.area_count(self) -> Size { @plan.area_count() }

// Whether a player can walk from the entrance to a cell, in this many steps or fewer.
pub spec fn Cave.can_reach(self, point: Point, steps: Int) -> Bool {
  @plan.maze(@entrance).is_within(point.x, point.y, steps)
}

pub spec fn Cave.can_walk_with_doors_shut(self, from: Point, to: Point) -> Bool {
  Maze { layout: @plan.layout, floor: @shut_floor(), start: from }.leads_to(to.x, to.y)
}

pub spec fn Cave.shut_floor(self) -> [u32] { @plan.shut_floor() }

pub fn Cave.floor_count(self) -> Int { @plan.floor.sum(word => word.count_ones()) }

// Returns a line for each row, with # for rock, a dot for floor, + for a door, < for the entrance
// and > for the exit, even if that's on a door.
pub fn Cave.drawing(self) -> Text {
  var drawing = ""
  for y in 0..@height() {
    if y > 0 { drawing.push('\n') }
    for x in 0..@width() { drawing.push(@symbol_at(Point { x, y })) }
  }

  drawing
}

fn Cave.symbol_at(self, point: Point) -> u8 {
  if point == @entrance { return '<' }
  if point == @exit { return '>' }
  if not @is_floor(point.x, point.y) { return '#' }
  if @plan.is_door(point) { '+' } else { '.' }
}
