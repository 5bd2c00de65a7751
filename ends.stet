// Places the entrance and the exit.
import ./boards { Layout }
import ./noise { Noise }
import ./paths { Maze }
import ./points { Point }
import ./walk

pub data Ends { entrance: Point, exit: Point, distance: Size }

// The floor has to be one chamber, and the entrance goes on the given cell, or else on a cell of
// largest_area. The exit is the longest walk from the entrance, and the first in reading order if
// there's a tie.
pub fn place(
  layout: Layout,
  floor: [u32],
  largest_area: [u32],
  given: Point?,
  noise: Noise,
) -> Ends {
  proved require layout.is_walled(floor) and layout.is_subset(largest_area, floor)
  proved require if given is some(at) { layout.holds(floor, at.x, at.y) }
  spec maze = Maze { layout, floor, start: result.entrance }
  claim terminates
  claim maze.is_floor(result.entrance.x, result.entrance.y)
  claim if given is some(at) {
    result.entrance == at
  } else {
    layout.holds(largest_area, result.entrance.x, result.entrance.y)
  }

  claim maze.is_all_within(result.distance)
    and maze.is_at(result.exit.x, result.exit.y, result.distance)

  entrance = given else nearest_to_corner(layout, largest_area, noise.corner())

  // The walk goes everywhere that a player can, so this checks every cave at little cost.
  exit = walk.farthest(layout, floor, entrance)
    else panic("some floor can't be reached from the entrance")
  Ends { entrance, exit: exit.cell, distance: exit.distance }
}

// The corners are numbered in reading order. Distance is across plus down, through rock or not, and
// a tie goes to the row that's nearer to the corner.
fn nearest_to_corner(layout: Layout, floor: [u32], corner: Size) -> Point {
  claim layout.holds(floor, result.x, result.y)

  var nearest: Point? = none, distance = layout.width + layout.height
  for dy in 0..layout.height {
    if dy >= distance { break }
    for dx in 0..min(layout.width, distance - dy) {
      point = Point {
        x: if corner % 2 == 0 { dx } else { layout.width - 1 - dx },
        y: if corner < 2 { dy } else { layout.height - 1 - dy },
      }

      if layout.has(floor, point) {
        (nearest, distance) = (point, dx + dy)
        break
      }
    }
  }

  nearest else panic("there's no floor")
}
