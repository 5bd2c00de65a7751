// Places the entrance and the exit.
import ./noise { Noise }
import ./patches { Patches }
import ./settings { Point }
import ./boards { Layout }
import ./wave { Wave }

pub data Doors { entrance: Point, exit: Point, distance: Size }

// The floor has to be one chamber. The exit is the longest walk from the entrance, and the first in
// reading order if there's a tie.
pub fn place(layout: Layout, floor: [u32], noise: Noise) -> Doors {
  entrance = nearest_to_corner(layout, floor, noise.corner())
  var wave = Wave(layout.stride(), floor), front = Patches(), next = Patches(), distance: Size = 0
  front.push(layout.patch_at(entrance))
  wave.close(front.items())
  loop {
    wave.advance(front.items(), edit next)
    if next.size == 0 { break }
    swap(edit front, edit next)
    distance += 1
  }

  // The walk has been everywhere that a player can go, so this checks every cave at little cost.
  if wave.has_open_cells() { panic("some floor can't be reached from the entrance") }

  exit = front.items().map(patch => layout.first_point(patch)).min_by(point => (point.y, point.x))
    else panic("a front is never empty")
  Doors { entrance, exit, distance }
}

// The corners are numbered in reading order. Distance is across plus down, through rock or not, and
// a tie goes to the row that's nearer to the corner.
fn nearest_to_corner(layout: Layout, floor: [u32], corner: Size) -> Point {
  var nearest: Point? = none, distance = layout.width + layout.height
  for dy in 0..layout.height {
    if dy >= distance { break }
    for dx in 0..min(layout.width, distance - dy) {
      point = Point {
        x: if corner % 2 == 0 { dx } else { layout.width - 1 - dx },
        y: if corner < 2 { dy } else { layout.height - 1 - dy },
      }

      if layout.has(floor, point) {
        (nearest, distance) = (point, dx + dy)
        break
      }
    }
  }

  nearest else panic("there's no floor")
}
