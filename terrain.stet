// A cave while it's being made. All changes to its cells are made here.
import ./tiles { Layout }

pub type Terrain {
  pub readonly layout: Layout,
  pub readonly floor: List<u64>,
  // The cells that are allowed to be floor, which leaves out the outer wall.
  pub readonly passable: List<u64>,
}

// Returns solid rock.
pub fn Terrain.new(layout: Layout) -> Terrain {
  Terrain { layout, floor: layout.empty_board(), passable: layout.interior() }
}

// Turns a board's cells into floor, where that's allowed.
pub simd fn Terrain.dig(edit self, cells: [u64]) {
  require cells.size == @floor.size

  for tile in 0..cells.size { @floor[tile] |= cells[tile] & @passable[tile] }
}
