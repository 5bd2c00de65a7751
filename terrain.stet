// A cave while it's being made. All changes to its cells are made here.
import ./automaton
import ./settings { Stage }
import ./tiles { Layout }

pub type Terrain {
  pub readonly layout: Layout,
  pub readonly floor: List<u64>,
  // The cells that are allowed to be floor, which leaves out the outer wall.
  pub readonly passable: List<u64>,
}

// Returns solid rock.
pub fn Terrain.new(layout: Layout) -> Terrain {
  Terrain { layout, floor: layout.empty_board(), passable: layout.interior() }
}

// Turns a board's cells into floor, where that's allowed.
pub simd fn Terrain.dig(edit self, cells: [u64]) {
  require cells.size == @floor.size

  for tile in 0..cells.size { @floor[tile] |= cells[tile] & @passable[tile] }
}

pub fn Terrain.grow(edit self, schedule: [Stage]) {
  var next = @layout.empty_board()
  for stage in schedule {
    for _ in 0..stage.steps {
      automaton.step(stage.rule, @layout.stride(), @floor, edit next)
      @replace_floor(next)
    }
  }
}

// Makes a board's cells floor and all others rock, where that's allowed.
simd fn Terrain.replace_floor(edit self, cells: [u64]) {
  require cells.size == @floor.size

  for tile in 0..cells.size { @floor[tile] = cells[tile] & @passable[tile] }
}
