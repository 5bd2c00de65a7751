// A cave while it's being made. All changes to its cells are made here.
import ./automaton
import ./problem { Problem }
import ./rooms { Lock }
import ./settings { Stage }
import ./tiles { Layout, Patch }

pub type Terrain {
  pub readonly layout: Layout,
  pub readonly floor: List<u64>,
  locked_floor: List<u64>,
  // The cells that are allowed to be floor, which leaves out locked rock and the outer wall.
  pub readonly passable: List<u64>,
}

// Returns solid rock.
pub fn Terrain.new(layout: Layout) -> Terrain {
  Terrain {
    layout,
    floor: layout.empty_board(),
    locked_floor: layout.empty_board(),
    passable: layout.interior(),
  }
}

pub fn Terrain.lock(edit self, lock: Lock) fails Problem {
  if not @layout.contains(lock.at) { fail :lock_outside_map(lock.at) }
  Patch { tile, cells } = @layout.patch_at(lock.at)
  match lock.cell {
    :rock => {
      if @locked_floor[tile] & cells != 0 { fail :locks_disagree(lock.at) }
      @passable[tile] &= ~cells
      @floor[tile] &= ~cells
    }
    :floor => {
      if @layout.is_outer_wall(lock.at) { fail :floor_on_outer_wall(lock.at) }
      if @passable[tile] & cells == 0 { fail :locks_disagree(lock.at) }
      @locked_floor[tile] |= cells
      @floor[tile] |= cells
    }
  }
}

pub fn Terrain.has_locked_floor(self, patch: Patch) -> Bool {
  @locked_floor[patch.tile] & patch.cells != 0
}

// Turns a patch into rock, where that's allowed.
pub fn Terrain.fill(edit self, patch: Patch) {
  @floor[patch.tile] &= ~patch.cells | @locked_floor[patch.tile]
}

// Turns a patch into floor, where that's allowed.
pub fn Terrain.dig_patch(edit self, patch: Patch) {
  @floor[patch.tile] |= patch.cells & @passable[patch.tile]
}

// Turns a board's cells into floor, where that's allowed.
pub simd fn Terrain.dig(edit self, cells: [u64]) {
  require cells.size == @floor.size

  for tile in 0..cells.size { @floor[tile] |= cells[tile] & @passable[tile] }
}

pub fn Terrain.grow(edit self, schedule: [Stage]) {
  var next = @layout.empty_board()
  for stage in schedule {
    for _ in 0..stage.steps {
      automaton.step(stage.rule, @layout.stride(), @floor, edit next)
      @replace_floor(next)
    }
  }
}

// Makes a board's cells floor and all others rock, where that's allowed.
simd fn Terrain.replace_floor(edit self, cells: [u64]) {
  require cells.size == @floor.size

  for tile in 0..cells.size {
    @floor[tile] = (cells[tile] & @passable[tile]) | @locked_floor[tile]
  }
}
