// A cave while it's being made. All changes to its cells are made here.
import ./automaton { obeys }
import ./blocks { Patches, block_at }
import ./locks { Locks }
import ./settings { Point, Stage }

pub type Terrain { pub readonly locks: Locks, pub readonly floor: List<u32> }
  claim @floor.size == @locks.floor.size
  claim every word in 0..@floor.size {
    @locks.floor[word] & ~@floor[word] == 0 and @floor[word] & ~@locks.passable[word] == 0
  }

// The type's claim, a cell at a time.
pub proof fn obeys_locks(terrain: Terrain) {
  spec locks = terrain.locks
  claim locks.layout.is_walled(terrain.floor)
  claim every point: Point {
    if locks.layout.has(locks.floor, point) { locks.layout.has(terrain.floor, point) }
  }

  claim every point: Point {
    if locks.layout.has(terrain.floor, point) { locks.layout.has(locks.passable, point) }
  }
}

// Returns solid rock, apart from the locked floor.
pub fn Terrain.new(take locks: Locks) -> Terrain { Terrain { floor: locks.floor, locks } }

// Turns the patches into rock, where that's allowed.
pub simd fn Terrain.fill(edit self, patches: Patches) {
  for index, block in patches.blocks {
    cells = blocks.difference(patches.cells[index], block_at(@locks.floor, block))
    edit words = @floor[block * 16..block * 16 + 16]
    for x in 0..16 { words[x] &= ~cells[x] }
  }
}

// Turns a board's cells in some of its blocks into floor, where that's allowed.
pub simd fn Terrain.dig_blocks(edit self, some_blocks: [Size], board: [u32]) {
  for block in some_blocks {
    cells = blocks.intersection(block_at(board, block), block_at(@locks.passable, block))
    edit words = @floor[block * 16..block * 16 + 16]
    for x in 0..16 { words[x] |= cells[x] }
  }
}

// Turns a board's cells into floor, where that's allowed.
pub simd fn Terrain.dig(edit self, cells: [u32]) {
  require cells.size == @floor.size
  claim @locks == old @locks

  for word in 0..cells.size { @floor[word] |= cells[word] & @locks.passable[word] }
}

spec fn Terrain.allows(self, board: [u32]) -> Bool {
  board.size == @locks.floor.size and every word in 0..board.size {
    obeys(board[word], @locks.floor[word], @locks.passable[word])
  }
}

pub fn Terrain.grow(edit self, schedule: [Stage]) {
  claim @locks == old @locks

  var next = copy @floor
  for stage in schedule {
    invariant @allows(@floor) and @allows(next)

    for _ in 0..stage.steps {
      invariant @allows(@floor) and @allows(next)

      automaton.step(
        stage.rule,
        @locks.layout.stride(),
        @floor,
        @locks.floor,
        @locks.passable,
        edit next,
      )
      swap(edit @floor, edit next)
    }
  }
}
