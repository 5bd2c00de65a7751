// A cave while it's being made. All changes to its cells are made here.
import ./automaton { obeys }
import ./blocks { Patches, block_at }
import ./boards { Layout }
import ./drawn
import ./growth { is_floor_after, repeated, steps_of }
import ./locks { Locks }
import ./noise { Noise }
import ./points { Point }
import ./problem { Problem }
import ./rules { Rule }
import ./settings { Settings }

pub type Terrain { pub readonly locks: Locks, pub readonly floor: List<u32> }
  claim @floor.size == @locks.floor.size
  claim every word in 0..@floor.size {
    @locks.floor[word] & ~@floor[word] == 0 and @floor[word] & ~@locks.passable[word] == 0
  }

// The type's claim, a cell at a time.
pub proof fn obeys_locks(terrain: Terrain) {
  spec locks = terrain.locks
  claim locks.layout.is_walled(terrain.floor)
  claim every point: Point {
    if locks.layout.has(locks.floor, point) { locks.layout.has(terrain.floor, point) }
  }

  claim every point: Point {
    if locks.layout.has(terrain.floor, point) { locks.layout.has(locks.passable, point) }
  }
}

// Returns solid rock, apart from the locked floor.
fn Terrain.new(take locks: Locks) -> Terrain { Terrain { floor: locks.floor, locks } }

// Returns what the schedule makes of the noise, around the rooms.
pub fn Terrain.grown(noise: Noise, settings: Settings) -> Terrain fails Problem {
  spec layout = Layout { width: settings.width, height: settings.height }
  claim terminates
  claim never panics
  claim if succeeds {
    result.locks.layout == layout
      and result.locks.entrance == settings.entrance
      and result.locks.are_finished_for(settings.rooms)
      and result.locks.has_good_doors(settings.rooms)
      and is_grown(layout, result.floor, noise, settings, steps_of(settings.schedule))
  }

  claim if succeeds {
    every room in settings.rooms {
      every lock in room.locks { result.locks.has(lock) }
    }
  }

  claim if succeeds and settings.entrance is some(at) {
    drawn.can_be_entrance(layout, settings.rooms, at)
  }

  claim if fails problem {
    if problem is :bad_entrance(at) {
      settings.entrance == at and not drawn.can_be_entrance(layout, settings.rooms, at)
    } else {
      drawn.is_fault_of(problem, layout, settings.rooms)
    }
  }

  var locked = Locks(Layout { width: settings.width, height: settings.height }, settings.rooms)
  if settings.entrance is some(at) { locked.add_entrance(at, proof_only(settings.rooms)) }
  var terrain = Terrain(locked)
  terrain.dig(noise.floor(terrain.locks.layout, settings.rock_percent))
  terrain.grow(settings, proof_only(noise))
  terrain
}

// Lets work dig in a terrain that has locked rock in place of each door, and keeps what it digs.
pub fn Terrain.dig_with_doors_shut<E>(edit self, work: fn(edit Terrain) fails E) fails E {
  if not @locks.has_doors() { return work(edit self) }

  var shut = Terrain(@locks.with_doors_shut())
  shut.dig(@floor)
  work(edit shut)
  @dig(shut.floor)
}

// Turns the patches into rock, where that's allowed.
pub simd fn Terrain.fill(edit self, patches: Patches) {
  for index, block in patches.blocks {
    cells = blocks.difference(patches.cells[index], block_at(@locks.floor, block))
    edit words = @floor[block * 16..block * 16 + 16]
    for x in 0..16 { words[x] &= ~cells[x] }
  }
}

// Turns a board's cells in some of its blocks into floor, where that's allowed.
pub simd fn Terrain.dig_blocks(edit self, some_blocks: [Size], board: [u32]) {
  for block in some_blocks {
    cells = blocks.intersection(block_at(board, block), block_at(@locks.passable, block))
    edit words = @floor[block * 16..block * 16 + 16]
    for x in 0..16 { words[x] |= cells[x] }
  }
}

// Turns a board's cells into floor, where that's allowed.
pub simd fn Terrain.dig(edit self, cells: [u32]) {
  require cells.size == @floor.size
  claim @locks == old @locks
  claim every word in 0..cells.size {
    @floor[word] == (old @floor)[word] | (cells[word] & @locks.passable[word])
  }

  for word in 0..cells.size { @floor[word] |= cells[word] & @locks.passable[word] }
}

fn Terrain.grow(edit self, settings: Settings, noise: ProofOnly<Noise>) {
  spec layout = (old @locks).layout
  proved require are_locks_for(@locks, settings) and is_grown(layout, @floor, noise, settings, [])
  claim @locks == old @locks
    and is_grown(layout, @floor, noise, settings, steps_of(settings.schedule))

  var next = copy @floor
  for done, stage in settings.schedule {
    spec earlier = steps_of(settings.schedule[..done])

    invariant allows(@locks, @floor) and allows(@locks, next)

    // The floor is what the stages so far make of the noise.
    invariant is_grown(layout, @floor, noise, settings, earlier)

    for count in 0..stage.steps {
      spec steps = earlier + repeated(stage.rule, count)

      automaton.step(
        stage.rule,
        @locks.layout.stride(),
        @floor,
        @locks.floor,
        @locks.passable,
        edit next,
      )
      proof board_grows(@locks, @floor, next, noise, settings, steps, stage.rule)
      swap(edit @floor, edit next)
    }
  }
}

spec fn allows(locks: Locks, board: [u32]) -> Bool {
  board.size == locks.floor.size
    and every word in 0..board.size { obeys(board[word], locks.floor[word], locks.passable[word]) }
}

spec fn are_locks_for(locks: Locks, settings: Settings) -> Bool {
  locks.layout == Layout { width: settings.width, height: settings.height }
    and locks.entrance == settings.entrance
    and locks.are_finished_for(settings.rooms)
}

// Whether a board is the floor after some steps.
spec fn is_grown(
  layout: Layout,
  board: [u32],
  noise: Noise,
  settings: Settings,
  steps: [Rule],
) -> Bool {
  every y in 0..layout.height {
    every x in 0..layout.width {
      layout.holds(board, x, y) == is_floor_after(noise, settings, steps, x, y)
    }
  }
}

proof fn board_grows(
  locks: Locks,
  floor: [u32],
  next: [u32],
  noise: Noise,
  settings: Settings,
  steps: [Rule],
  rule: Rule,
) {
  spec layout = locks.layout
  spec stride = layout.stride()

  require are_locks_for(locks, settings), allows(locks, floor), allows(locks, next)
  require is_grown(layout, floor, noise, settings, steps)
  require every word in stride + 16..floor.size - stride - 16 {
    automaton.is_next_word(
      rule,
      floor,
      stride,
      word,
      next[word],
      locks.passable[word] & ~locks.floor[word],
    )
  }

  claim is_grown(layout, next, noise, settings, steps + [rule])

  prove every y in 0..layout.height {
    every x in 0..layout.width {
      layout.holds(next, x, y) == is_floor_after(noise, settings, steps + [rule], x, y)
    }
  } by {
    word = layout.word_of(x, y)
    prove stride + 16 <= word < floor.size - stride - 16
    if layout.holds(locks.passable, x, y) and not layout.holds(locks.floor, x, y) {
      automaton.cell_follows_rule(
        rule,
        layout,
        floor,
        next[word],
        locks.passable[word] & ~locks.floor[word],
        x,
        y,
      )
      prove automaton.rocks_beside(layout, floor, x, y)
        == growth.rocks_after(noise, settings, steps, x, y)
    }
  }
}
