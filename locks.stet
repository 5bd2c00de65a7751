// The cells that nothing may change: those of the rooms, and the outer wall.
import ./problem { Problem }
import ./rooms { Cell, Lock, Room }
import ./boards { Layout, Patch }

pub type Locks {
  pub readonly layout: Layout,
  // The cells that have to be floor.
  pub readonly floor: List<u32>,
  // The cells that may be floor, which leaves out locked rock and the outer wall.
  pub readonly passable: List<u32>,
}
  claim @floor.size == @layout.word_count() and @passable.size == @layout.word_count()
  claim every word in 0..@floor.size { @floor[word] & ~@passable[word] == 0 }
  claim @layout.is_walled(@passable)

// Whether some room locks a cell as this.
pub spec fn is_drawn(rooms: [Room], x: Int, y: Int, cell: Cell) -> Bool {
  any room in rooms { is_among(room.locks, x, y, cell) }
}

spec fn is_among(locks: [Lock], x: Int, y: Int, cell: Cell) -> Bool {
  any lock in locks { lock.at.x == x and lock.at.y == y and lock.cell == cell }
}

pub spec fn Locks.has(self, lock: Lock) -> Bool {
  match lock.cell {
    :rock => not @layout.has(@passable, lock.at)
    :floor => @layout.has(@floor, lock.at)
  }
}

// Whether the locked cells are those of the rooms and the outer wall, and no others.
pub spec fn Locks.are_just(self, rooms: [Room]) -> Bool { @are_those_of(rooms, []) }

spec fn Locks.are_those_of(self, rooms: [Room], more: [Lock]) -> Bool {
  every y in 0..@layout.height {
    every x in 0..@layout.width {
      is_floor = is_drawn(rooms, x, y, :floor) or is_among(more, x, y, :floor)
      is_rock = is_drawn(rooms, x, y, :rock) or is_among(more, x, y, :rock)
      @layout.holds(@floor, x, y) == is_floor
        and @layout.holds(@passable, x, y) == (@layout.is_inside_wall(x, y) and not is_rock)
    }
  }
}

// Whether the rooms really have the fault that a problem names.
pub spec fn is_fault_of(problem: Problem, layout: Layout, rooms: [Room]) -> Bool {
  match problem {
    :lock_outside_map(at) => not layout.contains(at)
      and (is_drawn(rooms, at.x, at.y, :rock) or is_drawn(rooms, at.x, at.y, :floor))
    :floor_on_outer_wall(at) => layout.contains(at)
      and not layout.is_inside_wall(at.x, at.y)
      and is_drawn(rooms, at.x, at.y, :floor)
    :locks_disagree(at) =>
      is_drawn(rooms, at.x, at.y, :rock) and is_drawn(rooms, at.x, at.y, :floor)
    :too_little_floor | :cut_off(_, _) => false
  }
}

pub fn Locks.new(layout: Layout, rooms: [Room]) -> Locks fails Problem {
  claim if succeeds { result.layout == layout and result.are_just(rooms) }
  claim if succeeds {
    every room in rooms {
      every lock in room.locks { layout.contains(lock.at) and result.has(lock) }
    }
  }

  claim if fails problem { is_fault_of(problem, layout, rooms) }

  var locks = Locks { layout, floor: layout.empty_board(), passable: layout.interior() }
  for done, room in rooms {
    invariant locks.layout == layout and locks.are_those_of(rooms[..done], [])

    for added, lock in room.locks {
      invariant locks.layout == layout and locks.are_those_of(rooms[..done], room.locks[..added])

      locks.add(lock)
    }
  }

  locks
}

fn Locks.add(edit self, lock: Lock) fails Problem {
  spec before = old self
  spec at = lock.at
  claim @layout == before.layout
  claim if succeeds { @layout.contains(at) and @has(lock) }
  claim if succeeds {
    every y in 0..@layout.height {
      every x in 0..@layout.width {
        is_here = x == at.x and y == at.y
        @layout.holds(@floor, x, y)
            == (@layout.holds(before.floor, x, y) or (is_here and lock.cell is :floor))
          and @layout.holds(@passable, x, y)
            == (@layout.holds(before.passable, x, y) and not (is_here and lock.cell is :rock))
      }
    }
  }

  claim if fails problem {
    if not @layout.contains(at) {
      problem == :lock_outside_map(at)
    } else if lock.cell is :rock {
      problem == :locks_disagree(at) and @layout.has(before.floor, at)
    } else if @layout.is_outer_wall(at) {
      problem == :floor_on_outer_wall(at)
    } else {
      problem == :locks_disagree(at) and not @layout.has(before.passable, at)
    }
  }

  if not @layout.contains(lock.at) { fail :lock_outside_map(lock.at) }
  Patch { word, cells } = @layout.patch_at(lock.at)
  match lock.cell {
    :rock => {
      if @floor[word] & cells != 0 { fail :locks_disagree(lock.at) }
      @passable[word] &= ~cells
    }
    :floor => {
      if @layout.is_outer_wall(lock.at) { fail :floor_on_outer_wall(lock.at) }
      if @passable[word] & cells == 0 { fail :locks_disagree(lock.at) }
      @floor[word] |= cells
    }
  }
}
