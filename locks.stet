// The cells that nothing may change: those of the rooms, and the outer wall.
import ./problem { Problem }
import ./rooms { Lock, Room }
import ./boards { Layout, Patch }

pub type Locks {
  pub readonly layout: Layout,
  // The cells that have to be floor.
  pub readonly floor: List<u32>,
  // The cells that may be floor, which leaves out locked rock and the outer wall.
  pub readonly passable: List<u32>,
}
  claim @floor.size == @layout.word_count() and @passable.size == @layout.word_count()
  claim every word in 0..@floor.size { @floor[word] & ~@passable[word] == 0 }
  claim @layout.is_walled(@passable)

pub spec fn Locks.has(self, lock: Lock) -> Bool {
  match lock.cell {
    :rock => not @layout.has(@passable, lock.at)
    :floor => @layout.has(@floor, lock.at)
  }
}

pub fn Locks.new(layout: Layout, rooms: [Room]) -> Locks fails Problem {
  claim if succeeds { result.layout == layout }
  claim if succeeds {
    every room in rooms {
      every lock in room.locks { result.has(lock) }
    }
  }

  var locks = Locks { layout, floor: layout.empty_board(), passable: layout.interior() }
  for room in rooms {
    for lock in room.locks { locks.add(lock) }
  }

  locks
}

fn Locks.add(edit self, lock: Lock) fails Problem {
  claim @layout == old @layout
  claim if succeeds { @has(lock) }
  claim every other: Lock {
    if (old self).has(other) { @has(other) }
  }

  if not @layout.contains(lock.at) { fail :lock_outside_map(lock.at) }
  Patch { word, cells } = @layout.patch_at(lock.at)
  match lock.cell {
    :rock => {
      if @floor[word] & cells != 0 { fail :locks_disagree(lock.at) }
      @passable[word] &= ~cells
    }
    :floor => {
      if @layout.is_outer_wall(lock.at) { fail :floor_on_outer_wall(lock.at) }
      if @passable[word] & cells == 0 { fail :locks_disagree(lock.at) }
      @floor[word] |= cells
    }
  }
}
