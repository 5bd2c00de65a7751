// The cells that nothing may change: those of the rooms, their doorsteps, any entrance that was
// given, and the outer wall.
import ./boards { Bit, Layout }
import ./drawn {
  are_on, can_be_entrance, is_among, is_blocked_door, is_doorstep, is_drawn, is_fault_of,
  is_locked_floor,
}
import ./points { Point, in_reading_order, is_beside_any, is_in_reading_order, is_listed }
import ./problem { Problem }
import ./rooms { Lock, Room }

pub type Locks {
  pub readonly layout: Layout,
  // The cells that have to be floor, which include the doors, their doorsteps and the entrance.
  pub readonly floor: List<u32>,
  // The cells that may be floor, which leaves out locked rock and the outer wall.
  pub readonly passable: List<u32>,
  // Each door once, in reading order.
  pub readonly doors: List<Point> = [],
  pub readonly entrance: Point? = none,
  // Whether the entrance is on a dot or a doorstep, and so would be locked anyway.
  pub readonly is_entrance_on_lock: Bool = false,
}
  claim @floor.size == @layout.word_count() and @passable.size == @layout.word_count()
  claim every word in 0..@floor.size { @floor[word] & ~@passable[word] == 0 }
  claim @layout.is_walled(@passable)
  claim every door in @doors { @layout.is_inside_wall(door.x, door.y) }

pub fn Locks.new(layout: Layout, rooms: [Room]) -> Locks fails Problem {
  claim if succeeds {
    result.layout == layout and result.entrance is none and result.are_finished_for(rooms)
  }

  claim if succeeds {
    every room in rooms {
      every lock in room.locks { layout.contains(lock.at) and result.has(lock) }
    }
  }

  claim if succeeds { result.has_good_doors(rooms) }
  claim if fails problem { is_fault_of(problem, layout, rooms) }

  var locks = Locks.as_drawn(layout, rooms)
  if locks.has_doors() {
    locks.doors = in_reading_order(locks.doors)
    locks.add_doorsteps(proof_only(rooms))
  }

  locks
}

// Returns just the rooms' own locks, with the doors in the order they were drawn.
fn Locks.as_drawn(layout: Layout, rooms: [Room]) -> Locks fails Problem {
  claim if succeeds {
    result.layout == layout and result.entrance is none and result.are_drawn_so_far(rooms, [])
  }

  claim if succeeds {
    every room in rooms { are_on(layout, room.locks) }
  }

  claim if fails problem { is_fault_of(problem, layout, rooms) }

  var locks = Locks { layout, floor: layout.empty_board(), passable: layout.interior() }
  for done, room in rooms {
    invariant locks.layout == layout and locks.are_drawn_so_far(rooms[..done], [])

    // A lock outside the map would have been refused by now.
    invariant every earlier in rooms[..done] { are_on(layout, earlier.locks) }

    for added, lock in room.locks {
      invariant locks.layout == layout
        and locks.are_drawn_so_far(rooms[..done], room.locks[..added])
      invariant are_on(layout, room.locks[..added])

      locks.add(lock)
    }
  }

  locks
}

// Locks the entrance as floor. Locked rock and the outer wall aren't dug out even for this.
pub fn Locks.add_entrance(edit self, at: Point, rooms: ProofOnly<List<Room>>) fails Problem {
  spec before = old self
  proved require @entrance is none and @are_finished_for(rooms)
  claim @layout == before.layout and @passable == before.passable and @doors == before.doors
  claim succeeds == can_be_entrance(@layout, rooms, at)
  claim if succeeds { @entrance == at and @are_finished_for(rooms) }
  claim if succeeds {
    @is_entrance_on_lock == is_locked_floor(@layout, rooms, none, at.x, at.y)
  }

  claim if fails problem { problem == :bad_entrance(at) }

  if not @layout.has(@passable, at) or @doors.has(at) { fail :bad_entrance(at) }
  @is_entrance_on_lock = @layout.has(@floor, at)
  @add_floor(at)
  @entrance = at
}

pub fn Locks.has_doors(self) -> Bool { not @doors.is_empty() }

// Returns the same locks, with rock in place of each door.
pub fn Locks.with_doors_shut(self) -> Locks {
  doors = @layout.board_of(@doors)
  Locks {
    layout: @layout,
    floor: boards.difference(@floor, doors),
    passable: boards.difference(@passable, doors),
    entrance: @entrance,
    is_entrance_on_lock: @is_entrance_on_lock,
  }
}

fn Locks.add(edit self, lock: Lock) fails Problem {
  spec before = old self
  spec at = lock.at
  claim @layout == before.layout
  claim if succeeds { @layout.contains(at) and @has(lock) }
  claim if succeeds {
    @doors == if lock.cell is :door { before.doors + [at] } else { before.doors }
  }

  claim if succeeds {
    every y in 0..@layout.height {
      every x in 0..@layout.width {
        is_here = x == at.x and y == at.y
        @layout.holds(@floor, x, y)
            == (@layout.holds(before.floor, x, y) or (is_here and lock.cell is not :rock))
          and @layout.holds(@passable, x, y)
            == (@layout.holds(before.passable, x, y) and not (is_here and lock.cell is :rock))
      }
    }
  }

  claim if fails problem {
    if not @layout.contains(at) {
      problem == :lock_outside_map(at)
    } else if lock.cell is :rock {
      problem == :locks_disagree(at) and @layout.has(before.floor, at)
    } else if @layout.is_outer_wall(at) {
      problem == :floor_on_outer_wall(at)
    } else {
      problem == :locks_disagree(at) and not @layout.has(before.passable, at)
    }
  }

  if not @layout.contains(lock.at) { fail :lock_outside_map(lock.at) }
  Bit { word, mask } = @layout.bit_of(lock.at)
  match lock.cell {
    :rock => {
      if @floor[word] & mask != 0 { fail :locks_disagree(lock.at) }
      @passable[word] &= ~mask
    }
    :floor | :door => {
      if @layout.is_outer_wall(lock.at) { fail :floor_on_outer_wall(lock.at) }
      if @passable[word] & mask == 0 { fail :locks_disagree(lock.at) }
      @add_floor(lock.at)
      if lock.cell is :door { @doors.push(lock.at) }
    }
  }
}

// This waits for all the rooms, since a later one may lock rock or another door beside a door.
fn Locks.add_doorsteps(edit self, rooms: ProofOnly<List<Room>>) fails Problem {
  spec before = old self
  proved require @entrance is none and @are_drawn_so_far(rooms, [])
  proved require every room in rooms { are_on(@layout, room.locks) }
  claim @layout == before.layout and @doors == before.doors
  claim if succeeds { @are_finished_for(rooms) }
  claim if succeeds {
    every door in @doors { not is_blocked_door(@layout, rooms, door.x, door.y) }
  }

  claim if fails problem { is_fault_of(problem, @layout, rooms) }

  doors = copy @doors
  door_board = @layout.board_of(doors)
  for done, door in doors {
    // A blocked door would have been refused by now.
    invariant every earlier in doors[..done] {
      not is_blocked_door(@layout, rooms, earlier.x, earlier.y)
    }

    invariant every y in 0..@layout.height {
      every x in 0..@layout.width {
        is_added = is_doorstep(@layout, rooms, x, y) and is_beside_any(doors[..done], x, y)
        @layout.holds(@floor, x, y) == (@layout.holds(before.floor, x, y) or is_added)
      }
    }

    above = @add_doorstep(door_board, Point { ..door, y: door.y - 1 })
    below = @add_doorstep(door_board, Point { ..door, y: door.y + 1 })
    left = @add_doorstep(door_board, Point { ..door, x: door.x - 1 })
    right = @add_doorstep(door_board, Point { ..door, x: door.x + 1 })
    if not ((above and below) or (left and right)) { fail :door_blocked(door) }
  }
}

// Locks a cell that's beside a door if it's a doorstep, and returns whether it is.
fn Locks.add_doorstep(edit self, door_board: [u32], at: Point) -> Bool {
  spec before = old self
  claim @layout == before.layout and @passable == before.passable and @doors == before.doors
  claim result
    == (@layout.holds(@passable, at.x, at.y) and not @layout.holds(door_board, at.x, at.y))
  claim every y in 0..@layout.height {
    every x in 0..@layout.width {
      @layout.holds(@floor, x, y)
        == (@layout.holds(before.floor, x, y) or (result and x == at.x and y == at.y))
    }
  }

  if not @layout.has(@passable, at) or @layout.has(door_board, at) { return false }
  @add_floor(at)
  true
}

// Its claim is about cells, which spares its callers' proofs a long search among bits.
fn Locks.add_floor(edit self, at: Point) {
  spec before = old self
  proved require @layout.holds(@passable, at.x, at.y)
  claim identical(self, Locks { ..before, floor: @floor })
  claim every y in 0..@layout.height {
    every x in 0..@layout.width {
      @layout.holds(@floor, x, y)
        == (@layout.holds(before.floor, x, y) or (x == at.x and y == at.y))
    }
  }

  Bit { word, mask } = @layout.bit_of(at)
  @floor[word] |= mask
}

// The claims about Locks are written in terms of these definitions, and those in drawn.stet.

pub spec fn Locks.has(self, lock: Lock) -> Bool {
  match lock.cell {
    :rock => not @layout.has(@passable, lock.at)
    :floor | :door => @layout.has(@floor, lock.at)
  }
}

// Whether the locked cells are those of the rooms, their doorsteps, the entrance and the outer
// wall, and no others.
pub spec fn Locks.are_finished_for(self, rooms: [Room]) -> Bool {
  every y in 0..@layout.height {
    every x in 0..@layout.width {
      @layout.holds(@floor, x, y) == is_locked_floor(@layout, rooms, @entrance, x, y)
        and is_listed(@doors, x, y) == is_drawn(rooms, x, y, :door)
        and @layout.holds(@passable, x, y)
          == (@layout.is_inside_wall(x, y) and not is_drawn(rooms, x, y, :rock))
    }
  }
}

// Whether the list of doors has all that were drawn, in order, and none is blocked.
pub spec fn Locks.has_good_doors(self, rooms: [Room]) -> Bool {
  is_in_reading_order(@doors) and every at: Point {
    @doors.has(at) == is_drawn(rooms, at.x, at.y, :door)
      and not is_blocked_door(@layout, rooms, at.x, at.y)
  }
}

// Whether the locked cells are those of some rooms, some more locks and the outer wall, with no
// doorsteps or entrance yet.
spec fn Locks.are_drawn_so_far(self, rooms: [Room], more: [Lock]) -> Bool {
  every y in 0..@layout.height {
    every x in 0..@layout.width {
      is_floor = is_drawn(rooms, x, y, :floor) or is_among(more, x, y, :floor)
      is_door = is_drawn(rooms, x, y, :door) or is_among(more, x, y, :door)
      is_rock = is_drawn(rooms, x, y, :rock) or is_among(more, x, y, :rock)
      @layout.holds(@floor, x, y) == (is_floor or is_door)
        and is_listed(@doors, x, y) == is_door
        and @layout.holds(@passable, x, y) == (@layout.is_inside_wall(x, y) and not is_rock)
    }
  }
}
