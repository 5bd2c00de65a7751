// Says which cells a designer has locked, and what can be wrong with that, for the claims. None of
// this is compiled.
import ./boards { Layout }
import ./points { Point }
import ./problem { Problem }
import ./rooms { Cell, Lock, Room }

// Whether some room locks a cell as this.
pub spec fn is_drawn(rooms: [Room], x: Int, y: Int, cell: Cell) -> Bool {
  any room in rooms { is_among(room.locks, x, y, cell) }
}

pub spec fn is_among(locks: [Lock], x: Int, y: Int, cell: Cell) -> Bool {
  any lock in locks { lock.at.x == x and lock.at.y == y and lock.cell == cell }
}

spec fn is_drawn_open(rooms: [Room], x: Int, y: Int) -> Bool {
  is_drawn(rooms, x, y, :floor) or is_drawn(rooms, x, y, :door)
}

pub spec fn is_locked_floor(
  layout: Layout,
  rooms: [Room],
  entrance: Point?,
  x: Int,
  y: Int,
) -> Bool {
  is_drawn_open(rooms, x, y)
    or is_doorstep(layout, rooms, x, y)
    or (entrance is some(at) and at.x == x and at.y == y)
}

pub spec fn can_be_entrance(layout: Layout, rooms: [Room], at: Point) -> Bool {
  layout.is_inside_wall(at.x, at.y)
    and not is_drawn(rooms, at.x, at.y, :rock)
    and not is_drawn(rooms, at.x, at.y, :door)
}

pub spec fn is_doorstep(layout: Layout, rooms: [Room], x: Int, y: Int) -> Bool {
  is_beside_door = is_drawn(rooms, x, y - 1, :door)
    or is_drawn(rooms, x, y + 1, :door)
    or is_drawn(rooms, x - 1, y, :door)
    or is_drawn(rooms, x + 1, y, :door)
  is_beside_door
    and layout.is_inside_wall(x, y)
    and not is_drawn(rooms, x, y, :rock)
    and not is_drawn(rooms, x, y, :door)
}

pub spec fn is_blocked_door(layout: Layout, rooms: [Room], x: Int, y: Int) -> Bool {
  is_drawn(rooms, x, y, :door)
    and not (is_doorstep(layout, rooms, x, y - 1) and is_doorstep(layout, rooms, x, y + 1))
    and not (is_doorstep(layout, rooms, x - 1, y) and is_doorstep(layout, rooms, x + 1, y))
}

// Whether the rooms really have the fault that a problem names.
pub spec fn is_fault_of(problem: Problem, layout: Layout, rooms: [Room]) -> Bool {
  match problem {
    :lock_outside_map(at) => not layout.contains(at)
      and (is_drawn(rooms, at.x, at.y, :rock) or is_drawn_open(rooms, at.x, at.y))
    :floor_on_outer_wall(at) => layout.contains(at)
      and not layout.is_inside_wall(at.x, at.y)
      and is_drawn_open(rooms, at.x, at.y)
    :locks_disagree(at) => is_drawn(rooms, at.x, at.y, :rock) and is_drawn_open(rooms, at.x, at.y)
    :door_blocked(at) => is_blocked_door(layout, rooms, at.x, at.y)
    :bad_entrance(_) | :too_little_floor | :cut_off(_, _) => false
  }
}

pub spec fn are_on(layout: Layout, locks: [Lock]) -> Bool {
  every lock in locks { layout.contains(lock.at) }
}
