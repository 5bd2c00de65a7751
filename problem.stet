// The reasons that a cave can't be made.
import ./points { Point }

pub type Problem =
  | lock_outside_map(Point)
  | floor_on_outer_wall(Point)
  | locks_disagree(Point)
  | too_little_floor
  | cut_off(Point, Point)
  | door_blocked(Point)
  | bad_entrance(Point)

Problem is Shown {
  fn text(self) -> Text {
    match self {
      :lock_outside_map(at) => "a room locks {at}, which is outside the map"
      :floor_on_outer_wall(at) => "a room has floor at {at}, which is in the outer wall"
      :locks_disagree(at) => "{at} is locked both as rock and as floor"
      :too_little_floor =>
        "the rules and the filling of pockets left no room for an entrance and an exit"
      :cut_off(a, b) => "locked rock blocks every passage between the floor at {a} and at {b}"
      :door_blocked(at) => "the door at {at} is blocked, with no doorsteps on two opposite sides"
      :bad_entrance(at) =>
        "the entrance at {at} has to be inside the outer wall, and not on locked rock or a door"
    }
  }
}
