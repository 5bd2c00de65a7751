// What a designer asks for. This is only data, which the plain version reads too.
import ./points { Point }
import ./rooms { Room }
import ./rules { Rule }

// A side has a wall at each end. The upper limit keeps the number of cells within a Size.
pub type Side = Int where 3 <= it < 1 << 28

pub type Percent = Int where 0 <= it <= 100

// A rule, and how many times in a row to apply it.
pub data Stage { rule: Rule, steps: Size }

pub data Settings {
  width: Side,
  height: Side,
  // How much of the noise is rock, to the nearest 128th.
  rock_percent: Percent = 48,
  // The stages run in order.
  schedule: List<Stage> = [Stage { rule: Rule.smooth(), steps: 5 }],
  // Rooms may overlap where they agree.
  rooms: List<Room> = [],
  // A chamber with fewer cells than this is filled, unless it has locked floor.
  min_chamber_size: Size = 12,
  // How many cells are dug out on each side of a passage's middle line.
  passage_radius: Size = 1,
  // Whether to fill the floor that locked rock seals off, and not refuse the cave for it. Locked
  // floor that's sealed off is refused either way.
  fill_sealed: Bool = false,
  // Where the entrance goes, which is then locked floor. Without this, the seed picks a corner.
  entrance: Point? = none,
}
