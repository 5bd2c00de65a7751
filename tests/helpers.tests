// Small maps, and ways to sum up a cave, for the tests that spell out their answers.
import caves { Cave, Coordinate, Point, Room, Settings }

pub fn at(x: Int, y: Int) -> Point { Point { x, y } }

// These two run from the top of a bare map to its bottom.
pub fn gate(x: Coordinate) -> Room { Room.draw(x, 1, "#\n+\n#") }

pub fn wall(x: Coordinate) -> Room { Room.draw(x, 1, "#\n#\n#") }

// Everything is floor but the outer wall and the rooms' rock, and no chamber is a pocket.
pub fn bare_map(take rooms: List<Room> = [], entrance: Point? = none) -> Settings {
  Settings {
    width: 9,
    height: 5,
    rock_percent: 0,
    schedule: [],
    min_chamber_size: 1,
    rooms,
    entrance,
  }
}

pub fn bare_cave(take rooms: List<Room> = [], entrance: Point? = none) -> Cave {
  caves.generate(1, bare_map(rooms, entrance))
}

// A ring of rock from (30, 15) to (41, 24).
pub fn hollow_block() -> Room {
  Room.draw(30, 15, "############\n" + "#??????????#\n".repeat(8) + "############")
}

pub fn summary(cave: Cave) -> (Int, Point, Point, Int) {
  (cave.floor_count(), cave.entrance, cave.exit, cave.exit_distance)
}

// Returns the number of floor cells in each area.
pub fn area_sizes(cave: Cave) -> List<Int> {
  var sizes = List.filled(cave.area_count(), 0)
  for y in 0..cave.height() {
    for x in 0..cave.width() {
      if cave.area_at(x, y) is some(area) { sizes[area] += 1 }
    }
  }

  sizes
}
