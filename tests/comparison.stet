// Compares the package with the plain version, for the tests and for the scripts in test/.
import caves { Cave, Problem, Settings }
import ./plain

pub fn are_same(cave: Cave, expected: plain.Cave) -> Bool {
  if cave.width() != expected.grid.width or cave.height() != expected.grid.height { return false }
  for y in 0..cave.height() {
    for x in 0..cave.width() {
      if cave.is_floor(x, y) != expected.grid.is_floor(x, y) { return false }
      if cave.area_at(x, y) != expected.area_at(x, y) { return false }
    }
  }

  cave.entrance == expected.entrance
    and cave.exit == expected.exit
    and cave.exit_distance == expected.exit_distance
    and cave.doors == expected.grid.doors()
    and cave.area_count() == expected.area_count
    and cave.floor_count() == expected.grid.floor.count(is_floor => is_floor)
}

// Returns none if the package gives a cave.
pub fn problem_with(seed: u64, settings: Settings) -> Problem? {
  _ = caves.generate(seed, settings) catch problem { return problem }
  none
}

// Whether the package and the plain version give the same cave, or the same refusal.
pub fn agree(seed: u64, settings: Settings) -> Bool {
  expected = plain.generate(seed, settings) catch problem {
    return problem_with(seed, settings) == problem
  }

  cave = caves.generate(seed, settings) catch _ { return false }
  are_same(cave, expected)
}
