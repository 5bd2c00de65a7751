// The scripts in test/ share this.
import caves { Cave }
import ./plain

pub fn are_same(cave: Cave, expected: plain.Cave) -> Bool {
  for y in 0..cave.height() {
    for x in 0..cave.width() {
      if cave.is_floor(x, y) != expected.grid.is_floor(x, y) { return false }
    }
  }

  cave.entrance == expected.entrance
    and cave.exit == expected.exit
    and cave.exit_distance == expected.exit_distance
    and cave.floor_count() == expected.grid.floor.count(is_floor => is_floor)
}
