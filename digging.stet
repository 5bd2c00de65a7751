// Digs passages until all floor is joined to a main chamber.
//
// The work goes in rounds. In each, every chamber but a main one finds the quickest route to any
// other floor, unless a route has already reached it. Then all the routes are dug. Each round joins
// every one of those chambers to another, so it at least halves their number.
import ./chambers { Chambers }
import ./noise { Noise }
import ./passages { Passages }
import ./points { Point }
import ./routes { NoRoute }
import ./search { Ground }
import ./survey { Survey }
import ./terrain { Terrain }

// A round's routes are seldom longer than the last round's longest, so its survey looks that far.
// A longer route is still found, by a slower search.
const first_reach: Size = 32
const greatest_reach = 128

// The main chambers are those that have main_cells. Locked rock or doors have to separate each from
// the others, and they're the only chambers left at the end. Nothing is dug through a door.
pub fn connect(
  edit terrain: Terrain,
  edit chambers: Chambers,
  main_cells: [Point],
  noise: Noise,
  radius: Size,
) fails NoRoute {
  claim terrain.locks == old terrain.locks

  if chambers.count() == main_cells.size { return }
  terrain.dig_with_doors_shut(
    (edit shut) => dig_in_rounds(edit shut, edit chambers, main_cells, noise, radius)
  )
}

fn dig_in_rounds(
  edit terrain: Terrain,
  edit chambers: Chambers,
  main_cells: [Point],
  noise: Noise,
  radius: Size,
) fails NoRoute {
  claim terrain.locks == old terrain.locks

  layout = terrain.locks.layout
  hard = noise.hard_rock(layout)
  var finders = routes.finders_for(layout), passages = Passages(layout), reach = first_reach
  while chambers.count() > main_cells.size {
    count = chambers.count()
    survey = Survey.of(layout, chambers, reach)
    passable = terrain.locks.passable
    ground = Ground { layout, floor: terrain.floor, passable, hard, chambers, survey }
    most_steps = routes.find(edit finders, ground, main_cells, edit passages)
    passages.widen(radius, passable)
    terrain.dig_blocks(passages.blocks(), passages.cells)
    chambers.add(passages.blocks(), passages.cells, terrain.floor)

    // Without this, a bug in a search could leave the game waiting forever.
    if chambers.count() >= count { panic("a round of digging joined no chambers") }
    passages.clear()
    reach = min(most_steps, greatest_reach)
  }
}
