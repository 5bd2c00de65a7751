// Digs passages until all floor is one chamber.
//
// The work goes in rounds. In each, every chamber but the main one finds the quickest route to any
// other floor, unless a route has already reached it. Then all the routes are dug. Each round joins
// every one of those chambers to another, so it at least halves their number.
import ./blocks { Patches }
import ./boards { Patch }
import ./chambers { Chambers }
import ./noise { Noise }
import ./problem { Problem }
import ./search { Ground, Search }
import ./settings { Point }
import ./terrain { Terrain }
import ./widening { Widener }

// The main chamber is the one that has main_cell.
pub fn connect(
  edit terrain: Terrain,
  take chambers: Chambers,
  main_cell: Point,
  noise: Noise,
  radius: Size,
) fails Problem {
  claim terrain.locks == old terrain.locks

  if chambers.in_order.size == 1 { return }
  layout = terrain.locks.layout
  hard = noise.hard_rock(layout)
  var search = Search(layout), widener = Widener(layout), passages = Patches()
  while chambers.in_order.size > 1 {
    ground = Ground { layout, floor: terrain.floor, passable: terrain.locks.passable, hard }
    routes = find_routes(edit search, ground, chambers, main_cell)
    widener.widen(routes, radius, terrain.locks.passable, edit passages)
    terrain.dig_patches(passages)
    chambers.add(edit passages, terrain.floor)
  }
}

// Returns the rock on all of a round's routes.
simd fn find_routes(
  edit search: Search,
  ground: Ground,
  chambers: Chambers,
  main_cell: Point,
) -> List<Patch> fails Problem {
  var routes = List<Patch>(), is_skipped = List.filled(chambers.id_limit(), false)
  is_skipped[chambers.chamber_at(main_cell)] = true
  for chamber in chambers.in_order {
    if is_skipped[chamber] { continue }
    search.clear()
    chambers.each_piece_of(chamber, (block, cells) => search.start_from(ground, block, cells))
    arrival = search.run(ground) else fail :cut_off(chambers.first_point(chamber), main_cell)
    search.trace_back(ground, arrival, edit routes)
    is_skipped[chambers.chamber_at(ground.layout.point_at(arrival.position))] = true
  }

  routes
}
