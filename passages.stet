// Digs passages until all floor is one chamber.
//
// The work goes in rounds. In each, every chamber but the main one finds the shortest route to any
// other floor, unless a route has already reached it. Then all the routes are dug. Each round joins
// every one of those chambers to another, so it at least halves their number.
import ./chambers { Chambers }
import ./noise { Noise }
import ./patches { Patches }
import ./problem { Problem }
import ./settings { Point }
import ./terrain { Terrain }
import ./tiles { Layout, Patch }
import ./wave { Wave }

// The largest chamber is the main one, since it would cost the most to search from.
pub fn connect(edit terrain: Terrain, largest: [Patch], noise: Noise, radius: Size) fails Problem {
  require not largest.is_empty()

  layout = terrain.layout
  var main = layout.empty_board()
  for patch in largest { main[patch.tile] |= patch.cells }

  var search = Search { layout, noise, wave: Wave(layout.stride(), terrain.passable) }
  var chamber = Patches(), routes = Patches()
  loop {
    var others = Chambers.apart_from(layout, terrain.floor, edit main)
    routes.clear()
    while others.next(edit chamber) is some(first) {
      end = search.route(terrain.floor, chamber.items(), edit routes)
        else fail :cut_off(layout.first_point(first), layout.first_point(largest[0]))
      others.skip(end, edit chamber)
    }

    if routes.size == 0 { return }
    search.widen(routes.items(), radius)
    for patch in search.reached { terrain.dig_patch(patch) }
  }
}

// A wave through all that can be dug, which remembers its fronts so that it can be traced back.
type Search {
  layout: Layout,
  noise: Noise,
  wave: Wave,
  // Front n is the cells that are n steps from the start, and is reached[bounds[n]..bounds[n + 1]].
  reached: List<Patch> = [],
  bounds: List<Size> = [],
  next: Patches = Patches(),
}

// Forgets the last search, at a cost that depends only on how far that got.
fn Search.start(edit self, from: [Patch]) {
  @wave.reopen(@reached)
  @wave.close(from)
  @reached.clear()
  @reached.extend(from)
  @bounds.clear()
  @bounds.extend([0, from.size])
}

fn Search.steps(self) -> Size { @bounds.size - 2 }

fn Search.front(self, steps: Size) -> [Patch] { @reached[@bounds[steps]..@bounds[steps + 1]] }

// Returns false if there was nowhere left to go.
fn Search.advance(edit self) -> Bool {
  @wave.advance(@reached[@bounds[@steps()]..], edit @next)
  @reached.extend(@next.items())
  @bounds.push(@reached.size)
  @next.size > 0
}

// Adds the rock between a chamber and the nearest other floor to routes, and returns that floor's
// cell. Returns none if locked rock shuts the chamber off from all other floor.
fn Search.route(edit self, floor: [u64], chamber: [Patch], edit routes: Patches) -> Patch? {
  @start(chamber)
  while @advance() {
    end = @first_floor_in_front(floor) else continue
    var at = end
    for steps in reverse 1..@steps() {
      at = @step_back(at, steps)
      routes.push(@layout.patch_at(at))
    }

    return @layout.patch_at(end)
  }

  none
}

fn Search.first_floor_in_front(self, floor: [u64]) -> Point? {
  var first: Point? = none
  for patch in @front(@steps()) {
    cells = patch.cells & floor[patch.tile]
    if cells == 0 { continue }
    point = @layout.first_point(Patch { tile: patch.tile, cells })
    if first is some(earlier) and (earlier.y, earlier.x) < (point.y, point.x) { continue }
    first = point
  }

  first
}

// Returns a neighbor that's in the given front. Choosing it at random makes a passage crooked.
fn Search.step_back(self, from: Point, steps: Size) -> Point {
  var choices = [from; 4], count: Size = 0
  for (dx, dy) in [(0, -1), (1, 0), (0, 1), (-1, 0)] {
    point = Point { x: from.x + dx, y: from.y + dy }
    cell = @layout.patch_at(point)
    if @front(steps).any(patch => patch.tile == cell.tile and patch.cells & cell.cells != 0) {
      choices[count] = point
      count += 1
    }
  }

  choices[@noise.choice(from, count)]
}

// Reaches the cells within radius steps of the routes. The steps go around locked rock and not
// through it, or widening could open a pocket on the far side of a room's wall.
fn Search.widen(edit self, routes: [Patch], radius: Size) {
  @start(routes)
  while @steps() < radius and @advance() {}
}
