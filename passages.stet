// Digs passages until all floor is one chamber.
//
// The work goes in rounds. In each, every chamber but the main one finds the quickest route to any
// other floor, unless a route has already reached it. Then all the routes are dug. Each round joins
// every one of those chambers to another, so it at least halves their number.
//
// Half of the rock is hard, at random, and takes longer to dig. The quickest route winds around
// much of that, where the shortest would be as straight as a ruler.
import ./blocks
import ./chambers { Chambers }
import ./noise { Noise }
import ./patches { Patches }
import ./problem { Problem }
import ./settings { Point }
import ./terrain { Terrain }
import ./boards { Layout, Patch }
import ./wave { Wave }

// Hard rock takes this many more steps to dig than soft rock, which takes one.
const hard_delay = 4

// The largest chamber is the main one, since it would cost the most to search from.
pub fn connect(
  edit terrain: Terrain,
  take chambers: Chambers,
  largest: Point,
  noise: Noise,
  radius: Size,
) fails Problem {
  claim terrain.locks == old terrain.locks

  layout = terrain.locks.layout
  var search = Search {
    layout,
    hard: noise.hard_rock(layout),
    wave: Wave(layout.stride(), terrain.locks.passable),
  }

  var start = Patches(), routes = Patches(), dug = blocks.Patches()
  while chambers.in_order.size > 1 {
    var is_skipped = List.filled(chambers.id_limit(), false)
    is_skipped[chambers.chamber_at(largest)] = true
    routes.clear()
    for chamber in chambers.in_order {
      if is_skipped[chamber] { continue }
      start.clear()
      chambers.each_piece_of(chamber, (block, cells) => {
        for x in 0..16 {
          if cells[x] != 0 { start.push(Patch { word: block * 16 + x, cells: cells[x] }) }
        }
      })

      end = search.route(terrain.floor, start.items(), edit routes)
        else fail :cut_off(chambers.first_point(chamber), largest)
      is_skipped[chambers.chamber_at(layout.first_point(end))] = true
    }

    search.widen(routes.items(), radius)
    for patch in search.reached {
      var cells = blocks.no_cells
      cells[patch.word % 16] = patch.cells
      terrain.dig_block(patch.word / 16, cells)
      if patch.cells != 0 { dug.push(patch.word / 16, cells) }
    }

    chambers.add(edit dug, terrain.floor)
  }
}

// A wave through all that can be dug, which remembers its fronts so that it can be traced back.
type Search {
  layout: Layout,
  hard: List<u32>,
  wave: Wave,
  // Front n is the cells that are reached at step n, and is reached[bounds[n]..bounds[n + 1]].
  reached: List<Patch> = [],
  bounds: List<Size> = [],
  // These two are scratch space.
  dug: Patches = Patches(),
  next: Patches = Patches(),
}

// Forgets the last search, at a cost that depends only on how far that got.
fn Search.start(edit self, from: [Patch]) {
  @wave.reopen(@reached)
  @wave.close(from)
  @reached.clear()
  @reached.extend(from)
  @bounds.clear()
  @bounds.extend([0, from.size])
}

fn Search.steps(self) -> Size { @bounds.size - 2 }

fn Search.front(self, steps: Size) -> [Patch] { @reached[@bounds[steps]..@bounds[steps + 1]] }

// Takes a step from every cell of the last front.
fn Search.advance(edit self) {
  @wave.advance(@reached[@bounds[@steps()]..], edit @next)
  @add_front()
}

// Takes a step from the last front's soft rock, and from the hard rock that has waited its time.
fn Search.advance_through_rock(edit self) {
  steps = @steps()
  @dug.clear()
  pick(@reached[@bounds[steps]..], @hard, false, edit @dug)
  if steps > hard_delay {
    waited = steps - hard_delay
    pick(@reached[@bounds[waited]..@bounds[waited + 1]], @hard, true, edit @dug)
  }

  @wave.advance(@dug.items(), edit @next)
  @add_front()
}

// Adds the front's hard cells to picked, or else its soft ones.
inline fn pick(front: [Patch], hard: [u32], is_hard: Bool, edit picked: Patches) {
  picked.make_room(front.size)
  for patch in front {
    cells = patch.cells & if is_hard { hard[patch.word] } else { ~hard[patch.word] }
    picked.push_if(cells != 0, Patch { word: patch.word, cells })
  }
}

fn Search.add_front(edit self) {
  @reached.extend(@next.items())
  @bounds.push(@reached.size)
}

// Whether nothing has been reached for so long that no hard rock can still be waiting.
fn Search.is_stuck(self) -> Bool { @bounds[max(@steps() - hard_delay, 1)] == @reached.size }

// Adds the rock between a chamber and the nearest other floor to routes, and returns that floor's
// cell. Returns none if locked rock shuts the chamber off from all other floor.
fn Search.route(edit self, floor: [u32], chamber: [Patch], edit routes: Patches) -> Patch? {
  @start(chamber)
  @advance()
  while not @is_stuck() {
    if @first_floor_in_front(floor) is some(end) {
      var at = end, steps = @steps()
      while steps > 1 {
        (at, steps) = @step_back(at, steps)
        routes.push(@layout.patch_at(at))
      }

      return @layout.patch_at(end)
    }

    @advance_through_rock()
  }

  none
}

fn Search.first_floor_in_front(self, floor: [u32]) -> Point? {
  var first: Point? = none
  for patch in @front(@steps()) {
    cells = patch.cells & floor[patch.word]
    if cells == 0 { continue }
    point = @layout.first_point(Patch { word: patch.word, cells })
    if first is some(earlier) and (earlier.y, earlier.x) < (point.y, point.x) { continue }
    first = point
  }

  first
}

// Returns the first neighbor that the search could have come from, and the step that reached it.
fn Search.step_back(self, from: Point, steps: Size) -> (Point, Size) {
  for (dx, dy) in [(0, -1), (1, 0), (0, 1), (-1, 0)] {
    point = Point { x: from.x + dx, y: from.y + dy }
    cell = @layout.patch_at(point)
    earlier = steps - 1 - if @hard[cell.word] & cell.cells != 0 { hard_delay } else { 0 }
    if earlier < 1 { continue }
    if @front(earlier).any(patch => patch.word == cell.word and patch.cells & cell.cells != 0) {
      return (point, earlier)
    }
  }

  panic("each cell was reached from a neighbor")
}

// Reaches the cells within radius steps of the routes. The steps go around locked rock and not
// through it, or widening could open a pocket on the far side of a room's wall.
fn Search.widen(edit self, routes: [Patch], radius: Size) {
  @start(routes)
  while @steps() < radius and not @front(@steps()).is_empty() { @advance() }
}
