// Finds the routes for one round of digging.
import ./boards { Patch }
import ./chambers { Id }
import ./problem { Problem }
import ./search { Arrival, Ground, Search, Start }
import ./settings { Point }

// A chamber that spans no more blocks than this is searched from all of them.
const small_area = 16

// A search from more blocks than this is done a batch at a time, so that it stays in the cache.
const large_start = 192
const batch_size = 64

pub data Routes { rock: List<Patch> = [], most_steps: Size = 0 }

// Every chamber but the main one finds a route, in order, unless an earlier route ends in it.
pub fn find(edit finder: Finder, ground: Ground, main_cell: Point) -> Routes fails Problem {
  chambers = ground.chambers
  var routes = Routes {}, is_skipped = List.filled(chambers.id_limit(), false)
  is_skipped[chambers.chamber_at(main_cell)] = true
  for chamber in chambers.in_order {
    if is_skipped[chamber] { continue }
    arrival = finder.route(ground, chamber, edit routes.rock)
      else fail :cut_off(chambers.first_point(chamber), main_cell)
    is_skipped[chambers.chamber_at(boards.point_at(arrival.position))] = true
    routes.most_steps = max(routes.most_steps, arrival.steps)
  }

  routes
}

// This is scratch space.
pub data Finder { search: Search, blocks: List<Size> = [] }

// Adds the rock on a chamber's quickest route to other floor. Returns none if it has no route.
fn Finder.route(edit self, ground: Ground, chamber: Id, edit rock: List<Patch>) -> Arrival? {
  is_small = ground.chambers.extent_of(chamber).area() <= small_area
  shortcut = if is_small { none } else { @search_from_exposed(ground, chamber) }
  arrival = try (shortcut else @search_from_all(ground, chamber))
  @search.trace_back(ground, arrival, edit rock)
  arrival
}

fn Finder.search_from_all(edit self, ground: Ground, chamber: Id) -> Arrival? {
  _ = ground.survey.list_blocks(ground.chambers, chamber, false, edit @blocks)
  @search.run(ground, Start { chamber, blocks: @blocks, is_whole: true }, Size.largest())
}

// Returns none if the route is beyond the survey's reach.
fn Finder.search_from_exposed(edit self, ground: Ground, chamber: Id) -> Arrival? {
  is_whole = ground.survey.list_blocks(ground.chambers, chamber, true, edit @blocks)
  if @blocks.size <= large_start {
    limit = if is_whole { Size.largest() } else { ground.survey.reach }
    return @search.run(ground, Start { chamber, blocks: @blocks, is_whole }, limit)
  }

  var best: Arrival? = none
  for blocks in @blocks.chunks(batch_size) {
    limit = best?.steps else ground.survey.reach
    if @search.run(ground, Start { chamber, blocks, is_whole: false }, limit) is some(arrival) {
      best = min(best else arrival, arrival)
    }
  }

  // Routes from different batches may tie, so the one to trace comes from a search of all the
  // blocks that are close enough to the end.
  Arrival { steps, position } = try best
  end = boards.point_at(position)
  @blocks.retain(block => ground.layout.distance_to_block(end, block) <= steps)
  @search.run(ground, Start { chamber, blocks: @blocks, is_whole: false }, steps)
}
