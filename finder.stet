// Finds one chamber's quickest route to other floor, starting from as little of it as possible.
import parallel
import ./boards { Layout, PackedBit }
import ./chambers { Id }
import ./search { Arrival, Ground, Search, Start }
import ./window { Shortcut }

// A chamber that spans no more blocks than this is searched from all of them.
const small_area = 16

// A huge chamber is searched from this many blocks at a time, so that the work stays in the cache.
const batch_size = 64

// This is scratch space, for one thread at a time.
pub type Finder { search: Search, shortcut: Shortcut = Shortcut(), blocks: List<Size> = [] }

pub fn Finder.new(layout: Layout) -> Finder { Finder { search: Search(layout) } }

// Adds the rock on a chamber's route. Returns none if locked rock shuts off all other floor.
pub fn Finder.route(
  edit self,
  ground: Ground,
  chamber: Id,
  edit rock: List<PackedBit>,
) -> Arrival? {
  claim terminates

  extent = ground.chambers.extent_of(chamber)
  first = ground.chambers.first_point(chamber)
  if @shortcut.route(ground, first, extent, edit rock) is some(arrival) { return arrival }

  is_small = extent.block_count() <= small_area
  is_whole = ground.survey.list_blocks(ground.chambers, chamber, not is_small, edit @blocks)
  @route_from_blocks(ground, chamber, is_whole, edit rock)
}

// Does the same for a huge chamber, with all of the finders at once.
pub fn route_together(
  edit finders: [Finder],
  ground: Ground,
  chamber: Id,
  edit rock: List<PackedBit>,
) -> Arrival? {
  var exposed = List<Size>()
  _ = ground.survey.list_blocks(ground.chambers, chamber, true, edit exposed)
  count = finders.size
  var arrivals = List<Arrival?>.filled(count, none)
  parallel.each_index(count, n => {
    share = exposed[exposed.size * n / count..exposed.size * (n + 1) / count]
    arrivals[n] = finders[n].best_arrival(ground, chamber, share)
  })

  // Routes from different batches may tie, so the one to trace comes from a search of all the
  // blocks that are close enough to the end.
  edit finder = finders[0]
  finder.blocks.clear()
  if arrivals.filter_map(arrival => arrival).min() is some(best) {
    end = best.position.point()
    finder.blocks =
      exposed.filter(block => ground.layout.distance_to_block(end, block) <= best.steps)
  }

  finder.route_from_blocks(ground, chamber, false, edit rock)
}

fn Finder.best_arrival(edit self, ground: Ground, chamber: Id, exposed: [Size]) -> Arrival? {
  claim terminates

  var best: Arrival? = none
  for blocks in exposed.chunks(batch_size) {
    limit = best?.steps else ground.survey.reach
    if @search.run(ground, Start { chamber, blocks, is_whole: false }, limit) is some(arrival) {
      best = min(best else arrival, arrival)
    }
  }

  best
}

// The blocks have to include the start of any quickest route that's within the survey's reach.
// If there's no such route, this searches from the whole chamber.
fn Finder.route_from_blocks(
  edit self,
  ground: Ground,
  chamber: Id,
  is_whole: Bool,
  edit rock: List<PackedBit>,
) -> Arrival? {
  claim terminates

  var found: Arrival? = none
  if not is_whole {
    found = @search.run(ground, Start { chamber, blocks: @blocks, is_whole }, ground.survey.reach)
    if found is none {
      _ = ground.survey.list_blocks(ground.chambers, chamber, false, edit @blocks)
    }
  }

  start = Start { chamber, blocks: @blocks, is_whole: true }
  arrival = try (found else @search.run(ground, start, Size.largest()))
  @search.trace_back(ground, arrival, edit rock)
  arrival
}
