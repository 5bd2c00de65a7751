// Finds the routes for one round of digging.
//
// Every chamber but a main one finds a route, in order, unless an earlier route ends in it. A
// route doesn't depend on the others, so threads first look ahead through a share of the chambers
// each, guessing which will need one. A last pass in order then picks the routes that count, and
// finds any that are missing. So the cave is the same with any number of threads.
import parallel
import ./boards { Layout, PackedBit }
import ./chambers { Id }
import ./finder { Finder }
import ./passages { Passages }
import ./points { Point }
import ./search { Arrival, Ground }

// A chamber that spans more blocks than this waits for the last pass, where all threads work on it.
const huge_area = 512

// Locked rock shuts off the chamber that starts at this cell from all other floor.
pub data NoRoute { from: Point }

data Route { chamber: Id, end_chamber: Id, steps: Size }

fn Route.of(ground: Ground, chamber: Id, arrival: Arrival) -> Route {
  end_chamber = ground.chambers.chamber_at(arrival.position.point())
  Route { chamber, end_chamber, steps: arrival.steps }
}

// The routes that one thread found in advance, in order, each with the end of its run of the rock.
data Guesses { routes: List<(Route, Size)> = [], rock: List<PackedBit> = [] }

// Returns a finder for each share of the work.
pub fn finders_for(layout: Layout) -> List<Finder> {
  List.filled_by(layout.share_count(), _ => Finder(layout))
}

// Adds the routes to passages, and returns the most steps that any took.
pub fn find(
  edit finders: [Finder],
  ground: Ground,
  main_cells: [Point],
  edit passages: Passages,
) -> Size fails NoRoute {
  var is_main = List.filled(ground.chambers.count(), false)
  for cell in main_cells { is_main[ground.chambers.chamber_at(cell)] = true }
  all_guesses = guess(edit finders, ground, is_main)
  var pass = LastPass { is_skipped: is_main }
  for guesses in all_guesses {
    var rock_start: Size = 0
    for (route, rock_end) in guesses.routes {
      pass.find_missing(edit finders, ground, route.chamber, edit passages)
      if not pass.is_skipped[route.chamber] {
        passages.add_route(guesses.rock[rock_start..rock_end])
        pass.note(route)
      }

      pass.next += 1
      rock_start = rock_end
    }
  }

  pass.find_missing(edit finders, ground, ground.chambers.count(), edit passages)
  pass.most_steps
}

fn is_huge(ground: Ground, chamber: Id) -> Bool {
  ground.chambers.extent_of(chamber).block_count() > huge_area
}

fn guess(edit finders: [Finder], ground: Ground, is_main: [Bool]) -> List<Guesses> {
  if finders.size == 1 { return [] }
  (all, count) = (ground.chambers.count(), finders.size)
  var guesses = List.filled(count, Guesses {})
  parallel.each_index(count, n => {
    guesses[n] =
      look_ahead(edit finders[n], ground, all * n / count, all * (n + 1) / count, is_main)
  })

  guesses
}

fn look_ahead(
  edit finder: Finder,
  ground: Ground,
  start: Size,
  end: Size,
  is_main: [Bool],
) -> Guesses {
  claim terminates

  var guesses = Guesses {}, is_skipped = copy is_main
  for number in start..end {
    chamber = Id(number)
    if is_skipped[chamber] or is_huge(ground, chamber) { continue }

    // If there's no route, the last pass will find that too, and report it.
    arrival = finder.route(ground, chamber, edit guesses.rock) else break
    route = Route.of(ground, chamber, arrival)
    is_skipped[route.end_chamber] = true
    guesses.routes.push((route, guesses.rock.size))
  }

  guesses
}

type LastPass {
  is_skipped: List<Bool>,
  // The first chamber that's still to be dealt with.
  next: Size = 0,
  most_steps: Size = 0,
  // This is scratch space.
  rock: List<PackedBit> = [],
}

fn LastPass.note(edit self, route: Route) {
  @is_skipped[route.end_chamber] = true
  @most_steps = max(@most_steps, route.steps)
}

// Deals with the chambers before end, for which nothing was found in advance.
inline fn LastPass.find_missing(
  edit self,
  edit finders: [Finder],
  ground: Ground,
  end: Size,
  edit passages: Passages,
) fails NoRoute {
  for number in replace(edit @next, end)..end {
    chamber = Id(number)
    if @is_skipped[chamber] { continue }
    @rock.clear()
    found = if is_huge(ground, chamber) {
      finder.route_together(edit finders, ground, chamber, edit @rock)
    } else {
      finders[0].route(ground, chamber, edit @rock)
    }

    arrival = found else fail NoRoute { from: ground.chambers.first_point(chamber) }
    passages.add_route(@rock)
    @note(Route.of(ground, chamber, arrival))
  }
}
