// Finds the routes for one round of digging.
//
// Every chamber but the main one finds a route, in order, unless an earlier route ends in it. A
// route doesn't depend on the others, so threads first look ahead through a share of the chambers
// each, guessing which will need one. A last pass in order then picks the routes that count, and
// finds any that are missing. So the cave is the same with any number of threads.
import parallel
import ./boards { Layout }
import ./chambers { Id }
import ./finder { Finder }
import ./problem { Problem }
import ./search { Arrival, Ground }
import ./settings { Point }
import ./widening { Passages }

// A chamber that spans more blocks than this waits for the last pass, where all threads work on it.
const huge_area = 512

// The routes that one thread found in advance.
data Guesses { routes: List<Guess> = [], rock: List<Size> = [] }
data Guess { chamber: Id, end_chamber: Id, steps: Size, rock_start: Size, rock_end: Size }

// Returns a finder for each share of the work.
pub fn finders_for(layout: Layout) -> List<Finder> {
  List.filled_by(layout.share_count(), _ => Finder(layout))
}

// Adds the routes to passages, and returns the most steps that any took.
pub fn find(
  edit finders: [Finder],
  ground: Ground,
  main_cell: Point,
  edit passages: Passages,
) -> Size fails Problem {
  chambers = ground.chambers
  main = chambers.chamber_at(main_cell)
  guesses = guess(edit finders, ground, main)
  var most_steps: Size = 0
  var rock = List<Size>()
  var is_skipped = List.filled(chambers.count(), false)
  is_skipped[main] = true
  var share: Size = 0, next: Size = 0
  for number in 0..chambers.count() {
    chamber = Id(number)
    while share < guesses.size and next == guesses[share].routes.size {
      (share, next) = (share + 1, 0)
    }

    if share < guesses.size and guesses[share].routes[next].chamber == chamber {
      route = guesses[share].routes[next]
      next += 1
      if is_skipped[chamber] { continue }
      passages.add_route(guesses[share].rock[route.rock_start..route.rock_end])
      most_steps = max(most_steps, route.steps)
      is_skipped[route.end_chamber] = true
    } else if not is_skipped[chamber] {
      found = if is_huge(ground, chamber) {
        finder.route_together(edit finders, ground, chamber, edit rock)
      } else {
        finders[0].route(ground, chamber, edit rock)
      }

      arrival = found else fail :cut_off(chambers.first_point(chamber), main_cell)
      passages.add_route(rock)
      rock.clear()
      most_steps = max(most_steps, arrival.steps)
      is_skipped[end_chamber_of(ground, arrival)] = true
    }
  }

  most_steps
}

// Returns each share's routes, in the chambers' order.
fn guess(edit finders: [Finder], ground: Ground, main: Id) -> List<Guesses> {
  if finders.size == 1 { return [] }
  (all, count) = (ground.chambers.count(), finders.size)
  var guesses = List.filled(count, Guesses {})
  parallel.each_index(count, n => {
    guesses[n] = look_ahead(edit finders[n], ground, all * n / count, all * (n + 1) / count, main)
  })

  guesses
}

fn is_huge(ground: Ground, chamber: Id) -> Bool {
  ground.chambers.extent_of(chamber).block_count() > huge_area
}

fn end_chamber_of(ground: Ground, arrival: Arrival) -> Id {
  ground.chambers.chamber_at(boards.point_at(arrival.position))
}

fn look_ahead(edit finder: Finder, ground: Ground, start: Size, end: Size, main: Id) -> Guesses {
  var guesses = Guesses {}, is_skipped = List.filled(ground.chambers.count(), false)
  is_skipped[main] = true
  for number in start..end {
    chamber = Id(number)
    if is_skipped[chamber] or is_huge(ground, chamber) { continue }
    rock_start = guesses.rock.size

    // The last pass will come to this chamber too, and fail there.
    arrival = finder.route(ground, chamber, edit guesses.rock) else break
    end_chamber = end_chamber_of(ground, arrival)
    is_skipped[end_chamber] = true
    guesses.routes.push(Guess {
      chamber,
      end_chamber,
      steps: arrival.steps,
      rock_start,
      rock_end: guesses.rock.size,
    })
  }

  guesses
}
