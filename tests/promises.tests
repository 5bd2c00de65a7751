// Checks the rules in NOTES.md from a player's side, with no help from the plain version.
import caves { Cave, Lock, Point, Problem, Settings }
import ./designs

// Returns the number of steps to each cell that can be reached.
fn walk(from: Point, can_enter: fn(Point) -> Bool) -> Map<Point, Int> {
  var steps = Map.of_pairs([(from, 0)]), queue = Deque<(Point, Int)>()
  queue.push_back((from, 0))
  while queue.pop_front() is some((at, count)) {
    for (dx, dy) in [(1, 0), (-1, 0), (0, 1), (0, -1)] {
      next = Point { x: at.x + dx, y: at.y + dy }
      if steps.has(next) or not can_enter(next) { continue }
      steps[next] = count + 1
      queue.push_back((next, count + 1))
    }
  }

  steps
}

fn expect_playable(cave: Cave, settings: Settings) {
  expect cave.is_floor(cave.entrance.x, cave.entrance.y) and cave.entrance != cave.exit
  steps = walk(cave.entrance, at => cave.is_floor(at.x, at.y))
  expect steps.get(cave.exit) == cave.exit_distance
  expect steps.values().max() == cave.exit_distance

  for y in 0..settings.height {
    for x in 0..settings.width {
      expect cave.is_floor(x, y) == steps.has(Point { x, y })
      is_outer_wall = x == 0 or y == 0 or x == settings.width - 1 or y == settings.height - 1
      expect not (is_outer_wall and cave.is_floor(x, y))
    }
  }

  for room in settings.rooms {
    for lock in room.locks {
      expect cave.is_floor(lock.at.x, lock.at.y) == (lock.cell is :floor)
    }
  }
}

fn expect_fair_refusal(problem: Problem, settings: Settings) {
  locks = settings.rooms.flat_map(room => copy room.locks)
  if problem is :cut_off(from, to) {
    rock = Set.of(locks.filter(lock => lock.cell is :rock).map(lock => lock.at))
    reach = walk(from, at => {
      0 < at.x < settings.width - 1 and 0 < at.y < settings.height - 1 and not rock.has(at)
    })

    expect not rock.has(from) and not rock.has(to) and not reach.has(to)
    if settings.fill_sealed { expect locks.has(Lock { at: from, cell: :floor }) }
  } else {
    expect problem is :too_little_floor and locks.count(lock => lock.cell is :floor) < 2
  }
}

// Returns whether there was a cave.
fn expect_promises_kept(seed: u64, settings: Settings) -> Bool {
  cave = caves.generate(seed, settings) catch problem {
    expect_fair_refusal(problem, settings)
    return false
  }

  expect_playable(cave, settings)
  true
}

test "any design gives a playable cave, or a true reason" (seed: u64) {
  _ = expect_promises_kept(seed, designs.from_seed(seed))
}

test "most designs give a cave, and some are refused" {
  var count = 0
  for seed in 0..200 {
    count += Int(expect_promises_kept(u64(seed), designs.from_seed(u64(seed))))
  }

  expect 120 < count < 200
}

test "with fill_sealed, a divided design gives a playable cave, or a true reason" (seed: u64) {
  _ = expect_promises_kept(seed, designs.divided(seed))
}

test "fill_sealed rescues many divided designs, and changes no cave that didn't need it" {
  var rescued = 0, unchanged = 0
  for seed in u64(0)..200 {
    settings = designs.divided(seed)
    unfilled = caves.generate(seed, Settings { ..settings, fill_sealed: false }) catch _ {
      rescued += Int(expect_promises_kept(seed, settings))
      continue
    }

    expect caves.generate(seed, settings).drawing() == unfilled.drawing()
    unchanged += 1
  }

  expect rescued == 81 and unchanged == 32
}

test "the default settings give a roomy cave with a distant exit" {
  settings = Settings { width: 80, height: 40 }
  cave = caves.generate(u64(each(0..20)), settings)
  expect_playable(cave, settings)
  expect 1000 < cave.floor_count() < 2200 and cave.exit_distance > 80
}
