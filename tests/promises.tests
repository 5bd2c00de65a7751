// Checks the rules in NOTES.md from a player's side, with no help from the plain version.
import caves { Cave, Cell, Point, Problem, Settings }
import ./comparison { problem_with }
import ./designs

fn neighbors(at: Point) -> List<Point> {
  [(1, 0), (-1, 0), (0, 1), (0, -1)].map(((dx, dy)) => Point { x: at.x + dx, y: at.y + dy })
}

fn drawn(settings: Settings, cell: Cell) -> Set<Point> {
  locks = settings.rooms.flat_map(room => room.locks.filter(lock => lock.cell == cell))
  Set.of(locks.map(lock => lock.at))
}

// The cells that aren't in any area, apart from the outer wall.
fn dividers(settings: Settings) -> Set<Point> {
  drawn(settings, :rock).union(drawn(settings, :door))
}

fn is_inside_wall(at: Point, settings: Settings) -> Bool {
  0 < at.x < settings.width - 1 and 0 < at.y < settings.height - 1
}

fn doorsteps(settings: Settings) -> List<Point> {
  closed = dividers(settings)
  beside_doors = drawn(settings, :door).keys().flat_map(neighbors)
  beside_doors.filter(at => is_inside_wall(at, settings) and not closed.has(at))
}

// Returns the number of steps to each cell that can be reached.
fn walk(from: Point, can_enter: fn(Point) -> Bool) -> Map<Point, Int> {
  var steps = Map.of_pairs([(from, 0)]), queue = Deque<(Point, Int)>()
  queue.push_back((from, 0))
  while queue.pop_front() is some((at, count)) {
    for next in neighbors(at) {
      if steps.has(next) or not can_enter(next) { continue }
      steps[next] = count + 1
      queue.push_back((next, count + 1))
    }
  }

  steps
}

fn expect_playable(cave: Cave, settings: Settings) {
  expect cave.is_floor(cave.entrance.x, cave.entrance.y) and cave.entrance != cave.exit
  if settings.entrance is some(given) { expect cave.entrance == given }
  steps = walk(cave.entrance, at => cave.is_floor(at.x, at.y))
  expect steps.get(cave.exit) == cave.exit_distance
  expect steps.values().max() == cave.exit_distance

  for y in 0..settings.height {
    for x in 0..settings.width {
      expect cave.is_floor(x, y) == steps.has(Point { x, y })
      is_outer_wall = x == 0 or y == 0 or x == settings.width - 1 or y == settings.height - 1
      expect not (is_outer_wall and cave.is_floor(x, y))
    }
  }

  for room in settings.rooms {
    for lock in room.locks {
      expect cave.is_floor(lock.at.x, lock.at.y) == (lock.cell is not :rock)
    }
  }
}

fn expect_doors_to_work(cave: Cave, settings: Settings) {
  (doors, closed) = (drawn(settings, :door), dividers(settings))
  expect Set.of(cave.doors) == doors and cave.area_at(cave.entrance.x, cave.entrance.y) == 0
  expect doorsteps(settings).all(at => cave.is_floor(at.x, at.y))

  var floor_by_number = List.filled(cave.area_count(), List<Point>())
  for y in 0..settings.height {
    for x in 0..settings.width {
      at = Point { x, y }
      expect (cave.area_at(x, y) is not none) == (cave.is_floor(x, y) and not doors.has(at))
      if cave.area_at(x, y) is some(number) { floor_by_number[number].push(at) }
    }
  }

  // With the doors shut, a walk gets to the cells with the same number, and digging gets to no
  // more.
  for floor in floor_by_number {
    walked = walk(floor[0], at => cave.is_floor(at.x, at.y) and not doors.has(at))
    expect Set.of(walked.keys()) == Set.of(floor)
    area = walk(floor[0], at => is_inside_wall(at, settings) and not closed.has(at))
    expect area.count((at, _) => cave.is_floor(at.x, at.y)) == floor.size
  }
}

fn expect_fair_refusal(problem: Problem, settings: Settings) {
  (rock, dots, doors) = (drawn(settings, :rock), drawn(settings, :floor), drawn(settings, :door))
  if problem is :cut_off(from, to) {
    reach = walk(from, at => is_inside_wall(at, settings) and not rock.has(at))
    expect not rock.has(from) and not rock.has(to) and not reach.has(to)
    if settings.fill_sealed {
      expect dots.has(from) or doorsteps(settings).has(from) or settings.entrance == from
    }
  } else if problem is :door_blocked(door) {
    steps = doorsteps(settings)
    sides = neighbors(door).map(at => steps.has(at))
    expect doors.has(door) and not (sides[0] and sides[1]) and not (sides[2] and sides[3])
  } else if problem is :bad_entrance(at) {
    expect settings.entrance == at
    expect not is_inside_wall(at, settings) or rock.has(at) or doors.has(at)
  } else {
    expect problem is :too_little_floor and dots.size < 2 and doors.is_empty()
    if settings.entrance is some(given) { expect dots.all(dot => dot == given) }
  }
}

// Returns whether there was a cave.
fn expect_promises_kept(seed: u64, settings: Settings) -> Bool {
  cave = caves.generate(seed, settings) catch problem {
    expect_fair_refusal(problem, settings)
    return false
  }

  expect_playable(cave, settings)
  if not drawn(settings, :door).is_empty() { expect_doors_to_work(cave, settings) }
  true
}

// If a design gives a cave with fill_sealed off, this expects the same one with it on, and returns
// that.
fn expect_fill_changes_no_cave(seed: u64, design: Settings) -> Cave? {
  unfilled = caves.generate(seed, Settings { ..design, fill_sealed: false }) catch _ { return none }
  filled = caves.generate(seed, Settings { ..design, fill_sealed: true })
  expect filled.drawing() == unfilled.drawing()
  filled
}

test "any design gives a playable cave, or a true reason" (seed: u64) {
  _ = expect_promises_kept(seed, designs.from_seed(seed))
}

test "most designs give a cave, and some are refused" {
  var count = 0
  for seed in 0..200 {
    count += Int(expect_promises_kept(u64(seed), designs.from_seed(u64(seed))))
  }

  expect 120 < count < 200
}

test "with fill_sealed, a divided design gives a playable cave, or a true reason" (seed: u64) {
  _ = expect_promises_kept(seed, designs.divided(seed))
}

test "fill_sealed rescues many divided designs, and changes no cave that didn't need it" {
  var rescued = 0, unchanged = 0
  for seed in u64(0)..200 {
    settings = designs.divided(seed)
    if expect_fill_changes_no_cave(seed, settings) is none {
      rescued += Int(expect_promises_kept(seed, settings))
    } else {
      unchanged += 1
    }
  }

  expect rescued == 81 and unchanged == 32
}

test "a design with doors gives a cave where they work, or a true reason" (seed: u64) {
  _ = expect_promises_kept(seed, designs.with_doors(seed))
}

test "many designs with doors have several areas, and fill_sealed changes none of their caves" {
  var divided_count = 0
  for seed in u64(0)..200 {
    settings = designs.with_doors(seed)
    cave = expect_fill_changes_no_cave(seed, settings) else continue
    expect_doors_to_work(cave, settings)
    divided_count += Int(cave.area_count() > 1)
  }

  expect divided_count == 70
}

test "a design with an entrance gives a cave that starts there, or a true reason" (seed: u64) {
  _ = expect_promises_kept(seed, designs.with_entrance(seed))
}

test "an entrance may be in any area, and fill_sealed changes none of those caves" {
  var count = 0
  for seed in u64(0)..100 {
    design = Settings { ..designs.with_doors(seed), fill_sealed: false }
    usual = caves.generate(seed, design) catch _ { continue }
    entrance = doorsteps(design).first_where(at => usual.area_at(at.x, at.y) != 0) else continue
    settings = Settings { ..design, entrance }
    expect expect_promises_kept(seed, settings)
    expect expect_fill_changes_no_cave(seed, settings) is not none
    count += 1
  }

  expect count == 37
}

test "if no room locks floor, a cave has at least min_chamber_size cells" (seed: u64) {
  design = designs.with_no_locked_floor(seed)
  settings = Settings {
    ..design,
    fill_sealed: each(false, true),
    entrance: each(design.entrance, none),
  }

  cave = caves.generate(seed, settings) catch _ { return }
  expect cave.floor_count() >= settings.min_chamber_size
}

fn has_too_little_floor(seed: u64, settings: Settings) -> Bool {
  problem_with(seed, settings) is some(:too_little_floor)
}

test "if no room locks floor, fill_sealed never fills so much that there's too little" (seed: u64) {
  design = designs.with_no_locked_floor(seed)
  expect has_too_little_floor(seed, Settings { ..design, fill_sealed: true })
    == has_too_little_floor(seed, Settings { ..design, fill_sealed: false })
}

test "where the entrance is often lone, fill_sealed changes no cave" (seed: u64) {
  design = each(designs.with_large_pockets(seed), designs.with_no_locked_floor(seed))
  _ = expect_fill_changes_no_cave(seed, design)
}

test "the default settings give a roomy cave with a distant exit" {
  settings = Settings { width: 80, height: 40 }
  cave = caves.generate(u64(each(0..20)), settings)
  expect_playable(cave, settings)
  expect 1000 < cave.floor_count() < 2200 and cave.exit_distance > 80
}
