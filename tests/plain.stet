// The plain version, which says what cave a seed and settings give. It works a cell at a time, and
// shares only the types of the settings and the problems with the package. Keep it that way, so
// that one slip can't change both.
import ../points { Point }
import ../problem { Problem }
import ../rooms { Cell, Lock }
import ../rules { Rule }
import ../settings { Settings }

pub data Cave {
  grid: Grid,
  entrance: Point,
  exit: Point,
  exit_distance: Int,
  area_numbers: List<Int?>,
  area_count: Int,
}

pub fn Cave.area_at(self, x: Int, y: Int) -> Int? { @area_numbers[@grid.index(Point { x, y })] }

pub data Grid { width: Int, height: Int, floor: List<Bool>, locks: List<Cell?> }

fn Grid.index(self, point: Point) -> Int { point.y * @width + point.x }

fn Grid.point(self, index: Int) -> Point { Point { x: index % @width, y: index / @width } }

fn Grid.is_wall(self, point: Point) -> Bool {
  point.x == 0 or point.y == 0 or point.x == @width - 1 or point.y == @height - 1
}

pub fn Grid.is_floor(self, x: Int, y: Int) -> Bool { @floor[@index(Point { x, y })] }

// Changes a cell, unless it's locked or in the outer wall.
fn Grid.set(edit self, cell: Int, is_floor: Bool) {
  if @locks[cell] is none and not @is_wall(@point(cell)) { @floor[cell] = is_floor }
}

pub fn generate(seed: u64, settings: Settings) -> Cave fails Problem {
  area = settings.width * settings.height
  var grid = Grid {
    width: settings.width,
    height: settings.height,
    floor: List.filled(area, false),
    locks: List<Cell?>.filled(area, none),
  }

  for room in settings.rooms {
    for lock in room.locks { grid.lock(lock) }
  }

  grid.lock_doorsteps()
  room_locks = copy grid.locks
  if settings.entrance is some(at) { grid.lock_entrance(at) }
  for cell in 0..area {
    grid.set(cell, starts_as_floor(seed, grid.point(cell), settings.rock_percent))
  }

  for stage in settings.schedule {
    for _ in 0..stage.steps { grid.apply(stage.rule) }
  }

  grid.fill_pockets(settings.min_chamber_size)
  entrance = settings.entrance.map(at => grid.index(at))
  lone = grid.lone_chamber(entrance, room_locks, settings.min_chamber_size)
  if grid.floor.count(is_floor => is_floor) == lone.size { fail :too_little_floor }
  if settings.fill_sealed { grid.fill_sealed(lone) }
  grid.connect(seed, settings.passage_radius)
  place_ends(grid, seed, entrance)
}

fn Grid.lock(edit self, lock: Lock) fails Problem {
  at = lock.at
  if at.x < 0 or at.y < 0 or at.x >= @width or at.y >= @height { fail :lock_outside_map(at) }
  (cell, is_floor) = (@index(at), lock.cell is not :rock)
  if is_floor and @is_wall(at) { fail :floor_on_outer_wall(at) }
  if @locks[cell] is not none and @floor[cell] != is_floor { fail :locks_disagree(at) }
  if not @is_door(cell) { @locks[cell] = lock.cell }
  @floor[cell] = is_floor
}

fn Grid.is_door(self, cell: Int) -> Bool { @locks[cell] is some(:door) }

pub fn Grid.doors(self) -> List<Point> {
  var doors = List<Point>()
  for cell in 0..@locks.size {
    if @is_door(cell) { doors.push(@point(cell)) }
  }

  doors
}

fn Grid.lock_doorsteps(edit self) fails Problem {
  for door in @doors() {
    [up, right, down, left] = @neighbors(@index(door))
    doorsteps = [up, right, down, left].filter(cell => @is_in_an_area(cell))
    has_pair = [(up, down), (left, right)].any(((a, b)) => doorsteps.has(a) and doorsteps.has(b))
    if not has_pair { fail :door_blocked(door) }
    for cell in doorsteps { @lock(Lock { at: @point(cell), cell: :floor }) }
  }
}

// The entrance is a dot, but with a refusal of its own, and it can't be on a door.
fn Grid.lock_entrance(edit self, at: Point) fails Problem {
  @lock(Lock { at, cell: :floor }) catch _ { fail :bad_entrance(at) }
  if @is_door(@index(at)) { fail :bad_entrance(at) }
}

fn split_mix(start: u64) -> u64 {
  var n = start
  n = (n ^ (n >> 30)) *% 0xbf58_476d_1ce4_e5b9
  n = (n ^ (n >> 27)) *% 0x94d0_49bb_1331_11eb
  n ^ (n >> 31)
}

fn random_at(seed: u64, x: Int, y: Int) -> u64 {
  split_mix(split_mix(seed) +% (u64(y) * 0x1_0000_0000 + u64(x)) *% 0x9e37_79b9_7f4a_7c15)
}

fn starts_as_floor(seed: u64, point: Point, rock_percent: Int) -> Bool {
  roll = random_at(seed, point.x, point.y / 8).le_bytes()[point.y % 8] % 128
  roll >= (rock_percent * 128 + 50) / 100
}

fn Grid.apply(edit self, rule: Rule) {
  var next = copy @floor
  for y in 1..@height - 1 {
    for x in 1..@width - 1 {
      var rocks = 0
      for dy in -1..=1 {
        for dx in -1..=1 {
          if (dx != 0 or dy != 0) and not @is_floor(x + dx, y + dy) { rocks += 1 }
        }
      }

      counts = if @is_floor(x, y) { rule.birth } else { rule.survival }
      cell = @index(Point { x, y })
      if @locks[cell] is none { next[cell] = (counts >> rocks) & 1 == 0 }
    }
  }

  @floor = next
}

// Up, right, down and left. The cell can't be in the outer wall.
fn Grid.neighbors(self, cell: Int) -> [Int; 4] {
  [cell - @width, cell + 1, cell + @width, cell - 1]
}

fn Grid.all_cells(self) -> List<Int> { List.filled_by(@floor.size, cell => cell) }

fn Grid.chambers(self) -> List<List<Int>> { @chambers_among(@all_cells()) }

fn Grid.chambers_among(self, cells: [Int]) -> List<List<Int>> {
  @groups(cells, cell => @floor[cell] and not @is_door(cell))
}

fn Grid.areas(self) -> List<List<Int>> { @groups(@all_cells(), cell => @is_in_an_area(cell)) }

fn Grid.parts(self) -> List<List<Int>> { @groups(@all_cells(), cell => @is_passable(cell)) }

// Lists each group of open cells that connect, among some cells that are in reading order. A
// group's first cell comes first in its list, and the groups are in the order of those cells.
fn Grid.groups(self, cells: [Int], is_open: fn(Int) -> Bool) -> List<List<Int>> {
  var groups = List<List<Int>>(), is_seen = List.filled(@floor.size, false)
  for first in cells {
    if not is_open(first) or is_seen[first] { continue }
    var group: List<Int> = [first], done = 0
    is_seen[first] = true
    while done < group.size {
      for neighbor in @neighbors(group[done]) {
        if is_open(neighbor) and not is_seen[neighbor] {
          is_seen[neighbor] = true
          group.push(neighbor)
        }
      }

      done += 1
    }

    groups.push(group)
  }

  groups
}

fn Grid.fill_pockets(edit self, min_size: Int) {
  for chamber in @chambers() {
    if chamber.size < min_size and chamber.all(cell => @locks[cell] is none) {
      for cell in chamber { @set(cell, false) }
    }
  }
}

// Returns the cells of the entrance's chamber if it's lone, and otherwise no cells.
fn Grid.lone_chamber(self, entrance: Int?, room_locks: [Cell?], min_size: Int) -> Set<Int> {
  start = entrance else return Set()
  chamber = @groups([start], cell => @floor[cell])[0]
  is_lone = chamber.size < min_size and chamber.all(cell => room_locks[cell] is none)
  if is_lone { Set.of(chamber) } else { Set() }
}

fn Grid.fill_sealed(edit self, lone: Set<Int>) fails Problem {
  with_floor = @parts().filter(part => part.any(cell => @floor[cell]))
  choices = with_floor.filter(part => part.any(cell => @floor[cell] and not lone.has(cell)))
  kept = choices.min_by(part => (-part.size, part[0])) else fail :too_little_floor
  others = with_floor.filter(part => part[0] != kept[0]).flat_map(part => copy part)
  if others.filter(cell => @locks[cell] is some(:floor | :door)).min() is some(locked) {
    first_floor = kept.filter(cell => @floor[cell]).min() else panic("the kept part has floor")
    fail :cut_off(@point(locked), @point(first_floor))
  }

  for cell in others { @set(cell, false) }
}

fn first_cell_of_largest(groups: [List<Int>]) -> Int fails Problem {
  largest = groups.min_by(group => (-group.size, group[0])) else fail :too_little_floor
  largest[0]
}

fn Grid.refuse_several_parts(self) fails Problem {
  main_cell = first_cell_of_largest(@chambers())
  outside = @parts().filter(part => not part.has(main_cell)).flat_map(part => copy part)
  if outside.filter(cell => @floor[cell]).min() is some(first) {
    fail :cut_off(@point(first), @point(main_cell))
  }
}

fn Grid.connect(edit self, seed: u64, radius: Int) fails Problem {
  if @doors().is_empty() { return @connect_among(@all_cells(), seed, radius) }

  // Each area is finished before the next is begun.
  @refuse_several_parts()
  for area in @areas() {
    if area.any(cell => @floor[cell]) { @connect_among(area.sorted(), seed, radius) }
  }
}

fn Grid.connect_among(edit self, cells: [Int], seed: u64, radius: Int) fails Problem {
  main_cell = first_cell_of_largest(@chambers_among(cells))
  loop {
    chambers = @chambers_among(cells)
    if chambers.size == 1 { return }

    var routes = List<Int>(), ends = Set<Int>()
    for chamber in chambers {
      if chamber.any(cell => cell == main_cell or ends.has(cell)) { continue }
      route = @route(seed, chamber) else fail :cut_off(@point(chamber[0]), @point(main_cell))
      ends.add(route[0])
      routes.extend(route[1..])
    }

    @dig(routes, radius)
  }
}

fn Grid.is_passable(self, cell: Int) -> Bool {
  @locks[cell] is not some(:rock) and not @is_wall(@point(cell))
}

fn Grid.is_in_an_area(self, cell: Int) -> Bool { @is_passable(cell) and not @is_door(cell) }

// How long it takes to get through a cell of rock.
fn Grid.digging_time(self, seed: u64, cell: Int) -> Int {
  Point { x, y } = @point(cell)
  is_hard = (random_at(seed, x / 8, 0x4000_0000 + y / 8) >> (y % 8 * 8 + x % 8)) & 1 == 1
  if is_hard { 5 } else { 1 }
}

// Returns the other floor that's quickest to dig to, followed by the rock on the way back. This is
// Dijkstra's algorithm, with ties going to the first cell in reading order.
fn Grid.route(self, seed: u64, chamber: [Int]) -> List<Int>? {
  // The time at which the digging starts on each cell.
  var times = Map.of(chamber, cell => (cell, 0)), queue = Heap<(Int, Int)>()
  for cell in chamber {
    for neighbor in @neighbors(cell) {
      if not times.has(neighbor) { queue.push((1, neighbor), is_sooner) }
    }
  }

  while queue.pop(is_sooner) is some((time, cell)) {
    if times.has(cell) or not @is_in_an_area(cell) { continue }
    times[cell] = time
    if @floor[cell] { return @trace_back(seed, times, cell) }
    for neighbor in @neighbors(cell) {
      if not times.has(neighbor) {
        queue.push((time + @digging_time(seed, cell), neighbor), is_sooner)
      }
    }
  }

  none
}

fn is_sooner(a: (Int, Int), b: (Int, Int)) -> Bool { a < b }

fn Grid.trace_back(self, seed: u64, times: Map<Int, Int>, end: Int) -> List<Int> {
  var route: List<Int> = [end], at = end
  while times.get(at) is some(time) and time > 1 {
    at = @neighbors(at).first_where(cell => {
      not @floor[cell] and times.get(cell) == time - @digging_time(seed, cell)
    }) else panic("each cell was reached from a neighbor")

    route.push(at)
  }

  route
}

fn Grid.dig(edit self, routes: [Int], radius: Int) {
  var cells = Set.of(routes), front = copy routes
  for _ in 0..radius {
    if front.is_empty() { break }
    for cell in replace(edit front, []) {
      for neighbor in @neighbors(cell) {
        if cells.has(neighbor) or not @is_in_an_area(neighbor) { continue }
        cells.add(neighbor)
        front.push(neighbor)
      }
    }
  }

  for cell in cells { @set(cell, true) }
}

// The areas are in the order of their numbers.
fn Grid.floor_of_each_area(self, entrance: Int?) -> List<List<Int>> fails Problem {
  var areas = @areas().filter(area => area.any(cell => @floor[cell]))
  area_0 = if entrance is some(cell) {
    areas.filter(area => area.has(cell))[0][0]
  } else {
    first_cell_of_largest(areas)
  }

  areas.sort_by(
    area => (area[0] != area_0, area.filter(cell => @floor[cell]).min() else panic("it has floor"))
  )
  areas.map(area => area.filter(cell => @floor[cell]))
}

fn place_ends(take grid: Grid, seed: u64, given_entrance: Int?) -> Cave fails Problem {
  corners = [(0, 0), (grid.width - 1, 0), (0, grid.height - 1), (grid.width - 1, grid.height - 1)]
  (corner_x, corner_y) = corners[Int(random_at(seed, 0, 0x8000_0000) % 4)]
  floor = grid.all_cells().filter(cell => grid.floor[cell])
  if floor.size < 2 { fail :too_little_floor }
  area_floors = grid.floor_of_each_area(given_entrance)
  var area_numbers = List<Int?>.filled(grid.floor.size, none)
  for number, cells in area_floors {
    for cell in cells { area_numbers[cell] = number }
  }

  nearest_to_corner = area_floors[0].min_by(cell => {
    (dx, dy) = ((grid.point(cell).x - corner_x).abs(), (grid.point(cell).y - corner_y).abs())
    (dx + dy, dy)
  }) else panic("there's floor")

  entrance = given_entrance else nearest_to_corner
  var distances = List.filled(grid.floor.size, -1), queue = Deque<Int>()
  distances[entrance] = 0
  queue.push_back(entrance)
  while queue.pop_front() is some(cell) {
    for neighbor in grid.neighbors(cell) {
      if grid.floor[neighbor] and distances[neighbor] < 0 {
        distances[neighbor] = distances[cell] + 1
        queue.push_back(neighbor)
      }
    }
  }

  exit = floor.min_by(cell => (-distances[cell], cell)) else panic("there's floor")
  Cave {
    entrance: grid.point(entrance),
    exit: grid.point(exit),
    exit_distance: distances[exit],
    area_numbers,
    area_count: area_floors.size,
    grid,
  }
}
