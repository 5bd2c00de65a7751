// Finds the quickest way to dig from some floor to any other, a block at a time.
//
// Half of the rock is hard, at random, and takes longer to dig. The quickest route winds around
// much of that, where the shortest would be as straight as a ruler.
//
// A search gives a slot to each block that it comes to, so its cost depends only on how far it
// gets. A step moves the front in every active slot, with no branches. A slot raises an alarm when
// the front reaches floor, or an edge with no active slot beyond it.
import ./blocks {
  Block, block_at, columns, difference, has_cells, in_rows, intersection, no_cells, union,
}
import ./boards { Layout, Patch }

// Hard rock takes this many more steps to dig than soft rock, which takes one.
const hard_delay = 4

// Slots that the front has left are dropped this often.
const steps_between_sweeps = 32

// The boards that a search reads.
pub data Ground { layout: Layout, floor: [u32], passable: [u32], hard: [u32] }

// The floor that a search came to. Of two, the one with the lesser steps and then position is best.
pub data Arrival { steps: Size, position: Size }

data Slot {
  // The cells that the next step leaves from, for even steps and odd ones.
  front: [Block; 2],
  // What the last few steps reached. Step n's cells are in recent[n % hard_delay].
  recent: [Block; hard_delay],
  // The cells that can still be reached.
  open: Block,
  hard: Block,
  alarm: Block,
  // The two digits of the side that each cell was reached from.
  came_from: [Block; 2],
}

// The sides are numbered in the order that a route prefers them: up, right, down and left.
data Links {
  block: Size,
  // The slot on each side, or else the empty slot.
  neighbors: [Size; 4],
  is_active: Bool,
}

// This slot stands for every block that has none, and never has a front.
const empty_slot: Size = 0

const blank_slot = Slot {
  front: [no_cells; 2],
  recent: [no_cells; hard_delay],
  open: no_cells,
  hard: no_cells,
  alarm: no_cells,
  came_from: [no_cells; 2],
}

// For each set of sides, with a bit for each, the cells along them.
const edges: List<Block> = List.filled_by(16, sides => cells_along(sides))

fn cells_along(sides: Size) -> Block {
  var cells = [u32(sides & 1) | (u32((sides >> 2) & 1) << 31); 16]
  if sides & 2 != 0 { cells[15] = u32.max_value() }
  if sides & 8 != 0 { cells[0] = u32.max_value() }
  cells
}

pub type Search {
  // The distance from a block to the one on each side.
  offsets: [Int; 4],
  slot_of_block: List<Size>,
  slots: List<Slot> = [blank_slot],
  links: List<Links> = [Links { block: 0, neighbors: [empty_slot; 4], is_active: false }],
  active: List<Size> = [],
  // This is scratch space, with room for every active slot.
  alarmed: List<Size> = [],
}

pub fn Search.new(layout: Layout) -> Search {
  across = layout.stride() / 16
  Search {
    offsets: [-across, 1, across, -1],
    slot_of_block: List.filled(layout.word_count() / 16, empty_slot),
  }
}

// Forgets the last search.
pub inline fn Search.clear(edit self) {
  for slot in 1..@links.size { @slot_of_block[@links[slot].block] = empty_slot }
  @slots.truncate(1)
  @links.truncate(1)
  @active.clear()
}

// Adds some floor to where the search will start from.
pub inline fn Search.start_from(edit self, ground: Ground, block: Size, cells: Block) {
  if @slot_of_block[block] == empty_slot { @add_slot(ground, block) }
  edit slot = @slots[@slot_of_block[block]]
  slot.front[0] = union(slot.front[0], cells)
  slot.open = difference(slot.open, cells)
}

// Returns none if locked rock shuts the start off from all other floor.
pub simd fn Search.run(edit self, ground: Ground) -> Arrival? {
  for slot in 1..@slots.size { @follow(ground, slot, @slots[slot].front[0]) }

  var steps: Size = 0
  while not @active.is_empty() {
    for _ in 0..steps_between_sweeps {
      steps += 1
      alarm_count = @step(steps)
      if alarm_count == 0 { continue }
      if @answer_alarms(ground, steps, alarm_count) is some(position) {
        return Arrival { steps, position }
      }
    }

    @sweep(ground)
  }

  none
}

// Takes the step with this number, and returns how many slots it listed in alarmed.
inline fn Search.step(edit self, number: Size) -> Size {
  @alarmed.grow_to(@active.size, 0)
  (from, to, age) = ((number + 1) % 2, number % 2, number % hard_delay)
  edit slots = @slots[..]
  edit alarmed = @alarmed[..]
  var alarm_count: Size = 0
  for index in @active {
    [up, right, down, left] = @links[index].neighbors
    front = slots[index].front[from]
    from_above = blocks.from_above(front, slots[up].front[from])
    from_right = blocks.from_right(front, slots[right].front[from])
    from_below = blocks.from_below(front, slots[down].front[from])
    from_left = blocks.from_left(front, slots[left].front[from])

    edit slot = slots[index]
    first_two = union(from_above, from_right)
    reached = intersection(union(first_two, union(from_below, from_left)), slot.open)
    slot.open = difference(slot.open, reached)
    slot.front[to] =
      union(difference(reached, slot.hard), intersection(slot.recent[age], slot.hard))
    slot.recent[age] = reached

    even_sides = union(from_above, difference(from_below, from_right))
    slot.came_from[0] = union(slot.came_from[0], difference(reached, even_sides))
    slot.came_from[1] = union(slot.came_from[1], difference(reached, first_two))

    alarmed[alarm_count] = index
    alarm_count += Int(has_cells(intersection(reached, slot.alarm)))
  }

  alarm_count
}

// Returns the position of the first floor that a step reached, if it reached any.
inline fn Search.answer_alarms(edit self, ground: Ground, number: Size, count: Size) -> Size? {
  var first: Size? = none
  for index in 0..count {
    slot = @alarmed[index]
    block = @links[slot].block
    reached = @slots[slot].recent[number % hard_delay]
    floor = intersection(reached, block_at(ground.floor, block))
    if has_cells(floor) {
      (x, y) = blocks.first_cell(floor)
      position = ground.layout.position_of(block * 16 + x, y)
      first = min(first else position, position)
    } else if first is none {
      @follow(ground, slot, reached)
    }
  }

  first
}

// Activates the slots that these cells of a slot are next to, and resets its alarm.
inline fn Search.follow(edit self, ground: Ground, slot: Size, cells: Block) {
  Links { block, neighbors, .. } = @links[slot]
  var inactive: u32 = 0
  for side in 0..4 {
    inactive |= u32(Int(not @links[neighbors[side]].is_active)) << side
  }

  touched = sides_touched(cells)
  var wanted = touched & inactive
  while wanted != 0 {
    next_block = block + @offsets[wanted.trailing_zeros()]
    neighbor = @slot_of_block[next_block]
    if neighbor == empty_slot { @add_slot(ground, next_block) } else { @activate(ground, neighbor) }
    wanted &= wanted - 1
  }

  @slots[slot].alarm = union(block_at(ground.floor, block), edges[Int(inactive & ~touched)])
}

// Returns a bit for each side that has any of the cells along it.
inline fn sides_touched(cells: Block) -> u32 {
  xs = columns(cells)
  u32(Int(has_cells(in_rows(cells, 1))))
    | ((xs >> 15) << 1)
    | (u32(Int(has_cells(in_rows(cells, 1 << 31)))) << 2)
    | ((xs & 1) << 3)
}

inline fn Search.add_slot(edit self, ground: Ground, block: Size) {
  slot = @slots.size
  var neighbors: [Size; 4] = [empty_slot; 4], inactive: Size = 0
  for side in 0..4 {
    neighbor = @slot_of_block[block + @offsets[side]]
    neighbors[side] = neighbor
    @links[neighbor].neighbors[(side + 2) % 4] = slot
    inactive |= Int(not @links[neighbor].is_active) << side
  }

  @slot_of_block[block] = slot
  @links.push(Links { block, neighbors, is_active: true })
  @active.push(slot)
  @slots.push(Slot {
    ..blank_slot,
    open: block_at(ground.passable, block),
    hard: block_at(ground.hard, block),
    alarm: union(block_at(ground.floor, block), edges[inactive]),
  })
}

inline fn Search.activate(edit self, ground: Ground, slot: Size) {
  @links[slot].is_active = true
  @slots[slot].alarm = union(block_at(ground.floor, @links[slot].block), edges[15])
  @active.push(slot)
}

// Drops the slots that have no cells on their way, unless some are about to come from next door.
simd fn Search.sweep(edit self, ground: Ground) {
  for slot in @active {
    @links[slot].is_active = has_cells(@slots[slot].cells_on_their_way())
  }

  @active.retain(slot => @links[slot].is_active)
  for index in 0..@active.size {
    slot = @active[index]
    @follow(ground, slot, @slots[slot].cells_on_their_way())
  }
}

inline fn Slot.cells_on_their_way(self) -> Block {
  var cells = union(@front[0], @front[1])
  for age in 0..hard_delay { cells = union(cells, @recent[age]) }
  cells
}

// Adds the cells of rock that lead to the floor that the search came to.
pub fn Search.trace_back(self, ground: Ground, arrival: Arrival, edit route: List<Patch>) {
  end = ground.layout.point_at(arrival.position)
  var word = ground.layout.patch_at(end).word, y = end.y % 32
  word_offsets = [0, 1, 0, -1]
  y_offsets = [-1, 0, 1, 0]
  loop {
    came_from = @slots[@slot_of_block[word / 16]].came_from
    side = Int(((came_from[0][word % 16] >> y) & 1) | (((came_from[1][word % 16] >> y) & 1) << 1))
    next_y = y + y_offsets[side]
    word += word_offsets[side] + (next_y >> 5) * ground.layout.stride()
    y = next_y & 31
    cell = Patch { word, cells: u32(1) << y }
    if ground.floor[word] & cell.cells != 0 { return }
    route.push(cell)
  }
}
