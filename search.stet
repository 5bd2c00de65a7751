// Finds the quickest way to dig from some floor to any other, a block at a time.
//
// Half of the rock is hard, at random, and takes longer to dig. The quickest route winds around
// much of that, where the shortest would be as straight as a ruler.
//
// A search gives a slot to each block that it comes to, so its cost depends only on how far it
// gets. A step moves the front in every active slot, with no branches. A slot raises an alarm when
// the front reaches floor, or an edge with no active slot beyond it.
import ./blocks {
  Block, block_at, columns, difference, has_cells, in_rows, intersection, no_cells, union,
}
import ./boards { Layout, PackedBit }
import ./chambers { Chambers, Id }
import ./points { Position }
import ./survey { Survey }

// Hard rock takes this many more steps to dig than soft rock, which takes one.
pub const hard_delay = 4

// Slots that the front has left are dropped this often.
const steps_between_sweeps = 32

// What a search reads.
pub data Ground {
  layout: Layout,
  floor: [u32],
  passable: [u32],
  hard: [u32],
  chambers: read Chambers,
  survey: read Survey,
}

inline fn Ground.cells_of(self, chamber: Id, block: Size) -> Block {
  @survey.cells_of(@chambers, @floor, chamber, block)
}

// A search starts from a chamber's cells in these blocks, and keeps out of the rest of it.
pub data Start { chamber: Id, blocks: [Size], is_whole: Bool }

// The floor that a search came to. Of two, the one with the lesser steps and then position is best.
pub data Arrival { steps: Size, position: Position }

pub Arrival is Ordered

data Slot {
  // The cells that the next step leaves from, for even steps and odd ones.
  front: [Block; 2],
  // What the last few steps reached. Step n's cells are in recent[n % hard_delay].
  recent: [Block; hard_delay],
  // The cells that can still be reached.
  open: Block,
  hard: Block,
  alarm: Block,
  // The two digits of the side that each cell was reached from.
  came_from: [Block; 2],
}

// The sides are numbered in the order that a route prefers them: up, right, down and left.
data Links {
  block: u32,
  // The slot on each side, or else the empty slot.
  neighbors: [u32; 4],
  is_active: Bool,
}

// This slot stands for every block that has none, and never has a front.
const empty_slot: u32 = 0

const blank_slot = Slot {
  front: [no_cells; 2],
  recent: [no_cells; hard_delay],
  open: no_cells,
  hard: no_cells,
  alarm: no_cells,
  came_from: [no_cells; 2],
}

// For each set of sides, with a bit for each, the cells along them.
const edges: List<Block> = List.filled_by(16, sides => cells_along(sides))

fn cells_along(sides: Size) -> Block {
  var cells = [u32(sides & 1) | (u32((sides >> 2) & 1) << 31); 16]
  if sides & 2 != 0 { cells[15] = u32.max_value() }
  if sides & 8 != 0 { cells[0] = u32.max_value() }
  cells
}

pub type Search {
  // The distance from a block to the one on each side.
  offsets: [Int; 4],
  slot_of_block: List<u32>,
  // The chamber that's being searched from, if some of it is outside the start.
  partial_chamber: Id? = none,
  // Only the slots that have links are in use.
  slots: List<Slot> = [blank_slot],
  links: List<Links> = [Links { block: 0, neighbors: [empty_slot; 4], is_active: false }],
  active: List<Size> = [],
  // This is scratch space, with room for every slot.
  alarmed: List<Size> = [0],
}

pub fn Search.new(layout: Layout) -> Search {
  across = layout.stride() / 16
  Search {
    offsets: [-across, 1, across, -1],
    slot_of_block: List.filled(layout.word_count() / 16, empty_slot),
  }
}

// Returns none if there's no other floor within this many steps, or if locked rock shuts it all
// off.
pub simd fn Search.run(edit self, ground: Ground, start: Start, limit: Size) -> Arrival? {
  @clear()
  @partial_chamber = if start.is_whole { none } else { start.chamber }
  for block in start.blocks {
    cells = ground.cells_of(start.chamber, block)
    if has_cells(cells) { @add_slot(ground, block, cells, cells) }
  }

  for slot in 1..@links.size { @follow(ground, slot, @slots[slot].front[0]) }

  var steps: Size = 0
  while steps < limit and not @active.is_empty() {
    steps += 1
    alarm_count = @step(steps)
    if alarm_count > 0 and @answer_alarms(ground, steps, alarm_count) is some(position) {
      return Arrival { steps, position }
    }

    if steps % steps_between_sweeps == 0 { @sweep(ground) }
  }

  none
}

inline fn Search.clear(edit self) {
  for slot in 1..@links.size { @slot_of_block[@links[slot].block] = empty_slot }
  @links.truncate(1)
  @active.clear()
}

// Takes the step with this number, and returns how many slots it listed in alarmed.
inline fn Search.step(edit self, number: Size) -> Size {
  (from, to, age) = ((number + 1) % 2, number % 2, number % hard_delay)
  edit slots = @slots[..]
  edit alarmed = @alarmed[..]
  var alarm_count: Size = 0
  for index in @active {
    [up, right, down, left] = @links[index].neighbors
    front = slots[index].front[from]
    from_above = blocks.from_above(front, slots[up].front[from])
    from_right = blocks.from_right(front, slots[right].front[from])
    from_below = blocks.from_below(front, slots[down].front[from])
    from_left = blocks.from_left(front, slots[left].front[from])

    edit slot = slots[index]
    first_two = union(from_above, from_right)
    reached = intersection(union(first_two, union(from_below, from_left)), slot.open)
    slot.open = difference(slot.open, reached)
    slot.front[to] =
      union(difference(reached, slot.hard), intersection(slot.recent[age], slot.hard))
    slot.recent[age] = reached

    even_sides = union(from_above, difference(from_below, from_right))
    slot.came_from[0] = union(slot.came_from[0], difference(reached, even_sides))
    slot.came_from[1] = union(slot.came_from[1], difference(reached, first_two))

    alarmed[alarm_count] = index
    alarm_count += Int(has_cells(intersection(reached, slot.alarm)))
  }

  alarm_count
}

// Returns the position of the first floor that a step reached, if it reached any.
inline fn Search.answer_alarms(edit self, ground: Ground, number: Size, count: Size) -> Position? {
  var first: Position? = none
  for index in 0..count {
    slot = @alarmed[index]
    block = @links[slot].block
    reached = @slots[slot].recent[number % hard_delay]
    floor = intersection(reached, block_at(ground.floor, block))
    if has_cells(floor) {
      (x, y) = blocks.first_cell(floor)
      corner = ground.layout.corner_of(block)
      position = Position.at(corner.x + x, corner.y + y)
      first = min(first else position, position)
    } else if first is none {
      @follow(ground, slot, reached)
    }
  }

  first
}

// Activates the slots that these cells of a slot are next to, and resets its alarm.
inline fn Search.follow(edit self, ground: Ground, slot: Size, cells: Block) {
  Links { block, neighbors, .. } = @links[slot]
  var inactive: u32 = 0
  for side in 0..4 {
    inactive |= u32(Int(not @links[neighbors[side]].is_active)) << side
  }

  touched = sides_touched(cells)
  var wanted = touched & inactive
  while wanted != 0 {
    next_block = block + @offsets[wanted.trailing_zeros()]
    neighbor = @slot_of_block[next_block]
    if neighbor != empty_slot {
      @activate(ground, neighbor)
    } else if @partial_chamber is some(chamber) {
      @add_slot(ground, next_block, no_cells, ground.cells_of(chamber, next_block))
    } else {
      @add_slot(ground, next_block, no_cells, no_cells)
    }

    wanted &= wanted - 1
  }

  @slots[slot].alarm = union(block_at(ground.floor, block), edges[Int(inactive & ~touched)])
}

// Returns a bit for each side that has any of the cells along it.
inline fn sides_touched(cells: Block) -> u32 {
  xs = columns(cells)
  u32(Int(has_cells(in_rows(cells, blocks.top_row))))
    | ((xs >> 15) << 1)
    | (u32(Int(has_cells(in_rows(cells, blocks.bottom_row)))) << 2)
    | ((xs & 1) << 3)
}

inline fn Search.add_slot(edit self, ground: Ground, block: Size, front: Block, closed: Block) {
  slot = @links.size
  if slot == @slots.size {
    @slots.grow_by(8, blank_slot)
    @alarmed.grow_by(8, 0)
  }

  var neighbors: [u32; 4] = [empty_slot; 4], inactive: Size = 0
  for side in 0..4 {
    neighbor = @slot_of_block[block + @offsets[side]]
    neighbors[side] = neighbor
    @links[neighbor].neighbors[(side + 2) % 4] = u32(slot)
    inactive |= Int(not @links[neighbor].is_active) << side
  }

  @slot_of_block[block] = u32(slot)
  @links.push(Links { block: u32(block), neighbors, is_active: true })
  @active.push(slot)
  edit added = @slots[slot]
  added.front[0] = front
  added.front[1] = no_cells
  for age in 0..hard_delay { added.recent[age] = no_cells }
  added.open = difference(block_at(ground.passable, block), closed)
  added.hard = block_at(ground.hard, block)
  added.alarm = union(block_at(ground.floor, block), edges[inactive])
  for digit in 0..2 { added.came_from[digit] = no_cells }
}

inline fn Search.activate(edit self, ground: Ground, slot: Size) {
  @links[slot].is_active = true
  @slots[slot].alarm = union(block_at(ground.floor, @links[slot].block), edges[15])
  @active.push(slot)
}

// Drops the slots that have no cells on their way, unless some are about to come from next door.
simd fn Search.sweep(edit self, ground: Ground) {
  for slot in @active {
    @links[slot].is_active = has_cells(@slots[slot].cells_on_their_way())
  }

  @active.retain(slot => @links[slot].is_active)
  for index in 0..@active.size {
    slot = @active[index]
    @follow(ground, slot, @slots[slot].cells_on_their_way())
  }
}

inline fn Slot.cells_on_their_way(self) -> Block {
  var cells = union(@front[0], @front[1])
  for age in 0..hard_delay { cells = union(cells, @recent[age]) }
  cells
}

// Adds the cells of rock that lead to the floor that the search came to.
pub fn Search.trace_back(self, ground: Ground, arrival: Arrival, edit route: List<PackedBit>) {
  end = arrival.position.point()
  first = route.size
  var block = ground.layout.bit_of(end).word / 16, x = end.x % 16, y = end.y % 32

  // A route has no more cells than steps. If a bug led this in a circle, the count would panic.
  var cells_left: Size = arrival.steps + 1
  loop {
    decreases cells_left

    came_from = @slots[@slot_of_block[block]].came_from
    floor = ground.floor[block * 16..block * 16 + 16]
    while (0 <= x) & (x < 16) & (0 <= y) & (y < 32) {
      decreases cells_left

      cells_left -= 1
      cell = u32(1) << y
      if floor[x] & cell == 0 {
        route.push(PackedBit.at(block * 16 + x, y))
      } else if route.size > first {
        return
      }

      // The low digit says whether the step is sideways.
      is_sideways = Int((came_from[0][x] >> y) & 1)
      sign = Int((came_from[1][x] >> y) & 1) * 2 - 1
      x -= sign & -is_sideways
      y += sign & (is_sideways - 1)
    }

    block += (x >> 4) + (y >> 5) * @offsets[2]
    (x, y) = (x & 15, y & 31)
  }
}
