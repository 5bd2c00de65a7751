// A shortcut for the search from a small chamber, which most searches are.
//
// It takes the same steps as search.stet, but over a whole window that's centered on the chamber.
// With nothing to look up or allocate, that's quicker, even though it moves many empty words. It
// gives up if the front gets to the window's edge.
import ./boards { PackedBit }
import ./chambers { Extent }
import ./points { Point, Position }
import ./search { Arrival, Ground, hard_delay }

// A window has a u64 for each column, in vectors of 8.
const vector_count = 7
const width = 8 * vector_count
const height = 64

// With less room than this around it, a chamber's search would too often give up.
const least_margin = 6

// A front that's still inside the window after this long is probably shut in by locked rock.
const most_steps = 48

type Vector = [u64; 8]
type Window = [Vector; vector_count]

const no_cells: Window = [[0; 8]; vector_count]

// This is scratch space. Item n * width + x is the cells of column x that are reached by step n.
pub type Shortcut { history: List<u64> = [] }

pub fn Shortcut.new() -> Shortcut { Shortcut {} }

// Adds the rock on a chamber's route, as Search.trace_back does. Returns none if it gives up.
pub simd fn Shortcut.route(
  edit self,
  ground: Ground,
  first: Point,
  extent: Extent,
  edit rock: List<PackedBit>,
) -> Arrival? {
  if extent.right - extent.left >= width - 2 * least_margin { return none }
  if extent.bottom - extent.top >= height - 2 * least_margin { return none }
  left = max((extent.left + extent.right + 1 - width) / 2, 0)
  top = max((extent.top + extent.bottom + 1 - height) / 2, 0)
  stride = ground.layout.stride()
  first_word = ground.layout.band_start(top / 32) + left
  if first_word + 2 * stride + width > ground.floor.size { return none }

  floor = cut_out(ground.floor, first_word, stride, top % 32)
  passable = cut_out(ground.passable, first_word, stride, top % 32)
  hard = cut_out(ground.hard, first_word, stride, top % 32)
  chamber = flood(floor, first.x - left, first.y - top)
  var other_floor = no_cells, hard_columns = [u64(0); width]
  for v in 0..vector_count {
    for k in 0..8 { other_floor[v][k] = floor[v][k] & ~chamber[v][k] }
    for k in 0..8 { hard_columns[8 * v + k] = hard[v][k] }
  }

  @history.grow_to((most_steps + 1) * width, 0)
  (steps, reached) = try spread(chamber, passable, hard, other_floor, edit @history)
  (end_x, end_y) = try first_in_both(reached, other_floor)

  // Tracing back looks at the cells on all sides of the end.
  if not (0 < end_x < width - 1 and 0 < end_y < height - 1) { return none }
  trace_back(@history, hard_columns, end_x, end_y, steps, (x, y) => {
    row = top % 32 + y
    rock.push(PackedBit.at(first_word + (row >> 5) * stride + x, row & 31))
  })

  Arrival { steps, position: Position.at(left + end_x, top + end_y) }
}

// Takes steps until they reach other floor or the window's edge, and returns how many that took
// and all that they reached.
inline fn spread(
  chamber: Window,
  passable: Window,
  hard: Window,
  other_floor: Window,
  edit history: [u64],
) -> (Size, Window)? {
  var alarm = no_cells, leaving = chamber, steps: Size = 0
  edit start = history[..width]
  for v in 0..vector_count {
    for k in 0..8 { start[8 * v + k] = chamber[v][k] }
    for k in 0..8 {
      is_side = (v == 0 and k == 0) or (v == vector_count - 1 and k == 7)
      alarm[v][k] = other_floor[v][k] | if is_side { u64.max_value() } else { 1 | (1 << 63) }
    }
  }

  while steps < most_steps {
    steps += 1
    (left, right) = (from_the_left(leaving), from_the_right(leaving))
    waited = history[max(steps - hard_delay, 0) * width..][..width]
    var reached = no_cells, alarms = [u64(0); 8]
    for v in 0..vector_count {
      for k in 0..8 {
        neighbors = (leaving[v][k] <<% 1) | (leaving[v][k] >> 1) | left[v][k] | right[v][k]
        reached[v][k] = neighbors & passable[v][k]
        leaving[v][k] = (reached[v][k] & ~hard[v][k]) | waited[8 * v + k]
        alarms[k] |= reached[v][k] & alarm[v][k]
      }
    }

    if columns_of(alarms) != 0 { return (steps, reached) }
    edit record = history[steps * width..][..width]
    for v in 0..vector_count {
      for k in 0..8 { record[8 * v + k] = reached[v][k] }
    }
  }

  none
}

// Calls visit with each cell of rock on the way back from the end.
inline fn trace_back(
  history: [u64],
  hard: [u64; width],
  end_x: Int,
  end_y: Int,
  end_step: Size,
  visit: fn(Int, Int),
) {
  var x = end_x, y = end_y, step: Int = end_step
  while step > 1 {
    // These say where the cells that were left just in time are.
    (last, waited) = ((step - 1) * width, max(step - 1 - hard_delay, 0) * width)
    column = (history[last + x] & ~hard[x]) | history[waited + x]
    right = (history[last + x + 1] & ~hard[x + 1]) | history[waited + x + 1]

    // The first of up, right, down and left that was.
    goes_up = Int((column >> (y - 1)) & 1)
    goes_right = Int((right >> y) & 1) & ~goes_up
    goes_down = Int((column >> (y + 1)) & 1) & ~(goes_up | goes_right)
    goes_left = 1 - goes_up - goes_right - goes_down
    (x, y) = (x + goes_right - goes_left, y + goes_down - goes_up)
    step -= 1 + hard_delay * Int((hard[x] >> y) & 1)
    visit(x, y)
  }
}

// The window's top row is this many cells down from the top of its first word.
inline fn cut_out(board: [u32], first_word: Size, stride: Size, down: Int) -> Window {
  require 0 <= down < 32

  upper = board[first_word..first_word + width]
  middle = board[first_word + stride..first_word + stride + width]
  lower = board[first_word + 2 * stride..first_word + 2 * stride + width]
  var cells = no_cells
  for v in 0..vector_count {
    for k in 0..8 {
      x = 8 * v + k
      cells[v][k] =
        (u64(upper[x]) >> down) | ((u64(middle[x]) | (u64(lower[x]) << 32)) <<% (32 - down))
    }
  }

  cells
}

// Returns the floor that's connected to a cell. This works as the flood in pieces.stet does.
inline fn flood(floor: Window, x: Int, y: Int) -> Window {
  var cells = no_cells
  (column, cell) = (u64(x), u64(1) << y)
  for v in 0..vector_count {
    for k in 0..8 {
      cells[v][k] = if u64(8 * v + k) == column { cell } else { 0 }
    }
  }

  for _ in 0..width * height {
    (left, right) = (from_the_left(cells), from_the_right(cells))
    var added = [u64(0); 8]
    for v in 0..vector_count {
      for k in 0..8 {
        stepped = (cells[v][k] | left[v][k] | right[v][k] | (cells[v][k] >> 1)) & floor[v][k]
        grown = stepped | (floor[v][k] & ~(floor[v][k] +% stepped))
        added[k] |= grown ^ cells[v][k]
        cells[v][k] = grown
      }
    }

    if columns_of(added) == 0 { return cells }
  }

  panic("each pass but the last adds a cell")
}

// These two give each cell the value of its neighbor on one side.
inline fn from_the_left(cells: Window) -> Window {
  var moved = no_cells
  for v in 0..vector_count {
    for k in 0..8 {
      moved[v][k] = if k > 0 { cells[v][k - 1] } else if v > 0 { cells[v - 1][7] } else { 0 }
    }
  }

  moved
}

inline fn from_the_right(cells: Window) -> Window {
  var moved = no_cells
  for v in 0..vector_count {
    for k in 0..8 {
      moved[v][k] = if k < 7 {
        cells[v][k + 1]
      } else if v < vector_count - 1 {
        cells[v + 1][0]
      } else {
        0
      }
    }
  }

  moved
}

// Returns a bit for each column that has any cells.
inline fn columns_of(vector: Vector) -> u64 {
  var found: u8 = 0
  for k in 0..8 {
    found |= if vector[k] != 0 { u8(1) << k } else { 0 }
  }

  found
}

// Returns the x and y of the first cell in reading order that's in both.
inline fn first_in_both(a: Window, b: Window) -> (Int, Int)? {
  var all = [u64(0); 8], rows: u64 = 0
  for v in 0..vector_count {
    for k in 0..8 { all[k] |= a[v][k] & b[v][k] }
  }

  for k in 0..8 { rows |= all[k] }
  if rows == 0 { return none }
  first_row = rows & (0 -% rows)
  var columns: u64 = 0
  for v in 0..vector_count {
    var in_row = [u64(0); 8]
    for k in 0..8 { in_row[k] = a[v][k] & b[v][k] & first_row }
    columns |= columns_of(in_row) << (8 * v)
  }

  (columns.trailing_zeros(), rows.trailing_zeros())
}
