// Compares each way of finding a route with a slow model, on scenes that are drawn at random. An
// argument sets the number of scenes.
//
// A shortcut's slip seldom changes a whole cave, since it takes a tie or a route of just the wrong
// length. So these scenes have few chambers, often only one kind of rock, and any reach.
import random { Rng }
import ../../boards { Bit, Layout, PackedBit }
import ../../chambers { Chambers, Id }
import ../../finder { Finder }
import ../../points { Point }
import ../../search { Arrival, Ground }
import ../../survey { Survey }
import ../../window { Shortcut }

type Cell = floor | soft | hard | locked

// The cells are in reading order.
data Scene { width: Int, height: Int, cells: List<Cell> }

fn Scene.point(self, cell: Int) -> Point { Point { x: cell % @width, y: cell / @width } }

// Up, right, down and left.
fn Scene.neighbors(self, cell: Int) -> [Int; 4] {
  [cell - @width, cell + 1, cell + @width, cell - 1]
}

// Leaves the outer wall alone.
fn Scene.paint(edit self, left: Int, top: Int, width: Int, height: Int, kind: Cell) {
  for y in max(top, 1)..min(top + height, @height - 1) {
    for x in max(left, 1)..min(left + width, @width - 1) { @cells[y * @width + x] = kind }
  }
}

fn Scene.board(self, layout: Layout, is_set: fn(Cell) -> Bool) -> List<u32> {
  var board = layout.empty_board()
  for cell, kind in @cells {
    bit = layout.bit_of(@point(cell))
    if is_set(kind) { board[bit.word] |= bit.mask }
  }

  board
}

fn any_scene(edit rng: Rng) -> Scene {
  side = [40, 90, 90, 200][rng.below(4)]
  (width, height) = (rng.between(side / 2, side), rng.between(side / 2, side))
  var scene = Scene { width, height, cells: List.filled(width * height, Cell.locked) }
  (hard, locked) = ([0.0, 0.0, 0.5, 0.9, 1.0][rng.below(5)], [0.0, 0.0, 0.3][rng.below(3)])
  for y in 0..height {
    for x in 0..width {
      scene.paint(
        x,
        y,
        1,
        1,
        if rng.chance(locked) { :locked } else if rng.chance(hard) { :hard } else { :soft },
      )
    }
  }

  for _ in 0..rng.below(3) * rng.below(8) { scene.paint_shape(edit rng, :locked) }
  for _ in 0..rng.between(2, 9) { scene.paint_shape(edit rng, :floor) }
  scene
}

// Paints a dot, a line, a large cross or a small rectangle, often at the edge of a block.
fn Scene.paint_shape(edit self, edit rng: Rng, kind: Cell) {
  var left = rng.below(@width), top = rng.below(@height)
  if rng.chance(0.3) { left = left.round_up(16) - rng.below(2) }
  if rng.chance(0.3) { top = top.round_up(32) - rng.below(2) }
  match rng.below(5) {
    0 => @paint(left, top, 1, 1, kind)
    1 => @paint(left, top, rng.between(1, @width), 1, kind)
    2 => @paint(left, top, 1, rng.between(1, @height), kind)
    3 => {
      @paint(left, 0, 1, @height, kind)
      @paint(0, top, rng.between(left, @width + 16), 1, kind)
    }
    else => @paint(left, top, rng.between(1, 12), rng.between(1, 12), kind)
  }
}

// The rock is listed from the route's end back to its start.
data Route { steps: Int, end: Point, rock: List<Point> }

// This is the model. It digs from the chamber that has a cell, one step of time after another.
fn Scene.quickest_route(self, first: Int) -> Route? {
  // The step in which each cell was reached, and the cells that can be left after each step.
  var reached_in = List<Int?>.filled(@cells.size, none), leaving: List<List<Int>> = [[first]]
  reached_in[first] = 0
  var done = 0
  while done < leaving[0].size {
    for cell in @neighbors(leaving[0][done]) {
      if @cells[cell] is :floor and reached_in[cell] is none {
        reached_in[cell] = 0
        leaving[0].push(cell)
      }
    }

    done += 1
  }

  var step = 1
  while step <= leaving.size {
    var ends = List<Int>()
    for from in replace(edit leaving[step - 1], []) {
      for cell in @neighbors(from) {
        if @cells[cell] is :locked or reached_in[cell] is not none { continue }
        reached_in[cell] = step
        if @cells[cell] is :floor { ends.push(cell) }
        leaving.grow_to(step + @digging_time(cell), [])
        leaving[step + @digging_time(cell) - 1].push(cell)
      }
    }

    if ends.min() is some(end) { return @trace_back(reached_in, end, step) }
    step += 1
  }

  none
}

fn Scene.digging_time(self, cell: Int) -> Int {
  if @cells[cell] is :hard { 5 } else { 1 }
}

fn Scene.trace_back(self, reached_in: [Int?], end: Int, steps: Int) -> Route {
  var rock = List<Point>(), at = end, step = steps
  while step > 1 {
    at = @neighbors(at).first_where(
      cell => @cells[cell] is not :floor and reached_in[cell] == step - @digging_time(cell)
    ) else panic("each cell was reached from a neighbor")
    step -= @digging_time(at)
    rock.push(@point(at))
  }

  Route { steps, end: @point(end), rock }
}

// Takes the rock out of its list, which is left empty for the next search.
fn as_route(layout: Layout, arrival: Arrival?, edit rock: List<PackedBit>) -> Route? {
  points = replace(edit rock, []).map(cell => {
    Bit { word, mask } = cell.unpacked()
    corner = layout.corner_of(word / 16)
    Point { x: corner.x + word % 16, y: corner.y + mask.trailing_zeros() }
  })

  Arrival { steps, position } = try arrival
  Route { steps, end: position.point(), rock: points }
}

data Mismatch { way: Text, first_cell: Point }

// How many chambers there were, and how many of them the window's shortcut answered.
data Tally { chambers: Int = 0, shortcuts: Int = 0 }

fn compare(scene: Scene, edit rng: Rng, edit tally: Tally) fails Mismatch {
  layout = Layout { width: scene.width, height: scene.height }
  floor = scene.board(layout, kind => kind is :floor)
  passable = scene.board(layout, kind => kind is not :locked)

  // The noise marks floor as hard too, which mustn't matter.
  is_floor_hard = rng.chance(0.5)
  hard = scene.board(layout, kind => kind is :hard or (kind is :floor and is_floor_hard))
  chambers = Chambers.of(layout, floor)
  var finders = List.filled_by(3, _ => Finder(layout))
  var shortcut = Shortcut()
  var rock = List<PackedBit>()
  for number in 0..chambers.count() {
    (chamber, first_cell) = (Id(number), chambers.first_point(Id(number)))
    expected = scene.quickest_route(first_cell.y * scene.width + first_cell.x)
    tally.chambers += 1

    // A reach that's near the route's length is the likeliest to go wrong.
    steps = expected?.steps else 32
    for reach in [steps, steps - 1, (steps - 1) / 16 * 16, rng.between(1, 128)] {
      survey = Survey.of(layout, chambers, reach)
      ground = Ground { layout, floor, passable, hard, chambers, survey }
      alone = finders[0].route(ground, chamber, edit rock)
      if as_route(layout, alone, edit rock) != expected {
        fail Mismatch { way: "one finder", first_cell }
      }

      together = finder.route_together(edit finders, ground, chamber, edit rock)
      if as_route(layout, together, edit rock) != expected {
        fail Mismatch { way: "all the finders", first_cell }
      }

      if reach != steps { continue }
      quick = shortcut.route(ground, first_cell, chambers.extent_of(chamber), edit rock)
      if quick is none and rock.is_empty() { continue }
      if as_route(layout, quick, edit rock) != expected {
        fail Mismatch { way: "the window", first_cell }
      }

      tally.shortcuts += 1
    }
  }
}

fn main() -> u8 {
  count = Size.of(if Env.args() is [word] { word.to_int() else -1 } else { 30_000 }) else {
    Log.line("usage: searches [COUNT]")
    return 2
  }

  var tally = Tally {}
  for seed in 0..count {
    var rng = random.new(u64(seed))
    compare(any_scene(edit rng), edit rng, edit tally) catch mismatch {
      Log.line("scene {seed}: {mismatch.way} differs from the model, from {mismatch.first_cell}")
      return 1
    }
  }

  // A shortcut that always gave up would be right, but slow. It finds about two in five.
  Console.print("the window found {tally.shortcuts} routes for {tally.chambers} chambers")
  if 3 * tally.shortcuts < tally.chambers { 1 } else { 0 }
}
