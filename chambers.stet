// Splits a board into chambers, flooding it a tile at a time. A chamber is all the cells that can
// be reached from one of them by steps up, down, left and right.
import ./patches { Patches }
import ./tiles { Layout, Patch, spread }

pub type Chambers {
  layout: Layout,
  // The cells of the chambers that are still to come.
  remaining: List<u64>,
  // Nothing remains before this line of cells, or before this tile of it.
  line: Size = 0,
  column: Size = 0,
}

pub fn Chambers.of(layout: Layout, take board: List<u64>) -> Chambers {
  Chambers { layout, remaining: board }
}

// Returns the chambers of the floor that don't touch main, and adds the ones that do to it. That
// saves flooding main again after each change to the floor.
pub fn Chambers.apart_from(layout: Layout, floor: [u64], edit main: [u64]) -> Chambers {
  var remaining = List.filled_by(floor.size, tile => floor[tile] & ~main[tile]), joined = Patches()
  stride = layout.stride()
  for tile in 0..floor.size {
    if remaining[tile] == 0 { continue }
    cells = remaining[tile] & cells_next_to(main, stride, tile)
    if cells == 0 { continue }
    flood(edit remaining, stride, Patch { tile, cells }, edit joined)
    for patch in joined.items() { main[patch.tile] |= patch.cells }
  }

  Chambers { layout, remaining }
}

// Returns the cells of a tile that are one step from any of the board's.
inline fn cells_next_to(board: [u64], stride: Size, tile: Size) -> u64 {
  above = Patch { tile: tile - stride, cells: board[tile - stride] }
  below = Patch { tile: tile + stride, cells: board[tile + stride] }
  left = Patch { tile: tile - 1, cells: board[tile - 1] }
  right = Patch { tile: tile + 1, cells: board[tile + 1] }
  spread(board[tile])
    | above.over_bottom(stride).cells
    | below.over_top(stride).cells
    | left.over_right().cells
    | right.over_left().cells
}

// Leaves out the chamber that has this cell, if it's still to come.
pub fn Chambers.skip(edit self, cell: Patch, edit scratch: Patches) {
  flood(edit @remaining, @layout.stride(), cell, edit scratch)
}

// Sets chamber to the next one, and returns its first cell, which is also in its first patch.
// Chambers come in the reading order of their first cells.
pub fn Chambers.next(edit self, edit chamber: Patches) -> Patch? {
  first = try @first_remaining()
  flood(edit @remaining, @layout.stride(), first, edit chamber)
  first
}

fn Chambers.first_remaining(edit self) -> Patch? {
  stride = @layout.stride()
  while @line < @layout.tile_rows() * 8 {
    row_start = @line / 8 * stride
    line_cells = u64(0xff) << (@line % 8 * 8)
    for column in @column..stride {
      cells = @remaining[row_start + column] & line_cells
      if cells != 0 {
        @column = column
        return Patch { tile: row_start + column, cells }.first_cell()
      }
    }

    @line += 1
    @column = 0
  }

  none
}

// Moves the cells that are connected to start out of the board, and sets chamber to them. No cell
// is in two of its patches, which also serve as the queue.
fn flood(edit board: [u64], stride: Size, start: Patch, edit chamber: Patches) {
  chamber.clear()
  chamber.make_room(1)
  claim_cells(edit board, start, edit chamber)
  var done: Size = 0
  while done < chamber.size {
    Patch { tile, cells } = chamber.items()[done]
    filled = Patch { tile, cells: flood_tile(cells, board[tile]) }
    board[tile] &= ~filled.cells
    chamber.set(done, filled)
    done += 1

    chamber.make_room(4)
    claim_cells(edit board, filled.over_top(stride), edit chamber)
    claim_cells(edit board, filled.over_left(), edit chamber)
    claim_cells(edit board, filled.over_right(), edit chamber)
    claim_cells(edit board, filled.over_bottom(stride), edit chamber)
  }
}

inline fn claim_cells(edit board: [u64], patch: Patch, edit chamber: Patches) {
  cells = board[patch.tile] & patch.cells
  board[patch.tile] ^= cells
  chamber.push_if(cells != 0, Patch { tile: patch.tile, cells })
}

// Returns start, with the open cells that can be reached from it without leaving the tile.
inline fn flood_tile(start: u64, open: u64) -> u64 {
  var cells = start
  loop {
    grown = cells | (spread(cells) & open)
    if grown == cells { return cells }
    cells = grown
  }
}
