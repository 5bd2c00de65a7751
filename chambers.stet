// Splits a board into chambers, flooding it a word at a time. A chamber is all the cells that can
// be reached from one of them by steps up, down, left and right.
import ./patches { Patches }
import ./boards { Layout, Patch, spread }

pub type Chambers {
  layout: Layout,
  // The cells of the chambers that are still to come.
  remaining: List<u32>,
  // Nothing remains before this line of cells, or before this word of it.
  line: Size = 0,
  column: Size = 0,
}

pub fn Chambers.of(layout: Layout, take board: List<u32>) -> Chambers {
  Chambers { layout, remaining: board }
}

// Returns the chambers of the floor that don't touch main, and adds the ones that do to it. That
// saves flooding main again after each change to the floor.
pub fn Chambers.apart_from(layout: Layout, floor: [u32], edit main: [u32]) -> Chambers {
  var remaining = List.filled_by(floor.size, word => floor[word] & ~main[word]), joined = Patches()
  stride = layout.stride()
  for word in 0..floor.size {
    if remaining[word] == 0 { continue }
    cells = remaining[word] & cells_next_to(main, stride, word)
    if cells == 0 { continue }
    flood(edit remaining, stride, Patch { word, cells }, edit joined)
    for patch in joined.items() { main[patch.word] |= patch.cells }
  }

  Chambers { layout, remaining }
}

// Returns the cells of a word that are one step from any of the board's.
inline fn cells_next_to(board: [u32], stride: Size, word: Size) -> u32 {
  above = Patch { word: word - stride, cells: board[word - stride] }
  below = Patch { word: word + stride, cells: board[word + stride] }
  left = Patch { word: word - 1, cells: board[word - 1] }
  right = Patch { word: word + 1, cells: board[word + 1] }
  spread(board[word])
    | above.over_bottom(stride).cells
    | below.over_top(stride).cells
    | left.over_right().cells
    | right.over_left().cells
}

// Leaves out the chamber that has this cell, if it's still to come.
pub fn Chambers.skip(edit self, cell: Patch, edit scratch: Patches) {
  flood(edit @remaining, @layout.stride(), cell, edit scratch)
}

// Sets chamber to the next one, and returns its first cell, which is also in its first patch.
// Chambers come in the reading order of their first cells.
pub fn Chambers.next(edit self, edit chamber: Patches) -> Patch? {
  first = try @first_remaining()
  flood(edit @remaining, @layout.stride(), first, edit chamber)
  first
}

fn Chambers.first_remaining(edit self) -> Patch? {
  stride = @layout.stride()
  while @line < @layout.height {
    band_start = @layout.band_start(@line / 32)
    line_cells = u32(1) << (@line % 32)
    for column in @column..stride {
      cells = @remaining[band_start + column] & line_cells
      if cells != 0 {
        @column = column
        return Patch { word: band_start + column, cells }
      }
    }

    @line += 1
    @column = 0
  }

  none
}

// Moves the cells that are connected to start out of the board, and sets chamber to them. No cell
// is in two of its patches, which also serve as the queue.
fn flood(edit board: [u32], stride: Size, start: Patch, edit chamber: Patches) {
  chamber.clear()
  chamber.make_room(1)
  claim_cells(edit board, start, edit chamber)
  var done: Size = 0
  while done < chamber.size {
    Patch { word, cells } = chamber.items()[done]
    filled = Patch { word, cells: flood_word(cells, board[word]) }
    board[word] &= ~filled.cells
    chamber.set(done, filled)
    done += 1

    chamber.make_room(4)
    claim_cells(edit board, filled.over_top(stride), edit chamber)
    claim_cells(edit board, filled.over_left(), edit chamber)
    claim_cells(edit board, filled.over_right(), edit chamber)
    claim_cells(edit board, filled.over_bottom(stride), edit chamber)
  }
}

inline fn claim_cells(edit board: [u32], patch: Patch, edit chamber: Patches) {
  cells = board[patch.word] & patch.cells
  board[patch.word] ^= cells
  chamber.push_if(cells != 0, Patch { word: patch.word, cells })
}

// Returns start, with the open cells that can be reached from it without leaving the word.
inline fn flood_word(start: u32, open: u32) -> u32 {
  var cells = start
  loop {
    grown = cells | (spread(cells) & open)
    if grown == cells { return cells }
    cells = grown
  }
}
