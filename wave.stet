// A breadth-first search that moves all of a word's cells at once. Its front is a list of patches,
// so a step takes time for the front alone, however large the map is.
import ./patches { Patches }
import ./boards { Patch, spread }

// The wave may still enter the open cells. Between steps, no cell is arriving.
data Slot { open: u32, arriving: u32 }

pub type Wave { stride: Size, slots: List<Slot> }

// The wave stays on the board's cells.
pub fn Wave.new(stride: Size, board: [u32]) -> Wave {
  Wave { stride, slots: board.map(open => Slot { open, arriving: 0 }) }
}

// Keeps the wave out of these cells. Call this on its first front.
pub fn Wave.close(edit self, patches: [Patch]) {
  for patch in patches { @slots[patch.word].open &= ~patch.cells }
}

// Lets the wave into these cells again, so that another search can use it.
pub fn Wave.reopen(edit self, patches: [Patch]) {
  for patch in patches { @slots[patch.word].open |= patch.cells }
}

// Sets next to the open cells that are one step from the front, and closes them.
pub fn Wave.advance(edit self, front: [Patch], edit next: Patches) {
  next.clear()

  // A word gets at most one patch, and dropping a patch takes room for one more.
  next.make_room(min(5 * front.size, @slots.size + 1))
  for patch in front {
    @arrive(Patch { word: patch.word, cells: spread(patch.cells) }, edit next)
    @arrive(patch.over_top(@stride), edit next)
    @arrive(patch.over_left(), edit next)
    @arrive(patch.over_right(), edit next)
    @arrive(patch.over_bottom(@stride), edit next)
  }

  for index in 0..next.size {
    word = next.items()[index].word
    next.set(index, Patch { word, cells: replace(edit @slots[word].arriving, 0) })
  }
}

// Only the first cells to arrive at a word add it to next, so that it gets just one patch.
inline fn Wave.arrive(edit self, patch: Patch, edit next: Patches) {
  edit slot = @slots[patch.word]
  cells = slot.open & patch.cells
  next.push_if((cells != 0) & (slot.arriving == 0), patch)
  slot.open ^= cells
  slot.arriving |= cells
}
