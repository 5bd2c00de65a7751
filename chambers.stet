// Keeps track of the chambers as the floor changes. A chamber is all the floor that can be reached
// from one cell by steps up, down, left and right.
//
// The strips do most of the work, side by side. What's left is to join their fragments across the
// seams.
import parallel
import ./blocks { Block, Patches }
import ./boards { Layout }
import ./points { Point }
import ./strips { Bounds, Fragment, Strip, Tally }

// The chambers are numbered in the reading order of their first cells, afresh after each change.
pub type Id = strips.Id

// The first and last columns and rows that a chamber is in.
pub data Extent { left: Size, right: Size, top: Size, bottom: Size }

pub inline fn Extent.block_count(self) -> Size {
  (@right / 16 - @left / 16 + 1) * (@bottom / 32 - @top / 32 + 1)
}

pub type Chambers {
  layout: Layout,
  strips: List<Strip>,
  // The number of blocks in each strip but the last.
  strip_size: Size,
  // The fragments of all the strips are numbered in one sequence, in which each strip's start here.
  first_fragments: List<Size> = [],
  chamber_of_fragment: List<Id> = [],
  bounds: List<Bounds> = [],
}

pub fn Chambers.of(layout: Layout, floor: [u32]) -> Chambers {
  strip_size = layout.band_count().ceil_div(layout.share_count()) * layout.stride() / 16
  (start, end) = (layout.band_start(0) / 16, layout.band_start(layout.band_count()) / 16)
  all_strips = parallel.filled_by((end - start).ceil_div(strip_size), n => {
    Strip.of(layout, floor, start + n * strip_size, min(start + (n + 1) * strip_size, end))
  })

  var chambers = Chambers { layout, strips: all_strips, strip_size }
  chambers.join_fragments()
  chambers
}

// Adds the cells that were dug, and joins the chambers that they touch. They have to be in floor
// already, and in exactly the blocks that are listed.
pub fn Chambers.add(edit self, dug_blocks: [Size], dug: [u32], floor: [u32]) {
  @strips.parallel_each((_, edit strip) => strip.add(dug_blocks, dug, floor))
  @join_fragments()
}

// Counts each chamber's cells, and those of them that are locked. This is only right before any
// digging.
pub fn Chambers.tally(self, locked: [u32]) -> List<Tally> {
  var tallies = List.filled(@count(), Tally {})
  for n, fragments in parallel.map(@strips, strip => strip.tally(locked)) {
    for fragment, tally in fragments {
      edit total = tallies[@chamber_of_fragment[@first_fragments[n] + fragment]]
      total.cells += tally.cells
      total.locked_cells += tally.locked_cells
    }
  }

  tallies
}

// Forgets some chambers, and returns their cells. This too has to come before any digging.
pub fn Chambers.remove(edit self, is_removed: [Bool]) -> List<Patches> {
  is_fragment_removed = @chamber_of_fragment.map(chamber => is_removed[chamber])
  var removed = List.filled(@strips.size, Patches())
  first_fragments = @first_fragments[..]
  edit all_strips = @strips[..]
  parallel.each_index(all_strips.size, n => {
    removed[n] = all_strips[n].remove(is_fragment_removed[first_fragments[n]..])
  })

  var new_ids = List.filled(@count(), Id(0)), count: Size = 0
  for chamber in 0..@count() {
    new_ids[chamber] = Id(count)
    @bounds[count] = @bounds[chamber]
    count += Int(not is_removed[chamber])
  }

  @bounds.truncate(count)
  @chamber_of_fragment.retain(chamber => not is_removed[chamber])
  for edit chamber in @chamber_of_fragment { chamber = new_ids[chamber] }
  _ = @number_fragments()
  removed
}

pub inline fn Chambers.count(self) -> Size { @bounds.size }

pub inline fn Chambers.first_point(self, chamber: Id) -> Point {
  @bounds[chamber].first_cell.point()
}

pub inline fn Chambers.extent_of(self, chamber: Id) -> Extent {
  Bounds { first_cell, left, right, bottom } = @bounds[chamber]
  Extent { left, right, top: first_cell.point().y, bottom }
}

// The cell has to be floor.
pub fn Chambers.chamber_at(self, point: Point) -> Id {
  bit = @layout.bit_of(point)
  n = @strip_at(bit.word / 16)
  @chamber_of_fragment[@first_fragments[n] + @strips[n].fragment_at(bit.word, bit.mask)]
}

// Returns a chamber's cells in a block.
pub inline fn Chambers.cells_of(self, chamber: Id, block: Size) -> Block {
  n = @strip_at(block)
  chamber_of_fragment = @chamber_of_fragment[@first_fragments[n]..]
  @strips[n].cells_where(block, fragment => chamber_of_fragment[fragment] == chamber)
}

// Lowers least and raises greatest, for each block, until they cover the chambers that are in it.
pub fn Chambers.find_ranges(self, edit least: [Id], edit greatest: [Id]) {
  edit all_least = least[@strips[0].first_block..]
  edit all_greatest = greatest[@strips[0].first_block..]
  size = @strip_size
  parallel.each_index(@strips.size, n => {
    edit lows = all_least.chunk_up_to(n, size)
    edit highs = all_greatest.chunk_up_to(n, size)
    (chamber_of_fragment, first_block) =
      (@chamber_of_fragment[@first_fragments[n]..], @strips[n].first_block)
    @strips[n].each_piece((fragment, block) => {
      lows[block - first_block] = min(lows[block - first_block], chamber_of_fragment[fragment])
      highs[block - first_block] = max(highs[block - first_block], chamber_of_fragment[fragment])
    })
  })
}

inline fn Chambers.strip_at(self, block: Size) -> Size {
  if @strips.size == 1 { 0 } else { (block - @strips[0].first_block) / @strip_size }
}

// Returns how many fragments there are.
fn Chambers.number_fragments(edit self) -> Size {
  var count: Size = 0
  @first_fragments = @strips.map(strip => replace(edit count, count + strip.fragments.size))
  count
}

// The fragments are in reading order, so a chamber's earliest fragment has its first cell.
fn Chambers.join_fragments(edit self) {
  claim terminates

  var parents = List.filled_by(@number_fragments(), fragment => Id(fragment))
  for n in 1..@strips.size {
    for crossing, upper_fragment in @strips[n - 1].fragments_going_down {
      a = root_of(edit parents, @first_fragments[n - 1] + upper_fragment)
      b = root_of(edit parents, @first_fragments[n] + @strips[n].fragments_going_up[crossing])
      parents[max(a, b)] = Id(min(a, b))
    }
  }

  // Each fragment's parent is earlier, so it has been replaced by its chamber by the time it's
  // needed.
  @bounds.clear()
  @bounds.reserve_exact(parents.size)
  for n, strip in @strips {
    for index, Fragment { bounds, .. } in strip.fragments {
      fragment = @first_fragments[n] + index
      if parents[fragment] == fragment {
        parents[fragment] = Id(@bounds.size)
        @bounds.push(bounds)
      } else {
        chamber = parents[parents[fragment]]
        parents[fragment] = chamber
        @bounds[chamber] = @bounds[chamber].including(bounds)
      }
    }
  }

  @chamber_of_fragment = parents
}

fn root_of(edit parents: [Id], start: Size) -> Size {
  proved require every fragment, parent in parents { parent <= fragment }
  claim every fragment, parent in parents { parent <= fragment }

  var fragment = start
  while parents[fragment] != fragment {
    decreases fragment

    parents[fragment] = parents[parents[fragment]]
    fragment = parents[fragment]
  }

  fragment
}
