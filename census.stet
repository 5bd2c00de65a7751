// The chambers and their sizes, for the stages before any digging. The doors count as shut.
import ./chambers { Chambers, Id }
import ./points { Point }
import ./strips { Tally }
import ./terrain { Terrain }

// There's a tally for each chamber.
pub type Census { pub readonly chambers: Chambers, pub readonly tallies: List<Tally> }

pub fn Census.of(terrain: Terrain) -> Census {
  layout = terrain.locks.layout
  chambers = if terrain.locks.has_doors() {
    Chambers.of(layout, layout.without(terrain.floor, terrain.locks.doors))
  } else {
    Chambers.of(layout, terrain.floor)
  }

  Census { tallies: chambers.tally(terrain.locks.floor), chambers }
}

// Turns some chambers into rock, and numbers the rest afresh. None of them can have locked floor.
pub fn Census.fill(edit self, edit terrain: Terrain, is_filled: [Bool]) {
  claim terrain.locks == old terrain.locks

  for patches in @chambers.remove(is_filled) { terrain.fill(patches) }

  // Which chambers stay is too random to predict, so this has no branch.
  var count: Size = 0
  for chamber in 0..is_filled.size {
    @tallies[count] = @tallies[chamber]
    count += Int(not is_filled[chamber])
  }

  @tallies.truncate(count)
}

// Returns the first cell of the largest chamber, or of the first in a tie. There has to be one.
pub fn Census.main_cell(self) -> Point {
  largest = @tallies.find_min_by(tally => -tally.cells) else panic("there's no floor")
  @chambers.first_point(Id(largest))
}

// Digging would put the tallies out of date, so it gets just the chambers.
pub fn Census.into_chambers(take self) -> Chambers { @chambers }
