// Hand-drawn rooms, whose cells are locked in place.
import ./points { Point }

// A door is floor that a game can shut.
pub type Cell = rock | floor | door

pub data Lock { at: Point, cell: Cell }

// The cells needn't form any particular shape, so an editor can list them directly.
pub data Room { locks: List<Lock> }

// A drawing may start outside the map, on any side. These limits only keep its cells' positions
// within an Int.
pub type Coordinate = Int where -(1 << 62) <= it <= 1 << 62

// The line and the column count from 1, within the drawing.
pub data InvalidDrawing { line: Int, column: Int }

InvalidDrawing is Shown {
  fn text(self) -> Text {
    "line {@line}, column {@column} of the room's drawing isn't a #, a dot, a +, a ? or a space"
  }
}

// Reads a drawing whose top left corner goes at (left, top). A # is locked rock, a dot is locked
// floor and a + is a door. A ? or a space is left to the cave, as is whatever lies past the end of
// a line.
pub fn Room.draw(left: Coordinate, top: Coordinate, drawing: Str) -> Room fails InvalidDrawing {
  spec lines = drawing.lines()

  claim never panics

  // Each #, dot and + locks its own cell, and nothing else is locked.
  claim if succeeds {
    every row, line in lines {
      every column, symbol in line.bytes {
        if symbol is '#' | '.' | '+' {
          any lock in result.locks { is_lock_for(lock, left + column, top + row, symbol) }
        }
      }
    }
  }

  claim if succeeds {
    every lock in result.locks {
      symbol_at(lines, lock.at.x - left, lock.at.y - top) == symbol_of(lock.cell)
    }
  }

  // A drawing is refused exactly when it has another symbol.
  claim fails == any line in lines {
    any symbol in line.bytes { symbol is not '#' | '.' | '+' | '?' | ' ' }
  }

  // The refusal points at such a symbol.
  claim if fails invalid {
    symbol_at(lines, invalid.column - 1, invalid.line - 1) is some(symbol)
      and symbol is not '#' | '.' | '+' | '?' | ' '
  }

  var locks = List<Lock>()
  for row, line in drawing.lines() {
    for column, symbol in line.bytes {
      at = Point { x: left + column, y: top + row }
      match symbol {
        '#' => locks.push(Lock { at, cell: :rock })
        '.' => locks.push(Lock { at, cell: :floor })
        '+' => locks.push(Lock { at, cell: :door })
        '?' | ' ' => {}
        else => fail InvalidDrawing { line: row + 1, column: column + 1 }
      }
    }
  }

  Room { locks }
}

spec fn symbol_of(cell: Cell) -> u8 {
  match cell {
    :rock => '#'
    :floor => '.'
    :door => '+'
  }
}

spec fn symbol_at(lines: [Str], column: Int, row: Int) -> u8? {
  (try lines.get(row)).bytes.get(column)
}

spec fn is_lock_for(lock: Lock, x: Int, y: Int, symbol: u8) -> Bool {
  lock.at.x == x and lock.at.y == y and symbol_of(lock.cell) == symbol
}
