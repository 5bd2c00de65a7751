// Hand-drawn rooms, whose cells are locked in place.
import ./settings { Point }

pub type Cell = rock | floor

pub data Lock { at: Point, cell: Cell }

// The cells needn't form any particular shape, so an editor can list them directly.
pub data Room { locks: List<Lock> }

// The line and the column count from 1, within the drawing.
pub data InvalidDrawing { line: Int, column: Int }

InvalidDrawing is Shown {
  fn text(self) -> Text {
    "line {@line}, column {@column} of the room's drawing isn't a #, a dot, a ? or a space"
  }
}

// Reads a drawing whose top left corner goes at (left, top). A # is locked rock and a dot is locked
// floor. A ? or a space is left to the cave, as is whatever lies past the end of a line.
pub fn Room.draw(left: Size, top: Size, drawing: Str) -> Room fails InvalidDrawing {
  var locks = List<Lock>()
  for row, line in drawing.lines() {
    for column, symbol in line.bytes {
      at = Point { x: left + column, y: top + row }
      match symbol {
        '#' => locks.push(Lock { at, cell: :rock })
        '.' => locks.push(Lock { at, cell: :floor })
        '?' | ' ' => {}
        else => fail InvalidDrawing { line: row + 1, column: column + 1 }
      }
    }
  }

  Room { locks }
}
