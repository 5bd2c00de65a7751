// Returns each chamber's first cell and its size.
fn chambers_in(drawing: Str) -> List<(Point, Int)> {
  lines = drawing.lines()
  layout = Layout { width: lines[0].size, height: lines.size }
  var board = layout.empty_board()
  for y, line in lines {
    for x, symbol in line.bytes {
      patch = layout.patch_at(Point { x, y })
      if symbol == '.' { board[patch.word] |= patch.cells }
    }
  }

  chambers = Chambers.of(layout, board)
  tallies = chambers.tally(layout.empty_board())
  List.filled_by(chambers.count(), n => (chambers.first_point(Id(n)), tallies[n].cells))
}

test "a diagonal doesn't join two chambers, and nor do the ends of two bands" {
  expect chambers_in("#######.#\n.#######.\n#########")
    == [(Point { x: 7, y: 0 }, 1), (Point { x: 0, y: 1 }, 1), (Point { x: 8, y: 1 }, 1)]
}

test "a chamber may double back, and chambers come in reading order" {
  drawing = """
    ############.
    .#.........##
    .#########.##
    .#.........##
    .#.##########
    .#.####.#####
    .#.##########
    .#.##########
    ...##########
    """

  expect chambers_in(drawing)
    == [(Point { x: 12, y: 0 }, 1), (Point { x: 0, y: 1 }, 33), (Point { x: 7, y: 5 }, 1)]
}

fn Layout.dig_line(self, edit board: [u32], from: Point, to: Point) {
  for y in from.y..=to.y {
    for x in from.x..=to.x {
      patch = @patch_at(Point { x, y })
      board[patch.word] |= patch.cells
    }
  }
}

test "two shafts through every strip become one chamber when the last strip joins them" {
  layout = Layout { width: 64, height: 8200 }
  expect layout.share_count() > 1
  var floor = layout.empty_board(), dug = layout.empty_board()
  layout.dig_line(edit floor, Point { x: 10, y: 2 }, Point { x: 10, y: 8190 })
  layout.dig_line(edit floor, Point { x: 20, y: 1 }, Point { x: 20, y: 8190 })
  var chambers = Chambers.of(layout, floor)
  expect chambers.tally(dug).map(tally => tally.cells) == [8190, 8189]
  expect chambers.chamber_at(Point { x: 10, y: 5000 }) == 1

  (left, right) = (Point { x: 11, y: 8190 }, Point { x: 19, y: 8190 })
  layout.dig_line(edit floor, left, right)
  layout.dig_line(edit dug, left, right)
  chambers.add([layout.patch_at(left).word / 16, layout.patch_at(right).word / 16], dug, floor)
  expect chambers.count() == 1 and chambers.first_point(0) == Point { x: 20, y: 1 }
  expect chambers.extent_of(0) == Extent { left: 10, right: 20, top: 1, bottom: 8190 }
}
