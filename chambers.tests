// Returns each chamber's first cell and its size.
fn chambers_in(drawing: Str) -> List<(Point, Int)> {
  lines = drawing.lines()
  layout = Layout { width: lines[0].size, height: lines.size }
  var board = layout.empty_board()
  for y, line in lines {
    for x, symbol in line.bytes {
      patch = layout.patch_at(Point { x, y })
      if symbol == '.' { board[patch.word] |= patch.cells }
    }
  }

  chambers = Chambers.of(layout, board)
  tallies = chambers.tally(layout.empty_board())
  List.filled_by(chambers.count(), n => (chambers.first_point(Id(n)), tallies[n].cells))
}

test "a diagonal doesn't join two chambers, and nor do the ends of two bands" {
  expect chambers_in("#######.#\n.#######.\n#########")
    == [(Point { x: 7, y: 0 }, 1), (Point { x: 0, y: 1 }, 1), (Point { x: 8, y: 1 }, 1)]
}

test "a chamber may double back, and chambers come in reading order" {
  drawing = """
    ############.
    .#.........##
    .#########.##
    .#.........##
    .#.##########
    .#.####.#####
    .#.##########
    .#.##########
    ...##########
    """

  expect chambers_in(drawing)
    == [(Point { x: 12, y: 0 }, 1), (Point { x: 0, y: 1 }, 33), (Point { x: 7, y: 5 }, 1)]
}
