// Returns each chamber's first cell and its size. The drawing is a rectangle.
fn chambers_in(drawing: Str) -> List<(Point, Int)> {
  require drawing.lines().all(line => line.size == drawing.lines()[0].size)

  lines = drawing.lines()
  layout = Layout { width: lines[0].size, height: lines.size }
  var floor = List<Point>()
  for y, line in lines {
    for x, symbol in line.bytes {
      if symbol == '.' { floor.push(Point { x, y }) }
    }
  }

  chambers = Chambers.of(layout, layout.board_of(floor))
  tallies = chambers.tally(layout.empty_board())
  List.filled_by(chambers.count(), n => (chambers.first_point(Id(n)), tallies[n].cells))
}

test "a diagonal doesn't join two chambers, and nor do the ends of two bands" {
  expect chambers_in("#######.#\n.#######.\n#########")
    == [(Point { x: 7, y: 0 }, 1), (Point { x: 0, y: 1 }, 1), (Point { x: 8, y: 1 }, 1)]
}

test "a chamber may double back, and chambers come in reading order" {
  drawing = """
    ############.
    .#.........##
    .#########.##
    .#.........##
    .#.##########
    .#.####.#####
    .#.##########
    .#.##########
    ...##########
    """

  expect chambers_in(drawing)
    == [(Point { x: 12, y: 0 }, 1), (Point { x: 0, y: 1 }, 33), (Point { x: 7, y: 5 }, 1)]
}

test "two shafts through every strip become one chamber when the last strip joins them" {
  layout = Layout { width: 64, height: 8200 }
  expect layout.share_count() > 1
  shafts = List.filled_by(8189, n => Point { x: 10, y: 2 + n })
    + List.filled_by(8190, n => Point { x: 20, y: 1 + n })
  var chambers = Chambers.of(layout, layout.board_of(shafts))
  expect chambers.tally(layout.empty_board()).map(tally => tally.cells) == [8190, 8189]
  expect chambers.chamber_at(Point { x: 10, y: 5000 }) == 1

  passage = List.filled_by(9, n => Point { x: 11 + n, y: 8190 })
  dug_blocks: List<Size> = [passage[0], passage[8]].map(end => layout.bit_of(end).word / 16)
  chambers.add(dug_blocks, layout.board_of(passage), layout.board_of(shafts + passage))
  expect chambers.count() == 1 and chambers.first_point(0) == Point { x: 20, y: 1 }
  expect chambers.extent_of(0) == Extent { left: 10, right: 20, top: 1, bottom: 8190 }
}
