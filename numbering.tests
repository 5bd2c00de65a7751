import ./tests/helpers { at }

const map = Layout { width: 40, height: 40 }

// There are three chambers. The last two touch at a corner, and one of them is in three blocks.
fn numbered_from(starts: [Point], largest: Size) -> Numbering? {
  floor = [at(1, 1), at(2, 1), at(15, 31), at(16, 31), at(16, 32), at(14, 30)]
  Numbering.of(map, map.board_of(floor), starts, largest)
}

test "each chamber gets the number of its start, whichever is left unflooded" {
  numbering = try numbered_from([at(2, 1), at(14, 30), at(16, 32)], each(0..3))
  expect numbering.area_at(at(1, 1)) == 0 and numbering.area_at(at(14, 30)) == 1
  expect numbering.area_at(at(15, 31)) == 2 and numbering.area_at(at(15, 30)) is none
}

// These are the checks that generate makes on every cave that has doors.
test "a chamber can't be left out, or have two numbers" {
  largest = each(0, 1)
  expect numbered_from([at(1, 1), at(14, 30)], largest) is none
  expect numbered_from([at(1, 1), at(14, 30), at(15, 31), at(16, 32)], largest) is none
  expect numbered_from([at(1, 1), at(14, 30), at(2, 1)], largest) is none
}
