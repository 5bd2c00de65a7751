test "a drawing locks only its rock and its floor" {
  expect Room.draw(10, 20, "#? .\r\n\n.\n").locks == [
    Lock { at: Point { x: 10, y: 20 }, cell: :rock },
    Lock { at: Point { x: 13, y: 20 }, cell: :floor },
    Lock { at: Point { x: 10, y: 22 }, cell: :floor },
  ]
}

expect Room.draw(3, 4, "?+").locks == [Lock { at: Point { x: 4, y: 4 }, cell: :door }]
expect Room.draw(0, 0, "").locks.is_empty()
expect Room.draw(5, 5, "###\n#.x") fails InvalidDrawing { line: 2, column: 3 }
expect Room.draw(5, 5, "#█") fails InvalidDrawing { line: 1, column: 2 }
expect "{InvalidDrawing { line: 2, column: 3 }}".starts_with("line 2, column 3 of ")
