test "a cell keeps its label when another in its block gets one" (first: u32, second: u32) {
  (a, b) = (Point { x: 1, y: 1 }, Point { x: 2, y: 1 })
  label = each(first, 0, u32.max_value())
  var labels = Labels(Layout { width: 5, height: 5 })
  labels.set(a, label)
  labels.set(b, second)
  expect labels.get(a) == label and labels.get(b) == second
}
