// The map has two bands, and its width ends partway through a block.
const map = Layout { width: 20, height: 40 }

type X = Int where 0 <= it < 20
type Y = Int where 0 <= it < 40

test "first_where finds the first wanted cell in reading order" (places: List<(X, Y)>) {
  cells = places.map(((x, y)) => Point { x, y })
  wanted = cells.filter(cell => cell.x % 3 != 0)
  expect map.first_where(map.board_of(cells), cell => cell.x % 3 != 0)
    == wanted.min_by(cell => (cell.y, cell.x))
}
