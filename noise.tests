import ./points { Point }

const square = Layout { width: 200, height: 200 }

fn floor_count(board: [u32]) -> Int {
  var count = 0
  for y in 0..square.height {
    for x in 0..square.width { count += Int(square.has(board, Point { x, y })) }
  }

  count
}

// This is SplitMix64's published first output for the seed 0.
expect Noise(0).at(1, 0) == 0xe220_a839_7b1d_cdaf

test "the share of rock is within a percent of what was asked for" {
  percent = each(1, 25, 48, 50, 99)
  rock = 40_000 - floor_count(Noise(7).floor(square, percent))
  expect (rock - 400 * percent).abs() < 400
}

test "0 percent is all floor, and 100 is all rock" (seed: u64) {
  expect floor_count(Noise(seed).floor(square, 0)) == 40_000
  expect floor_count(Noise(seed).floor(square, 100)) == 0
}

test "neighboring seeds disagree on about half of the cells" {
  seed: u64 = each(0, 1, 1000)
  a = Noise(seed).floor(square, 50)
  b = Noise(seed + 1).floor(square, 50)
  expect 19_500 < floor_count(List.filled_by(a.size, word => a[word] ^ b[word])) < 20_500
}
