// Applies a rule to all cells at once.
//
// A count is kept as four words, one for each of its binary digits, so each logic instruction works
// on the 64 cells of a tile. The loop over tiles is vectorized, which makes that 256 with AVX2.
import ./rules { Rule }
import ./tiles { left_column, right_column }

// A count for each cell of a tile.
data SmallCounts { ones: u64, twos: u64 }
data TileCounts { ones: u64, twos: u64, fours: u64, eights: u64 }

// A tile and the ones directly above and below it.
data Stack { above: u64, middle: u64, below: u64 }

// A rule, indexed by the number of neighbors that are floor. An entry is all ones if the cell will
// be floor, and otherwise zero.
data Outcomes { of_rock: [u64; 9], of_floor: [u64; 9] }

// Writes the floor that the rule makes into next, for every tile of the map. It takes no notice of
// the outer wall, and leaves meaningless cells in the ring of tiles around the map.
pub simd fn step(rule: Rule, stride: Size, floor: [u64], edit next: [u64]) {
  require next.size == floor.size
  claim every tile in stride + 1..floor.size - stride - 1 {
    is_next_tile(rule, floor, stride, tile, next[tile])
  }

  outcomes = outcomes_of(rule)
  for tile in stride + 1..floor.size - stride - 1 {
    left = stack_at(floor, tile - 1, stride)
    center = stack_at(floor, tile, stride)
    right = stack_at(floor, tile + 1, stride)
    counts = count_neighbors(left, center, right)
    cells = decide(outcomes, center.middle, counts)
    prove every bit in 0..64 { follows_rule(rule, left, center, right, cells, bit) } by {
      outcome_is_the_rules(outcomes, rule, has_bit(center.middle, bit), count_at(counts, bit), bit)
    }

    next[tile] = cells
  }
}

inline fn outcomes_of(rule: Rule) -> Outcomes {
  claim stands_for(result, rule)

  var outcomes = Outcomes { of_rock: [0; 9], of_floor: [0; 9] }
  for floors in 0..9 {
    rocks = 8 - floors
    outcomes.of_rock[floors] = u64((rule.survival >> rocks) & 1) -% 1
    outcomes.of_floor[floors] = u64((rule.birth >> rocks) & 1) -% 1
  }

  outcomes
}

inline fn stack_at(board: [u64], tile: Size, stride: Size) -> Stack {
  require stride <= tile, tile + stride < board.size

  Stack { above: board[tile - stride], middle: board[tile], below: board[tile + stride] }
}

// Counts the set cells around each cell of the center's middle tile.
inline fn count_neighbors(left: Stack, center: Stack, right: Stack) -> TileCounts {
  claim every bit in 0..64 {
    count_at(result, bit) == 8 - rocks_around(left, center, right, bit % 8, bit / 8)
  } by bits

  // Add up each column of three first, and then move those sums sideways.
  left_sums = add(left.upper(), left.middle, left.lower())
  sums = add(center.upper(), center.middle, center.lower())
  right_sums = add(right.upper(), right.middle, right.lower())
  ends = add(center.upper(), center.lower(), 0)

  ones =
    add(from_left(left_sums.ones, sums.ones), ends.ones, from_right(sums.ones, right_sums.ones))
  twos =
    add(from_left(left_sums.twos, sums.twos), ends.twos, from_right(sums.twos, right_sums.twos))
  carry = ones.twos & twos.ones
  TileCounts {
    ones: ones.ones,
    twos: ones.twos ^ twos.ones,
    fours: twos.twos ^ carry,
    eights: twos.twos & carry,
  }
}

// These four give each cell the value of its neighbor on one side.
inline fn Stack.upper(self) -> u64 { (@middle <<% 8) | (@above >> 56) }

inline fn Stack.lower(self) -> u64 { (@middle >> 8) | (@below <<% 56) }

inline fn from_left(left: u64, tile: u64) -> u64 { choose(left_column, left >> 7, tile <<% 1) }

inline fn from_right(tile: u64, right: u64) -> u64 { choose(right_column, right <<% 7, tile >> 1) }

inline fn add(a: u64, b: u64, c: u64) -> SmallCounts {
  SmallCounts { ones: a ^ b ^ c, twos: (a & b) | ((a ^ b) & c) }
}

inline fn choose(condition: u64, if_set: u64, if_clear: u64) -> u64 {
  if_clear ^ (condition & (if_set ^ if_clear))
}

// Looks up each cell's outcome, by halving the candidates with each digit of its count.
inline fn decide(outcomes: Outcomes, floor: u64, counts: TileCounts) -> u64 {
  claim every bit in 0..64 {
    if count_at(counts, bit) <= 8 {
      has_bit(result, bit) == outcome_at(outcomes, has_bit(floor, bit), count_at(counts, bit), bit)
    }
  }

  zero_or_one = outcomes.of_pair(0, floor, counts.ones)
  two_or_three = outcomes.of_pair(2, floor, counts.ones)
  four_or_five = outcomes.of_pair(4, floor, counts.ones)
  six_or_seven = outcomes.of_pair(6, floor, counts.ones)
  under_eight = choose(
    counts.fours,
    choose(counts.twos, six_or_seven, four_or_five),
    choose(counts.twos, two_or_three, zero_or_one),
  )

  choose(counts.eights, outcomes.of_count(8, floor), under_eight)
}

inline fn Outcomes.of_pair(self, even: Size, floor: u64, is_odd: u64) -> u64 {
  require even < 8

  choose(is_odd, @of_count(even + 1, floor), @of_count(even, floor))
}

inline fn Outcomes.of_count(self, count: Size, floor: u64) -> u64 {
  require count <= 8

  choose(floor, @of_floor[count], @of_rock[count])
}

// The claims above are written in terms of these definitions.

// 1 if a cell is rock, and otherwise 0. The cell is counted from the top left of the center's
// middle tile, and may be one step outside it.
spec fn rock_at(left: Stack, center: Stack, right: Stack, x: Int, y: Int) -> Int {
  stack = if x < 0 { left } else if x < 8 { center } else { right }
  tile = if y < 0 { stack.above } else if y < 8 { stack.middle } else { stack.below }
  if has_bit(tile, y.floor_mod(8) * 8 + x.floor_mod(8)) { 0 } else { 1 }
}

spec fn rocks_around(left: Stack, center: Stack, right: Stack, x: Int, y: Int) -> Int {
  rock_at(left, center, right, x - 1, y - 1)
    + rock_at(left, center, right, x, y - 1)
    + rock_at(left, center, right, x + 1, y - 1)
    + rock_at(left, center, right, x - 1, y)
    + rock_at(left, center, right, x + 1, y)
    + rock_at(left, center, right, x - 1, y + 1)
    + rock_at(left, center, right, x, y + 1)
    + rock_at(left, center, right, x + 1, y + 1)
}

// Whether a cell of next is what the rule makes of that cell of the center's middle tile.
spec fn follows_rule(
  rule: Rule,
  left: Stack,
  center: Stack,
  right: Stack,
  next: u64,
  bit: Int,
) -> Bool {
  rocks = rocks_around(left, center, right, bit % 8, bit / 8)
  has_bit(next, bit) == makes_floor(rule, has_bit(center.middle, bit), rocks)
}

spec fn makes_floor(rule: Rule, is_floor: Bool, rocks: Int) -> Bool {
  not has_bit(if is_floor { rule.birth } else { rule.survival }, rocks)
}

spec fn is_next_tile(rule: Rule, floor: [u64], stride: Int, tile: Int, next: u64) -> Bool {
  require 0 <= stride < tile, tile + stride + 1 < floor.size

  left = Stack {
    above: floor[tile - 1 - stride],
    middle: floor[tile - 1],
    below: floor[tile - 1 + stride],
  }

  center = Stack { above: floor[tile - stride], middle: floor[tile], below: floor[tile + stride] }
  right = Stack {
    above: floor[tile + 1 - stride],
    middle: floor[tile + 1],
    below: floor[tile + 1 + stride],
  }

  every bit in 0..64 { follows_rule(rule, left, center, right, next, bit) }
}

spec fn count_at(counts: TileCounts, bit: Int) -> Int {
  Int(has_bit(counts.ones, bit))
    + 2 * Int(has_bit(counts.twos, bit))
    + 4 * Int(has_bit(counts.fours, bit))
    + 8 * Int(has_bit(counts.eights, bit))
}

spec fn stands_for(outcomes: Outcomes, rule: Rule) -> Bool {
  every floors in 0..9 {
    outcomes.of_rock[floors] == all_bits(makes_floor(rule, false, 8 - floors))
      and outcomes.of_floor[floors] == all_bits(makes_floor(rule, true, 8 - floors))
  }
}

spec fn all_bits(is_set: Bool) -> u64 {
  if is_set { u64.max_value() } else { 0 }
}

spec fn outcome_at(outcomes: Outcomes, is_floor: Bool, floors: Int, bit: Int) -> Bool {
  require 0 <= floors <= 8

  has_bit(if is_floor { outcomes.of_floor[floors] } else { outcomes.of_rock[floors] }, bit)
}

proof fn outcome_is_the_rules(
  outcomes: Outcomes,
  rule: Rule,
  is_floor: Bool,
  floors: Int,
  bit: Int,
) {
  require stands_for(outcomes, rule), 0 <= floors <= 8, 0 <= bit < 64
  claim outcome_at(outcomes, is_floor, floors, bit) == makes_floor(rule, is_floor, 8 - floors)
}
