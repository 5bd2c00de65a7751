// Applies a rule to all cells at once.
//
// A count is kept as four words, one for each of its binary digits, so each logic instruction works
// on the 32 cells of a word. A vector holds 8 words with AVX2, and 16 with AVX-512.
import ./boards { Layout }
import ./growth { makes_floor }
import ./rules { Rule }

// A count for each cell of a word.
data SmallCounts { ones: u32, twos: u32 }
data WordCounts { ones: u32, twos: u32, fours: u32, eights: u32 }

// A word and the ones directly above and below it.
data Stack { above: u32, middle: u32, below: u32 }

// A rule, indexed by the number of neighbors that are floor. An entry is all ones if the cell will
// be floor, and otherwise zero.
data Outcomes { of_rock: [u32; 9], of_floor: [u32; 9] }

// Writes the floor that the rule makes into next, for every word of the map, except that locked
// cells keep their state. It leaves the words around the map alone.
pub simd fn step(
  rule: Rule,
  stride: Size,
  floor: [u32],
  locked: [u32],
  passable: [u32],
  edit next: [u32],
) {
  require next.size == floor.size, locked.size == floor.size, passable.size == floor.size
  require stride % 16 == 0, floor.size % 16 == 0
  claim every word in stride + 16..floor.size - stride - 16 {
    is_next_word(rule, floor, stride, word, next[word], passable[word] & ~locked[word])
  }

  claim every word in 0..floor.size {
    if obeys(old next[word], locked[word], passable[word]) {
      obeys(next[word], locked[word], passable[word])
    }
  }

  outcomes = outcomes_of(rule)
  for start in stride + 16..floor.size - stride - 16 by 16 {
    above = floor[start - stride - 1..start - stride + 17]
    middle = floor[start - 1..start + 17]
    below = floor[start + stride - 1..start + stride + 17]
    (may_be_floor, must_be_floor) = (passable[start..start + 16], locked[start..start + 16])
    var block = [u32(0); 16]
    for x in 0..16 {
      invariant every k in 0..x {
        is_next_word(
          rule,
          floor,
          stride,
          start + k,
          block[k],
          passable[start + k] & ~locked[start + k],
        )
      }

      left = Stack { above: above[x], middle: middle[x], below: below[x] }
      center = Stack { above: above[x + 1], middle: middle[x + 1], below: below[x + 1] }
      right = Stack { above: above[x + 2], middle: middle[x + 2], below: below[x + 2] }
      block[x] =
        (next_word(rule, outcomes, left, center, right) & may_be_floor[x]) | must_be_floor[x]
    }

    next[start..start + 16].copy_from(block)
  }
}

inline fn next_word(
  rule: Rule,
  outcomes: Outcomes,
  left: Stack,
  center: Stack,
  right: Stack,
) -> u32 {
  proved require stands_for(outcomes, rule)
  claim every bit in 0..32 { follows_rule(rule, left, center, right, result, bit) }

  counts = count_neighbors(left, center, right)
  cells = decide(outcomes, center.middle, counts)
  prove every bit in 0..32 { follows_rule(rule, left, center, right, cells, bit) } by {
    outcome_is_the_rules(outcomes, rule, has_bit(center.middle, bit), count_at(counts, bit), bit)
  }

  cells
}

inline fn outcomes_of(rule: Rule) -> Outcomes {
  claim stands_for(result, rule)

  var outcomes = Outcomes { of_rock: [0; 9], of_floor: [0; 9] }
  for floors in 0..9 {
    rocks = 8 - floors
    outcomes.of_rock[floors] = u32((rule.survival >> rocks) & 1) -% 1
    outcomes.of_floor[floors] = u32((rule.birth >> rocks) & 1) -% 1
  }

  outcomes
}

// Counts the set cells around each cell of the center's middle word.
inline fn count_neighbors(left: Stack, center: Stack, right: Stack) -> WordCounts {
  claim every bit in 0..32 {
    count_at(result, bit) == 8 - rocks_around(left, center, right, bit)
  } by bits

  left_sums = add(left.upper(), left.middle, left.lower())
  right_sums = add(right.upper(), right.middle, right.lower())
  ends = add(center.upper(), center.lower(), 0)

  ones = add(left_sums.ones, ends.ones, right_sums.ones)
  twos = add(left_sums.twos, ends.twos, right_sums.twos)
  carry = ones.twos & twos.ones
  WordCounts {
    ones: ones.ones,
    twos: ones.twos ^ twos.ones,
    fours: twos.twos ^ carry,
    eights: twos.twos & carry,
  }
}

// These two give each cell the value of its neighbor on one side.
inline fn Stack.upper(self) -> u32 { (@middle <<% 1) | (@above >> 31) }

inline fn Stack.lower(self) -> u32 { (@middle >> 1) | (@below <<% 31) }

inline fn add(a: u32, b: u32, c: u32) -> SmallCounts {
  SmallCounts { ones: a ^ b ^ c, twos: (a & b) | ((a ^ b) & c) }
}

inline fn choose(condition: u32, if_set: u32, if_clear: u32) -> u32 {
  if_clear ^ (condition & (if_set ^ if_clear))
}

// Looks up each cell's outcome, by halving the candidates with each digit of its count.
inline fn decide(outcomes: Outcomes, floor: u32, counts: WordCounts) -> u32 {
  claim every bit in 0..32 {
    if count_at(counts, bit) <= 8 {
      has_bit(result, bit) == outcome_at(outcomes, has_bit(floor, bit), count_at(counts, bit), bit)
    }
  }

  zero_or_one = outcomes.of_pair(0, floor, counts.ones)
  two_or_three = outcomes.of_pair(2, floor, counts.ones)
  four_or_five = outcomes.of_pair(4, floor, counts.ones)
  six_or_seven = outcomes.of_pair(6, floor, counts.ones)
  under_eight = choose(
    counts.fours,
    choose(counts.twos, six_or_seven, four_or_five),
    choose(counts.twos, two_or_three, zero_or_one),
  )

  choose(counts.eights, outcomes.of_count(8, floor), under_eight)
}

inline fn Outcomes.of_pair(self, even: Size, floor: u32, is_odd: u32) -> u32 {
  require even < 8

  choose(is_odd, @of_count(even + 1, floor), @of_count(even, floor))
}

inline fn Outcomes.of_count(self, count: Size, floor: u32) -> u32 {
  require count <= 8

  choose(floor, @of_floor[count], @of_rock[count])
}

// The claims above are written in terms of these definitions.

// 1 if a cell is rock, and otherwise 0. The cell is counted from the top of the middle word, and
// may be one step outside it.
spec fn rock_at(stack: Stack, y: Int) -> Int {
  word = if y < 0 { stack.above } else if y < 32 { stack.middle } else { stack.below }
  if has_bit(word, y.floor_mod(32)) { 0 } else { 1 }
}

spec fn rocks_around(left: Stack, center: Stack, right: Stack, y: Int) -> Int {
  rock_at(left, y - 1)
    + rock_at(center, y - 1)
    + rock_at(right, y - 1)
    + rock_at(left, y)
    + rock_at(right, y)
    + rock_at(left, y + 1)
    + rock_at(center, y + 1)
    + rock_at(right, y + 1)
}

// Whether a cell of next is what the rule makes of that cell of the center's middle word.
spec fn follows_rule(
  rule: Rule,
  left: Stack,
  center: Stack,
  right: Stack,
  next: u32,
  bit: Int,
) -> Bool {
  rocks = rocks_around(left, center, right, bit)
  has_bit(next, bit) == makes_floor(rule, has_bit(center.middle, bit), rocks)
}

// Whether a word has all of its locked floor, and no floor where it can't.
pub spec fn obeys(floor: u32, locked: u32, passable: u32) -> Bool {
  locked & ~floor == 0 and floor & ~passable == 0
}

// Whether each of the free cells of next is what the rule makes of that cell of the floor's word.
pub spec fn is_next_word(
  rule: Rule,
  floor: [u32],
  stride: Int,
  word: Int,
  next: u32,
  free: u32,
) -> Bool {
  require 0 <= stride < word, word + stride + 1 < floor.size

  left = Stack {
    above: floor[word - 1 - stride],
    middle: floor[word - 1],
    below: floor[word - 1 + stride],
  }

  center = Stack { above: floor[word - stride], middle: floor[word], below: floor[word + stride] }
  right = Stack {
    above: floor[word + 1 - stride],
    middle: floor[word + 1],
    below: floor[word + 1 + stride],
  }

  every bit in 0..32 {
    if has_bit(free, bit) { follows_rule(rule, left, center, right, next, bit) }
  }
}

// The rocks among a cell's eight neighbors on the map.
pub spec fn rocks_beside(layout: Layout, floor: [u32], x: Int, y: Int) -> Int {
  8
    - Int(layout.holds(floor, x - 1, y - 1))
    - Int(layout.holds(floor, x, y - 1))
    - Int(layout.holds(floor, x + 1, y - 1))
    - Int(layout.holds(floor, x - 1, y))
    - Int(layout.holds(floor, x + 1, y))
    - Int(layout.holds(floor, x - 1, y + 1))
    - Int(layout.holds(floor, x, y + 1))
    - Int(layout.holds(floor, x + 1, y + 1))
}

// The bits around a cell's bit are its neighbors on the map.
pub proof fn cell_follows_rule(
  rule: Rule,
  layout: Layout,
  floor: [u32],
  next: u32,
  free: u32,
  x: Int,
  y: Int,
) {
  spec stride = layout.stride()
  spec word = layout.word_of(x, y)

  require floor.size == layout.word_count(), layout.is_inside_wall(x, y), has_bit(free, y % 32)
  require is_next_word(rule, floor, stride, word, next, free)

  claim has_bit(next, y % 32)
    == makes_floor(rule, layout.holds(floor, x, y), rocks_beside(layout, floor, x, y))

  stack_is_a_column(layout, floor, x - 1, y)
  stack_is_a_column(layout, floor, x, y)
  stack_is_a_column(layout, floor, x + 1, y)
}

proof fn stack_is_a_column(layout: Layout, floor: [u32], x: Int, y: Int) {
  require floor.size == layout.word_count(), 0 <= x < layout.width, 0 < y < layout.height - 1

  spec word = layout.word_of(x, y)
  spec stack = Stack {
    above: floor[word - layout.stride()],
    middle: floor[word],
    below: floor[word + layout.stride()],
  }

  claim rock_at(stack, y % 32 - 1) == 1 - Int(layout.holds(floor, x, y - 1))
  claim rock_at(stack, y % 32) == 1 - Int(layout.holds(floor, x, y))
  claim rock_at(stack, y % 32 + 1) == 1 - Int(layout.holds(floor, x, y + 1))
}

spec fn count_at(counts: WordCounts, bit: Int) -> Int {
  Int(has_bit(counts.ones, bit))
    + 2 * Int(has_bit(counts.twos, bit))
    + 4 * Int(has_bit(counts.fours, bit))
    + 8 * Int(has_bit(counts.eights, bit))
}

spec fn stands_for(outcomes: Outcomes, rule: Rule) -> Bool {
  every floors in 0..9 {
    outcomes.of_rock[floors] == all_bits(makes_floor(rule, false, 8 - floors))
      and outcomes.of_floor[floors] == all_bits(makes_floor(rule, true, 8 - floors))
  }
}

spec fn all_bits(is_set: Bool) -> u32 {
  if is_set { u32.max_value() } else { 0 }
}

spec fn outcome_at(outcomes: Outcomes, is_floor: Bool, floors: Int, bit: Int) -> Bool {
  require 0 <= floors <= 8

  has_bit(if is_floor { outcomes.of_floor[floors] } else { outcomes.of_rock[floors] }, bit)
}

proof fn outcome_is_the_rules(
  outcomes: Outcomes,
  rule: Rule,
  is_floor: Bool,
  floors: Int,
  bit: Int,
) {
  require stands_for(outcomes, rule), 0 <= floors <= 8, 0 <= bit < 32
  claim outcome_at(outcomes, is_floor, floors, bit) == makes_floor(rule, is_floor, 8 - floors)
}
