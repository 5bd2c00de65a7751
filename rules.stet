// Rules that say what becomes of a cell, given the rocks among its eight neighbors.

// A set of counts from 0 to 8, in which bit n stands for n.
pub type Counts = u16 where it < 1 << 9

// Floor becomes rock if its count is in birth, and rock stays rock if its count is in survival.
// Every other cell becomes floor.
pub data Rule { birth: Counts, survival: Counts }

pub data InvalidRule { text: Text }

InvalidRule is Shown {
  fn text(self) -> Text { "\"{@text}\" isn't a rule such as B5678/S45678" }
}

// Reads the notation of Life-like automata, with rock as the living cell.
pub fn Rule.parse(text: Str) -> Rule fails InvalidRule {
  claim never panics

  (before, after) = text.cut('/')
  birth = parse_counts(before, "B") else fail InvalidRule { text }
  survival = parse_counts(after else "", "S") else fail InvalidRule { text }
  Rule { birth, survival }
}

fn parse_counts(half: Str, letter: Str) -> Counts? {
  digits = try half.strip_prefix(letter)
  var counts: u16 = 0
  for digit in digits.bytes {
    if digit is not '0'..='8' { return none }
    counts |= u16(1) << (digit - '0')
  }

  Counts.of(counts)
}

Rule is Shown {
  fn text(self) -> Text { "B{digits_of(@birth)}/S{digits_of(@survival)}" }
}

fn digits_of(counts: Counts) -> Text {
  var digits = ""
  for count in 0..=8 {
    if (counts >> count) & 1 == 1 { digits.add_int(count) }
  }

  digits
}

// B5678/S45678. Each cell joins the majority of its square of nine, which rounds the walls.
pub fn Rule.smooth() -> Rule { Rule { birth: 0b1_1110_0000, survival: 0b1_1111_0000 } }

// B05678/S45678. This also starts a pillar wherever there's no rock in sight.
pub fn Rule.pillars() -> Rule { Rule { birth: 0b1_1110_0001, survival: 0b1_1111_0000 } }

// B4678/S35678. Walls keep moving under this rule, so many steps make wide caverns.
pub fn Rule.caverns() -> Rule { Rule { birth: 0b1_1101_0000, survival: 0b1_1110_1000 } }

// B/S5678. No rock is added, and any that juts out is worn away.
pub fn Rule.erode() -> Rule { Rule { birth: 0, survival: 0b1_1110_0000 } }
