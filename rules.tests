test "each built-in rule is the one that its comment names" {
  expect Rule.parse("B5678/S45678") == Rule.smooth()
  expect Rule.parse("B05678/S45678") == Rule.pillars()
  expect Rule.parse("B4678/S35678") == Rule.caverns()
  expect Rule.parse("B/S5678") == Rule.erode()
}

test "a rule reads back as it was written" (rule: Rule) { expect Rule.parse("{rule}") == rule }

expect Rule.parse("B633/S") == Rule { birth: 0b100_1000, survival: 0 }

test "other text is refused" {
  text = each("", "/", "B3", "B3/", "3/23", "S23/B3", "B9/S2", "B3/S2/", "B3/S2 ", "Bé/S")
  expect Rule.parse(text) fails InvalidRule { .. }
}

expect "{InvalidRule { text: "B9" }}" == "\"B9\" isn't a rule such as B5678/S45678"
