// Rule 4: the package gives the same cave as the plain version.
import caves { Percent, Rule, Settings, Stage }
import ./plain

// These sides end at every place in a tile, and reach past one vector of tiles.
type Width = Int where 3 <= it <= 75
type Height = Int where 3 <= it <= 35
type ShortStage = Stage where it.steps <= 3
type Schedule = List<ShortStage> where it.size <= 3

fn expect_agreement(seed: u64, settings: Settings) {
  cave = caves.generate(seed, settings)
  expected = plain.generate(seed, settings)
  for y in 0..settings.height {
    for x in 0..settings.width { expect cave.is_floor(x, y) == expected.is_floor(x, y) }
  }

  expect cave.floor_count() == expected.floor.count(is_floor => is_floor)
}

test "any noise" (seed: u64, width: Width, height: Height, rock_percent: Percent) {
  expect_agreement(seed, Settings { width, height, rock_percent, schedule: [] })
}

test "any schedule" (seed: u64, width: Width, height: Height, schedule: Schedule) {
  expect_agreement(seed, Settings { width, height, schedule })
}

test "each count by itself, for floor and for rock" {
  counts = u16(1) << each(0..9)
  rule = each(Rule { birth: counts, survival: 0 }, Rule { birth: 0, survival: counts })
  schedule: List<Stage> = [Stage { rule, steps: 1 }]
  expect_agreement(3, Settings { width: 70, height: 20, rock_percent: each(15, 50, 85), schedule })
}
