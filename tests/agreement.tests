// Rule 4: the package gives the same cave as the plain version.
import caves { Cell, Lock, Percent, Point, Room, Rule, Settings, Stage }
import ./comparison
import ./designs

// These sides end at every place in a vector or a word, and reach into a third band.
type Width = Int where 3 <= it <= 75
type Height = Int where 3 <= it <= 70
type ShortStage = Stage where it.steps <= 3
type Schedule = List<ShortStage> where it.size <= 3

fn expect_agreement(seed: u64, settings: Settings) { expect comparison.agree(seed, settings) }

test "any noise" (seed: u64, width: Width, height: Height, rock_percent: Percent) {
  expect_agreement(seed, Settings { width, height, rock_percent, schedule: [] })
}

test "any schedule" (seed: u64, width: Width, height: Height, schedule: Schedule) {
  expect_agreement(seed, Settings { width, height, schedule })
}

test "each count by itself, for floor and for rock" {
  counts = u16(1) << each(0..9)
  rule = each(Rule { birth: counts, survival: 0 }, Rule { birth: 0, survival: counts })
  schedule: List<Stage> = [Stage { rule, steps: 1 }]
  expect_agreement(3, Settings { width: 70, height: 20, rock_percent: each(15, 50, 85), schedule })
}

test "designs with rooms" (seed: u64) { expect_agreement(seed, designs.from_seed(seed)) }

test "divided designs, with fill_sealed and without" (seed: u64) {
  expect_agreement(seed, designs.divided(seed))
  expect_agreement(seed, Settings { ..designs.divided(seed), fill_sealed: false })
}

test "designs with doors" (seed: u64) { expect_agreement(seed, designs.with_doors(seed)) }

test "designs with an entrance" (seed: u64) { expect_agreement(seed, designs.with_entrance(seed)) }

test "designs whose entrance is often lone" (seed: u64) {
  expect_agreement(seed, each(designs.with_large_pockets(seed), designs.with_no_locked_floor(seed)))
}

test "an entrance on each cell in and around a map that has areas and a sealed part" {
  rooms: List<Room> = [Room.draw(2, 1, "#??#???#\n#??+???+\n#??#???#")]
  entrance = Point { x: each(-1..=12), y: each(-1..=5) }
  fill_sealed = each(false, true)
  settings = Settings { width: 12, height: 5, schedule: [], rooms, fill_sealed, entrance }
  expect_agreement(1, Settings { ..settings, min_chamber_size: each(2, 12) })
}

type Coordinate = Int where -1 <= it <= 5

test "any locks, even ones that have to be refused" (cells: List<(Coordinate, Coordinate, Cell)>) {
  locks = cells.map(((x, y, cell)) => Lock { at: Point { x, y }, cell })
  settings = Settings { width: 5, height: 5, rooms: [Room { locks }] }
  expect_agreement(1, settings)
  expect_agreement(1, Settings { ..settings, fill_sealed: true })
  expect_agreement(1, Settings { ..settings, entrance: Point { x: 2, y: 2 } })
}
