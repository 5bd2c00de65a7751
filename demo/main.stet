// Prints a cave with two hand-drawn rooms in it. An argument sets the seed.
import caves { Room, Rule, Settings, Stage }

const shrine = """
  ??#########??
  ###.......###
  #...#...#...#
  .............
  #...#...#...#
  ###.......###
  ??#########??
  """

const vault = """
  #######
  #.....#
  #.###.#
  #.#...#
  #.#####
  """

fn main() -> u8 {
  argument = Env.args().first() else "1"
  seed = argument.to_u64() else {
    Log.line("usage: demo [SEED], where SEED is a whole number")
    return 2
  }

  settings = Settings {
    width: 96,
    height: 36,
    rock_percent: 47,
    schedule: [Stage { rule: Rule.pillars(), steps: 3 }, Stage { rule: Rule.smooth(), steps: 3 }],
    rooms: [Room.draw(41, 14, shrine), Room.draw(76, 4, vault)],
  }

  cave = caves.generate(seed, settings) catch problem {
    Log.line("no cave: {problem}")
    return 1
  }

  Console.print(cave.drawing())
  Console.print(
    "The exit at {cave.exit} is {cave.exit_distance} steps from the entrance at {cave.entrance}."
  )
  0
}
