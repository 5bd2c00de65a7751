// The main of a script that compares the package with the plain version on random designs.
import caves { Settings }
import random { Rng }
import ./additions
import ./comparison { agree }

// Every fourth design is tried with doors too, and every third with an entrance, each with
// fill_sealed off and on. An argument sets the number of designs. Returns the exit code.
pub fn run(script: Str, usual_count: Size, any_settings: fn(edit Rng) -> Settings) -> u8 {
  count = Size.of(if Env.args() is [word] { word.to_int() else -1 } else { usual_count }) else {
    Log.line("usage: {script} [COUNT]")
    return 2
  }

  for seed in 0..count {
    var rng = random.new(u64(seed))
    var designs: List<Settings> = [any_settings(edit rng)]
    if seed % 4 == 0 { designs.push(additions.with_doors(designs[0], edit rng)) }
    if seed % 3 == 0 {
      designs.push(additions.with_entrance(designs[designs.size - 1], edit rng))
    }

    if not designs.all(settings => agree_both_ways(u64(seed), settings)) {
      Log.line("design {seed}: the caves differ")
      return 1
    }
  }

  0
}

fn agree_both_ways(seed: u64, settings: Settings) -> Bool {
  agree(seed, Settings { ..settings, fill_sealed: false })
    and agree(seed, Settings { ..settings, fill_sealed: true })
}
