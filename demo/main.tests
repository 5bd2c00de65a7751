import system { FakeEnv, FakeLog, FakeStdout }

// Games save seeds, so this also shows if a change to both versions has changed their caves.
const seed_1: [u8] = embed "seed_1.txt"

// Returns the exit code and what was printed.
fn run(argument: Str) -> (u8, Text) {
  var stdout = FakeStdout.new(), env = FakeEnv.new()
  env.arguments = [argument]
  code = with Console = edit stdout, Env = env, Log = FakeLog.new() { main() }
  (code, stdout.out.utf8_lossy())
}

test "the first seed's cave is the one that it has always been" {
  expect run("1") == (0, seed_1.utf8_lossy())
}

test "a seed has to be a number" { expect run("x") == (2, "") }
