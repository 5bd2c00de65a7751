#!/bin/sh
# Adds the package to a new game, releases it, and checks that the release prints what a plain build
# does. An argument names another source file for the game.
#
# The package's own `stet prove` doesn't show that this works. A game doesn't get proofs/found/, and
# its search goes another way, so it can miss a proof that only just passes here. The remedy is to
# split the function that it names, so that each proof is short.
set -eu
package=$(pwd)
work=$(mktemp -d)
trap 'rm -rf "$work"' EXIT

stet new "$work/game" tool empty >&2
if [ $# -gt 0 ]; then
  cp "$1" "$work/game/src/main.stet"
else
  cat > "$work/game/src/main.stet" <<'END'
import games/caves { Settings }

fn main() { Console.print(caves.generate(1, Settings { width: 80, height: 40 }).drawing()) }
END
fi

cd "$work/game"
stet add "$package" games/caves >&2

# Without --fresh, this machine's cache could have a proof that a game's maker wouldn't find.
stet release --fresh >&2
stet build >&2
tmp/main > "$work/built.txt"
out/main > "$work/released.txt"
test -s "$work/built.txt"
diff "$work/built.txt" "$work/released.txt" >&2
cat "$work/released.txt"
