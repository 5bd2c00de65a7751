#!/bin/sh
# Checks that saved seeds still give their caves, with each kind of vector and on any number of
# cores. A processor without AVX-512 runs the same code in the first two builds.
set -eu
work=$(mktemp -d)
trap 'rm -rf "$work"' EXIT

# A --dev build has no vectors, and keeps every guard.
for flags in "" --no-avx512 --dev; do
  stet build tests/saved_seeds/main.stet $flags -o "$work/saved_seeds"
  for cores in 1 2 3 8; do
    STET_CORES=$cores "$work/saved_seeds" > "$work/found.txt"
    if ! diff tests/saved_seeds/expected.txt "$work/found.txt"; then
      echo "the caves differ on $cores cores, in a build with flags '$flags'" >&2
      exit 1
    fi
  done
done
