#!/bin/sh
# Compares the search's shortcuts with a model. This takes ten times as long in a script's own
# build, so it makes an optimized one.
set -eu
work=$(mktemp -d)
trap 'rm -rf "$work"' EXIT

stet build tests/searches/main.stet -o "$work/searches"
"$work/searches"
