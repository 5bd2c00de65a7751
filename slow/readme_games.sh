#!/bin/sh
# Releases each of README.md's examples as a new game, and checks that it prints what's shown below
# it. That takes a few minutes, so run `slow/readme_games.sh` by hand, from the package's folder.
set -eu
work=$(mktemp -d)
trap 'rm -rf "$work"' EXIT

awk -v work="$work" '
  /^```$/ { file = "" }
  file { print > file }
  /^```stet$/ { file = work "/" ++count ".stet" }
  /^```text$/ { file = work "/" count ".txt" }
' README.md

for example in "$work"/*.stet; do
  test/new_game.sh "$example" > "$work/printed"
  diff "${example%.stet}.txt" "$work/printed"
done
