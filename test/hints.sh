#!/bin/sh
# Converts the largest games with hints, in shapes that would be slow if carrying took a step for
# each pair of places, for each call at each place, or for each byte that's copied.
set -eu

for shape in relay spawns prefabs saves slide shifts buffers settled; do
  echo "$shape"
  python3 -B "$(dirname "$0")/hinted_games.py" "$shape" 16777216
  timeout 120 "$PROGRAM" convert code big --hints hints --out converted --save-layouts layouts > report
  cmp converted little
  test "$(grep -cE '^  (unused|copied|untraced|outside|conflict|guessed)' report)" = 0
  "$PROGRAM" apply layouts converted --out restored
  cmp restored big
done
