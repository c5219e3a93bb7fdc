#!/bin/sh
# Converts the largest games with hints, in shapes that would be slow if carrying took a step for
# each pair of places, for each call at each place, or for each byte that's copied.
set -eu
. "$(dirname "$0")/round_trip.sh"

for shape in relay spawns prefabs saves slide shifts buffers settled; do
  check_largest hinted_games.py "$shape" 120 --hints hints
  test "$(grep -cE '^  (unused|copied|untraced|outside|conflict|guessed)' report)" = 0
done
