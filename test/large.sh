#!/bin/sh
# Converts the largest games that the console allows, in shapes that would be slow if any step were
# quadratic. Each takes a few seconds, where a quadratic step would take hours.
set -eu
. "$(dirname "$0")/round_trip.sh"

for shape in table samples calls parts cascade loops steps indexes checks windows pool relays; do
  check_largest games.py "$shape" 120
  if [ "$shape" = relays ]; then test "$(grep blurred report | cut -d ' ' -f 8)" = 0x20; fi
done

head -c 16777217 /dev/zero > big
exit_code=0
"$PROGRAM" infer code big 2> error || exit_code=$?
test "$exit_code" = 2
grep -q 'too large' error
