#!/bin/sh
# Converts the largest games that the console allows, in shapes that would be slow if any step were
# quadratic. Each takes a few seconds, where a quadratic step would take hours.
set -eu

for shape in table samples calls parts cascade loops steps indexes checks windows pool relays; do
  echo "$shape"
  python3 "$(dirname "$0")/games.py" "$shape" 16777216
  timeout 120 "$PROGRAM" convert code big --out converted --save-layouts layouts > report
  cmp converted little
  "$PROGRAM" apply layouts converted --out restored
  cmp restored big
  if [ "$shape" = relays ]; then test "$(grep blurred report | cut -d ' ' -f 8)" = 0x20; fi
done

head -c 16777217 /dev/zero > big
exit_code=0
"$PROGRAM" infer code big 2> error || exit_code=$?
test "$exit_code" = 2
grep -q 'too large' error
