#!/bin/sh
# Converts the largest games that name fields by address, and whose guesses stop and go on again.
set -eu

for shape in fields chain; do
  echo "$shape"
  python3 "$(dirname "$0")/games.py" "$shape" 16777216
  timeout 240 "$PROGRAM" convert code big --out converted > report
  cmp converted little
  if [ "$shape" = fields ]; then test "$(grep -c 'record[0-9]*\[?\], stride 8' report)" = 1048574; fi
done
