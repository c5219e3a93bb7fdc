#!/bin/sh
# Converts the largest games that name fields by address, and whose guesses stop and go on again.
set -eu
. "$(dirname "$0")/round_trip.sh"

for shape in fields chain; do
  check_largest games.py "$shape" 240
  if [ "$shape" = fields ]; then test "$(grep -c 'record[0-9]*\[?\], stride 8' report)" = 1048574; fi
done
