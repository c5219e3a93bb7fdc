#!/bin/sh
# Converts a whole game of 1,600 tables on every core, and smaller ones with each twist on one core too.
set -eu
. "$(dirname "$0")/round_trip.sh"

python3 -B "$(dirname "$0")/whole_game.py" 1600
round_trip 120 > report
test "$(grep -c 'record[0-9]*\[250 or more\]' report)" = 1600

for twist in packed summed aliased guessed shuffled; do
  echo "$twist"
  python3 -B "$(dirname "$0")/whole_game.py" 40 "$twist"
  round_trip 120 > report
  (export STET_CORES=1; round_trip 120) > alone
  cmp report alone
done

# A pipe can't be read in pieces, and a device can't be written in them.
mkfifo pipe
cat code > pipe &
"$PROGRAM" convert pipe big --out /dev/null > piped
cmp report piped

# The layouts are saved even if the data goes to a device.
"$PROGRAM" convert code big --out /dev/null --save-layouts beside > /dev/null
cmp beside layouts
