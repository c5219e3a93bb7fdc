#!/bin/sh
# An input isn't overwritten through another name for it.
set -eu

"$PROGRAM" assemble "$(dirname "$0")/../examples/dungeon.s" --code code --data level
cp level original
ln -s level soft
ln level hard
ln -s . here

for name in soft hard here/level; do
  for options in "--out $name" "--out new --save-layouts $name"; do
    exit_code=0
    "$PROGRAM" convert code level $options 2> error || exit_code=$?
    test "$exit_code" = 2
    grep -q 'would overwrite' error
    cmp level original
    test ! -e new
  done
done
