#!/bin/sh
# An input isn't overwritten through another name for it.
set -eu

cp "$(dirname "$0")/../examples/dungeon.s" game.s
"$PROGRAM" assemble game.s --code code --data level
cp level original
ln -s level soft
ln level hard
ln -s . here

for name in soft hard here/level; do
  for options in "--out $name" "--out new --save-layouts $name" "--out new --report $name"; do
    exit_code=0
    "$PROGRAM" convert code level $options 2> error || exit_code=$?
    test "$exit_code" = 2
    grep -q 'would overwrite' error
    cmp level original
    test ! -e new
  done
done

# Nor is one output overwritten by the other, through links to a file that isn't there yet.
mkdir below
ln -s new near
ln -s ../near below/far

for pair in "new near" "near new" "new below/far" "below/far near" "here/new near"; do
  set -- $pair
  for command in "convert code level --out $1 --save-layouts $2" \
    "convert code level --out $1 --report $2" "assemble game.s --code $1 --data $2"; do
    exit_code=0
    "$PROGRAM" $command > report 2> error || exit_code=$?
    test "$exit_code" = 2
    grep -q 'would overwrite' error
    test ! -e new
  done
done

"$PROGRAM" convert code level --out below/far --save-layouts layouts > report
"$PROGRAM" apply layouts new --out restored
cmp restored original
