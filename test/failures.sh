#!/bin/sh
# A convert that can't write one of its files doesn't touch the other, or make it.
set -eu

cp "$(dirname "$0")/../examples/dungeon.s" game.s
"$PROGRAM" assemble game.s --code code --data level
mkdir folder
mkfifo pipe
ln -s nowhere dangling
echo earlier > kept
ln kept twin

for bad in missing/file level/file folder pipe /dev/full; do
  for other in kept new dangling; do
    for options in "--out $bad --save-layouts $other" "--out $other --save-layouts $bad"; do
      echo "$options"
      exit_code=0
      "$PROGRAM" convert code level $options > report 2> error || exit_code=$?
      test "$exit_code" = 2
      grep -q "^relayout: $bad: " error
      test "$(cat kept)" = earlier
      test kept -ef twin
      test ! -e new
      test ! -e nowhere
      test -L dangling
    done
  done
done

# Nor does any data go to a device, if its layouts can't be saved.
test -z "$("$PROGRAM" convert code level --out /dev/stdout --save-layouts missing/file 2> error)"
