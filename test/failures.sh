#!/bin/sh
# A convert that can't write one of its files doesn't touch the others, or make them.
set -eu

cp "$(dirname "$0")/../examples/dungeon.s" game.s
"$PROGRAM" assemble game.s --code code --data level
mkdir folder
mkfifo pipe
ln -s nowhere dangling
echo earlier > kept
ln kept twin

for bad in missing/file level/file folder pipe /dev/full; do
  for other in kept new dangling; do
    for options in "--out $bad --save-layouts $other" "--out $other --save-layouts $bad" \
      "--out $other --report $bad" "--out third --save-layouts $other --report $bad" \
      "--out $bad --report $other" "--out third --save-layouts $bad --report $other"; do
      echo "$options"
      exit_code=0
      "$PROGRAM" convert code level $options > report 2> error || exit_code=$?
      test "$exit_code" = 2
      grep -q "^relayout: $bad: " error
      test "$(cat kept)" = earlier
      test kept -ef twin
      test ! -s report
      test ! -e new
      test ! -e third
      test ! -e nowhere
      test -L dangling
    done
  done
done

# Nor does any data go to a device, if its layouts or its report can't be saved.
test -z "$("$PROGRAM" convert code level --out /dev/stdout --save-layouts missing/file 2> error)"
test -z "$("$PROGRAM" convert code level --out /dev/stdout --report missing/file 2> error)"
