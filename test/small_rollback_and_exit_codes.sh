#!/bin/sh
# Rolls a contributor back and forth in the built program, $PROGRAM, and tries the exit codes for a
# mistake and for lost output. It runs in an empty folder.
set -eu

cat > edits <<'END'
nodes north south
contributor ann at north
contributor bot at south
moderator lin at north
set ann library hours 9-21
settle
set bot library hours never
settle
set ann library phone 02-1234
END

{ cat edits; echo 'distrust lin bot after 0'; } > distrusted
"$PROGRAM" distrusted > out
grep -q 'library  *hours  *ann#1  *9-21$' out
grep -q 'ann#2  *bot#1  *current' out

"$PROGRAM" edits > expected
{ cat distrusted; echo settle; echo 'lift lin bot'; } | "$PROGRAM" > out
diff expected out

code=0
echo 'undo' | "$PROGRAM" 2> err || code=$?
test "$code" = 1
grep -q 'line 1' err

# Every write to /dev/full fails, on the systems that have it.
if [ -c /dev/full ]; then
  code=0
  "$PROGRAM" edits > /dev/full 2> err || code=$?
  test "$code" = 3
  grep -q 'the output is incomplete' err
fi
