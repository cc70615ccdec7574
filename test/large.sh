#!/bin/sh
# Rolls back a bad import of 20,000 facilities in the built program, $PROGRAM, and lifts it again.
set -eu

awk 'BEGIN {
  print "nodes a b c d e"
  print "contributor bot at a"; print "contributor ann at b"; print "moderator lin at c"
  for (i = 1; i <= 20000; i++) print "set bot facility-" i " hours right"
  for (i = 1; i <= 20000; i++) print "set bot facility-" i " hours wrong"
  print "settle"
  for (i = 1; i <= 20000; i += 4) print "set ann facility-" i " phone " i
}' > edits

{ cat edits; echo 'distrust lin bot after 20000'; } > distrusted
"$PROGRAM" distrusted > out
test "$(grep -c ' right$' out)" = 20000
test "$(grep -c ' wrong$' out)" = 0
test "$(grep -c ' current ' out)" = 5000

"$PROGRAM" edits > expected
test "$(grep -c ' wrong$' expected)" = 20000
{ cat distrusted; echo settle; echo 'lift lin bot'; } | "$PROGRAM" --seed 2 > out
cmp expected out

# With this seed, taipei hears a chain of 20,000 edits before the one that links it to the bot's.
awk 'BEGIN {
  print "nodes tainan taipei"; print "moderator lin at taipei"
  print "contributor bot at tainan"; print "contributor bo at tainan"; print "contributor ann at tainan"
  print "set bot park toilets 400"; print "settle"; print "set bo park toilets 401"
  for (i = 1; i <= 20000; i++) print "set ann park toilets " i
  print "distrust lin bot after 0"; print "wait 4"; print "show taipei"
}' | "$PROGRAM" --seed 9 --crash 0 > out
test "$(sed -n '/^Not yet known:$/,/^$/p' out | grep -c '^  ann#')" = 20000
test "$(sed -n '/once settled/,$p' out | grep -c '^  ann#')" = 20000
