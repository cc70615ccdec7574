#!/bin/sh
# Checks the data and both lists after large rollbacks in the built program, $PROGRAM.
set -eu

# A bad import of 20,000 facilities is rolled back.
awk 'BEGIN {
  print "nodes a b c d e"
  print "contributor bot at a"; print "contributor ann at b"; print "moderator lin at c"
  for (i = 1; i <= 20000; i++) print "set bot facility-" i " hours right"
  for (i = 1; i <= 20000; i++) print "set bot facility-" i " hours wrong"
  print "settle"
  for (i = 1; i <= 20000; i += 4) print "set ann facility-" i " phone " i
}' > edits

{ cat edits; echo 'distrust lin bot after 20000'; } > distrusted
"$PROGRAM" distrusted > out
test "$(grep -c ' right$' out)" = 20000
test "$(grep -c ' wrong$' out)" = 0
test "$(grep -c ' current ' out)" = 5000

# The notice ends, the import is mended, and all but the last of the rows are worked off.
{
  cat distrusted
  awk 'BEGIN {
    print "narrow lin bot after 20000 through 40000"; print "settle"
    for (i = 1; i <= 20000; i++) print "set bot facility-" i " hours mended"
    for (i = 1; i < 5000; i++) print "approve lin ann#" i
  }'
} | "$PROGRAM" > out
test "$(grep -c ' hours  *bot#[0-9]*  *mended$' out)" = 20000
test "$(awk '/ current / { printf "%s on %s, ", $1, $2 }' out)" = \
  'ann#5000 on bot#39997, bot#59997 on ann#5000, '
test "$(grep -c '^  ann#[0-9]*  *lin$' out)" = 4999

# Lifting the notice instead leaves no trace of it.
"$PROGRAM" edits > expected
test "$(grep -c ' wrong$' expected)" = 20000
{ cat distrusted; echo settle; echo 'lift lin bot'; } | "$PROGRAM" --seed 2 > out
cmp expected out

# With this seed, taipei hears a chain of 20,000 edits before the one that links it to the bot's.
awk 'BEGIN {
  print "nodes tainan taipei"; print "moderator lin at taipei"
  print "contributor bot at tainan"; print "contributor bo at tainan"; print "contributor ann at tainan"
  print "set bot park toilets 400"; print "settle"; print "set bo park toilets 401"
  for (i = 1; i <= 20000; i++) print "set ann park toilets " i
  print "distrust lin bot after 0"; print "wait 4"; print "show taipei"
}' | "$PROGRAM" --seed 9 --crash 0 > out
test "$(sed -n '/^Not yet known:$/,/^$/p' out | grep -c '^  ann#')" = 20000
test "$(sed -n '/once settled/,$p' out | grep -c '^  ann#')" = 20000

# One value is repeated 100,000 times, and each repeat is listed. Then a change arrives late, from
# halfway through them.
awk 'BEGIN {
  print "nodes a b"; print "moderator lin at a"; print "contributor ann at b"
  print "contributor bad at a"; print "contributor mei at a"; print "contributor bot at a"
  print "set bad park toilets 400"; print "set mei park hours 9-5"
  for (i = 1; i <= 100000; i++) {
    print "set bot park hours 9-5"
    if (i == 50000) print "set ann park hours 9-6"
  }
  print "distrust lin bad after 0"; print "show a"
}' | "$PROGRAM" > out
test "$(awk '$1 == "park" { printf "%s, ", $3 }' out)" = 'mei#1, bot#50001, '
test "$(sed '/once settled/,$d' out | grep -c ' current ')" = 100001
test "$(sed -n '/once settled/,$p' out | grep -c ' current ')" = 50000
test "$(grep -c ' replaced ' out)" = 50001
