#!/bin/sh
# Runs four long jobs at full size in the built program, $PROGRAM, whose nodes gossip all the way
# through. Each should take a few seconds.
set -eu

# A month of nightly imports, while packets are lost and nodes crash.
awk 'BEGIN {
  print "nodes a b c d e"; print "contributor bot at a"
  for (v = 0; v < 300; v++) print "contributor v" v " at " substr("abcde", v % 5 + 1, 1)
  for (night = 1; night <= 30; night++) {
    for (i = 0; i < 25000; i++) print "set bot f" int(i / 5) " k" i % 5 " x"
    for (v = 0; v < 300; v++) print "set v" v " f" v " k0 " night
    print "settle"
  }
}' | "$PROGRAM" --seed 7 --loss 60 --repeat 30 --crash 10 > out 2> err
test "$(grep -c ' x$' out)" = 24700
test "$(grep -c ' v[0-9]*#30  *30$' out)" = 300
test "$(sed 's/.*crashes //' err)" -gt 1000

# 5,000 spammers are distrusted one at a time.
awk 'BEGIN {
  print "nodes a b c d e"; print "moderator lin at b"
  for (i = 0; i < 5000; i++) {
    print "contributor s" i " at " substr("abcde", i % 5 + 1, 1)
    print "set s" i " f" i " hours spam"; print "distrust lin s" i " after 0"; print "settle"
  }
}' | "$PROGRAM" --crash 0 > out
grep -q '^Data: none$' out
test "$(grep -c ' lin$' out)" = 5000

# 5,000 volunteers make two edits each, with a settle after every one.
awk 'BEGIN {
  print "nodes a b c d e"
  for (v = 0; v < 5000; v++) print "contributor v" v " at " substr("abcde", v % 5 + 1, 1)
  for (i = 0; i < 10000; i++) { print "set v" i % 5000 " f" i " hours 9-5"; print "settle" }
}' | "$PROGRAM" --crash 0 > out
test "$(grep -c ' 9-5$' out)" = 10000

# Two nodes add 20,000 fields to one facility in turn.
awk 'BEGIN {
  print "nodes a b"; print "contributor bot at a"; print "contributor ann at b"
  for (i = 0; i < 10000; i++) {
    print "set bot hours x" i " 9-5"; print "set ann hours y" i " 9-5"; print "wait 1"
  }
}' | "$PROGRAM" --crash 0 > out
test "$(grep -c ' 9-5$' out)" = 20000
