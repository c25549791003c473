#!/bin/sh
# Runs the built program, $PROGRAM, on leagues far larger than real ones, whose answers are known.
set -eu

expect_text() {
  grep -qF -- "$1" out || { echo "expected '$1', but got: $(head -n 8 out)"; exit 1; }
}

# 301 teams each play every other once, so the average is 150 wins. The club can tie with 150. With
# 151, the others average just under 150, so it can finish alone.
awk 'BEGIN {
  print "[standings]"
  for (i = 0; i < 301; i++) print "T" i ": 0"
  print "[games]"
  for (i = 0; i < 301; i++) for (j = 0; j < i; j++) print "T" i " vs T" j
}' > round_robin
"$PROGRAM" T7 round_robin > out
expect_text 'To finish first alone     151 of 300'
expect_text 'To finish at least level  150 of 300'

# A rival can win all but its game against the club, so only 300 wins are sure to be more than that.
# With 299, the one loss can be to a rival that wins all 300.
expect_text 'To finish first alone     300 of 300'
expect_text 'To finish at least level  300 of 300'

# A win is the club's 150th with 149 others. Even with all 299, the opponent can win all its games.
"$PROGRAM" T7 round_robin --trip T200 > out
expect_text 'Fewest  149 of 299'
expect_text 'Most    299 of 299'
expect_text 'If the club wins, it finishes first alone:'
expect_text 'If the club loses, it finishes below the top:'

# 20,000 rivals play in a chain. Those at the ends have no room for a win, and the rest have room for
# one, which leaves one game too many. The proof needs every one of them.
awk 'BEGIN {
  print "[standings]\nClub: 1"
  for (i = 1; i <= 20000; i++) print "T" i ": " (i == 1 || i == 20000)
  print "[games]"
  for (i = 1; i < 20000; i++) print "T" i " vs T" (i + 1)
}' > chain
"$PROGRAM" Club chain > out
expect_text '20001 / 20000 = 1 1/20000'

"$PROGRAM" Club chain --brief > out
expect_text 'Club: out of the race, with 1 win at best. T1, T2, T3, '
expect_text ', T19999 and T20000 must average at least 1 1/20000.'
[ "$(wc -l < out)" -eq 1 ] || { echo 'expected one line'; exit 1; }

# Two rivals at the end of a chain are a proof by themselves. The 20,000 ahead of them are spare,
# but after the first, each can be dropped only once its neighbor has been.
awk 'BEGIN {
  print "[standings]\nClub: 9\nLast: 7\nT0: 7"
  for (i = 1; i <= 20000; i++) print "T" i ": " (8 + (i == 20000))
  print "[games]\nLast vs T0: 5"
  for (i = 1; i <= 20000; i++) print "T" (i - 1) " vs T" i
}' > spares
"$PROGRAM" Club spares > out
expect_text 'These 2 rivals must average at least 19 / 2'

# These are the largest numbers that a league can have.
printf '[standings]\nA: 4294967295\nB: 4294967295\n[games]\nA vs B: 4294967295\n' > widest
"$PROGRAM" A widest > out
expect_text 'best total is 8589934590'
expect_text 'To finish first alone     2147483648 of 4294967295'

"$PROGRAM" A widest --brief > out
expect_text "A: can still finish first. Fewest wins needed, if the other results go the club's way: 2147483648 of 4294967295."

"$PROGRAM" A widest --trip B > out
expect_text 'Most    2147483647 of 4294967294'
expect_text '1      A     6442450943'
expect_text '1      B     6442450943'
