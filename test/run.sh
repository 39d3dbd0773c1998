#!/bin/sh
# Runs the built program on a real file.
set -eu

"$PROGRAM" grant stone 1067-03-01 Dover 'Odo of Bayeux'

code=0
"$PROGRAM" forfeit stone 1082-06-01 Dover --faint-after 70 || code=$?
test "$code" = 3
test "$("$PROGRAM" who stone 1090 Dover)" = 'Odo of Bayeux, since 1067-03-01'

"$PROGRAM" forfeit stone 1082-06-01 Dover
test "$("$PROGRAM" who stone 1090 Dover)" = nobody
test "$("$PROGRAM" who stone 1081 Dover)" = 'Odo of Bayeux, since 1067-03-01, until 1082-06-01'

# A name that isn't UTF-8 is refused.
code=0
"$PROGRAM" grant stone 1090-01-01 "$(printf 'Ch\342teau')" Hugh || code=$?
test "$code" = 1

# A byte-order mark is ignored even if it comes down a pipe in pieces, and a cut-off line is refused.
code=0
{
  printf '\357'
  sleep 0.1
  printf '\273\2771090-01-01\tgrant\tYork\tAlan\n1091-01-01\tgrant\tYork\tHu'
} | "$PROGRAM" load stone || code=$?
test "$code" = 1
test "$("$PROGRAM" who stone 1100 York)" = 'Alan, since 1090-01-01'

# A file that's rewritten under a load stops it, even as standard input. The acknowledgments don't
# all fit in a pipe, so the load can't end before the rewriting.
seq 1001 9000 | sed 's/$/-01-01\tgrant\tDover\tWilliam/' > original
for operand in events -; do
  cp original events
  rm stone
  { "$PROGRAM" load stone $operand --batch 1 < events 2> complaint || echo $? > code; } | {
    read -r first
    sed '1s/$/s/' original 1<> events
    cat > acknowledged
  }
  test "$(cat code)" = 2
  test "$(cat complaint)" = 'chronicle: the input changed during the load'
  "$PROGRAM" history stone > recorded
  head -n $(($(wc -l < acknowledged) + 1)) original | cmp - recorded
  rm code
done
