#!/bin/sh
# Keeps three loops of histories running on one stone, and has the built program record meanwhile.
set -eu

fail() { echo "$*"; exit 1; }

"$PROGRAM" invent 300000 | "$PROGRAM" load stone > acknowledged

touch reading
trap 'rm -f reading; wait' EXIT
for loop in 1 2 3; do
  timeout 100 sh -c '
    while test -e reading; do
      "$PROGRAM" history stone --holder "Odo of Ashford" > "$1" || touch failed
    done' sh "history$loop" &
done

# Each only has to wait for three histories, which take about a tenth of a second. The rest of
# the limit is for a busy machine.
for year in 1501 1502 1503 1504 1505; do
  sleep 0.3
  timeout 15 "$PROGRAM" grant stone $year-01-01 Dover Odo > acknowledged || fail "the grant for $year was kept out"
done

rm reading
wait
test ! -e failed || fail 'a history failed'
test "$(cat acknowledged)" = 'recorded through event 300005'
