#!/bin/sh
# Asks the built program for the history of three million events, with faints among them. It compares
# the answers with sort and awk, and checks the time taken and the tablets read.
set -eu
export LC_ALL=C

fail() { echo "$*"; exit 1; }

# expect_history MOST_READS OPTION... compares a history with the file `expected`.
expect_history() {
  most=$1
  shift
  test -s expected
  timeout 60 "$PROGRAM" history stone --count-reads "$@" > answer 2> reads
  cmp answer expected
  test "$(tr -cd 0-9 < reads)" -le "$most" || fail "history $*: $(cat reads)"
}

"$PROGRAM" invent 3000000 --castles 100000 > events
count=0
for strength in 30000000 25000000 300000; do
  "$PROGRAM" load stone events --skip $count --faint-after $strength > acknowledged 2> fainted || test $? = 3
  count=$("$PROGRAM" status stone | sed -n 's/^events: //p')
done
"$PROGRAM" load stone events --skip "$count" > acknowledged
tablets=$(($(wc -c < stone) / 65536))

sort -s -t "$(printf '\t')" -k 1,1 -k 3,3 events > expected
expect_history $((tablets + 1))
mv answer whole
rm events

awk -F '\t' '$3 == "Alderborough"' whole > expected
expect_history 99 --castle Alderborough

grep '^1300-' whole > expected
expect_history 299 --from 1300 --to 1300

awk -F '\t' -v lord='Odo of Ashford' '
  $1 >= "1300-01-01" && ($4 == lord || held[$3] == lord)
  { held[$3] = $4 }' whole > expected
expect_history "$tablets" --from 1300 --holder 'Odo of Ashford'

"$PROGRAM" load copy whole > acknowledged
"$PROGRAM" history copy | cmp - whole
for date in 1066-10-14 1215-06-15 1485-08-22; do
  "$PROGRAM" realm stone $date > expected
  "$PROGRAM" realm copy $date | cmp - expected
done

# A grant goes through while a history waits for its reader, and isn't part of that history.
"$PROGRAM" history stone | {
  IFS= read -r first
  timeout 30 "$PROGRAM" grant stone 1500-01-01 Dover Henry > acknowledged
  printf '%s\n' "$first"
  cat
} | cmp - whole
test "$(cat acknowledged)" = 'recorded through event 3000001'
