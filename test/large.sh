#!/bin/sh
# Loads 300,000 events with the built program. It compares the answers with a replay by awk, and
# checks the time taken, the tablets read and the stone used.
set -eu
export LC_ALL=C

fail() { echo "$*"; exit 1; }

# replay EVENTS DATE
replay() {
  awk -F '\t' -v date="$2" '
    $1 > date { exit }
    $2 == "grant" { held[$3] = $4 "\t" $1 }
    $2 == "forfeit" { delete held[$3] }
    END { for (castle in held) print castle "\t" held[castle] }' "$1" | sort
}

for castles in 1 2000 300000; do
  "$PROGRAM" invent 300000 --castles $castles > events
  rm -f stone
  timeout 30 "$PROGRAM" load stone events > acknowledged
  test "$(tail -n 1 acknowledged)" = 'recorded through event 300000'
  test "$(wc -c < stone)" -le $((3 * $(wc -c < events))) || fail "$castles castles: too much stone"

  for date in 1066-10-13 1066-10-14 1215-06-15 1348-02-29 1485-08-22; do
    replay events $date > expected
    "$PROGRAM" realm stone $date | cmp - expected

    for castle in Alderborough 'Wolfworth 5' Camelot; do
      wanted=$(awk -F '\t' -v castle="$castle" '$1 == castle { print $2 ", since " $3 }' expected)
      ending=$(test -z "$wanted" || awk -F '\t' -v date=$date -v castle="$castle" '
        $1 > date && $3 == castle { print ", until " $1; exit }' events)
      test "$("$PROGRAM" who stone $date "$castle" --count-reads 2> reads)" = "${wanted:-nobody}$ending"
      if test -z "$ending"; then most=5; else most=6; fi
      test "$(cut -d ' ' -f 2 reads)" -le $most || fail "$castles castles: $(cat reads)"
    done
  done
done

# The load that the program was tuned on. It comes through a pipe the second time.
"$PROGRAM" invent 3000000 --castles 100000 > events
rm stone
timeout 60 "$PROGRAM" load stone events > acknowledged
test "$(wc -l < acknowledged)" = 300
test "$(wc -c < stone)" -le "$(wc -c < events)" || fail 'three million events: too much stone'
cat events | timeout 60 "$PROGRAM" load piped | cmp - acknowledged
cmp stone piped
rm piped
for date in 1215-06-15 1485-08-22; do
  replay events $date > expected
  "$PROGRAM" realm stone $date | cmp - expected
done

# Kills a real load again and again, and resumes it each time.
"$PROGRAM" invent 100000 > events
rm stone
head -n 1 events | "$PROGRAM" load stone > acknowledged
count=1
for delay in 0.02 0.03 0.05 0.07 0.09 0.11; do
  timeout -s KILL $delay "$PROGRAM" load stone events --skip $count --batch 20 >> acknowledged || test $? = 137
  count=$("$PROGRAM" status stone | sed -n 's/^events: //p')
  test "$count" -ge "$(tail -n 1 acknowledged | cut -d ' ' -f 4)" || fail 'an acknowledged event was lost'
  head -n "$count" events > kept
  replay kept 9999-12-31 > expected
  "$PROGRAM" realm stone 9999 | cmp - expected
done

"$PROGRAM" load stone events --skip "$count" > acknowledged
for date in 1067-01-01 1075-01-01 1100-01-01 1200-01-01 1485-12-31; do
  replay events $date > expected
  "$PROGRAM" realm stone $date | cmp - expected
done

# A hundred grants that each faint on their leaf and then succeed waste one tablet each.
rm stone
"$PROGRAM" grant stone 1066-10-14 Dover Odo > acknowledged
for castle in $(seq 100); do
  code=0
  "$PROGRAM" grant stone 1067-01-01 "$castle" Hugh --faint-after 40 2> fainted || code=$?
  test "$code" = 3
  "$PROGRAM" who stone 1067 Dover --count-reads 2> reads > answer
  test "$(cat reads)" = 'read 3 tablets' || fail "after a faint: $(cat reads)"
  "$PROGRAM" grant stone 1067-01-01 "$castle" Hugh > acknowledged
done
test "$(wc -c < stone)" = $((102 * 65536)) || fail 'a hundred faints: too much stone'

# After a faint late in a load, each tablet that a listing needs is reported if it loses a block.
"$PROGRAM" invent 300000 > events
rm stone
"$PROGRAM" load stone events --faint-after 12000000 > acknowledged 2> fainted || test $? = 3
count=$("$PROGRAM" status stone | sed -n 's/^events: //p')
test "$count" -lt 300000
"$PROGRAM" load stone events --skip "$count" > acknowledged
replay events 1300-12-31 > expected
"$PROGRAM" realm stone 1300 --count-reads 2> reads | cmp - expected
refused=0
for tablet in $(seq 0 $(($(wc -c < stone) / 65536 - 1))); do
  block=$((tablet * 16 + 1))
  dd if=stone of=kept bs=4096 skip=$block count=1 status=none
  dd if=/dev/zero of=stone bs=4096 seek=$block count=1 conv=notrunc status=none
  if "$PROGRAM" realm stone 1300 > answer 2> damaged; then
    cmp answer expected
  else
    test $? = 4
    refused=$((refused + 1))
  fi
  dd if=kept of=stone bs=4096 seek=$block conv=notrunc status=none
done
test "$refused" -gt 0 || fail 'no lost block was reported'
