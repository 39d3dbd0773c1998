#!/bin/sh
# Asks the built program about tenures that last through much of three million events. It checks the
# answers and the tablets read.
set -eu
export LC_ALL=C

fail() { echo "$*"; exit 1; }

# expect_who CASTLE ANSWER MOST_READS
expect_who() {
  test "$("$PROGRAM" who stone 1066 "$1" --count-reads 2> reads)" = "$2" || fail "$1: wrong answer"
  test "$(tr -cd 0-9 < reads)" -le "$3" || fail "$1: $(cat reads)"
}

years='1067 1100 1215 1276 1348 1400 1485'

# With one busy castle, each quiet one is copied to more than a thousand leaves.
for castles in 1 100000; do
  {
    printf '1066-10-14\tgrant\tDover\tOdo\n'
    for year in $years; do
      printf '1066-10-14\tgrant\t%s\tOdo\n' "Lost $year" "Renewed $year"
      printf '%s-06-01\tforfeit\tLost %s\n' $year $year
      printf '%s-06-01\tgrant\tRenewed %s\tOdo\n' $year $year
    done | sort -s -k 1,1
  } > quiet
  rm -f stone
  "$PROGRAM" invent 3000000 --castles $castles | sort -m -s -k 1,1 quiet - | "$PROGRAM" load stone > acknowledged
  test "$(tail -n 1 acknowledged)" = 'recorded through event 3000029'

  expect_who Dover 'Odo, since 1066-10-14' 5
  for year in $years; do
    expect_who "Lost $year" "Odo, since 1066-10-14, until $year-06-01" 17
    expect_who "Renewed $year" "Odo, since 1066-10-14, until $year-06-01" 17
  done
done
