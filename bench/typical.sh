#!/bin/sh
# Gives the program each kind of work whose speed matters. To take src/main.counts again, run:
#
#     stet build --profile -- sh bench/typical.sh tmp/main
set -eu
program=$(realpath "$1")
folder=$(mktemp -d)
trap 'rm -r "$folder"' EXIT
cd "$folder"

# ask STONE
ask() {
  for year in $(seq 1085 10 1485); do
    "$program" realm "$1" $year
    for castle in Alderborough 'Ashford 2' Penwick Wolfworth Camelot; do
      "$program" who "$1" $year "$castle"
    done
  done

  "$program" status "$1"
  "$program" history "$1" --castle Alderborough
  "$program" history "$1" --from 1300 --to 1310
} > answers 2> caveat

# Few castles, many, and nearly a new one for each event.
for size in '3000000 --castles 2000' '3000000 --castles 100000' '300000 --castles 3000000'; do
  rm -f stone
  "$program" invent $size > events
  "$program" load stone events > acknowledged
  ask stone
done

# Long and accented names, through a pipe.
"$program" invent 300000 > events
sed 's/ford/förd/g; s/wick/wick under the Hill and over the Water/g' events |
  "$program" load accented > acknowledged
ask accented

# A faint, and its mending.
"$program" load mended events --faint-after 6000000 > acknowledged 2> fainted || test $? = 3
ask mended
count=$("$program" status mended | sed -n 's/^events: //p')
"$program" load mended events --skip "$count" > acknowledged
ask mended
"$program" history mended > answers

# on_earlier_stone TABLET_SIZE FIRST_SEAL
on_earlier_stone() {
  echo "$2" | base64 -d > earlier
  truncate -s "$1" earlier
  "$program" load earlier events > acknowledged
  ask earlier
  "$program" history earlier > answers 2> caveat
}

# One from before the ledger on small tablets, and one with a ledger on large ones.
on_earlier_stone 4096 jICMU1RPTkUxgICAgICA+sCPzI2ZgJkogICAgICAgICAgICAgICAgICAgICAgICAzr73z4k=
on_earlier_stone 65536 jICMU1RPTkUygICAgICAoqqajIaZgJlbgICAgICAgICAgICAgICAgICAgICAgICAlYXX3Ic=
