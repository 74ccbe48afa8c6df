#!/bin/sh
# Kills the built program again and again while two proofreaders correct entries into the same
# crowded spot. After each round, the index has to be what its history says that it is.
set -e
export LC_ALL=C

fail() { echo "round $round: $1"; exit 1; }

awk 'BEGIN { for (i = 0; i < 20000; i++) printf "1850\tKane\tSeán\tDoon\t%05d\n", i }' > start
"$PROGRAM" create index --from start
awk '{
  change = NR % 5 ? "correct\t" $0 "\t1850\tAhern\tSeán\tDoon\t" NR : "withdraw\t" $0
  print change > (NR % 2 ? "a.all" : "b.all")
}' start
a_done=0
b_done=0

for round in $(seq 10 49); do
  # Each list begins with the row that wasn't acknowledged last time, which may be a repeat.
  tail -n +$((a_done + 1)) a.all | head -n 240 > a.list
  tail -n +$((b_done + 1)) b.all | head -n 240 > b.list
  : > a.out
  : > b.out
  "$PROGRAM" change-rows index a.list > a.out 2>> errors &
  a=$!
  "$PROGRAM" change-rows index b.list > b.out 2>> errors &
  b=$!
  sleep "0.1$round"
  kill -KILL $a $b 2> /dev/null || true  # One may have finished.
  wait

  [ ! -s errors ] || fail "$(cat errors)"
  a_done=$((a_done + $(wc -l < a.out)))
  b_done=$((b_done + $(wc -l < b.out)))
  { head -n $a_done a.all; head -n $b_done b.all; } | sort > acknowledged
  { head -n $((a_done + 1)) a.all; head -n $((b_done + 1)) b.all; } | sort > submitted

  "$PROGRAM" history index > history
  sort history > made
  sort -cu made || fail "a change is in the history twice"
  [ -z "$(comm -23 acknowledged made)" ] || fail "an acknowledged change is missing"
  [ -z "$(comm -13 submitted made)" ] || fail "there's a change that nobody made"

  cut -f 2-6 made | sort | comm -13 - start > expected
  grep '^correct' made | cut -f 7-11 >> expected
  "$PROGRAM" find index > found
  sort expected | cmp - found || fail "the entries aren't what the history says"
  "$PROGRAM" check index | grep -q 'in 40000 slots' || fail "it's damaged, or has changed size"
done

[ -s acknowledged ] || fail "nothing was ever changed"
