#!/bin/sh
# Kills the built program again and again while two copies add to the same crowded spot. After each
# round, sort, comm and awk judge the file.
set -e
export LC_ALL=C

rows() {
  awk -v tag="$1" -v count="$2" 'BEGIN {
    for (i = 0; i < count; i++) printf "1850\tÓ Murchú\tSeán\tDoon\t%s %05d\n", tag, i
  }'
}

fail() { echo "round $round: $1"; exit 1; }

echo 'Murphy, Ó Murchú' > variants
rows start 3000 > acknowledged
cp acknowledged submitted
"$PROGRAM" create index --variants variants --from acknowledged

for round in $(seq 10 69); do
  rows "$round a" 2000 > a.rows
  rows "$round b" 2000 > b.rows
  : > a.out
  : > b.out
  "$PROGRAM" add-rows index a.rows > a.out 2>> errors &
  a=$!
  "$PROGRAM" add-rows index b.rows > b.out 2>> errors &
  b=$!
  sleep "0.1$round"
  kill -KILL $a $b 2> /dev/null || true  # One may have finished.
  wait

  [ ! -s errors ] || fail "$(cat errors)"
  for writer in a b; do
    count=$(wc -l < $writer.out)
    head -n "$count" $writer.rows >> acknowledged
    head -n $((count + 1)) $writer.rows >> submitted
  done

  "$PROGRAM" find index murphy --parish doon > found
  [ ! -e index/undo.json ] || fail "the search didn't recover"
  sort -cu found || fail "the answer is out of order, or repeats an entry"
  [ -z "$(sort acknowledged | comm -23 - found)" ] || fail "an acknowledged entry is missing"
  [ -z "$(sort submitted | comm -13 - found)" ] || fail "there's an entry that nobody added"
  grep -v '^ *$' index/index.txt | sort -cu || fail "the file isn't sorted"
  awk 'length != 127 { exit 1 }' index/index.txt || fail "a line has the wrong width"
done

[ "$(wc -l < acknowledged)" -gt 3000 ] || fail "nothing was ever added"
"$PROGRAM" check index
