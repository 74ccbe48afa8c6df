#!/bin/sh
# Times lists of 40,000 changes in a million entries, while another run adds and searches. This takes
# about five minutes. Run it in an empty folder, with the built program's path in PROGRAM.
set -eu
export LC_ALL=C

now() { date +%s%3N; }

# Runs the list in the file $1, and sets `took` to its time in milliseconds.
run_list() {
  rm -f finished
  start=$(now)
  { "$PROGRAM" change-rows index "$1" > answers || true; now > finished; } &
  turns=0
  while sleep 1; [ ! -e finished ]; do
    turns=$((turns + 1))
    timeout 5 "$PROGRAM" add index 1900 Ahern Tom Doon --note "$start $turns" > /dev/null
    timeout 5 "$PROGRAM" find index Ahern > /dev/null
  done
  wait
  took=$(($(cat finished) - start))
  echo "$1: $took ms, with $turns additions meanwhile"
  [ "$(wc -l < answers)" = 40000 ]
}

seq -w 1000000 | awk '{
  print "1850\t" ($1 % 25 ? ($1 % 2 ? "Ryan" : "Walsh") : "Sullivan") "\tJohn\tDoon\t" $1
}' > rows
grep Sullivan rows > neighbors
sort rows | awk 'NR % 25 == 0' > scattered
for entries in neighbors scattered; do
  sed 's/^/withdraw\t/' $entries > withdraw_$entries
  awk -F '\t' -v OFS='\t' '{ old = $0; $2 = "OSullivan"; print "correct", old, $0 }' $entries \
    > correct_$entries
done

for kind in correct withdraw; do
  rm -rf index other
  "$PROGRAM" create index --from rows > /dev/null
  cp -r index other
  run_list ${kind}_scattered
  limit=$((2 * took))

  rm -r index
  mv other index
  for _ in first repeat; do
    run_list ${kind}_neighbors
    [ $took -le $limit ] || { echo "that's over twice as long as the scattered list"; exit 1; }
  done
  "$PROGRAM" check index
done
