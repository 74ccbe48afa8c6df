#!/bin/sh
# Makes sure that a list of neighbors is no more work than a scattered one. The work is measured in
# bytes read, since times vary from run to run.
set -eu
export LC_ALL=C

# Linux adds what a command has read to its shell's count, once it has ended.
bytes_read() { awk '$1 == "rchar:" { print $2 }' /proc/$$/io; }

# Runs the list in the file $1, whose every row has to get the answer $2, and sets `size`.
run_list() {
  start=$(bytes_read)
  "$PROGRAM" change-rows index "$1" > answers
  size=$(($(bytes_read) - start))
  [ "$(grep -cx "$2" answers)" = "$(wc -l < "$1")" ] || { echo "$1 wasn't all $2"; exit 1; }
}

expect_little() {
  [ $size -le $((2 * scattered)) ] ||
    { echo "$1 read $size bytes, and a scattered list $scattered"; exit 1; }
}

# The list and its repeat may each read twice what the scattered one did.
expect_quick() {
  for answer in "$2" "already $2"; do
    run_list "$1" "$answer"
    expect_little "$1 ($answer)"
  done
}

fresh_index() {
  rm -rf index
  "$PROGRAM" create index --from rows --width 64 > /dev/null
}

renamed_to() { awk -F '\t' -v OFS='\t' -v to="$1" '{ old = $0; $2 = to; print "correct", old, $0 }'; }

seq -w 20000 | awk '{
  print "1850\t" ($1 % 20 ? ($1 % 2 ? "Ryan" : "Walsh") : "Sullivan") "\tJohn\tDoon\t" $1
}' > rows
grep Sullivan rows > sullivans
sort rows | awk 'NR % 20 == 0' > others

fresh_index
renamed_to OSullivan < others > scattered
run_list scattered corrected
scattered=$size

fresh_index
renamed_to OSullivan < sullivans > given_o
expect_quick given_o corrected

# These all belong among the blanks that the last list left, as does a repeat of it.
awk -F '\t' -v OFS='\t' '{ $2 = "OSullivan"; print }' sullivans | renamed_to Sullivan > taken_back
expect_quick taken_back corrected

fresh_index
sed 's/^/withdraw\t/' others > scattered
run_list scattered withdrawn
scattered=$size

# The blanks may grow from either end, or in many places at once.
sed 's/^/withdraw\t/' sullivans > forward
sort -r forward > backward
awk '{ print NR * 389 % 1009, $0 }' forward | sort -n | cut -d ' ' -f 2- > shuffled
awk '{ print NR % 10, $0 }' forward | sort -s -n -k 1,1 | cut -d ' ' -f 2- > by_turns
for list in forward backward shuffled by_turns; do
  fresh_index
  expect_quick $list withdrawn
done

# The next surname's list has to get past those blanks too.
grep Walsh rows | head -n 1000 | sed 's/^/withdraw\t/' > next_surname
expect_quick next_surname withdrawn

# The hints are safe to delete, and a repeat doesn't make them again.
rm index/activity.json
touch -d '1 minute ago' index/index.txt
run_list forward 'already withdrawn'
expect_little forward
