#!/bin/sh
# Runs each command on an index of a million baptisms, and makes sure that a day's additions change
# it in place, and only in the lines that they report, and that daily work reads little of it.
set -e
export LC_ALL=C

# Linux adds what a command has read to its shell's count, once it has ended.
bytes_read() { awk '$1 == "rchar:" { print $2 }' /proc/$$/io; }

# Runs the program, which has to read less than 1 MB of the index's 160 MB.
expect_small_read() {
  start=$(bytes_read)
  "$PROGRAM" "$@" > /dev/null
  size=$(($(bytes_read) - start))
  [ "$size" -gt 0 ] && [ "$size" -lt 1000000 ] || { echo "$* read $size bytes"; exit 1; }
}

awk 'BEGIN {
  for (i = 0; i < 1000000; i++)
    printf "%d\tName%d\tChild %d\tParish %d\t\n", 1750 + i % 150, i * 7919 % 5003, i, i % 211
}' > rows
awk 'BEGIN {
  for (i = 0; i < 1500; i++) printf "1900\tName77\tNew %04d\tParish 5\t\n", i
  for (i = 0; i < 500; i++) printf "1900\tName%d\tNew\tParish 9\t\n", i * 10
}' > day

"$PROGRAM" create index --from rows --width 80

# Through a pipe, the same rows make the same index however they repeat, and none if they're cut.
report=$(head -n 1234 rows | cat rows - | "$PROGRAM" create piped --from - --width 80)
[ "$report" = "created an index of 1,000,000 entries, merging 1,234 repeated rows" ]
cmp index/index.txt piped/index.txt
rm -r piped
head -c -3 rows | "$PROGRAM" create piped --from - 2>&1 | grep -q 'row 1000000: .* cut off'
[ ! -e piped ]

cp -r index copy
expect_small_read add copy 1901 Name78 First 'Parish 5'
expect_small_read find copy name78
rm copy/activity.json
"$PROGRAM" add copy 1901 Name78 Recounted 'Parish 5'
expect_small_read add copy 1901 Name78 Third 'Parish 5'

# A proofreader's list, which can be repeated.
head -n 1500 rows | awk -F '\t' '{
  print NR % 3 ? "correct\t" $0 "\t" $1 "\tName77\t" $3 "\tParish 5\t" : "withdraw\t" $0
}' > list
[ "$("$PROGRAM" change-rows copy list | grep -cx 'corrected\|withdrawn')" = 1500 ]
[ "$("$PROGRAM" change-rows copy list | grep -c '^already')" = 1500 ]
"$PROGRAM" history copy | cmp - list
rm copy/activity.json
expect_small_read correct copy 1901 Name78 First 'Parish 5' --to-surname Name4001
expect_small_read withdraw copy 1901 Name78 Third 'Parish 5'
expect_small_read withdraw copy 1901 Name78 Third 'Parish 5'

# A change with --any-note reads as little, and so does its repeat.
for _ in change repeat; do
  expect_small_read correct copy 1901 Name78 Recounted 'Parish 5' --any-note --to-note 'p. 7'
done
for _ in change repeat; do
  expect_small_read correct copy 1901 Name78 Recounted 'Parish 5' --any-note --to-surname Name4001
done
[ "$("$PROGRAM" history copy | wc -l)" = 1504 ]
"$PROGRAM" find copy name4001 --forename recounted | grep -q 'p\. 7$'
[ "$("$PROGRAM" check copy)" = "sound: 999,502 entries in 2000000 slots, 49% full" ]
rm -r copy

cp index/index.txt before.txt
inode=$(stat -c %i index/index.txt)
"$PROGRAM" add-rows index day > acknowledgments
[ "$(stat -c %i index/index.txt)" = "$inode" ]
[ "$(grep -c '^filed' acknowledgments)" = 2000 ]
grep -q respreading acknowledgments

cmp -l before.txt index/index.txt | awk '
  NR == FNR {
    reported[$4 + 0] = 1
    if ($5 == "respreading") for (line = $7; line <= $9; line++) reported[line] = 1
    next
  }
  !(int(($1 - 1) / 80) + 1 in reported) { print "byte " $1 " changed unreported"; exit 1 }
' acknowledgments -

[ "$("$PROGRAM" check index)" = "sound: 1,002,000 entries in 2000000 slots, 50% full" ]
sort rows day > expected
"$PROGRAM" find index | sort | cmp - expected
awk -F '\t' '$2 == "Name77" && $4 == "Parish 5"' expected > expected_in_parish
"$PROGRAM" find index name77 --parish 'parish 5' | cmp - expected_in_parish

# Takes out blank lines until the file is exactly at its limit, so that one more entry grows it,
# and a correction doesn't.
awk -v slots=1431429 -v blanks=429429 '
  NR == 1 { printf "%-79s\n", "# baptisms 1 width 80 slots " slots " variants " $9; next }
  /^ / { if (int(++seen * blanks / 998000) == kept) next; kept++ }
  { print }
' index/index.txt > before.txt
mv before.txt index/index.txt
expect_small_read correct index 1900 Name10 New 'Parish 9' --to-surname Name4001
"$PROGRAM" add index 1901 Name77 Last 'Parish 5' | grep -q 'growing the file to 2004002 slots'
[ "$("$PROGRAM" check index)" = "sound: 1,002,001 entries in 2004002 slots, 50% full" ]

# The latest additions were favored as it grew, but not so much that their blanks are slow to read.
expect_small_read find index name77
expect_small_read add index 1902 Name77 Later 'Parish 5'
