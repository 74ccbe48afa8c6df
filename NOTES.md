# Notes

## Rules that must always hold

1. Once I'm told that a baptism is filed, it's in the index exactly once until I correct or withdraw
   it, whatever crashes later.
2. Whatever crashes, the next command finds a change wholly made or not at all, so a correction never
   leaves both readings or neither. An acknowledged change stays made.
3. The file stays sorted and readable, in lines of equal width. A search never sees a half-finished
   shuffle, since that's repaired first.
4. An entry comes back exactly as I spelled it, and any spelling that I list in variants that are
   accepted finds its whole group.
5. A respreading takes the smallest stretch with room, records it in small undo records, and changes
   nothing outside it. A withdrawal only blanks its line. Apart from the old entry's line, a correction
   disturbs no more than an addition may.
6. The whole file is rewritten only when it's fuller than the limit, which is 70% of its slots. Only
   the entries that remain count, and the file never shrinks.
7. Neither an addition nor a change goes through all the entries or all the history, unless it grows
   the file or has to count the entries because activity.json is lost or wrong.
8. Wherever standard input (`-`) or a pipe is cut, no entry is filed and no change is made that
   differs from the row being sent.
9. The entries and the repeated rows that `create` reports add up to the rows that I gave it, apart
   from empty ones.
10. The history has each change that took effect exactly once, and no other. `history` never passes
    off part of it as all of it, wherever `check` can tell.
11. A change that's refused or repeated changes nothing, and nor does a list with a bad row.
12. A change that's made with `--any-note` leaves the same entries and the same history as it would
    with the note typed out. Repeating it never changes a namesake with a different note.
13. A backup that's made and restored as README.md says has every entry and change that was
    acknowledged before it began.
14. A list of neighbors, or its repeat, takes at most about twice as long as the first run of a
    scattered list, and other runs get in meanwhile.

## Other rules

### Entries and rows

- A surname and a parish need a letter or a digit, and a forename may be empty. No field may have a
  control character.
- An entry that doesn't fit in a line is refused, and never shortened. A width is 64 to 4,096 bytes.
- Two entries are the same only if every field is spelled the same, and a missing note is an empty
  one. Adding one again is a success, and reports `already filed`.
- One bad row refuses a whole input before anything is filed. After that, `add-rows` files and
  acknowledges the rows one at a time, in order, so a failure may leave some.
- Empty rows are skipped, but count in the numbering. Input that's empty, or only a byte-order mark,
  has no rows and needs no line break. `-` needs its last one even if it's redirected from a file, and
  a lone CR isn't one.
- A reported line number is where the entry was then. Later additions and corrections may move it.

### Variants and new indexes

- A group's first spelling gives its key. A group may have just one, and a spelling can't be in two
  groups. O, Mac and Mc get no special treatment, so supply those forms.
- `create` refuses variants that aren't UTF-8, or that have a control character, such as a lone CR. A
  tab is allowed in a comment, and at either end of a spelling. A refusal of an ASCII character in a
  spelling gives the line's number and the character, with a control character written as U+0009.
  Only `create` refuses characters, so an index that exists opens whatever its variants hold.
- A new file has at least 64 slots. `create` refuses a folder that has an index.txt, an undo.json, an
  activity.json, a history.txt, a lookup or a different variants.txt.

### Changes

- A change is judged by its old entry first. So an absent one is `no such entry` even if it could
  never have been filed, or if the result would be refused too.
- Two changes are the same if their old entries are, and their results are. A repeat succeeds whatever
  has become of its result since. If the old entry has been added again, it's no repeat.
- With `--any-note`, a command is only a repeat if it finds no entry, or one that it would leave as it
  is. It must have taken effect before, and the change that it last made must be the latest that took
  out that entry, with that note.
- `--any-note` only asks for `--note` over a namesake if the change could otherwise be made. If several
  entries have the four fields, it asks even for a repeat.
- A list is refused by its first bad row. A row that repeats a change isn't bad, but its entries count
  as having appeared. If another run makes a row's change meanwhile, that row is a repeat, and the list
  goes on.
- A corrected entry keeps its line if it still sorts there. Otherwise room is made while the old
  reading is still filed, so a stretch with no blank at all has no room, even if it holds that reading.

### Searching and checking

- `find` matches whole names, and prints by surname group, parish and date. No match is a success.
  A `--forename` with no letters matches the entries whose forename has none. A long search may or may
  not show entries that are added while it runs.
- `history` prints the changes that had been made when it began. It goes on past a line that isn't a
  change, and reports that at the end. It leaves other damage to `check`, such as rows that only
  lookup/ has lost.
- `check` also reads the history, and calls it damage if lookup/ doesn't have the same rows.
- A search or `history` needs permission to write only if there's an interrupted shuffle to undo.

### Commands and failures

- An option that takes a value is refused if it's given twice, even with the same value. `--any-note`
  takes none, and may be repeated. It's refused beside `--note`, even `--note ''`.
- An exit code of 2 means that nothing was changed, except by a list that another run has spoiled. An
  addition or a change that was interrupted before its acknowledgment may or may not have been made.
- Runs wait for each other with no time limit, and needn't be served in order, so a long `add-rows`
  may keep others waiting. `change-rows` pauses for 2 ms after every 25 ms, to let them in.
- If activity.json is stale, as after a power cut, the file may grow late, by as many entries as its
  count is short. A correction finishes that growth if no stretch has room for its new reading.
- If activity.json can't be read or saved, an addition or a correction fails before it changes
  anything. A withdrawal saves it last, and so may be made and still fail.
