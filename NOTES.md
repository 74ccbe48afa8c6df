# Notes

## Open questions

- **Are two commands with `--any-note` the same change if they're worded differently?** They are if
  they'd do the same to the old entry, since the history doesn't keep the wording. So once
  `--to-forename Joan --to-note 'of Tom'` has changed Tom's John, a plain `--to-forename Joan` counts
  as having last taken him out, even if it was first used on Pat's.

## Rules that must always hold

1. Once I'm told that a baptism is filed, it's in the index exactly once until I correct or withdraw
   it, whatever crashes later.
2. The file stays sorted and readable, in lines of equal width.
3. An entry comes back exactly as I spelled it, and any supplied variant of its surname finds it.
4. A search never sees a half-finished shuffle. It's repaired first.
5. A respreading changes nothing outside its recorded stretch.
6. The whole file is rewritten only when it's fuller than the limit, which is 70% of its slots.
   Only the entries that remain count, and the file never shrinks.
7. A respreading takes the smallest stretch with room, and each of its undo records is small.
8. An addition doesn't go through all the entries, unless it grows the file or has to count them
   because activity.json is lost or wrong.
9. Any spelling that I list in variants that are accepted finds its whole group.
10. Wherever standard input (`-`) or a pipe is cut, no entry is filed and no change is made that
    differs from the row being sent.
11. The entries and the repeated rows that `create` reports add up to the rows that I gave it, apart
    from empty ones.
12. Whatever crashes, the next command finds a change wholly made or not at all, so a correction never
    leaves both readings or neither. An acknowledged change stays made.
13. The history has each change that took effect exactly once, and no other.
14. A change that's refused or repeated changes nothing, and nor does a list with a bad row.
15. A withdrawal only blanks its line. Apart from the old entry's line, a correction disturbs no more
    than an addition may.
16. Making a change goes through neither all the entries nor all the history.
17. A change that's made with `--any-note` leaves the same entries and the same history as it would
    with the note typed out.
18. Repeating a command with `--any-note` never changes a namesake with a different note.
19. `history` never passes off part of the history as all of it, wherever `check` can tell.
20. A backup that's made and restored as README.md says has every entry and change that was
    acknowledged before it began.
21. A list of neighbors, or its repeat, takes at most about twice as long as the first run of a
    scattered list, and other runs get in meanwhile.

## Other rules

- A date is a real one, as YYYY, YYYY-MM or YYYY-MM-DD. A surname and a parish need a letter or a
  digit, and a forename may be empty. No field may have a control character.
- An entry that doesn't fit in a line is refused, and never shortened. A width is 64 to 4,096 bytes.
- Identical entries are one baptism, so that an addition can be repeated after a crash. They're the
  same only if every field is spelled the same, and a missing note is an empty one. An addition
  reports a repeat as "already filed", which is a success.
- Each line of the variants is a group, with commas between its spellings, and the first gives the
  key. A group may have just one. Lines that begin with # are comments. A spelling can't be in two
  groups.
- `create` refuses variants that aren't UTF-8, or that have a control character, such as a lone CR. A
  tab is allowed in a comment, and at either end of a spelling.
- A refusal of an ASCII character in a spelling gives the line's number and the character, with a
  control character written as U+0009. An index that exists opens whatever its variants hold.
- The variants can't be changed in place, since that would refile entries all over the file. Make a
  new index from the old one.
- Variants apply only to surnames. O, Mac and Mc get no special treatment, so supply those forms.
- One bad row refuses a whole input before anything is filed, and empty rows are skipped. After that,
  `add-rows` files and acknowledges the rows one at a time, in order, so a failure may leave some.
- Only a regular file that's given by name may lack its last line break. `-` needs one even if it's
  redirected from a file, and a lone CR isn't one. Input that's empty, or only a byte-order mark, has
  no rows and needs none.
- A change is judged by its old entry first. So an absent one is `no such entry` even if it could
  never have been filed, or if the result would be refused too.
- Two changes are the same if their old entries are, and their results are. A repeat succeeds whatever
  has become of its result since. If the old entry has been added again, it's no repeat.
- With `--any-note`, a command is only a repeat if it finds no entry, or one that it would leave as it
  is. It must have taken effect before, and the change that it last made must be the latest that took
  out that entry, with that note.
- `--any-note` only asks for `--note` over a namesake if the change could otherwise be made. If several
  entries have the four fields, it asks even for a repeat.
- An option that takes a value is refused if it's given twice, even with the same value. `--any-note`
  takes none, and may be repeated.
- `--note ''` counts as giving `--note`, so it's refused beside `--any-note`.
- A list is refused by its first bad row, and empty rows count in the numbering. A row that repeats a
  change isn't bad, but its entries count as having appeared. If another run makes a row's change
  meanwhile, that row is a repeat, and the list goes on. A list that another run spoils exits 2,
  although the rows before stay made. Any other exit of 2 has changed nothing.
- A corrected entry keeps its line if it still sorts there. Otherwise room is made while the old
  reading is still filed, so a stretch with no blank at all has no room, even if it holds that reading.
- A correction may finish a growth that's overdue, if a stale activity.json has let the file pass 70%
  and no stretch has room for the new reading.
- `history` prints the changes that had been made when it began. It goes on past a line that isn't a
  change, and reports that at the end. It leaves other damage to `check`, such as rows that only
  lookup/ has lost.
- An addition or a change that was interrupted before its acknowledgment may or may not have been made.
- `find` matches whole names, and prints by surname group, parish and date. No match is a success.
  A `--forename` with no letters matches the entries whose forename has none.
  A long search may or may not show entries that are added while it runs.
- Runs wait for each other with no time limit, and needn't be served in order, so a long `add-rows`
  may keep others waiting. `change-rows` pauses for 2 ms after every 25 ms, to let them in.
- A search or `history` needs permission to write only if there's an interrupted shuffle to undo.
- `check` also reads the history, and calls it damage if lookup/ doesn't have the same rows. Of
  the extra rows that are kept for `--any-note`, it notices a wrong one, but not a lost one.
- Entries carry no checksums, so `check` can't notice a valid edit or a blanked line.
- A reported line number is where the entry was then. Later additions and corrections may move it.
- If activity.json is stale, as after a power cut, the file may grow late, by as many entries as its
  count is short. If it can't be read or saved, an addition or a correction fails before it changes
  anything. A withdrawal saves it last, and so may be made and still fail.
- A new file has at least 64 slots. `create` refuses a folder that has an index.txt, an undo.json, an
  activity.json, a history.txt, a lookup or a different variants.txt.
