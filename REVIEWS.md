# Reviews

## 2027-01-09, at b310d31

**No bug found.** The gaps below were all seen in the built program, and could hurt a user.

### What was tried

- 8,000 random additions, typed changes, `--any-note` changes and repeats, compared with a separate
  model of the entries and the history. About 1,000 were stopped by a kill, an I/O error or a full disk
  at a system call, and faults were also aimed at the recovery after them.
- 150 kills of `add-rows` at a width of 4,096, with undo records of up to 2 MB.
- Three writers and a searcher at once, through a growth. Four runs of the same `--any-note`
  corrections at once. A slow reader of `history` during a change, and additions during a long list.
- Odd dates, fields that differ only by a last space, invisible characters, bytes that aren't UTF-8,
  dashes, byte-order marks, CRs, and 300,000 variant spellings.
- Files cut short, lost or zeroed, links, a folder that's swapped while in use, one index inside
  another, closed and full output, pipes, and `find` and `history` piped back into the same index.
- Lists of 40,000 to 50,000 additions, corrections and withdrawals, on a million entries.

Real power cuts, and several users sharing a folder, weren't tried.

### For the owner to decide

Worst first. README.md or NOTES.md names each of these, at least in part, except the fourth.

1. **A repeat with `--any-note` can change another child, and says only `corrected`.** With John
   (note `of Pat`) and Jon (note `of Tom`) filed:

       correct clare 1850 Kane John Doon --any-note --to-forename Joan
       correct clare 1850 Kane Jon Doon --any-note --to-forename John
       correct clare 1850 Kane John Doon --any-note --to-forename Joan    # a repeat of the first

   Both children are now Joan. A repeated `withdraw` likewise takes out a namesake that was added in
   between. The history keeps what was lost. The ticket promises `already corrected` "whatever has
   been done to unrelated entries since". Is Tom's son unrelated? If so, should this be refused?
2. **Copying an index while someone corrects it can lose an entry, with no warning.** With 20,000
   Murphys, start `find clare` into a slow reader, and meanwhile correct the last one's surname to
   Ahern. `find` exits 0 with 19,999 rows, and neither reading. README.md makes a wider index from
   those rows, and only says to stop *adding*. Should it say to stop all changes, or `find` warn?
3. **Withdrawing many neighbors turns seconds into minutes.** In a million entries, 50,000 of them
   Murphys, a list withdrew the first 40,000 Murphys in 210 s. Repeating it, as one does after a
   failure, hadn't finished after 580 s. For 40,000 scattered entries, those took 59 s and 4 s.
   README.md says just "slower", and its remedy, a new index, drops the history. Will you ever
   withdraw most of a common surname? If so, count this as a bug.
4. **`history` doesn't notice that history.txt is lost, or cut at a line's end.** It prints nothing,
   or the rows that are left, and exits 0. The next change succeeds too, and starts a new file. Only
   `check` reports the damage, and no command mends it, although lookup/ still has every row.
5. **Repeating `add-rows` brings back a reading that has been corrected.** File `1854 Kane Jhon Doon`
   from a file of rows, correct it to John, and run the same file again. The index has both.
6. **Variants that are separated by a mark from beyond ASCII are accepted as one spelling.** With the
   line `Kane – Keane` (an en dash), `find clare Kane` finds no Keane, and exits 0. The variants can't
   be mended without making a new index.
7. **`--any-note` refuses two kinds of repeat,** with exit 2 and no harm done: of a change that was
   made with `--note`, and of a note's correction once a namesake has been added.
8. **`check` passes an index in which an entry's line has been blanked** by another program.

### What's called proved

Nine slips were planted together in a scratch copy, and all 221 claims still proved:

- A blank between two neighbors is never seen, so a correction respreads needlessly.
- Only a list's first row is checked against the index before its changes begin.
- Recovery refuses every undo record that fits its file.
- Entries are filed under their own spelling, and not under their group's key.
- `--to-forename` also overwrites the parish.
- The history's row has the old and new readings swapped.
- The line number that's printed is one too low.
- A change that's made prints `already corrected` or `already withdrawn`.
- A search stops after its first page.

The program has none of these slips. README.md now says that those parts are only tested.
