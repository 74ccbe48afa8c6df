# Reviews

## 2027-01-09, at b310d31

**No bug found.** The gaps below were all seen in the built program, and could hurt a user.

### What was tried

- 8,000 random additions, typed changes, `--any-note` changes and repeats, compared with a separate
  model of the entries and the history. About 1,000 were stopped by a kill, an I/O error or a full disk
  at a system call, and faults were also aimed at the recovery after them.
- 150 kills of `add-rows` at a width of 4,096, with undo records of up to 2 MB.
- Three writers and a searcher at once, through a growth. Four runs of the same `--any-note`
  corrections at once. A slow reader of `history` during a change, and additions during a long list.
- Odd dates, fields that differ only by a last space, invisible characters, bytes that aren't UTF-8,
  dashes, byte-order marks, CRs, and 300,000 variant spellings.
- Files cut short, lost or zeroed, links, a folder that's swapped while in use, one index inside
  another, closed and full output, pipes, and `find` and `history` piped back into the same index.
- Lists of 40,000 to 50,000 additions, corrections and withdrawals, on a million entries.

Real power cuts, and several users sharing a folder, weren't tried.

### For the owner to decide

Worst first. README.md or NOTES.md names each of these, at least in part, except the fourth.

1. **A repeat with `--any-note` can change another child, and says only `corrected`.** With John
   (note `of Pat`) and Jon (note `of Tom`) filed:

       correct clare 1850 Kane John Doon --any-note --to-forename Joan
       correct clare 1850 Kane Jon Doon --any-note --to-forename John
       correct clare 1850 Kane John Doon --any-note --to-forename Joan    # a repeat of the first

   Both children are now Joan. A repeated `withdraw` likewise takes out a namesake that was added in
   between. The history keeps what was lost. The ticket promises `already corrected` "whatever has
   been done to unrelated entries since". Is Tom's son unrelated? If so, should this be refused?
2. **Copying an index while someone corrects it can lose an entry, with no warning.** With 20,000
   Murphys, start `find clare` into a slow reader, and meanwhile correct the last one's surname to
   Ahern. `find` exits 0 with 19,999 rows, and neither reading. README.md makes a wider index from
   those rows, and only says to stop *adding*. Should it say to stop all changes, or `find` warn?
3. **Withdrawing many neighbors turns seconds into minutes.** In a million entries, 50,000 of them
   Murphys, a list withdrew the first 40,000 Murphys in 210 s. Repeating it, as one does after a
   failure, hadn't finished after 580 s. For 40,000 scattered entries, those took 59 s and 4 s.
   README.md says just "slower", and its remedy, a new index, drops the history. Will you ever
   withdraw most of a common surname? If so, count this as a bug.
4. **`history` doesn't notice that history.txt is lost, or cut at a line's end.** It prints nothing,
   or the rows that are left, and exits 0. The next change succeeds too, and starts a new file. Only
   `check` reports the damage, and no command mends it, although lookup/ still has every row.
5. **Repeating `add-rows` brings back a reading that has been corrected.** File `1854 Kane Jhon Doon`
   from a file of rows, correct it to John, and run the same file again. The index has both.
6. **Variants that are separated by a mark from beyond ASCII are accepted as one spelling.** With the
   line `Kane – Keane` (an en dash), `find clare Kane` finds no Keane, and exits 0. The variants can't
   be mended without making a new index.
7. **`--any-note` refuses two kinds of repeat,** with exit 2 and no harm done: of a change that was
   made with `--note`, and of a note's correction once a namesake has been added.
8. **`check` passes an index in which an entry's line has been blanked** by another program.

### What's called proved

Nine slips were planted together in a scratch copy, and all 221 claims still proved:

- A blank between two neighbors is never seen, so a correction respreads needlessly.
- Only a list's first row is checked against the index before its changes begin.
- Recovery refuses every undo record that fits its file.
- Entries are filed under their own spelling, and not under their group's key.
- `--to-forename` also overwrites the parish.
- The history's row has the old and new readings swapped.
- The line number that's printed is one too low.
- A change that's made prints `already corrected` or `already withdrawn`.
- A search stops after its first page.

The program has none of these slips. README.md now says that those parts are only tested.

## 2027-01-09, a second review, at 6d3d3c3

**Two bugs found,** both in the built program. What README.md calls proved wasn't checked again.

### Bugs

1. **A backup that's made as README.md says can lose an acknowledged entry, with no warning.** It
   takes one interrupted command, and the same backup command run each night. Here `strace` stands in
   for a crash. A hangup or a SIGTERM during `add-rows` did the same in 5 of 14 tries.

       baptisms create clare
       baptisms add clare 1850 Kane Tom Doon
       baptisms add clare 1850 Walsh Ann Doon
       flock -s clare cp -r clare backup           # the first night
       strace -f -o /dev/null -e inject=unlinkat:signal=KILL baptisms add clare 1851 Ryan Mary Doon
       flock -s clare cp -r clare backup           # the second, which goes to backup/clare
       baptisms add clare 1851 Ryan Mary Doon      # filed at line 42
       flock -s clare cp -r clare backup           # the third
       baptisms find backup/clare

   - **Right:** all three entries. Mary was acknowledged before the last backup, and SPEC.md says that
     after recovery the file holds every acknowledged entry.
   - **Seen:** Mary is in backup/clare/index.txt until `find` runs, and `find` erases her. It prints
     the other two and exits 0, and `check` says `sound: 2 entries`. `backup` itself lacks her too,
     since it's still the first night's copy. The live index is unharmed.
   - If it's a correction that was interrupted, the backup goes back to the old reading, and its
     history.txt loses that row and all the later ones. `history` exits 0, though `check` exits 3. In
     two of the five tries with `add-rows`, the backup was left damaged, and `find` exited 3.
   - Restoring is hit too. Back up an index that has only Tom, withdraw him, interrupt an addition as
     above, and `cp backup/* clare/`. The next `find` erases Tom, and `check` says `sound: 0 entries`.

2. **A list that corrects one surname takes minutes, and repeating it takes longer still.** This gives
   20,000 Sullivans their O, in a million entries:

       seq -w 1000000 | awk '{s = $1%50 ? ($1%2 ? "Ryan" : "Walsh") : "Sullivan"
                              print "1850\t" s "\tJohn\tDoon\t" $1}' > rows
       baptisms create clare --from rows
       baptisms find clare Sullivan |
         awk -F'\t' -v OFS='\t' '{old = $0; $2 = "O" $2; print "correct", old, $0}' > list
       baptisms change-rows clare list
       baptisms change-rows clare list             # as one does after a failure

   - **Right:** about 50 s, and 3 s to repeat. That's what it took to correct 20,000 scattered entries
     of the same index to the same surname. README.md gives 100 s and 4 s for twice as many, and says
     that a change or a repeat reads under 1 MB.
   - **Seen:** 308 s, and 364 s to repeat, of which 298 s was processor time. Repeating just row 10,000
     reads 21 MB. The answers are right.
   - The first review's third gap is like this, but README.md only warns of slowness where entries
     "have been withdrawn". Nothing is withdrawn here, and the file stays half full.

### What else was tried, with no bug found

- 30,000 power cuts, rebuilt from the built program's system calls, with writes and names that weren't
  synced being dropped, reordered or torn. They covered additions, respreadings, growths and changes,
  and 4,500 were cut again during recovery. Each was followed by `check`, `history` and a repeat.
- 6,000 random commands beside the program from before `--any-note` (93862f7), on indexes made by the
  first version (8c6365c), with undo records left by both. The answers and files were the same.
- 75,000 ascending additions at one spot, up to 69% full, and 60,000 descending into an empty index.
  Searches and additions during a long `add-rows`, and additions among four constant searchers.
- Options that are repeated, joined or out of order, odd folder names, Irish letters and apostrophes,
  limits on file size and open files, what a killed growth leaves behind, and the modes of new files.

Real power cuts weren't tried, and nor was running as a second user.

### For the owner to decide

1. **An option that's given twice keeps only its last value, and says nothing.**
   `add … --note 'of Pat' --note 'p. 7'` files just `p. 7`. `find --parish Kilkee --parish Doon`
   searches only Doon. Should those be refused?
2. **The history doesn't get the index's permissions.** After `chmod 600 clare/*`, the first change
   copies the entry into a history.txt and a lookup/ that anyone can read. In an index that a group may
   write, those come out as 644 and 755 under the usual umask, so only their maker may write them.
   index.txt does keep its mode and group when it grows. Will several accounts share an index?
3. **Variants from a pipe that's cut in mid-line are accepted,** although rows are refused. With
   `--variants /dev/stdin`, a last line of `Murphy, Murp` with no line break makes an index, whose
   variants can't then be mended in place.
4. **After `create . --variants variants.txt`, your list is the index's own file.** Add a group to it,
   ready for a new index, and the `find` that's needed to make one exits 3 until you undo the edit.
5. **`1700-02-29` is refused as not a real date.** It was one in Ireland, which kept the Julian
   calendar until 1752. Do any of your registers go back that far?
6. **`clare/.` doesn't name an index,** although `clare/` and `.` do. `find clare/.` exits 1.
