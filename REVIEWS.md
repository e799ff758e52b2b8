# Reviews

Bugs 1, 2, 4, 5 and 9 have since been fixed. The others are open.

## 2027-01-08, at d035304

I found eight bugs, each with the built program on the real kernel. None loses data or panics.

Unless it says otherwise, each case begins in the folder of README.md's shirt, at length 61, with the
watcher running and all three bundles current. Steps are two seconds apart, and bundles are in
exports/.

### Bugs, worst first

**1. With the watcher stopped, a copy of a stale draft is current as another bundle.**
- Input: begin with no exports. Export draft.pdf, which isn't listed. Stop the watcher, change 61 to
  62, and `mv draft.pdf large.pdf`. `list` calls large.pdf stale. Now `cp large.pdf small.pdf`.
- Right: small.pdf isn't current. Copying never freshens an export (SPEC.md), and the same bytes can
  be current as only one of two different bundles (NOTES.md). With the watcher running, it's stale.
- Seen: `list` calls small.pdf current. Change 62 back to 61 and `cp large.pdf sleeves.pdf`, and it
  prints "Current: 3 of 3 bundles." for three identical files, and exits with 0. Starting the watcher
  makes two of them stale.

**2. A bundle that's exported again after `clean` turns uncertain at the next edit of anything.**
- Input: use an exporter that gives the same bytes for the same lines, and begin with no exports.
  `echo large at 61 > large.pdf`. Change 61 to 62, and `echo large at 62 > large.pdf`. Stop the watcher,
  `clean`, and start it again. Change 62 to 61, and `echo large at 61 > large.pdf`, which is current.
  Change 58 to 59, which isn't in that bundle.
- Right: large.pdf stays current, as it does without the `clean`. A save that changes nothing in a
  bundle never makes it uncertain (rule 9), and README.md says that every version you export from is
  kept until you run `clean`. The watcher saw this export being made, after the `clean`.
- Seen: large.pdf is uncertain, because "the master or the contents list couldn't be read while it was
  being made". Exporting it again doesn't help, though `confirm` does. After 61 is changed to 63,
  `changes` prints "No changes." The open question in NOTES.md is about an old file that comes back,
  and doesn't say that a new export is hit too.

**3. Files that are written in quick passes make good exports uncertain, for reasons that aren't true.**
- Input A: with no save at all, write a different heading to each of the three bundles, wait 0.1 s, and
  add each one's pages with `>>`.
- Input B: run `while :; do echo x >> exports/log; sleep 0.1; done`. Change 61 to 62, and two seconds
  later export all three.
- Right: "Current: 3 of 3 bundles." No save overlapped them, and no file was replaced or removed,
  which is the case that NOTES.md allows for. A gives that answer if the wait is 1 s.
- Seen: in A, all three are uncertain every time, with "it may be a copy of another bundle, which was
  gone before it could be read". In B, large.pdf and sleeves.pdf are uncertain, with "sleeve changed
  in the three largest sizes (M, L, XL) during the export".

**4. A stale export that's copied with a note is current, if the original was open for writing.**
- Input: stop the watcher, and change 61 to 62. Hold the stale file open, as an annotator might, with
  `exec 3<> large.pdf`. Start the watcher. `(cat large.pdf; echo note) > t`. Close the file with
  `exec 3>&-`. `mv t large.pdf`.
- Right: uncertain, as it is if the file isn't held open. "Any new file that begins with all the bytes
  of a file that's still in exports/" is an append (NOTES.md).
- Seen: large.pdf goes from stale to current. It also happens with no restart, if the exporter has
  written everything before the save, and closes its file only after the copy is made.

**5. A paused watcher takes an old file that's copied in with its date for a new export.**
- Input: pause the watcher with `kill -STOP`, much as Ctrl-Z would. Write a large.pdf outside the project.
  After 6 s, change 61 to 62. After 6 s more, `cp -p` the file into exports/. `kill -CONT` the watcher.
- Right: uncertain, as it is without the pause. The file was 12 s old, and README.md and NOTES.md
  allow at most 4 s.
- Seen: large.pdf, which was made at 61, is current.

**6. `list` can exit with 0 during a save, though bundles are stale.**
- Input: change 61 to 62. Run `list` in a loop, while another loop saves the same contents.txt in
  place: open and empty it, wait 2 ms, write, close, and wait 5 ms.
- Right: exit with 1, or with 2 because the list "is being saved".
- Seen: 17 of 10,914 runs printed "contents.txt lists no bundles." and exited with 0.

**7. Two saves without a close look like one, however far apart, if the first only cuts off the end.**
- Input: open master.txt, and keep it open. Save it without its last line, `[M..XL] length 61`. Export
  large.pdf. Save it with that line back. Close it.
- Right: large.pdf isn't current, since it lacks that line. README.md allows this only if the watcher
  had under 0.3 s to look, and it had 4 s. If the line is `cut 2`, large.pdf is uncertain.
- Seen: "Current: 3 of 3 bundles."

**8. One slow save by way of a backup makes an unrelated export uncertain.**
- Input: while small.pdf is being written, run `mv master.txt master.txt~;
  sed s/61/62/ master.txt~ > m.tmp; sleep 0.5; mv m.tmp master.txt`.
- Right: small.pdf is current (rule 9), as it is without the `sleep`. A save lasts until its file is
  renamed into place (NOTES.md).
- Seen: it's uncertain, because "the master or the contents list couldn't be read while it was being
  made".

### For the owner to decide

I saw each of these too. They follow from limits that README.md or NOTES.md gives, or could be what you
want, but could hurt.

These give no warning:
- **Adding a readme to a stale ZIP makes it current,** since that rewrites the end of the file. So does a
  second pass that adds a page and updates a header, or writing a stale file back with a note 0.7 s after
  emptying it. SPEC.md's "many printable bundles" could well be ZIPs.
- **Half an export is current** if the exporter is killed. So are the first 8 bytes of a stale export,
  under another bundle's name.
- A plain `cp` of an old file that the watcher never read is current, even if its old date is put back
  0.6 s later.
- An export that's first listed while no watcher runs holds whatever it's listed with. One that went
  from `sleeve | XS` to `* | *` stayed current, even after the watcher was started.
- If contents.txt is missing, or named Contents.txt, `list` says that it "lists no bundles" and exits
  with 0, though exports are stale.
- A line such as `#5 zipper 20 cm` is a comment, so adding it makes nothing stale.

These send a good export back, or cost time:
- An old export that's moved back after `clean` is uncertain, with a misleading reason (the open question
  in NOTES.md). With `--lead 5s`, every export in the watcher's first 5 s gets that reason too.
- Canceling and removing one slow export makes another that's under way uncertain.
- An export is uncertain if it's finished by `ln` and `rm` within exports/, or is written slowly into a
  file that's hard-linked to another bundle.
- `confirm` exits with 0 for a bundle that's listed with a misspelled piece. Once the spelling is mended,
  the bundle is stale.
- An empty file that waited through 200 saves of a 60,000-line master, and was then filled, kept all of
  those versions: 216 MB, with "Nothing to remove." from `clean`. `list` took 8 s for that one bundle.
- `list` and `changes` take 16 s each if half of a 60,000-line master is common lines, with 100 pieces,
  20 sizes and 16 bundles from different versions.

### What held

- `list`, `accept`, `withdraw`, `confirm` and the count from `clean` agreed with a model of my own
  through 6,000 random steps of edits, undos and confirmations.
- Odd file names, including ones that aren't UTF-8; CR LF and byte-order marks; a master that's a pipe,
  a link or not UTF-8.
- A project that's copied, reached through a link, or inside another's exports/, and an exports/ that's
  moved away and back.
- Records and acceptances that are cut short, and twenty `accept`s at once.
- 20,000 files in exports/: the watcher's first start took 7 s, and `clean` took 0.7 s.

I didn't try files that can't be read, another user's files, a full disk or a power cut.

## 2027-01-08, second review, at 8721dd6

I found seven more bugs, each with the built program on the real kernel. The first three call an
outdated export current, and the rest send a good one back. None loses data or panics. The code is the
same as in the review above, so its eight bugs are still open, and my cases begin as its cases do.

### Bugs, worst first

**9. An export that overlapped a save is current, if its empty file is unlinked as it's replaced.**
- Input: an exporter empties its file, with `: > large.pdf`. Change 61 to 62. It writes its pages with
  `echo made at 61 > t`, where t is on another disk, such as a tmpfs. `mv t large.pdf` at once.
- Right: large.pdf is uncertain, as it is after `cp t large.pdf`, or a `mv` within exports/. The save
  came after its file was emptied and before it was finished (rule 8). Rule 10 forgets an empty file
  only once it's been removed for two seconds.
- Seen: large.pdf is current. It also is with t in exports/, if that's put in place by Java's
  `Files.move` with `REPLACE_EXISTING`, `install`, `cp --remove-destination`, `mv -b`, or
  `rm large.pdf; mv t large.pdf`.

**10. `touch -m` freshens a draft that was written through a hard link.**
- Input: export draft.pdf, which isn't listed, and `ln` it to a name outside the project. Export again,
  to that outside name. Change 61 to 62. `touch -m draft.pdf`. `mv draft.pdf large.pdf`.
- Right: large.pdf is uncertain, as it is with a plain `touch` or none. Touching never freshens an
  export (SPEC.md), and README.md says that the watcher finds such a write "at the next change".
- Seen: large.pdf, which was made at 61, is current.

**11. A stale export that's copied with a note is current, if it has only just been made readable.**
- Input: the watcher must be bound by file modes, as any user but root is. Change 61 to 62.
  `chmod 0 large.pdf`. Then, as one step,
  `chmod 644 large.pdf; (cat large.pdf; echo note) > t; mv t large.pdf`.
- Right: uncertain, as it is with 2 s after the second `chmod`. The new file begins with an export that
  was still there, and that this run of the watcher had read, unlike in bug 4.
- Seen: large.pdf is current.

**12. One open file keeps other exports from being recorded, for as long as it's open.**
- Input A: `echo large at 61 > large.pdf`, and hold it open, as an annotator might, with
  `exec 3<> large.pdf`. Change 61 to 62. `mv large.pdf old.pdf`. `echo large at 62 > large.pdf`, which
  has the same size, as is likely when one digit changes.
- Input B: `exec 3> tile00; echo tile 00 >&3`, and leave it open.
  `for i in $(seq 10 69); do echo tile $i > tile$i; done`. Export all three bundles, with sizes unlike
  the tiles'.
- Right: the new exports are current, as they are if the open file's size differs by a byte. They're
  closed, and the watcher saw them made. NOTES.md has them wait only for a file that's "still being
  renamed or touched".
- Seen: the watcher says that each "is being exported", and `list` that it's uncertain, because "the
  watcher didn't see it being made". B still gave "Current: 0 of 3 bundles." after 30 s. Closing the
  file mends it. But if the watcher is stopped first, the good export stays uncertain.

**13. With an empty file in exports/, scratch files stall the watcher for over a minute.**
- Input: have an empty exports/.gitkeep before the watcher starts. Write 3,000 small unlisted tiles,
  each with bytes of its own, and wait 20 s. `for i in $(seq 3000); do echo scratch $i > tmp$i; rm tmp$i;
  done`. Change 61 to 62. Export large.pdf. Change 58 to 59.
- Right: the checklist follows each step, and large.pdf is current, as happens without the .gitkeep.
- Seen: the checklist came 75 s after the last save. large.pdf is uncertain, because "the master or the
  contents list couldn't be read while it was being made".

**14. An export that goes on through a restart makes other exports uncertain when it ends.**
- Input A: `exec 3> small.pdf; echo a >&3`. Restart the watcher, without passing it that descriptor.
  Begin writing large.pdf. `echo b >&3; exec 3>&-`. Write the rest of large.pdf, and close it.
- Input B: begin small.pdf in the same way. Change 61 to 62. Export draft.pdf, which isn't listed.
  Restart the watcher. Finish small.pdf. `mv draft.pdf large.pdf`.
- Right: only small.pdf is uncertain. The watcher saw all of large.pdf's making, no save overlapped it,
  and no unread file was replaced or removed.
- Seen: large.pdf is uncertain too, because "the watcher didn't see it being made".

**15. One save by swapping names makes an unrelated export uncertain.**
- Input: while small.pdf is being written, `sed s/61/62/ master.txt > m.tmp`, and swap that with the
  master by `renameat2(m.tmp, master.txt, RENAME_EXCHANGE)`.
- Right: small.pdf is current (rule 9). The master was whole at every moment, unlike in bug 8, and
  README.md's limit on swaps is for renames within exports/.
- Seen: it's uncertain, because "the master or the contents list couldn't be read while it was being
  made". It wasn't current in any of 20 tries, and was in all 20 with a plain `mv`.

### For the owner to decide

I saw each of these too. They follow from limits that README.md or NOTES.md gives, or could be what you
want, but could hurt.

These give no warning:
- **Saving a note on a stale export twice makes it current,** if the annotator writes the original plus
  the latest note each time. The first save makes it uncertain, and the second clears that.
- **An exporter that reserves its file's space hides an overlap.** After `rm large.pdf; truncate -s 100
  large.pdf`, the zeros are current. So are the pages that fill them after a save.
- An old file that's dated in the future, as by another machine's clock, is current after `cp -p`.
- If an export is first listed while the master has a mistake, later edits of its line don't count
  until that's mended. One went from `sleeve | XS` to `* | *`, under a running watcher, and was current.
- With `sizes: 8 10 12 14`, a point such as `[10, 12] notch` is read as two sizes, so changing it to
  `[12, 10] notch` makes nothing stale.

These send a good export back, or cost time:
- **An editor that keeps the master open for writing blocks `list`,** which says that it "is being
  saved", though nothing was written. Exports made 4 s after such an editor's save are uncertain.
- While a viewer has the stale bundles open for writing, `list` says that they're being exported and
  `changes` prints "No changes.", though the watcher calls them stale.
- A typo on one line of contents.txt makes every export meanwhile uncertain, even once it's mended.
- If an exporter writes a fixed heading, closes it, and adds the pages 1 s later, its second bundle is
  stale. After an edit its first is uncertain, even if you've emptied exports/ and waited.
- Adding a piece whose only line is `[XL] cut 2` makes small.pdf stale, and that can't be accepted.
- `list` straight after an export says that "the watcher didn't see it being made". Stopping the watcher
  just then makes that last.
- A watcher in one project blocks `watch` and `clean` in a copy that was made by `cp -al`.
- If a master of 1.1 MB is all one piece, the watcher grows with each save, to 412 MB after 300. With 100
  pieces it stayed under 16 MB.
- After 10,000 new tiles of 10 to 50 kB, the next bundles took 43 s to be recorded, on a busy machine.

### What held

- No outdated export was called current in 14,000 random steps against a real watcher: saves, slow
  exports, copies, renames, links, touches, pauses, kills and `clean`, many with no wait between them.
  That's how I found bug 14.
- Saves by vim, git, gio, perl, tar, `cp -p` and a `mv` from another disk, each during an unrelated
  export. Old exports that were restored by tar or gio were uncertain.
- Exports, folders and a master that can't be read, and a read-only project.
- A full disk, injected at twelve points. The watcher stopped, called nothing outdated current, and
  worked after a restart.
- Folders that are swapped or replaced, 300 deep, or made and removed 5,000 times; pipes in exports/; the
  watcher's own output sent there; and three `confirm`s at once.
- Odd project paths, and odd values of `--lead` and TZ.

I didn't try another user's files, a network disk or a power cut.
