# Reviews

## 2027-01-08, at d035304

I found eight bugs, each with the built program on the real kernel. None loses data or panics.

Unless it says otherwise, each case begins in the folder of README.md's shirt, at length 61, with the
watcher running and all three bundles current. Steps are two seconds apart, and bundles are in
exports/.

### Bugs, worst first

**1. With the watcher stopped, a copy of a stale draft is current as another bundle.**
- Input: begin with no exports. Export draft.pdf, which isn't listed. Stop the watcher, change 61 to
  62, and `mv draft.pdf large.pdf`. `list` calls large.pdf stale. Now `cp large.pdf small.pdf`.
- Right: small.pdf isn't current. Copying never freshens an export (SPEC.md), and the same bytes can
  be current as only one of two different bundles (NOTES.md). With the watcher running, it's stale.
- Seen: `list` calls small.pdf current. Change 62 back to 61 and `cp large.pdf sleeves.pdf`, and it
  prints "Current: 3 of 3 bundles." for three identical files, and exits with 0. Starting the watcher
  makes two of them stale.

**2. A bundle that's exported again after `clean` turns uncertain at the next edit of anything.**
- Input: use an exporter that gives the same bytes for the same lines, and begin with no exports.
  `echo large at 61 > large.pdf`. Change 61 to 62, and `echo large at 62 > large.pdf`. Stop the watcher,
  `clean`, and start it again. Change 62 to 61, and `echo large at 61 > large.pdf`, which is current.
  Change 58 to 59, which isn't in that bundle.
- Right: large.pdf stays current, as it does without the `clean`. A save that changes nothing in a
  bundle never makes it uncertain (rule 9), and README.md says that every version you export from is
  kept until you run `clean`. The watcher saw this export being made, after the `clean`.
- Seen: large.pdf is uncertain, because "the master or the contents list couldn't be read while it was
  being made". Exporting it again doesn't help, though `confirm` does. After 61 is changed to 63,
  `changes` prints "No changes." The open question in NOTES.md is about an old file that comes back,
  and doesn't say that a new export is hit too.

**3. Files that are written in quick passes make good exports uncertain, for reasons that aren't true.**
- Input A: with no save at all, write a different heading to each of the three bundles, wait 0.1 s, and
  add each one's pages with `>>`.
- Input B: run `while :; do echo x >> exports/log; sleep 0.1; done`. Change 61 to 62, and two seconds
  later export all three.
- Right: "Current: 3 of 3 bundles." No save overlapped them, and no file was replaced or removed,
  which is the case that NOTES.md allows for. A gives that answer if the wait is 1 s.
- Seen: in A, all three are uncertain every time, with "it may be a copy of another bundle, which was
  gone before it could be read". In B, large.pdf and sleeves.pdf are uncertain, with "sleeve changed
  in the three largest sizes (M, L, XL) during the export".

**4. A stale export that's copied with a note is current, if the original was open for writing.**
- Input: stop the watcher, and change 61 to 62. Hold the stale file open, as an annotator might, with
  `exec 3<> large.pdf`. Start the watcher. `(cat large.pdf; echo note) > t`. Close the file with
  `exec 3>&-`. `mv t large.pdf`.
- Right: uncertain, as it is if the file isn't held open. "Any new file that begins with all the bytes
  of a file that's still in exports/" is an append (NOTES.md).
- Seen: large.pdf goes from stale to current. It also happens with no restart, if the exporter has
  written everything before the save, and closes its file only after the copy is made.

**5. A paused watcher takes an old file that's copied in with its date for a new export.**
- Input: pause the watcher with `kill -STOP`, much as Ctrl-Z would. Write a large.pdf outside the project.
  After 6 s, change 61 to 62. After 6 s more, `cp -p` the file into exports/. `kill -CONT` the watcher.
- Right: uncertain, as it is without the pause. The file was 12 s old, and README.md and NOTES.md
  allow at most 4 s.
- Seen: large.pdf, which was made at 61, is current.

**6. `list` can exit with 0 during a save, though bundles are stale.**
- Input: change 61 to 62. Run `list` in a loop, while another loop saves the same contents.txt in
  place: open and empty it, wait 2 ms, write, close, and wait 5 ms.
- Right: exit with 1, or with 2 because the list "is being saved".
- Seen: 17 of 10,914 runs printed "contents.txt lists no bundles." and exited with 0.

**7. Two saves without a close look like one, however far apart, if the first only cuts off the end.**
- Input: open master.txt, and keep it open. Save it without its last line, `[M..XL] length 61`. Export
  large.pdf. Save it with that line back. Close it.
- Right: large.pdf isn't current, since it lacks that line. README.md allows this only if the watcher
  had under 0.3 s to look, and it had 4 s. If the line is `cut 2`, large.pdf is uncertain.
- Seen: "Current: 3 of 3 bundles."

**8. One slow save by way of a backup makes an unrelated export uncertain.**
- Input: while small.pdf is being written, run `mv master.txt master.txt~;
  sed s/61/62/ master.txt~ > m.tmp; sleep 0.5; mv m.tmp master.txt`.
- Right: small.pdf is current (rule 9), as it is without the `sleep`. A save lasts until its file is
  renamed into place (NOTES.md).
- Seen: it's uncertain, because "the master or the contents list couldn't be read while it was being
  made".

### For the owner to decide

I saw each of these too. They follow from limits that README.md or NOTES.md gives, or could be what you
want, but could hurt.

These give no warning:
- **Adding a readme to a stale ZIP makes it current,** since that rewrites the end of the file. So does a
  second pass that adds a page and updates a header, or writing a stale file back with a note 0.7 s after
  emptying it. SPEC.md's "many printable bundles" could well be ZIPs.
- **Half an export is current** if the exporter is killed. So are the first 8 bytes of a stale export,
  under another bundle's name.
- A plain `cp` of an old file that the watcher never read is current, even if its old date is put back
  0.6 s later.
- An export that's first listed while no watcher runs holds whatever it's listed with. One that went
  from `sleeve | XS` to `* | *` stayed current, even after the watcher was started.
- If contents.txt is missing, or named Contents.txt, `list` says that it "lists no bundles" and exits
  with 0, though exports are stale.
- A line such as `#5 zipper 20 cm` is a comment, so adding it makes nothing stale.

These send a good export back, or cost time:
- An old export that's moved back after `clean` is uncertain, with a misleading reason (the open question
  in NOTES.md). With `--lead 5s`, every export in the watcher's first 5 s gets that reason too.
- Canceling and removing one slow export makes another that's under way uncertain.
- An export is uncertain if it's finished by `ln` and `rm` within exports/, or is written slowly into a
  file that's hard-linked to another bundle.
- `confirm` exits with 0 for a bundle that's listed with a misspelled piece. Once the spelling is mended,
  the bundle is stale.
- An empty file that waited through 200 saves of a 60,000-line master, and was then filled, kept all of
  those versions: 216 MB, with "Nothing to remove." from `clean`. `list` took 8 s for that one bundle.
- `list` and `changes` take 16 s each if half of a 60,000-line master is common lines, with 100 pieces,
  20 sizes and 16 bundles from different versions.

### What held

- `list`, `accept`, `withdraw`, `confirm` and the count from `clean` agreed with a model of my own
  through 6,000 random steps of edits, undos and confirmations.
- Odd file names, including ones that aren't UTF-8; CR LF and byte-order marks; a master that's a pipe,
  a link or not UTF-8.
- A project that's copied, reached through a link, or inside another's exports/, and an exports/ that's
  moved away and back.
- Records and acceptances that are cut short, and twenty `accept`s at once.
- 20,000 files in exports/: the watcher's first start took 7 s, and `clean` took 0.7 s.

I didn't try files that can't be read, another user's files, a full disk or a power cut.
