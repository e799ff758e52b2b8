# Which printouts are stale

`printouts` watches a sewing pattern's master file and the bundles that you export from it by hand,
and keeps a checklist of the exports that need doing again. It runs on Linux, on a local disk.

Build it with `stet release -o out/printouts`, and put out/ on your PATH.

## Try it

```sh
mkdir -p shirt/exports
cat > shirt/master.txt <<'END'
sizes: XS S M L XL
seam allowance 1 cm

piece: front
  cut 1 on the fold
piece: sleeve
  cut 2
  [XS S] length 58
  [M..XL] length 61
END
cat > shirt/contents.txt <<'END'
small.pdf   | *      | XS S
large.pdf   | *      | M..XL
sleeves.pdf | sleeve | *
END

printouts watch shirt &
sleep 1
for name in small large sleeves; do echo "pages of $name" > shirt/exports/$name.pdf; done
sleep 1
sed -i 's/length 61/length 62/' shirt/master.txt
sleep 1
kill $!
```

The watcher prints the checklist, under the time, whenever it changes. The last one is:

```text
[ ] large.pdf is stale
      sleeve changed in the three largest sizes (M, L, XL)
[ ] sleeves.pdf is stale
      sleeve changed in the three largest sizes (M, L, XL)
Current: 1 of 3 bundles.
```

## Commands

| Command | What it does |
|-|-|
| `printouts watch shirt` | Follows saves and exports. Keep it running while you export, and stop it with Ctrl-C. |
| `printouts watch shirt --lead 30s` | The same, for an exporter that works for up to 30 s before its file appears. A save in that time counts as an overlap. |
| `printouts list shirt` | Prints the checklist once, with or without a watcher. It exits with 0 if all is current, and otherwise with 1. |
| `printouts confirm shirt large.pdf` | Takes your word that these exports match the master as it is now. |
| `printouts changes shirt` | Shows the lines that have changed since the stale bundles were exported, with a code for each entry. |
| `printouts accept shirt CODE...` | Marks those entries' changes as harmless. |
| `printouts withdraw shirt CODE...` | Takes that back. |
| `printouts clean shirt` | Removes the versions of the master that are only kept for exports that are gone. Stop the watcher first. |

Each exits with 2 if it can't do its job. Use `confirm` for exports that were made while no watcher
was running, and when exporting again gives exactly the old bytes, which counts as a copy.

| A bundle that | Is one that |
|-|-|
| is stale | has a piece and size that changed since, in a way that you haven't accepted, or lacks one that belongs, or has one that doesn't |
| is uncertain | overlapped a save of something in it, or whose making the watcher couldn't follow |
| is missing | has no file, or an empty one |
| is being exported | is still being written |
| can't be checked | is listed with a piece or a size that the master doesn't have |

## Passing harmless changes

After the example above, `printouts changes shirt` prints:

```text
[ ] c4z2sxr37bx3 sleeve, in the three largest sizes (M, L, XL)
      - length 61
      + length 62
      affects large.pdf and sleeves.pdf
```

After `printouts accept shirt c4z2sxr37bx3`, that entry is marked `[x]`, and the checklist is
"Current: 3 of 3 bundles (2 by accepted changes)." None of this needs a watcher.

What you accept is a *difference*: the common lines or one piece's own, for one size, as they were in
an export and as they are now. So it doesn't cover another size, the reverse, or any further edit of
that place in that size, though it counts again if you undo that edit. A piece and size stops
counting against a bundle once all of its differences are accepted. Uncertain bundles, and pieces or
sizes that must be added or dropped, have no differences.

A code changes whenever its entry's differences do. If any code isn't one that `changes` would print
now, `accept` and `withdraw` name it, change nothing and exit with 2.

## Clearing out old versions

.printouts/ keeps a copy of every version of the master that you export from, until you run
`printouts clean shirt`. That removes them all, except today's and those that an export that's still
there was made from, overlapped or was confirmed at. An export is still there if any file below
exports/ has its bytes, listed or not. It prints "Removed 2 old versions." or "Nothing to remove."

For those exports, `list` and `changes` say just what they'd have said anyway. Acceptances stay, and so
does a record of a few hundred bytes for each export that's gone. If one of those comes back, it isn't
taken for a new export. It's uncertain, with "the version it was made from is no longer kept", for as
long as that version is missing. If the running watcher finds it while that version is today's, as when
you restore an earlier length and export the same bytes, the version is kept again.

`clean` removes nothing and exits with 2 if a watcher is running, if a file or a folder below exports/
can't be read, is being written or changes meanwhile, if a record can't be read, or where `list` would
exit with 2. If it's cut short, run it again.

## The files

In both text files, blank lines, indentation and lines that begin with `#` don't count.

**master.txt** begins with `sizes:`, from the smallest to the largest. `piece: NAME` begins a piece,
and the lines below it can say anything. A line that begins with `[S]`, `[S M]` or `[S..L]` is for
those sizes, and any other is for all of them. Lines above the first piece belong to every piece.

**contents.txt** has lines of `FILE | PIECES | SIZES`. FILE is a path below exports/, commas separate
the pieces, and `*` means all. A bundle may have several lines.

**exports/** has the bundles, in any format. The program keeps its records in **.printouts/**.

## Empty files

Some exporters make an empty file first, and write the pages much later. So a new export that fills
an empty file, or is renamed over one, began no later than when that file was made or emptied,
however long ago that was. If the running watcher didn't see that moment, the export is uncertain.

Many programs, such as `install`, `mv -b` and a `mv` from another disk, take the old file away first.
So an empty file that's removed or moved aside still counts against the next new export to take its
name, unless it had left well before that export began. Two seconds is always enough, and under one
never is.

An empty file that a failed export left behind looks just the same. It makes the next export
uncertain if you've since saved something in that bundle, saved a mistake, or restarted the watcher.
To avoid that, **remove the empty file, and wait two seconds before you export again.** If you forgot,
export once more.

## Limits

### An outdated export can be called current, or `list` can exit with 0

None of these gives a warning.

**Changing an old export.** Export again before you add to a stale bundle, and keep any edited copies
outside exports/. Each of these passes for a new export:
- A ZIP that you add a file to, or any export that a program rewrites, as by compressing it or
  updating its header.
- A note that's saved twice, if your annotator writes the original and the latest note each time.
- An export that's removed or emptied, and is written back with more added, even 0.7 s later.
- A copy with a note, if its original has only just been made readable, or is open and gets written to
  before the watcher has read the copy. That takes 0.3 s, unless the watcher is paused.

**What your exporter does.**
- Half an export is current if the exporter is killed, and so is a copy that was cut short. Remove
  it, wait two seconds, and export again.
- If the exporter reserves its file's space first, the zeros are current, and so are the pages that
  replace them after a save. Don't save until it has finished.
- It may still have an older master open, or read one that's half saved. Save, and reload the master
  there, before you export.

**Your two text files.**
- If contents.txt is missing or misnamed, `list` says that it "lists no bundles", and exits with 0. The
  same can happen while it's being saved in place. In a script, look for the "Current:" line too.
- A line such as `#5 zipper` is a comment, so changing it makes nothing stale. Write `zipper #5`.
- If your sizes are numbers, a line such as `[10, 12] notch` names two sizes. Write `notch [10, 12]`.
- If you export a bundle before you list it, edits of its line don't count until a watcher has seen it
  listed, while the master has no mistake. List it first.

**How you save.** Use an editor that closes the master after each save, and save it by its own name.
- Two saves with no close between them look like one if they're under 0.3 s apart. They do at any
  distance if the first only cuts off the end of the file.
- A save through a hard link is found within a second, but is missed if it's undone by then.

**Bringing in an old file that the watcher has never read.** Stop the watcher first, and the file will
be uncertain. Otherwise these pass for new exports:
- A plain `cp`, even if the old date is put back 0.6 s later, and a `cp -p` or a link that's touched at
  once.
- A file that keeps its date, as with `cp -p` or a `mv` from another disk, if that's under 4 s ago or
  in the future.

**Pausing the watcher,** as with Ctrl-Z. Linux doesn't time its events, so stop the watcher instead.
- It can't tell how long you waited after removing an empty file. It assumes that you waited, unless
  the export had already begun, or the new file's date or mode is set before it's closed, as `install`
  and a `mv` from another disk do.
- An old file that's copied in with its date passes for new if it's renamed or touched in the same
  pause, or is only dated once it's closed. It's still caught if it's dated 4 s before the last save,
  and you haven't touched the master or the contents list since.

**Changes that the watcher doesn't see.** Keep it running, and export straight into exports/.
- While none runs, a draft that's under just one bundle's name is taken to be that bundle, even if it
  was another before.
- An empty file that left before the watcher started counts only against drafts that it had already
  recorded.
- If an export is written through a hard link from outside exports/, `list` calls it uncertain at once.
  The watcher notices at its next checklist, and only if the file is listed. Until it has, `touch -m`
  makes the file pass for a new export.

### A good export can be sent back

Unless it says otherwise, export it again or `confirm` it.

**Timing.**
- Straight after an export, `list` calls it uncertain, because the watcher hasn't recorded it yet. Wait
  a second before you run `list` or stop the watcher.
- An empty file that was replaced under two seconds ago, as by `install`, can make one more export
  uncertain. Wait two seconds between the two exports.
- With `--lead 30s`, exports in the watcher's first 30 s are uncertain. Start it earlier.

**Several files at once.** Export one bundle at a time, and keep logs out of exports/.
- A file that's closed and written again within 0.3 s, as a log or an export in quick passes is, can
  make those that are written meanwhile uncertain.
- So can a slow export that's canceled and removed, or one that goes on through a restart of the
  watcher. The second can also affect a draft that's renamed afterward.

**Shared beginnings.**
- A new file that begins with all of another in exports/ counts as an append. So keep a cover sheet
  that you join to each bundle somewhere else, and remove what a failed export has left.
- If an exporter writes a fixed heading, closes the file and adds the pages later, each heading counts
  as a copy of the first. Its bundles come out stale or uncertain, and need `confirm`.
- A new file that begins with all of an open one is current at first, since they may only share a
  heading. It can turn uncertain if the open one ends with nothing added, or you restart the watcher.

**Saves during an export.** These can make it uncertain even if they change nothing in it:
- A save that moves the master away for a moment, swaps it with another file, goes through a hard
  link, or leaves the file open.
- A save in place that stalls for 0.3 s, if the master belongs to another user.
- A mistake anywhere in the master or the contents list, even once it's mended.

**Unusual routes into place.** These make a new export uncertain:
- It's linked in, by `ln` or O_TMPFILE, or written slowly into a file that's linked to another bundle.
- Its name is swapped with another, as by `mv --exchange`.
- It goes into a folder that has only just been made or renamed, unless the watcher had a moment to
  look at it, closed, before and after. An old export that's never found there counts as gone.

**New pieces.** A piece is in every size, even if its only line is `[XL] cut 2`. So adding it makes
each bundle that has `*` for its pieces stale, and that can't be accepted.

### A command can be held up

- While a program has the master or the contents list open for writing, `list` says that it "is being
  saved", and exits with 2. Close it there.
- While a viewer has a bundle open for writing, `list` says that it's being exported, and `changes`
  leaves it out. An open file also keeps later exports of the same size from being recorded, and all
  later ones once fifty are waiting. Close it before you stop the watcher.
- With an empty file such as .gitkeep in exports/, thousands of scratch files there can stall the
  watcher for over a minute, and make exports uncertain. Remove the empty file. Even without one,
  10,000 new files can take most of a minute, so keep scratch files elsewhere.
- A copy of a project that's made by `cp -al` shares its lock, so a watcher in one blocks `watch` and
  `clean` in the other. Copy it with `cp -a`.
- With a master of 60,000 lines, `list` can take 16 s if half of them are common lines, and the watcher
  grows with each save if they're all in one piece. Divide them among pieces. An export that overlapped
  hundreds of saves, by way of an empty file, is slow too, and keeps all those versions. Export it again.

## What's proved and what's tested

The watcher keeps a *record* of each export, which names the versions of the master and the contents
list that it may have been made from. A record is *doubted* if the watcher couldn't tell which. The
proofs know files and lines by their SHA-256 hashes, so they leave out collisions.

**Proved, from an export's record to its status:**
- A bundle is current only if every version in its record gives exactly the pieces and sizes that
  it's listed with today, and those versions agree on them. Each piece and size has to be as it is
  today, or differ only in ways that you've accepted for that size. So no acceptance makes a doubted or
  overlapped export current.
- It's stale only if those versions agree with each other, and differ from today's in one of its own
  pieces and sizes, in a way that isn't accepted. So other changes don't make it stale, and nor does
  one that's been undone.
- Any other export that can be read, and isn't empty, is uncertain. That happens only if the versions
  in its record disagree on something in it, one of them can't be used, its record is doubted, missing
  or damaged, it may have replaced an empty file unseen, or it's a draft that's there as two different
  bundles.
- An old version is always read from the very texts that the record names.
- A bundle has just the pieces and sizes that its lines in the contents list choose. Each is compared
  by the common lines and the piece's own for that size, and by no others. A difference is compared in
  the same way, by one place's lines.
- `list` prints every bundle that isn't current, with its status, and exits with 0 only if there's
  none. A contents list that's missing or empty has none.

Nothing proves what's really in a file. An export that was made under an unlisted name is taken to be
whichever bundle it's named as, until the watcher sees it under a listed one. It's proved not to be
judged once it's been found as two different bundles, but finding those, and telling that it's such a
draft, are only tested.

These are only tested: reading and parsing today's master and contents list, hashing the right file,
reading its record back, the reasons, the count of bundles that are current by accepted changes, and
the watcher's own printing. So is deciding that a bundle can't be checked, that a version can't be
used, or that an export may have replaced an empty file.

**Proved, of changes:**
- Comparing two lists of lines leaves none out: the kept and removed lines are the old list, and the
  kept and added ones are the new.
- `accept` and `withdraw` write nothing unless every code is an entry's, and ask to save only the
  differences of entries that have those codes. `changes` writes no file.

That the edits are the fewest is only tested. So are finding each difference's lines, grouping and
printing the entries, that a code stands for just its differences, and that every entry you name is
saved and read back. A code is 60 bits of a hash, so two could be the same by a remote chance.

**Proved, of each step that the watcher takes to make a record:**
- Once Linux reports a save, the version before it stops counting as the present one. A version that's
  been read, or missed, is never rewritten.
- An export begins no later than when its file is created or first written, and lasts at least until
  its last write. Further writes, touches and renames drop none of the versions between.
- One that begins in the middle of a save also has the version before it.
- If a file is reported to have changed since it was read, that reading is dropped. Otherwise its new
  record has all of those versions, or is doubted.
- Closing or renaming a file, or changing its metadata, never makes a new export of it, and one that's
  moved in from the same disk isn't counted as seen being made. Linux reports `touch -m` as a write, so
  that rests on the next rule.
- Bytes that have a record never get a new one, under any name, so an exact copy shares its original's.
  What the watcher adds to a record drops no version or doubt. Once the watcher has noted which bundle
  an export is, nothing that it adds can make that export current.
- A file that's found to begin with an export that's still there is an append, if this run of the
  watcher has read that export. Copies of a file that's open for writing are only tested.
- An append that's recognized as it's recorded keeps the earlier export's versions, and adds those since.
- An empty file that has left is found to count against a later export that began before it left, or
  under a second after if the watcher kept up, and never against one that began two seconds after.
  That leaves out what a paused watcher takes for a replacement.

These rules keep a record from leaving out a version. That a good export isn't doubted, or charged
with a save that it didn't overlap, is only tested. So is that the steps add up over a whole day, and
each of these:
- getting the events in order, `--lead`, old dates and pauses, and telling half a save from a whole one
- counting a save that comes between an export's last write and its close
- seeing where a renamed file went, including renamed folders and swaps
- which bundle an export was made as, and keeping a copy of each version that it needs, even
  after `clean`
- remembering an empty file, even once it has left, and working out which export took its place
- recording an original before its copy, finding what a file begins with, and noting when an export left

**Proved, of what the watcher writes:** it creates a record only where there's none, and changes one
only as above. It also saves copies of the master and the contents list, and empty marker files, none
of which can land on a record. It removes nothing but those markers. `list` writes no file. `confirm`
replaces records, and is only tested.

**Proved, of `clean`:** it makes no file but a lock, and removes files only from .printouts/texts/,
where the copies are kept. It never removes the copy of today's master, or one that's named in the
record of an export that it found. Judging an export needs no other old copy.

Finding every export that's still there is only tested. So are that all the other versions go, their
count, the refusals, taking turns with other commands, and that `list` and `changes` print the same
afterward.

**Checked as it runs:** the program can write nowhere but .printouts/, the name of a marker or a kept
copy can't lead out of its folder, and a kept copy is used only if it still has its hash.

**Tested:** src/days.tests plays generated days of work on a simulated machine, with saves of both
texts, appends, confirmations, acceptances, `--lead`, a subfolder and crashes. Every status and reason
has to be that of src/model.tests. The model allows a few choices: an export may be
uncertain if it raced the watcher, or could have replaced an empty file while none ran. A temporary
file may be either bundle after such a race, and a
confirmation that races an append may come first or second. An export that's written straight over
an unread one may count as its second pass, and a copy onto an empty file while no watcher ran needn't
count against its original. src/master.tests checks on generated masters that fingerprints differ
exactly when their lines do. src/drafts.tests compares `changes`, its codes and the checklist with
another model, through generated edits, acceptances and withdrawals. src/clean.tests compares what
`clean` removes with a third, and interrupts it at each file operation with a crash, a rename, a
confirmation or a new watcher. Crashes and disk failures are only tested.

test/run.sh uses the real kernel, with a watcher that's held up, flooded and killed. test/renames.sh
races it with 8,000 renames, and slow/renames.sh, which is run by hand, with 600 exports.
test/large.sh has a master of 60,000 lines and 400 bundles, one of 256 MB, which `list` checks in
under a second. test/tiles.sh loses 3,000 files unread, and test/unreported.sh makes the changes that
have no event. test/placing.sh puts exports in place with real programs.
test/saves.sh races saves in place with exports, and slow/saves.sh does so 100 times.
test/mistake.sh times the checklist of 400 bundles that were exported under a mistake.
test/changes.sh times `changes`, and the checklist after `accept`, when up to 60,000 lines have changed.
test/clean.sh times `clean` after fifty rounds of exports from a master of 1.1 MB.
