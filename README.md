# Which printouts are stale

`printouts` is for a pattern designer who keeps a garment's pieces and sizes in one text file, the
*master*, and exports printable *bundles* from it by hand. It watches you save and export, and keeps a
checklist of the bundles that need exporting again, with the reasons. It never changes your own files.

It runs on Linux, on a local disk. Build it with `stet release -o out/printouts`, and put out/ on your
PATH.

## Try it

A project is a folder that has the master, a *contents list* that says what belongs in each bundle, and
a folder for the exports. Run this in an empty folder, to make a project for a shirt:

```sh
mkdir -p shirt/exports
cat > shirt/master.txt <<'END'
sizes: XS S M L XL
seam allowance 1 cm

piece: front
  cut 1 on the fold
piece: sleeve
  cut 2
  [XS S] length 58
  [M..XL] length 61
END
cat > shirt/contents.txt <<'END'
small.pdf   | *      | XS S
large.pdf   | *      | M..XL
sleeves.pdf | sleeve | *
END
```

Now start the watcher, export the three bundles, and lengthen the sleeve in the larger sizes. Here
`echo` stands in for the program that you export with.

```sh
printouts watch shirt > watcher.log &
sleep 1
for name in small large sleeves; do echo "pages of $name" > shirt/exports/$name.pdf; done
sleep 2
sed -i 's/length 61/length 62/' shirt/master.txt
sleep 1
kill $!
printouts list shirt
```

That prints the checklist, which leaves out small.pdf because nothing in it has changed:

```text
[ ] large.pdf is stale
      sleeve changed in the three largest sizes (M, L, XL)
[ ] sleeves.pdf is stale
      sleeve changed in the three largest sizes (M, L, XL)
Current: 1 of 3 bundles.
```

## Everyday use

Leave `printouts watch shirt` running in a terminal while you work, and stop it with Ctrl-C. It prints
the checklist, under the time, whenever that changes. A bundle that needs nothing is *current*, and each
of the others has an entry:

| The entry says | What it means | What to do |
|-|-|-|
| is stale | A piece in it has changed in one of its sizes, or has to be added or dropped. | Export it again, undo the change, or accept it. |
| is uncertain | Something in it was saved while it was being made, or the watcher couldn't follow its making. | Export it again, or confirm it. |
| is missing | It has no file, or an empty one. | Export it. If the file is empty, first remove it and wait two seconds. |
| is being exported | It's still being written. | Wait. |
| can't be checked | It's listed with a piece or a size that the master doesn't have. | Mend the contents list. |

| Command | What it does |
|-|-|
| `printouts watch shirt` | Follows your saves and exports, and prints the checklist. |
| `printouts watch shirt --lead 30s` | Does the same, for an exporter that works for up to 30 s before its file appears. A save in that time counts as one during the export. |
| `printouts list shirt` | Prints the checklist once, with or without a watcher. It exits with 0 if all is current, and otherwise with 1. |
| `printouts confirm shirt large.pdf` | Takes your word that these exports match the master as it is now. |
| `printouts changes shirt` | Shows the lines that have changed since the stale bundles were exported, with a code for each entry. |
| `printouts accept shirt CODE...` | Marks those entries' changes as harmless. |
| `printouts withdraw shirt CODE...` | Takes that back. |
| `printouts clean shirt` | Removes the versions of the master that are only kept for exports that are gone. Stop the watcher first. |

Each command exits with 2 if it can't do its job. Use `confirm` for exports that were made while no
watcher was running, and when exporting again gives exactly the old bytes. Before you rely on the
checklist, read its [limits](#limits).

### The files

In both text files, blank lines, indentation and lines that begin with `#` don't count.

**master.txt** begins with `sizes:`, from the smallest to the largest. `piece: NAME` begins a piece,
and the lines below it can say anything. A line that begins with `[S]`, `[S M]` or `[S..L]` is for
those sizes, and any other is for all of them. Lines above the first piece are the *common lines*,
and belong to every piece.

**contents.txt** has lines of `FILE | PIECES | SIZES`. FILE is a path below exports/, commas separate
the pieces, and `*` means all. A bundle may have several lines.

**exports/** has the bundles, in any format. The program keeps its records in **.printouts/**.

### Passing harmless changes

Some changes, such as a corrected spelling, aren't worth a new export. After the example above,
`printouts changes shirt` prints:

```text
[ ] c4z2sxr37bx3 sleeve, in the three largest sizes (M, L, XL)
      - length 61
      + length 62
      affects large.pdf and sleeves.pdf
```

After `printouts accept shirt c4z2sxr37bx3`, that entry is marked `[x]`, and the checklist is
"Current: 3 of 3 bundles (2 by accepted changes)." None of this needs a watcher.

What you accept is a *difference*: the common lines or one piece's own, for one size, as they were in
an export and as they are now. So it doesn't cover another size, the reverse, or any further edit of
that place in that size, though it counts again if you undo that edit. A piece and size stops
counting against a bundle once all of its differences are accepted. Uncertain bundles, and pieces or
sizes that must be added or dropped, have no differences.

A code changes whenever its entry's differences do. If any code isn't one that `changes` would print
now, `accept` and `withdraw` name it, change nothing and exit with 2.

### Clearing out old versions

.printouts/ keeps a copy of every version of the master that you export from, until you run
`printouts clean shirt`. That removes them all, except today's and those that an export that's still
there may have been made from, or was confirmed at. An export is still there if any file below
exports/ has its bytes, listed or not. It prints "Removed 2 old versions." or "Nothing to remove."

For those exports, `list` and `changes` say just what they'd have said anyway. Acceptances stay, and so
does a record of a few hundred bytes for each export that's gone. If one of those comes back, it isn't
taken for a new export. It's uncertain, with "the version it was made from is no longer kept", for as
long as that version is missing. If the running watcher finds it while that version is today's, as when
you restore an earlier length and export the same bytes, the version is kept again.

`clean` removes nothing and exits with 2 if a watcher is running, if a file or a folder below exports/
can't be read, is being written or changes meanwhile, if a record can't be read, or where `list` would
exit with 2. If it's cut short, run it again.

## How an export is judged

The watcher keeps a *record* of each export, which names the *versions* of the master and the contents
list that it may have been made from. An export begins when its file first appears or is written. A save
between then and its end *overlaps* it, and makes it uncertain if it changed anything in that bundle.

**A record belongs to the export's bytes,** and not to its name or its date. So renaming, copying or
touching an old export doesn't freshen it, and an exact copy is recognized at any age.

**A *draft* is an export that was made under a name that isn't listed,** such as an exporter's temporary
file. It's the first bundle that the watcher sees it become. If it's found as bundles with different
pieces or sizes, and nothing shows which it was first, each is uncertain, with "it has the same bytes as
a different bundle". Once a watcher has found that, only `confirm` clears it, even if you remove all but
one of them.

**An *append* is an earlier export with more added,** such as a second pass or a note. Any new file that
begins with all the bytes of another in exports/ counts as one. It's part of that export, so the saves in
between overlap it.

**An empty file counts as the beginning of an export,** since some exporters make their file first and
write the pages much later. So a new export that fills an empty file, or is renamed over one, began no
later than when that file was made or emptied. If the running watcher didn't see that moment, the export
is uncertain. Many programs, such as `install` and `mv -b`, take the old file away first. So an empty
file that's removed or moved aside still counts against the next new export to take its name, unless it
had left well before that export began. Two seconds is always enough, and under one never is.

What a failed export leaves behind looks just like such a beginning, whether it's empty or not. It can
make the next export uncertain if you've since saved something in that bundle, saved a mistake, or
restarted the watcher. So **remove what a failed export has left, and wait two seconds before you export
again.** If you forgot, do that and export once more.

## Limits

### An outdated export can be called current, or `list` can exit with 0

None of these gives a warning.

**Changing an old export.** Export again before you add to a stale bundle, and keep any edited copies
outside exports/. Each of these passes for a new export:
- A ZIP that you add a file to, or any export that a program rewrites, as by compressing it or
  updating its header.
- A note that's saved twice, if your annotator writes the original and the latest note each time.
- An export that's emptied or taken out of exports/, and is then written back with more added. A gap of
  0.7 s can be enough.
- A copy with a note, if its original has only just been made readable, or is open and gets written to
  before the watcher has read the copy. That takes 0.3 s, unless the watcher is paused.

**What your exporter does.**
- Half an export is current if the exporter is killed, and so is a copy that was cut short. Remove
  it, wait two seconds, and export again.
- If the exporter reserves its file's space first, the zeros are current, and so are the pages that
  replace them after a save. Don't save until it has finished.
- It may still have an older master open, or read one that's half saved. Save, and reload the master
  there, before you export.

**Your two text files.**
- If contents.txt is missing or misnamed, `list` says that it "lists no bundles", and exits with 0. The
  same can happen while it's being saved in place. In a script, look for the "Current:" line too.
- A line such as `#5 zipper` is a comment, so changing it makes nothing stale. Write `zipper #5`.
- If your sizes are numbers, a line such as `[10, 12] notch` names two sizes. Write `notch [10, 12]`.
- If you export a bundle before you list it, edits of its line don't count until a watcher has seen it
  listed, while the master has no mistake. List it first.

**How you save.** Use an editor that closes the master after each save, and save it by its own name.
- Two saves with no close between them look like one if they're under 0.3 s apart. They do at any
  distance if the first only cuts off the end of the file.
- A save through a hard link is found within a second, but is missed if it's undone by then.

**Bringing in an old file that the watcher has never read.** Stop the watcher first, and the file will
be uncertain. Otherwise these pass for new exports:
- A plain `cp`, even if the old date is put back 0.6 s later, and a `cp -p` or a link that's touched at
  once.
- A file that keeps its date, as with `cp -p` or a `mv` from another disk, if that's under 4 s ago or
  in the future.

**Pausing the watcher,** as with Ctrl-Z. Linux doesn't time its events, so stop the watcher instead.
- It can't tell how long you waited after removing an empty file. It assumes that you waited, unless
  the export had already begun, or the new file's date or mode is set before it's closed, as `install`
  and a `mv` from another disk do.
- An old file that's copied in with its date passes for new if it's renamed or touched in the same
  pause, or is only dated once it's closed. It's still caught if it's dated 4 s before the last save,
  and you haven't touched the master or the contents list since.

**Changes that the watcher doesn't see.** Keep it running, and export straight into exports/.
- While none runs, a draft that's under just one bundle's name is taken to be that bundle, even if it
  was another before.
- An empty file that left before the watcher started counts only against drafts that it had already
  recorded.
- If an export is written through a hard link from outside exports/, `list` calls it uncertain at once.
  The watcher notices when it next makes a checklist, but not if the file is unlisted. Until it has,
  `touch -m` makes the file pass for a new export.

### A good export can be sent back

Unless it says otherwise, export it again or `confirm` it.

**Timing.**
- Straight after an export, `list` calls it uncertain, because the watcher hasn't recorded it yet. Wait
  a second before you run `list` or stop the watcher.
- An empty file that was replaced under two seconds ago, as by `install`, can make one more export
  uncertain. Wait two seconds between the two exports.
- With `--lead 30s`, exports in the watcher's first 30 s are uncertain. Start it earlier.

**Several files at once.** Export one bundle at a time, and keep logs out of exports/.
- A file that's closed and written again within 0.3 s, as a log or an export in quick passes is, can
  make those that are written meanwhile uncertain.
- So can a slow export that's canceled and removed, or one that goes on through a restart of the
  watcher. The second can also affect a draft that's renamed afterward.

**Shared beginnings.**
- A new file that begins with all of another in exports/ counts as an append. So keep a cover sheet
  that you join to each bundle somewhere else, and remove what a failed export has left.
- If an exporter writes a fixed heading, closes the file and adds the pages later, each heading counts
  as a copy of the first. Its bundles come out stale or uncertain, and need `confirm`.
- A new file that begins with all of an open one is current at first, since they may only share a
  heading. It can turn uncertain if the open one ends with nothing added, or you restart the watcher.

**Saves during an export.** These can make it uncertain even if they change nothing in it:
- A save that moves the master away for a moment, swaps it with another file, or goes through a hard link.
- A save that leaves the file open, which counts against every export until it's closed.
- A save in place that stalls for 0.3 s, if the master belongs to another user.
- A mistake anywhere in the master or the contents list, even once it's mended.

**Unusual routes into place.** These make a new export uncertain:
- It's linked in, by `ln` or O_TMPFILE, or written slowly into a file that's linked to another bundle.
- Its name is swapped with another, as by `mv --exchange`.
- It goes into a folder that has only just been made or renamed, unless the watcher had a moment to
  look at it, closed, before and after. An old export that's never found there counts as gone.

**New pieces.** A piece is in every size, even if its only line is `[XL] cut 2`. So adding it makes
each bundle that has `*` for its pieces stale, and that can't be accepted.

### A command can be held up

- While a program has the master or the contents list open for writing, `list` says that it "is being
  saved", and exits with 2. Close it there.
- While a viewer has a bundle open for writing, `list` says that it's being exported, and `changes`
  leaves it out. An open file also keeps later exports of the same size from being recorded, and all
  later ones once fifty are waiting. Close it before you stop the watcher.
- With an empty file such as .gitkeep in exports/, thousands of scratch files there can stall the
  watcher for over a minute, and make exports uncertain. Remove the empty file. Even without one,
  10,000 new files can take most of a minute, so keep scratch files elsewhere.
- A copy of a project that's made by `cp -al` shares its lock, so a watcher in one blocks `watch` and
  `clean` in the other. Copy it with `cp -a`.
- With a master of 60,000 lines, `list` can take 16 s if half of them are common lines, and the watcher
  grows with each save if they're all in one piece. Divide them among pieces. An export that overlapped
  hundreds of saves, by way of an empty file, is slow too, and keeps all those versions. Export it again.

## What's proved and what's tested

In short, the step from an export's record to its status is proved, and so are most of the single steps
that make a record. That those steps add up over a day of real work is only tested. Nothing proves what's
really in a file. The proofs know files and lines by their SHA-256 hashes, so they leave out collisions.

To check it all, run `stet prove --thorough` and then `stet test --thorough --scripts`. Below, a record
is *doubted* if the watcher couldn't tell which versions its export may have been made from.

**Proved, from an export's record to its status:**
- A bundle is current only if every version in its record gives exactly the pieces and sizes that
  it's listed with today, and those versions agree on them. Each piece and size has to be as it is
  today, or differ only in ways that you've accepted for that size. So no acceptance makes a doubted or
  overlapped export current.
- It's stale only if those versions agree with each other, and differ from today's in one of its own
  pieces and sizes, in a way that isn't accepted. So other changes don't make it stale, and nor does
  one that's been undone.
- Any other export that can be read, and isn't empty, is uncertain. That happens only if the versions
  in its record disagree on something in it, one of them can't be used, its record is doubted, missing
  or damaged, it may have replaced an empty file unseen, or it's a draft that's there as two different
  bundles.
- An old version is always read from the very texts that the record names.
- A bundle has just the pieces and sizes that its lines in the contents list choose. Each is compared
  by the common lines and the piece's own for that size, and by no others. A difference is compared in
  the same way, by one place's lines.
- `list` prints every bundle that isn't current, with its status, and exits with 0 only if there's
  none. A contents list that's missing or empty has none.

A draft is proved not to be called current or stale once it's been found as two different bundles.
Finding those, and telling that it's a draft, are only tested.

These are only tested: reading and parsing today's master and contents list, hashing the right file,
reading its record back, the reasons, the count of bundles that are current by accepted changes, and
the watcher's own printing. So is deciding that a bundle can't be checked, that a version can't be
used, or that an export may have replaced an empty file.

**Proved, of changes:**
- Comparing two lists of lines leaves none out: the kept and removed lines are the old list, and the
  kept and added ones are the new.
- `accept` and `withdraw` write nothing unless every code is an entry's, and ask to save only the
  differences of entries that have those codes. `changes` writes no file.

That the edits are the fewest is only tested. So are finding each difference's lines, grouping and
printing the entries, that a code stands for just its differences, and that every entry you name is
saved and read back. A code is 60 bits of a hash, so two could be the same by a remote chance.

**Proved, of each step that the watcher takes to make a record:**
- Once Linux reports a save, the version before it stops counting as the present one. A version that's
  been read, or missed, is never rewritten.
- An export begins no later than when its file is created or first written, and lasts at least until
  its last write. Further writes, touches and renames drop none of the versions between.
- One that begins in the middle of a save also has the version before it.
- If a file is reported to have changed since it was read, that reading is dropped. Otherwise its new
  record has all of those versions, or is doubted.
- Closing or renaming a file, or changing its metadata, never makes a new export of it, and one that's
  moved in from the same disk isn't counted as seen being made. Linux reports `touch -m` as a write, so
  that rests on the next rule.
- Bytes that have a record never get a new one, under any name, so an exact copy shares its original's.
  What the watcher adds to a record drops no version or doubt. Once the watcher has noted which bundle
  an export is, nothing that it adds can make that export current.
- A file that's found to begin with an export that's still there is an append, if this run of the
  watcher has read that export. Copies of a file that's open for writing are only tested.
- An append that's recognized as it's recorded keeps the earlier export's versions, and adds those since.
- An empty file that has left is found to count against a later export that began before it left, or
  under a second after if the watcher kept up, and never against one that began two seconds after.
  That leaves out what a paused watcher takes for a replacement.

These rules keep a record from leaving out a version. That a good export isn't doubted, or charged
with a save that it didn't overlap, is only tested. So is that the steps add up over a whole day, and
each of these:
- getting the events in order, `--lead`, old dates and pauses, and telling half a save from a whole one
- counting a save that comes between an export's last write and its close
- seeing where a renamed file went, including renamed folders and swaps
- which bundle an export was made as, and keeping a copy of each version that it needs, even
  after `clean`
- remembering an empty file, even once it has left, and working out which export took its place
- recording an original before its copy, finding what a file begins with, and noting when an export left

**Proved, of what the watcher writes:** it creates a record only where there's none, and changes one
only as above. It also saves copies of the master and the contents list, and empty marker files, none
of which can land on a record. It removes nothing but those markers. `list` writes no file. `confirm`
replaces records, and is only tested.

**Proved, of `clean`:** it makes no file but a lock, and removes files only from .printouts/texts/,
where the copies are kept. It never removes the copy of today's master, or one that's named in the
record of an export that it found. Judging an export needs no other old copy.

Finding every export that's still there is only tested. So are that all the other versions go, their
count, the refusals, taking turns with other commands, and that `list` and `changes` print the same
afterward.

**Checked as it runs:** the program can write nowhere but .printouts/, the name of a marker or a kept
copy can't lead out of its folder, and a kept copy is used only if it still has its hash.

**Tested on a simulated machine:** most tests run the real commands on the shirt above, with the helpers
in src/scene.tests and a file for each subject, such as src/empties.tests and src/appends.tests. Crashes
and disk failures are only tested. Four files compare the program with plain models of its rules:
- src/days.tests plays generated days of work, with saves of both texts, appends, confirmations,
  acceptances, `--lead`, a subfolder and crashes. Every status and reason has to be that of
  src/model.tests. That allows more than one answer only where an export raced the watcher or a
  confirmation, or could have replaced an empty file while no watcher ran.
- src/master.tests checks on generated masters that a piece counts as changed exactly when its lines do.
- src/drafts.tests checks `changes`, its codes and the checklist, through generated edits, acceptances
  and withdrawals.
- src/clean.tests checks what `clean` removes, and interrupts it at each file operation with a crash, a
  rename, a confirmation or a new watcher.

**Tested on the real kernel:** the scripts in test/ run the built program. They save and export with real
tools, race the watcher, pause it, flood it and kill it. They also time the commands on a master of
60,000 lines with up to 400 bundles. The scripts in slow/ are longer races, which are run by hand.
