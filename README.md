# Which printouts are stale

`printouts` watches a sewing pattern's master file and the bundles that you export from it by hand,
and keeps a checklist of the exports that need doing again. It runs on Linux, on a local disk.

Build it with `stet release -o out/printouts`, and put out/ on your PATH.

## Try it

```sh
mkdir -p shirt/exports
cat > shirt/master.txt <<'END'
sizes: XS S M L XL
seam allowance 1 cm

piece: front
  cut 1 on the fold
piece: sleeve
  cut 2
  [XS S] length 58
  [M..XL] length 61
END
cat > shirt/contents.txt <<'END'
small.pdf   | *      | XS S
large.pdf   | *      | M..XL
sleeves.pdf | sleeve | *
END

printouts watch shirt &
sleep 1
for name in small large sleeves; do echo "pages of $name" > shirt/exports/$name.pdf; done
sleep 1
sed -i 's/length 61/length 62/' shirt/master.txt
sleep 1
kill $!
```

The watcher prints the checklist, under the time, whenever it changes. The last one is:

```text
[ ] large.pdf is stale
      sleeve changed in the three largest sizes (M, L, XL)
[ ] sleeves.pdf is stale
      sleeve changed in the three largest sizes (M, L, XL)
Current: 1 of 3 bundles.
```

## Commands

| Command | What it does |
|-|-|
| `printouts watch shirt` | Follows saves and exports. Keep it running while you export, and stop it with Ctrl-C. |
| `printouts watch shirt --lead 30s` | The same, for an exporter that works for up to 30 s before its file appears. A save in that time counts as an overlap. |
| `printouts list shirt` | Prints the checklist once, with or without a watcher. It exits with 0 if all is current, and otherwise with 1. |
| `printouts confirm shirt large.pdf` | Takes your word that these exports match the master as it is now. |

Each exits with 2 if it can't do its job. Use `confirm` for exports that were made while no watcher
was running, and when exporting again gives exactly the old bytes, which counts as a copy.

| A bundle that | Is one that |
|-|-|
| is stale | has a piece and size that changed since, or lacks one that belongs, or has one that doesn't |
| is uncertain | overlapped a save of something in it, or whose making the watcher couldn't follow |
| is missing | has no file, or an empty one |
| is being exported | is still being written |
| can't be checked | is listed with a piece or a size that the master doesn't have |

## The files

In both text files, blank lines, indentation and lines that begin with `#` don't count.

**master.txt** begins with `sizes:`, from the smallest to the largest. `piece: NAME` begins a piece,
and the lines below it can say anything. A line that begins with `[S]`, `[S M]` or `[S..L]` is for
those sizes, and any other is for all of them. Lines above the first piece belong to every piece.

**contents.txt** has lines of `FILE | PIECES | SIZES`. FILE is a path below exports/, commas separate
the pieces, and `*` means all. A bundle may have several lines.

**exports/** has the bundles, in any format. The program keeps its records in **.printouts/**.

## Empty files

Some exporters make an empty file first, and write the pages much later. So a new export that fills
an empty file, or is renamed over one, began no later than when that file was made or emptied,
however long ago that was. If the running watcher didn't see that moment, the export is uncertain.

An empty file that a failed export left behind looks just the same. It makes the next export
uncertain if you've since saved something in that bundle, saved a mistake, or restarted the watcher.
To avoid that, **remove the empty file before you export again.** If you forgot, export once more.

## What it can't see

An export is known by its bytes, and is taken to begin when its file first appears or is written. So
these look like new exports, though they aren't:
- a plain `cp` of an old file that the watcher has never seen in exports/
- an old export that another program has rewritten, as by compressing it
- an export from a program that still has an older master open

Renames within exports/ are followed, with two exceptions that leave a new export uncertain:
- A folder that has just been made or renamed isn't watched yet. A file that goes there is recognized
  only if the watcher had a moment to look at it, closed, before the rename and after it.
- A swap of two names, as by `mv --exchange`, looks like a rename there and back.

## What's proved and what's tested

**Proved,** of the comparison, given a fingerprint for each piece and size in each version:
- A bundle is current only if every version that it could have been made from equals today's, in
  all of its pieces and sizes.
- With no save during its export, a bundle is stale exactly when one of its own pieces and sizes
  differs now. So other changes leave it current, and an undo makes it current again.
- If a save during the export changed one of them, it's uncertain, whatever the master says now.
- The comparison finds exactly the pieces and sizes that differ.

It's also proved that matching an export to a bundle's name never changes the versions that it was
made from, and that neither appending to an export nor giving it an earlier beginning drops any.

**Checked by the compiler:** the watcher writes an export's record only by creating it, naming its
bundle or giving it an earlier beginning. **Enforced as it runs:** the program can write nowhere but
.printouts/.

**Only tested:** reading the two text files, the wording, recognizing renames, copies, touches,
appends and empty files, finding which versions an export overlapped, and recovering from crashes and
disk failures. src/main.tests plays generated days of work against a model, on a simulated machine.
test/run.sh uses the real kernel, with a watcher that's held up, flooded and killed. test/renames.sh
races it with 8,000 renames, and slow/renames.sh, which is run by hand, with 600 exports.
test/large.sh has a master of 60,000 lines and 400 bundles, one of 256 MB, which `list` checks in
under a second.
