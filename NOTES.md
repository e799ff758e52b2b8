# Notes

## Rules that must always hold
README.md's limits give the known cases in which the program falls short of these.
1. A bundle is current only if each of its pieces and sizes is as it was exported or confirmed, or
   differs in just the ways that I've accepted.
2. A change makes only the bundles with that piece and size stale, and undoing it makes them current
   again.
3. Renaming, copying or touching an old export never freshens it, and renaming a file within exports/
   never loses what the watcher saw of its making.
4. Unless I confirm it, an export is uncertain if the watcher didn't see its making, or if something in
   it was saved after its file, or its temporary file, was made or emptied and before it was finished.
5. Stopping the watcher, or a crash, never makes an outdated export look current.
6. My master, my contents list and my exports are never changed.
7. One good save that changes nothing in a bundle never makes its export uncertain, whenever it comes,
   and whether my editor writes in place or renames a new file into place.
8. Once I've removed what a failed export left, and waited two seconds, my next export is judged on
   its own.
9. Accepting a code never accepts anything that its entry didn't show, or makes an uncertain export
   current. Withdrawing every acceptance restores the checklist that I'd have had without them.
10. For the exports that are still there, `list` and `changes` say just what they'd have said without
    `clean`, now and after any later edit. A `clean` that's cut short does no harm, and running it again
    finishes the job.

## Other rules

### Saves
- A save lasts from its first event until its file is closed or renamed into place. An export that
  begins in the middle of one overlaps the versions on both sides. A save of the contents list counts
  like one of the master, for the bundles that it changes.
- An overlapped export stays uncertain if the save is undone. It's also uncertain if a version that it
  overlapped was saved over before it was closed and read. An empty master that's closed is a mistake.
- While the master is missing, or either text is mistaken or being saved, no bundle is called current.

### Whether an export was seen being made
- A file is read once it's closed and has been left alone for 0.3 s, so writes to it that are closer than
  that are one export. It waits for any earlier one that's unread and is still being renamed or touched.
- If a file is replaced or removed before it's read, those that were written meanwhile may be copies of
  it, and can become uncertain. If it had filled an empty file, so can the drafts that have been made
  since that was emptied.
- A new file is uncertain if it's moved or linked in from outside exports/, is written in a new folder
  before that's watched, or is written over a file that couldn't be read. So is one whose `--lead`
  reaches back to events that were lost.
- So is a file that's copied in with an old date, or moved from another disk with one. A date counts as
  old from between 2 s and 4 s before the file arrived. A paused watcher takes the arrival from the
  disk's own time of the file's last change, unless it's been renamed or touched since it was closed, and
  from that of a save that came before it. So an export that's made wholly in a pause is uncertain if its
  mode is set 3 s after its last write, and before it's closed.
- An unread file that's renamed into a new folder, or with its folder, is known there by its inode,
  size and time.

### Which bundle an export is
- An export holds what its bundle was listed with when it began. If it wasn't listed then, it holds
  what the watcher first finds it listed with.
- A file that's renamed or copied to another bundle's name is current there only if it has exactly that
  bundle's pieces and sizes. Paper size and layout aren't known. So of two different bundles with the
  same bytes, confirming one makes the other stale, and `confirm` refuses the two together.
- Files that are uncertain for a making that wasn't followed keep that reason, even if they're found as
  different bundles.

### Empty files
- An empty file counts against a new export, whether that's renamed or copied into its place, and however
  long it has rested. It doesn't count against an old one, which has been a bundle or began before the
  empty file was there. Once it has left, an old export that takes its name changes nothing, and the two
  seconds run to the new export's first event, or that of an empty file that it fills, whatever `--lead`
  is. A file that's removed within a moment of its last write, or is written and removed in one pause,
  counts as empty.

### Appends
- An append overlaps the saves since its original was made, or since I confirmed that, and the watcher
  logs which file the original was. It's uncertain if the watcher was restarted in between.
- A new file is an append too if it began before its original left. An original that left, or was written
  over, two seconds or more before the file's own first event doesn't count, and one that left closer than
  that may. A paused watcher goes by the order of events, but assumes an append if an older file was lost
  unread during the export.
- If the original is open for writing, the new file is judged on its own for now, and for good once more
  is added to the original. It becomes an append if that's instead closed, removed or written over, or if
  it takes that file's name. It's then uncertain if it's already a different bundle. A recorded export
  that's been open since before the watcher started is an original at once.

### Acceptances
- A difference comes only from a changed piece and size of a bundle that's stale, or would be without
  acceptances. The export's lines are the master's when it began, or when I confirmed it. Moving a line
  between the end of the common lines and the top of a piece doesn't change that piece, but if the piece
  changes as well, both places have a difference.
- A code stands for exactly its entry's differences, whether or not they're accepted, and whichever
  bundles have them. So it stops working once its entry has merged with another.
- An acceptance covers its difference in any export, through restarts and crashes, until it's withdrawn,
  and two don't chain. It can be withdrawn by code only while `changes` shows it, and removing
  .printouts/accepted withdraws them all. A running watcher shows either step within two seconds.
- A damaged acceptance counts as none, and the others still count. If their file can't be read at all,
  the commands exit with 2 and the watcher stops.
- `changes` prints a control character as U+FFFD, except for a tab within a changed line.

### The records
- Only one watcher runs in a folder. It stops if it can't write its records, if an export's record
  is removed, if .printouts is a link, or if its path comes to mean another folder.
- Symbolic links inside the project's folder aren't followed.
- A record is never deleted, and only `clean` removes a kept version. A version that's damaged counts as
  one that it has removed.
- `clean` goes by each export's record. So one that I've confirmed keeps just the version that I last
  confirmed it at, and one whose record is damaged, or whose making wasn't followed, keeps none. It also
  removes, without counting them, half-written versions that a crash left, and kept contents lists that
  no record names.
- `clean` passes over links, pipes and devices below exports/. If exports/ is missing, every export is
  gone. It refuses if exports/ or .printouts is itself a link, and its other refusals hold even in a
  project with no .printouts.
- A `confirm`, a new watcher or a second `clean` waits for a `clean` that's running.
