# Notes

## Rules that must always hold
1. A bundle is current only if each of its pieces and sizes is as it was exported or confirmed, or
   differs in just the ways that I've accepted.
2. A change makes only the bundles with that piece and size stale, and undoing it makes them current
   again.
3. Renaming, copying or touching an old export never freshens it, within the limits that README.md
   gives.
4. An export that overlapped a save of something in it is uncertain, and so is one whose making the
   watcher didn't see.
5. Stopping the watcher, or a crash, never makes an outdated export look current.
6. My master, my contents list and my exports are never changed.
7. Renaming a file within exports/ never loses what the watcher saw of its making.
8. An export is never called current if something in it was saved after its file, or its temporary
   file, was made or emptied and before it was finished, unless I confirm it. This too holds within
   README.md's limits.
9. One good save that changes nothing in a bundle never makes its export uncertain, whenever it comes,
   and whether my editor writes in place or renames a new file into place.
10. Once I've removed what a failed export left, and waited two seconds, my next export is judged on
    its own.
11. Accepting a code never accepts anything that its entry didn't show.
12. No acceptance makes an uncertain export current, and withdrawing them all restores the checklist
    that I'd have had without them.
13. For the exports that are still there, `list` and `changes` say just what they'd have said without
    `clean`, now and after any later edit.
14. A `clean` that's cut short does no harm, and running it again finishes the job.

## Other rules
- The master and the contents list have the formats that README.md gives.
- An export begins when its file, or the temporary file that's renamed to it, is first created,
  emptied or written. `--lead` moves that earlier, and is 0 by default. If it reaches back before the
  watcher started, or to events that were lost, "the watcher didn't see it being made".
- An export is known only by its bytes. A new one that's identical to an old one of any age counts as
  a copy, and `confirm` is the way out.
- Unknown bytes that are written into exports/ are trusted, with no stamp or confirmation.
- Bundles with different pieces or sizes can't have the same bytes. Only one of them can be current,
  confirming one makes the other stale, and `confirm` refuses the two together.
- A file that's put on an empty one is an old export once it has been a bundle, or if it began before
  the empty file was there. Otherwise it's new, whether it's renamed or copied, and however long it
  has rested.
- An empty file that's removed or moved aside counts against the next new export to take its name, unless
  it had left well before that export began. Two seconds is always enough, and under one never is. This
  goes by the export's first event, or that of an empty file that it fills, and not by `--lead`. An old
  export that takes the name meanwhile changes nothing.
- A file that's removed within a moment of its last write, or is written and removed in one pause, may
  have been empty, and counts as if it was.
- An uncertain export stays uncertain if the save is undone, since it may hold either version.
- A save of the contents list counts like a save of the master, for the bundles that it changes.
- An export holds what its bundle was listed with when it began. If it wasn't listed then, it holds
  what the watcher first finds it listed with. One that wasn't made under a bundle's name is the
  first bundle whose name the watcher sees it get, or finds it under.
- If such a draft is found as bundles with different pieces or sizes, and nothing shows which it was
  first, each is uncertain. Once a watcher has found that, only `confirm` changes it, even if all but
  one are removed. Files that are uncertain anyway, for a making that wasn't followed, keep that reason.
- A file that's renamed or copied to another bundle's name is current there only if it has exactly
  that bundle's pieces and sizes. Paper size and layout aren't known.
- Bytes that are appended to an export are part of that export, so the saves in between overlap it.
  If I've confirmed it, those since then do. Any new file that begins with all the bytes of a file
  that's still in exports/ counts as such an append, and the watcher logs which file that was.
- That holds if the file is open for writing too, unless more is then added to it, which shows that the
  two only shared a heading. Until that's known, the new file is judged on its own. It becomes an append
  when the open file is closed, removed or written over, or when it takes that file's name, and it's
  uncertain if it's a different bundle by then, or if the watcher is restarted first. A recorded export
  that's been open since before the watcher started is an original at once.
- A new file that began before such a file left is an append too. A file that left, or was written over,
  two seconds or more before a new export began can't make it an append, and one that left closer than
  that may. This goes by the export's own first event, and not by `--lead` or an empty file that it fills.
  Writes to one file that are under 0.3 s apart are one export.
- An exact copy of a failed export's bytes that's closed and later added to is an append.
- A watcher that was held up goes by the order of events: a file that left before an export began
  left long before. But it assumes an append if an older file was lost unread during the export.
- An append after the watcher was restarted is uncertain, since a save may have been made and undone
  while nobody watched.
- An export that has no name until it's linked in is uncertain.
- A new file is uncertain if it's moved or linked in from outside exports/, is copied in with an old
  date, or is written in a new folder before that's watched. A date counts as old from between 2 s
  and 4 s before the file arrived, and a move from another disk counts as such a copy.
- A paused watcher works out when a file arrived from the disk's own time of its last change, unless it's
  been renamed or touched since it was closed, and from that of a save that came before it. So an export
  that's made wholly in a pause is uncertain if its mode is set 3 s after its last write, and before
  it's closed.
- A write to a file that couldn't be read is uncertain, since it may be an append.
- An unread file that's renamed into a new folder, or with its folder, is known there by its inode,
  size and time.
- A save lasts from its first event until its file is closed or renamed into place. An export that
  begins in the middle of one overlaps the versions on both sides.
- An export is uncertain if a version that it overlapped had a mistake, or was saved over before it
  was closed and read. An empty master that's closed is a mistake.
- A file is read once it's closed and has been left alone for 0.3 s. If it's replaced or removed
  before then, files that were written meanwhile may be copies of it, and can become uncertain. If it
  had filled an empty file, so can the temporary files that have been made since that was emptied.
- While the master or the list is missing, mistaken or being saved, no bundle is called current. A
  missing contents list is an empty one.
- A new export waits for any earlier one that's unread and is still being renamed or touched.
- Symbolic links inside the project's folder aren't followed.
- Only one watcher runs in a folder. It stops if it can't write its records, if an export's record
  is removed, if .printouts is a link, or if its path comes to mean another folder.
- An export's record is never deleted, so that it's recognized at any age if it comes back. Only `clean`
  removes a kept version.
- Whenever the running watcher finds an export in exports/, listed or not, while a version that it needs
  is today's, that version is kept again. While its version is missing or damaged, an export is uncertain,
  with "the version it was made from is no longer kept".
- `clean` goes by each export's record. So one that I've confirmed keeps just the version that I last
  confirmed it at, and one whose record is damaged, or whose making wasn't followed, keeps none.
- `clean` passes over links, pipes and devices below exports/, which aren't exports. If exports/ is
  missing, every export is gone. It refuses if exports/ or .printouts is itself a link. Its other
  refusals hold even in a project with no .printouts.
- `clean` also removes, without counting them, half-written versions that a crash left, and kept contents
  lists that no record names.
- A `confirm`, a new watcher or a second `clean` waits for a `clean` that's running.
- A difference is a place, a size, and its lines for that size in an export and now. It comes only from
  a changed piece and size of a bundle that's stale, or would be without acceptances.
- An export's lines are those of the master when it began, or when I confirmed it.
- Moving a line between the end of the common lines and the top of a piece doesn't change that piece.
  If the piece changes as well, both places have a difference.
- A code stands for exactly its entry's differences, whether or not they're accepted, and whichever
  bundles have them.
- A code stops working once its entry has merged with another.
- An acceptance can be withdrawn by code only while `changes` shows it. Removing .printouts/accepted
  withdraws them all.
- An acceptance covers one exact difference, in any export, until it's withdrawn. It doesn't cover the
  reverse, another size or a further edit, and two don't chain.
- Acceptances survive restarts and crashes. A damaged one counts as none, and the others still count.
  If their file can't be read at all, the commands exit with 2 and the watcher stops.
- `changes` prints a control character as U+FFFD, except for a tab within a changed line.
- A running watcher's checklist shows an acceptance or a withdrawal within two seconds.
