# Notes

## Open questions about the spec
- **When does an export begin?** The watcher can't see a program read the master. It takes an export
  to begin when its file, or the temporary file that's renamed to it, is first created, emptied or
  written. `--lead` moves that earlier. It's 0 by default, since otherwise saving and then exporting
  at once would be uncertain.
- **When is a file that's put on an empty one an old export?** Once it has been a bundle, or if it
  began before the empty file was there. Otherwise it may be an exporter's temporary file, so it's
  new, whether it's renamed or copied, and however long it has rested.
- **Should an append after the watcher was restarted be uncertain?** It is, since rule 8 needs that: a
  save may have been made and undone while nobody watched. The price is that a note which is added
  to a good export after a restart makes it uncertain, until I confirm it.
- **What tells a copy from a new export?** Only the bytes. A new export that's identical to an old
  one counts as a copy, since the other choice would let a copy freshen a file. `confirm`, which
  SPEC.md doesn't ask for, is the way out.
- **Should unknown bytes that are written into exports/ be trusted?** They are, since otherwise every
  export would need confirming. So rule 3 is broken by a plain copy of an old file that was never
  recorded, and by a rewritten or partial copy, and rule 8 by an exporter that works on another disk
  and moves its file in at once, unless `--lead` covers it. Closing these needs the exporter's help,
  such as a stamp of the master's hash in each bundle.
- **Can two bundles with different pieces or sizes have the same bytes?** It's assumed that they can't.
  Only one of them can be current, and confirming one makes the other stale. The alternative is a
  confirmation for each name.
- **Is a file that begins with another export a new one?** It's taken for an append, since that's how a
  viewer saves a note. The price is that a bundle which is made by joining files in exports/ may be
  stale or uncertain until I confirm it.
- **What do the master and the contents list look like?** SPEC.md gives no format, so README.md
  defines one for each.

## Rules that must always hold
1. A bundle is called current only if it was exported from the pieces and sizes as they are now, or
   I've confirmed it.
2. A change makes only the bundles with that piece and size stale, and undoing it makes them current
   again.
3. Renaming, copying or touching an old export never freshens it.
4. An export that overlapped a save of something in it is uncertain, and so is one whose making the
   watcher didn't see.
5. Stopping the watcher, or a crash, never makes an outdated export look current.
6. My master, my contents list and my exports are never changed.
7. Renaming a file within exports/ never loses what the watcher saw of its making.
8. An export is never called current if something in it was saved after its file, or its temporary
   file, was made or emptied and before it was finished, unless I confirm it.

## Other rules
- An uncertain export stays uncertain if the save is undone, since it may hold either version.
- A save of the contents list counts like a save of the master, for the bundles that it changes.
- An export holds what its bundle was listed with when it began. If it wasn't listed then, it holds
  what the watcher first finds it listed with. One that wasn't made under a bundle's name is the
  first bundle whose name the watcher sees it get, or finds it under.
- A file that's renamed or copied to another bundle's name is current there only if it has exactly
  that bundle's pieces and sizes. Paper size and layout aren't known.
- Bytes that are appended to an export are part of that export, so the saves in between overlap it.
  If I've confirmed it, those since then do. Any new file that begins with all the bytes of a file
  in exports/ counts as such an append, and the watcher logs which file that was.
- A new file is uncertain if it's moved or linked in from outside exports/, is copied in with an old
  date, or is written in a new folder before that's watched. A date counts as old from between 2 s
  and 4 s before the file arrived, and a move from another disk counts as such a copy.
- A write to a file that couldn't be read is uncertain, since it may be an append.
- An unread file that's renamed into a new folder, or with its folder, is known there by its inode,
  size and time.
- An export is uncertain if it begins in the middle of a save, or if a version that it overlapped had
  a mistake or was saved over before it could be read.
- A file is read once it's closed and has been left alone for 0.3 s. If it's replaced or removed
  before then, files that were written meanwhile may be copies of it, and can become uncertain. If it
  had filled an empty file, so can the temporary files that have been made since that was emptied.
- While the master or the list is missing, mistaken or being saved, no bundle is called current. A
  missing contents list is an empty one.
- A new export waits for any earlier one that's unread and is still being renamed or touched.
- `confirm` refuses two bundles that have the same bytes and different pieces or sizes.
- Symbolic links inside the project's folder aren't followed.
- Only one watcher runs in a folder. It stops if it can't write its records, if an export's record
  is removed, if .printouts is a link, or if its path comes to mean another folder.
- Records are never deleted, so that an export of any age is recognized if it comes back.
