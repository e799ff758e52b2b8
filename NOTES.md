# Notes

## Open questions about the spec
- **When does an export begin?** The watcher can't see a program read the master. It takes an export
  to begin when its file, or the temporary file that's renamed to it, is first created or written.
- **What tells a copy from a new export?** Only the bytes. A new export that's identical to an old
  one counts as a copy, since the other choice would let a copy freshen a file.
- **What do the master and the contents list look like?** SPEC.md gives no format, so README.md
  defines one for each.

## Rules that must always hold
1. A bundle is called current only if it was exported from the pieces and sizes as they are now.
2. A change makes only the bundles with that piece and size stale, and undoing it makes them current
   again.
3. Renaming, copying or touching an old export never freshens it.
4. An export that overlapped a save of something in it is uncertain, and so is one whose making the
   watcher didn't see.
5. Stopping the watcher, or a crash, never makes an outdated export look current.
6. My master, my contents list and my exports are never changed.
