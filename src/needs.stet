// The texts that recorded exports need. `clean` may have removed them while an export was gone, so
// each is kept again when the watcher next has it in hand.
import ./origin { Digest, Mentions, Origin }
import ./records { Records, Snapshot }
import ./tracker { Tracker }

// The exports that have been found to need each text, since that was last looked into.
pub type Needs { by_text: Map<Digest, Set<Digest>> = Map() }

pub fn Needs.new() -> Needs { Needs {} }

pub fn Needs.note(edit self, export: Str, made: Origin) {
  var texts = Mentions {}
  texts.add(made)
  for text in texts.masters.union(texts.lists) { @by_text.get_or_insert(text, Set()).add(export) }
}

// Keeps those of a version's texts that are needed by an export that's still there.
pub fn Needs.meet(edit self, snapshot: Snapshot, tracked: Tracker, kept: Records) {
  @meet_one(snapshot.version.master, snapshot.master, tracked, kept)
  @meet_one(snapshot.version.contents, snapshot.contents, tracked, kept)
}

fn Needs.meet_one(edit self, digest: Str, text: Str, tracked: Tracker, kept: Records) {
  exports = @by_text.swap_remove(digest) else return

  // A file that's being written over may no longer need it. If it does, that's noted when it's
  // read.
  is_needed = tracked.shelf.any((name, reading) => {
    reading.export is :whole(scan)
      and exports.has(scan.digest)
      and not tracked.writes.is_exporting(name)
  })

  if is_needed { kept.keep_text(digest, text) }
}
