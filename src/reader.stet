// Reads the files in exports/ that have settled, each original before its copies.
import io
import ./glimpses { Glimpses }
import ./origin { Digest }
import ./project { Beginnings, Export }
import ./records { Records }
import ./tracker { Reading, Sighting, Stamps, Tracker }
import ./writes { Write, Writes }

// A pass reads at most this much, so that a large backlog doesn't keep saves from being read.
const time_per_pass = 100ms
const files_per_pass = 50

// One pass over the unread files.
pub type Pass {
  pub readonly sightings: List<Sighting> = [],
  pub readonly read_count: Int = 0,
  pub readonly has_backlog: Bool = false,  // it stopped before the last file
  began: MonotonicTime,
  originals: Beginnings,                    // what has been read, lately or in this pass
  unsettled_sizes: Map<Text, Int> = Map(),  // of the files that have been passed over
  is_original_settling: Bool = false,
}

pub fn read_settled(
  folder: io.Folder,
  edit tracked: Tracker,
  edit glimpsed: Glimpses,
  kept: Records,
) -> Pass {
  var pass = Pass { began: Clock.monotonic(), originals: copy tracked.lately_read }
  saved = project.sources_last_changed(folder)
  for name in tracked.writes.in_order() {
    pass.has_backlog = pass.has_read_enough()
    if pass.has_backlog { break }

    stat = project.stat_export(folder, name)
    size = stat?.size else 0
    if size > 0 { tracked.note_filled(name, Clock.monotonic()) }
    write = tracked.writes.by_name[name]
    var export = Export.unfinished, stamps = Stamps { sources: saved }
    if not pass.is_due(folder, name, write) {
      pass.pass_over(name, size, write)
    } else if write.is_seen() {
      export = pass.read_new_export(folder, name, size, tracked.writes, edit glimpsed, kept)
      stamps.file = project.last_changed(folder, project.export_path(name))
      pass.note_reading(export)
    } else {
      export = project.read_export(folder, name, tracked.last_sizes([name]))
      pass.note_reading(export)
    }

    reading = Reading { stat, export }
    pass.sightings.push(Sighting { id: write.id(), name, reading, stamps })
  }

  pass
}

fn Pass.has_read_enough(self) -> Bool {
  @read_count >= files_per_pass or (@read_count > 0 and Clock.monotonic() - @began >= time_per_pass)
}

fn Pass.is_quiet(self, write: Write) -> Bool {
  @began - write.latest.heard >= tracker.settling_time
}

fn Pass.is_due(self, folder: io.Folder, name: Str, write: Write) -> Bool {
  // A link or a pipe is created and never closed, so only a write shows that a close is to come.
  seems_open = write.stage == :written and not write.is_closed
  has_settled = @is_quiet(write)
    and not (project.is_open_for_writing(folder, project.export_path(name)) else seems_open)

  // What looks like a new export may be a copy of any other file, with more added. Its original has
  // to be read first.
  has_settled and not (@is_original_settling and write.is_seen())
}

fn Pass.pass_over(edit self, name: Str, size: Int, write: Write) {
  @unsettled_sizes[name] = size
  if write.stage == :written and write.is_closed and not @is_quiet(write) {
    @is_original_settling = true
  }
}

fn Pass.note_reading(edit self, export: Export) {
  @read_count += 1
  if export is :whole(scan) { @originals[scan.digest] = scan.size }
}

// Reads what looks like a new export. It may begin with one of the originals, or with an open file.
fn Pass.read_new_export(
  self,
  folder: io.Folder,
  name: Str,
  size: Int,
  pending: Writes,
  edit glimpsed: Glimpses,
  kept: Records,
) -> Export {
  var beginnings: Beginnings = Map(), may_be_headings = List<Digest>()
  for other, other_size in @unsettled_sizes {
    if not 0 < other_size < size { continue }
    write = pending.by_name[other]
    held = glimpsed.look(folder, other, write, other_size, name) else continue
    beginnings[held.digest] = held.size

    // A recorded export that's only been opened is an original like any other.
    is_only_opened = write.was_found() and write.last_written == write.id()
    is_original =
      @originals.has(held.digest) or (is_only_opened and kept.origin(held.digest) is not :absent)
    if not is_original { may_be_headings.push(held.digest) }
  }

  var export = if beginnings.is_empty() {
    project.read_export(folder, name, @originals)
  } else {
    for digest, bytes in @originals { beginnings[digest] = bytes }
    project.read_export(folder, name, beginnings)
  }

  if edit export is :whole(scan) {
    glimpsed.suspect(scan.digest, scan.begins_with)
    scan.begins_with.retain(digest => not may_be_headings.has(digest))
  }

  export
}
