// Notes in each export's record which bundle it is, so that later renames and edits of the contents
// list count against it. A draft, which was made under no bundle's name, is the first that it
// becomes.
import io
import ./archive { Archive }
import ./contents { Contents }
import ./designs { Design }
import ./empties
import ./origin { Digest }
import ./project { Export }
import ./records { Snapshot }
import ./tracker { Finished, Tracker }
import ./writes { Writes }

// A name that an export has had. If it was found there, nobody knows when it came.
data Arrival { name: Text, size: Int, was_found: Bool }

// The names that exports with no label have been given since the last checklist, in order.
pub type Labels { arrivals: Map<Digest, List<Arrival>> = Map() }

pub fn Labels.new() -> Labels { Labels {} }

pub fn Labels.note_arrivals(edit self, finished: Finished) {
  for at, name in finished.write.names {
    was_found = at == 0 and finished.write.was_found()
    arrival = Arrival { name, size: finished.scan.size, was_found }
    @arrivals.get_or_insert(finished.scan.digest, []).push(arrival)
  }
}

// An export is the first bundle whose name it had, even if it has moved on. `design` is none while
// the master has a mistake, which holds up only the bundles that have to be compared.
pub fn Labels.label_arrivals(
  edit self,
  edit past: Archive,
  folder: io.Folder,
  tracked: Tracker,
  design: read Design?,
) {
  :found(snapshot) = tracked.sources else return
  list = contents.parse(snapshot.contents) catch _ { return }  // They wait until it's mended.
  unread_sizes = sizes_of_unread_finds(folder, tracked.writes, list)
  for digest, arrivals in replace(edit @arrivals, Map()) {
    listed = arrivals.filter(one => list.bundles.has(one.name))
    first = listed.first() else continue

    // Of the names that it was found under, none came before another.
    tied = if first.was_found { listed.filter(one => one.was_found) } else { [copy first] }
    if (first.was_found and unread_sizes.has(first.size)) or (tied.size > 1 and design is none) {
      @arrivals[digest] = arrivals
    } else {
      label(edit past, digest, tied.map(one => copy one.name), snapshot, list, design)
    }
  }
}

// A bundle that was found, and hasn't been read yet, may be the twin of any other of its size.
fn sizes_of_unread_finds(folder: io.Folder, pending: Writes, list: Contents) -> Set<Int> {
  Set.of(pending.by_name.filter_map((name, write) => {
    if write.was_found() and list.bundles.has(name) {
      project.stat_export(folder, name)?.size
    } else {
      none
    }
  }))
}

// Labels the exports that are bundles now, such as new ones and those that have just been listed.
// It leaves those whose arrivals are still waiting.
pub fn Labels.label_bundles(
  self,
  edit past: Archive,
  exports: Map<Text, Export>,
  snapshot: Snapshot,
  design: Design,
) {
  for digest, bundles in project.names_by_digest(exports) {
    if not @arrivals.has(digest) {
      label(edit past, digest, bundles, snapshot, design.contents, design)
    }
  }
}

// Labels an export that may have been any of these bundles first. If they're unlike, a draft is
// none of them, even if all but one are later removed.
fn label(
  edit past: Archive,
  export: Str,
  bundles: [Text],
  snapshot: Snapshot,
  list: Contents,
  design: read Design?,
) {
  :found(had) = past.records.origin(export) else return
  :seen(seen) = had.history else return
  if had.label is not none { return }
  if design is some(today) and today.are_unlike(bundles) and past.is_draft(had, list) {
    return past.records.doubt(export, had, :twin)
  }

  // A label waits for the disk, so it's left out if the export will always be uncertain anyway.
  if not empties.can_count_against(had) and past.has_mistake(seen.began) { return }
  past.records.label(export, had, bundles[0], snapshot, list)
}
