// One watch on the whole project, so that saves and exports come in the order that they happened.
import file_watch { TreeWatch }
import io
import system
import tasks
import unix { Change }
import ./project
import ./records { Records }

// While events keep coming, `heard_until` is brought up to date this often.
const max_lag = 300ms

// One time, by both clocks.
pub data Time { monotonic: MonotonicTime, calendar: Moment }

fn Time.now() -> Time { Time { monotonic: Clock.monotonic(), calendar: Clock.now() } }

pub type Events {
  top: Path,
  // An event doesn't say when it happened, and may wait a long time to be read. Those that haven't
  // been returned yet are no older than this.
  pub readonly heard_until: Time,
  watch: TreeWatch,
  kept: Records,
  kept_stat: io.Stat,  // of the records' folder when the watch began
  markers: Int = 0,
}

fn is_skipped(path: [u8], is_folder: Bool) -> Bool {
  (first, below) = path.cut('/')
  if first == project.exports_name.bytes { return false }
  if first == records.folder_name.bytes { return is_folder and not records.holds_origins(path) }
  below is not none
    or not (first == project.master_name.bytes or first == project.contents_name.bytes)
}

fn stat_records(top: Path) -> io.Stat {
  folder = io.Folder.open_to_read(top)
  stat = folder.stat(records.folder_name) else fail folder.error(records.folder_name, :missing)
  if stat.kind == :link { fail folder.error(records.folder_name, :link) }
  stat
}

pub fn Events.start(top: Path) -> Events {
  Events {
    top,
    heard_until: Time.now(),
    watch: file_watch.watch_tree_filtered(top, [], is_skipped),
    kept: Records.of(top),
    kept_stat: stat_records(top),
  }
}

// Returns the next batch, which is empty if none comes in time.
pub fn Events.next(edit self, timeout: Duration) -> List<Change> {
  asked = Time.now()
  var changes = @read(timeout)
  if changes.is_empty() {
    @heard_until = asked
  } else if asked.monotonic - @heard_until.monotonic > max_lag {
    changes.extend(@read_to_marker())
  }

  @with_whole_renames(changes)
}

// Returns the events of everything that has happened so far.
pub fn Events.catch_up(edit self) -> List<Change> {
  // A source can be seen to be renamed or removed before that's reported. Linux keeps the folder
  // locked in between, so listing it waits for the event.
  _ = io.Folder.open_to_read(@top).list_names()
  changes = @read_to_marker()
  @with_whole_renames(changes)
}

// A rename is two events, and a read can end between them. This reads on until each export that has
// left its name has either arrived under another, or really left.
fn Events.with_whole_renames(edit self, take changes: List<Change>) -> List<Change> {
  var checked = 0
  loop {
    // In a new folder, a file may be listed before the first half of its rename has been read.
    has_listing = changes[checked..].any(change => change.was_listed)
    folders = folders_with_half_renames(changes[checked..])
    if folders.is_empty() and not has_listing { return changes }

    // Linux keeps a folder locked until it has queued both events, so listing it waits for the
    // second, however long the program that's renaming is held up. The folder may be gone by now.
    top = io.Folder.open_to_read(@top)
    for folder in folders {
      _ = top.list_names(folder) catch _ { continue }
    }

    checked = changes.size
    changes.extend(@read_to_marker())
  }
}

fn folders_with_half_renames(changes: [Change]) -> Set<Text> {
  arrived =
    Set.of(changes.filter(change => change.kind is :moved_here).map(change => change.move_id))
  var folders = Set<Text>()
  for change in changes {
    if change.kind is not :moved_away or arrived.has(change.move_id) { continue }
    path = system.decode_file_name(change.name)
    if project.export_at(path) is not none { folders.add(path.cut_last('/').0) }
  }

  folders
}

fn Events.read(edit self, timeout: Duration) -> List<Change> {
  // No event says that the path has come to mean another folder, as when one above it is replaced.
  if not stat_records(@top).is_same_file(@kept_stat) { fail io.error(@kept.folder, :changed) }

  changes = tasks.limit_waits(timeout, () => @watch.next_skipping(is_skipped)) else []

  // With its records gone, the watcher would take a copy of an old export for a new one.
  for change in changes {
    is_records = records.holds_origins(change.name) and change.kind is :removed | :moved_away
    if is_records or change.kind is :watch_ended { fail io.error(@kept.folder, :missing) }
  }

  changes
}

// Makes a file, and collects events until that file's own comes, or until the system reports that
// some were lost.
fn Events.read_to_marker(edit self) -> List<Change> {
  @heard_until = Time.now()
  @markers += 1
  @kept.mark("{@markers}")

  marker = records.mark_path("{@markers}")
  var changes = List<Change>()
  loop {
    batch = @read(forever)
    if tasks.is_canceled() { fail io.error(@kept.folder, :canceled) }
    changes.extend(batch)
    if batch.any(change => change.kind is :events_lost or change.name == marker.bytes) {
      return changes
    }
  }
}

// Whether an event could change the checklist. The watcher's own files don't.
pub fn is_news(change: Change) -> Bool {
  path = system.decode_file_name(change.name)
  not path.starts_with("{records.folder_name}/")
    or records.overruled_at(path) is not none
    or path == records.accepted_path
}
