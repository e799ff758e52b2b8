// Reads the designer's files. Nothing here changes them.
import codec
import file_details
import io
import sha256 { Sha256 }
import system { FsError }
import ./origin { Digest }
import ./records { Snapshot }
import ./refusal { Refusal }

pub const master_name = "master.txt"
pub const contents_name = "contents.txt"
pub const exports_name = "exports"

// The result of reading the master and the contents list.
pub type Sources = found(Snapshot) | unreadable(name: Text, reason: FsError) | being_saved

pub fn read_sources(folder: io.Folder) -> Sources {
  master = folder.read_text(master_name) catch e { return :unreadable(master_name, e.reason) }

  // She may export before she has written any list.
  contents = folder.read_text(contents_name) catch e {
    if e.reason is not :missing { return :unreadable(contents_name, e.reason) }
    ""
  }

  :found(Snapshot.new(master, contents))
}

// Has none for one that's missing or can't be looked at. `read_sources` tells those apart.
pub fn stat_sources(folder: io.Folder) -> List<io.Stat?> {
  [master_name, contents_name].map(name => folder.stat(name) catch _ { none })
}

// Returns when a file was last written, renamed or given metadata, which no program can backdate.
// It's none if the file can't be looked at, or has a hard link, since making one has no event.
pub fn last_changed(folder: io.Folder, path: Str) -> Moment? {
  found = try (file_details.metadata_in(folder, path) catch _ { none })
  if found.links == 1 { found.changed.moment() } else { none }
}

pub fn sources_last_changed(folder: io.Folder) -> Moment? {
  [master_name, contents_name].filter_map(name => last_changed(folder, name)).max()
}

// Returns none if the system can't tell.
pub fn is_open_for_writing(folder: io.Folder, path: Str) -> Bool? {
  // Reading the file meets the same failure, and reports it.
  folder.is_open_for_writing(path) catch _ { none }
}

// Whether either is open for writing. Returns none if the system can't tell.
pub fn are_sources_open(folder: io.Folder) -> Bool? {
  answers = [master_name, contents_name].map(name => is_open_for_writing(folder, name))
  if answers.has(true) { true } else if answers.has(none) { none } else { false }
}

// Reads the sources for a command that has no events to tell it about a save in progress.
pub fn read_sources_at_rest(folder: io.Folder) -> Sources {
  if are_sources_open(folder) == true { :being_saved } else { read_sources(folder) }
}

pub data Scan {
  digest: Digest,
  size: Int,
  begins_with: List<Digest> = [],  // earlier files that are shorter than it, the longest last
}

// The sizes of the earlier files that a file may begin with.
pub type Beginnings = Map<Digest, Int>

// What's under a name in exports/.
pub type Export = absent | unfinished | unreadable(FsError) | whole(Scan)

// Groups the files that have the same bytes.
pub fn names_by_digest(exports: Map<Text, Export>) -> Map<Digest, List<Text>> {
  var names = Map<Digest, List<Text>>()
  for name, export in exports {
    if export is :whole(whole) { names.get_or_insert(whole.digest, []).push(name) }
  }

  names
}

pub fn export_path(name: Str) -> Text { "{exports_name}/{name}" }

pub fn export_at(path: Str) -> Str? { path.strip_prefix("{exports_name}/") }

pub fn read_export(folder: io.Folder, name: Str, earlier: Beginnings = Map()) -> Export {
  :whole(scan(folder.open(export_path(name)), earlier) catch e {
    return match e.reason {
      :missing | :not_folder => :absent
      :changed | :busy => :unfinished
      else => :unreadable(e.reason)
    }
  })
}

// Reads an export for a command that has no events to tell it about a write in progress.
pub fn read_export_at_rest(folder: io.Folder, name: Str) -> Export {
  is_open = is_open_for_writing(folder, export_path(name)) == true
  if is_open { :unfinished } else { read_export(folder, name) }
}

fn scan(file: io.File, earlier: Beginnings) -> Scan {
  var hash = Sha256.new(), matches = List<Digest>()
  file.fail_if_changed(() => {
    for size in Set.of(earlier.values()).keys().sorted() {
      file.read_with(at: hash.size(), max_bytes: size - hash.size(), chunk => hash.add(chunk))
      if hash.size() < size { break }
      beginning = codec.hex(hash.digest())
      if size > 0 and earlier.has(beginning) { matches.push(beginning) }
    }

    file.read_with(at: hash.size(), chunk => hash.add(chunk))
  })

  digest = codec.hex(hash.digest())
  matches.retain(beginning => beginning != digest)
  Scan { digest, size: hash.size(), begins_with: matches }
}

// How much of two files is compared, to save hashing one that the other plainly doesn't begin with.
const sample_size = 4096

// Whether one export may begin with all of another, which has this size.
pub fn may_begin_with(folder: io.Folder, name: Str, other: Str, size: Int) -> Bool {
  if size <= sample_size { return true }
  samples = [name, other].map(file => {
    folder.open(export_path(file)).read_exact(size - sample_size, sample_size) catch _ { none }
  })

  samples[0] == samples[1]
}

// Whether an export is now what it was, with more added. Returns none if it can't be read just now.
pub fn has_grown(folder: io.Folder, name: Str, was: Scan) -> Bool? {
  var hash = Sha256.new()
  size = {
    file = folder.open(export_path(name))
    file.read_with(at: 0, max_bytes: was.size, chunk => hash.add(chunk))
    file.size()
  } catch _ {
    return none
  }

  size > was.size and codec.hex(hash.digest()) == was.digest
}

// Returns none if the file is missing or can't be looked at. `read_export` tells those apart.
pub fn stat_export(folder: io.Folder, name: Str) -> io.Stat? {
  folder.stat(export_path(name)) catch _ { none }
}

// Returns the names of the files below exports/.
pub fn list_exports(folder: io.Folder) -> List<Text> {
  if not folder.exists(exports_name) { return [] }
  entries = folder.walk(exports_name, _ => true, (_, failure) => Log.line("skipped {failure}"))
  entries.filter(entry => entry.stat.kind != :folder).map(entry => copy entry.name)
}

// Returns the stat of everything below exports/, by name. The folder's own is under "".
fn stat_all_exports(folder: io.Folder) -> Map<Text, io.Stat> {
  own = folder.stat(exports_name) else return Map()
  var stats = Map.of(folder.walk(exports_name, _ => true), entry => (copy entry.name, entry.stat))
  stats[""] = own
  stats
}

// Returns the digest of every ordinary file below exports/. It fails rather than leave one out.
pub fn present_exports(folder: io.Folder) -> Set<Digest> {
  before = stat_all_exports(folder)
  var digests = Set<Digest>()
  for name, stat in before {
    if stat.kind != :file { continue }
    path = export_path(name)
    match read_export_at_rest(folder, name) {
      :whole(whole) => digests.add(whole.digest)
      :unfinished => fail Refusal { message: "{path} is being written" }
      :unreadable(reason) => fail Refusal { message: "{path} can't be read: {reason}" }
      :absent => fail exports_changed()
    }
  }

  // A listing can miss a file that's being renamed, but a rename changes its folder's time.
  if stat_all_exports(folder) != before { fail exports_changed() }
  digests
}

fn exports_changed() -> Refusal {
  Refusal { message: "{exports_name}/ changed while it was being read" }
}
