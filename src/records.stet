// What's kept in .printouts: an origin for each export, in origins/, and the texts of the versions
// that those refer to, in texts/. Each file is named by a digest, and is written whole.
// One more file, accepted, has a line for each difference that has been accepted.
import codec
import file_trees
import io
import json
import sha256
import ./contents { Contents }
import ./differences { Accepted, Difference }
import ./origin { Digest, Doubt, History, Origin, Version }

pub const folder_name = ".printouts"
pub const accepted_path = "{folder_name}/accepted"

// Returns the digest and size of an export, if an event at this path says its origin was overruled.
pub fn overruled_at(path: Str) -> (Str, Int)? {
  (export, size) = (try path.strip_prefix(mark_path("overruled-"))).cut('-')
  (export, try (try size).to_int())
}

// Returns the path that a mark's events have.
pub fn mark_path(name: Str) -> Text { "{folder_name}/mark-{name}" }

// Whether an event at this path is about an origin, or a folder that has them all. The temporary
// files beside them begin with a dot.
pub fn holds_origins(path: [u8]) -> Bool {
  origins = "{folder_name}/origins"
  path == folder_name.bytes
    or path == origins.bytes
    or (path.strip_prefix("{origins}/") is some(name) and not name.starts_with("."))
}

pub spec fn is_digest(digest: [u8], bytes: [u8]) -> Bool {
  digest == codec.hex_of(sha256.sha256_of(bytes))
}

pub fn digest_of(bytes: [u8]) -> Digest {
  claim is_digest(result, bytes)

  codec.hex(sha256.sha256(bytes))
}

pub fn version_of(master: Str, contents: Str) -> Version {
  Version { master: digest_of(master), contents: digest_of(contents) }
}

// A version with its texts.
pub data Snapshot { version: Version, master: Text, contents: Text }

pub fn Snapshot.new(take master: Text, take contents: Text) -> Snapshot {
  Snapshot { version: version_of(master, contents), master, contents }
}

pub type Records { pub readonly folder: Path }

pub fn Records.of(project: Path) -> Records { Records { folder: "{project}/.printouts" } }

pub fn Records.create(self) {
  io.make_folders("{@folder}/origins")
  io.make_folders("{@folder}/texts")
}

// Waits for the lock that `clean` holds while it runs.
pub fn Records.lock_for_cleaning(self) -> io.Lock { io.lock("{@folder}/") }

// Waits for any `clean` to end, and keeps another from starting.
pub fn Records.lock_out_cleaning(self) -> io.Lock { io.lock("{@folder}/", shared: true) }

// Takes the lock that a watcher holds while it runs, or returns none if one is running.
pub fn Records.lock_out_watchers(self) -> io.Lock? {
  // A watcher that has just been stopped keeps its lock until the kernel has closed its watch.
  io.lock("{@folder}/lock", 1s) catch io.Error { reason: :busy, .. } { return none }
}

// Makes a file and removes it, just for the events.
pub fn Records.mark(self, name: Str) {
  require not name.has('/')

  folder = io.Folder.open_to_edit(@folder)
  folder.save("mark-{name}", [], durable: false)
  folder.remove("mark-{name}", durable: false)
}

fn Records.origin_path(self, export: Str) -> Path { "{@folder}/origins/{export}" }

pub type Lookup = found(Origin) | absent | damaged

pub fn Records.origin(self, export: Str) -> Lookup {
  saved = io.read(@origin_path(export)) catch io.Error { reason: :missing, .. } { return :absent }
  :found(json.decode_saved<Origin>(saved) catch _ { return :damaged })
}

pub fn Records.has_text(self, digest: Str) -> Bool { io.exists("{@folder}/texts/{digest}") }

// Returns none if the text is missing or damaged.
pub fn Records.text(self, digest: Str) -> Text? {
  claim if succeeds and result is some(text) { is_digest(digest, text) }

  saved = io.read("{@folder}/texts/{digest}") catch io.Error { reason: :missing, .. } {
    return none
  }

  if digest_of(saved) == digest { saved.into_text() } else { none }
}

// Call this before saving an origin that refers to the snapshot.
pub fn Records.keep_texts(self, snapshot: Snapshot) {
  @keep_text(snapshot.version.master, snapshot.master)
  @keep_text(snapshot.version.contents, snapshot.contents)
}

pub fn Records.keep_text(self, digest: Str, text: Str) {
  require not digest.has('/')

  if @text(digest) is none { io.Folder.open_to_edit(@folder).save("texts/{digest}", text) }
}

fn looks_like_digest(name: [u8]) -> Bool {
  name.size == 64 and name.all(byte => byte is '0'..='9' | 'a'..='f')
}

fn Records.files_in(self, subfolder: Str) -> List<Text> {
  folder = io.Folder.open_to_read(@folder)
  entries = folder.list(subfolder) catch io.Error { reason: :missing, .. } { return [] }
  entries.filter(entry => entry.stat.kind == :file).map(entry => copy entry.name)
}

// Returns the digest of every export that has a record.
pub fn Records.exports(self) -> List<Digest> {
  @files_in("origins").filter(name => looks_like_digest(name))
}

// Returns the names of the texts, including any that a crash left half written.
pub fn Records.text_names(self) -> List<Text> {
  @files_in("texts").filter(name => looks_like_digest(name) or file_trees.is_unfinished(name))
}

pub fn Records.remove_texts(self, names: [Text]) {
  require every name in names { not name.has('/') }

  claim before io.Folder.remove(_, path, _) {
    any name in names { path == "texts/{name}" }
  }

  folder = io.Folder.open_to_edit(@folder)
  for name in names { folder.remove("texts/{name}", durable: false) }
  folder.sync("texts")  // Even with no names, since an earlier run may have been killed just here.
}

// Records an export's origin, unless those bytes have a record already, even a damaged one.
// Returns whether they were new.
pub fn Records.add(self, export: Str, made: Origin) -> Bool {
  claim never uses files except [io.save_new]
  claim io.save_new called
  claim before io.save_new(path, bytes, _) {
    path == @origin_path(export) and bytes == json.encode(made).bytes
  }

  io.save_new(@origin_path(export), json.encode(made)) catch io.Error { reason: :exists, .. } {
    return false
  }

  true
}

// Notes which bundle an export was first listed as, so that later edits of the list count against
// it.
pub fn Records.label(
  self,
  export: Str,
  had: Origin,
  name: Str,
  snapshot: Snapshot,
  list: Contents,
) {
  @keep_text(snapshot.version.contents, snapshot.contents)
  @amend(export, had, had.labeled(name, list, snapshot.version.contents))
}

// Notes that an export began sooner than was thought, since it has taken an empty file's place.
pub fn Records.add_beginning(self, export: Str, had: Origin, beginning: History) {
  proved require had.label is none

  claim if succeeds {
    any Records.amend(_, digest, _, amended) returned _ {
      digest == export and amended.history.covers(beginning)
    }
  }

  @amend(export, had, had.begun_with(beginning))
}

// Notes that nothing can show any more what an export holds.
pub fn Records.doubt(self, export: Str, had: Origin, doubt: Doubt) {
  @amend(export, had, Origin { ..had, history: :doubted(doubt) })
}

// Replaces an origin, unless another process has changed it since `had` was read.
pub fn Records.amend(self, export: Str, had: Origin, amended: Origin) {
  proved require amended.is_no_fresher_than(had)

  claim never uses files except [io.update]
  claim before io.update(path, _, _, _) { path == @origin_path(export) }
  claim if succeeds { io.update returned _ }

  io.update(@origin_path(export), saved => {
    claim if succeeds {
      saved is some(before)
        and (result == before
          or (result == json.encode(amended).bytes
            and json.decode_saved<Origin>(before) returns found
            and found == had))
    }

    claim if succeeds
        and saved is some(before)
        and json.decode_saved<Origin>(before) returns found
        and found == had {
      result == json.encode(amended).bytes
    }

    bytes = saved else fail io.error(@origin_path(export), :missing)
    latest = json.decode_saved<Origin>(bytes) catch _ { return copy bytes }
    if latest == had { json.encode(amended).into_bytes() } else { copy bytes }
  })
}

// Replaces whatever was known about an export. Only the designer's own word may do that.
pub fn Records.overrule(self, export: Str, size: Int, made: Origin) {
  io.update(@origin_path(export), _ => json.encode(made).into_bytes())
  @mark("overruled-{export}-{size}")  // This tells a running watcher.
}

// A line begins with a digest of the rest, so that damage can't turn it into another acceptance.
fn line_for(difference: Difference) -> Text {
  encoded = json.encode(difference)
  "{digest_of(encoded)} {encoded}\n"
}

fn difference_in(line: [u8]) -> Difference? {
  (digest, some(encoded)) = line.cut(' ') else return none
  if digest_of(encoded) != digest { return none }
  json.decode_saved<Difference>(encoded) catch _ { none }
}

fn accepted_in(saved: [u8]) -> Accepted {
  Set.of(saved.split('\n').filter_map(line => difference_in(line)))
}

// Leaves out any that are damaged.
pub fn Records.accepted(self) -> Accepted {
  accepted_in(io.read("{@folder}/accepted") catch io.Error { reason: :missing, .. } { [] })
}

// Accepts or withdraws these differences, all at once.
pub fn Records.set_accepted(self, chosen: Set<Difference>, is_accepted: Bool) {
  io.update("{@folder}/accepted", saved => {
    had = accepted_in(saved else [])
    now = if is_accepted { had.union(chosen) } else { had.difference(chosen) }
    now.map(difference => line_for(difference)).join("").into_bytes()
  })
}
