// What files held while they were open for writing. A new file that begins with all of that is a
// copy with more added, unless it was just a heading, and only the open file's future can say
// which.
import io
import ./origin { Digest }
import ./project { Scan }
import ./tracker { Tracker }
import ./writes { Write }

// `write` is as it was then, and `suspects` are the exports that begin with these bytes.
pub data Glimpse { write: Write, scan: Scan, suspects: List<Digest> = [] }

// What a glimpse has turned out to be: only a heading, or the whole of an export.
pub data Outcome { glimpse: Glimpse, is_heading: Bool }

pub type Glimpses { by_write: Map<Int, Glimpse> = Map() }

pub fn Glimpses.new() -> Glimpses { Glimpses {} }

// Returns what an open file holds, if the file `later` may begin with that.
pub fn Glimpses.look(
  edit self,
  folder: io.Folder,
  name: Str,
  write: Write,
  size: Int,
  later: Str,
) -> Scan? {
  if not @by_write.has(write.id()) {
    if not project.may_begin_with(folder, later, name, size) { return none }
    :whole(scan) = project.read_export(folder, name) else return none
    @by_write[write.id()] = Glimpse { write, scan }
  }

  copy @by_write[write.id()].scan
}

pub fn Glimpses.suspect(edit self, export: Str, beginnings: [Digest]) {
  for _, edit glimpse in @by_write {
    if beginnings.has(glimpse.scan.digest) { glimpse.suspects.push_unique(export) }
  }
}

pub fn Glimpses.is_suspect(self, export: Str) -> Bool {
  @by_write.any((_, glimpse) => glimpse.suspects.has(export))
}

// Returns those that are no longer in doubt, and forgets them.
pub fn Glimpses.settle(edit self, folder: io.Folder, tracked: Tracker) -> List<Outcome> {
  if @by_write.is_empty() { return [] }
  names = Map.of_pairs(tracked.writes.by_name.map((name, write) => (write.id(), copy name)))
  var outcomes = List<Outcome>()
  for id, glimpse in @by_write {
    // If it has been closed and read, or has gone, it can't go on.
    answer = if names.get(id) is some(name) {
      glimpse.is_heading(folder, name, tracked)
    } else {
      false
    }

    if answer is some(is_heading) { outcomes.push(Outcome { glimpse, is_heading }) }
  }

  for outcome in outcomes { @by_write.swap_remove(outcome.glimpse.write.id()) }
  outcomes
}

// Returns none if it's too soon to say. The file is now called `name`.
fn Glimpse.is_heading(self, folder: io.Folder, name: Str, tracked: Tracker) -> Bool? {
  write = tracked.writes.by_name[name]
  if write.last_written != @write.last_written {
    return if @suspects.is_empty() { false } else { project.has_grown(folder, name, @scan) }
  }

  // An export that takes its name is replacing it, and wasn't just being made beside it.
  is_replaced = write.names.any(had => {
    tracked.shelf.get(had)?.export is some(:whole(scan)) and @suspects.has(scan.digest)
  })

  if is_replaced { false } else { none }
}
