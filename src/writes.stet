// The files in exports/ that have changed and haven't been read since, and those that are empty.
import io
import ./origin { Doubt }

// The era in which a write began, or why that isn't known.
pub type Start = at(Int) | doubted(Doubt)

fn earlier(a: Start, b: Start) -> Start {
  // Combining two starts never makes either of them look later or surer.
  claim if result is :at(era) {
    a is :at(first) and b is :at(second) and era == min(first, second)
  }

  match (a, b) {
    (:at(first), :at(second)) => :at(min(first, second))
    (:doubted(_), _) => a
    (_, :doubted(_)) => b
  }
}

// When an event came. `number` counts the events, and `not_before` is the earliest that it could
// have happened, by the calendar.
pub data Instant { number: Int, time: MonotonicTime, not_before: Moment, era: Int, start: Start }

pub type Stage =
  | touched  // It was renamed, opened or given other metadata, so its bytes are likely the same.
  | empty    // It was read, and had nothing in it. An export may have begun with it.
  | placed   // It was renamed over an empty file, and has that file's start.
  | created  // Nothing has been written. If it has bytes, it's a link to a file from elsewhere.
  | written

pub data Write {
  id: Int,  // the number of its first event
  stage: Stage,
  start: Start,
  not_before: Moment,
  last_era: Int,
  names: List<Text>,
  // The names of earlier writes that were gone before they were read. This may have their bytes.
  may_copy: Set<Text> = Set(),
  is_closed: Bool,
  needs_reading: Bool = true,
  stat: io.Stat? = none,  // what it's known by, if it's renamed to where there's no watch yet
  last_written: Int,      // the number of the last event that gave it bytes
  last_event: Int,
  quiet_since: MonotonicTime,
}

fn Write.new(name: Str, stage: Stage, start: Start, now: Instant) -> Write {
  Write {
    id: now.number,
    stage,
    start,
    not_before: now.not_before,
    last_era: now.era,
    names: [copy name],
    is_closed: true,
    last_written: now.number,
    last_event: now.number,
    quiet_since: now.time,
  }
}

// Whether it was written in passes, or beside a write that was lost. If so, it may be a copy of any
// other file, with more added before anyone could read it.
pub fn Write.may_extend_a_copy(self) -> Bool { not @may_copy.is_empty() }

fn Write.stir(edit self, now: Instant) {
  (@last_event, @quiet_since, @needs_reading) = (now.number, now.time, true)
}

// A file that's renamed over an empty one, or one that may be empty, began no later than that did.
fn Write.take_place_of(edit self, replaced: Write) {
  match (@stage, replaced.stage) {
    (_, :touched) => {}
    (:touched, _) => (@stage, @start) = (:placed, replaced.start)
    (:written, :written) => {}  // `pass_on` deals with this.
    else => @start = earlier(@start, replaced.start)
  }
}

pub type Writes { pub readonly by_name: Map<Text, Write> = Map() }

pub fn Writes.new() -> Writes { Writes {} }

pub fn Writes.is_exporting(self, name: Str) -> Bool {
  @by_name.get(name) is some(write) and write.stage is not :touched | :empty
}

pub fn Writes.are_all_read(self) -> Bool { @by_name.all((_, write) => not write.needs_reading) }

// Returns the files that are empty, or may yet prove to be, and would give an export an earlier
// start.
pub fn Writes.empty_before(self, start: Start) -> List<Text> {
  @by_name.filter_map((name, write) => {
    if write.stage != :touched and earlier(start, write.start) != start { copy name } else { none }
  })
}

// Returns the names to read, in an order that puts an original before its copy, which is finished
// later even if it was opened first.
pub fn Writes.in_order(self) -> List<Text> {
  unread = @by_name.filter_map((name, write) => if write.needs_reading { copy name } else { none })
  unread.sorted_by(name => @by_name[name].last_written)
}

pub fn Writes.created(edit self, name: Str, now: Instant) {
  // A listing may have found the file before its event came, and then its start stays unknown.
  if @is_exporting(name) { return @touched(name, now) }
  @by_name[name] = Write { ..Write.new(name, :created, now.start, now), is_closed: false }
}

pub fn Writes.written(edit self, name: Str, now: Instant) {
  if @by_name.get(name) is some(filled) and filled.stage == :empty {
    @by_name[name] = Write.new(name, :written, earlier(filled.start, now.start), now)
  } else if not @is_exporting(name) {
    @by_name[name] = Write.new(name, :written, now.start, now)
  } else if @by_name[name].is_closed {
    // It may be starting over, so the bytes that it had may be gone.
    @pass_on(@by_name[name])

    // For the same reason, it may no longer be the bundle that its earlier names stood for.
    edit write = @by_name[name]
    write.may_copy.extend(replace(edit write.names, [copy name]))
  }

  edit write = @by_name[name]
  (write.stage, write.last_era, write.is_closed) = (:written, now.era, false)
  write.last_written = now.number
  write.stir(now)
}

pub fn Writes.closed(edit self, name: Str, now: Instant) {
  @touched(name, now)
  edit write = @by_name[name]
  if not write.is_closed { (write.last_era, write.is_closed) = (now.era, true) }
}

pub fn Writes.touched(edit self, name: Str, now: Instant) {
  @by_name.get_or_insert(name, Write.new(name, :touched, :doubted(:unwatched), now)).stir(now)
}

// The file was already there, or came from outside, so nobody saw it begin.
pub fn Writes.found(edit self, name: Str, now: Instant) {
  @touched(name, now)
  edit write = @by_name[name]
  (write.stage, write.start) = (:written, :doubted(:unwatched))
}

pub fn Writes.note_stat(edit self, name: Str, stat: io.Stat) {
  if edit @by_name.get(name) is some(write) and write.is_closed { write.stat = stat }
}

pub fn Writes.renamed(edit self, from: Str, to: Str, now: Instant) {
  replaced = @by_name.get(to).map(write => copy write)
  @removed(to)
  if @by_name.swap_remove(from) is some(write) {
    @by_name[to] = write
    @by_name[to].names.push_unique(to)
  }

  @touched(to, now)
  if replaced is some(old) { @by_name[to].take_place_of(old) }
}

pub fn Writes.removed(edit self, name: Str) {
  if @by_name.swap_remove(name) is some(write) { @pass_on(write) }
}

// A write's bytes are gone unread, so a copy of them couldn't be recognized. Every file that was
// written while they were there is taken to have begun no later than they did.
fn Writes.pass_on(edit self, take lost: Write) {
  if lost.stage is not :written | :placed { return }
  for _, edit write in @by_name {
    if write.last_written > lost.id and write.stage is :created | :written {
      write.start = earlier(write.start, lost.start)
      write.may_copy.extend(lost.names)
      write.may_copy.add_all(lost.may_copy)
    }
  }
}

// Events were lost, so nothing is known of how the writes went on.
pub fn Writes.doubt_all(edit self) {
  for _, edit write in @by_name {
    (write.start, write.is_closed) = (:doubted(:unwatched), true)
  }
}

// A save was noticed late, so it may have overlapped any of the writes.
pub fn Writes.extend_all_to(edit self, era: Int) {
  for _, edit write in @by_name { write.last_era = era }
}

// The file has been read, and its bytes are recorded.
pub fn Writes.finish(edit self, name: Str) { @by_name.swap_remove(name) }

// The file has been read, and is empty. Its start is kept until it's filled, replaced or removed.
pub fn Writes.keep_empty(edit self, name: Str) {
  edit write = @by_name[name]
  (write.stage, write.is_closed, write.needs_reading) = (:empty, true, false)
}
