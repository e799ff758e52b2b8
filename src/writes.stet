// The files in exports/ that have changed and haven't been read since, and those that are empty.
// The top of empties.stet says how those count against an export.
import io
import ./empties { Loss }
import ./timing { Instant, Start, Timing, earlier, is_by }

pub type Stage =
  | touched  // It was renamed, opened or given other metadata, so its bytes are likely the same.
  | empty    // It was read, and had nothing in it. An export may have begun with it.
  | placed   // It was only renamed, but over a file that may be empty, and has that one's start.
  | created  // Nothing has been written. If it has bytes, it's a link to a file from elsewhere.
  | written

// A run of `Writes.lost_names`. If each write had its own list, thousands of files that are lost
// together would each be given the names of all the others.
pub data Stretch { first: Size, end: Size }

fn Stretch.joined(self, other: Stretch?) -> Stretch {
  more = other else self
  Stretch { first: min(@first, more.first), end: max(@end, more.end) }
}

// What's known of one file, from its first event until it has been read.
pub data Write {
  stage: Stage,
  names: List<Text>,
  is_closed: Bool,
  needs_reading: Bool = true,
  stat: io.Stat? = none,  // what it's known by, if it's renamed to where there's no watch yet

  // Its own events.
  first: Timing,
  latest: Timing,
  last_written: Int,                 // the number of the last one that gave it bytes
  filled_by: MonotonicTime? = none,  // when it was first seen to have bytes, since that one

  // How long the export lasted. `start` and `onset` go back to an empty file that it fills, or to a
  // lost write that it may copy.
  start: Start,
  onset: Timing,
  last_era: Int,

  // The earlier writes that were gone before they were read. This may have their bytes.
  may_copy: Stretch? = none,  // their names
  oldest_id: Int,             // of those writes and this one

  // What shows whether it was made here or brought in.
  earliest_date: Moment,      // of its first event
  was_stamped: Bool = false,  // its date or mode was set between its last write and its close
  was_handled: Bool = false,  // since its last write, it's been renamed, or touched once closed
}

// A write keeps this through any renames.
pub fn Write.id(self) -> Int { @first.number }

pub spec fn Write.began_by(self, era: Int) -> Bool { @stage != :touched and is_by(@start, era) }

// Whether this era's version will be in its record, unless that's doubted.
pub spec fn Write.spans(self, era: Int) -> Bool { @began_by(era) and era <= @last_era }

// Only such a write can be recorded as a new export whose making was seen.
pub fn Write.is_seen(self) -> Bool { @stage == :written and @start is :at(_) }

// Whether it has, or may have, bytes that were there before anyone was watching.
pub fn Write.was_found(self) -> Bool { @stage == :written and @start == :doubted(:unwatched) }

fn Write.new(name: Str, stage: Stage, start: Start, now: Instant) -> Write {
  Write {
    stage,
    names: [copy name],
    is_closed: true,
    first: now.event,
    latest: now.event,
    last_written: now.event.number,
    start,
    onset: now.event,
    last_era: now.era,
    oldest_id: now.event.number,
    earliest_date: now.earliest_date,
  }
}

fn Write.stir(edit self, now: Instant) { (@latest, @needs_reading) = (now.event, true) }

// A file that's renamed over an empty one, or one that may be empty, began no later than that did.
fn Write.take_place_of(edit self, replaced: Write) {
  match (@stage, replaced.stage) {
    (_, :touched) => {}
    (:touched, _) => (@stage, @start) = (:placed, replaced.start)
    (:written, :written) => {}  // `pass_on` deals with this.
    else => (@start, @onset) = (earlier(@start, replaced.start), @onset.or_earlier(replaced.onset))
  }
}

pub type Writes {
  pub readonly by_name: Map<Text, Write> = Map(),
  pub readonly losses: Map<Text, Loss> = Map(),
  lost_names: List<Text> = [],  // in the order that they were lost
}

pub spec fn Writes.began_by(self, name: Text, era: Int) -> Bool {
  @by_name.get(name) is some(write) and write.began_by(era)
}

pub spec fn Writes.spans(self, name: Text, era: Int) -> Bool {
  @by_name.get(name) is some(write) and write.spans(era)
}

pub spec fn Writes.is_seen(self, name: Text) -> Bool {
  @by_name.get(name) is some(write) and write.is_seen()
}

// Whether a file's write still spans every era that it did, up to the present one.
pub spec fn Writes.keeps(self, before: Writes, name: Text, present: Int) -> Bool {
  every era: Int {
    if era <= present and before.spans(name, era) { @spans(name, era) }
  }
}

pub spec fn Writes.keeps_all(self, before: Writes, present: Int) -> Bool {
  every name: Text { @keeps(before, name, present) }
}

pub spec fn Writes.has_no_new_export(self, before: Writes) -> Bool {
  every name: Text {
    if @is_seen(name) { before.is_seen(name) }
  }
}

pub fn Writes.new() -> Writes { Writes {} }

pub fn Writes.is_exporting(self, name: Str) -> Bool {
  @by_name.get(name) is some(write) and write.stage is not :touched | :empty
}

pub fn Writes.are_all_read(self) -> Bool { @by_name.all((_, write) => not write.needs_reading) }

// A loss is remembered until every finished export that it could have been a copy of has been read.
// One that's doubted anyway may stay open for good, so it isn't waited for.
pub fn Writes.forget_losses(edit self) {
  is_needed =
    @by_name.any((_, write) => write.needs_reading and write.is_closed and write.start is :at(_))
  if not is_needed { @losses.clear() }
  if @by_name.all((_, write) => write.may_copy is none) { @lost_names.clear() }
}

// Returns the names of the lost writes whose bytes this one may have.
pub fn Writes.may_copy(self, write: Write) -> List<Text> {
  stretch = write.may_copy else return []
  copy @lost_names[stretch.first..stretch.end]
}

// Returns a stretch with a write's names, and those of whatever it may be a copy of.
fn Writes.note_lost_names(edit self, lost: Write) -> Stretch {
  if @lost_names.last_items(lost.names.size) != lost.names { @lost_names.extend(lost.names) }
  Stretch { first: @lost_names.size - lost.names.size, end: @lost_names.size }.joined(lost.may_copy)
}

// Returns the names to read, in an order that puts an original before its copy, which is finished
// later even if it was opened first.
pub fn Writes.in_order(self) -> List<Text> {
  unread = @by_name.filter_map((name, write) => if write.needs_reading { copy name } else { none })
  unread.sorted_by(name => @by_name[name].last_written)
}

pub fn Writes.created(edit self, name: Str, now: Instant) {
  claim @keeps_all(old self, now.era) and @has_no_new_export(old self)
  claim every era: Int {
    if now.reaches(era) and not (old self).is_exporting(name) { @spans(name, era) }
  }

  // A listing may have found the file before its event came, and then its start stays unknown.
  if @is_exporting(name) { return @touched(name, now) }
  @by_name[name] = Write { ..@new_write(name, :created, now), is_closed: false }
}

// An export that fills an empty file began no later than that did.
fn Writes.new_write(self, name: Str, stage: Stage, now: Instant) -> Write {
  if @by_name.get(name) is some(filled) and filled.stage == :empty {
    Write { ..Write.new(name, stage, earlier(filled.start, now.start), now), onset: filled.onset }
  } else {
    Write.new(name, stage, now.start, now)
  }
}

pub fn Writes.written(edit self, name: Str, now: Instant) {
  claim @keeps_all(old self, now.era)
  claim @by_name.get(name) is some(write) and write.last_era == now.era and not write.is_closed
  claim every era: Int {
    if now.reaches(era) and not (old self).is_exporting(name) { @spans(name, era) }
  }

  if not @is_exporting(name) {
    @by_name[name] = @new_write(name, :written, now)
  } else if @by_name[name].is_closed {
    // It may be starting over, so the bytes that it had may be gone.
    @pass_on(@by_name[name])

    // For the same reason, it may no longer be the bundle that its earlier names stood for.
    earlier_names = @note_lost_names(@by_name[name])
    edit write = @by_name[name]
    (write.names, write.may_copy) = ([copy name], earlier_names)
  }

  edit write = @by_name[name]
  (write.stage, write.last_era, write.is_closed) = (:written, now.era, false)
  (write.last_written, write.filled_by) = (now.event.number, none)
  (write.was_stamped, write.was_handled) = (false, false)
  write.stir(now)
}

pub fn Writes.closed(edit self, name: Str, now: Instant) {
  claim @keeps_all(old self, now.era) and @has_no_new_export(old self)
  claim if (old @by_name).get(name)?.is_closed == false { @by_name.get(name)?.last_era == now.era }

  @touched(name, now)
  edit write = @by_name[name]
  if not write.is_closed { (write.last_era, write.is_closed) = (now.era, true) }
}

pub fn Writes.touched(edit self, name: Str, now: Instant) {
  claim @keeps_all(old self, now.era) and @has_no_new_export(old self)

  edit write = @by_name.get_or_insert(name, Write.new(name, :touched, :doubted(:unwatched), now))
  if write.is_closed { write.was_handled = true }
  write.stir(now)
}

pub fn Writes.given_metadata(edit self, name: Str, now: Instant) {
  claim @keeps_all(old self, now.era) and @has_no_new_export(old self)

  @touched(name, now)
  edit write = @by_name[name]
  if not write.is_closed { write.was_stamped = true }
}

// The file was already there, or came from outside, so nobody saw it begin.
pub fn Writes.found(edit self, name: Str, now: Instant) {
  claim @keeps_all(old self, now.era) and @has_no_new_export(old self)
  claim every era: Int { @began_by(name, era) }
  claim not @is_seen(name)

  @touched(name, now)
  edit write = @by_name[name]
  (write.stage, write.start) = (:written, :doubted(:unwatched))
}

pub fn Writes.note_stats(edit self, stats: Map<Text, io.Stat>) {
  claim every name: Text, era: Int { @spans(name, era) == (old self).spans(name, era) }

  for name, stat in stats {
    if edit @by_name.get(name) is some(write) and write.is_closed { write.stat = stat }
  }
}

pub fn Writes.note_filled(edit self, name: Str, look: MonotonicTime) {
  edit write = @by_name[name]
  write.filled_by = write.filled_by else look
}

pub fn Writes.renamed(edit self, from: Str, to: Str, now: Instant) {
  // A write goes with its file, and a rename alone never makes a new export.
  claim every era: Int {
    if era <= now.era and (old self).spans(from, era) { @spans(to, era) }
  }

  claim every name: Text {
    name == from or name == to or @keeps(old self, name, now.era)
  }

  claim every name: Text {
    if @is_seen(name) {
      (old self).is_seen(if name == to { from } else { name })
    }
  }

  // It began no later than an empty file that it replaces.
  claim every era: Int {
    if (old @by_name).get(to) is some(empty)
        and empty.stage is :empty | :created
        and empty.began_by(era) {
      @began_by(to, era)
    }
  }

  replaced = @by_name.get(to).map(write => copy write)
  @removed(to)
  if @by_name.swap_remove(from) is some(write) {
    // A swap of two names looks like a rename there and back, so this may be the write it replaced.
    may_be_swapped = write.names.has(to) and @losses.has(from)
    @by_name[to] = Write { ..write, filled_by: none, was_handled: true }
    if may_be_swapped { @by_name[to].start = :doubted(:maybe_copy) }
    @by_name[to].names.push_unique(to)
  }

  @touched(to, now)
  if replaced is some(old) { @by_name[to].take_place_of(old) }
}

pub fn Writes.removed(edit self, name: Str) {
  claim every other: Text, present: Int { other == name or @keeps(old self, other, present) }
  claim @has_no_new_export(old self)

  if @by_name.swap_remove(name) is some(write) { @pass_on(write) }
}

// A write's bytes are gone unread, so a copy of them couldn't be recognized. Every file that was
// written while they were there is taken to have begun no later than they did.
fn Writes.pass_on(edit self, take lost: Write) {
  claim every name: Text { @by_name.has(name) == (old @by_name).has(name) }
  claim every name, before in old @by_name {
    @by_name.get(name) is some(write)
      and identical(write, Write {
        ..before,
        start: write.start,
        onset: write.onset,
        may_copy: write.may_copy,
        oldest_id: write.oldest_id,
      })
      and write.start
        == if lost.stage is :written | :placed
            and before.stage is :created | :written
            and before.last_written > lost.id() {
              earlier(before.start, lost.start)
            } else {
              before.start
            }
  }

  if lost.stage is not :written | :placed { return }
  for name in lost.names {
    edit loss =
      @losses.get_or_insert(name, Loss { start: lost.start, last_written: lost.last_written })
    loss.start = earlier(loss.start, lost.start)
    loss.last_written = max(loss.last_written, lost.last_written)
  }

  names = @note_lost_names(lost)
  for _, edit write in @by_name {
    invariant every name, before in old @by_name {
      @by_name.get(name)?.start
        == if not _rest.has(name)
            and before.stage is :created | :written
            and before.last_written > lost.id() {
              earlier(before.start, lost.start)
            } else {
              before.start
            }
    }

    if write.last_written > lost.id() and write.stage is :created | :written {
      write.start = earlier(write.start, lost.start)
      write.onset = write.onset.or_earlier(lost.onset)
      write.may_copy = names.joined(write.may_copy)
      write.oldest_id = min(write.oldest_id, lost.oldest_id)
    }
  }
}

// Events were lost, so nothing is known of how the writes went on.
pub fn Writes.doubt_all(edit self) {
  claim every name: Text { not @is_seen(name) }

  for _, edit write in @by_name {
    (write.start, write.is_closed) = (:doubted(:unwatched), true)
  }
}

// A save was noticed late, so it may have overlapped any of the writes.
pub fn Writes.extend_all_to(edit self, era: Int) {
  claim @keeps_all(old self, era)
  claim every _, write in @by_name { write.last_era == era }

  for _, edit write in @by_name { write.last_era = era }
}

// The file has been read, and its bytes are recorded.
pub fn Writes.finish(edit self, name: Str) { @by_name.swap_remove(name) }

// The file has been read, and is empty. Its start is kept until it's filled, replaced or removed.
pub fn Writes.keep_empty(edit self, name: Str, start: Start) {
  edit write = @by_name[name]
  (write.stage, write.is_closed, write.needs_reading) = (:empty, true, false)
  (write.start, write.may_copy, write.filled_by) = (start, none, none)
}
