// Turns the system's events, and readings of the files, into the origins of exports.
//
// A reading may be newer than the events that have come so far. So the watcher reads, then catches
// up with the events, and only then offers the reading here. It's dropped if its file has had an
// event since `as_of`, the number of the last event before the reading.
import io
import system
import unix { Change }
import ./departures { Departures }
import ./empties { Vacancies }
import ./events { Time }
import ./origin { Digest, Doubt, History, Seen, Version }
import ./project { Beginnings, Export, Scan, Sources }
import ./records
import ./timeline { Edition, Source, Timeline }
import ./timing { Instant, Timing }
import ./writes { Write, Writes }

// A program may close a file and go on with it, so it's read only after this long with no event.
pub const settling_time = 300ms

// The coarsest disks keep a file's time only this closely.
const file_time_precision = 2s

// A file that was made just before it arrived mustn't be taken for an old one.
const arrival_margin = 1s

// What a file in exports/ was found to hold. `stat` is from just before it was read.
pub data Reading { stat: io.Stat?, export: Export }

fn Reading.is_empty(self) -> Bool {
  if @export is :whole(scan) { scan.size == 0 } else { @stat?.kind == :file and @stat?.size == 0 }
}

fn Reading.holds(self, digest: Str) -> Bool { @export is :whole(scan) and scan.digest == digest }

// When a file and the sources were last changed, by the disk's own account.
pub data Stamps { file: Moment? = none, sources: Moment? = none }

// A reading of the write that has this id.
pub data Sighting { id: Int, name: Text, reading: Reading, stamps: Stamps = Stamps {} }

// A write that has ended, with the versions that its history refers to.
pub data Finished {
  name: Text,
  scan: Scan,
  extends: Digest?,  // an earlier export, if this one is that with more added
  write: Write,
  may_copy: List<Text>,  // the names of lost writes, whose bytes it may have
  // The empty files whose place it may yet take. One may be filled before this is recorded.
  may_fill: List<Text>,
  history: History,
  editions: List<Frozen<Edition>>,
  is_unchanged: Bool,  // it was read before, and has only been touched or plainly renamed since
}

data RecentSave { replaced_era: Int, time: MonotonicTime }

// Where the exports went in one batch of events.
data Moves {
  listed_as: Map<Int, Text>,  // the name that a listing found each write under, by the write's id
  recognized: Set<Text>,  // those names
  moved_to: Map<Int, Text> = Map(),  // the new name in each rename, by the rename's id
  followed: Set<Int> = Set(),  // the renames whose first half has been noted
}

pub type Tracker {
  pub readonly event_count: Int = 0,
  pub readonly writes: Writes = Writes.new(),
  pub readonly shelf: Map<Text, Reading> = Map(),  // the last reading of each file
  // those, and any that left while others were unread
  pub readonly lately_read: Beginnings = Map(),
  pub readonly sources: Sources = :being_saved,
  pub readonly confirmed_in: Map<Digest, Int> = Map(),  // the era, for those confirmed in this run
  pub readonly vacancies: Vacancies = Vacancies.new(),
  timeline: Timeline = Timeline.new(),
  departures: Departures = Departures.new(),  // of those in `lately_read`
  sources_need_reading: Bool = true,
  last_source_event: Int = 0,
  heard_until: Time,  // no event that's still to come is older than this
  lead: Duration,  // how long before its file appears an export may have read the master
  recent_saves: Deque<RecentSave> = Deque(),  // those within `lead`, the oldest first
  sources_quiet_since: MonotonicTime = MonotonicTime.distant_past(),
}
  claim every save in @recent_saves { save.replaced_era <= @timeline.era }

pub fn Tracker.new(now: Moment, lead: Duration = 0s) -> Tracker {
  Tracker { heard_until: Time { monotonic: MonotonicTime.distant_past(), calendar: now }, lead }
}

fn source_at(path: Str) -> Source? {
  if path == project.master_name {
    :master
  } else if path == project.contents_name {
    :contents
  } else {
    none
  }
}

// Returns the oldest era that an export could be made from, if its file appeared now.
fn Tracker.oldest_era_in_reach(self) -> Int {
  last_whole = if @timeline.is_saving() { @timeline.era - 1 } else { @timeline.era }
  min(@recent_saves.first()?.replaced_era else last_whole, last_whole)
}

// Call this when the timeline has begun a new era.
fn Tracker.note_recent_save(edit self, time: MonotonicTime) {
  if @lead == 0s { return }
  @recent_saves.push_back(RecentSave { replaced_era: @timeline.era - 1, time })
}

fn Tracker.next_instant(edit self, time: MonotonicTime) -> Instant {
  claim result.era == @timeline.era and result.reaches(@timeline.era)

  // A save in progress counts as an overlap, and isn't a reason for doubt.
  claim result.start is :at(_)
  claim if @timeline.is_saving() { result.reaches(@timeline.era - 1) }

  @event_count += 1
  Instant {
    event: Timing { number: @event_count, not_before: @heard_until.monotonic, heard: time },
    earliest_date: @heard_until.calendar,
    era: @timeline.era,
    start: :at(@oldest_era_in_reach()),
  }
}

// Takes a batch of events, in the order in which they happened. It has both halves of each rename.
// `stats` has the exports that the events name, as they were just afterward. Any later batch has
// only events since `heard_until`.
pub fn Tracker.note(
  edit self,
  changes: [Change],
  time: MonotonicTime,
  heard_until: Time,
  stats: Map<Text, io.Stat> = Map(),
) {
  // Only a removal or a move can end a write here.
  claim if every change in changes { not is_departure(change) } {
    @writes.keeps_all(old @writes, old @timeline.era)
  }

  claim Tracker.note_event.calls.size == changes.size
  claim before Tracker.note_event(_, path, change, _, _) {
    path == system.escaped_name(change.name)
  }

  listed_as = @recognize_listed(changes, stats)
  var moves = Moves { recognized: Set.of(listed_as.values()), listed_as }
  for change in changes {
    path = system.decode_file_name(change.name)
    if change.kind is :moved_here and project.export_at(path) is some(name) {
      moves.moved_to[change.move_id] = name
    }
  }

  for change in changes {
    invariant @timeline.era >= old @timeline.era

    now = @next_instant(time)
    @note_event(system.decode_file_name(change.name), change, now, edit moves)
  }

  @writes.note_stats(stats)
  @heard_until = heard_until
  while @recent_saves.first() is some(save) and heard_until.monotonic - save.time >= @lead {
    _ = @recent_saves.pop_front()
  }

  if changes.is_empty() {
    @vacancies.forget_harmless(:at(@oldest_era_in_reach()), heard_until.monotonic)
  }
}

// Whether a file or a folder may have left its name, or been replaced.
spec fn is_departure(change: Change) -> Bool {
  change.kind is :removed | :moved_away | :moved_here | :unreadable
}

fn Tracker.note_event(edit self, path: Str, change: Change, now: Instant, edit moves: Moves) {
  proved require now.era == @timeline.era and now.reaches(now.era)

  claim @timeline.era >= now.era
  claim is_departure(change) or @writes.keeps_all(old @writes, now.era)
  claim if source_at(path) is not none
      and change.kind is :created | :written | :removed | :moved_away | :moved_here {
    @timeline.version_in(@timeline.era) is none
  }

  claim if project.export_at(path) is some(name)
      and not change.is_folder
      and not change.was_listed {
    match change.kind {
      // An export's first event puts the present era in it, and each write carries it that far.
      :created => (old @writes).is_exporting(name) or @writes.spans(name, now.era)
      :written => ((old @writes).is_exporting(name) or @writes.spans(name, now.era))
        and @writes.by_name.get(name)?.last_era == now.era
      :moved_away => if moves.moved_to.get(change.move_id) is some(to) {
        (if @writes.is_seen(to) { (old @writes).is_seen(name) }) and every era: Int {
          if era <= now.era and (old @writes).spans(name, era) { @writes.spans(to, era) }
        }
      }
      :moved_here => if moves.followed.has(change.move_id) {
        identical(@writes, old @writes)
      } else {
        not @writes.is_seen(name)
      }
      else => @writes.has_no_new_export(old @writes)
    }
  }

  if source_at(path) is some(source) {
    @note_source(source, change, now)
  } else if records.overruled_at(path) is some((export, size)) {
    @confirmed_in[export] = now.era

    // It may be added to, or be gone, before the watcher has read it.
    @lately_read[export] = size
    @departures.note(export, now.event)
  } else if change.is_folder {
    if change.kind is :removed | :moved_away | :unreadable {
      @leave_folder(path, moves.listed_as, now)
    }
  } else if project.export_at(path) is some(name) {
    if change.kind is :moved_away and moves.moved_to.get(change.move_id) is some(to) {
      moves.followed.add(change.move_id)
      @rename(name, to, now)
    } else if change.kind is :moved_away {
      @leave(name, moves.listed_as, now)
    } else if change.was_listed and moves.recognized.has(name) {
      @writes.touched(name, now)
    } else if not (change.kind is :moved_here and moves.followed.has(change.move_id)) {
      @note_export(name, change, now)
    }
  }
}

// A folder that has just been made or renamed isn't watched, so its files are only found by a
// listing. Returns the names of those that are known writes, unchanged, by the writes' ids.
fn Tracker.recognize_listed(self, changes: [Change], stats: Map<Text, io.Stat>) -> Map<Int, Text> {
  var by_inode = Map<Int, Text>(), listed_as = Map<Int, Text>()
  for change in changes.filter(one => one.was_listed) {
    path = system.decode_file_name(change.name)
    if project.export_at(path) is some(name) and stats.get(name) is some(stat) {
      by_inode[stat.inode] = name
    }
  }

  for _, write in @writes.by_name {
    if write.stat is some(stat) and by_inode.get(stat.inode) is some(name) and stats[name] == stat {
      listed_as[write.id()] = name
    }
  }

  listed_as
}

fn Tracker.rename(edit self, from: Str, to: Str, now: Instant) {
  replaced = @last_scan(to)?.digest
  @unshelve(to, now.event)
  @departures.note_rename(from, to, replaced)
  if @shelf.swap_remove(from) is some(reading) { @shelf[to] = reading }
  @vacate(from, now.event)
  @writes.renamed(from, to, now)
}

fn Tracker.vacate(edit self, name: Str, departure: Timing) {
  if @writes.by_name.get(name) is some(write) { @vacancies.note(name, write, departure) }
}

fn Tracker.note_source(edit self, source: Source, change: Change, now: Instant) {
  if change.kind is :created | :written | :removed | :moved_away | :moved_here {
    @timeline.note_change(source)
    @note_recent_save(now.event.heard)
    @sources = :being_saved
  }

  if change.kind is :closed_after_write | :moved_here { @timeline.note_end(source) }
  @sources_need_reading = true
  (@last_source_event, @sources_quiet_since) = (now.event.number, now.event.heard)
}

fn Tracker.note_export(edit self, name: Str, change: Change, now: Instant) {
  if change.was_listed { return @writes.found(name, now) }
  match change.kind {
    :created => @writes.created(name, now)
    :written => {
      // If its earlier bytes couldn't be read, an append can't be told from a new export.
      was_unreadable = @shelf.get(name)?.export is some(:unreadable(_))
      if was_unreadable and not @writes.is_exporting(name) { @writes.found(name, now) }
      @writes.written(name, now)
    }
    :closed_after_write => @writes.closed(name, now)
    :metadata_changed => @writes.given_metadata(name, now)
    :removed | :moved_away => @forget(name, now.event)
    :moved_here => {
      @writes.removed(name)
      @writes.found(name, now)
    }
    :watch_ended | :events_lost | :unreadable => {}  // These aren't about a file.
  }
}

fn Tracker.forget(edit self, name: Str, departure: Timing) {
  @vacate(name, departure)
  @writes.removed(name)
  @unshelve(name, departure)
}

fn Tracker.unshelve(edit self, name: Str, departure: Timing) {
  if @shelf.swap_remove(name)?.export is some(:whole(scan)) {
    @departures.note(scan.digest, departure)
  }
}

// A file has left its name, and no event says where it went.
fn Tracker.leave(edit self, name: Str, listed_as: Map<Int, Text>, now: Instant) {
  if @writes.by_name.get(name)?.id() is some(id) and listed_as.get(id) is some(to) and to != name {
    @rename(name, to, now)
  } else {
    @forget(name, now.event)
  }
}

fn Tracker.leave_folder(edit self, folder: Str, listed_as: Map<Int, Text>, now: Instant) {
  names = (@writes.by_name.keys() + @shelf.keys()).filter(
    name => project.export_path(name).starts_with("{folder}/")
  )

  // If one write is unaccounted for, another may have been renamed over it, unseen.
  is_whole =
    names.all(name => @writes.by_name.get(name).map(write => listed_as.has(write.id())) else true)
  for name in names {
    if is_whole { @leave(name, listed_as, now) } else { @forget(name, now.event) }
  }
}

// Starts again from a listing of exports/, at the start or after events were lost.
pub fn Tracker.note_gap(edit self, names: [Text], time: MonotonicTime) {
  @timeline.note_gap()
  @note_recent_save(time)
  @writes.doubt_all()
  for name in @writes.by_name.keys() + names { @writes.found(name, @next_instant(time)) }
  now = @next_instant(time)
  for name in Set.of(@shelf.keys()).difference(Set.of(names)) {
    @unshelve(name, now.event.or_any_time_before())
  }

  (@sources, @sources_need_reading, @last_source_event) = (:being_saved, true, now.event.number)
}

// Asks for a file to be read again, though it has had no event.
pub fn Tracker.recheck(edit self, name: Str, time: MonotonicTime) {
  @writes.touched(name, @next_instant(time))
}

// An unread file has just been seen to have bytes.
pub fn Tracker.note_filled(edit self, name: Str, time: MonotonicTime) {
  @writes.note_filled(name, time)
}

// A new export has taken these names, so the empty files that had them count against no other.
pub fn Tracker.fill_vacancies(edit self, names: [Text], export: Timing) {
  @vacancies.forget(names, vacancy => vacancy.onset.number <= export.number)
}

pub fn Tracker.recheck_sources(edit self) { @sources_need_reading = true }

pub fn Tracker.forget_losses(edit self) { @writes.forget_losses() }

pub fn Tracker.is_idle(self) -> Bool { not @sources_need_reading and @writes.are_all_read() }

pub fn Tracker.is_within_lead(self) -> Bool { not @recent_saves.is_empty() }

// Whether a reading has shown a save, and that's being given time to make its first event.
fn Tracker.awaits_event(self) -> Bool { @timeline.is_read and @sources is :being_saved }

// A finished save is read at once, before the next one can replace it.
pub fn Tracker.are_sources_due(self, now: MonotonicTime) -> Bool {
  is_saving = @timeline.is_saving() or @awaits_event()
  @sources_need_reading and (not is_saving or now - @sources_quiet_since >= settling_time)
}

// Whether a reading may have caught a save halfway. `is_open` says whether a source is open for
// writing after the reading, since a save that's closed by then has queued its events. It's only
// called if need be, because an editor can't open a file while it's being asked about.
pub fn Tracker.may_be_half_saved(self, reading: Sources, is_open: fn() -> Bool?) -> Bool {
  if @timeline.is_saving() { return is_open() == true }
  version: Version? = if reading is :found(snapshot) { snapshot.version } else { none }
  if not @timeline.is_contradicted_by(version) { return false }

  // Linux changes a file before it reports that, so this needn't be a save through a hard link.
  if not @awaits_event() { return is_open() != false }

  // Only emptying a file waits for the disk, so only that can be reported later still.
  reading is :found(found)
    and (found.master.is_empty() or found.contents.is_empty())
    and is_open() == true
}

// Puts off reading the sources until they've had time to settle.
pub fn Tracker.postpone_sources(edit self, reading: Sources, now: MonotonicTime) {
  if reading is :found(draft) { @timeline.note_draft(draft) }
  (@sources, @sources_need_reading, @sources_quiet_since) = (:being_saved, true, now)
}

pub fn Tracker.accept_sources(edit self, as_of: Int, take reading: Sources, time: MonotonicTime) {
  // A reading that a save may have overtaken is dropped, and any other is this era's version.
  claim if old @last_source_event > as_of {
    identical(self, old self)
  } else {
    if old reading is :found(snapshot) {
      @timeline.version_in(@timeline.era) == snapshot.version
    } else {
      @timeline.version_in(@timeline.era) is none
    }
  }

  claim @writes.keeps_all(old @writes, old @timeline.era)

  if @last_source_event > as_of { return }
  if reading is :found(whole) { @timeline.check_draft(whole) }
  era = @timeline.era
  @timeline.note_reading(if reading is :found(snapshot) { copy snapshot } else { none })
  if @timeline.era != era {
    @writes.extend_all_to(@timeline.era)
    @note_recent_save(time)
  }

  (@sources, @sources_need_reading) = (reading, false)
}

// Whether a history has this era's version, or is doubted.
pub spec fn Tracker.is_in(self, era: Int, history: History) -> Bool {
  if history is :seen(seen) {
    @timeline.version_in(era) is some(version) and seen.has(version)
  }
}

// Whether a history has the version of every era of a write, and is doubted unless that was seen.
spec fn Tracker.accounts_for(self, history: History, write: Write) -> Bool {
  (history is :doubted(_) or write.is_seen()) and every era: Int {
    if write.spans(era) { @is_in(era, history) }
  }
}

// Whether this accounts for one of `pending`, which has had no event since `as_of`.
spec fn Tracker.is_end_of(self, one: Finished, pending: Writes, as_of: Int) -> Bool {
  pending.by_name.get(one.name) is some(write)
    and write.latest.number <= as_of
    and @accounts_for(one.history, write)
}

// Takes sightings of the first writes that `Writes.in_order` gave, and returns those that ended.
pub fn Tracker.accept_exports(edit self, as_of: Int, sightings: [Sighting]) -> List<Finished> {
  claim every one in result { @is_end_of(one, old @writes, as_of) }
  claim every one in result {
    any sighting in sightings {
      sighting.name == one.name and sighting.reading.export == :whole(one.scan)
    }
  }

  claim every one in result {
    any Tracker.original_of(_, scan, _, _) returned original {
      scan == one.scan and original == one.extends
    }
  }

  // An original has to be recorded before its copy, so a write waits for older ones of its size.
  var finished = List<Finished>(), waiting_sizes = Set<Int>()
  for at, sighting in sightings {
    invariant every file, later in @writes.by_name {
      (old @writes).by_name.get(file) is some(first)
        and later.latest.number == first.latest.number
        and (first.is_seen() or not later.is_seen())
        and every era: Int {
          if first.spans(era) { later.spans(era) }
        }
    }

    Sighting { id, name, reading, stamps } = sighting
    write = copy (@writes.by_name.get(name) else break)
    if write.id() != id { break }  // It has been renamed, so its size isn't known.

    size = reading.stat?.size else 0
    departure = write.latest.or_any_time_before()
    if write.latest.number > as_of or reading.export is :unfinished or waiting_sizes.has(size) {
      if size > 0 { waiting_sizes.add(size) }
    } else if reading.export is :absent {
      @forget(name, departure)
    } else {
      start = @vacancies.start_of(write)
      if reading.export is :whole(scan) and scan.size > 0 {
        // If it was renamed before it was read, it wasn't an empty file being moved aside.
        @vacancies.forget(write.names, vacancy => vacancy.onset == write.onset)
        extends = @original_of(scan, write, sightings[..at])
        finished.push(@finish(name, scan, extends, Write { ..write, start }, reading.stat, stamps))
        @lately_read[scan.digest] = scan.size
      }

      if reading.is_empty() { @writes.keep_empty(name, start) } else { @writes.finish(name) }
      @unshelve(name, departure)
      @shelf[name] = reading
    }
  }

  if @writes.are_all_read() {
    (@lately_read, @departures) = (@last_sizes(@shelf.keys()), Departures.new())
  }

  finished
}

// Returns the export that a write is an append to. That's the longest that it begins with, unless
// every file with those bytes had left. `earlier` were just read, and may not be on the shelf yet.
fn Tracker.original_of(self, scan: Scan, write: Write, earlier: [Sighting]) -> Digest? {
  claim if result is some(original) { scan.begins_with.has(original) }

  // A file is never new if it begins with an export that's been read and is still there.
  claim every digest in scan.begins_with {
    every _, reading in @shelf {
      if reading.holds(digest) { result is not none }
    }
  }

  copy (try scan.begins_with.last_where(digest => {
    not @departures.left_before(digest, write)
      or @shelf.any((_, reading) => reading.holds(digest))
      or earlier.any(sighting => sighting.reading.holds(digest))
  }))
}

fn Tracker.finish(
  self,
  name: Str,
  scan: Scan,
  extends: Digest?,
  write: Write,
  stat: io.Stat?,
  stamps: Stamps,
) -> Finished {
  claim result.name == name and result.scan == scan and identical(result.write, write)
  claim result.extends == extends
  claim @accounts_for(result.history, write)

  // `cp -p`, and a move from another disk, write an old file and then give it its old time.
  is_backdated =
    stat is some(found) and @arrival(write, stamps) - found.modified.moment() > file_time_precision
  (history, editions) = match write.start {
    :doubted(doubt) => doubted(doubt)
    :at(_) if write.stage != :written or is_backdated => doubted(:unwatched)
    :at(first) => @history(first, write.last_era)
  }

  is_unchanged = write.stage == :touched and @last_scan(name)?.digest == scan.digest
  Finished {
    name,
    scan,
    extends,
    write,
    may_copy: @writes.may_copy(write),
    may_fill: empties.names_ahead_of(write, @writes, @vacancies),
    history,
    editions,
    is_unchanged,
  }
}

// Returns a time that a write's bytes didn't arrive before. Its events say that closely enough,
// unless the watcher was held up, and then the stamps on the disk may say more.
fn Tracker.arrival(self, write: Write, stamps: Stamps) -> Moment {
  earliest = write.earliest_date
  latest = earliest + (write.first.heard - write.first.not_before)

  // A stamp is from a file's last change, which has to be one that this write didn't come before.
  own = if write.was_handled { none } else { stamps.file }
  saved = if @last_source_event < write.last_written { stamps.sources } else { none }
  stamp = max(own else earliest, saved else earliest)
  max(earliest, min(stamp, latest) - arrival_margin)
}

fn doubted(doubt: Doubt) -> (History, List<Frozen<Edition>>) { (:doubted(doubt), []) }

// Returns the history from one era to another, with the versions that it refers to.
pub fn Tracker.history(self, first: Int, last: Int) -> (History, List<Frozen<Edition>>) {
  claim every era in first..last + 1 { @is_in(era, result.0) }

  // It has no other version, and is doubted only if one of those wasn't read.
  claim match result.0 {
    :seen(seen) => @timeline.version_in(first) == seen.began
      and seen.during.size == last - first
      and every at in 0..seen.during.size {
        @timeline.version_in(first + 1 + at) == seen.during[at]
      }
    :doubted(_) => any era in first..last + 1 { @timeline.version_in(era) is none }
  }

  span = @timeline.span(first, last)
    else return doubted(if @timeline.has_gap(first, last) { :unwatched } else { :unread_save })

  (:seen(Seen { began: span[0].version, during: span[1..].map(later => later.version) }), span)
}

pub fn Tracker.last_sizes(self, names: [Text]) -> Beginnings {
  Map.of(names.filter_map(name => @last_scan(name)), scan => (copy scan.digest, scan.size))
}

// Returns what a file held when it was last read.
fn Tracker.last_scan(self, name: Str) -> Scan? {
  if @shelf.get(name)?.export is some(:whole(scan)) { copy scan } else { none }
}
