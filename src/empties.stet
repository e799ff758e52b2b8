// The rule about empty files: a new export that takes an empty file's place began no later than
// that file did. Some exporters make their file first, and write the pages much later, or
// elsewhere.
//
// An empty file is remembered in one of four ways, by what has become of it:
// 1. It's still there. It's a Write at the stage `empty`, and hands its start to the next write
//    under that name. An existing file that's renamed onto it carries that start as `placed`.
// 2. It was removed or moved aside. It's a Vacancy.
// 3. It was filled, and those bytes were gone before they could be read. It's a Loss.
// 4. The watcher that knew it has stopped, or `list` is asking. All that's left is its name, in
//    `may_fill` in the record of each draft that it could count against.
//
// An export that hasn't been read yet has the earlier start by the time it's recorded. A draft that
// has a record already is amended, in backdating.stet. In case 4 the start is unknown, so the draft
// is uncertain.
import io
import ./contents
import ./origin { EmptyFiles, Origin }
import ./timing { Start, Timing, earlier }
import ./writes { Write, Writes }

// README.md says to wait this long after removing an empty file.
const long_enough = 2s

// An empty file that has left its name. Many programs remove a file, or move it aside, just before
// they put another in its place, so it still counts against the next new export there. `onset` and
// `start` are the empty file's own.
pub data Vacancy { name: Text, onset: Timing, start: Start, departure: Timing }

// Whether an export began after the empty file did, and before that had been gone for long.
pub fn Vacancy.counts_against(self, export: Timing) -> Bool {
  // Two seconds is always enough, however late the watcher heard of either.
  claim every left: MonotonicTime, began: MonotonicTime {
    if @departure.number <= export.number
        and @departure.not_before <= left
        and began - left >= 2s
        and began <= export.heard {
      not result
    }
  }

  // Under one never is, unless the watcher's timing of the two is out by over a second in all.
  claim every left: MonotonicTime, began: MonotonicTime {
    if @onset.number <= export.number
        and began - left < 1s
        and left - @departure.not_before <= 900ms
        and export.heard - began <= 100ms {
      result
    }
  }

  claim if @onset.number <= export.number < @departure.number { result }

  @onset.number <= export.number
    and (export.number < @departure.number or export.heard - @departure.not_before < long_enough)
}

// A watcher that was held up can't time the gap. `install`, and a move from another disk, leave
// none, and they're known by setting the new file's date or mode before they close it.
fn Vacancy.seems_replaced_by(self, write: Write) -> Bool {
  write.was_stamped
    and write.names[0] == @name
    and @onset.number <= write.id()
    and write.first.not_before < @departure.heard
}

pub type Vacancies { by_name: Map<Text, List<Vacancy>> = Map() }

pub fn Vacancies.new() -> Vacancies { Vacancies {} }

// Whether a write may have been empty when it left. A look at its name may have found the next file
// there, unless it was over by then.
fn may_have_left_empty(write: Write, departure: Timing) -> Bool {
  write.stage is not :touched | :placed
    and not (write.filled_by is some(look) and look < departure.not_before)
}

// Notes that a write has left a name.
pub fn Vacancies.note(edit self, name: Str, write: Write, departure: Timing) {
  if not may_have_left_empty(write, departure) { return }

  // One that has been written is probably a scratch file, whose name may be used over and over.
  start = if write.stage == :written { write.start } else { @start_of(write) }
  @by_name.get_or_insert(name, []).push(Vacancy { name, onset: write.onset, start, departure })
}

pub fn Vacancies.under(self, names: [Text]) -> List<Vacancy> {
  names.flat_map(name => copy (@by_name.get(name) else return []))
}

// Returns a write's start, with those of the empty files whose names it has taken.
pub fn Vacancies.start_of(self, write: Write) -> Start {
  claim if result is :at(era) { write.start is :at(own) and era <= own }

  var start = write.start
  for vacancy in @under(write.names) {
    if vacancy.counts_against(write.onset) or vacancy.seems_replaced_by(write) {
      start = earlier(start, vacancy.start)
    }
  }

  start
}

pub fn Vacancies.forget(edit self, names: [Text], is_over: fn(Vacancy) -> Bool) {
  for name in names {
    edit left = @by_name.get(name) else continue
    left.retain(vacancy => not is_over(vacancy))
    if left.is_empty() { @by_name.swap_remove(name) }
  }
}

// Drops those that have been gone for long enough with no save since they began. `present` is the
// start that an export would have now.
pub fn Vacancies.forget_harmless(edit self, present: Start, heard_until: MonotonicTime) {
  @forget(@by_name.keys(), vacancy => {
    vacancy.start == present and heard_until - vacancy.departure.heard >= long_enough
  })
}

// The writes to one name whose bytes were lately gone before they were read. One of them may have
// been a draft that was put on an empty file there, and `start` goes back to that file's.
pub data Loss { start: Start, last_written: Int }

// Whether those could have been the bytes of the write that has this id.
pub fn Loss.counts_against(self, id: Int) -> Bool { id < @last_written }

// Returns the names that would give an export an earlier start if it took them, by cases 1 to 3. A
// file that hasn't been read counts, since it may yet prove to be empty.
pub fn names_ahead_of(export: Write, pending: Writes, left: Vacancies) -> List<Text> {
  if not export.is_seen() { return [] }
  var names = List<Text>()
  for name, write in pending.by_name {
    if write.stage != :touched and is_ahead(write.start, export) { names.push(name) }
  }

  for name, loss in pending.losses {
    if loss.counts_against(export.id()) and is_ahead(loss.start, export) { names.push(name) }
  }

  for name, vacancies in left.by_name {
    if vacancies.any(one => one.counts_against(export.onset) and is_ahead(one.start, export)) {
      names.push(name)
    }
  }

  names
}

fn is_ahead(start: Start, export: Write) -> Bool { earlier(export.start, start) != export.start }

// Returns what a new record keeps of those names, for case 4. An export that began under a bundle's
// name, by this contents list, is in its place already.
pub fn to_save(names: [Text], export: Write, list_text: Str) -> EmptyFiles? {
  if names.is_empty() { return none }
  list = contents.parse(list_text) catch _ { return none }  // That's uncertain anyway.
  if list.bundles.has(export.names[0]) { return none }
  EmptyFiles { names, as_of: Clock.now() }
}

// Whether the rule can still apply to a recorded export. Once that has been a bundle, it's an old
// one. If it's doubted already, an earlier start would add nothing.
pub fn can_count_against(made: Origin) -> Bool {
  made.may_fill is not none and made.label is none and made.history is :seen(_)
}

// Case 4, when a new watcher has seen the draft under these names: whether one was an empty file's.
pub fn took_saved_name(made: Origin, names: [Text]) -> Bool {
  can_count_against(made)
    and made.may_fill is some(empty)
    and names.any(name => empty.names.has(name) and not made.names.has(name))
}

// Case 4, when nobody saw the draft get to `name`: whether it may have taken an empty file's place
// on the way. It hasn't if they're all still there as they were.
pub fn may_have_filled_unseen(made: Origin, name: Str, stat_of: fn(Str) -> io.Stat?) -> Bool {
  can_count_against(made)
    and not made.names.has(name)
    and made.may_fill is some(empty)
    and not empty.names.all(file => {
      stat_of(file) is some(stat) and stat.size == 0 and stat.modified.moment() < empty.as_of
    })
}
