// The empty files that have left their names. Many programs remove a file, or move it aside, just
// before they put another in its place, so each still counts against the next new export there.
import ./timing { Start, Timing, earlier }
import ./writes { Write }

// README.md says to wait this long after removing an empty file.
const long_enough = 2s

// `onset` and `start` are the empty file's own.
pub data Vacancy { name: Text, onset: Timing, start: Start, departure: Timing }

// Whether an export began after the empty file did, and before that had been gone for long.
pub fn Vacancy.counts_against(self, export: Timing) -> Bool {
  // Two seconds is always enough, however late the watcher heard of either.
  claim every left: MonotonicTime, began: MonotonicTime {
    if @departure.number <= export.number
        and @departure.not_before <= left
        and began - left >= 2s
        and began <= export.heard {
      not result
    }
  }

  // Under one never is, unless the watcher's timing of the two is out by over a second in all.
  claim every left: MonotonicTime, began: MonotonicTime {
    if @onset.number <= export.number
        and began - left < 1s
        and left - @departure.not_before <= 900ms
        and export.heard - began <= 100ms {
      result
    }
  }

  claim if @onset.number <= export.number < @departure.number { result }

  @onset.number <= export.number
    and (export.number < @departure.number or export.heard - @departure.not_before < long_enough)
}

// A watcher that was held up can't time the gap. `install`, and a move from another disk, leave
// none, and they're known by setting the new file's date or mode before they close it.
fn Vacancy.seems_replaced_by(self, write: Write) -> Bool {
  write.was_stamped
    and write.names[0] == @name
    and @onset.number <= write.id()
    and write.first.not_before < @departure.heard
}

pub type Vacancies { by_name: Map<Text, List<Vacancy>> = Map() }

pub fn Vacancies.new() -> Vacancies { Vacancies {} }

// Notes that a write has left a name.
pub fn Vacancies.note(edit self, name: Str, write: Write, departure: Timing) {
  if not write.may_be_empty(departure.not_before) { return }

  // One that has been written is probably a scratch file, whose name may be used over and over.
  start = if write.stage == :written { write.start } else { @start_of(write) }
  @by_name.get_or_insert(name, []).push(Vacancy { name, onset: write.onset, start, departure })
}

pub fn Vacancies.under(self, names: [Text]) -> List<Vacancy> {
  names.flat_map(name => copy (@by_name.get(name) else return []))
}

// Returns a write's start, with those of the empty files whose names it has taken.
pub fn Vacancies.start_of(self, write: Write) -> Start {
  claim if result is :at(era) { write.start is :at(own) and era <= own }

  var start = write.start
  for vacancy in @under(write.names) {
    if vacancy.counts_against(write.onset) or vacancy.seems_replaced_by(write) {
      start = earlier(start, vacancy.start)
    }
  }

  start
}

// Returns the names that would give an export an earlier start, if it took them.
pub fn Vacancies.ahead_of(self, export: Write) -> List<Text> {
  @by_name.filter_map((name, left) => {
    is_ahead = left.any(vacancy => {
      vacancy.counts_against(export.onset) and earlier(export.start, vacancy.start) != export.start
    })

    if is_ahead { copy name } else { none }
  })
}

pub fn Vacancies.forget(edit self, names: [Text], is_over: fn(Vacancy) -> Bool) {
  for name in names {
    edit left = @by_name.get(name) else continue
    left.retain(vacancy => not is_over(vacancy))
    if left.is_empty() { @by_name.swap_remove(name) }
  }
}

// Drops those that have been gone for long enough with no save since they began. `present` is the
// start that an export would have now.
pub fn Vacancies.forget_harmless(edit self, present: Start, heard_until: MonotonicTime) {
  @forget(@by_name.keys(), vacancy => {
    vacancy.start == present and heard_until - vacancy.departure.heard >= long_enough
  })
}
