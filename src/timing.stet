// When things happened. There are three measures: the order of events, which is exact, the clock,
// which only brackets an event, and the timeline's eras, which say what the sources held.
import ./origin { Doubt }

// When one event happened. Linux doesn't say, so all that's known is that it was between two times.
// If the watcher was held up, those are far apart.
pub data Timing {
  number: Int,  // its place in the order of events
  not_before: MonotonicTime,
  heard: MonotonicTime,
}

pub fn Timing.or_earlier(self, other: Timing) -> Timing {
  if other.number < @number { other } else { self }
}

// Returns the timing of something that had no event of its own, and had happened by this one.
pub fn Timing.or_any_time_before(self) -> Timing {
  Timing { ..self, not_before: MonotonicTime.distant_past() }
}

// The era in which a write began, or why that isn't known.
pub type Start = at(Int) | doubted(Doubt)

// A doubted start may be as early as any.
pub spec fn is_by(start: Start, era: Int) -> Bool {
  if start is :at(first) { first <= era }
}

pub fn earlier(a: Start, b: Start) -> Start {
  // Combining two starts never makes either of them look later or surer.
  claim if result is :at(era) {
    a is :at(first) and b is :at(second) and era == min(first, second)
  }

  match (a, b) {
    (:at(first), :at(second)) => :at(min(first, second))
    (:doubted(_), _) => a
    (_, :doubted(_)) => b
  }
}

// How things stand at the event that's being noted.
pub data Instant {
  event: Timing,
  earliest_date: Moment,  // the event's `not_before`, by the calendar
  era: Int,
  start: Start,  // of an export that begins with this event
}

// Whether an export that begins now may be made from this era.
pub spec fn Instant.reaches(self, era: Int) -> Bool { is_by(@start, era) and era <= @era }
