// An append is an earlier export with more added. Its record has that export's versions, and every
// one that has been saved since.
part of recorder

// Returns the origin of a new file that's `original` with more added. `own` is what it would have
// had otherwise.
fn Recorder.as_append(
  edit self,
  own: Origin,
  finished: Finished,
  original: Digest,
  tracked: Tracker,
) -> Origin {
  :found(beginning) = @kept.origin(original)
    else return Origin { ..own, history: :doubted(:unwatched) }

  Log.line("{finished.name} counts as an addition to what was made as {beginning.names}")
  @needs.note(finished.scan.digest, beginning)
  @continued(original, beginning, finished.write.start, tracked).extended(own.history)
}

// Whether a history has every save since an export was finished or confirmed, until `resumed`.
spec fn Recorder.has_saves_between(
  self,
  history: History,
  export: Digest,
  resumed: Start,
  tracked: Tracker,
) -> Bool {
  if history is :seen(_) and resumed is :at(last) {
    (tracked.confirmed_in.get(export) else @makings.get(export)?.last_era) is some(ended)
      and every era in ended + 1..last + 1 { tracked.is_in(era, history) }
  }
}

// Returns an export's origin with the saves between its end and an append that begins at `resumed`.
fn Recorder.continued(self, export: Str, made: Origin, resumed: Start, tracked: Tracker) -> Origin {
  claim if succeeds {
    result.is_no_fresher_than(made) and @has_saves_between(result.history, export, resumed, tracked)
  }

  :at(era) = resumed else return made

  // If it was finished before this run, nobody knows what has been saved and undone since.
  ended = tracked.confirmed_in.get(export) else @makings.get(export)?.last_era
  last_era = ended else return made.extended(:doubted(:unwatched))
  if last_era < era { made.extended(@kept_history(last_era, era, tracked)) } else { made }
}

// An export that begins with an open file is an append after all, unless that was just a heading.
// Returns whether any record was amended.
pub fn Recorder.note_outcome(self, outcome: Outcome, tracked: Tracker, glimpsed: Glimpses) -> Bool {
  var has_amended = false
  for export in outcome.glimpse.suspects {
    // A record that's older than the glimpse, or has been confirmed since, isn't in question.
    making = @makings.get(export) else continue
    :found(had) = @kept.origin(export) else continue
    if not had.may_be_append { continue }

    var made = copy had
    if not outcome.is_heading {
      made = @as_late_append(had, making.first_era, outcome.glimpse, tracked)
    }

    made.may_be_append = glimpsed.is_suspect(export)
    @kept.amend(export, had, made)
    has_amended = true
  }

  has_amended
}

// Returns the origin of an export that began in this era as a copy of what was glimpsed.
fn Recorder.as_late_append(
  self,
  had: Origin,
  era: Int,
  glimpse: Glimpse,
  tracked: Tracker,
) -> Origin {
  claim if succeeds { result.is_no_fresher_than(had) }

  (digest, names) = (glimpse.scan.digest, glimpse.write.names)
  original = match (@kept.origin(digest), glimpse.write.start) {
    (:found(known), _) => @continued(digest, known, :at(era), tracked)
    (:absent, :at(first)) => Origin {
      history: @kept_history(first, max(first, era), tracked),
      names,
    }
    (:absent, :doubted(doubt)) => Origin { history: :doubted(doubt), names }
    (:damaged, _) => Origin { history: :doubted(:unwatched), names }
  }

  edition = tracked.history(era, era).1.first() else panic("its making was seen")
  list = contents.parse(edition.contents.value) catch _ { return had }  // That's uncertain anyway.
  had.appended_to(original, list, edition.version.contents)
}
