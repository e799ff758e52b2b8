// Gives each new export a record, and amends a record when more is learned about its making.
import io
import ./contents
import ./glimpses { Glimpse, Glimpses, Outcome }
import ./needs { Needs }
import ./origin { Digest, EmptyFiles, History, Origin }
import ./project
import ./records { Lookup, Records }
import ./timing { Start, Timing }
import ./tracker { Finished, Tracker }

// When an export was being written. Eras mean nothing to another run, so this isn't saved.
data Making { write_id: Int, onset: Timing, first_era: Int, last_era: Int }

pub type Recorder {
  top: Path,
  kept: Records,
  makings: Map<Digest, Making> = Map(),  // of the exports that this run saw being made
  needs: Needs = Needs.new(),
}

pub fn Recorder.new(top: Path) -> Recorder { Recorder { top, kept: Records.of(top) } }

// Brings the records up to date with a write that has ended. Returns what they had for its bytes.
pub fn Recorder.note_finished(
  edit self,
  finished: Finished,
  edit tracked: Tracker,
  glimpsed: Glimpses,
) -> Lookup {
  known = @record(finished, tracked, glimpsed)
  if @makings.get(finished.scan.digest) is some(making) {
    @backdate_for_vacancies(finished, making.onset, edit tracked)
  } else {
    @doubt_if_unsettled(finished)
  }

  known
}

// Only `note_finished` calls this. It's public for the watcher's claims.
pub fn Recorder.record(
  edit self,
  finished: Finished,
  tracked: Tracker,
  glimpsed: Glimpses,
) -> Lookup {
  // Bytes get a record exactly when they have none, so a copy or a renamed file keeps its old one.
  claim before Records.add(_, export, _) {
    export == finished.scan.digest and Records.origin(export: export) returned :absent
  }

  claim if succeeds {
    Records.add called
      or any Records.origin(_, export) returned known {
        export == finished.scan.digest and known is not :absent
      }
  }

  // It has every version that the write spanned, and all those of an export that it adds to.
  claim before Records.add(_, _, made) {
    made.history.covers(finished.history)
      and if finished.extends is some(earlier) {
        made.history is :doubted(_)
          or any Records.origin(_, export) returned :found(beginning) {
            export == earlier
              and made.is_no_fresher_than(beginning)
              and (old self).has_saves_between(made.history, earlier, finished.write.start, tracked)
          }
      } else {
        made.names == finished.write.names
          and (made.history == finished.history or may_copy_another_bundle(finished))
      }
  }

  known = @kept.origin(finished.scan.digest)
  match known {
    :absent => @record_new(finished, tracked, glimpsed)
    :found(had) => @record_again(finished, had, tracked)
    :damaged => {}
  }

  if known is not :absent and finished.history is :seen(_) {
    Log.line("{finished.name} has the same bytes as an earlier export, so it counts as a copy")
  }

  known
}

fn Recorder.record_new(edit self, finished: Finished, tracked: Tracker, glimpsed: Glimpses) {
  for edition in finished.editions { @kept.keep_texts(edition.snapshot()) }
  history = if may_copy_another_bundle(finished) { :doubted(:maybe_copy) } else { finished.history }
  var made = Origin { history, names: finished.write.names, may_fill: may_fill(finished) }
  if finished.extends is some(original) { made = @as_append(made, finished, original, tracked) }
  made.may_be_append = glimpsed.is_suspect(finished.scan.digest)
  _ = @kept.add(finished.scan.digest, made)
  @note_making(finished)
}

fn may_copy_another_bundle(finished: Finished) -> Bool {
  (names, may_copy) = (finished.write.names, finished.may_copy)
  may_copy.any(name => names != [name]) and finished.editions.any(edition => {
    // If the list has a mistake, the export is uncertain anyway.
    list = contents.parse(edition.contents.value) catch _ { return false }
    own = names.first_where(name => list.bundles.has(name))
    may_copy.any(name => list.bundles.has(name) and name != own)
  })
}

fn may_fill(finished: Finished) -> EmptyFiles? {
  edition = try finished.editions.last()
  names = finished.empty_before
  if names.is_empty() { return none }
  list = contents.parse(edition.contents.value) catch _ { return none }  // That's uncertain anyway.
  if list.bundles.has(finished.write.names[0]) { return none }
  EmptyFiles { names, as_of: Clock.now() }
}

fn Recorder.note_making(edit self, finished: Finished) {
  :at(first_era) = finished.write.start else return
  if finished.history is not :seen(_) { return }
  first_pass = if finished.extends is some(original) { @makings.get(original)?.onset } else { none }
  @makings[finished.scan.digest] = Making {
    write_id: finished.write.id(),
    onset: finished.write.onset.or_earlier(first_pass else finished.write.onset),
    first_era,
    last_era: finished.write.last_era,
  }
}

// These bytes have a record already, so the file was copied, renamed, touched or exported again.
fn Recorder.record_again(edit self, finished: Finished, had: Origin, tracked: Tracker) {
  if had.can_fill() and not finished.is_unchanged {
    @backdate(finished.scan.digest, had, finished.name, finished.write.start, tracked)
  }

  // If it was exported again, that may have been from a version that has been saved over since.
  @needs.note(finished.scan.digest, had)
  for edition in finished.editions { @needs.meet(edition.snapshot(), tracked, @kept) }
}

pub fn Recorder.keep_today_if_needed(edit self, tracked: Tracker) {
  if tracked.sources is :found(today) { @needs.meet(today, tracked, @kept) }
}

// A record can leave open whether its export fills an empty file, or is an append. Only the run
// that saw it being made can settle that, and this one didn't.
fn Recorder.doubt_if_unsettled(self, finished: Finished) {
  :found(had) = @kept.origin(finished.scan.digest) else return
  if had.was_to_fill(finished.write.names) or (had.may_be_append and had.history is :seen(_)) {
    @kept.doubt(finished.scan.digest, had, :unwatched)
  }
}

// Returns the history from one era to another, and keeps the texts that it refers to.
fn Recorder.kept_history(self, first: Int, last: Int, tracked: Tracker) -> History {
  claim if succeeds {
    every era in first..last + 1 { tracked.is_in(era, result) }
  }

  (history, editions) = tracked.history(first, last)
  for edition in editions { @kept.keep_texts(edition.snapshot()) }
  history
}

// Returns the origin of a new file that's `original` with more added. `own` is what it would have
// had otherwise.
fn Recorder.as_append(
  edit self,
  own: Origin,
  finished: Finished,
  original: Digest,
  tracked: Tracker,
) -> Origin {
  :found(beginning) = @kept.origin(original)
    else return Origin { ..own, history: :doubted(:unwatched) }

  Log.line("{finished.name} counts as an addition to what was made as {beginning.names}")
  @needs.note(finished.scan.digest, beginning)
  @continued(original, beginning, finished.write.start, tracked).extended(own.history)
}

// Whether a history has every save since an export was finished or confirmed, until `resumed`.
spec fn Recorder.has_saves_between(
  self,
  history: History,
  export: Digest,
  resumed: Start,
  tracked: Tracker,
) -> Bool {
  if history is :seen(_) and resumed is :at(last) {
    (tracked.confirmed_in.get(export) else @makings.get(export)?.last_era) is some(ended)
      and every era in ended + 1..last + 1 { tracked.is_in(era, history) }
  }
}

// Returns an export's origin with the saves between its end and an append that begins at `resumed`.
fn Recorder.continued(self, export: Str, made: Origin, resumed: Start, tracked: Tracker) -> Origin {
  claim if succeeds {
    result.is_no_fresher_than(made) and @has_saves_between(result.history, export, resumed, tracked)
  }

  :at(era) = resumed else return made

  // If it was finished before this run, nobody knows what has been saved and undone since.
  ended = tracked.confirmed_in.get(export) else @makings.get(export)?.last_era
  last_era = ended else return made.extended(:doubted(:unwatched))
  if last_era < era { made.extended(@kept_history(last_era, era, tracked)) } else { made }
}

// An export that begins with an open file is an append after all, unless that was just a heading.
// Returns whether any record was amended.
pub fn Recorder.note_outcome(self, outcome: Outcome, tracked: Tracker, glimpsed: Glimpses) -> Bool {
  var has_amended = false
  for export in outcome.glimpse.suspects {
    // A record that's older than the glimpse, or has been confirmed since, isn't in question.
    making = @makings.get(export) else continue
    :found(had) = @kept.origin(export) else continue
    if not had.may_be_append { continue }

    var made = copy had
    if not outcome.is_heading {
      made = @as_late_append(had, making.first_era, outcome.glimpse, tracked)
    }

    made.may_be_append = glimpsed.is_suspect(export)
    @kept.amend(export, had, made)
    has_amended = true
  }

  has_amended
}

// Returns the origin of an export that began in this era as a copy of what was glimpsed.
fn Recorder.as_late_append(
  self,
  had: Origin,
  era: Int,
  glimpse: Glimpse,
  tracked: Tracker,
) -> Origin {
  claim if succeeds { result.is_no_fresher_than(had) }

  (digest, names) = (glimpse.scan.digest, glimpse.write.names)
  original = match (@kept.origin(digest), glimpse.write.start) {
    (:found(known), _) => @continued(digest, known, :at(era), tracked)
    (:absent, :at(first)) => Origin {
      history: @kept_history(first, max(first, era), tracked),
      names,
    }
    (:absent, :doubted(doubt)) => Origin { history: :doubted(doubt), names }
    (:damaged, _) => Origin { history: :doubted(:unwatched), names }
  }

  edition = tracked.history(era, era).1.first() else panic("its making was seen")
  list = contents.parse(edition.contents.value) catch _ { return had }  // That's uncertain anyway.
  had.appended_to(original, list, edition.version.contents)
}

// Gives a draft that's already recorded the start of an empty file whose place it may have taken.
fn Recorder.backdate(self, digest: Str, had: Origin, name: Str, start: Start, tracked: Tracker) {
  proved require had.label is none

  claim if succeeds
      and start is :at(emptied)
      and @makings.get(digest) is some(making)
      and emptied < making.first_era {
    any Records.add_beginning(_, export, _, beginning) returned _ {
      export == digest and every era in emptied..making.first_era { tracked.is_in(era, beginning) }
    }
  }

  folder = io.Folder.open_to_read(@top)
  match start {
    :at(emptied) => if @makings.get(digest) is some(making) and emptied < making.first_era {
      @kept.add_beginning(digest, had, @kept_history(emptied, making.first_era, tracked))
    }
    :doubted(doubt) => if had.may_have_filled(name, file => project.stat_export(folder, file)) {
      @kept.add_beginning(digest, had, :doubted(doubt))
    }
  }
}

// A draft that's already recorded may have taken the name of an empty file that has left.
fn Recorder.backdate_for_vacancies(self, finished: Finished, onset: Timing, edit tracked: Tracker) {
  (digest, names) = (finished.scan.digest, finished.write.names)
  for vacancy in tracked.vacancies.under(names) {
    :found(had) = @kept.origin(digest) else return
    if had.label is not none { return }  // An old export leaves them for the next new one.
    if had.can_fill() and vacancy.counts_against(onset) {
      @backdate(digest, had, vacancy.name, vacancy.start, tracked)
    }
  }

  tracked.fill_vacancies(names, onset)
}

// A write that was lost may have been any draft, put on an empty file. This has to come before that
// draft is labeled as a bundle, which makes it an old export.
pub fn Recorder.backdate_for_losses(self, edit tracked: Tracker) {
  for digest, _ in tracked.lately_read {
    for name, loss in tracked.writes.losses {
      if @makings.get(digest) is some(making) and not loss.may_copy(making.write_id) { continue }
      :found(had) = @kept.origin(digest) else break
      if not had.can_fill() { break }
      @backdate(digest, had, name, loss.start, tracked)
    }
  }

  tracked.forget_losses()
}
