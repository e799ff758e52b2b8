// Gives each new export a record, and amends a record when more is learned about its making.
part appends, backdating

import io
import ./contents
import ./empties
import ./glimpses { Glimpse, Glimpses, Outcome }
import ./needs { Needs }
import ./origin { Digest, History, Origin }
import ./project
import ./records { Lookup, Records }
import ./timing { Start, Timing }
import ./tracker { Finished, Tracker }

// When an export was being written. Eras mean nothing to another run, so this isn't saved.
data Making { write_id: Int, onset: Timing, first_era: Int, last_era: Int }

pub type Recorder {
  top: Path,
  kept: Records,
  makings: Map<Digest, Making> = Map(),  // of the exports that this run saw being made
  needs: Needs = Needs.new(),
}

pub fn Recorder.new(top: Path) -> Recorder { Recorder { top, kept: Records.of(top) } }

// Brings the records up to date with a write that has ended. Returns what they had for its bytes.
pub fn Recorder.note_finished(
  edit self,
  finished: Finished,
  edit tracked: Tracker,
  glimpsed: Glimpses,
) -> Lookup {
  known = @record(finished, tracked, glimpsed)
  if @makings.get(finished.scan.digest) is some(making) {
    @backdate_for_vacancies(finished, making.onset, edit tracked)
  } else {
    @doubt_if_unsettled(finished)
  }

  known
}

// Only `note_finished` calls this. It's public for the watcher's claims.
pub fn Recorder.record(
  edit self,
  finished: Finished,
  tracked: Tracker,
  glimpsed: Glimpses,
) -> Lookup {
  // Bytes get a record exactly when they have none, so a copy or a renamed file keeps its old one.
  claim before Records.add(_, export, _) {
    export == finished.scan.digest and Records.origin(export: export) returned :absent
  }

  claim if succeeds {
    Records.add called
      or any Records.origin(_, export) returned known {
        export == finished.scan.digest and known is not :absent
      }
  }

  // It has every version that the write spanned, and all those of an export that it adds to.
  claim before Records.add(_, _, made) {
    made.history.covers(finished.history)
      and if finished.extends is some(earlier) {
        made.history is :doubted(_)
          or any Records.origin(_, export) returned :found(beginning) {
            export == earlier
              and made.is_no_fresher_than(beginning)
              and (old self).has_saves_between(made.history, earlier, finished.write.start, tracked)
          }
      } else {
        made.names == finished.write.names
          and (made.history == finished.history or may_copy_another_bundle(finished))
      }
  }

  known = @kept.origin(finished.scan.digest)
  match known {
    :absent => @record_new(finished, tracked, glimpsed)
    :found(had) => @record_again(finished, had, tracked)
    :damaged => {}
  }

  if known is not :absent and finished.history is :seen(_) {
    Log.line("{finished.name} has the same bytes as an earlier export, so it counts as a copy")
  }

  known
}

fn Recorder.record_new(edit self, finished: Finished, tracked: Tracker, glimpsed: Glimpses) {
  for edition in finished.editions { @kept.keep_texts(edition.snapshot()) }
  history = if may_copy_another_bundle(finished) { :doubted(:maybe_copy) } else { finished.history }
  may_fill = match finished.editions.last() {
    some(latest) => empties.to_save(finished.may_fill, finished.write, latest.contents.value)
    none => none
  }

  own = Origin { history, names: finished.write.names, may_fill }
  var made = match finished.extends {
    some(original) => @as_append(own, finished, original, tracked)
    none => own
  }

  made.may_be_append = glimpsed.is_suspect(finished.scan.digest)
  _ = @kept.add(finished.scan.digest, made)
  @note_making(finished)
}

fn may_copy_another_bundle(finished: Finished) -> Bool {
  (names, may_copy) = (finished.write.names, finished.may_copy)
  may_copy.any(name => names != [name]) and finished.editions.any(edition => {
    // If the list has a mistake, the export is uncertain anyway.
    list = contents.parse(edition.contents.value) catch _ { return false }
    own = names.first_where(name => list.bundles.has(name))
    may_copy.any(name => list.bundles.has(name) and name != own)
  })
}

fn Recorder.note_making(edit self, finished: Finished) {
  :at(first_era) = finished.write.start else return
  if finished.history is not :seen(_) { return }
  first_pass = if finished.extends is some(original) { @makings.get(original)?.onset } else { none }
  @makings[finished.scan.digest] = Making {
    write_id: finished.write.id(),
    onset: finished.write.onset.or_earlier(first_pass else finished.write.onset),
    first_era,
    last_era: finished.write.last_era,
  }
}

// These bytes have a record already, so the file was copied, renamed, touched or exported again.
fn Recorder.record_again(edit self, finished: Finished, had: Origin, tracked: Tracker) {
  if empties.can_count_against(had) and not finished.is_unchanged {
    @backdate(finished.scan.digest, had, finished.name, finished.write.start, tracked)
  }

  // If it was exported again, that may have been from a version that has been saved over since.
  @needs.note(finished.scan.digest, had)
  for edition in finished.editions { @needs.meet(edition.snapshot(), tracked, @kept) }
}

pub fn Recorder.keep_today_if_needed(edit self, tracked: Tracker) {
  if tracked.sources is :found(today) { @needs.meet(today, tracked, @kept) }
}

// A record can leave open whether its export fills an empty file, or is an append. Only the run
// that saw it being made can settle that, and this one didn't.
fn Recorder.doubt_if_unsettled(self, finished: Finished) {
  :found(had) = @kept.origin(finished.scan.digest) else return
  may_be_append = had.may_be_append and had.history is :seen(_)
  if may_be_append or empties.took_saved_name(had, finished.write.names) {
    @kept.doubt(finished.scan.digest, had, :unwatched)
  }
}

// Returns the history from one era to another, and keeps the texts that it refers to.
fn Recorder.kept_history(self, first: Int, last: Int, tracked: Tracker) -> History {
  claim if succeeds {
    every era in first..last + 1 { tracked.is_in(era, result) }
  }

  (history, editions) = tracked.history(first, last)
  for edition in editions { @kept.keep_texts(edition.snapshot()) }
  history
}
