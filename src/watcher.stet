// The event loop: it reads what has changed, records the exports and prints the checklist.
import io
import system
import unix { Change }
import ./archive { Archive }
import ./checklist
import ./contents
import ./designs
import ./display { Display }
import ./events { Events }
import ./glimpses { Glimpse, Glimpses, Outcome }
import ./labels { Labels }
import ./needs { Needs }
import ./origin { Digest, EmptyFiles, History, Origin }
import ./project { Export }
import ./reader
import ./records { Records }
import ./refusal { Refusal }
import ./timing { Start, Timing }
import ./tracker { Finished, Tracker }

// How often to look again while a file is unfinished, or a save's lead is running out.
const tick = 100ms

// How often to look otherwise. This finds a save that makes no event, which has to be found, and
// settle, within a second. An event is also timed only to within two of these ticks, and that has
// to be under a second, to tell whether an empty file left one second or two before an export.
const resting_tick = 400ms

// How long the checklist waits for unfinished files before it's printed without them.
const patience = 1s

// When an export was being written. Eras mean nothing to another run, so this isn't saved.
data Making { write_id: Int, onset: Timing, first_era: Int, last_era: Int }

type Watcher {
  top: Path,
  events: Events,
  tracker: Tracker,
  past: Archive,
  display: Display,
  news_since: MonotonicTime? = none,  // when the printed checklist may have gone out of date
  source_stats: List<io.Stat?> = [],
  makings: Map<Digest, Making> = Map(),
  needs: Needs = Needs.new(),
  glimpses: Glimpses = Glimpses.new(),
  labels: Labels = Labels.new(),
}

// Whether a path is this prefix and then no more than a name.
spec fn is_named(path: [u8], prefix: [u8]) -> Bool {
  path.starts_with(prefix) and not path[prefix.size..].has('/')
}

// Runs until it fails or the process is stopped, which is safe at any moment.
pub fn run(top: Path, lead: Duration) {
  // The watcher writes an origin only where there's none, or by amending it, which has its own
  // claims. It saves nothing else but marks and texts, and removes nothing but marks.
  claim never uses files except [
    files.read,
    io.lock,
    io.make_folders,
    io.Folder.open_to_edit,
    io.Folder.save,
    io.Folder.remove,
    io.save_new,
    Records.amend,
  ]

  claim before io.Folder.save(_, path, _, _, _) {
    is_named(path, "mark-") or is_named(path, "texts/")
  }

  claim before io.Folder.remove(_, path, _) { is_named(path, "mark-") }

  // Every new record comes from `Watcher.record`, whose claims say what's in it.
  claim never uses io.save_new except [Records.add]
  claim never uses Records.add except [Watcher.record]

  _ = io.Folder.open_to_read(top)  // A mistyped folder mustn't be created.
  kept = Records.of(top)
  kept.create()

  turn = kept.lock_out_cleaning()  // A `clean` would look like another watcher.
  _lock = kept.lock_out_watchers()
    else fail Refusal { message: "another watcher is running in this folder" }
  _ = take turn

  // The watch begins before the listing, so that no file can arrive unseen between the two.
  var watcher = Watcher {
    top,
    display: Display.new(),
    tracker: Tracker.new(Clock.now(), lead),
    events: Events.start(top),
    past: Archive.new(kept),
  }

  watcher.list_exports()
  loop { watcher.round() }
}

fn Watcher.round(edit self) {
  // A save through a hard link makes no event here.
  stats = project.stat_sources(@folder())
  if stats != @source_stats { @tracker.recheck_sources() }
  @source_stats = stats

  if @tracker.are_sources_due(Clock.monotonic()) { _ = @read_sources() }
  if @tracker.sources is not :being_saved {
    @settle_glimpses()  // This has to see a file go on before that's read and forgotten.
    has_backlog = @read_exports()
    if has_backlog { return }
  }

  if @news_since is some(since) and (@tracker.is_idle() or Clock.monotonic() - since >= patience) {
    @news_since = none
    @settle_glimpses()
    @record_losses()
    @label_and_print()
  }

  is_at_rest = @tracker.is_idle() and not @tracker.is_within_lead() and @news_since is none
  changes = @events.next(if is_at_rest { resting_tick } else { tick })
  @note(changes)
}

fn Watcher.note(edit self, changes: [Change]) {
  stats = @stat_exports(changes)
  @tracker.note(changes, Clock.monotonic(), @events.heard_until, stats)

  // After a swap, there's still a file under the name that seemed to be left.
  for name, _ in stats {
    is_known = @tracker.writes.by_name.has(name) or @tracker.shelf.has(name)
    if not is_known { @tracker.recheck(name, Clock.monotonic()) }
  }

  if changes.any(change => events.is_news(change)) { @note_news() }
  if changes.any(change => change.kind is :events_lost) {
    Log.line("too much happened at once, so exports from the last moments are uncertain")
    @list_exports()
  }
}

fn Watcher.stat_exports(self, changes: [Change]) -> Map<Text, io.Stat> {
  folder = @folder()
  var stats = Map<Text, io.Stat>()
  for path in Set.of(changes.map(change => system.decode_file_name(change.name))) {
    if project.export_at(path) is some(name) and project.stat_export(folder, name) is some(stat) {
      stats[name] = stat
    }
  }

  stats
}

fn Watcher.note_news(edit self) { @news_since = @news_since else Clock.monotonic() }

fn Watcher.catch_up(edit self) {
  changes = @events.catch_up()
  @note(changes)
  @note_news()
}

// The folder isn't kept open, since that would hide its removal.
fn Watcher.folder(self) -> io.Folder { io.Folder.open_to_read(@top) }

fn Watcher.list_exports(edit self) {
  @tracker.note_gap(project.list_exports(@folder()), Clock.monotonic())
}

// Returns false if that has to wait for a save to end.
fn Watcher.read_sources(edit self) -> Bool {
  (folder, as_of) = (@folder(), @tracker.event_count)
  reading = project.read_sources(folder)
  if @tracker.may_be_half_saved(reading, () => project.are_sources_open(folder)) {
    @tracker.postpone_sources(reading, Clock.monotonic())
    @note_news()
    return false
  }

  @catch_up()
  @tracker.accept_sources(as_of, reading, Clock.monotonic())
  @keep_today_if_needed()
  true
}

fn Watcher.keep_today_if_needed(edit self) {
  if @tracker.sources is :found(today) { @needs.meet(today, @tracker, @past.records) }
}

// Reads and records the files that have settled. Returns true if it left some for the next round.
fn Watcher.read_exports(edit self) -> Bool {
  claim before Watcher.record(_, one) {
    any Tracker.accept_exports returned ended {
      any accepted in ended { identical(accepted, one) }
    }
  }

  if @tracker.writes.are_all_read() { return false }
  as_of = @tracker.event_count
  pass = reader.read_settled(@folder(), edit @tracker, edit @glimpses, @past.records)
  if pass.read_count == 0 { return false }

  // The sources are read again, in case they were saved in a way that makes no event. That also
  // catches up with the exports' events.
  if not @read_sources() { return false }
  finished = @tracker.accept_exports(as_of, pass.sightings)
  for one in finished {
    @record(one)
    if @makings.get(one.scan.digest) is some(making) {
      @record_vacancies(one, copy making.onset)
    } else {
      @record_restart(one)
    }
  }

  @keep_today_if_needed()
  pass.has_backlog and not finished.is_empty()
}

fn Watcher.record(edit self, finished: Finished) {
  // Bytes get a record exactly when they have none, so a copy or a renamed file keeps its old one.
  claim before Records.add(_, export, _) {
    export == finished.scan.digest and Records.origin(export: export) returned :absent
  }

  claim if succeeds {
    Records.add called
      or any Records.origin(_, export) returned known {
        export == finished.scan.digest and known is not :absent
      }
  }

  // It has every version that the write spanned, and all those of an export that it adds to.
  claim before Records.add(_, _, made) {
    made.history.covers(finished.history)
      and if finished.extends is some(earlier) {
        made.history is :doubted(_)
          or any Records.origin(_, export) returned :found(beginning) {
            export == earlier
              and made.is_no_fresher_than(beginning)
              and (old self).has_saves_between(made.history, earlier, finished.write.start)
          }
      } else {
        made.names == finished.write.names
          and (made.history == finished.history or may_copy_another_bundle(finished))
      }
  }

  kept = @past.records
  known = kept.origin(finished.scan.digest)
  if known is :found(had) and had.can_fill() and not finished.is_unchanged {
    @record_filling(finished.scan.digest, had, finished.name, finished.write.start)
  }

  if known is :found(had) {
    if had.label is none { @labels.note_arrivals(finished) }

    // It may have been exported again, from a version that has been saved over since.
    @needs.note(finished.scan.digest, had)
    for edition in finished.editions { @needs.meet(edition.snapshot(), @tracker, kept) }
  }

  if known is not :absent {
    if finished.history is :seen(_) {
      Log.line("{finished.name} has the same bytes as an earlier export, so it counts as a copy")
    }

    return
  }

  for edition in finished.editions { kept.keep_texts(edition.snapshot()) }
  history = if may_copy_another_bundle(finished) { :doubted(:maybe_copy) } else { finished.history }
  var made = Origin { history, names: finished.write.names, may_fill: @may_fill(finished) }
  if finished.extends is some(earlier) {
    made = match kept.origin(earlier) {
      :found(beginning) => {
        Log.line("{finished.name} counts as an addition to what was made as {beginning.names}")
        @needs.note(finished.scan.digest, beginning)
        @continued(earlier, beginning, finished.write.start).extended(history)
      }
      :absent | :damaged => Origin { ..made, history: :doubted(:unwatched) }
    }
  }

  made.may_be_append = @glimpses.is_suspect(finished.scan.digest)
  _ = kept.add(finished.scan.digest, made)
  if finished.write.start is :at(first_era) and finished.history is :seen(_) {
    first_pass = if finished.extends is some(earlier) { @makings.get(earlier)?.onset } else { none }
    @makings[finished.scan.digest] = Making {
      write_id: finished.write.id(),
      onset: finished.write.onset.or_earlier(first_pass else finished.write.onset),
      first_era,
      last_era: finished.write.last_era,
    }
  }
}

// Returns the history from one era to another, and keeps the texts that it refers to.
fn Watcher.kept_history(self, first: Int, last: Int) -> History {
  claim if succeeds {
    every era in first..last + 1 { @tracker.is_in(era, result) }
  }

  (history, editions) = @tracker.history(first, last)
  for edition in editions { @past.records.keep_texts(edition.snapshot()) }
  history
}

// Whether a history has every save since an export was finished or confirmed, until `resumed`.
spec fn Watcher.has_saves_between(self, history: History, export: Digest, resumed: Start) -> Bool {
  if history is :seen(_) and resumed is :at(last) {
    (@tracker.confirmed_in.get(export) else @makings.get(export)?.last_era) is some(ended)
      and every era in ended + 1..last + 1 { @tracker.is_in(era, history) }
  }
}

// Returns an export's origin with the saves between its end and an append that begins at `resumed`.
fn Watcher.continued(self, export: Str, made: Origin, resumed: Start) -> Origin {
  claim if succeeds {
    result.is_no_fresher_than(made) and @has_saves_between(result.history, export, resumed)
  }

  :at(era) = resumed else return made

  // If it was finished before this run, nobody knows what has been saved and undone since.
  ended = @tracker.confirmed_in.get(export) else @makings.get(export)?.last_era
  last_era = ended else return made.extended(:doubted(:unwatched))
  if last_era < era { made.extended(@kept_history(last_era, era)) } else { made }
}

fn Watcher.may_fill(self, finished: Finished) -> EmptyFiles? {
  edition = try finished.editions.last()
  names = finished.empty_before
  if names.is_empty() { return none }
  list = contents.parse(edition.contents.value) catch _ { return none }  // That's uncertain anyway.
  if list.bundles.has(finished.write.names[0]) { return none }
  EmptyFiles { names, as_of: Clock.now() }
}

// A temporary file that's already recorded may have been renamed or copied onto an empty file.
fn Watcher.record_filling(self, digest: Str, had: Origin, name: Str, start: Start) {
  proved require had.label is none

  claim if succeeds
      and start is :at(emptied)
      and @makings.get(digest) is some(making)
      and emptied < making.first_era {
    any Records.add_beginning(_, export, _, beginning) returned _ {
      export == digest and every era in emptied..making.first_era { @tracker.is_in(era, beginning) }
    }
  }

  (kept, folder) = (@past.records, @folder())
  match start {
    :at(emptied) => if @makings.get(digest) is some(making) and emptied < making.first_era {
      kept.add_beginning(digest, had, @kept_history(emptied, making.first_era))
    }
    :doubted(doubt) => if had.may_have_filled(name, file => project.stat_export(folder, file)) {
      kept.add_beginning(digest, had, :doubted(doubt))
    }
  }
}

// A temporary file that's already recorded may have taken the name of an empty file that has left.
fn Watcher.record_vacancies(edit self, finished: Finished, onset: Timing) {
  (digest, names, kept) = (finished.scan.digest, finished.write.names, @past.records)
  for vacancy in @tracker.vacancies.under(names) {
    :found(had) = kept.origin(digest) else return
    if had.label is not none { return }  // An old export leaves them for the next new one.
    if had.can_fill() and vacancy.counts_against(onset) {
      @record_filling(digest, had, vacancy.name, vacancy.start)
    }
  }

  @tracker.fill_vacancies(names, onset)
}

// An earlier run may have been following an empty file or an open one that bears on this export.
fn Watcher.record_restart(self, finished: Finished) {
  :found(had) = @past.records.origin(finished.scan.digest) else return
  if had.was_to_fill(finished.write.names) or (had.may_be_append and had.history is :seen(_)) {
    @past.records.doubt(finished.scan.digest, had, :unwatched)
  }
}

// An export that begins with an open file is an append after all, unless that was just a heading.
fn Watcher.settle_glimpses(edit self) {
  for Outcome { glimpse, is_heading } in @glimpses.settle(@folder(), @tracker) {
    for export in glimpse.suspects {
      // A record that's older than the glimpse, or has been confirmed since, isn't in question.
      making = @makings.get(export) else continue
      :found(had) = @past.records.origin(export) else continue
      if not had.may_be_append { continue }

      var made = copy had
      if not is_heading { made = @appended(had, making.first_era, glimpse) }
      made.may_be_append = @glimpses.is_suspect(export)
      @past.records.amend(export, had, made)
      @note_news()
    }
  }
}

// Returns the origin of an export that began in this era as a copy of what was glimpsed.
fn Watcher.appended(self, had: Origin, era: Int, glimpse: Glimpse) -> Origin {
  claim if succeeds { result.is_no_fresher_than(had) }

  (digest, names) = (glimpse.scan.digest, glimpse.write.names)
  original = match (@past.records.origin(digest), glimpse.write.start) {
    (:found(known), _) => @continued(digest, known, :at(era))
    (:absent, :at(first)) => Origin { history: @kept_history(first, max(first, era)), names }
    (:absent, :doubted(doubt)) => Origin { history: :doubted(doubt), names }
    (:damaged, _) => Origin { history: :doubted(:unwatched), names }
  }

  edition = @tracker.history(era, era).1.first() else panic("its making was seen")
  list = contents.parse(edition.contents.value) catch _ { return had }  // That's uncertain anyway.
  had.appended_to(original, list, edition.version.contents)
}

// A write that was lost may have been any temporary file, put on an empty one. This has to come
// before such a file is labeled as a bundle, which makes it an old export.
fn Watcher.record_losses(edit self) {
  for digest, _ in @tracker.lately_read {
    for name, loss in @tracker.writes.losses {
      if @makings.get(digest) is some(making) and not loss.may_copy(making.write_id) { continue }
      :found(had) = @past.records.origin(digest) else break
      if not had.can_fill() { break }
      @record_filling(digest, had, name, loss.start)
    }
  }

  @tracker.forget_losses()
}

fn may_copy_another_bundle(finished: Finished) -> Bool {
  (names, may_copy) = (finished.write.names, finished.may_copy)
  may_copy.any(name => names != [name]) and finished.editions.any(edition => {
    // If the list has a mistake, the export is uncertain anyway.
    list = contents.parse(edition.contents.value) catch _ { return false }
    own = names.first_where(name => list.bundles.has(name))
    may_copy.any(name => list.bundles.has(name) and name != own)
  })
}

// Labels the exports, and then prints the checklist if that has changed.
fn Watcher.label_and_print(edit self) {
  folder = @folder()
  (snapshot, design) = designs.usable(@tracker.sources) catch reason {
    @labels.label_arrivals(edit @past, folder, @tracker, none)
    return @display.show_refusal(reason)
  }

  @labels.label_arrivals(edit @past, folder, @tracker, design)
  var exports = Map<Text, Export>()
  for name, _ in design.contents.bundles { exports[name] = @shelved(folder, name) }
  @labels.label_bundles(edit @past, exports, snapshot, design)

  accepted = @past.records.accepted()
  found = checklist.build(
    edit @past,
    design,
    accepted,
    name => copy exports[name],
    name => project.stat_export(folder, name),
  )
  @display.show(found.text())
}

// Returns the last reading of a file, if that still holds.
fn Watcher.shelved(edit self, folder: io.Folder, name: Str) -> Export {
  if @tracker.writes.is_exporting(name) { return :unfinished }
  stat = project.stat_export(folder, name)
  if stat is none { return project.read_export(folder, name) }  // This says why it isn't there.
  if @tracker.shelf.get(name) is some(reading) and reading.stat == stat { return reading.export }

  // It changed with no event of its own, as a hard link to another export does.
  @tracker.recheck(name, Clock.monotonic())
  :unfinished
}
