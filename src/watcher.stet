// The event loop. It gives the events to the tracker, and then has the other modules take their
// turns: reader reads the files that have settled, recorder records them, labels says which bundle
// each one is, and display prints the checklist.
import io
import system
import unix { Change }
import ./archive { Archive }
import ./checklist
import ./designs
import ./display { Display }
import ./events { Events }
import ./glimpses { Glimpses }
import ./labels { Labels }
import ./project { Export }
import ./reader
import ./recorder { Recorder }
import ./records { Records }
import ./refusal { Refusal }
import ./tracker { Tracker }

// How often to look again while a file is unfinished, or a save's lead is running out.
const tick = 100ms

// How often to look otherwise. This finds a save that makes no event, which has to be found, and
// settle, within a second. An event is also timed only to within two of these ticks, and that has
// to be under a second, to tell whether an empty file left one second or two before an export.
const resting_tick = 400ms

// How long the checklist waits for unfinished files before it's printed without them.
const patience = 1s

type Watcher {
  top: Path,
  events: Events,
  tracker: Tracker,
  recorder: Recorder,
  past: Archive,
  display: Display,
  news_since: MonotonicTime? = none,  // when the printed checklist may have gone out of date
  source_stats: List<io.Stat?> = [],
  glimpses: Glimpses = Glimpses.new(),
  labels: Labels = Labels.new(),
}

// Whether a path is this prefix and then no more than a name.
spec fn is_named(path: [u8], prefix: [u8]) -> Bool {
  path.starts_with(prefix) and not path[prefix.size..].has('/')
}

// Runs until it fails or the process is stopped, which is safe at any moment.
pub fn run(top: Path, lead: Duration) {
  // The watcher writes an origin only where there's none, or by amending it, which has its own
  // claims. It saves nothing else but marks and texts, and removes nothing but marks.
  claim never uses files except [
    files.read,
    io.lock,
    io.make_folders,
    io.Folder.open_to_edit,
    io.Folder.save,
    io.Folder.remove,
    io.save_new,
    Records.amend,
  ]

  claim before io.Folder.save(_, path, _, _, _) {
    is_named(path, "mark-") or is_named(path, "texts/")
  }

  claim before io.Folder.remove(_, path, _) { is_named(path, "mark-") }

  // Every new record comes from `Recorder.record`, whose claims say what's in it.
  claim never uses io.save_new except [Records.add]
  claim never uses Records.add except [Recorder.record]

  _ = io.Folder.open_to_read(top)  // A mistyped folder mustn't be created.
  kept = Records.of(top)
  kept.create()

  turn = kept.lock_out_cleaning()  // A `clean` would look like another watcher.
  _lock = kept.lock_out_watchers()
    else fail Refusal { message: "another watcher is running in this folder" }
  _ = take turn

  // The watch begins before the listing, so that no file can arrive unseen between the two.
  var watcher = Watcher {
    top,
    display: Display.new(),
    tracker: Tracker.new(Clock.now(), lead),
    events: Events.start(top),
    recorder: Recorder.new(top),
    past: Archive.new(kept),
  }

  watcher.list_exports()
  loop { watcher.round() }
}

fn Watcher.round(edit self) {
  // A save through a hard link makes no event here.
  stats = project.stat_sources(@folder())
  if stats != @source_stats { @tracker.recheck_sources() }
  @source_stats = stats

  if @tracker.are_sources_due(Clock.monotonic()) { _ = @read_sources() }
  if @tracker.sources is not :being_saved {
    @settle_glimpses()  // This has to see a file go on before that's read and forgotten.
    has_backlog = @read_exports()
    if has_backlog { return }
  }

  if @news_since is some(since) and (@tracker.is_idle() or Clock.monotonic() - since >= patience) {
    @news_since = none
    @settle_glimpses()
    @recorder.backdate_for_losses(edit @tracker)
    @label_and_print()
  }

  is_at_rest = @tracker.is_idle() and not @tracker.is_within_lead() and @news_since is none
  changes = @events.next(if is_at_rest { resting_tick } else { tick })
  @note(changes)
}

fn Watcher.note(edit self, changes: [Change]) {
  stats = @stat_exports(changes)
  @tracker.note(changes, Clock.monotonic(), @events.heard_until, stats)

  // After a swap, there's still a file under the name that seemed to be left.
  for name, _ in stats {
    is_known = @tracker.writes.by_name.has(name) or @tracker.shelf.has(name)
    if not is_known { @tracker.recheck(name, Clock.monotonic()) }
  }

  if changes.any(change => events.is_news(change)) { @note_news() }
  if changes.any(change => change.kind is :events_lost) {
    Log.line("too much happened at once, so exports from the last moments are uncertain")
    @list_exports()
  }
}

fn Watcher.stat_exports(self, changes: [Change]) -> Map<Text, io.Stat> {
  folder = @folder()
  var stats = Map<Text, io.Stat>()
  for path in Set.of(changes.map(change => system.decode_file_name(change.name))) {
    if project.export_at(path) is some(name) and project.stat_export(folder, name) is some(stat) {
      stats[name] = stat
    }
  }

  stats
}

fn Watcher.note_news(edit self) { @news_since = @news_since else Clock.monotonic() }

fn Watcher.catch_up(edit self) {
  changes = @events.catch_up()
  @note(changes)
  @note_news()
}

// The folder isn't kept open, since that would hide its removal.
fn Watcher.folder(self) -> io.Folder { io.Folder.open_to_read(@top) }

fn Watcher.list_exports(edit self) {
  @tracker.note_gap(project.list_exports(@folder()), Clock.monotonic())
}

// Returns false if that has to wait for a save to end.
fn Watcher.read_sources(edit self) -> Bool {
  (folder, as_of) = (@folder(), @tracker.event_count)
  reading = project.read_sources(folder)
  if @tracker.may_be_half_saved(reading, () => project.are_sources_open(folder)) {
    @tracker.postpone_sources(reading, Clock.monotonic())
    @note_news()
    return false
  }

  @catch_up()
  @tracker.accept_sources(as_of, reading, Clock.monotonic())
  @recorder.keep_today_if_needed(@tracker)
  true
}

// Reads and records the files that have settled. Returns true if it left some for the next round.
fn Watcher.read_exports(edit self) -> Bool {
  claim before Recorder.record(finished: one) {
    any Tracker.accept_exports returned ended {
      any accepted in ended { identical(accepted, one) }
    }
  }

  if @tracker.writes.are_all_read() { return false }
  as_of = @tracker.event_count
  pass = reader.read_settled(@folder(), edit @tracker, edit @glimpses, @past.records)
  if pass.read_count == 0 { return false }

  // The sources are read again, in case they were saved in a way that makes no event. That also
  // catches up with the exports' events.
  if not @read_sources() { return false }
  finished = @tracker.accept_exports(as_of, pass.sightings)
  for one in finished {
    known = @recorder.note_finished(one, edit @tracker, @glimpses)
    if known is :found(had) and had.label is none { @labels.note_arrivals(one) }
  }

  @recorder.keep_today_if_needed(@tracker)
  pass.has_backlog and not finished.is_empty()
}

fn Watcher.settle_glimpses(edit self) {
  for outcome in @glimpses.settle(@folder(), @tracker) {
    if @recorder.note_outcome(outcome, @tracker, @glimpses) { @note_news() }
  }
}

// Labels the exports, and then prints the checklist if that has changed.
fn Watcher.label_and_print(edit self) {
  folder = @folder()
  (snapshot, design) = designs.usable(@tracker.sources) catch reason {
    @labels.label_arrivals(edit @past, folder, @tracker, none)
    return @display.show_refusal(reason)
  }

  @labels.label_arrivals(edit @past, folder, @tracker, design)
  var exports = Map<Text, Export>()
  for name, _ in design.contents.bundles { exports[name] = @shelved(folder, name) }
  @labels.label_bundles(edit @past, exports, snapshot, design)

  accepted = @past.records.accepted()
  found = checklist.build(
    edit @past,
    design,
    accepted,
    name => copy exports[name],
    name => project.stat_export(folder, name),
  )
  @display.show(found.text())
}

// Returns the last reading of a file, if that still holds.
fn Watcher.shelved(edit self, folder: io.Folder, name: Str) -> Export {
  if @tracker.writes.is_exporting(name) { return :unfinished }
  stat = project.stat_export(folder, name)
  if stat is none { return project.read_export(folder, name) }  // This says why it isn't there.
  if @tracker.shelf.get(name) is some(reading) and reading.stat == stat { return reading.export }

  // It changed with no event of its own, as a hard link to another export does.
  @tracker.recheck(name, Clock.monotonic())
  :unfinished
}
