// These tests play a designer's day against the real watcher, and compare it with model.tests.
import file_details
import io
import system { FileTime }
import unix { Watch }
import server/scenarios { HostProcess, main_host, run_command, start_command, wait, write_file }
import ./batches { Batches, BatchSize }
import ./main
import ./model { Entry, Listing, Model, PatternSize, Pause, Piece, Slot, Sources, Spot }

type Act =
  | save(Spot, in_place: Bool)
  | add_or_drop_cuff
  | add_or_drop_medium
  | relist(Slot, Listing?, in_place: Bool)
  | export(Slot)
  | export_like_one_gone(Slot)  // it begins with all of an export that has left exports/
  | begin_or_finish(Slot)       // a slow export, by way of a temporary file
  // another, which makes, fills and renames its file in steps, and closes it each time
  | step(Slot)
  | append(Slot)
  | annotate(from: Slot, to: Slot)  // writes an export's bytes and a note, in one pass
  | empty(Slot)
  | duplicate(from: Slot, to: Slot)
  | rename(from: Slot, to: Slot)
  | touch(Slot)
  | remove(Slot)
  | confirm(Slot)
  | mark(entry: u8, is_accepted: Bool)  // accepts or withdraws one that `changes` prints
  | clean
  | kill_or_start

table Lead     | time: Duration {
  no_lead      | 0s
  five_seconds | 5s
}

const front_small = Spot { piece: :front, size: :small }
const slow_name = "slow.part"
const steps_name = "a4/steps.part"

type Day {
  model: Model,
  slow: (io.File, Slot)? = none,
  stepwise: Slot? = none,
  watcher: HostProcess? = none,
  is_starting: Bool = false,  // there's been no pause since the watcher was started
}

fn path_of(name: Str) -> Path {
  exports: Path = "day/exports"
  exports.inside(name) else panic("it's below exports/")
}

fn write_in_place(path: Path, bytes: [u8]) {
  file = io.open_to_write(path, durable: false)
  file.resize(0)
  file.add(bytes)
}

fn save_source(path: Path, text: Str, in_place: Bool) {
  if in_place { write_in_place(path, text) } else { io.save(path, text) }
}

fn Day.save(edit self, sources: Sources, in_place: Bool = false) {
  @model.save(sources)
  save_source("day/master.txt", sources.master_text(), in_place)
}

fn Day.export(edit self, name: Str, heading: Str = "") {
  write_in_place(path_of(name), @model.export(name, heading))
}

fn Day.empty(edit self, name: Str) {
  write_in_place(path_of(name), [])
  @model.empty(name)
}

fn Day.rename(edit self, from: Str, to: Str) {
  io.rename(path_of(from), path_of(to))
  @model.rename(from, to)
}

// The model is told only what the entry showed.
fn Day.mark(edit self, entry: u8, is_accepted: Bool) {
  entries = run_command("changes day").stdout.split('[').map(text => copy text)
  if entries.size == 1 { return }
  lines = entries[1 + Int(entry) % (entries.size - 1)].lines()
  (code, some(heading)) = lines[0][3..].cut(' ') else panic("a place follows the code")
  expect run_command("{if is_accepted { "accept" } else { "withdraw" }} day {code}").exit_code == 0

  shown = spelled_out(heading.replace(", in ", " changed in "), @model.today())
  for piece in Piece.all {
    for size in PatternSize.all.filter(one => shown.has("{piece.name} changed in {one.name}")) {
      @model.mark(Spot { piece, size }, lines[1].trim() == "- true", is_accepted)
    }
  }
}

fn Day.act(edit self, act: Act) {
  var sources = @model.today()
  match act {
    :save(spot, in_place) => {
      if not sources.altered.swap_remove(spot) { sources.altered.add(spot) }
      @save(sources, in_place)
    }
    :add_or_drop_cuff => @save(Sources { ..sources, has_cuff: not sources.has_cuff })
    :add_or_drop_medium => @save(Sources { ..sources, has_medium: not sources.has_medium })
    :relist(slot, listing, in_place) => {
      sources.listings.swap_remove(slot)
      if listing is some(chosen) { sources.listings[slot] = chosen }
      @model.save(sources)
      save_source("day/contents.txt", sources.list_text(), in_place)
    }
    :export(slot) => @export(slot.name)
    :export_like_one_gone(slot) => @export(slot.name, @model.long_gone)
    :begin_or_finish(slot) => if @slow.take() is some((file, bundle)) {
      file.add(@model.export(slow_name))
      @rename(slow_name, bundle.name)
    } else {
      @slow = (io.create_new(path_of(slow_name), none), slot)
      @model.empty(slow_name)
    }
    :step(slot) => match @stepwise.take() {
      none => {
        @empty(steps_name)
        @stepwise = slot
      }
      some(bundle) if @model.pages.has(steps_name) => @rename(steps_name, bundle.name)
      some(bundle) => {
        @export(steps_name)
        @stepwise = bundle
      }
    }
    :append(slot) =>
      io.open_to_write(path_of(slot.name), durable: false).add(@model.append(slot.name))
    :annotate(from, to) => if @model.pages.has(from.name) {
      note = @model.annotate(from.name, to.name)
      write_in_place(path_of(to.name), concat([io.read(path_of(from.name)), note]))
    }
    :empty(slot) => @empty(slot.name)
    :duplicate(from, to) => if from != to and @model.pages.has(from.name) {
      write_in_place(path_of(to.name), io.read(path_of(from.name)))
      @model.duplicate(from.name, to.name)
    }
    :rename(from, to) => if from != to and @model.exists(from.name) { @rename(from.name, to.name) }
    :touch(slot) => if @model.exists(slot.name) {
      file_details.set_times(path_of(slot.name), FileTime.of(Clock.now()), FileTime.of(Clock.now()))
    }
    :remove(slot) => {
      io.remove(path_of(slot.name))
      @model.remove(slot.name)
    }
    :confirm(slot) => {
      exit_code = run_command("confirm day {slot.name}").exit_code
      expect exit_code == if @model.confirm(slot) { 0 } else { 2 }
    }
    :mark(entry, is_accepted) => @mark(entry, is_accepted)
    // The model isn't told, since it mustn't make any difference.
    :clean => {
      ran = run_command("clean day")
      met_watcher = ran.stderr.contains("a watcher is running")
      if @watcher is none or not @is_starting { expect met_watcher == (@watcher is not none) }
      expect ran.exit_code == if met_watcher or @slow is not none { 2 } else { 0 }

      // It has waited a second for the watcher's lock, and the model has no pause of that length.
      if met_watcher {
        wait(Pause.long.time - 1s)
        @model.pause(:long)
      }
    }
    :kill_or_start => if @watcher.take() is some(running) {
      running.signal(:kill)
      @model.stop_watcher()
    } else {
      @watcher = start_command("watch day --lead {@model.lead}")
      @is_starting = true
      @model.start_watcher()
    }
  }
}

fn Day.perform(edit self, act: Act) {
  main_host().run_function(() => @act(act) catch e { panic("{e}") })
}

// Splits a reason such as "front and sleeve changed in every size" into one for each part.
fn spelled_out(reason: Str, today: Sources) -> List<Text> {
  for verb in ["changed", "must be added", "must be dropped"] {
    (pieces, some(sizes)) = reason.cut_text(" {verb} in ") else continue
    is_every_size = sizes.starts_with("every size")
    named = sizes.replace("(", " ").replace(")", " ").replace(",", " ")
    suffix = if reason.ends_with(" during the export") { " during the export" } else { "" }
    return Piece.all.filter(piece => pieces.contains(piece.name)).flat_map(piece => {
      PatternSize.all
        .filter(size => named.words().has(size.name) or (is_every_size and today.sizes().has(size)))
        .map(size => "{piece.name} {verb} in {size.name}{suffix}")
    })
  }

  [copy reason]
}

fn entry_in(checklist: Str, slot: Slot, today: Sources) -> Entry {
  (_, some(rest)) = checklist.cut_text("[ ] {slot.name} ")
    else return Entry { status: "is current" }
  lines = rest.lines()
  end = lines[1..].find_where(line => not line.starts_with(" ")) else panic("it ends with a count")
  Entry {
    status: lines[0],
    reasons: Set.of(lines[1..end + 1].flat_map(line => spelled_out(line.trim(), today))),
  }
}

fn Day.pause(edit self, pause: Pause) {
  if pause != :instant {
    wait(pause.time)
    @is_starting = false
  }

  @model.pause(pause)
  if pause != :long { return }

  listed = run_command("list day")
  if @watcher is some(running) { expect running.stdout().ends_with("==\n{listed.stdout}\n") }
  today = @model.today()
  changes = run_command("changes day").stdout
  entries = Map.of(today.listings.keys(), slot => {
    (
      slot,
      Entry {
        ..entry_in(listed.stdout, slot, today),
        has_differences: changes.contains(slot.name),
      },
    )
  })

  @model.check(entries)

  current = entries.count((_, entry) => entry.status == "is current")
  expect listed.stdout.contains(
    if entries.is_empty() {
      "lists no bundles"
    } else {
      "Current: {current} of {entries.size} bundle"
    }
  )
  excused = entries.count((_, entry) => entry.status == "is current" and entry.has_differences)
  expect listed.stdout.ends_with(" ({excused} by accepted changes).\n") == (excused > 0)
  expect listed.stdout.contains("accepted") == (excused > 0)
  expect listed.exit_code == if current == entries.size { 0 } else { 1 }
}

// Starts a watcher, exports both bundles and plays the acts. It checks after each long pause.
fn play(acts: [(Act, Pause)], batch_size: BatchSize = :many, lead: Lead = :no_lead) {
  files: List<(Str, [u8])> = [("day/exports/a4/notes", [])]
  scenarios.run(
    () => with Watch = Batches.of(batch_size) { main.main() },
    autostart: false,
    files: files,
    () => {
      var day = Day { model: Model.new(lead.time) }
      write_file("day/master.txt", day.model.today().master_text())
      write_file("day/contents.txt", day.model.today().list_text())
      day.perform(:kill_or_start)
      wait(lead.time + Pause.long.time)
      for (act, pause) in paced([:export(:first), :export(:second)], :long) + acts {
        day.perform(act)
        day.pause(pause)
      }

      day.pause(:long)
    },
  )
}

fn paced(acts: [Act], pause: Pause) -> List<(Act, Pause)> { acts.map(act => (act, pause)) }

test "at a person's pace, every status and reason is the model's" (
  acts: List<Act>,
  batch_size: BatchSize,
  lead: Lead,
) with scenarios {
  play(paced(acts.filter(act => act is not :kill_or_start), :long), batch_size, lead)
}

test "through crashes, every status and reason is the model's" (
  acts: List<Act>,
  batch_size: BatchSize,
  lead: Lead,
) with scenarios {
  play(paced(acts, :long), batch_size, lead)
}

// Each act with whether to clean after it, which takes four more.
type CleanedActs = List<(Act, Bool)> where it.size <= 16

test "however often a day is cleaned, every status and reason is the model's" (
  acts: CleanedActs,
  lead: Lead,
) with scenarios {
  cleaning: List<Act> = [:kill_or_start, :clean, :kill_or_start, :clean]
  day = acts.flat_map(((act, is_cleaned)) => if is_cleaned { [act] + cleaning } else { [act] })
  play(paced(day, :long), lead: lead)
}

test "at any pace, an export has the model's answer, or was hurried and is uncertain" (
  acts: List<(Act, Pause)>,
  batch_size: BatchSize,
  lead: Lead,
) with scenarios {
  play(acts, batch_size, lead)
}

// Days that are drawn at random seldom have all of an empty file, a save and a whole slow export.
fn around_an_empty_file(others: [(u8, Act)]) -> List<Act> {
  var acts: List<Act> = [
    :empty(:first),
    :save(front_small, false),
    :step(:first),
    :step(:first),
    :step(:first),
  ]
  for (at, act) in others { acts.insert(Int(at) % (acts.size + 1), act) }
  acts
}

test "whatever else happens, an export over an empty file has the model's status" (
  others: List<(u8, Act)>,
  lead: Lead,
) with scenarios {
  play(paced(around_an_empty_file(others), :long), lead: lead)
}

test "whenever an empty file is removed or moved aside, the next export has the model's status" (
  leaves_after: u8,
  is_moved: Bool,
  pause: Pause,
  others: List<(u8, Act)>,
) with scenarios {
  leaving: Act = if is_moved { :rename(:first, :spare) } else { :remove(:first) }
  acts = around_an_empty_file([(leaves_after, leaving)] + others)
  play(acts.map(act => (act, if act == leaving { pause } else { :long })))
}

test "no crash makes an export over an empty file current" with scenarios {
  killed = each(0..6)
  acts =
    around_an_empty_file([(u8(killed), :kill_or_start), (u8(each(killed + 1..7)), :kill_or_start)])
  var timed = paced(acts, :long)
  if killed > 0 { timed[killed - 1].1 = each(Pause.all) }
  play(timed)
}

test "an export that's doubted for its empty file's start keeps that reason" with scenarios {
  play(
    paced(around_an_empty_file([(0, :kill_or_start), (0, :kill_or_start)]), :long),
    lead: :five_seconds,
  )
}

test "a restart doesn't change why an export over an empty file is doubted" with scenarios {
  restart: List<Act> = [:kill_or_start, :kill_or_start]
  filling: List<Act> = [
    :empty(:second),
    :empty(:first),
    :export(:spare),
    :duplicate(:spare, :second),
  ]
  play(paced(restart + filling + restart, :long), lead: :five_seconds)
}

test "a temporary file keeps an empty file's start, even if its copy there is lost unread"
    with scenarios {
  emptying: List<Act> = [:empty(:first), :save(front_small, false)]
  loss = each(Act.remove(:first), Act.export(:first), Act.rename(:second, :first))
  play(
    paced(emptying + List.filled(each(0, 2), Act.kill_or_start), :long)
      + paced([:export(:spare)], each(Pause.all))
      + paced([:duplicate(:spare, :first)], :instant)
      + paced([loss, :duplicate(:spare, :first)], each(Pause.all))
  )
}

test "an export that fills an empty file and is lost unread may be a temporary file's copy"
    with scenarios {
  play(
    paced([:empty(:first), :save(front_small, false), :export(:spare)], :long)
      + paced([:export(:first), :remove(:first), :duplicate(:spare, :first)], :instant)
  )
}

test "a file that's open across a restart casts no doubt on a later temporary file" with scenarios {
  restart: List<Act> = [:begin_or_finish(:second), :kill_or_start, :kill_or_start]
  acts: List<Act> = [:step(:first), :step(:first), :begin_or_finish(:second), :step(:first)]
  play(paced(restart + acts, :long))
}

test "no three quick copies or renames pass one bundle off as the other" with scenarios {
  var acts: List<Act> = [:export(:first)]
  for _ in 0..3 {
    (from, to) = each((Slot.first, Slot.second), (Slot.second, Slot.first))
    acts.push(each(Act.duplicate(from, to), Act.rename(from, to)))
  }

  play(paced(acts, :instant))
}

test "whatever becomes of a draft while no watcher runs, it's never two different bundles" (
  spare_as: Listing,
  others: List<(u8, Act)>,
) with scenarios {
  var acts: List<Act> = [
    :save(front_small, false),
    :duplicate(:spare, :first),
    :duplicate(:spare, :second),
    :kill_or_start,
    :relist(:spare, spare_as, in_place: false),
    :remove(:first),
  ]
  for (at, act) in others { acts.insert(Int(at) % (acts.size + 1), act) }
  play(paced([:export(:spare), :kill_or_start] + acts, :long))
}

test "a temporary file that moves on while no watcher runs is judged by where it's found"
    with scenarios {
  play(
    paced(
      [
        :step(:first),
        :step(:first),
        :kill_or_start,
        :step(:first),
        each(Act.duplicate(:first, :second), Act.rename(:first, :second)),
        :kill_or_start,
        :rename(:second, :first),
      ],
      :long,
    )
  )
}

test "a temporary file holds what its bundle was listed with while it was made" with scenarios {
  var acts = List.filled(3, Act.step(:first))
  acts.insert(each(0..=3), :relist(:first, each(Listing.sleeves, none), in_place: false))
  play(paced(acts + [:relist(:first, each(Listing.fronts, :sleeves), in_place: false)], :long))
}

test "an append counts every save since the export was finished or confirmed" with scenarios {
  between: List<Act> = [:save(front_small, false), :confirm(:first), :kill_or_start]
  acts = List.filled_by(4, _ => between[each(0..between.size)])
  play(paced(acts + [:append(:first)], :long))
}

test "a copy of a temporary file that's gone unread may be the bundle it was copied to"
    with scenarios {
  acts: List<Act> = [
    :export(:spare),
    :duplicate(:spare, :first),
    :empty(:spare),
    :rename(:first, :second),
  ]
  play(paced(acts, :instant))
}

test "a copy that's confirmed just after an append to its original has the model's status"
    with scenarios {
  stops = List.filled(each(0, 1), Act.kill_or_start)
  play(paced(stops + [:duplicate(:second, :first), :append(:second), :confirm(:first)], :instant))
}

test "no three quick appends, copies or renames freshen an old export" with scenarios {
  moves: List<Act> = [
    :append(:first),
    :append(:spare),
    :annotate(:first, :spare),
    :annotate(:spare, :first),
    :duplicate(:first, :spare),
    :duplicate(:spare, :first),
    :rename(:first, :spare),
    :rename(:spare, :first),
  ]
  kept: List<Act> = [:duplicate(:first, :spare), :save(front_small, false)]
  play(paced(kept, :long) + paced(List.filled_by(3, _ => moves[each(0..moves.size)]), :instant))
}

test "a quick copy and an append don't freshen an export that the watcher hasn't read yet"
    with scenarios {
  made = each(Slot.spare, Slot.second)
  acts: List<Act> = [:export(made), :save(front_small, false), :duplicate(made, :first)]
  last = each(Act.touch(made), Act.remove(made), Act.append(made))
  play(paced(acts + [:append(:first)], :instant) + paced([last, last], each(Pause.instant, :brief)))
}

test "a temporary file that's copied onto an empty one at once has that one's start"
    with scenarios {
  play([
    (:kill_or_start, :instant),
    (:empty(:second), :brief),
    (:kill_or_start, :long),
    (:export(:spare), :instant),
    (:duplicate(:spare, :second), :long),
  ])
}

test "by any route and at any pace, a temporary file takes an empty file's start" with scenarios {
  moves: List<Act> = [
    :duplicate(:spare, :first),
    :rename(:spare, :first),
    :annotate(:spare, :first),
    :touch(:spare),
    :touch(:first),
    :remove(:spare),
  ]
  acts = [Act.export(:spare)] + List.filled_by(2, _ => moves[each(0..moves.size)])
  play(
    paced([:empty(:first), :save(front_small, false)], :long)
      + acts.map(act => (act, each(Pause.all)))
  )
}

test "an export that has gone counts for nothing, whatever happens next" with scenarios {
  exit =
    each(Act.remove(:first), Act.empty(:first), Act.export(:first), Act.rename(:second, :first))
  next = each(Act.save(front_small, false), Act.begin_or_finish(:spare), Act.touch(:second))
  play(
    paced(each([exit, next], [next, exit]), :long)
      + [(:export_like_one_gone(each(Slot.all)), :long)]
  )
}

test "an append just after a confirmation keeps it, though those bytes were never read"
    with scenarios {
  made = each(Act.annotate(:second, :first), Act.annotate(:first, :first), Act.export(:first))
  play(
    [(:save(front_small, false), :long)]
      + paced([made, :confirm(:first), :append(:first)], :instant)
  )
}

test "an export straight over a slow one may count from that one's beginning" with scenarios {
  play([
    (:begin_or_finish(:first), :instant),
    (:export(:second), :long),
    (:begin_or_finish(:first), each(Pause.all)),
    (:export_like_one_gone(:first), :long),
  ])
}

test "a file that's renamed over another, and later back, hasn't been swapped" with scenarios {
  play([
    (:begin_or_finish(:spare), :long),
    (:rename(:first, :second), :long),
    (:rename(:second, :first), each(Pause.all)),
    (:export_like_one_gone(each(Slot.all)), :long),
  ])
}

test "a copy onto an empty file that nobody saw needn't count against its original" with scenarios {
  acts: List<Act> = [
    :empty(:spare),
    :relist(:second, none, in_place: false),
    :export(:second),
    :kill_or_start,
    :duplicate(:second, :spare),
    :relist(:second, :fronts, in_place: false),
    :relist(:spare, :fronts, in_place: false),
  ]
  play(paced(acts, :long))
}

test "an acceptance counts for any export with that difference, but not for an uncertain one"
    with scenarios {
  moves: List<Act> = [
    :save(front_small, false),
    :export(:first),
    :append(:first),
    :duplicate(:first, :second),
    :mark(0, is_accepted: true),
    :mark(0, is_accepted: false),
    :kill_or_start,
  ]
  accepting: List<Act> = [:save(front_small, false), :mark(0, is_accepted: true)]
  play(paced(accepting + List.filled_by(3, _ => moves[each(0..moves.size)]), :long))
}

test "a watcher and a clean that start together may go in either order" with scenarios {
  play(
    paced([:save(front_small, false), :kill_or_start], :long)
      + [(:kill_or_start, :instant), (:clean, each(Pause.all)), (:touch(:second), :long)]
      + [(:export(:first), :long)],
    lead: each(Lead.all),
  )
}

test "an empty file that leaves as the watcher starts may be missed, but not a moment later"
    with scenarios {
  replacing: List<Act> = [:empty(:first), :remove(:first), :add_or_drop_medium, :export(:first)]
  play(
    [(:kill_or_start, :instant), (:kill_or_start, each(Pause.long, :brief, :instant))]
      + paced(replacing, :instant),
    each(BatchSize.all),
  )
}
