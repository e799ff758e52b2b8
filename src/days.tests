// These tests play a designer's day against the real watcher, and against a model that knows what
// went into each file. The master has three parts that vary, each between two shapes.
import file_details
import io
import system { FileTime }
import unix { Watch }
import server/scenarios { HostProcess, main_host, run_command, start_command, wait, write_file }
import ./batches { Batches, BatchSize }
import ./main

table Slot | name: Str    | parts: Int {
  first    | "first.pdf"  | 0b011
  second   | "second.pdf" | 0b110
  spare    | "spare.pdf"  | 0
}

table Bundle | slot: Slot {
  first      | :first
  second     | :second
}

table Edit     | part: Int {
  front_small  | 0b001
  front_large  | 0b010
  sleeve_large | 0b100
}

table Pause | time: Duration {
  instant   | 0s
  brief     | 200ms
  long      | 2s
}

type Act =
  | save(Edit, in_place: Bool)
  | export(Bundle)
  | begin_or_finish(Bundle)  // a slow export, by way of a temporary file
  // another, which makes, fills and renames its file in steps, and closes it each time
  | step(Bundle)
  | empty(Slot)
  | duplicate(from: Slot, to: Slot)
  | rename(from: Slot, to: Slot)
  | touch(Slot)
  | remove(Slot)
  | kill_or_start

const day_bundles = "first.pdf | front | *\nsecond.pdf | * | L"

fn master_with(shapes: Int) -> Text {
  "sizes: S L\npiece: front\n[S] {shapes & 1}\n[L] {shapes & 2}\npiece: sleeve\n[L] {shapes & 4}"
}

// An export that was recorded under a temporary name is the bundle that the watcher first finds it
// as. That can be either one, if it's renamed or copied again before then.
type Naming = found | not_yet_found | either

// Times are counted in saves.
data Printout { made_for: Slot, began: Int, ended: Int, naming: Naming = :found }

type Day {
  shapes: List<Int> = [0],  // the master at each time
  files: Map<Slot, Printout> = Map(),
  slow: (io.File, Printout)? = none,
  stepwise: (Printout, Bool)? = none,  // with whether it has its pages
  empty_since: Map<Slot, Int> = Map(),
  exports: Int = 0,
  watcher: HostProcess?,
}

fn path_of(slot: Slot) -> Path { "day/exports/{slot.name}" }

fn write_in_place(path: Path, bytes: [u8]) {
  file = io.open_to_write(path, durable: false)
  file.resize(0)
  file.add(bytes)
}

fn Day.now(self) -> Int { @shapes.size - 1 }

fn Day.new_printout(self, bundle: Bundle) -> Printout {
  Printout { made_for: bundle.slot, began: @now(), ended: @now() }
}

fn Day.new_pages(edit self) -> Text {
  @exports += 1
  "export {@exports}."
}

// Puts a new export in its place. It began no later than an empty file that's there.
fn Day.deliver(edit self, printout: Printout) {
  began = min(printout.began, @empty_since.swap_remove(printout.made_for) else printout.began)
  @files[printout.made_for] = Printout { ..printout, began }
}

fn Day.make_empty(edit self, slot: Slot, since: Int) {
  @files.swap_remove(slot)
  @empty_since[slot] = min(since, @empty_since.get(slot) else since)
}

fn Day.act(edit self, act: Act) {
  if act is :duplicate(from, to) | :rename(from, to)
      and from != to
      and @files.get(from)?.naming == :not_yet_found {
    @files[from].naming = :either
  }

  match act {
    :save(change, in_place) => {
      @shapes.push(@shapes[@now()] ^ change.part)
      text = master_with(@shapes[@now()])
      if in_place {
        write_in_place("day/master.txt", text)
      } else {
        io.save("day/master.txt", text)
      }
    }
    :export(bundle) => {
      write_in_place(path_of(bundle.slot), @new_pages())
      @deliver(@new_printout(bundle))
    }
    :begin_or_finish(bundle) => if @slow.take() is some((file, printout)) {
      file.add(@new_pages())
      io.rename("day/exports/slow.part", path_of(printout.made_for))
      @deliver(Printout { ..printout, ended: @now() })
    } else {
      @slow = (io.create_new("day/exports/slow.part", none), @new_printout(bundle))
    }
    :step(bundle) => match @stepwise.take() {
      none => {
        write_in_place("day/exports/steps.part", [])
        @stepwise = (@new_printout(bundle), false)
      }
      some((printout, false)) => {
        write_in_place("day/exports/steps.part", @new_pages())
        @stepwise = (Printout { ..printout, ended: @now() }, true)
      }
      some((printout, true)) => {
        io.rename("day/exports/steps.part", path_of(printout.made_for))
        @deliver(Printout { ..printout, naming: :not_yet_found })
      }
    }
    :empty(slot) => {
      write_in_place(path_of(slot), [])
      @make_empty(slot, @now())
    }
    :duplicate(from, to) => if from != to and @files.has(from) {
      write_in_place(path_of(to), io.read(path_of(from)))
      @files[to] = @files[from]
      @empty_since.swap_remove(to)
    }
    :rename(from, to) => if from != to and @files.swap_remove(from) is some(printout) {
      io.rename(path_of(from), path_of(to))
      @files[to] = printout
      @empty_since.swap_remove(to)
    } else if from != to and @empty_since.swap_remove(from) is some(since) {
      io.rename(path_of(from), path_of(to))
      @make_empty(to, since)
    }
    :touch(slot) => if @files.has(slot) or @empty_since.has(slot) {
      file_details.set_times(path_of(slot), FileTime.of(Clock.now()), FileTime.of(Clock.now()))
    }
    :remove(slot) => {
      io.remove(path_of(slot))
      @files.swap_remove(slot)
      @empty_since.swap_remove(slot)
    }
    :kill_or_start => if @watcher.take() is some(running) {
      running.signal(:kill)
    } else {
      @watcher = start_command("watch day")
    }
  }
}

fn Day.truth(self, slot: Slot, printed: Str) -> Str {
  printout = @files.get(slot) else return "missing"
  if printout.naming == :either {
    for bundle in Bundle.all {
      status = @status(slot, Printout { ..printout, made_for: bundle.slot })
      if status == printed { return status }
    }
  }

  @status(slot, printout)
}

fn Day.status(self, slot: Slot, printout: Printout) -> Str {
  held = @shapes[printout.began..printout.ended + 1].map(shapes => shapes & printout.made_for.parts)
  if held.any(shapes => shapes != held[0]) { return "uncertain" }
  if printout.made_for == slot and held[0] == (@shapes[@now()] & slot.parts) {
    "current"
  } else {
    "stale"
  }
}

fn status_in(checklist: Str, slot: Slot) -> Text {
  (_, some(rest)) = checklist.cut_text("[ ] {slot.name} is ") else return "current"
  copy rest.cut('\n').0
}

// Plays the acts, and passes `check` each bundle's true status and the one that's printed.
fn play(acts: [(Act, Pause)], batch_size: BatchSize, check: fn(Str, Str)) {
  files: List<(Str, [u8])> = [("day/contents.txt", day_bundles.bytes), ("day/exports/notes", [])]
  scenarios.run(
    () => with Watch = Batches.of(batch_size) { main.main() },
    autostart: false,
    files: files,
    () => {
      write_file("day/master.txt", master_with(0))
      var day = Day { watcher: start_command("watch day") }
      wait(2s)
      opening: List<(Act, Pause)> = [(:export(:first), :instant), (:export(:second), :long)]
      for (act, pause) in opening + acts {
        main_host().run_function(() => day.act(act) catch e { panic("{e}") })
        if pause != :instant { wait(pause.time) }
        if pause != :long { continue }

        listed = run_command("list day").stdout
        expect listed.contains("Current: ")
        if day.watcher is some(running) {
          expect running.stdout().ends_with("==\n{listed}\n")
          for _, edit printout in day.files {
            if printout.naming == :not_yet_found { printout.naming = :found }
          }
        }

        for bundle in Bundle.all {
          printed = status_in(listed, bundle.slot)
          check(day.truth(bundle.slot, printed), printed)
        }
      }

      wait(2s)
      listed = run_command("list day").stdout
      for bundle in Bundle.all {
        printed = status_in(listed, bundle.slot)
        check(day.truth(bundle.slot, printed), printed)
      }
    },
  )
}

test "at a person's pace, every status is the model's" (acts: List<Act>, batch_size: BatchSize)
    with scenarios {
  unhurried = acts.filter(act => act is not :kill_or_start).map(act => (act, Pause.long))
  play(unhurried, batch_size, (truth, printed) => { expect printed == truth })
}

test "at any pace, and through crashes, nothing outdated is current" (
  acts: List<(Act, Pause)>,
  batch_size: BatchSize,
) with scenarios {
  play(acts, batch_size, (truth, printed) => { expect printed == truth or printed == "uncertain" })
}

// Days that are drawn at random seldom have all of an empty file, a save and a whole slow export.
fn around_an_empty_file(others: [(u8, Act)]) -> List<Act> {
  var acts: List<Act> = [
    :empty(:first),
    :save(:front_small, false),
    :step(:first),
    :step(:first),
    :step(:first),
  ]
  for (at, act) in others { acts.insert(Int(at) % (acts.size + 1), act) }
  acts
}

test "whatever else happens, an export over an empty file has the model's status" (
  others: List<(u8, Act)>,
) with scenarios {
  has_crash = others.any(((_, act)) => act is :kill_or_start)
  play(around_an_empty_file(others).map(act => (act, Pause.long)), :many, (truth, printed) => {
    expect printed == truth or (has_crash and printed == "uncertain")
  })
}

test "no crash makes an export over an empty file current" with scenarios {
  killed = each(0..6)
  acts =
    around_an_empty_file([(u8(killed), :kill_or_start), (u8(each(killed + 1..7)), :kill_or_start)])
  var paced = acts.map(act => (act, Pause.long))
  if killed > 0 { paced[killed - 1].1 = each(Pause.all) }
  play(paced, :many, (truth, printed) => { expect printed == truth })
}

test "no three quick copies or renames pass one bundle off as the other" with scenarios {
  var acts: List<Act> = [:export(:first)]
  for _ in 0..3 {
    (from, to) = each((Slot.first, Slot.second), (Slot.second, Slot.first))
    acts.push(each(Act.duplicate(from, to), Act.rename(from, to)))
  }

  play(acts.map(act => (act, Pause.instant)), :many, (truth, printed) => {
    expect printed == truth or printed == "uncertain"
  })
}
