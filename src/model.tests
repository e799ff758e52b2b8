// What the rules in README.md and NOTES.md say of a designer's day. It knows what went into each
// file, and shares no code with the program.
pub table Slot | name: Str {
  first        | "first.pdf"
  second       | "second.pdf"
  spare        | "spare.pdf"
}

pub type Piece = front | sleeve

pub table PatternSize | name: Str {
  small               | "S"
  large               | "L"
}

pub data Spot { piece: Piece, size: PatternSize }

// The sources at one time. Each piece in each size has two shapes, and `altered` have the second.
pub data Sources { altered: Set<Spot> = Set() }

pub fn Sources.master_text(self) -> Text {
  var text = "sizes: {PatternSize.all.map(size => size.name).join(" ")}\n"
  for piece in Piece.all {
    text.add("piece: {piece.name}\n")
    for size in PatternSize.all {
      text.add("[{size.name}] {@altered.has(Spot { piece, size })}\n")
    }
  }

  text
}

pub const list_text = "first.pdf | front | *\nsecond.pdf | * | L"

// Returns the shape of each piece and size that belongs in a bundle.
fn Sources.shapes(self, bundle: Slot) -> Map<Spot, Bool> {
  var shapes = Map<Spot, Bool>()
  for piece in Piece.all {
    for size in PatternSize.all {
      spot = Spot { piece, size }
      if (if bundle == :first { piece == :front } else { size == :large }) {
        shapes[spot] = @altered.has(spot)
      }
    }
  }

  shapes
}

fn listed_as(name: Str) -> Slot? { [Slot.first, :second].first_where(slot => slot.name == name) }

// A bundle's entry in the checklist, with a reason of its own for each piece and size.
pub data Entry { status: Text, reasons: Set<Text> = Set() }

fn entry(status: Str, reason: Str) -> Entry { Entry { status, reasons: Set.of([copy reason]) } }

const unwatched = entry("is uncertain", "the watcher didn't see it being made")

// When a file was made or emptied. Times are counted in saves.
data Start {
  time: Int,
  order: Int,  // which tells apart the starts that have no save between them
  run: Int?,   // the watcher that was running
  is_hurried: Bool,
}

// One account of an export that the rules allow.
data Printout {
  start: Start,
  ended: Int,
  name: Text,              // the one that it was made under
  found_as: Slot? = none,  // the bundle that the watcher first found it as
  is_seen: Bool,
  is_read: Bool = false,
  is_settled: Bool = false,  // the watcher has had all the time that it needs
  has_older_empty: Bool,
  may_have_filled: Bool = false,  // it could have replaced that empty file while nobody watched
}

pub type Model {
  times: List<Sources> = [Sources {}],
  pub readonly pages: Map<Text, Text> = Map(),  // of each file that isn't empty
  empty_since: Map<Text, Start> = Map(),
  // By their pages. There's one account, unless a race with the watcher left a choice of bundle.
  printouts: Map<Text, List<Printout>> = Map(),
  run: Int? = none,
  count: Int = 0,
  is_hurried: Bool = false,
}

pub fn Model.new() -> Model { Model {} }

fn Model.now(self) -> Int { @times.size - 1 }

pub fn Model.today(self) -> Sources { @times[@now()] }

pub fn Model.exists(self, name: Str) -> Bool { @pages.has(name) or @empty_since.has(name) }

fn Model.next_number(edit self) -> Int {
  @count += 1
  @count
}

pub fn Model.save(edit self, sources: Sources) { @times.push(sources) }

pub fn Model.start_watcher(edit self) { @run = @next_number() }

pub fn Model.stop_watcher(edit self) { @run = none }

fn Model.start(edit self) -> Start {
  Start { time: @now(), order: @next_number(), run: @run, is_hurried: @is_hurried }
}

// Whether one watcher has been running ever since.
fn Model.has_watched(self, start: Start) -> Bool { @run is not none and start.run == @run }

pub fn Model.remove(edit self, name: Str) {
  @pages.swap_remove(name)
  @empty_since.swap_remove(name)
}

pub fn Model.empty(edit self, name: Str) {
  start = @empty_since.get(name).map(since => copy since) else @start()
  @remove(name)
  @empty_since[name] = start
}

// Writes a new export, and returns its pages.
pub fn Model.export(edit self, name: Str) -> Text {
  @empty(name)
  start = @empty_since.swap_remove(name) else panic("it was just emptied")
  pages = "export {@next_number()}."
  @pages[name] = pages
  @printouts[pages] = [
    Printout {
      start,
      ended: @now(),
      name,
      is_seen: @has_watched(start),
      has_older_empty: @empty_since.any((_, empty) => empty.order < start.order),
    },
  ]
  pages
}

pub fn Model.duplicate(edit self, from: Str, to: Str) {
  pages = copy @pages[from]
  if @empty_since.swap_remove(to) is some(empty) {
    @printouts[pages] = @printouts[pages].map(printout => @put_on(printout, empty))
  }

  @pages[to] = pages
}

pub fn Model.rename(edit self, from: Str, to: Str) {
  if @empty_since.get(from).map(since => copy since) is some(start) {
    @empty(to)
    if start.order < @empty_since[to].order { @empty_since[to] = start }
  } else {
    @duplicate(from, to)
    for edit printout in @printouts[@pages[to]] {
      if not printout.is_read and listed_as(printout.name) is none { printout.name = to }
    }
  }

  @remove(from)
}

// A new export that takes an empty file's place began no later than that did.
fn Model.put_on(self, printout: Printout, empty: Start) -> Printout {
  is_old = printout.found_as is not none
    or listed_as(printout.name) is not none
    or printout.start.order < empty.order
  if is_old { return printout }

  is_seen =
    empty.run == printout.start.run and (empty.time == printout.start.time or @has_watched(empty))
  Printout { ..printout, start: empty, is_seen: printout.is_seen and is_seen, is_settled: false }
}

fn Model.slots_with(self, pages: Str) -> List<Slot> {
  Slot.all.filter(slot => listed_as(slot.name) is not none and @pages.get(slot.name) == pages)
}

// Returns what an export may be once the watcher has caught up with it.
fn Model.caught_up(self, pages: Str, printout: Printout) -> List<Printout> {
  read = Printout { ..printout, is_read: true }
  slots = @slots_with(pages)
  if printout.found_as is not none or slots.is_empty() { return [read] }
  slots.map(slot => Printout { ..read, found_as: listed_as(printout.name) else slot })
}

pub table Pause | time: Duration {
  instant       | 0s
  brief         | 200ms
  long          | 2s
}

pub fn Model.pause(edit self, pause: Pause) {
  @is_hurried = pause != :long
  for _, edit start in @empty_since { start.is_hurried = start.is_hurried or @is_hurried }
  for pages in @printouts.keys() {
    var accounts = List<Printout>()
    for printout in @printouts[pages] {
      for account in @after(pause, pages, printout) { accounts.push_unique(account) }
    }

    @printouts[pages] = accounts
  }
}

fn Model.after(self, pause: Pause, pages: Str, take printout: Printout) -> List<Printout> {
  if pause == :long {
    printout.is_settled = true
  } else if not printout.is_settled {
    printout.start.is_hurried = true
  }

  if @run is none {
    if printout.has_older_empty and printout.found_as is none { printout.may_have_filled = true }
    return [Printout { ..printout, is_read: true }]
  }

  if pause == :long { return @caught_up(pages, printout) }
  if pause == :instant and not printout.is_read { return [printout] }
  [printout, Printout { ..printout, is_read: true }] + @caught_up(pages, printout)
}

fn Model.entry_for(self, printout: Printout, slot: Slot) -> Entry {
  if not printout.is_seen { return unwatched }
  bundle = listed_as(printout.name) else (printout.found_as else slot)
  held = @times[printout.start.time..printout.ended + 1].map(sources => sources.shapes(bundle))
  wanted = @today().shapes(slot)
  var reasons = Set<Text>(), is_overlapped = false
  for piece in Piece.all {
    for size in PatternSize.all {
      spot = Spot { piece, size }
      (had, needs) = (held[0].get(spot), wanted.get(spot))
      if held.any(shapes => shapes.get(spot) != had) {
        is_overlapped = true
        reasons.add("{piece.name} changed in {size.name} during the export")
      } else if had != needs {
        verb = if had is none {
          "must be added"
        } else if needs is none {
          "must be dropped"
        } else {
          "changed"
        }

        reasons.add("{piece.name} {verb} in {size.name}")
      }
    }
  }

  if reasons.is_empty() { return Entry { status: "is current" } }
  Entry { status: if is_overlapped { "is uncertain" } else { "is stale" }, reasons }
}

// Only an export that was made in a hurry may be uncertain when the model knows better.
fn Model.allows(self, printout: Printout, slot: Slot, printed: Entry) -> Bool {
  printed == @entry_for(printout, slot)
    or (printout.start.is_hurried and printed.status == "is uncertain")
    or (printout.may_have_filled and printed == unwatched)
}

// Compares a whole checklist. Where there was a choice of accounts, it has to keep to its choice.
pub fn Model.check(edit self, printed: Map<Slot, Entry>) {
  for slot, found in printed {
    pages = copy @pages.get(slot.name) else {
      expect found
        == if @exists(slot.name) {
          entry("is missing", "the file is empty")
        } else {
          Entry { status: "is missing" }
        }

      continue
    }

    accounts = @printouts[pages].filter(printout => @allows(printout, slot, found))
    if accounts.is_empty() {
      expect (slot, found) == (slot, @entry_for(@printouts[pages][0], slot))
    }

    @printouts[pages] = accounts
  }
}
