// What the rules in README.md and NOTES.md say of a designer's day. It knows what went into each
// file, and shares no code with the program.
pub table Slot | name: Str {
  first        | "first.pdf"
  second       | "a4/second.pdf"
  spare        | "spare.pdf"
}

pub type Piece = front | sleeve | cuff

pub table PatternSize | name: Str {
  small               | "S"
  medium              | "M"
  large               | "L"
}

pub data Spot { piece: Piece, size: PatternSize }

pub table Listing | text: Str {
  fronts          | "front | *"
  all_large       | "* | L"
  sleeves         | "sleeve | S..L"
  cuffs           | "cuff, front | M"
}

table takes_in(listing: Listing, piece: Piece, size: PatternSize) -> Bool {
  :fronts    | :front          | _       => true
  :all_large | _               | :large  => true
  :sleeves   | :sleeve         | _       => true
  :cuffs     | :cuff or :front | :medium => true
  _          | _               | _       => false
}

// The sources at one time. Each piece in each size has two shapes, and `altered` have the second.
pub data Sources {
  altered: Set<Spot> = Set(),
  has_cuff: Bool = false,
  has_medium: Bool = false,
  listings: Map<Slot, Listing> = Map.of_pairs([(:first, :fronts), (:second, :all_large)]),
}

fn Sources.pieces(self) -> List<Piece> { Piece.all.filter(piece => piece != :cuff or @has_cuff) }

pub fn Sources.sizes(self) -> List<PatternSize> {
  PatternSize.all.filter(size => size != :medium or @has_medium)
}

pub fn Sources.master_text(self) -> Text {
  var text = "sizes: {@sizes().map(size => size.name).join(" ")}\n"
  for piece in @pieces() {
    text.add("piece: {piece.name}\n")
    for size in @sizes() {
      text.add("[{size.name}] {@altered.has(Spot { piece, size })}\n")
    }
  }

  text
}

pub fn Sources.list_text(self) -> Text {
  @listings.map((slot, listing) => "{slot.name} | {listing.text}\n").join("")
}

// Returns the shape of each piece and size that a listing takes in.
fn Sources.shapes(self, listing: Listing) -> Map<Spot, Bool> {
  var shapes = Map<Spot, Bool>()
  for piece in @pieces() {
    for size in @sizes() {
      spot = Spot { piece, size }
      if takes_in(listing, piece, size) { shapes[spot] = @altered.has(spot) }
    }
  }

  shapes
}

fn Sources.lacks(self, listing: Listing) -> Set<Text> {
  var reasons = Set<Text>()
  if listing == :cuffs and not @has_cuff { reasons.add("the master has no piece cuff") }
  if listing == :cuffs and not @has_medium { reasons.add("the master has no size M") }
  reasons
}

fn Sources.listed_as(self, name: Str) -> Slot? {
  @listings.keys().first_where(slot => slot.name == name)
}

// A bundle's entry in the checklist, with a reason of its own for each piece and size.
pub data Entry {
  status: Text,
  reasons: Set<Text> = Set(),
  has_differences: Bool = false,  // `changes` says that it's affected
}

fn entry(status: Str, reason: Str) -> Entry { Entry { status, reasons: Set.of([copy reason]) } }

const unwatched = "the watcher didn't see it being made"
const twin = "it has the same bytes as a different bundle"

// When a file was made or emptied, less the lead. Times are counted in saves.
data Start {
  time: Int,
  order: Int,                 // which tells apart the starts that have no save between them
  at: MonotonicTime,          // whatever the lead
  run: Int?,                  // the watcher that was running
  is_too_soon: Bool = false,  // the lead reaches back to before that watcher started
  is_hurried: Bool = false,
}

// An empty file that has been removed or moved aside.
data Vacancy { name: Text, start: Start, left_at: MonotonicTime, run: Int? }

// One account of an export that the rules allow.
data Printout {
  start: Start,
  ended: Int,
  last_run: Int?,                     // the watcher that was running when it was finished
  name: Text,                         // the one that it was made under
  found_as: (Slot, Listing)? = none,  // the bundle that the watcher first found it as
  doubts: Set<Text> = Set(),          // the checklist gives one of these
  is_read: Bool = false,
  is_settled: Bool = false,  // the watcher has had all the time that it needs
  saw_hurry: Bool = false,   // since it was finished, which matters if it's added to
  has_older_empty: Bool = false,
  empty_names: Set<Text> = Set(),  // of those that were there when it was made, or had just left
  may_have_filled: Bool = false,   // it could have replaced that empty file while nobody watched
  // Its start and doubts before it did so. They may still hold under the name it was made with.
  before_filling: (Start, Set<Text>)? = none,
}

pub type Model {
  pub readonly lead: Duration,
  times: List<Sources> = [Sources {}],
  saved_at: List<MonotonicTime> = [],
  pub readonly pages: Map<Text, Text> = Map(),  // of each file that isn't empty
  // The latest export that had gone by the last long pause, with all those that it begins with.
  pub readonly long_gone: Text = "",
  empty_since: Map<Text, Start> = Map(),
  vacancies: List<Vacancy> = [],
  just_filled: Set<Text> = Set(),  // files that were empty, and may not have been read since
  // By their pages. There's one account, unless a race with the watcher left a choice of bundle.
  printouts: Map<Text, List<Printout>> = Map(),
  accepted: Set<(Spot, Bool)> = Set(),  // changes from this shape to the other
  run: Int? = none,
  started_at: MonotonicTime = MonotonicTime.distant_past(),
  hurried_at: MonotonicTime = MonotonicTime.distant_past(),
  is_hurrying: Bool = false,  // there's been a shorter pause since the last long one
  count: Int = 0,
  count_at_long_pause: Int = 0,
}

pub fn Model.new(lead: Duration) -> Model { Model { lead } }

fn Model.now(self) -> Int { @times.size - 1 }

pub fn Model.today(self) -> Sources { @times[@now()] }

pub fn Model.exists(self, name: Str) -> Bool { @pages.has(name) or @empty_since.has(name) }

fn Model.next_number(edit self) -> Int {
  @count += 1
  @count
}

pub fn Model.save(edit self, sources: Sources) {
  @times.push(sources)
  @saved_at.push(Clock.monotonic())
}

pub fn Model.start_watcher(edit self) { (@run, @started_at) = (@next_number(), Clock.monotonic()) }

pub fn Model.stop_watcher(edit self) { @run = none }

fn Model.start(edit self) -> Start {
  // A save that's too near this moment to call is only found in a hurry.
  since = Clock.monotonic() - @lead + 100ms
  Start {
    time: @saved_at.count(saved => saved <= since),
    order: @next_number(),
    at: Clock.monotonic(),
    run: @run,
    is_too_soon: @started_at > since,
    is_hurried: @hurried_at > since - 500ms,
  }
}

// Whether one watcher has been running ever since.
fn Model.has_watched(self, start: Start) -> Bool { @run is not none and start.run == @run }

fn doubts_about(start: Start, is_watched: Bool) -> Set<Text> {
  if is_watched and not start.is_too_soon { Set() } else { Set.of([copy unwatched]) }
}

// If what filled an empty file is gone unread, it could have been a copy of any temporary file.
fn Model.disturb(edit self, name: Str) {
  if not @just_filled.swap_remove(name) { return }
  for _, edit accounts in @printouts {
    for edit printout in accounts {
      if printout.has_older_empty and printout.found_as is none { printout.start.is_hurried = true }
    }
  }
}

pub fn Model.remove(edit self, name: Str) {
  // A watcher that was started in this very instant may not be watching yet.
  is_watching = @run is not none and Clock.monotonic() - @started_at >= Pause.brief.time
  if @empty_since.get(name) is some(start) and is_watching {
    @vacancies.push(Vacancy { name, start, left_at: Clock.monotonic(), run: @run })
  }

  @clear(name)
}

// Under a second is never enough. Any wait from there to two seconds is a hurry.
fn Vacancy.counts_against(self, export: Start) -> Bool {
  @start.order < export.order and export.at - @left_at < 1s
}

// Returns the start of a new export that takes a name, and so uses up the empty files that had it.
// A watcher that has been restarted knows only those in `remembered`.
fn Model.take_name(edit self, name: Str, own: Start, remembered: Set<Text> = Set()) -> Start {
  is_taken = @vacancies.map(one => one.name == name and one.start.order < own.order)
  var start = own
  for at in reverse 0..is_taken.size {
    if not is_taken[at] { continue }
    vacancy = @vacancies.remove(at)
    if vacancy.counts_against(own) and (vacancy.run == @run or remembered.has(name)) {
      start = Start { ..vacancy.start, order: own.order, at: own.at, is_hurried: start.is_hurried }
    }
  }

  start
}

fn Model.clear(edit self, name: Str) {
  @disturb(name)
  @pages.swap_remove(name)
  @empty_since.swap_remove(name)
}

pub fn Model.empty(edit self, name: Str) {
  start = @empty_since.get(name).map(since => copy since) else @start()
  @clear(name)
  @empty_since[name] = start
}

// Empties a file that's about to be written, and returns when that write counts as beginning.
fn Model.begin_writing(edit self, name: Str) -> Start {
  was_empty = @empty_since.has(name)
  @empty(name)
  if was_empty { @just_filled.add(name) }
  @empty_since.swap_remove(name) else panic("it was just emptied")
}

// Writes a new export, and returns its pages.
pub fn Model.export(edit self, name: Str, heading: Str = "") -> Text {
  // Writing over a slow export that has only just ended looks like a second pass of it, and that
  // may have begun while the heading was still there.
  may_be_append = not heading.is_empty()
    and @pages.get(name) is some(had)
    and @printouts[had].any(one => not one.is_settled and one.start.order <= @count_at_long_pause)
  start = @take_name(name, @begin_writing(name))
  empty_names = Set.of(
    @empty_since.filter_map((file, empty) => {
      if empty.order < start.order { copy file } else { none }
    }) + @vacancies.filter(one => one.counts_against(start)).map(one => copy one.name)
  )

  pages = "{heading}export {@next_number()}."
  @pages[name] = pages
  @printouts[pages] = [
    Printout {
      start,
      ended: @now(),
      last_run: @run,
      name,
      doubts: doubts_about(start, @has_watched(start)),
      has_older_empty: not empty_names.is_empty(),
      empty_names,
    },
  ]
  if may_be_append { @printouts[pages].extend(@added_to(heading, start)) }
  pages
}

// Returns the bytes to add.
pub fn Model.append(edit self, name: Str) -> Text {
  if @pages.has(name) { @annotate(name, name) } else { @export(name) }
}

// Writes an export again with a note, and returns that. It's part of the export, which thus ends
// now.
pub fn Model.annotate(edit self, from: Str, to: Str) -> Text {
  before = copy @pages[from]
  pass = @begin_writing(to)
  note = " note {@next_number()}."
  @pages[to] = before + note
  @printouts[before + note] = @added_to(before, pass)
  note
}

fn Model.added_to(self, pages: Str, pass: Start) -> List<Printout> {
  @printouts[pages].map(printout => Printout {
    ..printout,
    start: Start {
      ..printout.start,
      time: min(printout.start.time, pass.time),
      is_hurried: printout.start.is_hurried or pass.is_hurried or printout.saw_hurry,
    },
    ended: @now(),
    last_run: @run,
    doubts: printout.doubts.union(
      doubts_about(pass, @has_watched(pass) and printout.last_run == @run)
    ),
    is_settled: false,
    before_filling: none,
  })
}

// Returns whether it can be confirmed. Her word goes for its copies too.
pub fn Model.confirm(edit self, slot: Slot) -> Bool {
  listing = @today().listings.get(slot) else return false
  pages = copy @pages.get(slot.name) else return false
  confirmed = Printout {
    start: Start { time: @now(), order: @next_number(), at: Clock.monotonic(), run: @run },
    ended: @now(),
    last_run: @run,
    name: slot.name,
    found_as: (slot, listing),
    is_read: true,
    is_settled: true,
  }

  @printouts[pages] = [confirmed]

  // An append to another copy may not have been read yet, and then it counts as coming after this.
  for longer, edit accounts in @printouts {
    is_racing = @run is not none
      and accounts.any(account => not account.is_settled and account.last_run == @run)
    if longer.starts_with(pages) and is_racing {
      accounts.push(Printout { ..confirmed, start: Start { ..confirmed.start, is_hurried: true } })
    }
  }

  true
}

pub fn Model.mark(edit self, spot: Spot, exported_shape: Bool, is_accepted: Bool) {
  change = (spot, exported_shape)
  if is_accepted { @accepted.add(change) } else { @accepted.swap_remove(change) }
}

fn Model.place(edit self, pages: Str, name: Str) {
  @disturb(name)
  if @empty_since.swap_remove(name) is some(empty) {
    @just_filled.add(name)
    @printouts[pages] = @printouts[pages].map(printout => @put_on(printout, empty))
  }

  if @printouts[pages].filter(printout => @is_draft(printout)).first() is some(draft) {
    start = @take_name(name, draft.start, draft.empty_names)
    if start != draft.start {
      @printouts[pages] = @printouts[pages].map(printout => @put_on(printout, start))
    }
  }

  @pages[name] = pages
}

// A temporary file that gets a name before it's read was made under that name.
fn Model.named(self, pages: Str, name: Str) -> List<Printout> {
  @printouts[pages].map(printout => {
    is_temporary = not printout.is_read and not @was_listed(printout)
    Printout { ..printout, name: if is_temporary { name } else { printout.name } }
  })
}

pub fn Model.duplicate(edit self, from: Str, to: Str) {
  pages = copy @pages[from]
  @place(pages, to)

  // The original may be gone before it's read, and then the copy stands for it.
  for account in @named(pages, to) { @printouts[pages].push_unique(account) }
}

pub fn Model.rename(edit self, from: Str, to: Str) {
  if @empty_since.get(from).map(since => copy since) is some(start) {
    @empty(to)
    if start.order < @empty_since[to].order { @empty_since[to] = start }
  } else {
    pages = copy @pages[from]
    @place(pages, to)
    @printouts[pages] = @named(pages, to)
    if @just_filled.swap_remove(from) { @just_filled.add(to) }
  }

  @remove(from)
}

// Whether it was made under a bundle's name.
fn Model.was_listed(self, printout: Printout) -> Bool {
  @times[printout.ended].listed_as(printout.name) is not none
}

// Whether it has yet to be a bundle.
fn Model.is_draft(self, printout: Printout) -> Bool {
  printout.found_as is none and not @was_listed(printout)
}

// A new export that takes an empty file's place began no later than that did.
fn Model.put_on(self, printout: Printout, empty: Start) -> Printout {
  if not @is_draft(printout) or printout.start.order < empty.order { return printout }

  is_no_earlier = empty.run == printout.start.run
    and empty.time == printout.start.time
    and empty.is_too_soon == printout.start.is_too_soon
  doubts = printout.doubts.union(doubts_about(empty, is_no_earlier or @has_watched(empty)))
  before_filling = if @run is none {
    printout.before_filling else (printout.start, printout.doubts)
  } else {
    none
  }

  Printout { ..printout, start: empty, doubts, before_filling, is_settled: false }
}

fn Model.slots_with(self, pages: Str) -> List<Slot> {
  @today().listings.keys().filter(slot => @pages.get(slot.name) == pages)
}

// Returns the bundle that an export is taken for, if it's first found now, in this slot.
fn Model.find(self, printout: Printout, slot: Slot) -> (Slot, Listing) {
  bundle = @today().listed_as(printout.name) else slot
  (bundle, @today().listings[bundle])
}

fn Model.parts_of(self, slot: Slot) -> Set<Spot> {
  Set.of(@today().shapes(@today().listings[slot]).keys())
}

// Whether it's there as bundles that differ, and nothing shows which it was first.
fn Model.is_ambiguous(self, pages: Str, printout: Printout) -> Bool {
  slots = @slots_with(pages)
  printout.doubts.is_empty()
    and printout.found_as is none
    and @times[printout.start.time].listed_as(printout.name) is none
    and @today().listed_as(printout.name) is none
    and slots.any(slot => @parts_of(slot) != @parts_of(slots[0]))
}

// Returns what an export may be once the watcher has caught up with it.
fn Model.caught_up(self, pages: Str, printout: Printout) -> List<Printout> {
  read = Printout { ..printout, is_read: true }
  slots = @slots_with(pages)
  if printout.found_as is not none or slots.is_empty() { return [read] }
  as_one = slots.map(slot => Printout { ..read, found_as: @find(printout, slot) })
  if not @is_ambiguous(pages, printout) { return as_one }

  // In a hurry, the watcher may have seen it get one of the names first.
  doubted = Printout { ..read, doubts: Set.of([copy twin]) }
  if @is_hurrying { as_one + [doubted] } else { [doubted] }
}

pub table Pause | time: Duration {
  instant       | 0s
  brief         | 200ms
  long          | 2s
}

pub fn Model.pause(edit self, pause: Pause) {
  if pause == :long or @run is none { @just_filled.clear() }
  if pause != :long {
    (@hurried_at, @is_hurrying) = (Clock.monotonic(), true)
    for _, edit start in @empty_since { start.is_hurried = true }
  } else {
    gone =
      @printouts.keys().filter(pages => not @pages.any((_, present) => pages.starts_with(present)))
    @long_gone = gone.last() else ""
    @count_at_long_pause = @count
  }

  for pages in @printouts.keys() {
    var accounts = List<Printout>()
    for printout in @printouts[pages] {
      for account in @after(pause, pages, printout) { accounts.push_unique(account) }
    }

    @printouts[pages] = accounts
  }

  if pause == :long { @is_hurrying = false }
}

fn Model.after(self, pause: Pause, pages: Str, take printout: Printout) -> List<Printout> {
  if pause == :long {
    printout.is_settled = true
  } else if printout.is_settled {
    printout.saw_hurry = true
  } else {
    printout.start.is_hurried = true
  }

  if @run is none {
    if printout.has_older_empty and printout.found_as is none { printout.may_have_filled = true }
    return [Printout { ..printout, is_read: true }]
  }

  if pause == :long { return @caught_up(pages, printout) }
  if pause == :instant and not printout.is_read { return [printout] }
  [printout, Printout { ..printout, is_read: true }] + @caught_up(pages, printout)
}

fn Model.entry_for(self, printout: Printout, slot: Slot) -> Entry {
  if printout.doubts.keys().first() is some(doubt) { return entry("is uncertain", doubt) }
  if @is_ambiguous(@pages[slot.name], printout) { return entry("is uncertain", twin) }

  // It holds what its bundle was listed with at the time, or else when it was found.
  (bundle, when_found) = printout.found_as else @find(printout, slot)
  held = @times[printout.start.time..printout.ended + 1].map(sources => {
    sources.shapes(
      sources.listings.get(sources.listed_as(printout.name) else bundle) else when_found
    )
  })

  wanted = @today().shapes(@today().listings[slot])
  var reasons = Set<Text>(), is_overlapped = false
  var harmless = Set<Text>(), has_differences = false
  for piece in Piece.all {
    for size in PatternSize.all {
      spot = Spot { piece, size }
      (had, needs) = (held[0].get(spot), wanted.get(spot))
      if held.any(shapes => shapes.get(spot) != had) {
        is_overlapped = true
        reasons.add("{piece.name} changed in {size.name} during the export")
      } else if had != needs {
        verb = if had is none {
          "must be added"
        } else if needs is none {
          "must be dropped"
        } else {
          "changed"
        }

        reason = "{piece.name} {verb} in {size.name}"
        reasons.add(reason)
        if had is some(shape) and needs is not none {
          has_differences = true
          if @accepted.has((spot, shape)) { harmless.add(reason) }
        }
      }
    }
  }

  if is_overlapped { return Entry { status: "is uncertain", reasons } }
  reasons.remove_all(harmless)
  Entry {
    status: if reasons.is_empty() { "is current" } else { "is stale" },
    reasons,
    has_differences,
  }
}

// Only an export that was made in a hurry may be uncertain when the model knows better.
fn Model.allows(self, printout: Printout, slot: Slot, printed: Entry) -> Bool {
  printed == @entry_for(printout, slot)
    or (printout.start.is_hurried
      and printed.status == "is uncertain"
      and not printed.has_differences)
    or printout.doubts.any(doubt => printed == entry("is uncertain", doubt))
    or (printout.may_have_filled and printed == entry("is uncertain", unwatched))
    or (slot.name == printout.name
      and printout.before_filling is some((start, doubts))
      and @allows(Printout { ..printout, start, doubts, before_filling: none }, slot, printed))
}

// Compares a whole checklist. Where there was a choice of accounts, it has to keep to its choice.
pub fn Model.check(edit self, printed: Map<Slot, Entry>) {
  // Whatever the rules say, the same pages can't be right for two different bundles.
  current = printed.keys().filter(slot => printed[slot].status == "is current")
  for slot in current {
    for other in current.filter(one => @pages.get(one.name) == @pages.get(slot.name)) {
      expect @parts_of(other) == @parts_of(slot)
    }
  }

  for slot, found in printed {
    lacking = @today().lacks(@today().listings[slot])
    if not lacking.is_empty() {
      expect found == Entry { status: "can't be checked", reasons: lacking }
      continue
    }

    pages = copy @pages.get(slot.name) else {
      expect found
        == if @exists(slot.name) {
          entry("is missing", "the file is empty")
        } else {
          Entry { status: "is missing" }
        }

      continue
    }

    accounts = @printouts[pages].filter(printout => @allows(printout, slot, found))
    if accounts.is_empty() {
      expect (slot, found) == (slot, @entry_for(@printouts[pages][0], slot))
    }

    @printouts[pages] = accounts
  }
}
