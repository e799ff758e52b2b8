// These tests edit a master, and compare `changes` and `list` with a plain model of the rules for
// differences. It keeps whole lines, where the program has fingerprints. It uses the program only
// for the fewest edits and for words, which have their own tests.
import server/scenarios { CommandResult, run_command, write_file }
import ./edits
import ./main
import ./master { Part }
import ./wording

type Place = common | front | sleeve
type Tag = small | large | both
type Word = cut | fold

data Line { place: Place, tag: Tag?, word: Word }

// The extra size comes before the others, so it moves their positions.
data Draft { lines: List<Line> = [], has_extra_size: Bool = false }

table Bundle | listing: Str {
  small      | "* | S"
  large      | "* | L"
  sleeves    | "sleeve | *"
}

data Difference { place: Place, size: Text, before: List<Text>, after: List<Text> }

fn Draft.sizes(self) -> List<Text> {
  if @has_extra_size { ["XS", "S", "L"] } else { ["S", "L"] }
}

table sizes_of(tag: Tag) -> Str {
  :small => "S"
  :large => "L"
  :both  => "S L"
}

fn Draft.text(self) -> Text {
  var text = "sizes: {@sizes().join(" ")}\n"
  for place in Place.all {
    if place != :common { text.add("piece: {place.name}\n") }
    for line in @lines.filter(one => one.place == place) {
      if line.tag is some(tag) { text.add("[{sizes_of(tag)}] ") }
      text.add("{line.word.name}\n")
    }
  }

  text
}

fn Draft.words(self, place: Place, size: Str) -> List<Text> {
  @lines
    .filter(line => line.place == place)
    .filter(line => if line.tag is some(tag) { sizes_of(tag).words().has(size) } else { true })
    .map(line => copy line.word.name)
}

fn Draft.parts(self, bundle: Bundle) -> List<(Place, Text)> {
  match bundle {
    :small => [(:front, "S"), (:sleeve, "S")]
    :large => [(:front, "L"), (:sleeve, "L")]
    :sleeves => @sizes().map(size => (Place.sleeve, copy size))
  }
}

fn differences(exported: Draft, today: Draft, piece: Place, size: Str) -> List<Difference> {
  both = [Place.common, piece].map(place => {
    Difference { place, size, before: exported.words(place, size), after: today.words(place, size) }
  })

  is_changed = both[0].before + both[1].before != both[0].after + both[1].after
  both.filter(one => is_changed and one.before != one.after)
}

data Entry { text: Text, rank: (Int, Int), differences: Set<Difference> }

type Model {
  drafts: List<Draft> = [Draft {}],
  exported: Map<Bundle, Draft> = Map(),
  accepted: Set<Difference> = Set(),
  codes: Map<Text, Set<Difference>> = Map(),  // every one that has been printed
  export_count: Int = 0,
}

fn Model.today(self) -> Draft { @drafts[@drafts.size - 1] }

fn Model.differences_in(self, bundle: Bundle) -> List<Difference> {
  (exported, today) = (@exported[bundle], @today())
  shared = today.parts(bundle).filter(part => exported.parts(bundle).has(part))
  shared.flat_map(((piece, size)) => differences(exported, today, piece, size))
}

fn described(parts: [(Place, Text)], verb: Str, today: Draft) -> List<Text> {
  wording.describe(
    parts.map(((piece, size)) => Part { piece: piece.name, size }),
    verb,
    today.sizes(),
  )
}

fn Model.reasons(self, bundle: Bundle) -> List<Text> {
  (exported, today) = (@exported[bundle], @today())
  (held, wanted) = (exported.parts(bundle), today.parts(bundle))
  changed = wanted.filter(part => {
    held.has(part)
      and differences(exported, today, part.0, part.1).any(one => not @accepted.has(one))
  })

  described(changed, "changed", today)
    + described(wanted.filter(part => not held.has(part)), "must be added", today)
    + described(held.filter(part => not wanted.has(part)), "must be dropped", today)
}

fn Model.checklist(self) -> Text {
  var text = ""
  for bundle in Bundle.all.filter(one => not @reasons(one).is_empty()) {
    text.add("[ ] {bundle.name} is stale\n")
    for reason in @reasons(bundle) { text.add("      {reason}\n") }
  }

  current = Bundle.all.filter(one => @reasons(one).is_empty())
  excused = current.count(one => not @differences_in(one).is_empty())
  note = if excused > 0 { " ({excused} by accepted changes)" } else { "" }
  "{text}Current: {current.size} of 3 bundles{note}.\n"
}

fn Difference.printed(self) -> Text {
  rows = edits.fewest(@before, @after).filter(row => row.fate != :kept)
  rows.map(row => "      {row.fate.sign} {row.line}\n").join("")
}

fn Model.entries(self) -> List<Entry> {
  sizes = @today().sizes()
  found = Bundle.all.flat_map(bundle => @differences_in(bundle))
  groups = found.group_by(one => (one.place, one.printed(), @accepted.has(one)))
  groups.map(((place, lines, is_accepted), group) => {
    chosen = sizes.filter(size => group.any(one => one.size == size))
    affected = Bundle.all.filter(bundle => @differences_in(bundle).any(one => group.has(one)))
    mark = if is_accepted { "x" } else { " " }
    name = if place == :common { "the common lines" } else { place.name }
    Entry {
      text: "[{mark}] CODE {name}, in {wording.describe_sizes(chosen, sizes)}\n{lines}"
        + "      affects {wording.in_series(affected.map(bundle => copy bundle.name))}\n",
      rank: (Int(place), sizes.find(chosen[0]) else panic("it was chosen from those")),
      differences: Set.of(group),
    }
  })
}

// Checks what both commands print, and returns the codes.
fn Model.check(edit self) -> List<Text> {
  expect run_command("list coat").stdout == @checklist()

  printed = run_command("changes coat").stdout
  var expected = @entries(), codes = List<Text>(), ranks = List<(Int, Int)>()
  if expected.is_empty() { expect printed == "No changes.\n" }
  for text in printed.split('[').list()[1..] {
    code = text[3..].cut(' ').0
    at = expected.find_where(one => one.text == "[{text.replace(code, "CODE")}")
      else panic("the model has no entry [{text}")

    entry = expected.remove(at)

    // A code always means the same differences, and they always have that code.
    for earlier, meaning in @codes { expect (earlier == code) == (meaning == entry.differences) }
    @codes[code] = entry.differences
    codes.push(code)
    ranks.push(entry.rank)
  }

  expect expected == [] and ranks.is_sorted()
  codes
}

type Step =
  | insert(at: u8, Line)
  | remove(at: u8)
  | move(at: u8, to: Place)
  | add_or_drop_size
  | go_back(to: u8)
  | export(Bundle)
  | accept(entry: u8)
  | withdraw(entry: u8)
  | accept_any_code(code: u8)  // which may be out of date

fn Model.save(edit self, draft: Draft) {
  write_file("coat/master.txt", draft.text())
  @drafts.push(draft)
}

fn Model.export(edit self, bundle: Bundle) {
  @export_count += 1
  write_file("coat/exports/{bundle.name}", "pages {@export_count}")
  expect run_command("confirm coat {bundle.name}") == CommandResult {}
  @exported[bundle] = @today()
}

fn Model.send(edit self, command: Str, choices: [Text], choice: u8, valid: [Text]) {
  if choices.is_empty() { return }
  code = choices[Int(choice) % choices.size]
  expect run_command("{command} coat {code}").exit_code == if valid.has(code) { 0 } else { 2 }
  if not valid.has(code) { return }
  if command == "accept" {
    @accepted.add_all(@codes[code])
  } else {
    @accepted.remove_all(@codes[code])
  }
}

fn Model.take_step(edit self, step: Step, codes: [Text]) {
  var draft = @today()
  match step {
    :insert(at, line) => draft.lines.insert(Int(at) % (draft.lines.size + 1), line)
    :remove(at) => if not draft.lines.is_empty() { draft.lines.remove(Int(at) % draft.lines.size) }
    :move(at, to) => if not draft.lines.is_empty() {
      draft.lines[Int(at) % draft.lines.size].place = to
    }
    :add_or_drop_size => draft.has_extra_size = not draft.has_extra_size
    :go_back(to) => draft = @drafts[Int(to) % @drafts.size]
    :export(bundle) => @export(bundle)
    :accept(entry) => @send("accept", codes, entry, codes)
    :withdraw(entry) => @send("withdraw", codes, entry, codes)
    :accept_any_code(code) => @send("accept", @codes.keys(), code, codes)
  }

  if draft != @today() { @save(draft) }
}

fn play(lines: [Line], steps: [Step]) {
  contents = Bundle.all.map(bundle => "{bundle.name} | {bundle.listing}\n").join("")
  files: List<(Str, [u8])> = [("coat/contents.txt", contents.bytes), ("coat/exports/notes", [])]
  scenarios.run(main.main, autostart: false, files: files, () => {
    var model = Model {}
    model.save(Draft { lines })
    for bundle in Bundle.all { model.export(bundle) }
    for step in steps {
      codes = model.check()
      model.take_step(step, codes)
    }

    _ = model.check()
  })
}

test "through any edits, the entries and the checklist are the model's" (
  lines: List<Line>,
  steps: List<Step>,
) with scenarios {
  play(lines, steps)
}

test "with an acceptance after each step, the entries and the checklist are the model's" (
  lines: List<Line>,
  steps: List<(Step, u8)>,
) with scenarios {
  play(lines, steps.flat_map(((step, entry)) => [step, Step.accept(entry)]))
}
