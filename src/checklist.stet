// The checklist: each bundle's status, and the reasons for it.
import io
import printf
import ./archive { Archive }
import ./contents
import ./designs { Design }
import ./differences { Accepted }
import ./empties
import ./master { Drawings, Master, Part }
import ./origin { Digest, Doubt, Origin, Version }
import ./project { Export }
import ./records { Records }
import ./verdict { Comparison }
import ./wording

pub table Status | phrase: Str {
  current        | "is current"
  stale          | "is stale"
  uncertain      | "is uncertain"
  missing        | "is missing"
  unfinished     | "is being exported"
  mislisted      | "can't be checked"
}

// The parts of an export whose lines have changed, and the master that it was made from.
pub data Changed { parts: List<Part>, since: Digest }

pub data Finding {
  status: Status,
  reasons: List<Text> = [],
  changed: Changed? = none,  // only if it's stale, or would be without acceptances
}

// A finding for each bundle, in the order of the contents list.
pub data Checklist { findings: Map<Text, Finding> }

fn uncertain(reason: Str) -> Finding { Finding { status: :uncertain, reasons: [copy reason] } }

// Whether the watcher saw it being made, and every version that it overlapped gives these drawings.
spec fn surely_holds(made: Origin, drawings: Drawings) -> Bool {
  made.history is :seen(seen) and made.label is some(label) and every version: Version {
    if seen.has(version) { archive.would_hold(made.names, label, version, drawings) }
  }
}

spec fn differ(a: Drawings, b: Drawings) -> Bool {
  any part: Part { a.get(part) != b.get(part) }
}

// Whether a save during the export changed something in it.
spec fn is_overlapped(made: Origin) -> Bool {
  made.history is :seen(seen) and made.label is some(label) and any version in seen.during {
    any began: Drawings, saved: Drawings {
      archive.would_hold(made.names, label, seen.began, began)
        and archive.would_hold(made.names, label, version, saved)
        and differ(began, saved)
    }
  }
}

// What a bundle is judged by. `wanted` is what it would hold if it were made now.
pub spec data Standard { wanted: Drawings, today: Master, accepted: Accepted }

// Whether a part has to be added or dropped, or has changed in a way that hasn't been accepted.
spec fn is_at_fault(part: Part, held: Drawings, exported: Master, standard: Standard) -> Bool {
  held.get(part) != standard.wanted.get(part)
    and not (held.has(part)
      and standard.wanted.has(part)
      and differences.is_harmless(exported, standard.today, part, standard.accepted))
}

spec fn began_with(made: Origin, exported: Master) -> Bool {
  made.history is :seen(seen) and designs.is_master(exported, seen.began.master)
}

// What each status says of an export.
spec fn is_true_of(status: Status, made: Origin, standard: Standard) -> Bool {
  match status {
    :current | :stale => any held: Drawings, exported: Master {
      surely_holds(made, held)
        and began_with(made, exported)
        and (status == :stale) == any part: Part { is_at_fault(part, held, exported, standard) }
    }
    :uncertain => made.history is :doubted(_) or is_overlapped(made)
    :missing | :unfinished | :mislisted => false
  }
}

// With nothing accepted, only an export that has just what's wanted is current.
pub proof fn current_without_acceptances(made: Origin, standard: Standard) {
  require standard.accepted.is_empty(), is_true_of(:current, made, standard)

  claim any held: Drawings {
    surely_holds(made, held) and not differ(held, standard.wanted)
  }
}

// Whatever the watcher adds to a bundle's record, it can't make that current if it wasn't.
pub proof fn amending_never_freshens(had: Origin, amended: Origin, standard: Standard) {
  require had.label is not none,
    amended.is_no_fresher_than(had),
    is_true_of(:current, amended, standard)

  claim is_true_of(:current, had, standard)
}

// Returns the digests of the bytes that are there as bundles with different pieces or sizes.
fn twins_among(exports: Map<Text, Export>, design: Design) -> Set<Digest> {
  bundles = project.names_by_digest(exports)
  Set.of(bundles.keys().filter(digest => design.are_unlike(bundles[digest])))
}

pub fn build<E>(
  edit past: Archive,
  design: Design,
  accepted: Accepted,
  look_up: fn(Str) -> Export fails E,
  stat_of: fn(Str) -> io.Stat?,
) -> Checklist {
  // Every bundle is examined against its own pieces and sizes in today's master.
  claim if succeeds {
    every name, selections in design.contents.bundles {
      result.findings.get(name) is some(finding)
        and if contents.resolve(selections, design.master).unknown.is_empty() {
          any examine(_, today, passed, examined, _, _, wanted, _) returned found {
            examined == name
              and identical(today, design)
              and identical(passed, accepted)
              and archive.is_chosen(wanted, selections, design.master)
              and found == finding
          }
        } else {
          finding.status == :mislisted
        }
    }
  }

  past.begin_checklist(design)
  var exports = Map<Text, Export>(), findings = Map<Text, Finding>()
  for name, _ in design.contents.bundles { exports[name] = look_up(name) }
  twins = twins_among(exports, design)
  for name, selections in design.contents.bundles {
    listed = contents.resolve(selections, design.master)
    findings[name] = if listed.unknown.is_empty() {
      wanted = contents.drawings_of(listed.parts, design.master.drawings)
      examine(edit past, design, accepted, name, exports[name], twins, wanted, stat_of)
    } else {
      Finding {
        status: :mislisted,
        reasons: listed.unknown.map(what => "the master has no {what}"),
      }
    }
  }

  Checklist { findings }
}

fn examine(
  edit past: Archive,
  design: Design,
  accepted: Accepted,
  name: Str,
  export: Export,
  twins: Set<Digest>,
  wanted: Drawings,
  stat_of: fn(Str) -> io.Stat?,
) -> Finding {
  claim if succeeds {
    (result.status == :missing)
        == (export is :absent or (export is :whole(scan) and scan.size == 0))
      and (result.status == :unfinished) == (export is :unfinished)
      and result.status != :mislisted
  }

  // Only the record of a file's bytes can make it current or stale, whatever its name and times.
  claim if succeeds and result.status is :current | :stale {
    export is :whole(scan)
      and any Records.origin(_, digest) returned :found(made) {
        digest == scan.digest
          and is_true_of(
            result.status,
            made.labeled(name, design.contents, design.version.contents),
            Standard { wanted, today: design.master, accepted },
          )
      }
  }

  claim if succeeds and result.status is :current | :stale {
    empties.may_have_filled_unseen returned false
  }

  // Bytes that are there as two different bundles are judged only if they're known to be one.
  claim if succeeds and result.status is :current | :stale and export is :whole(scan) {
    not twins.has(scan.digest) or Archive.is_draft returned false
  }

  // A recorded export isn't called uncertain without cause.
  claim if succeeds and result.status == :uncertain and export is :whole(scan) {
    Archive.held returned :flawed(_)
      or any Records.origin(_, digest) returned known {
        digest == scan.digest
          and if known is :found(made) {
            empties.may_have_filled_unseen returned true
              or (twins.has(digest) and Archive.is_draft returned true)
              or is_true_of(
                :uncertain,
                made.labeled(name, design.contents, design.version.contents),
                Standard { wanted, today: design.master, accepted },
              )
          }
      }
  }

  scan = match export {
    :absent => return Finding { status: :missing }
    :unfinished => return Finding { status: :unfinished }
    :unreadable(reason) => return uncertain("it can't be read: {reason}")
    :whole(whole) => whole
  }

  if scan.size == 0 {
    return Finding { status: :missing, reasons: ["the file is empty"] }
  }

  match past.records.origin(scan.digest) {
    :absent => uncertain(Doubt.unwatched.reason)
    :damaged => uncertain("its record is damaged")
    :found(made) => {
      if empties.may_have_filled_unseen(made, name, stat_of) {
        return uncertain(Doubt.unwatched.reason)
      }

      if twins.has(scan.digest) and past.is_draft(made, design.contents) {
        return uncertain(Doubt.twin.reason)
      }

      labeled = made.labeled(name, design.contents, design.version.contents)
      judge(edit past, labeled, wanted, design.master, accepted)
    }
  }
}

fn judge(
  edit past: Archive,
  made: Origin,
  wanted: Drawings,
  today: Master,
  accepted: Accepted,
) -> Finding {
  claim if succeeds {
    is_true_of(result.status, made, Standard { wanted, today, accepted })
      or (result.status == :uncertain and Archive.held returned :flawed(_))
  }

  // It looks up only the texts that the origin refers to, which are those that `clean` keeps.
  claim never uses files except [Archive.master_at, Archive.list_at]
  claim before Archive.master_at(_, text) { made.refers_to(text) }
  claim before Archive.list_at(_, text) { made.refers_to(text) }

  seen = match made.history {
    :doubted(doubt) => return uncertain(doubt.reason)
    :seen(versions) => versions
  }

  label = made.label else panic("examine labels every origin")
  began = match past.held(made, label, seen.began) {
    :usable(drawings) => drawings
    :flawed(flaw) => return uncertain(flaw.reason)
  }

  var during = List<Drawings>()
  for done, version in seen.during {
    invariant during.size == done
    invariant every at in 0..done {
      archive.would_hold(made.names, label, seen.during[at], during[at])
    }

    match past.held(made, label, version) {
      :usable(drawings) => during.push(drawings)
      :flawed(flaw) => return uncertain(flaw.reason)
    }
  }

  comparison = verdict.compare(began, during, wanted)

  // With no overlap, every version gives what `began` has, so comparing that one settles it.
  prove if not comparison.overlapped.is_empty() { is_overlapped(made) }
  prove if comparison.overlapped.is_empty() {
    every saved in during { not differ(began, saved) }
  }

  prove if comparison.overlapped.is_empty() {
    every at in 0..during.size {
      archive.would_hold(made.names, label, seen.during[at], began)
    }
  }

  prove if comparison.overlapped.is_empty() { surely_holds(made, began) }

  :usable(exported) = past.master_at(seen.began.master) else panic("`held` has just used it")
  changed = comparison.outdated.keys().filter(part => began.has(part) and wanted.has(part))
  harmless = changed.filter(part => differences.are_accepted(exported.value, today, part, accepted))
  is_stale = comparison.verdict() == :stale
  remaining = comparison.excusing(Set.of(harmless))
  spec standard = Standard { wanted, today, accepted }
  prove if remaining.overlapped.is_empty() {
    every part: Part {
      remaining.outdated.has(part) == is_at_fault(part, began, exported.value, standard)
    }
  }

  prove if remaining.verdict() == :stale {
    is_at_fault(remaining.outdated.key_at(0), began, exported.value, standard)
  }

  prove began_with(made, exported.value)
  status: Status = match remaining.verdict() {
    :current => :current
    :stale => :stale
    :uncertain => :uncertain
  }

  prove is_true_of(status, made, standard) by { cases status }
  Finding {
    status,
    reasons: reasons_for(remaining, began, wanted, today.sizes),
    changed: if is_stale { Changed { parts: changed, since: seen.began.master } } else { none },
  }
}

fn reasons_for(
  comparison: Comparison,
  held: Drawings,
  wanted: Drawings,
  sizes: [Text],
) -> List<Text> {
  outdated = comparison.outdated.keys()
  overlapped = wording.describe(comparison.overlapped.keys(), "changed", sizes)
  overlapped.map(reason => "{reason} during the export")
    + wording.describe(
      outdated.filter(part => held.has(part) and wanted.has(part)),
      "changed",
      sizes,
    )
    + wording.describe(outdated.filter(part => not held.has(part)), "must be added", sizes)
    + wording.describe(outdated.filter(part => not wanted.has(part)), "must be dropped", sizes)
}

pub fn Checklist.count_to_do(self) -> Int {
  claim (result == 0) == every _, finding in @findings { finding.status == :current }

  @findings.count((_, finding) => finding.status != :current)
}

fn Finding.entry(self, name: Str) -> Text {
  claim result.is_empty() == (@status == :current)
  claim if @status != :current {
    result.starts_with("[ ] {printf.replace_control_chars(name)} {@status.phrase}\n")
  }

  if @status == :current { return "" }
  reasons = @reasons.map(reason => "      {printf.replace_control_chars(reason)}\n")
  "[ ] {printf.replace_control_chars(name)} {@status.phrase}\n{reasons.join("")}"
}

pub fn Checklist.text(self) -> Text {
  // No bundle that needs attention is left out.
  claim result.starts_with(@findings.map((name, finding) => finding.entry(name)).join(""))

  if @findings.is_empty() { return "{project.contents_name} lists no bundles.\n" }
  text = @findings.map((name, finding) => finding.entry(name)).join("")
  excused =
    @findings.count((_, finding) => finding.status == :current and finding.changed is not none)
  note = if excused == 0 { "" } else { " ({excused} by accepted changes)" }
  "{text}Current: {@findings.size - @count_to_do()} of {@findings.size.with_noun("bundle", "bundles")}{note}.\n"
}
