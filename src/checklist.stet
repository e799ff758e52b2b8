// The checklist: each bundle's status, and the reasons for it.
import io
import printf
import ./archive { Archive, Design }
import ./contents
import ./master { Drawings }
import ./origin { Doubt, Origin }
import ./project { Export }
import ./verdict
import ./wording

pub table Status | phrase: Str {
  current        | "is current"
  stale          | "is stale"
  uncertain      | "is uncertain"
  missing        | "is missing"
  unfinished     | "is being exported"
  mislisted      | "can't be checked"
}

pub data Finding { status: Status, reasons: List<Text> = [] }

// A finding for each bundle, in the order of the contents list.
pub data Checklist { findings: Map<Text, Finding> }

fn uncertain(reason: Str) -> Finding { Finding { status: :uncertain, reasons: [copy reason] } }

pub fn build<E>(
  edit past: Archive,
  design: Design,
  look_up: fn(Str) -> Export fails E,
  stat_of: fn(Str) -> io.Stat?,
) -> Checklist {
  past.begin_checklist(design)
  var findings = Map<Text, Finding>()
  for name, selections in design.contents.bundles {
    listed = contents.resolve(selections, design.master)
    findings[name] = if listed.unknown.is_empty() {
      wanted = contents.drawings_of(listed.parts, design.master.drawings)
      examine(edit past, design, name, look_up(name), wanted, stat_of)
    } else {
      Finding {
        status: :mislisted,
        reasons: listed.unknown.map(what => "the master has no {what}"),
      }
    }
  }

  Checklist { findings }
}

fn examine(
  edit past: Archive,
  design: Design,
  name: Str,
  export: Export,
  wanted: Drawings,
  stat_of: fn(Str) -> io.Stat?,
) -> Finding {
  scan = match export {
    :absent => return Finding { status: :missing }
    :unfinished => return Finding { status: :unfinished }
    :unreadable(reason) => return uncertain("it can't be read: {reason}")
    :whole(whole) => whole
  }

  if scan.size == 0 {
    return Finding { status: :missing, reasons: ["the file is empty"] }
  }

  match past.records.origin(scan.digest) {
    :absent => uncertain(Doubt.unwatched.reason)
    :damaged => uncertain("its record is damaged")
    :found(made) if made.history is :seen(_) and made.may_have_filled(name, stat_of) => {
      uncertain(Doubt.unwatched.reason)
    }
    :found(made) => {
      labeled = made.labeled(name, design.contents, design.version.contents)
      judge(edit past, labeled, wanted, design.master.sizes)
    }
  }
}

fn judge(edit past: Archive, made: Origin, wanted: Drawings, sizes: [Text]) -> Finding {
  seen = match made.history {
    :doubted(doubt) => return uncertain(doubt.reason)
    :seen(versions) => versions
  }

  label = made.label else panic("examine labels every origin")
  began = past.held(made, label, seen.began) else return uncertain(Doubt.unread_save.reason)
  var during = List<Drawings>()
  for version in seen.during {
    during.push(past.held(made, label, version) else return uncertain(Doubt.unread_save.reason))
  }

  comparison = verdict.compare(began, during, wanted)
  outdated = comparison.outdated.keys()
  overlapped = wording.describe(comparison.overlapped.keys(), "changed", sizes)
  Finding {
    status: match comparison.verdict() {
      :current => :current
      :stale => :stale
      :uncertain => :uncertain
    },
    reasons: overlapped.map(reason => "{reason} during the export")
      + wording.describe(
        outdated.filter(part => began.has(part) and wanted.has(part)),
        "changed",
        sizes,
      )
      + wording.describe(outdated.filter(part => not began.has(part)), "must be added", sizes)
      + wording.describe(outdated.filter(part => not wanted.has(part)), "must be dropped", sizes),
  }
}

pub fn Checklist.count_to_do(self) -> Int {
  @findings.count((_, finding) => finding.status != :current)
}

pub fn Checklist.text(self) -> Text {
  var text = ""
  for name, finding in @findings {
    if finding.status == :current { continue }
    text.add("[ ] {printf.replace_control_chars(name)} {finding.status.phrase}\n")
    for reason in finding.reasons { text.add("      {printf.replace_control_chars(reason)}\n") }
  }

  if @findings.is_empty() { return "{project.contents_name} lists no bundles.\n" }
  "{text}Current: {@findings.size - @count_to_do()} of {@findings.size.with_noun("bundle", "bundles")}.\n"
}
