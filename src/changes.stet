// What has changed since the stale bundles were exported, line by line, and the commands that
// accept those changes.
import io
import json
import printf
import sha256
import ./differences { Difference }
import ./edits
import ./master { Place }
import ./origin { Digest }
import ./outline { Outline }
import ./records { Records }
import ./refusal { Refusal }
import ./survey { Survey }
import ./wording

// A group of differences that are printed the same.
pub data Entry {
  place: Place,
  lines: Text,  // the removed and added ones, as they're printed
  is_accepted: Bool,
  differences: List<Difference>,
  bundles: List<Text>,
}

// Where a difference was found: one old master that has its lines, and every bundle that has it.
data Occurrence { master: Digest, bundles: Set<Text> = Set() }

fn occurrences(edit found: Survey) -> Map<Difference, Occurrence> {
  var by_difference = Map<Difference, Occurrence>()
  for name, finding in found.checklist.findings {
    changed = finding.changed else continue
    :usable(exported) =
      found.past.master_at(changed.since) else panic("the checklist has just used it")
    for part in changed.parts {
      for difference in differences.between(exported.value, found.design.master, part) {
        by_difference.get_or_insert(difference, Occurrence { master: changed.since }).bundles
          .add(name)
      }
    }
  }

  by_difference
}

// Tabs are left as they are, since a pattern's measurements may be in columns.
fn printable(line: Str) -> Text {
  line.split('\t').map(column => printf.replace_control_chars(column)).join("\t")
}

fn printed_lines(before: [Text], after: [Text]) -> Text {
  rows = edits.fewest(before, after).filter(row => row.fate != :kept)
  rows.map(row => "      {row.fate.sign} {printable(row.line)}\n").join("")
}

fn outline_of(text: Str) -> Outline {
  master.parse_outline(text) catch _ { panic("the checklist has just parsed it") }
}

// The archive keeps only fingerprints, so this reads each old master again, one at a time. Sizes
// that have the same lines are compared once, so the result's keys are the two fingerprints.
fn lines_of(by_difference: Map<Difference, Occurrence>, found: Survey) -> Map<(Text, Text), Text> {
  today = outline_of(found.snapshot.master)
  var lines = Map<(Text, Text), Text>()
  for digest, group in by_difference.keys().group_by(one => copy by_difference[one].master) {
    text = found.past.records.text(digest)
      else fail Refusal { message: "the records changed while they were being read" }

    exported = outline_of(text)
    for one in group {
      _ = lines.get_or_insert_by((one.before, one.after), () => {
        printed_lines(exported.texts_in(one.section), today.texts_in(one.section))
      })
    }
  }

  lines
}

// Returns the entries in the order that they're printed.
pub fn entries(edit found: Survey) -> List<Entry> {
  by_difference = occurrences(edit found)
  lines = lines_of(by_difference, found)

  // The master has its sections by place, and then by size.
  in_order = by_difference.keys().sorted_by(one => {
    found.design.master.sections.position(one.section) else panic("a changed part is in the master")
  })

  names = found.checklist.findings.keys()
  groups = in_order.group_by(one => {
    (copy one.section.place, copy lines[(one.before, one.after)], found.accepted.has(one))
  })

  groups.map(((place, printed, is_accepted), group) => Entry {
    place,
    lines: printed,
    is_accepted,
    differences: group,
    bundles: names.filter(name => group.any(one => by_difference[one].bundles.has(name))),
  })
}

const code_size = 12
const code_alphabet = "0123456789abcdefghjkmnpqrstvwxyz"  // without those that look like others

// A hash of the entry's differences, whatever their order.
pub fn Entry.code(self) -> Text {
  digest = sha256.sha256(@differences.map(one => json.encode(one)).sorted().join("\n"))
  var code = ""
  for byte in digest[..code_size] { code.push(code_alphabet[Int(byte) % code_alphabet.size]) }
  code
}

fn Entry.text(self, all_sizes: [Text]) -> Text {
  place = match @place {
    :common => "the common lines"
    :piece(name) => name
  }

  sizes = wording.describe_sizes(@differences.map(one => copy one.section.size), all_sizes)
  mark = if @is_accepted { "[x]" } else { "[ ]" }
  heading = printf.replace_control_chars("{mark} {@code()} {place}, in {sizes}")
  "{heading}\n{@lines}      affects {printf.replace_control_chars(wording.in_series(@bundles))}\n"
}

// Prints the entries.
pub fn show(top: Path) {
  claim never uses files except [files.read]

  var found = Survey.of(top)
  texts = entries(edit found).map(entry => entry.text(found.design.master.sizes))
  io.write_stdout(if texts.is_empty() { "No changes.\n" } else { texts.join("") })
}

// Returns the differences that these codes stand for. Fails unless each is an entry's.
fn chosen_by(codes: [Text], shown: [Entry]) -> Set<Difference> {
  claim succeeds == every code in codes {
    any entry in shown { entry.code() == code }
  }

  claim if succeeds {
    every difference in result {
      any entry in shown {
        codes.has(entry.code()) and entry.differences.has(difference)
      }
    }
  }

  (given, known) = (Set.of(codes), Set.of(shown.map(entry => entry.code())))
  unknown = given.difference(known)
  if not unknown.is_empty() {
    named = wording.in_series(unknown.keys())
    fail Refusal { message: "`printouts changes` doesn't list {named} now, so nothing was done" }
  }

  var chosen = Set<Difference>()
  for entry in shown {
    if given.has(entry.code()) { chosen.extend(entry.differences) }
  }

  chosen
}

// Accepts the entries that have these codes, or withdraws them.
pub fn mark(top: Path, codes: [Text], is_accepted: Bool) {
  claim never uses files except [files.read, Records.set_accepted]
  claim before Records.set_accepted(_, marked, is_accepting) {
    is_accepting == is_accepted and any entries returned shown {
      every code in codes {
        any entry in shown { entry.code() == code }
      }
        and every difference in marked {
          any entry in shown {
            codes.has(entry.code()) and entry.differences.has(difference)
          }
        }
    }
  }

  var found = Survey.of(top)
  chosen = chosen_by(codes, entries(edit found))
  found.past.records.set_accepted(chosen, is_accepted)
}
