import system { FakeDisk }
import ./origin { Seen }
import ./project { Scan }
import ./records { Records, Snapshot }

with Fs, Disk, FileInfo, FileControl = FakeDisk.new()

const shirt = "sizes: S M L\npiece: front\nwidth 40\npiece: sleeve\n[S] length 58\n[M L] length 61"
const longer = shirt.replace("61", "62")
const list = "a.pdf | * | S..L"

// Returns the checklist for a project in which every file has the bytes that were exported as
// a.pdf from the versions `made_from`. The next two arguments are the sources now.
fn after(
  made_from: List<(Text, Text)>,
  master_text: Str,
  list_text: Str,
  accepted: Accepted = Set(),
) -> Text {
  kept = Records.of("shirt")
  kept.create()
  snapshots = made_from.map(version => Snapshot.new(version.0, version.1))
  for snapshot in snapshots { kept.keep_texts(snapshot) }
  seen = Seen { began: snapshots[0].version, during: snapshots[1..].map(later => later.version) }
  kept.overrule("1f", 1, Origin { history: :seen(seen), names: ["a.pdf"] })
  checklist_of(:whole(Scan { digest: "1f", size: 1 }), master_text, list_text, accepted)
}

fn checklist_of(
  export: Export,
  master_text: Str,
  list_text: Str,
  accepted: Accepted = Set(),
) -> Text {
  var past = Archive.new(Records.of("shirt"))
  build(
    edit past,
    Design.parse(Snapshot.new(master_text, list_text)),
    accepted,
    _ => export,
    _ => none,
  ).text()
}

fn to_do(status: Str, reasons: [Str]) -> Text {
  "[ ] a.pdf {status}\n{reasons.map(reason => "      {reason}\n").join("")}Current: 0 of 1 bundle.\n"
}

const all_current = "Current: 1 of 1 bundle.\n"

test "a change is named by its piece and sizes" {
  expect after([(shirt, list)], shirt, list) == all_current
  expect after([(shirt, list)], longer, list)
    == to_do("is stale", ["sleeve changed in the two largest sizes (M, L)"])
}

test "a bundle is stale when other parts come to belong in it" {
  expect after([(shirt, list)], "{shirt}\npiece: cuff", list)
    == to_do("is stale", ["cuff must be added in every size"])
  expect after([(shirt, list)], shirt, "a.pdf | * | S M")
    == to_do("is stale", ["front and sleeve must be dropped in size L"])
  expect after([(shirt, list)], shirt, "a.pdf | sleeve, front | *\n") == all_current
}

test "a copy under another bundle's name holds what it was exported with" {
  both = "a.pdf | sleeve | S\nb.pdf | sleeve | S M"
  expect after([(shirt, both)], shirt, both)
    == "[ ] b.pdf is stale\n      sleeve must be added in size M\nCurrent: 1 of 2 bundles.\n"
}

test "an export that's listed afterward is judged from its own master" {
  expect after([(shirt, "")], shirt, list) == all_current
  expect after([(shirt, "")], longer, list).contains("is stale")
}

test "a save of the master or the list during an export" {
  small = "a.pdf | * | S"
  expect after([(shirt, small), (longer, small)], longer, small) == all_current
  expect after([(shirt, list), (longer, list)], longer, list)
    == to_do("is uncertain", ["sleeve changed in the two largest sizes (M, L) during the export"])
  expect after([(shirt, small), (shirt, list)], shirt, list).contains("is uncertain")
  expect after([(shirt, list), ("broken", list), (shirt, list)], shirt, list)
    == to_do("is uncertain", [Doubt.unread_save.reason])
}

test "a bundle that can't be judged isn't current" {
  expect checklist_of(:absent, shirt, list) == to_do("is missing", [])
  expect checklist_of(:unfinished, shirt, list) == to_do("is being exported", [])
  expect checklist_of(:unreadable(:denied), shirt, list)
    .contains("it can't be read: access is denied")
  expect checklist_of(:whole(Scan { digest: "e3", size: 0 }), shirt, list)
    == to_do("is missing", ["the file is empty"])
  expect checklist_of(:whole(Scan { digest: "2e", size: 1 }), shirt, list)
    == to_do("is uncertain", ["the watcher didn't see it being made"])
  expect after([(shirt, list)], shirt, "a.pdf | hood | S")
    == to_do("can't be checked", ["the master has no piece hood"])
}

test "an export whose record or texts are damaged is uncertain" {
  (master_now, list_now) = ("{shirt}\n# Checked", "{list}\n# Checked")
  expect after([(shirt, list)], master_now, list_now) == all_current
  (path, reason) = each(
    (copy "origins/1f", "its record is damaged"),
    ("texts/{records.digest_of(shirt)}", "the version it was made from is no longer kept"),
    ("texts/{records.digest_of(list)}", "the version it was made from is no longer kept"),
  )
  Fs.files["shirt/.printouts/{path}"].push('!')
  expect checklist_of(:whole(Scan { digest: "1f", size: 1 }), master_now, list_now)
    == to_do("is uncertain", [reason])
}

test "an export that began while the list had a mistake is uncertain" {
  expect after([(shirt, "a.pdf")], shirt, list) == to_do("is uncertain", [Doubt.unread_save.reason])
}

test "a lost master is the reason given, unless a mistake has been found in its list" {
  kept = Records.of("shirt")
  kept.create()
  for (name, master_text) in [("lost.pdf", longer), ("kept.pdf", copy shirt)] {
    snapshot = Snapshot.new(master_text, "nope")
    if name == "kept.pdf" { kept.keep_texts(snapshot) }
    made = Origin { history: :seen(Seen { began: snapshot.version }), names: [name] }
    kept.overrule(name, 1, made)
  }

  (listed, reason) = each(
    ("lost.pdf | * | *", "the version it was made from is no longer kept"),
    ("kept.pdf | * | *\nlost.pdf | * | *", Doubt.unread_save.reason),
  )
  var past = Archive.new(kept)
  today = Design.parse(Snapshot.new(shirt, listed))
  found = build(edit past, today, Set(), name => :whole(Scan { digest: name, size: 1 }), _ => none)
  expect found.findings["lost.pdf"] == uncertain(reason)
}

test "a name can't move the cursor" {
  expect not checklist_of(:absent, shirt, "\u{1b}[2J | * | *").contains("\u{1b}")
}

type Fault = no_fault | in_master | in_list | empty_master | damaged

test "a checklist reads each text once, however many exports share it and whatever is wrong" {
  fault = each(Fault.all)
  names = ["a.pdf", "b.pdf", "c.pdf"]
  listed = names.map(name => "{name} | * | *\n").join("")
  snapshot = match fault {
    :no_fault | :damaged => Snapshot.new("{shirt}\n# Old", "{listed}# Old")
    :in_master => Snapshot.new("{shirt}\n[nope] x", "{listed}# Old")
    :in_list => Snapshot.new("{shirt}\n# Old", "{listed}nope")
    :empty_master => Snapshot.new("", listed)
  }

  kept = Records.of("shirt")
  kept.create()
  kept.keep_texts(snapshot)
  if fault == :damaged {
    Fs.files["shirt/.printouts/texts/{snapshot.version.master}"].push('!')
  }

  for name in names {
    kept.overrule(name, 1, Origin {
      history: :seen(Seen { began: snapshot.version }),
      names: [name],
    })
  }

  var past = Archive.new(kept)
  today = Design.parse(Snapshot.new(shirt, listed))
  texts = if fault is :no_fault | :in_list { 2 } else { 1 }
  doubted = if fault == :no_fault { 0 } else { 3 }
  expect texts_read_and_to_do(edit past, today) == (texts, doubted)

  // A text's mistakes can't change, but damage can be mended.
  kept.keep_texts(snapshot)
  expect texts_read_and_to_do(edit past, today)
    == if fault == :damaged { (2, 0) } else { (0, doubted) }
}

fn texts_read_and_to_do(edit past: Archive, today: Design) -> (Int, Int) {
  before = Fs.read.calls.size
  found = build(edit past, today, Set(), name => :whole(Scan { digest: name, size: 1 }), _ => none)
  origins = found.findings.size
  (Fs.read.calls.size - before - origins, found.count_to_do())
}

// The differences of the sleeve in these sizes.
fn in_sleeve(before: Str, after: Str, sizes: [Str]) -> Accepted {
  (exported, today) = (master.parse(before), master.parse(after))
  Set.of(sizes.flat_map(size => differences.between(exported, today, Part {
    piece: "sleeve",
    size,
  })))
}

test "a part stops counting once all of its differences are accepted" {
  expect after([(shirt, list)], longer, list, in_sleeve(shirt, longer, ["M", "L"]))
    == "Current: 1 of 1 bundle (1 by accepted changes).\n"
  expect after([(shirt, list)], longer, list, in_sleeve(shirt, longer, ["M"]))
    == to_do("is stale", ["sleeve changed in size L"])
  expect after([(shirt, list)], shirt, list, in_sleeve(shirt, longer, ["M", "L"])) == all_current

  both = longer.replace("piece: front", "[M] seam 1\npiece: front")
  expect after([(shirt, list)], both, list, in_sleeve(shirt, longer, ["M", "L"]))
    == to_do("is stale", ["front and sleeve changed in size M"])
}

test "an uncertain export keeps even the reasons that are accepted" {
  wider = shirt.replace("40", "41")
  (versions, today) = ([(copy shirt, copy list), (wider, copy list)], wider.replace("61", "62"))
  expect after(versions, today, list, in_sleeve(shirt, today, ["M", "L"]))
    == to_do("is uncertain", [
      "front changed in every size during the export",
      "sleeve changed in the two largest sizes (M, L)",
    ])
}
