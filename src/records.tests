import system { FakeDisk }
import ./master { Section }
import ./origin { Label, Seen }

with Fs, Disk, FileInfo, FileControl = FakeDisk.new()

fn new_records() -> Records {
  records = Records.of("shirt")
  records.create()
  records
}

fn made_from(master: Str) -> Origin {
  Origin { history: :seen(Seen { began: Snapshot.new(master, "").version }), names: ["a.pdf"] }
}

test "the first origin of some bytes is the one that's kept" {
  records = new_records()
  expect records.origin("1f") == :absent
  expect records.add("1f", made_from("old")) and not records.add("1f", made_from("new"))
  expect records.origin("1f") == :found(made_from("old"))

  records.overrule("1f", 1, made_from("new"))
  expect records.origin("1f") == :found(made_from("new"))
}

test "a damaged origin isn't replaced by a copy's" {
  records = new_records()
  Fs.files["shirt/.printouts/origins/1f"] = copy "\{".bytes
  expect not records.add("1f", made_from("new")) and records.origin("1f") == :damaged
}

test "a damaged text isn't believed, and is mended when it's next kept" {
  records = new_records()
  snapshot = Snapshot.new("sizes: S", "")
  Fs.files["shirt/.printouts/texts/{snapshot.version.master}"] = copy "sizes: M".bytes
  expect records.text(snapshot.version.master) is none
  records.keep_texts(snapshot)
  expect records.text(snapshot.version.master) == "sizes: S"
}

test "a label names the bundle that was exported, and not a copy's" {
  list = contents.parse("a.pdf | * | S\nb.pdf | * | M")
  expect made_from("x").labeled("b.pdf", list, "2e").label
    == Label { bundle: "a.pdf", contents: "2e" }
}

test "a label doesn't undo another process's change" {
  records = new_records()
  earlier = made_from("old")
  records.overrule("1f", 1, made_from("new"))
  records.amend("1f", earlier, earlier.labeled("a.pdf", contents.parse(""), "2e"))
  expect records.origin("1f") == :found(made_from("new"))
}

test "a mark leaves nothing behind, and can't be taken for one of the records' own names" {
  records = new_records()
  records.mark(each("origins", "texts", "1"))
  expect io.list_names(records.folder) == ["origins", "texts"]
}

fn in_sizes(sizes: [Str]) -> Set<Difference> {
  Set.of(sizes.map(size => {
    Difference { section: Section { place: :piece("a \"b\""), size }, before: "1f", after: "2e" }
  }))
}

test "acceptances add up, and a withdrawal takes back only its own" {
  records = new_records()
  expect records.accepted().is_empty()
  records.set_accepted(in_sizes(["S", "M"]), true)
  records.set_accepted(in_sizes(["M", "L"]), true)
  records.set_accepted(in_sizes(["S", "XL"]), false)
  expect records.accepted() == in_sizes(["M", "L"])
}

test "a damaged acceptance counts as none, and can be made again" {
  records = new_records()
  records.set_accepted(in_sizes(["S", "M"]), true)
  var saved = copy Fs.files["shirt/.printouts/accepted"]
  at = each(saved.size / 2..saved.size - 1)
  if each(true, false) { saved.truncate(at) } else { saved[at] ^= each(u8(1), 0x80) }
  Fs.files["shirt/.printouts/accepted"] = saved
  expect records.accepted() == in_sizes(["S"])

  records.set_accepted(in_sizes(["M"]), true)
  expect records.accepted() == in_sizes(["S", "M"])
}
