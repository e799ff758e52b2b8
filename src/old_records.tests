// Records and codes from an earlier build have to go on working.
import server/scenarios { write_file }
import ./records
import ./scene {
  change, codes, export, listed, listed_changes, longer, rename, save, shirt, three_bundles, to_do,
  unseen, with_new_shirt,
}

// What the build of 2027-01-08 left in .printouts, apart from the texts. Each line has a file's
// name, and then a line of that file. It had seen these steps: export the three bundles, change 61
// to 62, accept that, empty small.pdf, change 58 to 59, and export to t.
const saved: [u8] = embed "old_records.txt"

fn restore_old_project() {
  lines = saved.utf8_lossy().lines().map(line => copy line)
  for name, own in lines.group_by(line => copy line.cut(' ').0) {
    write_file("shirt/.printouts/{name}", own.map(line => line[name.size + 1..]).join("\n"))
  }

  today = longer.replace("58", "59")
  for text in [shirt, today, three_bundles] {
    write_file("shirt/.printouts/texts/{records.digest_of(text)}", text)
  }

  save("master.txt", today)
  for name in ["large", "sleeves"] { export("{name}.pdf", "pages of {name}\n") }
  export("small.pdf", "")
  export("t", "new pages\n")
}

test "an earlier build's records, acceptances and codes give the answers that they did"
    with scenarios {
  with_new_shirt(three_bundles, () => {
    restore_old_project()
    expect listed()
      == to_do("small.pdf", "missing", "the file is empty")
        + to_do("sleeves.pdf", "stale", "sleeve changed in the two smallest sizes (XS, S)")
        + "Current: 1 of 3 bundles (1 by accepted changes).\n"
    expect codes() == ["e8m6ptn9get0", "c4z2sxr37bx3"]
    expect listed_changes().starts_with("[ ] e8m6") and listed_changes().contains("[x] c4z2")

    rename("t", "small.pdf")
    small_unseen = to_do("small.pdf", "uncertain", unseen)
    expect listed().starts_with(small_unseen)
    change("59", "58")
    expect listed() == "{small_unseen}Current: 2 of 3 bundles (2 by accepted changes).\n"
  })
}
