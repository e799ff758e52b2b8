// These tests run the real commands on a simulated machine, on README.md's shirt.
import io
import server/scenarios {
  CommandResult, check_all_or_nothing, check_concurrent, run_command, wait, write_file,
}
import ./scene {
  change, codes, export, listed, listed_changes, longer, on_disk, save, shirt, shown,
  sleeve_changed, start_watcher, three_bundles, to_do, while_exporting, with_shirt,
}

// Returns what `changes` prints, with CODE for each code.
fn masked_changes() -> Text {
  var text = listed_changes()
  for code in codes() {
    expect 1 <= code.size <= 12 and code.bytes.all(byte => byte.is_letter() or byte.is_digit())
    text = text.replace(code, "CODE")
  }

  text
}

fn entry(heading: Str, lines: [Str], affected: Str) -> Text {
  "[ ] CODE {heading}\n{lines.map(line => "      {line}\n").join("")}      affects {affected}\n"
}

const small_sleeves = "sleeve, in the two smallest sizes (XS, S)"
const large_sleeves = "sleeve, in the three largest sizes (M, L, XL)"

fn lengths(from: Int, to: Int, affected: Str = "large.pdf and sleeves.pdf") -> Text {
  entry(large_sleeves, ["- length {from}", "+ length {to}"], affected)
}

const seam_entry = """
  [ ] CODE the common lines, in every size
        - seam allowance 1 cm
        + seam allowance 10 mm
        affects small.pdf, large.pdf and sleeves.pdf

  """

test "entries go by today's order of pieces, and then by smallest size" with scenarios {
  with_shirt(three_bundles, _ => {
    change("piece: front\n  cut 1 on the fold\n", "")
    change("61\n", "62\n  [XS XL] notch\t3\u{1b}\npiece: front\n")
    expect masked_changes()
      == [
        entry("sleeve, in size XS", ["+ notch\t3\u{fffd}"], "small.pdf and sleeves.pdf"),
        entry(
          "sleeve, in sizes M and L",
          ["- length 61", "+ length 62"],
          "large.pdf and sleeves.pdf",
        ),
        entry(
          "sleeve, in size XL",
          ["- length 61", "+ length 62", "+ notch\t3\u{fffd}"],
          "large.pdf and sleeves.pdf",
        ),
        entry("front, in every size", ["- cut 1 on the fold"], "small.pdf and large.pdf"),
      ].join("")
  })
}

test "a code lasts as long as its differences, whichever bundles have them" with scenarios {
  with_shirt(three_bundles, _ => {
    change("61", "62")
    noted = codes()
    change("sizes: XS S M L XL", "sizes: XXS XS S M L XL\n# Graded")
    export("sleeves.pdf", "sleeves 2")
    expect masked_changes() == lengths(61, 62, "large.pdf") and codes() == noted
    change("62", "63")
    expect not codes().has(noted[0])
  })
}

test "a line that moves into a piece has changed only for the other pieces" with scenarios {
  with_shirt(three_bundles, _ => {
    change("seam allowance 1 cm\n", "")
    change("piece: sleeve\n", "piece: sleeve\nseam allowance 1 cm\n")
    expect masked_changes() == entry(
      "the common lines, in every size",
      ["- seam allowance 1 cm"],
      "small.pdf and large.pdf",
    )
  })
}

test "changes, accept and withdraw exit with 2 where list does" with scenarios {
  with_shirt(three_bundles, _ => {
    change("[XS S]", "[XS")
    folder = each("shirt", "skirt", "shirt/exports")
    refusal = run_command("list {folder}")
    command = each("changes {folder}", "accept {folder} 1", "withdraw {folder} 1")
    expect refusal.exit_code == 2 and run_command(command) == refusal
  })
}

fn marked(text: Str) -> Text { text.replace("[ ]", "[x]") }

fn send(command: Str, code: Str) {
  expect run_command("{command} shirt {code}") == CommandResult {}
  wait(2s)
}

const large_is_stale = to_do("large.pdf", "stale", sleeve_changed)
const sleeves_is_stale = to_do("sleeves.pdf", "stale", sleeve_changed)

const only_small_passes =
  "{large_is_stale}{sleeves_is_stale}Current: 1 of 3 bundles (1 by accepted changes).\n"

const all_pass = "Current: 3 of 3 bundles (2 by accepted changes).\n"

test "accepting the common lines leaves the sleeve, through a crash, until it's withdrawn"
    with scenarios {
  with_shirt(three_bundles, watcher => {
    expect masked_changes() == "No changes.\n"
    change("1 cm", "10 mm")
    change("61", "62")
    expect masked_changes() == seam_entry + lengths(61, 62)
    (before, noted) = (shown(watcher), codes())
    expect before.ends_with("Current: 0 of 3 bundles.\n")

    for _ in 0..each(1, 2) { send("accept", noted[0]) }
    expect masked_changes() == marked(seam_entry) + lengths(61, 62) and codes() == noted
    expect shown(watcher) == only_small_passes

    watcher.signal(:kill)
    restarted = start_watcher()
    expect shown(restarted) == only_small_passes
    for _ in 0..each(1, 2) { send("withdraw", noted[0]) }
    expect shown(restarted) == before
  })
}

test "an acceptance doesn't cover the same edit in other sizes" with scenarios {
  with_shirt(three_bundles, watcher => {
    change("cut 2", "cut two")
    change("61", "62")
    spelling = ["- cut 2", "+ cut two"]
    in_small = entry(small_sleeves, spelling, "small.pdf and sleeves.pdf")
    both = ["- cut 2", "- length 61", "+ cut two", "+ length 62"]
    expect masked_changes() == in_small + entry(large_sleeves, both, "large.pdf and sleeves.pdf")
    send("accept", codes()[0])
    expect shown(watcher) == only_small_passes

    change("62", "61")
    expect shown(watcher) == only_small_passes
    expect masked_changes()
      == marked(in_small) + entry(large_sleeves, spelling, "large.pdf and sleeves.pdf")

    // Once they have the same mark, they're one entry.
    send("accept", codes()[1])
    expect masked_changes()
      == marked(entry("sleeve, in every size", spelling, "small.pdf, large.pdf and sleeves.pdf"))
  })
}

test "an acceptance doesn't cover a further edit or the reverse, but outlasts them" with scenarios {
  with_shirt(three_bundles, watcher => {
    change("61", "62")
    send("accept", codes()[0])
    expect shown(watcher) == all_pass
    change("62", "63")
    expect shown(watcher) == "{large_is_stale}{sleeves_is_stale}Current: 1 of 3 bundles.\n"
    expect masked_changes() == lengths(61, 63)
    change("63", "62")
    expect shown(watcher) == all_pass

    export("large.pdf", "large 2")
    change("62", "61")
    expect shown(watcher) == "{large_is_stale}Current: 2 of 3 bundles.\n"
    expect masked_changes() == lengths(62, 61, "large.pdf")
  })
}

test "one code that's out of date changes nothing" with scenarios {
  with_shirt(three_bundles, watcher => {
    change("61", "62")
    noted = copy codes()[0]
    change("62", "63")
    today = copy codes()[0]
    command = each("accept", "withdraw")
    if command == "withdraw" { send("accept", today) }

    before = (shown(watcher), listed_changes())
    expect run_command("{command} shirt {each("{noted}", "{today} {noted}")}") == CommandResult {
      exit_code: 2,
      stderr: "printouts: `printouts changes` doesn't list {noted} now, so nothing was done\n",
    }

    wait(2s)
    expect (shown(watcher), listed_changes()) == before
  })
}

test "two acceptances don't chain" with scenarios {
  with_shirt(three_bundles, watcher => {
    change("61", "62")
    send("accept", codes()[0])
    export("large.pdf", "large 2")
    change("62", "63")
    expect masked_changes() == lengths(62, 63, "large.pdf") + lengths(61, 63, "sleeves.pdf")
    send("accept", codes()[0])
    expect shown(watcher) == "{sleeves_is_stale}Current: 2 of 3 bundles (1 by accepted changes).\n"
  })
}

test "an uncertain export has no differences, and stays uncertain" with scenarios {
  with_shirt(three_bundles, watcher => {
    while_exporting(() => save("master.txt", longer))
    expect masked_changes() == lengths(61, 62, "sleeves.pdf")
    send("accept", codes()[0])
    expect shown(watcher) == """
      [ ] large.pdf is uncertain
            {sleeve_changed} during the export
      Current: 2 of 3 bundles (1 by accepted changes).

      """
  })
}

test "a piece that must be added has no differences, and no watcher is needed" with scenarios {
  with_shirt(three_bundles, watcher => {
    watcher.signal(:kill)
    change("1 cm", "10 mm")
    change("61\n", "61\npiece: cuff\ncut 2\n")
    expect masked_changes() == seam_entry
    send("accept", codes()[0])
    expect listed() == """
      [ ] small.pdf is stale
            cuff must be added in the two smallest sizes (XS, S)
      [ ] large.pdf is stale
            cuff must be added in the three largest sizes (M, L, XL)
      Current: 1 of 3 bundles (1 by accepted changes).

      """
  })
}

test "the watcher notices when acceptances are damaged or removed" with scenarios {
  with_shirt(three_bundles, watcher => {
    change("61", "62")
    before = shown(watcher)
    send("accept", codes()[0])
    if each(true, false) {
      write_file("shirt/.printouts/accepted", [0xff, 0])
    } else {
      on_disk(() => io.remove("shirt/.printouts/accepted"))
    }

    wait(2s)
    expect shown(watcher) == before
  })
}

// Runs a scene with no watcher, in which the first of two entries has been accepted.
fn with_two_entries(scene: fn(Str, Str)) {
  with_shirt(three_bundles, watcher => {
    watcher.signal(:kill)
    change("1 cm", "10 mm")
    change("61", "62")
    noted = codes()
    send("accept", noted[0])
    scene(noted[0], noted[1])
  })
}

test "whatever fails, all of a command's entries are marked, or none" with scenarios {
  with_two_entries((first, second) => {
    command = each("accept", "withdraw")
    check_all_or_nothing("{command} shirt {first} {second}", reads: ["changes shirt"])
  })
}

test "an acceptance and a withdrawal at once are both kept" with scenarios {
  with_two_entries((first, second) => {
    check_concurrent("accept shirt {second}", "withdraw shirt {first}", reads: ["changes shirt"])
  })
}
