// These tests run the real commands on a simulated machine.
import server/scenarios {
  CommandResult, check_all_or_nothing, check_concurrent, run_command, write_file,
}
import ./scene {
  export, listed, refused, remove, shirt, three_bundles, while_exporting, with_new_shirt,
  with_shirt,
}

// Runs a scene in which both bundles were exported while no watcher ran.
fn with_unseen_exports(scene: fn()) {
  with_new_shirt(() => {
    for name in ["small", "large"] { write_file("shirt/exports/{name}.pdf", "{name} pages") }
    scene()
  })
}

test "an export is uncertain until it's confirmed, and then follows the master" with scenarios {
  with_unseen_exports(() => {
    expect run_command("confirm shirt large.pdf") == CommandResult {}
    expect run_command("list shirt") == CommandResult {
      exit_code: 1,
      stdout: "[ ] small.pdf is uncertain\n      the watcher didn't see it being made\nCurrent: 1 of 2 bundles.\n",
    }

    expect run_command("confirm shirt small.pdf") == CommandResult {}
    write_file("shirt/master.txt", shirt.replace("58", "59"))
    expect run_command("list shirt") == CommandResult {
      exit_code: 1,
      stdout: "[ ] small.pdf is stale\n      sleeve changed in the two smallest sizes (XS, S)\nCurrent: 1 of 2 bundles.\n",
    }

    write_file("shirt/master.txt", shirt)
    expect run_command("list shirt") == CommandResult { stdout: "Current: 2 of 2 bundles.\n" }
  })
}

test "one wrong name confirms nothing" with scenarios {
  with_unseen_exports(() => {
    expect run_command("confirm shirt small.pdf huge.pdf")
      == refused("can't confirm huge.pdf: it isn't in the contents list")
    export("large.pdf", "")
    expect run_command("confirm shirt small.pdf large.pdf")
      == refused("can't confirm large.pdf: the file is empty")
    expect listed().ends_with("Current: 0 of 2 bundles.\n")
  })
}

test "an export that's missing or still open can't be confirmed" with scenarios {
  with_shirt(three_bundles, _ => {
    remove("small.pdf")
    while_exporting(() => {
      expect run_command("confirm shirt sleeves.pdf small.pdf")
        == refused("can't confirm small.pdf: there's no such export")
      expect run_command("confirm shirt large.pdf")
        == refused("can't confirm large.pdf: it's being exported")
    })
  })
}

test "sources that can't be used are reported" with scenarios {
  with_unseen_exports(() => {
    expect run_command("list skirt") == refused("\"skirt\": no such file or folder")
    expect run_command("list shirt/exports") == refused("master.txt: no such file or folder")
    write_file("shirt/contents.txt", "small.pdf")
    expect run_command("list shirt")
      == refused("contents.txt: line 1: expected FILE | PIECES | SIZES")
    write_file("shirt/master.txt", "")
    expect run_command("list shirt") == refused("master.txt: it's empty")
  })
}

test "whatever fails, an export is confirmed or is as it was" with scenarios {
  with_unseen_exports(() => check_all_or_nothing("confirm shirt small.pdf", reads: ["list shirt"]))
}

test "two confirmations at once are both kept" with scenarios {
  with_unseen_exports(() => {
    check_concurrent("confirm shirt small.pdf", "confirm shirt large.pdf", reads: ["list shirt"])
  })
}

test "the same bytes can't be confirmed as two different bundles" with scenarios {
  with_unseen_exports(() => {
    export("large.pdf", "small pages")
    expect run_command("confirm shirt small.pdf large.pdf") == refused(
      "can't confirm large.pdf: it has the same bytes as small.pdf, but is listed with other pieces or sizes"
    )
  })
}

test "confirm makes all of its bundles current, or none" with scenarios {
  with_unseen_exports(() => {
    (pages, listing) = (
      each("small pages", "large pages"),
      each("* | M..XL", "front | XS S", "sleeve, front | XS S"),
    )
    export("large.pdf", pages)
    write_file("shirt/contents.txt", "small.pdf | * | XS S\nlarge.pdf | {listing}")
    names = each("small.pdf large.pdf", "large.pdf small.pdf large.pdf")
    is_possible = pages != "small pages" or listing == "sleeve, front | XS S"
    expect run_command("confirm shirt {names}").exit_code == if is_possible { 0 } else { 2 }
    current = if is_possible { 2 } else { 0 }
    expect listed().ends_with("Current: {current} of 2 bundles.\n")
  })
}
