// These tests run the real watcher on a simulated machine. They cover files that begin with all of
// one that's open for writing.
import server/scenarios { wait }
import ./scene {
  Gap, both_current, export, heading, install, large_overlapped, large_unseen, leave, longer,
  on_disk, only, remove, rename, save, shirt, shown, start_watcher, text_of, three_bundles, to_do,
  unseen, while_exporting, with_shirt,
}

// Holds large.pdf open for writing through some steps.
fn holding_large(pages: Str, steps: fn() fails io.Error) {
  on_disk(() => {
    file = io.open_to_write("shirt/exports/large.pdf")
    if not pages.is_empty() { file.write_at(0, pages) }
    wait(2s)
    steps()
  })
}

// Why large.pdf is open: an annotator has it from before the watcher started, with or without a
// record, or its exporter hasn't closed it, or it's an old export that's being copied back.
type Holder = annotator | annotator_of_unknown | exporter | copier

// What becomes of it once its copy has been made.
type Sequel = closed | removed | moved_aside | touched | exported_again | closed_after_restart

test "a note doesn't freshen a stale export that was open when the watcher started" with scenarios {
  with_shirt(first => {
    remove("small.pdf")
    first.signal(:kill)
    save("master.txt", longer)
    var watcher = first
    holding_large("", () => {
      watcher = start_watcher()
      export("small.pdf", "the second small")
      expect shown(watcher) == "[ ] large.pdf is being exported\nCurrent: 1 of 2 bundles.\n"
      export("t", "large 1, and a note")
    })

    wait(2s)
    rename("t", "large.pdf")
    expect shown(watcher) == large_unseen
  })
}

test "a note doesn't freshen an export that its exporter closes after the copy is made"
    with scenarios {
  with_shirt(watcher => {
    holding_large("large 2", () => {
      save("master.txt", longer)
      export("t", "large 2, and a note")
    })

    wait(2s)
    rename("t", "large.pdf")
    expect shown(watcher) == large_overlapped
  })
}

test "whatever becomes of an outdated export that's open, a copy with a note isn't current" (
  holder: Holder,
  sequel: Sequel,
  pause: Gap,
  is_held_up: Bool,
  is_direct: Bool,
  is_for_another: Bool,
  is_installed: Bool,
) with scenarios {
  with_shirt(first => {
    var watcher = first
    pages = if holder is :annotator | :copier { "large 1" } else { "large 2" }
    save("contents.txt", three_bundles)
    remove("small.pdf")
    if holder == :copier { remove("large.pdf") }
    if holder is :annotator | :annotator_of_unknown { watcher.signal(:kill) }
    target = if is_for_another { "sleeves.pdf" } else { "large.pdf" }
    noted = "{pages}, and a note"
    on_disk(() => {
      var files = List<io.File>()
      files.push(io.open_to_write("shirt/exports/large.pdf"))
      files[0].write_at(0, pages)
      wait(2s)
      save("master.txt", longer)
      if holder is :annotator | :annotator_of_unknown { watcher = start_watcher() }

      // If it's written to before its copy has been read, the two look like simultaneous exports.
      is_written_to = sequel is :touched | :exported_again
      if is_held_up and not is_written_to { watcher.signal(:stop) }
      export(if is_direct and is_for_another { target } else { "t" }, noted, pause.time)
      if is_written_to { wait(2s) }
      match sequel {
        :closed => files.clear()
        :removed => leave(:removed, "large.pdf")
        :moved_aside => leave(:moved_aside, "large.pdf")
        :touched => files[0].write_at(0, pages)
        :exported_again => files[0].write_at(0, "something else, which is longer")
        :closed_after_restart => {
          watcher.signal(:kill)
          watcher = start_watcher()
        }
      }

      if sequel != :moved_aside or is_for_another { files.clear() }
      wait(pause.time)
      if not (is_direct and is_for_another) {
        if is_installed { install(target, noted) } else { rename("t", target) }
      }

      if is_held_up and sequel != :closed_after_restart { watcher.signal(:cont) }
      wait(2s)
      expect shown(watcher).contains("[ ] {target} is ")
    })
  })
}

test "a note on an open export that's current does no harm, unless it's made another bundle"
    with scenarios {
  with_shirt(watcher => {
    way = each("large.pdf", "small.pdf", "straight to small.pdf")
    holding_large("large 2", () => {
      save("master.txt", "{shirt}\n# Checked")
      export(if way == "straight to small.pdf" { "small.pdf" } else { "t" }, "large 2, and a note")
    })

    wait(2s)
    if way != "straight to small.pdf" { rename("t", way) }
    expect shown(watcher).starts_with(match way {
      "large.pdf" => both_current
      "small.pdf" => "[ ] small.pdf is stale\n"
      else => "[ ] small.pdf is uncertain\n      it may be a copy of another bundle, which was open"
    })
  })
}

test "exports that only share a heading are current, and neither waits for the other"
    with scenarios {
  with_shirt(watcher => {
    if each("fresh", "after a failure") != "fresh" { export("large.pdf", heading) }
    for name in ["small.pdf", "large.pdf"] { remove(name) }
    on_disk(() => {
      file = io.open_to_write("shirt/exports/large.pdf")
      file.add(heading)
      wait(2s)
      export("small.pdf", "{heading}small pages")
      expect shown(watcher) == "[ ] large.pdf is being exported\nCurrent: 1 of 2 bundles.\n"
      file.add("large pages")
      wait(each(Gap.all).time)
    })

    wait(2s)
    expect shown(watcher) == both_current
  })
}

test "a shared heading does no harm across a save or a restart, once both have gone on"
    with scenarios {
  with_shirt(first => {
    for name in ["small.pdf", "large.pdf"] { remove(name) }
    on_disk(() => {
      file = io.open_to_write("shirt/exports/large.pdf")
      file.add(heading)
      save("master.txt", longer.replace("58", "59"))
      export("small.pdf", "{heading}small pages")
      if each(false, true) { first.signal(:stop) }
      file.add("large pages")
    })

    first.signal(:cont)
    wait(2s)
    expect shown(first) == large_overlapped
    first.signal(:kill)
    expect shown(start_watcher()) == large_overlapped
  })
}

test "an export is doubted if another bundle is closed with just their shared heading"
    with scenarios {
  with_shirt(three_bundles, watcher => {
    export("large.pdf", "")
    holding_large("head\n", () => {
      export("small.pdf", "head\nsmall pages")
      expect shown(watcher) == "[ ] large.pdf is being exported\nCurrent: 2 of 3 bundles.\n"
    })

    wait(2s)
    reason = "it may be a copy of another bundle, which was open for writing"
    expect shown(watcher) == only("small.pdf", "uncertain", reason)
  })
}

test "a restart before a shared heading has been added to leaves both exports unseen"
    with scenarios {
  with_shirt(three_bundles, first => {
    var watcher = first
    while_exporting(() => {
      export("small.pdf", "{text_of("exports/large.pdf")}, and small pages")
      first.signal(:term)
      watcher = start_watcher()
    })

    expect shown(watcher)
      == to_do("small.pdf", "uncertain", unseen)
        + to_do("large.pdf", "uncertain", unseen)
        + "Current: 1 of 3 bundles.\n"
  })
}
