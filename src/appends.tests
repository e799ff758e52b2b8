// These tests run the real watcher on a simulated machine. They cover exports that are added to,
// and files that only seem to be.
import io
import server/scenarios { run_command, wait, write_file }
import ./batches { BatchSize }
import ./scene {
  Exit, Gap, all_current, append, both_current, export, heading, large_overlapped, large_stale,
  large_unseen, leave, longer, on_disk, remove, rename, save, shirt, shown, start_watcher,
  swap_names, three_bundles, with_shirt,
}

type Pass = add_nothing | add_pages | change_or_undo | save_comment

const exits_from_exports = Exit.all.filter(exit => exit != :moved_aside)

type Attention = idle | busy | held_up

// Runs some steps after a heading has been left in work/old.pdf, and the sleeve has been changed.
fn after_a_failed_export(expected: Str, steps: fn() fails io.Error) {
  with_shirt(batch_size: each(BatchSize.many, :one), watcher => {
    on_disk(() => io.make_folders("shirt/exports/work"))
    export("large.pdf", heading)
    rename("large.pdf", "work/old.pdf")
    export("work/other.pdf", "other pages")
    save("master.txt", longer)
    attention = each(Attention.all)
    if attention == :held_up { watcher.signal(:stop) }
    on_disk(() => {
      unfinished = io.open_to_write("shirt/exports/notes")
      if attention == :busy { unfinished.add("x") }
      steps()
      if attention == :held_up { watcher.signal(:cont) }
      wait(2s)
    })

    wait(2s)
    expect shown(watcher) == expected
  })
}

const small_missing = "[ ] small.pdf is missing\nCurrent: 1 of 2 bundles.\n"

test "adding to an old export doesn't freshen it" with scenarios {
  with_shirt(watcher => {
    save("master.txt", longer)
    export("small.pdf", "small 1, and a note")
    export("large.pdf", "large 1, and a note")
    expect shown(watcher) == large_overlapped
  })
}

test "an old export that's saved again with a note, by way of a temporary file, isn't new"
    with scenarios {
  with_shirt(watcher => {
    save("master.txt", longer)
    export("x.tmp", "large 1, and a note")
    rename("x.tmp", "large.pdf")
    expect shown(watcher) == large_overlapped
  })
}

test "a save that's undone between two passes of an export overlaps it" with scenarios {
  with_shirt(watcher => {
    export("large.pdf", "heading")
    save("master.txt", longer)
    save("master.txt", shirt)
    append("large.pdf", " and pages")
    expect shown(watcher) == large_overlapped
  })
}

test "however an export is split into passes, just the relevant saves overlap it" with scenarios {
  with_shirt(watcher => {
    export("large.pdf", each("", "heading"))
    passes = [each(Pass.all), each(Pass.all), each(Pass.all)]
    var master = copy shirt
    for at, pass in passes {
      match pass {
        :add_nothing => append("large.pdf", "")
        :add_pages => append("large.pdf", "pages")
        :change_or_undo => {
          master = if master == shirt { longer } else { shirt }
          save("master.txt", master)
        }
        :save_comment => save("master.txt", "{master}\n# {at}")
      }
    }

    append("large.pdf", "the end")
    expect shown(watcher)
      == if passes.has(:change_or_undo) { large_overlapped } else { both_current }
  })
}

test "new exports that are written in quick passes are current" with scenarios {
  with_shirt(watcher => {
    save("master.txt", longer)
    gap = each(Gap.all).time
    for name in ["small.pdf", "large.pdf"] {
      write_file("shirt/exports/{name}", "new {name}")
      wait(gap)
      on_disk(() => io.open_to_write("shirt/exports/{name}").add(" and its pages"))
    }

    wait(2s)
    expect shown(watcher) == both_current
  })
}

test "a save from before an export was confirmed doesn't overlap an append" with scenarios {
  with_shirt(watcher => {
    save("master.txt", longer)
    expect run_command("confirm shirt large.pdf").exit_code == 0
    append("large.pdf", ", and a note")
    expect shown(watcher) == both_current
  })
}

test "a save that's undone after a confirmation overlaps an append" with scenarios {
  with_shirt(watcher => {
    save("master.txt", longer)
    expect run_command("confirm shirt large.pdf").exit_code == 0
    save("master.txt", shirt)
    save("master.txt", longer)
    append("large.pdf", ", and a note")
    expect shown(watcher) == large_overlapped
  })
}

test "an append after a restart is uncertain, since a save may have been undone" with scenarios {
  with_shirt(first => {
    first.signal(:kill)
    save("master.txt", longer)
    save("master.txt", shirt)
    watcher = start_watcher()
    append("large.pdf", " and more pages")
    expect shown(watcher) == large_unseen
  })
}

test "an append is still one if its original is removed at once" with scenarios {
  with_shirt(watcher => {
    save("master.txt", longer)
    write_file("shirt/exports/t", "large 1, and a note")
    remove("large.pdf")
    wait(3s)
    rename("t", "large.pdf")
    expect shown(watcher) == large_overlapped
  })
}

test "an export that's removed and written back at once with a note isn't new" with scenarios {
  with_shirt(watcher => {
    save("master.txt", longer)
    on_disk(() => io.remove("shirt/exports/large.pdf"))
    wait(each(0s, 500ms))
    export("large.pdf", "large 1, and a note")
    expect shown(watcher) == large_overlapped
  })
}

test "a file that began before its original left is an append, however long it takes"
    with scenarios {
  after_a_failed_export(large_overlapped, () => {
    file = io.create_new("shirt/exports/large.pdf", none)
    wait(each(0s, 3s))
    leave(each(exits_from_exports), "work/old.pdf")
    wait(each(0s, 10s))
    file.add("{heading}a note")
  })
}

test "a file that only seemed to leave, or came back, can still be added to" with scenarios {
  after_a_failed_export(large_overlapped, () => {
    match each("renamed", "folder renamed", "swapped", "copy removed", "copied back") {
      "renamed" => rename("work/old.pdf", "work/other.pdf")
      "folder renamed" => rename("work", "done")
      "swapped" => swap_names("work/other.pdf", "work/old.pdf")
      "copy removed" => {
        export("copy.pdf", heading)
        remove(each("copy.pdf", "work/old.pdf"))
      }
      else => {
        remove("work/old.pdf")
        export("copy.pdf", heading)
      }
    }

    export("large.pdf", "{heading}a note")
  })
}

test "a failed export that's been removed does no harm to another bundle" with scenarios {
  with_shirt(watcher => {
    export("small.pdf", heading)
    remove("small.pdf")
    wait(each(1s, 1m))
    export("large.pdf", "{heading}new pages\n")
    expect shown(watcher) == small_missing
  })
}

test "a failed export that's been removed does no harm to its own bundle, even after a save"
    with scenarios {
  with_shirt(watcher => {
    export("large.pdf", heading)
    remove("large.pdf")
    save("master.txt", longer)
    export("large.pdf", "{heading}new pages\n")
    expect shown(watcher) == both_current
  })
}

test "however a file left exports/, an export that begins 2 s later is judged on its own"
    with scenarios {
  after_a_failed_export(both_current, () => {
    leave(each(exits_from_exports), "work/old.pdf")
    wait(each(2s, 1m))
    name = each("large.pdf", "x.tmp")
    export(name, "{heading}new pages")
    if name == "x.tmp" { rename(name, "large.pdf") }
  })
}

test "an exact copy is recognized however long ago its original left" with scenarios {
  after_a_failed_export(large_stale, () => {
    leave(each(exits_from_exports), "work/old.pdf")
    wait(1m)
    export("large.pdf", heading)
  })
}

test "the watcher logs a copy and an append, and neither harms a current export" with scenarios {
  with_shirt(three_bundles, watcher => {
    export("large.pdf", "large 1")
    append("large.pdf", ", and a note")
    expect shown(watcher) == all_current
    expect watcher.stderr() == """
      "large.pdf" has the same bytes as an earlier export, so it counts as a copy
      "large.pdf" counts as an addition to what was made as ["large.pdf"]

      """
  })
}
