// These tests run the real watcher on a simulated machine. They cover exports that are renamed,
// copied, swapped or brought in.
import file_details
import io
import system { FileTime }
import server/scenarios { wait, write_file }
import ./batches { BatchSize }
import ./scene {
  Gap, append, both_current, bring_in, export, large_overlapped, large_stale, large_unseen, longer,
  on_disk, only_large, rename, save, shown, swap_names, two_bundles, with_shirt,
}

type Saved = before | during | after

type Route = beside | into_new_folder | with_its_folder

// Returns the file's new name. With no event to follow into a new folder, the watcher needs a
// moment to look at the file on each side.
fn rename_by(route: Route, name: Str, fresh: Str) -> Text {
  (folder, some(file)) = name.cut('/') else panic("it's in a folder")
  if route == :beside {
    rename(name, "{folder}/{fresh}", pause: 0s)
    return "{folder}/{fresh}"
  }

  wait(Gap.moment.time)
  on_disk(() => if route == :with_its_folder {
    io.rename("shirt/exports/{folder}", "shirt/exports/{fresh}")
  } else {
    io.make_folders("shirt/exports/{fresh}", durable: false)
    io.rename("shirt/exports/{folder}/{file}", "shirt/exports/{fresh}/{file}")
  })

  wait(Gap.moment.time)
  "{fresh}/{file}"
}

test "renaming, copying and touching leave an old export stale" with scenarios {
  with_shirt(watcher => {
    save("master.txt", longer)
    large: Path = "shirt/exports/large.pdf"
    spare: Path = "shirt/exports/spare.pdf"
    on_disk(() => match each("rename", "move out", "copy", "touch") {
      "rename" => io.rename(large, spare)
      "move out" => io.rename(large, "shirt/large.pdf")
      "copy" => io.copy_file(large, spare)
      else => file_details.set_times(large, FileTime.of(Clock.now()), FileTime.of(Clock.now()))
    })

    wait(each(0s, 2s))
    on_disk(() => {
      if io.exists(spare) { io.rename(spare, large) }
      if io.exists("shirt/large.pdf") { io.copy_file("shirt/large.pdf", large) }
    })

    wait(2s)
    expect shown(watcher) == large_stale
  })
}

test "an export is current though the halves of its rename are read apart" with scenarios {
  with_shirt(batch_size: :one, watcher => {
    write_file("shirt/exports/large.part", "large 2")
    wait(50ms)
    rename("large.part", "large.pdf")
    expect shown(watcher) == both_current
  })
}

test "an export is followed into a new folder, and when its folder is renamed" with scenarios {
  with_shirt(watcher => {
    on_disk(() => io.make_folders("shirt/exports/work"))
    save("contents.txt", two_bundles.replace("large", "a4/large"))
    write_file("shirt/exports/work/large.pdf", "large 2")
    wait(50ms)
    on_disk(() => if each("file", "folder") == "folder" {
      io.rename("shirt/exports/work", "shirt/exports/a4")
    } else {
      io.make_folders("shirt/exports/a4", durable: false)
      io.rename("shirt/exports/work/large.pdf", "shirt/exports/a4/large.pdf", durable: false)
    })

    wait(2s)
    expect shown(watcher) == both_current
  })
}

test "an export's status doesn't depend on how it was renamed" (
  batch_size: BatchSize,
  saved: Saved,
  renames: List<(Gap, Route)>,
) with scenarios {
  with_shirt(batch_size: batch_size, watcher => {
    on_disk(() => io.make_folders("shirt/exports/work"))
    wait(2s)
    if saved == :before { save("master.txt", longer) }
    on_disk(() => {
      file = io.create_new("shirt/exports/work/large.part", none)
      if saved == :during { io.save("shirt/master.txt", longer) }
      file.add("large 2")
    })

    if saved == :after { on_disk(() => io.save("shirt/master.txt", longer)) }

    // The renames mustn't cast doubt on another export, either.
    write_file("shirt/exports/small.pdf", "small 2")
    var name = "work/large.part"
    for at, (gap, route) in renames {
      wait(gap.time)
      name = rename_by(route, name, "{at}")
    }

    rename(name, "large.pdf")
    expect shown(watcher) == match saved {
      :before => both_current
      :during => large_overlapped
      :after => large_stale
    }
  })
}

test "a copy of another bundle is doubted, even if it's renamed over its original" with scenarios {
  with_shirt(watcher => {
    for name in ["small.pdf", "large.pdf"] { write_file("shirt/exports/{name}", "small 2") }
    rename("large.pdf", "small.pdf", pause: 0s)
    rename("small.pdf", "large.pdf")
    export("small.pdf", "small 3")
    expect shown(watcher) == only_large(
      "uncertain",
      "it may be a copy of another bundle, which was gone before it could be read",
    )
  })
}

test "a quick copy doesn't turn an outdated export into another bundle" with scenarios {
  with_shirt(watcher => {
    export("x.tmp", "large 2")
    save("master.txt", longer)
    rename("x.tmp", "large.pdf", pause: 50ms)
    export("small.pdf", "large 2")
    expect shown(watcher).ends_with("Current: 0 of 2 bundles.\n")
  })
}

test "two new exports whose names are swapped aren't current" with scenarios {
  with_shirt(watcher => {
    on_disk(() => io.save("shirt/exports/small.pdf", "small 2"))
    on_disk(() => io.save("shirt/exports/large.pdf", "large 2"))
    swap_names("small.pdf", "large.pdf")
    expect shown(watcher).ends_with("Current: 0 of 2 bundles.\n")
  })
}

test "no swap passes one bundle off as the other, even by way of an unlisted name" with scenarios {
  with_shirt(batch_size: each(BatchSize.many, :one), watcher => {
    other = each("large.pdf", "x.tmp")
    for name in each(["small.pdf", "large.pdf"], ["large.pdf", "small.pdf"]) {
      on_disk(() => io.save("shirt/exports/{name}", "new {name}"))
      wait(each(0s, 2s))
    }

    if other == "x.tmp" { rename("large.pdf", other, pause: 0s) }
    if each(false, true) { swap_names("small.pdf", other) } else { swap_names(other, "small.pdf") }
    if each("plain", "annotated") == "annotated" { append(other, ", and a note") }
    if other == "x.tmp" { rename(other, "large.pdf") }
    expect shown(watcher).ends_with("Current: 0 of 2 bundles.\n")
  })
}

test "an export from just before the last save isn't new when it's brought in later"
    with scenarios {
  with_shirt(watcher => {
    made = Clock.now()
    save("master.txt", longer)
    wait(1m)
    bring_in("large.pdf", "large from elsewhere", made, :after_closing)
    expect shown(watcher) == large_unseen
  })
}

test "a file's age when it arrives decides whether it's new, however long all was quiet"
    with scenarios {
  with_shirt(watcher => {
    wait(each(0s, 500ms, 5s, 10m))
    (name, age) = (each("large.pdf", "x.tmp"), each(0s, 2s, 4.5s, 5m, 24h))
    bring_in(name, "large 2", Clock.now() - age, :after_closing)
    if name == "x.tmp" { rename(name, "large.pdf") }
    expect shown(watcher) == if age <= 2s { both_current } else { large_unseen }
  })
}
