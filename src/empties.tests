// These tests run the real watcher on a simulated machine. They cover the rule about empty files.
import io
import server/scenarios { wait, write_file }
import ./scene {
  Gap, Removal, append, both_current, export, install, large_overlapped, large_stale, large_unseen,
  leave, listed, longer, on_disk, only_large, removals, remove, rename, save, shirt, shown,
  start_watcher, with_shirt,
}

// Leaves large.pdf empty and closed, either by emptying it or by making it anew.
fn empty_large() {
  if each("emptied", "made") == "emptied" {
    on_disk(() => io.open_to_write("shirt/exports/large.pdf").resize(0))
  } else {
    remove("large.pdf")
    on_disk(() => { _ = io.create_new("shirt/exports/large.pdf", none) })
  }

  wait(2s)
}

// How pages get from a temporary file to large.pdf.
type Delivery = renamed | copied | installed | copied_and_removed | copied_with_more

fn deliver(way: Delivery, pages: Str) {
  match way {
    :renamed => rename("t", "large.pdf", pause: 0s)
    :copied | :copied_and_removed => export("large.pdf", pages, pause: 0s)
    :installed => install("large.pdf", pages)
    :copied_with_more => export("large.pdf", "{pages} and an index", pause: 0s)
  }

  if way == :copied_and_removed { leave(:removed, "t") }
  wait(2s)
}

// When an export begins, beside the moment that the empty file leaves.
table Beginning | after_leaving: Duration {
  long_before   | -5s
  just_before   | -50ms
  at_once       | 0s
  soon          | 950ms
  well_after    | 2s
}

test "an export that fills an empty file began when that was made" with scenarios {
  with_shirt(watcher => {
    empty_large()
    expect shown(watcher) == only_large("missing", "the file is empty")
    save("master.txt", longer)
    wait(each(0s, 72h))
    export("large.pdf", "large 2")
    expect shown(watcher) == large_overlapped
    export("large.pdf", "large 3")
    expect shown(watcher) == both_current
  })
}

test "a save while both files are empty makes only the relevant one uncertain" with scenarios {
  with_shirt(watcher => {
    for name in ["small.pdf", "large.pdf"] { export(name, "") }
    save("master.txt", longer)
    for name in ["small.pdf", "large.pdf"] { append(name, "new {name}") }
    expect shown(watcher) == large_overlapped
  })
}

test "an export began when its temporary file, or the one it replaces, was empty" with scenarios {
  with_shirt(watcher => {
    if each("temporary", "replaced") == "temporary" { export("x.tmp", "") } else { empty_large() }
    save("master.txt", longer)
    write_file("shirt/exports/x.tmp", "large 2")
    wait(each(Gap.all).time)
    rename("x.tmp", "large.pdf")
    expect shown(watcher) == large_overlapped
  })
}

test "an old export that's put on an empty file is judged as it always was" with scenarios {
  with_shirt(watcher => {
    is_renamed = each(false, true)
    if is_renamed { export("kept.pdf", "large 1") }
    empty_large()
    save("master.txt", longer)
    if is_renamed { rename("kept.pdf", "large.pdf") } else { export("large.pdf", "large 1") }
    expect shown(watcher) == large_stale
    save("master.txt", shirt)
    expect shown(watcher) == both_current
  })
}

test "a draft that's renamed over a later empty file is an old export" with scenarios {
  with_shirt(watcher => {
    export("draft.pdf", "large 2")
    empty_large()
    save("master.txt", longer)
    rename("draft.pdf", "large.pdf")
    expect shown(watcher) == large_stale
  })
}

test "an export that fills a file from before the watcher started is uncertain" with scenarios {
  with_shirt(first => {
    empty_large()
    first.signal(:kill)
    save("master.txt", longer)
    watcher = start_watcher()
    name = each("large.pdf", "x.tmp")
    export(name, "large 2")
    if name == "x.tmp" { rename(name, "large.pdf") }
    expect shown(watcher) == large_unseen
  })
}

test "an empty file that's left alone casts no doubt on a rename that nobody saw" with scenarios {
  with_shirt(first => {
    export("unrelated", "")
    save("master.txt", longer)
    export("x.tmp", "large 2")
    first.signal(:kill)
    rename("x.tmp", "large.pdf")
    expect listed() == both_current
    expect shown(start_watcher()) == both_current
  })
}

test "an empty file that was removed two seconds ago doesn't count against an export"
    with scenarios {
  with_shirt(watcher => {
    empty_large()
    save("master.txt", longer)
    remove("large.pdf")
    if each("in place", "renamed") == "in place" {
      export("large.pdf", "large 2")
    } else {
      export("x.tmp", "large 2")
      rename("x.tmp", "large.pdf")
    }

    expect shown(watcher) == both_current
  })
}

test "an overlap isn't missed because the empty file is removed as it's replaced" with scenarios {
  with_shirt(watcher => {
    for name in ["small.pdf", "large.pdf"] { export(name, "") }
    save("master.txt", longer)
    way = each("install", "mv -b", "rm and mv")
    for name in ["small.pdf", "large.pdf"] {
      if way == "install" {
        install(name, "new {name}")
        continue
      }

      write_file("shirt/exports/t", "new {name}")
      if way == "mv -b" { rename(name, "{name}~", pause: 0s) }
      on_disk(() => io.remove("shirt/exports/{name}"))
      rename("t", name, pause: 0s)
    }

    wait(2s)
    expect shown(watcher) == large_overlapped
  })
}

test "an empty file counts against an export that began before it was removed" with scenarios {
  with_shirt(watcher => {
    empty_large()
    save("master.txt", longer)
    export("t", "large 2")
    remove("large.pdf")
    wait(3s)
    rename("t", "large.pdf")
    expect shown(watcher) == large_overlapped

    export("large.pdf", "")
    save("master.txt", shirt.replace("61", "63"))
    remove("large.pdf")
    export("large.pdf", "large 3")
    expect shown(watcher) == both_current
  })
}

test "an empty file that left under a second ago counts, whenever the watcher last looked"
    with scenarios {
  with_shirt(watcher => {
    export("large.pdf", "")
    save("master.txt", longer)
    wait(50ms * each(0..20))
    leave(:removed, "large.pdf")
    wait(990ms)
    export("large.pdf", "large 2")
    expect shown(watcher) == large_overlapped
  })
}

test "however an export is put in place, an empty file counts unless it had left well before" (
  idle_ms: u8,
  leaving: Removal,
  beginning: Beginning,
  is_filled_late: Bool,
  rest: Gap,
  delivery: Delivery,
) with scenarios {
  with_shirt(watcher => {
    export("large.pdf", "")
    save("master.txt", longer)
    wait(4ms * Int(idle_ms))
    gap = beginning.after_leaving
    if gap >= 0s {
      leave(leaving, "large.pdf")
      wait(gap)
    }

    export("t", if is_filled_late { "" } else { "large 2" }, pause: 0s)
    if gap < 0s {
      wait(0s - gap)
      leave(leaving, "large.pdf")
    }

    if is_filled_late {
      wait(5s)
      export("t", "large 2", pause: 0s)
    }

    wait(rest.time)
    deliver(delivery, "large 2")
    expect shown(watcher) == if beginning == :well_after { both_current } else { large_overlapped }

    // It counts against just that one export.
    write_file("shirt/exports/t", "large 3")
    deliver(:renamed, "large 3")
    expect shown(watcher) == both_current
  })
}

test "a removed empty file counts against just the next new export to take its name"
    with scenarios {
  with_shirt(watcher => {
    export("large.pdf", "")
    save("master.txt", longer)
    for name in ["t", "u"] { export(name, "by way of {name}") }
    remove("large.pdf")
    export("large.pdf", "large 1")
    expect shown(watcher) == large_stale
    rename("t", "large.pdf")
    expect shown(watcher) == large_overlapped
    rename("u", "large.pdf")
    expect shown(watcher) == both_current
  })
}

test "a restart doesn't forget an empty file that has left" with scenarios {
  with_shirt(first => {
    export("large.pdf", "")
    save("master.txt", longer)
    if each("before", "at once") == "before" { export("t", "large 2") }
    leave(each(removals), "large.pdf")
    export("t", "large 2")
    first.signal(:kill)
    watcher = start_watcher()
    deliver(each(Delivery.all), "large 2")
    expect shown(watcher) == large_unseen
  })
}

test "a file that had pages when it left holds nothing against the next to take its name"
    with scenarios {
  with_shirt(watcher => {
    on_disk(() => {
      file = io.create_new("shirt/exports/t", none)
      file.add("small 2")
      save("master.txt", longer)
      if each("finished", "canceled") == "finished" {
        file.add(" and the rest")
        _ = take file
        rename("t", "small.pdf", pause: 0s)
      } else {
        _ = take file
        leave(:removed, "t")
      }
    })

    write_file("shirt/exports/t", "large 2")
    deliver(:renamed, "large 2")
    expect shown(watcher) == both_current
  })
}
