// These tests run the real watcher on a simulated machine. They cover saves that overlap exports,
// in all the ways that editors make them.
import io
import server/scenarios { read_file, start_command, wait }
import ./quirks { Quirk }
import ./records
import ./scene {
  Gap, both_current, export, large_overlapped, large_stale, large_unseen, longer, on_disk,
  only_large, rename, restart_with_lead, save, shirt, shown, sleeve_changed, two_bundles, unread,
  with_shirt,
}

// Each of these changes large.pdf alone. It's written in two halves, and the first half of the
// master could pass for a whole one.
table Edit  | file: Str      | text: Str                                 | split_before: Str {
  of_master | "master.txt"   | longer                                    | "piece: sleeve"
  of_list   | "contents.txt" | two_bundles.replace("* | M", "front | M") | " | M..XL"
}

type Editor = empties_first | writes_over | renames_over

// Saves in four steps, and calls `between` with the number that are done, from 0 to 4.
fn save_in_steps(editor: Editor, change: Edit, between: fn(Int) fails io.Error) {
  source: Path = "shirt/{change.file}"
  draft: Path = if editor == :renames_over { "shirt/draft" } else { source }
  half = change.text.cut_text(change.split_before).0.size
  between(0)
  on_disk(() => {
    file = io.open_to_write(draft, durable: false)
    if editor == :empties_first { file.resize(0) }
    between(1)
    file.write_at(0, change.text[..half])
    between(2)
    file.write_at(half, change.text[half..])
    between(3)
  })

  if editor == :renames_over { io.rename(draft, source) }
  between(4)
}

// Both exports begin after this many steps of a save, and end after any number.
fn export_around_a_save(begins: Int) {
  settings: List<(List<Quirk>, Gap)> = [
    ([], :instant),
    ([], :moment),
    ([], :long),
    ([:late_emptying], :moment),
    ([:late_emptying], :long),
    ([:late_emptying, :unknown_writers], :moment),
  ]
  (quirks, gap) = settings[each(0..settings.size)]
  with_shirt(quirks: quirks, watcher => {
    (editor, change, ends) = (each(Editor.all), each(Edit.all), each(begins..=4))
    var files = List<io.File>()
    on_disk(() => save_in_steps(editor, change, done => {
      if done == begins {
        for name in ["small.pdf", "large.pdf"] {
          files.push(io.open_to_write("shirt/exports/{name}", durable: false))
          files[files.size - 1].write_at(0, "new {name}")
        }
      }

      if done == ends { files.clear() }
      wait(gap.time)
    }))

    wait(2s)

    // This is the step that gives the save its first event.
    first = match editor {
      :empties_first => if quirks.has(:late_emptying) { 2 } else { 1 }
      :writes_over => 2
      :renames_over => 4
    }

    expect shown(watcher)
      == if begins == 4 {
        both_current
      } else if ends >= first {
        large_overlapped
      } else if change == :of_master {
        large_stale
      } else {
        only_large("stale", sleeve_changed.replace("changed", "must be dropped"))
      }
  })
}

test "a save during both exports makes only the relevant one uncertain" with scenarios {
  with_shirt(watcher => {
    on_disk(() => {
      files = [
        io.create_new("shirt/exports/s.part", none),
        io.create_new("shirt/exports/l.part", none),
      ]
      wait(2s)
      io.save("shirt/master.txt", longer)
      wait(2s)
      files[0].add("small 2")
      files[1].add("large 2")
      io.rename("shirt/exports/s.part", "shirt/exports/small.pdf")
      io.rename("shirt/exports/l.part", "shirt/exports/large.pdf")
    })

    wait(2s)
    expect shown(watcher) == large_overlapped
  })
}

test "one save counts against only the export that it changes, however late it's reported"
    with scenarios {
  export_around_a_save(each(0, 4))
}

test "a save that both exports begin in the middle of counts against only the one it changes"
    with scenarios {
  export_around_a_save(each(1..=3))
}

test "an empty master that's saved and then put back leaves an export uncertain" with scenarios {
  with_shirt(quirks: List.filled(each(0, 1), Quirk.late_emptying), watcher => {
    on_disk(() => {
      file = io.open_to_write("shirt/exports/small.pdf")
      file.write_at(0, "small 2")
      gap = each(Gap.all).time
      for text in ["", shirt] {
        master = io.open_to_write("shirt/master.txt")
        master.resize(0)
        master.add(text)
        _ = take master
        wait(gap)
      }

      file.add(" and the rest")
    })

    wait(2s)
    expect shown(watcher) == only_large("uncertain", unread).replace("large", "small")
  })
}

test "an editor that saves twice without closing the master can't hide the first save"
    with scenarios {
  with_shirt(watcher => {
    on_disk(() => {
      master = io.open_to_write("shirt/master.txt")
      master.write_at(0, longer)
      export("large.pdf", "large 2")
      master.write_at(0, shirt)
      wait(each(Gap.all).time)
    })

    wait(2s)
    expect shown(watcher) == only_large("uncertain", unread)
  })
}

test "a slow save of the master can't hide two saves of the list" with scenarios {
  with_shirt(watcher => {
    on_disk(() => {
      master = io.open_to_write("shirt/master.txt")
      master.write_at(0, shirt)
      save("contents.txt", Edit.of_list.text)
      export("large.pdf", "large 2")
      save("contents.txt", two_bundles)
    })

    wait(2s)
    expect shown(watcher) == only_large("uncertain", unread)
  })
}

test "a save through a hard link is found within a second, even if it's left open" with scenarios {
  quirks = [Quirk.hard_link] + List.filled(each(0, 1), Quirk.unknown_writers)
  with_shirt(quirks: quirks, watcher => on_disk(() => {
    wait(100ms * each(0..10))
    master = io.open_to_write("shirt/master.txt")
    master.write_at(0, longer)
    if each("closed", "left open") == "closed" { _ = take master }
    wait(1s)
    expect watcher.stdout().ends_with("==\n{large_stale}\n")
  }))
}

test "an export that's overlapped through a hard link isn't recorded before that's found"
    with scenarios {
  with_shirt(quirks: [:hard_link], watcher => {
    on_disk(() => {
      master = io.open_to_write("shirt/master.txt")
      file = io.open_to_write("shirt/exports/large.pdf")
      file.resize(0)
      wait(each(Gap.all).time)
      master.write_at(0, longer)
      file.add("large 2")
      _ = take file
      wait(each(Gap.all).time)
    })

    wait(2s)
    save("master.txt", shirt)
    expect shown(watcher) == large_overlapped
  })
}

test "a mistake in the master suspends the checklist until it's mended" with scenarios {
  with_shirt(watcher => {
    save("master.txt", "sizes: S")
    expect watcher.stdout().contains("No bundle can be checked: master.txt: it has no line")
    save("master.txt", shirt)
    expect shown(watcher) == both_current
  })
}

test "correcting a mistake writes nothing, and its exports stay uncertain under any name"
    with scenarios {
  with_shirt(watcher => {
    (source, text) = each(("master.txt", shirt), ("contents.txt", two_bundles))
    save(source, "{text}\n[nope] x")
    export("small.pdf", "small 2")
    record = "shirt/.printouts/origins/{records.digest_of("small 2")}"
    recorded = read_file(record) else panic("it has been recorded")
    save(source, text)
    expect read_file(record) == recorded
    rename("small.pdf", "large.pdf")
    export("small.pdf", "small 3")
    expect shown(watcher) == only_large("uncertain", unread)
  })
}

test "with --lead, a save shortly before a file appears counts as an overlap" with scenarios {
  with_shirt(first => {
    watcher = restart_with_lead(first)
    save("master.txt", longer)
    wait(20s)
    export("small.pdf", "small 2")
    export("large.pdf", "large 2")
    expect shown(watcher) == large_overlapped
    wait(10s)
    export("large.pdf", "large 3")
    expect shown(watcher) == both_current
  })
}

test "an export is unseen if --lead reaches back before the watcher started" with scenarios {
  with_shirt(first => {
    first.signal(:kill)
    watcher = start_command("watch shirt --lead 5s")
    wait(1s)
    export("large.pdf", "large 2")
    wait(5s)
    export("small.pdf", "small 2")
    expect shown(watcher) == large_unseen
  })
}
