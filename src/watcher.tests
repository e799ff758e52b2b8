// These tests run the real watcher on a simulated machine, and act as the designer's programs do.
import file_details
import system { FileTime }
import server/scenarios {
  main_host, read_file, run_command, set_disk_fault, start_command, wait, write_file,
}
import ./batches { BatchSize }
import ./quirks { Quirk }
import ./scene {
  Dating, Gap, both_current, bring_in, export, install, large_overlapped, large_stale, large_unseen,
  leave, listed, longer, on_disk, only_large, removals, remove, rename, restart_with_lead, save,
  shirt, shown, sleeve_changed, start_watcher, two_bundles, unread, with_shirt,
}

test "a change makes its bundle stale until it's undone or exported again" with scenarios {
  with_shirt(watcher => {
    save("master.txt", longer)
    expect shown(watcher) == large_stale
    save("master.txt", shirt)
    expect shown(watcher) == both_current
    save("master.txt", longer)
    export("large.pdf", "large 2")
    expect shown(watcher) == both_current
  })
}

test "a save during both exports makes only the relevant one uncertain" with scenarios {
  with_shirt(watcher => {
    on_disk(() => {
      files = [
        io.create_new("shirt/exports/s.part", none),
        io.create_new("shirt/exports/l.part", none),
      ]
      wait(2s)
      io.save("shirt/master.txt", longer)
      wait(2s)
      files[0].add("small 2")
      files[1].add("large 2")
      io.rename("shirt/exports/s.part", "shirt/exports/small.pdf")
      io.rename("shirt/exports/l.part", "shirt/exports/large.pdf")
    })

    wait(2s)
    expect shown(watcher) == large_overlapped
  })
}

test "the records outlast a power cut, and what happened since is allowed for" with scenarios {
  with_shirt(_ => {
    on_disk(() => io.sync_tree("shirt"))
    main_host().power_loss()
    main_host().start()
    save("master.txt", longer)
    watcher = start_watcher()
    expect shown(watcher) == large_stale

    watcher.signal(:kill)
    export("large.pdf", "large 2")
    again = start_watcher()
    export("large.pdf", "large 2")
    expect shown(again) == large_unseen
    expect run_command("confirm shirt large.pdf").exit_code == 0
    wait(2s)
    expect shown(again) == both_current
  })
}

test "a mistake in the master suspends the checklist until it's mended" with scenarios {
  with_shirt(watcher => {
    save("master.txt", "sizes: S")
    expect watcher.stdout().contains("No bundle can be checked: master.txt: it has no line")
    save("master.txt", shirt)
    expect shown(watcher) == both_current
  })
}

test "a second watcher refuses, and the first stops if its records go" with scenarios {
  with_shirt(watcher => {
    expect run_command("watch shirt").stderr
      == "printouts: another watcher is running in this folder\n"
    on_disk(() => io.rename("shirt/.printouts", "shirt/old"))
    expect watcher.wait_for_exit(2s) == 2
  })
}

test "with --lead, a save shortly before a file appears counts as an overlap" with scenarios {
  with_shirt(first => {
    watcher = restart_with_lead(first)
    save("master.txt", longer)
    wait(20s)
    export("small.pdf", "small 2")
    export("large.pdf", "large 2")
    expect shown(watcher) == large_overlapped
    wait(10s)
    export("large.pdf", "large 3")
    expect shown(watcher) == both_current
  })
}

test "a disk that fails at any point stops the watcher, and freshens nothing" with scenarios {
  with_shirt(watcher => {
    write_file("shirt/exports/large.pdf", "large 2")
    write_file("shirt/master.txt", longer)

    // The origin and then its label are saved, each with a sync of the file and of its folder.
    good_syncs = each(0..4)
    set_disk_fault(:error_after(good_syncs))
    expect watcher.wait_for_exit(1m) == 2
    set_disk_fault(:ok)

    again = start_watcher()
    expect shown(again) == if good_syncs == 0 { large_unseen } else { large_stale }
  })
}

test "a symbolic link doesn't keep an export of its own size from being recorded" with scenarios {
  with_shirt(watcher => {
    on_disk(() => file_details.make_symlink("large.pdf", "shirt/exports/latest"))
    export("large.pdf", "large two")
    expect shown(watcher) == both_current
  })
}

type NonFile = link | broken_link | pipe

test "what isn't a file is neither an export in progress nor the start of one" with scenarios {
  with_shirt(watcher => {
    large: Path = "shirt/exports/large.pdf"
    remove("large.pdf")
    on_disk(() => match each(NonFile.all) {
      :link => file_details.make_symlink("small.pdf", large)
      :broken_link => file_details.make_symlink("nothing", large)
      :pipe => file_details.make_pipe(large, 0o644)
    })

    wait(2s)
    expect shown(watcher).starts_with("[ ] large.pdf is uncertain\n      it can't be read: it's a")
    save("master.txt", longer)
    write_file("shirt/exports/x.tmp", "large 2")
    wait(each(Gap.all).time)
    rename("x.tmp", "large.pdf")
    expect shown(watcher) == both_current
  })
}

test "a copy of an old export isn't current because its record was removed" with scenarios {
  with_shirt(_ => {
    save("master.txt", longer)
    on_disk(() => io.remove("shirt/.printouts/origins/{records.digest_of("large 1")}"))
    export("large.pdf", "large 1")
    expect listed() == large_unseen
  })
}

test "the watcher stops, however any of its origins go" with scenarios {
  with_shirt(watcher => {
    lost = each(
      copy ".printouts",
      copy ".printouts/origins",
      ".printouts/origins/{records.digest_of("large 1")}",
    )
    on_disk(() => {
      folder = io.Folder.open_to_edit("shirt")
      if each("moved", "removed") == "moved" {
        folder.rename(lost, "old")
      } else {
        folder.remove_tree(lost)
      }

      folder.make_folders(".printouts/origins")
    })

    expect watcher.wait_for_exit(2s) == 2
  })
}

test "--lead counts though the watcher hears of the export late" with scenarios {
  with_shirt(first => {
    watcher = restart_with_lead(first)
    save("master.txt", longer)
    watcher.signal(:stop)
    export("large.pdf", "large 2")
    wait(1m)
    watcher.signal(:cont)
    wait(2s)
    expect shown(watcher) == large_overlapped
  })
}

test "--lead goes by when a file appeared, however late or busy the watcher is" with scenarios {
  with_shirt(batch_size: each(BatchSize.many, :one), first => {
    watcher = restart_with_lead(first)
    on_disk(() => io.save("shirt/master.txt", longer))
    (appears_after, is_busy) = (each(1s, 29s, 31s), each(false, true))
    on_disk(() => {
      other = io.open_to_write("shirt/exports/notes")
      for _ in 0..appears_after.ms() / 50 {
        if is_busy { other.add("more") }
        wait(50ms)
      }
    })

    watcher.signal(:stop)
    on_disk(() => io.open_to_write("shirt/exports/small.pdf").write_at(0, "small 2"))
    on_disk(() => io.open_to_write("shirt/exports/large.pdf").write_at(0, "large 2"))
    wait(each(0s, 1m))
    watcher.signal(:cont)
    wait(2s)
    expect shown(watcher) == if appears_after < 30s { large_overlapped } else { both_current }
  })
}

// Each of these changes large.pdf alone. It's written in two halves, and the first half of the
// master could pass for a whole one.
table Edit  | file: Str      | text: Str                                 | split_before: Str {
  of_master | "master.txt"   | longer                                    | "piece: sleeve"
  of_list   | "contents.txt" | two_bundles.replace("* | M", "front | M") | " | M..XL"
}

type Editor = empties_first | writes_over | renames_over

// Saves in four steps, and calls `between` with the number that are done, from 0 to 4.
fn save_in_steps(editor: Editor, change: Edit, between: fn(Int) fails io.Error) {
  source: Path = "shirt/{change.file}"
  draft: Path = if editor == :renames_over { "shirt/draft" } else { source }
  half = change.text.cut_text(change.split_before).0.size
  between(0)
  on_disk(() => {
    file = io.open_to_write(draft, durable: false)
    if editor == :empties_first { file.resize(0) }
    between(1)
    file.write_at(0, change.text[..half])
    between(2)
    file.write_at(half, change.text[half..])
    between(3)
  })

  if editor == :renames_over { io.rename(draft, source) }
  between(4)
}

// Both exports begin after this many steps of a save, and end after any number.
fn export_around_a_save(begins: Int) {
  settings: List<(List<Quirk>, Gap)> = [
    ([], :instant),
    ([], :moment),
    ([], :long),
    ([:late_emptying], :moment),
    ([:late_emptying], :long),
    ([:late_emptying, :unknown_writers], :moment),
  ]
  (quirks, gap) = settings[each(0..settings.size)]
  with_shirt(quirks: quirks, watcher => {
    (editor, change, ends) = (each(Editor.all), each(Edit.all), each(begins..=4))
    var files = List<io.File>()
    on_disk(() => save_in_steps(editor, change, done => {
      if done == begins {
        for name in ["small.pdf", "large.pdf"] {
          files.push(io.open_to_write("shirt/exports/{name}", durable: false))
          files[files.size - 1].write_at(0, "new {name}")
        }
      }

      if done == ends { files.clear() }
      wait(gap.time)
    }))

    wait(2s)

    // This is the step that gives the save its first event.
    first = match editor {
      :empties_first => if quirks.has(:late_emptying) { 2 } else { 1 }
      :writes_over => 2
      :renames_over => 4
    }

    expect shown(watcher)
      == if begins == 4 {
        both_current
      } else if ends >= first {
        large_overlapped
      } else if change == :of_master {
        large_stale
      } else {
        only_large("stale", sleeve_changed.replace("changed", "must be dropped"))
      }
  })
}

test "one save counts against only the export that it changes, however late it's reported"
    with scenarios {
  export_around_a_save(each(0, 4))
}

test "a save that both exports begin in the middle of counts against only the one it changes"
    with scenarios {
  export_around_a_save(each(1..=3))
}

test "an empty master that's saved and then put back leaves an export uncertain" with scenarios {
  with_shirt(quirks: List.filled(each(0, 1), Quirk.late_emptying), watcher => {
    on_disk(() => {
      file = io.open_to_write("shirt/exports/small.pdf")
      file.write_at(0, "small 2")
      gap = each(Gap.all).time
      for text in ["", shirt] {
        master = io.open_to_write("shirt/master.txt")
        master.resize(0)
        master.add(text)
        _ = take master
        wait(gap)
      }

      file.add(" and the rest")
    })

    wait(2s)
    expect shown(watcher) == only_large("uncertain", unread).replace("large", "small")
  })
}

test "an editor that saves twice without closing the master can't hide the first save"
    with scenarios {
  with_shirt(watcher => {
    on_disk(() => {
      master = io.open_to_write("shirt/master.txt")
      master.write_at(0, longer)
      export("large.pdf", "large 2")
      master.write_at(0, shirt)
      wait(each(Gap.all).time)
    })

    wait(2s)
    expect shown(watcher) == only_large("uncertain", unread)
  })
}

test "a slow save of the master can't hide two saves of the list" with scenarios {
  with_shirt(watcher => {
    on_disk(() => {
      master = io.open_to_write("shirt/master.txt")
      master.write_at(0, shirt)
      save("contents.txt", Edit.of_list.text)
      export("large.pdf", "large 2")
      save("contents.txt", two_bundles)
    })

    wait(2s)
    expect shown(watcher) == only_large("uncertain", unread)
  })
}

test "a save through a hard link is found within a second, even if it's left open" with scenarios {
  quirks = [Quirk.hard_link] + List.filled(each(0, 1), Quirk.unknown_writers)
  with_shirt(quirks: quirks, watcher => on_disk(() => {
    wait(100ms * each(0..10))
    master = io.open_to_write("shirt/master.txt")
    master.write_at(0, longer)
    if each("closed", "left open") == "closed" { _ = take master }
    wait(1s)
    expect watcher.stdout().ends_with("==\n{large_stale}\n")
  }))
}

test "an export that's overlapped through a hard link isn't recorded before that's found"
    with scenarios {
  with_shirt(quirks: [:hard_link], watcher => {
    on_disk(() => {
      master = io.open_to_write("shirt/master.txt")
      file = io.open_to_write("shirt/exports/large.pdf")
      file.resize(0)
      wait(each(Gap.all).time)
      master.write_at(0, longer)
      file.add("large 2")
      _ = take file
      wait(each(Gap.all).time)
    })

    wait(2s)
    save("master.txt", shirt)
    expect shown(watcher) == large_overlapped
  })
}

test "a note on a copy that came and went during a pause isn't a new export" with scenarios {
  with_shirt(watcher => {
    save("master.txt", longer)
    watcher.signal(:stop)
    export("copy.pdf", "large 1")
    remove("large.pdf")
    export("large.pdf", "large 1, and a note")
    remove("copy.pdf")
    watcher.signal(:cont)
    wait(2s)
    expect shown(watcher) == large_overlapped
  })
}

test "correcting a mistake writes nothing, and its exports stay uncertain under any name"
    with scenarios {
  with_shirt(watcher => {
    (source, text) = each(("master.txt", shirt), ("contents.txt", two_bundles))
    save(source, "{text}\n[nope] x")
    export("small.pdf", "small 2")
    record = "shirt/.printouts/origins/{records.digest_of("small 2")}"
    recorded = read_file(record) else panic("it has been recorded")
    save(source, text)
    expect read_file(record) == recorded
    rename("small.pdf", "large.pdf")
    export("small.pdf", "small 3")
    expect shown(watcher) == only_large("uncertain", unread)
  })
}

test "a paused watcher tells an empty file's replacement from a fresh start" with scenarios {
  with_shirt(watcher => {
    is_held_throughout = each(false, true)
    if is_held_throughout { watcher.signal(:stop) }
    on_disk(() => io.open_to_write("shirt/exports/large.pdf").resize(0))
    wait(2s)
    save("master.txt", longer)
    watcher.signal(:stop)
    wait(5s)
    way = each("installed", "renamed", "removed, and exported later")
    if way == "installed" {
      install("large.pdf", "large 2")
    } else if way == "renamed" {
      export("t", "large 2")
      leave(each(removals), "large.pdf")
      rename("t", "large.pdf")
    } else {
      remove("large.pdf")
      export("large.pdf", "large 2")
    }

    watcher.signal(:cont)
    wait(2s)
    expect shown(watcher)
      == if way is "installed" | "renamed" { large_overlapped } else { both_current }
  })
}

test "a paused watcher doesn't take an old file for a new export" with scenarios {
  with_shirt(watcher => {
    watcher.signal(:stop)
    made = Clock.now()
    wait(6s)
    save("master.txt", longer)
    wait(4s)
    if each("cp -p", "mv") == "mv" { leave(:removed, "large.pdf") }
    bring_in("large.pdf", "large from elsewhere", made, :before_closing)
    export("small.pdf", "small 2")
    wait(4s)
    watcher.signal(:cont)
    wait(2s)
    expect shown(watcher) == large_unseen
  })
}

// What's done to a file some time after it was written.
type Handling = left_alone | renamed_into_place | given_a_mode | opened | master_touched

test "a pause doesn't change which files are new, wherever the disk can show that" with scenarios {
  with_shirt(watcher => {
    (dating, handling) = (each(Dating.all), each(Handling.all))
    age = if dating == :undated { 0s } else { each(1s, 4.5s, 20s) }
    is_saved_since = age > 4s and each(false, true)
    is_paused = each(false, true)
    if is_paused { watcher.signal(:stop) }
    if not is_saved_since { save("master.txt", longer) }
    wait(30s)
    if is_saved_since { on_disk(() => io.save("shirt/master.txt", longer)) }

    name = if handling == :renamed_into_place { "t" } else { "large.pdf" }
    bring_in(name, "large 2", Clock.now() - age, dating, pause: 10s)
    on_disk(() => match handling {
      :left_alone => {}
      :renamed_into_place => io.rename("shirt/exports/t", "shirt/exports/large.pdf")
      :given_a_mode => file_details.chmod("shirt/exports/large.pdf", 0o600)
      :opened => { _ = io.open_to_write("shirt/exports/large.pdf") }
      :master_touched => file_details.chmod("shirt/master.txt", 0o600)
    })

    wait(10s)
    watcher.signal(:cont)
    wait(2s)

    // Otherwise the events and the stamps are just those of a real export that was handled later.
    is_shown = not is_paused
      or (dating == :before_closing and handling is not :renamed_into_place | :given_a_mode)
      or (is_saved_since and handling != :master_touched)
    expect shown(watcher) == if age > 4s and is_shown { large_unseen } else { both_current }
  })
}

test "an export is unseen if --lead reaches back before the watcher started" with scenarios {
  with_shirt(first => {
    first.signal(:kill)
    watcher = start_command("watch shirt --lead 5s")
    wait(1s)
    export("large.pdf", "large 2")
    wait(5s)
    export("small.pdf", "small 2")
    expect shown(watcher) == large_unseen
  })
}
