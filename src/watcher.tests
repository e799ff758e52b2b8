// These tests run the real watcher on a simulated machine. They cover its everyday work, and
// failures of the disk and its records.
import file_details
import server/scenarios { main_host, run_command, set_disk_fault, wait, write_file }
import ./scene {
  Gap, all_current, both_current, change, export, large_stale, large_unseen, listed, listed_changes,
  longer, not_kept, on_disk, remove, rename, save, shirt, shown, sleeve_changed, start_watcher,
  three_bundles, to_do, with_shirt,
}

type NonFile = link | broken_link | pipe

test "a change makes its bundle stale until it's undone or exported again" with scenarios {
  with_shirt(watcher => {
    save("master.txt", longer)
    expect shown(watcher) == large_stale
    save("master.txt", shirt)
    expect shown(watcher) == both_current
    save("master.txt", longer)
    export("large.pdf", "large 2")
    expect shown(watcher) == both_current
  })
}

test "a symbolic link doesn't keep an export of its own size from being recorded" with scenarios {
  with_shirt(watcher => {
    on_disk(() => file_details.make_symlink("large.pdf", "shirt/exports/latest"))
    export("large.pdf", "large two")
    expect shown(watcher) == both_current
  })
}

test "what isn't a file is neither an export in progress nor the start of one" with scenarios {
  with_shirt(watcher => {
    large: Path = "shirt/exports/large.pdf"
    remove("large.pdf")
    on_disk(() => match each(NonFile.all) {
      :link => file_details.make_symlink("small.pdf", large)
      :broken_link => file_details.make_symlink("nothing", large)
      :pipe => file_details.make_pipe(large, 0o644)
    })

    wait(2s)
    expect shown(watcher).starts_with("[ ] large.pdf is uncertain\n      it can't be read: it's a")
    save("master.txt", longer)
    write_file("shirt/exports/x.tmp", "large 2")
    wait(each(Gap.all).time)
    rename("x.tmp", "large.pdf")
    expect shown(watcher) == both_current
  })
}

test "a second watcher refuses, and the first stops if its records go" with scenarios {
  with_shirt(watcher => {
    expect run_command("watch shirt").stderr
      == "printouts: another watcher is running in this folder\n"
    on_disk(() => io.rename("shirt/.printouts", "shirt/old"))
    expect watcher.wait_for_exit(2s) == 2
  })
}

test "the watcher stops, however any of its origins go" with scenarios {
  with_shirt(watcher => {
    lost = each(
      copy ".printouts",
      copy ".printouts/origins",
      ".printouts/origins/{records.digest_of("large 1")}",
    )
    on_disk(() => {
      folder = io.Folder.open_to_edit("shirt")
      if each("moved", "removed") == "moved" {
        folder.rename(lost, "old")
      } else {
        folder.remove_tree(lost)
      }

      folder.make_folders(".printouts/origins")
    })

    expect watcher.wait_for_exit(2s) == 2
  })
}

test "a copy of an old export isn't current because its record was removed" with scenarios {
  with_shirt(_ => {
    save("master.txt", longer)
    on_disk(() => io.remove("shirt/.printouts/origins/{records.digest_of("large 1")}"))
    export("large.pdf", "large 1")
    expect listed() == large_unseen
  })
}

test "the records outlast a power cut, and what happened since is allowed for" with scenarios {
  with_shirt(_ => {
    on_disk(() => io.sync_tree("shirt"))
    main_host().power_loss()
    main_host().start()
    save("master.txt", longer)
    watcher = start_watcher()
    expect shown(watcher) == large_stale

    watcher.signal(:kill)
    export("large.pdf", "large 2")
    again = start_watcher()
    export("large.pdf", "large 2")
    expect shown(again) == large_unseen
    expect run_command("confirm shirt large.pdf").exit_code == 0
    wait(2s)
    expect shown(again) == both_current
  })
}

test "a disk that fails at any point stops the watcher, and freshens nothing" with scenarios {
  with_shirt(watcher => {
    write_file("shirt/exports/large.pdf", "large 2")
    write_file("shirt/master.txt", longer)

    // The origin and then its label are saved, each with a sync of the file and of its folder.
    good_syncs = each(0..4)
    set_disk_fault(:error_after(good_syncs))
    expect watcher.wait_for_exit(1m) == 2
    set_disk_fault(:ok)

    again = start_watcher()
    expect shown(again) == if good_syncs == 0 { large_unseen } else { large_stale }
  })
}

test "a damaged version makes its exports uncertain, until the watcher can keep it again"
    with scenarios {
  with_shirt(three_bundles, first => {
    change("61", "62")
    first.signal(:term)
    write_file("shirt/.printouts/texts/{records.digest_of(shirt)}", "{shirt}another line\n")
    names = ["small.pdf", "large.pdf", "sleeves.pdf"]
    entries = names.map(name => to_do(name, "uncertain", not_kept))
    expect listed() == "{entries.join("")}Current: 0 of 3 bundles.\n"
    expect listed_changes() == "No changes.\n"

    watcher = start_watcher()
    change("62", "61")
    expect shown(watcher) == all_current
    change("61", "62")
    expect shown(watcher)
      == to_do("large.pdf", "stale", sleeve_changed)
        + to_do("sleeves.pdf", "stale", sleeve_changed)
        + "Current: 1 of 3 bundles.\n"
  })
}
