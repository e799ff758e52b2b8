// These tests run the real watcher on a simulated machine. They cover what happens while it's
// paused.
import file_details
import io
import server/scenarios { wait }
import ./batches { BatchSize }
import ./scene {
  Dating, both_current, bring_in, export, install, large_overlapped, large_unseen, leave, longer,
  on_disk, removals, remove, rename, restart_with_lead, save, shown, with_shirt,
}

// What's done to a file some time after it was written.
type Handling = left_alone | renamed_into_place | given_a_mode | opened | master_touched

test "--lead counts though the watcher hears of the export late" with scenarios {
  with_shirt(first => {
    watcher = restart_with_lead(first)
    save("master.txt", longer)
    watcher.signal(:stop)
    export("large.pdf", "large 2")
    wait(1m)
    watcher.signal(:cont)
    wait(2s)
    expect shown(watcher) == large_overlapped
  })
}

test "--lead goes by when a file appeared, however late or busy the watcher is" with scenarios {
  with_shirt(batch_size: each(BatchSize.many, :one), first => {
    watcher = restart_with_lead(first)
    on_disk(() => io.save("shirt/master.txt", longer))
    (appears_after, is_busy) = (each(1s, 29s, 31s), each(false, true))
    on_disk(() => {
      other = io.open_to_write("shirt/exports/notes")
      for _ in 0..appears_after.ms() / 50 {
        if is_busy { other.add("more") }
        wait(50ms)
      }
    })

    watcher.signal(:stop)
    on_disk(() => io.open_to_write("shirt/exports/small.pdf").write_at(0, "small 2"))
    on_disk(() => io.open_to_write("shirt/exports/large.pdf").write_at(0, "large 2"))
    wait(each(0s, 1m))
    watcher.signal(:cont)
    wait(2s)
    expect shown(watcher) == if appears_after < 30s { large_overlapped } else { both_current }
  })
}

test "a paused watcher tells an empty file's replacement from a fresh start" with scenarios {
  with_shirt(watcher => {
    is_held_throughout = each(false, true)
    if is_held_throughout { watcher.signal(:stop) }
    on_disk(() => io.open_to_write("shirt/exports/large.pdf").resize(0))
    wait(2s)
    save("master.txt", longer)
    watcher.signal(:stop)
    wait(5s)
    way = each("installed", "renamed", "removed, and exported later")
    if way == "installed" {
      install("large.pdf", "large 2")
    } else if way == "renamed" {
      export("t", "large 2")
      leave(each(removals), "large.pdf")
      rename("t", "large.pdf")
    } else {
      remove("large.pdf")
      export("large.pdf", "large 2")
    }

    watcher.signal(:cont)
    wait(2s)
    expect shown(watcher)
      == if way is "installed" | "renamed" { large_overlapped } else { both_current }
  })
}

test "a note on a copy that came and went during a pause isn't a new export" with scenarios {
  with_shirt(watcher => {
    save("master.txt", longer)
    watcher.signal(:stop)
    export("copy.pdf", "large 1")
    remove("large.pdf")
    export("large.pdf", "large 1, and a note")
    remove("copy.pdf")
    watcher.signal(:cont)
    wait(2s)
    expect shown(watcher) == large_overlapped
  })
}

test "a paused watcher doesn't take an old file for a new export" with scenarios {
  with_shirt(watcher => {
    watcher.signal(:stop)
    made = Clock.now()
    wait(6s)
    save("master.txt", longer)
    wait(4s)
    if each("cp -p", "mv") == "mv" { leave(:removed, "large.pdf") }
    bring_in("large.pdf", "large from elsewhere", made, :before_closing)
    export("small.pdf", "small 2")
    wait(4s)
    watcher.signal(:cont)
    wait(2s)
    expect shown(watcher) == large_unseen
  })
}

test "a pause doesn't change which files are new, wherever the disk can show that" with scenarios {
  with_shirt(watcher => {
    (dating, handling) = (each(Dating.all), each(Handling.all))
    age = if dating == :undated { 0s } else { each(1s, 4.5s, 20s) }
    is_saved_since = age > 4s and each(false, true)
    is_paused = each(false, true)
    if is_paused { watcher.signal(:stop) }
    if not is_saved_since { save("master.txt", longer) }
    wait(30s)
    if is_saved_since { on_disk(() => io.save("shirt/master.txt", longer)) }

    name = if handling == :renamed_into_place { "t" } else { "large.pdf" }
    bring_in(name, "large 2", Clock.now() - age, dating, pause: 10s)
    on_disk(() => match handling {
      :left_alone => {}
      :renamed_into_place => io.rename("shirt/exports/t", "shirt/exports/large.pdf")
      :given_a_mode => file_details.chmod("shirt/exports/large.pdf", 0o600)
      :opened => { _ = io.open_to_write("shirt/exports/large.pdf") }
      :master_touched => file_details.chmod("shirt/master.txt", 0o600)
    })

    wait(10s)
    watcher.signal(:cont)
    wait(2s)

    // Otherwise the events and the stamps are just those of a real export that was handled later.
    is_shown = not is_paused
      or (dating == :before_closing and handling is not :renamed_into_place | :given_a_mode)
      or (is_saved_since and handling != :master_touched)
    expect shown(watcher) == if age > 4s and is_shown { large_unseen } else { both_current }
  })
}
