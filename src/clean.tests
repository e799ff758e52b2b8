// These tests run the real commands on a simulated machine, on README.md's shirt.
import file_details
import sim
import server/scenarios {
  CommandResult, check_all_or_nothing, check_concurrent, run_command, wait, write_file,
}
import ./scene {
  all_current, change, codes, export, listed, listed_changes, not_kept, on_disk, only, refused,
  rename, save, shirt, shown, sleeve_changed, start_watcher, text_of, three_bundles, to_do,
  while_exporting, with_new_shirt, with_shirt,
}

const all_three = "small.pdf large.pdf sleeves.pdf"

// Gives each of these files bytes of its own, which outlast a power cut.
fn export_anew(names: Str) {
  for name in names.words() {
    write_file("shirt/exports/{name}", "{name} at {Clock.now()}.")
  }

  wait(2s)
}

fn expect_clean(line: Str) {
  expect run_command("clean shirt") == CommandResult { stdout: "{line}\n" }
}

fn expect_refusal(message: Str) { expect run_command("clean shirt") == refused(message) }

// Runs a scene with no watcher. Lengths 61 and 62 are kept for exports that are gone, 63 for
// large.pdf, which is stale, and today's 64 for the others.
fn with_two_old_versions(scene: fn()) {
  with_new_shirt(three_bundles, () => {
    for length in 61..=64 {
      write_file("shirt/master.txt", shirt.replace("61", "{length}"))
      names = if length < 64 { all_three } else { "small.pdf sleeves.pdf" }
      export_anew(names)
      expect run_command("confirm shirt {names}") == CommandResult {}
    }

    scene()
  })
}

const max_operations = 150

// Runs a command, and pauses it before each of its file operations in turn. The pause is under 10
// s, after which a wait for a lock is logged.
fn interrupt(command: Str, meanwhile: concurrent fn()) -> CommandResult {
  operation = each(1..=max_operations)
  (ran, interruption) = sim.pause_at_file_operation(
    operation,
    8s,
    () => run_command(command),
    _ => {
      meanwhile()
      true
    },
  )

  if operation == max_operations { expect interruption is none }
  if interruption is none { meanwhile() }
  ran
}

fn kept_texts() -> List<Text> {
  var names = List<Text>()
  on_disk(() => { names = io.list_names("shirt/.printouts/texts") })
  names
}

fn large_entry(checklist: Str) -> Text {
  (_, some(rest)) = checklist.cut_text("[ ] large.pdf ") else return "is current"
  rest.lines()[..2].map(line => line.trim()).join(": ")
}

test "old versions are removed once, and one is kept again when it's next exported" with scenarios {
  with_shirt(three_bundles, watcher => {
    change("61", "62")
    export_anew(all_three)
    change("62", "63")
    export_anew(all_three)
    watcher.signal(:term)
    expect_clean("Removed 2 old versions.")
    expect_clean("Nothing to remove.")
    expect listed() == all_current

    _ = start_watcher()
    change("63", "61")
    export_anew("large.pdf")
    expect listed() == only("sleeves.pdf", "stale", sleeve_changed)
    change("61", "63")
    expect listed() == only("large.pdf", "stale", sleeve_changed)
  })
}

test "a current export's version stays, for when a later edit makes it stale" with scenarios {
  with_shirt(three_bundles, watcher => {
    change("61", "62")
    export_anew("large.pdf sleeves.pdf")
    change("62", "63")
    export_anew("large.pdf sleeves.pdf")
    watcher.signal(:term)
    expect_clean("Removed 1 old version.")

    change("58", "59")
    reason = "sleeve changed in the two smallest sizes (XS, S)"
    expect listed()
      == to_do("small.pdf", "stale", reason)
        + to_do("sleeves.pdf", "stale", reason)
        + "Current: 1 of 3 bundles.\n"
    expect listed_changes() == """
      [ ] {codes()[0]} sleeve, in the two smallest sizes (XS, S)
            - length 58
            + length 59
            affects small.pdf and sleeves.pdf

      """
  })
}

test "an acceptance and its code outlast a clean" with scenarios {
  with_shirt(three_bundles, watcher => {
    change("61", "62")
    export_anew("large.pdf")
    change("62", "63")
    export_anew("large.pdf")
    expect run_command("accept shirt {codes()[0]}") == CommandResult {}
    before = listed_changes()
    watcher.signal(:term)
    expect_clean("Removed 1 old version.")
    expect listed() == "Current: 3 of 3 bundles (1 by accepted changes).\n"
    expect before.starts_with("[x]") and listed_changes() == before
  })
}

test "a version that an export overlapped outlasts a clean" with scenarios {
  with_shirt(three_bundles, watcher => {
    change("61", "62")
    while_exporting(() => change("62", "63"))
    change("63", "64")
    export_anew("small.pdf sleeves.pdf")
    watcher.signal(:term)
    expect_clean("Removed 1 old version.")
    expect listed() == only("large.pdf", "uncertain", "{sleeve_changed} during the export")
  })
}

test "an export that isn't listed keeps its version until it's removed" with scenarios {
  with_shirt(three_bundles, watcher => {
    on_disk(() => {
      io.make_folders("shirt/exports/old")
      io.rename("shirt/exports/large.pdf", "shirt/exports/old/large.pdf")
    })

    wait(2s)
    change("61", "62")
    export_anew(all_three)
    watcher.signal(:term)
    expect_clean("Nothing to remove.")
    on_disk(() => io.remove_tree("shirt/exports/old"))
    expect_clean("Removed 1 old version.")
  })
}

test "a running watcher, or a master that can't be used, stops a clean" with scenarios {
  with_shirt(three_bundles, watcher => {
    change("61", "62")
    export_anew(all_three)
    expect_refusal("a watcher is running in this folder, so stop it first")
    expect watcher.exit_code() is none

    watcher.signal(:kill)
    write_file("shirt/master.txt", "")
    expect_refusal("master.txt: it's empty")
    write_file("shirt/master.txt", shirt.replace("61", "62"))
    expect_clean("Removed 1 old version.")
  })
}

test "a project with no records has nothing to remove, and is given none" with scenarios {
  with_new_shirt(three_bundles, () => {
    expect_clean("Nothing to remove.")
    on_disk(() => { expect not io.exists("shirt/.printouts") })
    folder = each("skirt", "shirt/exports")
    expect run_command("clean {folder}") == run_command("list {folder}")
  })
}

test "a confirmation during a clean keeps its version, even an old one" with scenarios {
  with_two_old_versions(() => {
    ran = interrupt("clean shirt", () => {
      change("64", "61")
      expect run_command("confirm shirt sleeves.pdf") == CommandResult {}
      change("61", "63")
    })

    expect ran.exit_code == 0 and listed() == only("sleeves.pdf", "stale", sleeve_changed)
  })
}

test "a confirmation that a clean interrupts keeps its version" with scenarios {
  with_two_old_versions(() => {
    change("64", "61")
    ran = interrupt("confirm shirt sleeves.pdf", () => {
      change("61", "62")
      expect run_command("clean shirt").exit_code == 0
    })

    change("62", "63")
    expect ran.exit_code == 0 and listed() == only("sleeves.pdf", "stale", sleeve_changed)
  })
}

test "a watcher that's started during a clean waits for it" with scenarios {
  with_two_old_versions(() => {
    ran = interrupt("clean shirt", () => { _ = start_watcher() })
    expect ran.stdout == "Removed 2 old versions.\n" or ran.stderr.contains("a watcher is running")
    wait(2s)
    export_anew("large.pdf")
    expect listed() == all_current
  })
}

test "two cleans at once remove each version once" with scenarios {
  with_two_old_versions(() => check_concurrent("clean shirt", "clean shirt"))
}

test "an export that's moved during a clean isn't taken to be gone" with scenarios {
  with_two_old_versions(() => {
    (from, to) = each(("a/1", "z/1"), ("z/1", "a/1"), ("z/1", "1"), ("1", "2"))
    for name in ["a/notes", "z/notes"] { write_file("shirt/exports/{name}", "") }
    rename("large.pdf", from, pause: 0s)
    ran = interrupt("clean shirt", () => rename(from, to, pause: 0s))
    if ran != CommandResult { stdout: "Removed 2 old versions.\n" } {
      expect ran == refused("exports/ changed while it was being read")
      expect_clean("Removed 2 old versions.")
    }

    rename(to, "large.pdf", pause: 0s)
    expect listed() == only("large.pdf", "stale", sleeve_changed)
  })
}

test "nothing is removed while an export or a record can't be read" with scenarios {
  with_two_old_versions(() => {
    write_file("shirt/exports/old/a.pdf", "old pages")
    before = kept_texts()
    record = ".printouts/origins/{records.digest_of(text_of("exports/large.pdf"))}"
    rename("large.pdf", "unlisted.pdf", pause: 0s)
    name = each("exports", "exports/old", "exports/old/a.pdf", ".printouts/accepted", record[..])
    write_file("shirt/.printouts/accepted", "")
    on_disk(() => file_details.set_metadata(io.Folder.open_to_edit("shirt"), name, mode: 0))
    ran = run_command("clean shirt")
    expect ran.exit_code == 2 and ran.stdout == "" and ran.stderr.contains("access is denied")
    expect kept_texts() == before
  })
}

test "nothing is removed while an export is being written" with scenarios {
  with_two_old_versions(() => {
    while_exporting(() => expect_refusal("exports/large.pdf is being written"))
    expect_clean("Removed 3 old versions.")
  })
}

test "nothing is removed if exports/ or .printouts is a link" with scenarios {
  with_two_old_versions(() => {
    before = kept_texts()
    name = each("exports", ".printouts")
    on_disk(() => {
      io.rename("shirt/{name}", "shirt/moved")
      file_details.make_symlink("moved", "shirt/{name}")
    })

    expect run_command("clean shirt").exit_code == 2 and kept_texts() == before
  })
}

test "whatever fails during a clean, the checklist and the changes stay as they were"
    with scenarios {
  with_two_old_versions(() => {
    check_all_or_nothing("clean shirt", reads: ["list shirt", "changes shirt"])
  })
}

test "an export that comes back is no fresher for having been cleared" with scenarios {
  with_shirt(three_bundles, watcher => {
    pages = text_of("exports/large.pdf")
    change("61", "62")
    write_file("shirt/contents.txt", "# Checked\n{three_bundles}")
    wait(2s)
    export_anew(all_three)
    watcher.signal(:term)
    expect_clean("Removed 1 old version.")

    restarted = start_watcher()
    export("large.pdf", pages)
    expect listed() == only("large.pdf", "uncertain", not_kept)
    change("62", "61")
    expect listed() == only("sleeves.pdf", "stale", sleeve_changed)
    change("61", "62")
    expect shown(restarted) == only("large.pdf", "stale", sleeve_changed)
  })
}

test "an empty master isn't removed while it stands for a missing contents list" with scenarios {
  with_shirt(three_bundles, watcher => {
    while_exporting(() => {
      change(shirt, "")
      write_file("shirt/master.txt", shirt)
      wait(2s)
    })

    on_disk(() => io.rename("shirt/contents.txt", "shirt/later.txt"))
    wait(2s)
    export_anew("large.pdf")
    write_file("shirt/contents.txt", three_bundles)
    wait(2s)
    watcher.signal(:term)
    expect_clean("Nothing to remove.")
    expect listed() == all_current
    on_disk(() => io.remove("shirt/exports/large.pdf"))
    expect_clean("Removed 1 old version.")
  })
}

test "texts that no record names are removed, and only the masters are counted" with scenarios {
  with_new_shirt(three_bundles, () => {
    watcher = start_watcher()
    while_exporting(() => change("sizes:", "sizes"))
    change("sizes", "sizes: XXS")
    write_file("shirt/contents.txt", "# Checked\n{three_bundles}")
    expect run_command("confirm shirt large.pdf") == CommandResult {}
    watcher.signal(:term)
    write_file("shirt/.printouts/texts/mine.txt", shirt)
    expect_clean("Removed 2 old versions.")

    today = records.version_of(text_of("master.txt"), text_of("contents.txt"))
    expect Set.of(kept_texts()) == Set.of([today.master, today.contents, "mine.txt"])
  })
}

test "a version that a crash left half written is removed" with scenarios {
  with_two_old_versions(() => {
    expect_clean("Removed 2 old versions.")
    before = kept_texts()
    change("64", "65")
    simulate(() => { _ = run_command("confirm shirt small.pdf") })
    change("65", "64")
    on_disk(() => io.remove("shirt/exports/small.pdf"))
    expect run_command("clean shirt").exit_code == 0 and kept_texts() == before
  })
}

table File | name: Str {
  small    | "small.pdf"
  large    | "large.pdf"
  spare    | "spare.pdf"
}

type Length = Int where 61 <= it <= 64

type Step =
  | save(Length)
  | export(File)
  | export_all
  | overlap(Length)
  | confirm_small
  | duplicate(from: File, to: File)
  | clean

// A version is known here by its sleeve's length. These are the lengths that each export's bytes
// need, and those that have been kept.
data Model { today: Int = 61, needs: Map<Text, List<Int>> = Map(), kept: Set<Int> = Set() }

fn Model.note(edit self, names: Str, lengths: [Int]) {
  for name in names.words() { @needs[text_of("exports/{name}")] = copy lengths }
  @kept.extend(lengths)
}

fn Model.save(edit self, length: Int) {
  change("{@today}", "{length}")
  @today = length
}

const every_file = "{all_three} spare.pdf"

fn Model.clean(edit self) -> Text {
  needed = every_file.words().list().flat_map(name => copy @needs[text_of("exports/{name}")])
  before = @kept.size
  @kept = @kept.intersection(Set.of(needed + [@today]))
  match before - @kept.size {
    0 => "Nothing to remove."
    1 => "Removed 1 old version."
    else => "Removed {before - @kept.size} old versions."
  }
}

test "clean removes just what a plain model does, and no command can tell" (steps: List<Step>)
    with scenarios {
  with_new_shirt(three_bundles, () => {
    var watcher = start_watcher(), model = Model {}
    for step in [Step.export_all] + steps + [Step.clean] {
      began = model.today
      match step {
        :save(length) => model.save(length)
        :export(_) | :export_all => {
          names = if step is :export(file) { file.name } else { every_file }
          export_anew(names)
          model.note(names, [began])
        }
        :overlap(length) => {
          while_exporting(() => model.save(length))
          model.note("large.pdf", [began, length])
        }
        :confirm_small => {
          expect run_command("confirm shirt small.pdf") == CommandResult {}
          model.note("small.pdf", [began])
        }
        :duplicate(from, to) => {
          write_file("shirt/exports/{to.name}", text_of("exports/{from.name}"))
          wait(2s)
        }
        :clean => {
          watcher.signal(:kill)
          before = (listed(), listed_changes())
          expect_clean(model.clean())
          expect (listed(), listed_changes()) == before
          masters = model.kept.map(length => shirt.replace("61", "{length}"))
          expect kept_texts()
            == (masters + [three_bundles]).map(text => records.digest_of(text)).sorted()
          watcher = start_watcher()
        }
      }
    }
  })
}

test "an export that's made again with its old bytes keeps its version again" with scenarios {
  with_new_shirt(three_bundles, () => {
    watcher = start_watcher()
    export("large.pdf", "large at 61")
    change("61", "62")
    export("large.pdf", "large at 62")
    watcher.signal(:term)
    expect_clean("Removed 1 old version.")
    _ = start_watcher()
    is_early = each(false, true)
    if is_early {
      export("large.pdf", "large at 61")
      expect large_entry(listed()) == "is uncertain: {not_kept}"
    }

    change("62", "61")
    if not is_early { export("large.pdf", "large at 61") }
    expect large_entry(listed()) == "is current"
    change("58", "59")
    expect large_entry(listed()) == "is current"
    change("61", "63")
    expect large_entry(listed()) == "is stale: {sleeve_changed}"
    expect listed_changes() == """
      [ ] {codes()[0]} sleeve, in the three largest sizes (M, L, XL)
            - length 61
            + length 63
            affects large.pdf

      """
  })
}

// A day with an exporter that gives the same bytes for the same length.
type Repeat =
  | save(Length)
  | save_for_a_moment(Length)
  | export_and_save(Length)  // the save comes before the export has been read
  | bring_back(Length, is_listed: Bool)
  | remove_spare
  | clean

fn play_repeats(steps: [Repeat]) {
  with_new_shirt(three_bundles, () => {
    var watcher = start_watcher(), today = 61, large = 61, spare: Int? = none
    for length in 61..=64 {
      if length != today { change("length {today}", "length {length}") }
      (today, large) = (length, length)
      export("large.pdf", "large at {length}")
    }

    var kept = Set.of([61, 62, 63, 64])
    for step in [Repeat.clean] + steps {
      match step {
        :save(length) | :save_for_a_moment(length) | :export_and_save(length) => {
          if step is :export_and_save(_) {
            write_file("shirt/exports/large.pdf", "large at {today}")
            large = today
            kept.add(today)
          } else if step is :save_for_a_moment(_) {
            write_file("shirt/master.txt", shirt.replace("61", "{length}"))
            wait(100ms)
            if large == length or spare == length { kept.add(length) }
          }

          if step is not :save_for_a_moment(_) { today = length }
          write_file("shirt/master.txt", shirt.replace("61", "{today}"))
        }
        :bring_back(length, is_listed) => {
          name = if is_listed { "large.pdf" } else { "spare.pdf" }
          write_file("shirt/exports/{name}", "large at {length}")
          if is_listed { large = length } else { spare = length }
        }
        :remove_spare => {
          on_disk(() => io.remove("shirt/exports/spare.pdf"))
          spare = none
        }
        :clean => {
          watcher.signal(:kill)
          expect run_command("clean shirt").exit_code == 0
          kept.retain(length => length == today or length == large or length == spare)
          watcher = start_watcher()
        }
      }

      wait(2s)
      if large == today or spare == today { kept.add(today) }
      masters = kept.map(length => shirt.replace("61", "{length}"))
      expect kept_texts()
        == (masters + [three_bundles]).map(text => records.digest_of(text)).sorted()
      expect large_entry(shown(watcher))
        == if large == today {
          "is current"
        } else if kept.has(large) {
          "is stale: {sleeve_changed}"
        } else {
          "is uncertain: {not_kept}"
        }
    }
  })
}

test "a version is kept whenever an export that needs it is there, and only its loss is a reason" (
  steps: List<Repeat>,
) with scenarios {
  play_repeats(steps)
}

test "a version isn't kept again for an export that has just been written over" with scenarios {
  play_repeats([:bring_back(61, is_listed: true), :export_and_save(61)])
}
