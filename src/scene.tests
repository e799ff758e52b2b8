// What the tests of whole commands share: README.md's shirt on a simulated machine, the things that
// a designer does to it, and ways to read the answers. A step waits until the watcher has dealt
// with it, unless it's given a shorter pause.
import file_details
import io
import server/scenarios {
  CommandResult, HostProcess, main_host, read_file, run_command, start_command, wait, write_file,
}
import system { FileTime }
import unix { FileInfo, Watch }
import ./batches { Batches, BatchSize }
import ./main
import ./quirks { LateEvents, Quirk, Writers }

pub const shirt = """
  sizes: XS S M L XL
  seam allowance 1 cm

  piece: front
    cut 1 on the fold
  piece: sleeve
    cut 2
    [XS S] length 58
    [M..XL] length 61

  """
pub const longer = shirt.replace("61", "62")

pub const two_bundles = "small.pdf | * | XS S\nlarge.pdf | * | M..XL\n"
pub const three_bundles = "{two_bundles}sleeves.pdf | sleeve | *\n"

// What every export of some exporters begins with.
pub const heading = "%PDF-1.7\n"

// How long to pause between two steps.
pub table Gap | time: Duration {
  instant     | 0s
  moment      | 50ms
  settling    | 300ms
  long        | 2s
}

// Runs a scene in which nothing has been exported, and there's no .printouts yet.
pub fn with_new_shirt(
  list: Str = two_bundles,
  batch_size: BatchSize = :many,
  quirks: List<Quirk> = [],
  scene: fn(),
) {
  files: List<(Str, [u8])> = [
    ("shirt/master.txt", shirt.bytes),
    ("shirt/contents.txt", list.bytes),
    ("shirt/exports/notes", []),
  ]
  scenarios.run(
    () => with Watch = LateEvents { quirks }, FileInfo = Writers { quirks } {
      with Watch = Batches.of(batch_size) { main.main() }
    },
    autostart: false,
    files: files,
    scene,
  )
}

// Runs a scene in which the watcher has seen each bundle exported. small.pdf holds "small 1", and
// so on.
pub fn with_shirt(
  list: Str = two_bundles,
  batch_size: BatchSize = :many,
  quirks: List<Quirk> = [],
  scene: fn(HostProcess),
) {
  with_new_shirt(list, batch_size, quirks, () => {
    watcher = start_watcher()
    names = list.lines().map(line => line.cut('.').0)
    for name in names { export("{name}.pdf", "{name} 1") }
    expect shown(watcher) == "Current: {names.size} of {names.size} bundles.\n"
    scene(watcher)
  })
}

pub fn start_watcher() -> HostProcess {
  watcher = start_command("watch shirt")
  wait(2s)
  watcher
}

pub fn restart_with_lead(first: HostProcess) -> HostProcess {
  first.signal(:kill)
  wait(1s)
  watcher = start_command("watch shirt --lead 30s")
  wait(1m)
  watcher
}

pub fn on_disk(steps: fn() fails io.Error) {
  main_host().run_function(() => steps() catch e { panic("{e}") })
}

pub fn text_of(name: Str) -> Text {
  read_file("shirt/{name}") else panic("the scene has that file")
}

// Saves the master or the contents list by renaming a new file into place.
pub fn save(name: Str, text: Str) {
  on_disk(() => io.save("shirt/{name}", text))
  wait(2s)
}

// Edits the master, and saves it in place.
pub fn change(from: Str, to: Str) {
  expect text_of("master.txt").contains(from)
  write_file("shirt/master.txt", text_of("master.txt").replace(from, to))
  wait(2s)
}

fn open_empty(name: Str) -> io.File {
  file = io.Folder.open_to_edit("shirt/exports").open_to_write(name)
  if file.size() > 0 { file.resize(0) }
  file
}

// `write_file` wouldn't do here, since the simulator can put its events out of order while the
// watcher is held up.
pub fn export(name: Str, pages: Str, pause: Duration = 2s) {
  on_disk(() => open_empty(name).add(pages))
  wait(pause)
}

pub fn append(name: Str, pages: Str) {
  on_disk(() => io.open_to_write("shirt/exports/{name}").add(pages))
  wait(2s)
}

// Puts pages in place as `install` and a move from another disk do. They remove the old file, write
// a new one, and set its mode before they close it.
pub fn install(name: Str, pages: Str) {
  on_disk(() => {
    exports = io.Folder.open_to_edit("shirt/exports")
    exports.remove(name, durable: false)
    file = exports.open_to_write(name, durable: false)
    file.add(pages)
    file_details.set_metadata(file, mode: 0o600)
  })
}

// When a program sets a file's date, if it does. `cp -p` does so before it closes the file.
pub type Dating = undated | before_closing | after_closing

// Writes a file whose pages were made at an earlier time.
pub fn bring_in(name: Str, pages: Str, made: Moment, dating: Dating, pause: Duration = 2s) {
  on_disk(() => {
    (exports, date) = (io.Folder.open_to_edit("shirt/exports"), FileTime.of(made))
    file = open_empty(name)
    file.add(pages)
    if dating == :before_closing {
      file_details.set_metadata(file, modified: date, accessed: date)
    }

    _ = take file
    if dating == :after_closing {
      file_details.set_metadata(exports, name, modified: date, accessed: date)
    }
  })

  wait(pause)
}

// Exports large.pdf, and keeps it open meanwhile.
pub fn while_exporting(meanwhile: fn()) {
  on_disk(() => {
    file = open_empty("large.pdf")
    file.add("slowly")
    wait(2s)
    meanwhile()
    file.add(" until {Clock.now()}.")
  })

  wait(2s)
}

pub fn rename(from: Str, to: Str, pause: Duration = 2s) {
  on_disk(() => io.Folder.open_to_edit("shirt/exports").rename(from, to))
  wait(pause)
}

pub fn remove(name: Str) {
  on_disk(() => io.Folder.open_to_edit("shirt/exports").remove(name))
  wait(2s)
}

pub fn swap_names(a: Str, b: Str) {
  on_disk(() => { expect io.Folder.open_to_edit("shirt/exports").swap(a, b) })
  wait(2s)
}

// The ways that a file's bytes can leave its name.
pub type Exit =
  | removed
  | moved_aside  // which alone keeps them in exports/
  | moved_out
  | with_its_folder
  | renamed_over  // by other.pdf, which has to be beside it
  | replaced_at_once
  | replaced_from_outside
  | written_over

// Those that leave the name free.
pub const removals: List<Exit> = [:removed, :moved_aside, :moved_out]
pub type Removal = Exit where removals.has(it)

// This doesn't wait for the watcher.
pub fn leave(exit: Exit, name: Str) {
  on_disk(() => {
    (top, path) = (io.Folder.open_to_edit("shirt"), "exports/{name}")
    folder = path.cut_last('/').0
    match exit {
      :removed => top.remove(path, durable: false)
      :moved_aside => top.rename(path, "{path}~", durable: false)
      :moved_out => top.rename(path, "outside", durable: false)
      :with_its_folder => top.rename(folder, "outside")
      :renamed_over => top.rename("{folder}/other.pdf", path)
      :replaced_at_once => top.save(path, "something else")
      :replaced_from_outside => {
        top.save("outside", "something else")
        top.rename("outside", path)
      }
      :written_over => top.open_to_write(path).write_at(0, "something else")
    }
  })
}

// Returns what `list` prints.
pub fn listed() -> Text {
  ran = run_command("list shirt")
  expect ran.exit_code == if ran.stdout.starts_with("Current") { 0 } else { 1 }
  copy ran.stdout
}

// Returns the watcher's latest checklist, which has to be what `list` prints.
pub fn shown(watcher: HostProcess) -> Text {
  latest = watcher.stdout().split_text(" ==\n").last() else ""
  expect latest == "{listed()}\n"
  copy latest.trim_suffix("\n")
}

// Returns what `changes` prints.
pub fn listed_changes() -> Text {
  ran = run_command("changes shirt")
  expect ran.exit_code == 0 and ran.stderr == ""
  copy ran.stdout
}

pub fn codes() -> List<Text> {
  entries = listed_changes().lines().filter(line => line.starts_with("["))
  entries.map(line => copy line[4..].cut(' ').0)
}

pub const sleeve_changed = "sleeve changed in the three largest sizes (M, L, XL)"
pub const unseen = "the watcher didn't see it being made"
pub const unread = "the master or the contents list couldn't be read while it was being made"
pub const not_kept = "the version it was made from is no longer kept"

// Returns one entry of a checklist.
pub fn to_do(name: Str, status: Str, reason: Str) -> Text {
  "[ ] {name} is {status}\n      {reason}\n"
}

// These are whole checklists of `two_bundles`.
pub const both_current = "Current: 2 of 2 bundles.\n"
pub const large_stale = only_large("stale", sleeve_changed)
pub const large_overlapped = only_large("uncertain", "{sleeve_changed} during the export")
pub const large_unseen = only_large("uncertain", unseen)

pub fn only_large(status: Str, reason: Str) -> Text {
  "{to_do("large.pdf", status, reason)}Current: 1 of 2 bundles.\n"
}

// These are of `three_bundles`.
pub const all_current = "Current: 3 of 3 bundles.\n"

pub fn only(name: Str, status: Str, reason: Str) -> Text {
  "{to_do(name, status, reason)}Current: 2 of 3 bundles.\n"
}

pub fn refused(message: Str) -> CommandResult {
  CommandResult { exit_code: 2, stderr: "printouts: {message}\n" }
}
