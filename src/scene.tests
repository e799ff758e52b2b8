// What the tests of whole commands share: README.md's shirt on a simulated machine, the things that
// a designer does to it, and ways to read the answers. A step waits until the watcher has dealt
// with it, unless it's given a shorter pause.
import io
import server/scenarios {
  CommandResult, HostProcess, main_host, read_file, run_command, start_command, wait, write_file,
}
import unix { FileInfo, Watch }
import ./batches { Batches, BatchSize }
import ./main
import ./quirks { LateEvents, Quirk, Writers }

pub const shirt = """
  sizes: XS S M L XL
  seam allowance 1 cm

  piece: front
    cut 1 on the fold
  piece: sleeve
    cut 2
    [XS S] length 58
    [M..XL] length 61

  """
pub const longer = shirt.replace("61", "62")

pub const two_bundles = "small.pdf | * | XS S\nlarge.pdf | * | M..XL\n"
pub const three_bundles = "{two_bundles}sleeves.pdf | sleeve | *\n"

// Runs a scene in which nothing has been exported, and there's no .printouts yet.
pub fn with_new_shirt(
  list: Str = two_bundles,
  batch_size: BatchSize = :many,
  quirks: List<Quirk> = [],
  scene: fn(),
) {
  files: List<(Str, [u8])> = [
    ("shirt/master.txt", shirt.bytes),
    ("shirt/contents.txt", list.bytes),
    ("shirt/exports/notes", []),
  ]
  scenarios.run(
    () => with Watch = LateEvents { quirks }, FileInfo = Writers { quirks } {
      with Watch = Batches.of(batch_size) { main.main() }
    },
    autostart: false,
    files: files,
    scene,
  )
}

// Runs a scene in which the watcher has seen each bundle exported. small.pdf holds "small 1", and
// so on.
pub fn with_shirt(
  list: Str = two_bundles,
  batch_size: BatchSize = :many,
  quirks: List<Quirk> = [],
  scene: fn(HostProcess),
) {
  with_new_shirt(list, batch_size, quirks, () => {
    watcher = start_watcher()
    names = list.lines().map(line => line.cut('.').0)
    for name in names { export("{name}.pdf", "{name} 1") }
    expect shown(watcher) == "Current: {names.size} of {names.size} bundles.\n"
    scene(watcher)
  })
}

pub fn start_watcher() -> HostProcess {
  watcher = start_command("watch shirt")
  wait(2s)
  watcher
}

pub fn on_disk(steps: fn() fails io.Error) {
  main_host().run_function(() => steps() catch e { panic("{e}") })
}

pub fn text_of(name: Str) -> Text {
  read_file("shirt/{name}") else panic("the scene has that file")
}

// Saves the master or the contents list by renaming a new file into place.
pub fn save(name: Str, text: Str) {
  on_disk(() => io.save("shirt/{name}", text))
  wait(2s)
}

// Edits the master, and saves it in place.
pub fn change(from: Str, to: Str) {
  expect text_of("master.txt").contains(from)
  write_file("shirt/master.txt", text_of("master.txt").replace(from, to))
  wait(2s)
}

// Makes or empties a file in exports/, writes to it and closes it. `write_file` wouldn't do, since
// the simulator can put its events out of order while the watcher is held up.
pub fn export(name: Str, pages: Str, pause: Duration = 2s) {
  on_disk(() => {
    file = io.Folder.open_to_edit("shirt/exports").open_to_write(name)
    if file.size() > 0 { file.resize(0) }
    file.add(pages)
  })

  wait(pause)
}

// Exports large.pdf, and keeps it open meanwhile.
pub fn while_exporting(meanwhile: fn()) {
  on_disk(() => {
    file = io.open_to_write("shirt/exports/large.pdf")
    file.resize(0)
    file.add("slowly")
    wait(2s)
    meanwhile()
    file.add(" until {Clock.now()}.")
  })

  wait(2s)
}

pub fn rename(from: Str, to: Str, pause: Duration = 2s) {
  on_disk(() => io.Folder.open_to_edit("shirt/exports").rename(from, to))
  wait(pause)
}

// Returns what `list` prints.
pub fn listed() -> Text {
  ran = run_command("list shirt")
  expect ran.exit_code == if ran.stdout.starts_with("Current") { 0 } else { 1 }
  copy ran.stdout
}

// Returns the watcher's latest checklist, which has to be what `list` prints.
pub fn shown(watcher: HostProcess) -> Text {
  latest = watcher.stdout().split_text(" ==\n").last() else ""
  expect latest == "{listed()}\n"
  copy latest.trim_suffix("\n")
}

// Returns what `changes` prints.
pub fn listed_changes() -> Text {
  ran = run_command("changes shirt")
  expect ran.exit_code == 0 and ran.stderr == ""
  copy ran.stdout
}

pub fn codes() -> List<Text> {
  entries = listed_changes().lines().filter(line => line.starts_with("["))
  entries.map(line => copy line[4..].cut(' ').0)
}

pub const sleeve_changed = "sleeve changed in the three largest sizes (M, L, XL)"

// Returns one entry of a checklist.
pub fn to_do(name: Str, status: Str, reason: Str) -> Text {
  "[ ] {name} is {status}\n      {reason}\n"
}

pub fn refused(message: Str) -> CommandResult {
  CommandResult { exit_code: 2, stderr: "printouts: {message}\n" }
}
