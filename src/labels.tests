// These tests run the real watcher on a simulated machine. They cover drafts, and which bundle each
// is taken to be.
import io
import server/scenarios { HostProcess, run_command, start_command, wait, write_file }
import ./scene {
  Gap, both_current, export, listed, longer, on_disk, remove, rename, save, shirt, shown,
  start_watcher, three_bundles, to_do, two_bundles, with_shirt,
}

const twin = "it has the same bytes as a different bundle"

const with_front = "{two_bundles}front.pdf | front | *"

fn twins(names: Str) -> Text {
  names.words().map(name => to_do(name, "uncertain", twin)).join("")
}

// Leaves a draft that no watcher has seen as a bundle, and stops the watcher.
fn leave_draft(watcher: HostProcess) {
  export("draft.pdf", "draft")
  watcher.signal(:kill)
  wait(2s)
}

fn rename_or_copy(from: Str, to: Str, pages: Str) {
  if each("renamed", "copied") == "renamed" {
    rename(from, to, pause: 0s)
  } else {
    on_disk(() => io.open_to_write("shirt/exports/{to}").write_at(0, pages))
  }
}

test "an export that's listed afterward holds what it was first listed with" with scenarios {
  with_shirt(watcher => {
    export("front.pdf", "front 1")
    save("contents.txt", "front.pdf | front | S")
    expect shown(watcher) == "Current: 1 of 1 bundle.\n"
    save("contents.txt", "front.pdf | front | S M")
    expect shown(watcher).contains("front must be added in size M")
  })
}

test "a temporary file is the first bundle that it becomes, wherever it goes next" with scenarios {
  with_shirt(watcher => {
    (first, second) = each(("small.pdf", "large.pdf"), ("large.pdf", "small.pdf"))
    write_file("shirt/exports/x.tmp", "new pages")
    wait(each(50ms, 2s))
    if each("sound", "mistaken") == "mistaken" { save("master.txt", "sizes:") }
    rename_or_copy("x.tmp", first, "new pages")
    wait(each(Gap.all).time)
    rename_or_copy(first, second, "new pages")
    wait(2s)
    save("master.txt", shirt)
    expect shown(watcher).contains("{second} is stale")
    rename(second, first)
    expect shown(watcher) == "[ ] {second} is missing\nCurrent: 1 of 2 bundles.\n"
  })
}

test "a draft that's found as one bundle stays that, however soon it's copied" with scenarios {
  with_shirt(first => {
    leave_draft(first)
    rename("draft.pdf", "large.pdf")
    remove("small.pdf")
    watcher = start_command("watch shirt")
    wait(each(100ms, 2s))
    export("small.pdf", "draft")
    expect shown(watcher).starts_with("[ ] small.pdf is stale")
    expect shown(watcher).ends_with("Current: 1 of 2 bundles.\n")
  })
}

test "a draft may be several bundles that have the same pieces and sizes" with scenarios {
  with_shirt(first => {
    save("contents.txt", "small.pdf | * | S M\nlarge.pdf | sleeve, front | S..M")
    leave_draft(first)
    for name in ["small.pdf", "large.pdf"] { export(name, "draft") }
    expect listed() == both_current
    expect shown(start_watcher()) == both_current
  })
}

test "a copy of a stale draft isn't current as another bundle" with scenarios {
  with_shirt(first => {
    save("contents.txt", with_front)
    for name in ["small.pdf", "large.pdf"] { remove(name) }
    export("draft.pdf", "draft")
    first.signal(:kill)
    save("master.txt", longer)
    rename("draft.pdf", "large.pdf")
    expect listed().contains("large.pdf is stale")
    export("small.pdf", "draft")
    expect listed().starts_with(twins("small.pdf large.pdf"))

    save("master.txt", shirt)
    export("front.pdf", "draft")
    all_doubted = "{twins("small.pdf large.pdf front.pdf")}Current: 0 of 3 bundles.\n"
    expect listed() == all_doubted
    watcher = start_watcher()
    expect shown(watcher) == all_doubted

    expect run_command("confirm shirt large.pdf").exit_code == 0
    wait(2s)
    expect shown(watcher).count(" is stale\n") == 2 and not shown(watcher).contains("large.pdf")
  })
}

test "a watcher doesn't choose between two bundles that it didn't see a draft become"
    with scenarios {
  with_shirt(first => {
    leave_draft(first)
    for name in ["small.pdf", "large.pdf"] { export(name, "draft") }
    obstacle = each("none", "mistake", "unlisted", "small.pdf", "large.pdf")
    if obstacle == "mistake" { save("master.txt", "sizes:") }
    if obstacle == "unlisted" { save("contents.txt", "") }
    on_disk(() => {
      held = if obstacle.ends_with(".pdf") { obstacle } else { "notes" }
      file = io.open_to_write("shirt/exports/{held}")
      watcher = start_watcher()
      _ = take file
      save("master.txt", shirt)
      save("contents.txt", two_bundles)
      expect shown(watcher) == "{twins("small.pdf large.pdf")}Current: 0 of 2 bundles.\n"

      // The one that's left may be the copy.
      remove("small.pdf")
      expect shown(watcher).ends_with("{twins("large.pdf")}Current: 0 of 2 bundles.\n")
    })
  })
}

test "a draft's twin does no lasting harm if it's removed before a watcher finds it"
    with scenarios {
  with_shirt(three_bundles, first => {
    leave_draft(first)
    rename("draft.pdf", "large.pdf")
    export("small.pdf", "draft")
    expect listed() == "{twins("small.pdf large.pdf")}Current: 1 of 3 bundles.\n"
    remove("small.pdf")
    expect listed() == "[ ] small.pdf is missing\nCurrent: 2 of 3 bundles.\n"

    watcher = start_watcher()
    export("small.pdf", "draft")
    expect shown(watcher) == """
      [ ] small.pdf is stale
            front and sleeve must be added in the two smallest sizes (XS, S)
            front and sleeve must be dropped in the three largest sizes (M, L, XL)
      Current: 2 of 3 bundles.

      """
  })
}
