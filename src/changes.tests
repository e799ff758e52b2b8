// These tests run the real commands on a simulated machine, on README.md's shirt.
import server/scenarios {
  CommandResult, HostProcess, main_host, read_file, run_command, start_command, wait, write_file,
}
import ./main

const shirt = """
  sizes: XS S M L XL
  seam allowance 1 cm

  piece: front
    cut 1 on the fold
  piece: sleeve
    cut 2
    [XS S] length 58
    [M..XL] length 61

  """
const bundles = "small.pdf | * | XS S\nlarge.pdf | * | M..XL\nsleeves.pdf | sleeve | *\n"

fn export(name: Str, pages: Str) {
  write_file("shirt/exports/{name}", pages)
  wait(2s)
}

fn change(from: Str, to: Str) {
  text = read_file("shirt/master.txt") else panic("there's a master")
  expect text.contains(from)
  write_file("shirt/master.txt", text.replace(from, to))
  wait(2s)
}

// Runs a scene in which the watcher has seen the three bundles exported.
fn with_shirt(scene: fn(HostProcess)) {
  files: List<(Str, [u8])> = [
    ("shirt/master.txt", shirt.bytes),
    ("shirt/contents.txt", bundles.bytes),
    ("shirt/exports/notes", []),
  ]
  scenarios.run(main.main, autostart: false, files: files, () => {
    watcher = start_command("watch shirt")
    wait(2s)
    for name in ["small.pdf", "large.pdf", "sleeves.pdf"] { export(name, "pages of {name}") }
    scene(watcher)
  })
}

fn printed() -> Text {
  ran = run_command("changes shirt")
  expect ran.exit_code == 0 and ran.stderr == ""
  copy ran.stdout
}

fn codes() -> List<Text> {
  printed().lines().filter(line => line.starts_with("[")).map(line => copy line[4..].cut(' ').0)
}

// Returns what `changes` prints, with CODE for each code.
fn shown() -> Text {
  var text = printed()
  for code in codes() {
    expect 1 <= code.size <= 12 and code.bytes.all(byte => byte.is_letter() or byte.is_digit())
    text = text.replace(code, "CODE")
  }

  text
}

fn entry(heading: Str, lines: [Str], affected: Str) -> Text {
  "[ ] CODE {heading}\n{lines.map(line => "      {line}\n").join("")}      affects {affected}\n"
}

const small_sleeves = "sleeve, in the two smallest sizes (XS, S)"
const large_sleeves = "sleeve, in the three largest sizes (M, L, XL)"

fn lengths(from: Int, to: Int, affected: Str = "large.pdf and sleeves.pdf") -> Text {
  entry(large_sleeves, ["- length {from}", "+ length {to}"], affected)
}

const seam_entry = """
  [ ] CODE the common lines, in every size
        - seam allowance 1 cm
        + seam allowance 10 mm
        affects small.pdf, large.pdf and sleeves.pdf

  """

test "the common lines and a piece's own have their own entries" with scenarios {
  with_shirt(_ => {
    expect shown() == "No changes.\n"
    change("1 cm", "10 mm")
    change("61", "62")
    expect shown() == seam_entry + lengths(61, 62)
  })
}

test "entries go by today's order of pieces, and then by smallest size" with scenarios {
  with_shirt(_ => {
    change("piece: front\n  cut 1 on the fold\n", "")
    change("61\n", "62\n  [XS XL] notch\t3\u{1b}\npiece: front\n")
    expect shown()
      == [
        entry("sleeve, in size XS", ["+ notch\t3\u{fffd}"], "small.pdf and sleeves.pdf"),
        entry(
          "sleeve, in sizes M and L",
          ["- length 61", "+ length 62"],
          "large.pdf and sleeves.pdf",
        ),
        entry(
          "sleeve, in size XL",
          ["- length 61", "+ length 62", "+ notch\t3\u{fffd}"],
          "large.pdf and sleeves.pdf",
        ),
        entry("front, in every size", ["- cut 1 on the fold"], "small.pdf and large.pdf"),
      ].join("")
  })
}

test "a code lasts as long as its differences, whichever bundles have them" with scenarios {
  with_shirt(_ => {
    change("61", "62")
    noted = codes()
    change("sizes: XS S M L XL", "sizes: XXS XS S M L XL\n# Graded")
    export("sleeves.pdf", "sleeves 2")
    expect shown() == lengths(61, 62, "large.pdf") and codes() == noted
    change("62", "63")
    expect not codes().has(noted[0])
  })
}

test "a line that moves into a piece has changed only for the other pieces" with scenarios {
  with_shirt(_ => {
    change("seam allowance 1 cm\n", "")
    change("piece: sleeve\n", "piece: sleeve\nseam allowance 1 cm\n")
    expect shown() == entry(
      "the common lines, in every size",
      ["- seam allowance 1 cm"],
      "small.pdf and large.pdf",
    )
  })
}

test "changes exits with 2 where list does" with scenarios {
  with_shirt(_ => {
    change("[XS S]", "[XS")
    folder = each("shirt", "skirt", "shirt/exports")
    listed = run_command("list {folder}")
    expect listed.exit_code == 2 and run_command("changes {folder}") == listed
  })
}
