// Takes the designer's word that some exports match the master as it is now.
import io
import ./designs
import ./origin { Origin, Seen }
import ./project
import ./records { Records }
import ./refusal { Refusal }

pub fn run(top: Path, bundles: [Text]) {
  folder = io.Folder.open_to_read(top)
  (snapshot, design) = designs.usable(project.read_sources_at_rest(folder))

  // Every name is checked before any is recorded.
  var names_by_digest = Map<Text, Text>(), sizes = Map<Text, Int>()
  for name in bundles {
    if not design.contents.bundles.has(name) { fail refusal(name, "it isn't in the contents list") }
    scan = match project.read_export_at_rest(folder, name) {
      :absent => fail refusal(name, "there's no such export")
      :unfinished => fail refusal(name, "it's being exported")
      :unreadable(reason) => fail refusal(name, "{reason}")
      :whole(whole) => whole
    }

    if scan.size == 0 { fail refusal(name, "the file is empty") }
    if names_by_digest.get(scan.digest) is some(twin) and design.are_unlike([twin, name]) {
      fail refusal(
        name,
        "it has the same bytes as {twin}, but is listed with other pieces or sizes",
      )
    }

    names_by_digest[scan.digest] = name
    sizes[scan.digest] = scan.size
  }

  kept = Records.of(top)
  kept.create()
  _turn = kept.lock_out_cleaning()  // The texts look unneeded until the origins have been saved.
  kept.keep_texts(snapshot)
  for digest, name in names_by_digest {
    made = Origin { history: :seen(Seen { began: snapshot.version }), names: [name] }
    kept.overrule(
      digest,
      sizes[digest],
      made.labeled(name, design.contents, snapshot.version.contents),
    )
  }
}

fn refusal(name: Str, reason: Str) -> Refusal {
  Refusal { message: "can't confirm {name}: {reason}" }
}
