// Removes the texts that are only kept for exports that are gone. Their origins stay, or a copy of
// such an export would pass for a new one.
import io
import ./master
import ./origin { Digest, Mentions }
import ./project
import ./records { Records }
import ./refusal { Refusal }
import ./survey { Survey }

pub fn run(top: Path) {
  count = remove_old_versions(top)
  versions = count.with_noun("old version", "old versions")
  io.write_stdout(if count == 0 { "Nothing to remove.\n" } else { "Removed {versions}.\n" })
}

// Returns how many versions of the master it removed.
fn remove_old_versions(top: Path) -> Int {
  // It saves no file, and removes nothing but the texts that it has chosen.
  claim never uses files except [
    files.read,
    io.lock,
    io.Folder.open_to_edit,
    io.Folder.remove,
    io.Folder.sync,
  ]
  claim never uses io.Folder.remove except [Records.remove_texts]

  claim before Records.remove_texts(_, names) {
    any Survey.of returned found { not names.has(found.snapshot.version.master) }
  }

  // The record of every export that's still there has been read, and none of its texts is chosen.
  claim before Records.remove_texts(_, names) {
    any project.present_exports returned present {
      every export in present {
        any Records.origin(_, digest) returned known {
          digest == export
            and if known is :found(made) {
              every name in names { not made.refers_to(name) }
            }
        }
      }
    }
  }

  folder = io.Folder.open_to_read(top)
  stat = folder.stat(records.folder_name) else {
    _ = needed_texts(top)  // It refuses for the same reasons as ever.
    return 0
  }

  // The records behind a link may be another project's.
  if stat.kind == :link { fail folder.error(records.folder_name, :link) }

  kept = Records.of(top)
  _turn = kept.lock_for_cleaning()
  _lock = kept.lock_out_watchers()
    else fail Refusal { message: "a watcher is running in this folder, so stop it first" }

  needed = needed_texts(top)
  mentioned = mentions_of(kept.exports(), kept)

  // Contents lists are small, and an export that comes back can't be checked without its own.
  lists = mentioned.lists.difference(mentioned.masters)
  unneeded = kept.text_names().filter(name => not needed.has(name) and not lists.has(name))
  count = unneeded.count(name => {
    mentioned.masters.has(name) or (kept.text(name) is some(text) and looks_like_master(text))
  })

  kept.remove_texts(unneeded)
  count
}

// Returns today's master, and the texts of the exports that are still there.
fn needed_texts(top: Path) -> Mentions {
  today = Survey.of(top).snapshot.version  // This fails wherever `list` does.
  present = project.present_exports(io.Folder.open_to_read(top))
  var needed = mentions_of(present.keys(), Records.of(top))
  needed.masters.add(today.master)
  needed
}

fn mentions_of(exports: [Digest], kept: Records) -> Mentions {
  claim if succeeds {
    every export in exports {
      any Records.origin(_, digest) returned known {
        digest == export
          and if known is :found(made) {
            every text: Digest {
              if made.refers_to(text) { result.has(text) }
            }
          }
      }
    }
  }

  var mentions = Mentions {}
  for export in exports {
    if kept.origin(export) is :found(made) { mentions.add(made) }
  }

  mentions
}

// For a text that no origin refers to, as after a confirmation or a crash. It may have a mistake,
// so parsing it wouldn't do.
fn looks_like_master(text: Str) -> Bool {
  master.meaningful_lines(text)
    .any(((_, line)) => { line.starts_with("sizes:") or line.starts_with("piece:") })
}
