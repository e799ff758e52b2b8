// Works out what an export holds, from the versions that its origin refers to.
import ./contents { Contents }
import ./master { Drawings, Master, Mistake }
import ./origin { Digest, Label, Origin, Version }
import ./project { Sources }
import ./records { Records, Snapshot }

// A version that has been parsed.
pub data Design { version: Version, master: Master, contents: Contents }

pub fn Design.parse(snapshot: Snapshot) -> Design {
  Design {
    version: snapshot.version,
    master: master.parse(snapshot.master) catch e {
      fail Mistake { message: "{project.master_name}: {e.message}" }
    },
    contents: contents.parse(snapshot.contents) catch e {
      fail Mistake { message: "{project.contents_name}: {e.message}" }
    },
  }
}

// The records, and the texts that have been parsed lately. A digest always names the same text, so
// these never go out of date.
pub type Archive {
  pub readonly records: Records,
  masters: Map<Digest, Frozen<Master>> = Map(),
  lists: Map<Digest, Frozen<Contents>> = Map(),
  used: Set<Digest> = Set(),
}

pub fn Archive.new(take kept: Records) -> Archive { Archive { records: kept } }

// Drops what the last checklist didn't use, and adds today's version, which may not be on the disk.
pub fn Archive.begin_checklist(edit self, design: Design) {
  used = replace(edit @used, Set())
  @masters.retain((digest, _) => used.has(digest))
  @lists.retain((digest, _) => used.has(digest))
  @masters[design.version.master] = Frozen.of(design.master)
  @lists[design.version.contents] = Frozen.of(design.contents)
}

fn Archive.master_at(edit self, digest: Str) -> Frozen<Master>? {
  @used.add(digest)
  if not @masters.has(digest) {
    text = try @records.text(digest)
    @masters[digest] = Frozen.of(master.parse(text) catch _ { return none })
  }

  copy @masters[digest]
}

fn Archive.list_at(edit self, digest: Str) -> Frozen<Contents>? {
  @used.add(digest)
  if not @lists.has(digest) {
    text = try @records.text(digest)
    @lists[digest] = Frozen.of(contents.parse(text) catch _ { return none })
  }

  copy @lists[digest]
}

// Returns what the export would hold if it were made wholly from this version, or none if that
// version had a mistake in it or its text is damaged.
pub fn Archive.held(edit self, made: Origin, label: Label, version: Version) -> Drawings? {
  pattern = try @master_at(version.master)
  list = try @list_at(version.contents)
  selections = if list.bundles.get(made.bundle_in(list) else label.bundle) is some(listed) {
    copy listed
  } else {
    labeling_list = try @list_at(label.contents)
    copy (try labeling_list.bundles.get(label.bundle))
  }

  contents.drawings_of(contents.resolve(selections, pattern).parts, pattern.drawings)
}

// Fails with what keeps the bundles from being checked, unless both sources can be used.
pub fn usable(sources: Sources) -> (Snapshot, Design) {
  match sources {
    :found(snapshot) => (snapshot, Design.parse(snapshot))
    :unreadable(name, reason) => fail Mistake { message: "{name}: {reason}" }
    :being_saved => fail Mistake { message: "the master or the contents list is being saved" }
  }
}
