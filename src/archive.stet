// Works out what an export holds, from the versions that its origin refers to.
import ./contents { Contents, Selection }
import ./designs { Design, is_list, is_master }
import ./master { Drawings, Master, Part }
import ./origin { Digest, Doubt, Label, Origin, Version }
import ./records { Records }

// Why an old version can't be used. A text that isn't kept was cleared by `clean`, or is damaged.
pub table Flaw | reason: Str {
  mistaken     | Doubt.unread_save.reason
  not_kept     | "the version it was made from is no longer kept"
}

pub type Recalled<T> = usable(T) | flawed(Flaw)

// The records, and the texts that have been looked up lately. A digest always names the same text,
// so what's been parsed never goes out of date.
pub type Archive {
  pub readonly records: Records,
  masters: Map<Digest, Recalled<Frozen<Master>>> = Map(),
  lists: Map<Digest, Recalled<Frozen<Contents>>> = Map(),
  used: Set<Digest> = Set(),
}
  claim every digest, parsed in @masters {
    if parsed is :usable(pattern) { is_master(pattern.value, digest) }
  }
  claim every digest, parsed in @lists {
    if parsed is :usable(list) { is_list(list.value, digest) }
  }

pub fn Archive.new(take kept: Records) -> Archive { Archive { records: kept } }

// Drops what the last checklist didn't use, and what it found not to be kept, which may be by now.
// Adds today's version, which may not be on the disk.
pub fn Archive.begin_checklist(edit self, design: Design) {
  used = replace(edit @used, Set())

  // A master that `clean` removed can be cached while it's today's. After that, `list` won't have
  // it.
  kept = Set.of(used.keys().filter(digest => @records.has_text(digest)))
  @masters.retain((digest, parsed) => kept.has(digest) and parsed is not :flawed(:not_kept))
  @lists.retain((digest, parsed) => used.has(digest) and parsed is not :flawed(:not_kept))
  @masters[design.version.master] = :usable(Frozen.of(design.master))
  @lists[design.version.contents] = :usable(Frozen.of(design.contents))
}

pub fn Archive.master_at(edit self, digest: Str) -> Recalled<Frozen<Master>> {
  claim if succeeds and result is :usable(pattern) { is_master(pattern.value, digest) }

  @used.add(digest)
  if not @masters.has(digest) { @masters[digest] = read_master(@records, digest) }
  copy @masters[digest]
}

fn read_master(kept: Records, digest: Str) -> Recalled<Frozen<Master>> {
  text = kept.text(digest) else return :flawed(:not_kept)
  :usable(Frozen.of(master.parse(text) catch _ { return :flawed(:mistaken) }))
}

fn Archive.list_at(edit self, digest: Str) -> Recalled<Frozen<Contents>> {
  claim if succeeds and result is :usable(list) { is_list(list.value, digest) }

  @used.add(digest)
  if not @lists.has(digest) { @lists[digest] = read_list(@records, digest) }
  copy @lists[digest]
}

fn read_list(kept: Records, digest: Str) -> Recalled<Frozen<Contents>> {
  text = kept.text(digest) else return :flawed(:not_kept)
  :usable(Frozen.of(contents.parse(text) catch _ { return :flawed(:mistaken) }))
}

pub fn Archive.has_mistake(edit self, version: Version) -> Bool {
  @master_at(version.master) is :flawed(:mistaken)
    or @list_at(version.contents) is :flawed(:mistaken)
}

// Whether an export was seen being made, but only the name that it's found under says which bundle
// it is. `list` is today's.
pub fn Archive.is_draft(edit self, made: Origin, list: Contents) -> Bool {
  claim before Archive.list_at(_, text) { made.refers_to(text) }  // `clean` keeps those.

  made.label is none
    and made.bundle_in(list) is none
    and made.history is :seen(seen)
    and not (@list_at(seen.began.contents) is :usable(then) and made.bundle_in(then) is not none)
}

// Whether these are the lines that an export was made by: those of its first name that `list` has,
// or else its label's there, or else its label's when it was given that.
spec fn is_listing(
  selections: List<Selection>,
  names: [Text],
  label: Label,
  list: Contents,
) -> Bool {
  if names.first_where(name => list.bundles.has(name)) is some(name) {
    list.bundles.get(name) == selections
  } else if list.bundles.has(label.bundle) {
    list.bundles.get(label.bundle) == selections
  } else {
    any labeling: Contents {
      is_list(labeling, label.contents) and labeling.bundles.get(label.bundle) == selections
    }
  }
}

// Whether these are the master's drawings of just the parts that some lines of the list choose.
pub spec fn is_chosen(drawings: Drawings, selections: List<Selection>, pattern: Master) -> Bool {
  listed = contents.resolve(selections, pattern)
  every part: Part {
    drawings.get(part) == if listed.parts.has(part) { pattern.drawings.get(part) } else { none }
  }
}

// Whether an export with these names and this label, made wholly from `version`, has these
// drawings.
pub spec fn would_hold(names: [Text], label: Label, version: Version, drawings: Drawings) -> Bool {
  opaque
  any pattern: Master, list: Contents, selections: List<Selection> {
    is_master(pattern, version.master)
      and is_list(list, version.contents)
      and is_listing(selections, names, label, list)
      and is_chosen(drawings, selections, pattern)
  }
}

// Returns what the export would hold if it were made wholly from this version.
pub fn Archive.held(edit self, made: Origin, label: Label, version: Version) -> Recalled<Drawings> {
  claim if succeeds and result is :usable(drawings) {
    would_hold(made.names, label, version, drawings)
  }

  claim if succeeds and result is :flawed(_) {
    Archive.master_at returned :flawed(_)
      or Archive.list_at returned :flawed(_)
      or any list: Contents {
        is_list(list, label.contents) and not list.bundles.has(label.bundle)
      }
  }

  pattern = match @master_at(version.master) {
    :usable(found) => found
    // The list isn't worth reading now, but a mistake that's been found in it is the better reason.
    :flawed(_) if @lists.get(version.contents) is some(:flawed(:mistaken)) =>
      return :flawed(:mistaken)
    :flawed(flaw) => return :flawed(flaw)
  }

  list = match @list_at(version.contents) {
    :usable(found) => found
    :flawed(flaw) => return :flawed(flaw)
  }

  selections = if list.bundles.get(made.bundle_in(list) else label.bundle) is some(listed) {
    copy listed
  } else {
    :usable(labeling_list) = @list_at(label.contents) else return :flawed(:not_kept)
    copy (labeling_list.bundles.get(label.bundle) else return :flawed(:not_kept))
  }

  :usable(contents.drawings_of(contents.resolve(selections, pattern).parts, pattern.drawings))
}
