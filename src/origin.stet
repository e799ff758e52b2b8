// What's known about how an export was made. An origin belongs to the export's bytes, and not to
// its name or its times, which is why renaming, copying and touching can't freshen it.
import json { Json }
import ./contents { Contents }

// The SHA-256 of a file's bytes, in hexadecimal.
pub type Digest = Text

// The master and the contents list as they were between two saves.
pub data Version is Json { master: Digest, contents: Digest }

pub table Doubt | reason: Str {
  unwatched     | "the watcher didn't see it being made"
  unread_save   | "the master or the contents list couldn't be read while it was being made"
  maybe_copy    | "it may be a copy of another bundle, which was gone before it could be read"
  open_copy     | "it may be a copy of another bundle, which was open for writing"
  twin          | "it has the same bytes as a different bundle"
}

pub type History = seen(Seen) | doubted(Doubt)

// The version that was current when the export began, and those saved before it ended.
pub data Seen is Json { began: Version, during: List<Version> = [] }

pub spec fn Seen.has(self, version: Version) -> Bool { @began == version or @during.has(version) }

// Whether this has every version that `other` has, or is doubted. If so, it's no fresher.
pub spec fn History.covers(self, other: History) -> Bool {
  if self is :seen(whole) {
    other is :seen(part)
      and whole.has(part.began)
      and every version in part.during { whole.has(version) }
  }
}

// The bundle that an export was first listed as, and the contents list that said so. It's for an
// export that was made before it was listed, or under another name.
pub data Label is Json { bundle: Text, contents: Digest }

// The files that were empty when an export was recorded, and had been since before it began.
pub data EmptyFiles is Json { names: List<Text>, as_of: Moment }

pub data Origin {
  history: History,
  names: List<Text>,  // the names that it had while it was being made
  label: Label? = none,
  // The empty files whose place it may yet take, if it's a draft. empties.stet has the rule.
  may_fill: EmptyFiles? = none,
  // It begins with all of a file that was open, and the watcher is waiting to see if that goes on.
  may_be_append: Bool = false,
}

pub Origin is Json { is_saved = true }

// Whether this has every version and doubt that `had` has, and is still the bundle that it was. A
// bundle also keeps its first version, since its differences are measured from that.
pub spec fn Origin.is_no_fresher_than(self, had: Origin) -> Bool {
  @history.covers(had.history)
    and @names == had.names
    and (had.label is none or @label == had.label)
    and if had.label is not none and @history is :seen(now) and had.history is :seen(before) {
      now.began == before.began
    }
}

pub spec fn Origin.refers_to(self, text: Digest) -> Bool {
  (@label is some(label) and label.contents == text)
    or (@history is :seen(seen) and any version: Version {
      seen.has(version) and (version.master == text or version.contents == text)
    })
}

fn Origin.versions(self) -> List<Version> {
  if @history is :seen(seen) { [seen.began] + seen.during } else { [] }
}

// The texts that some origins refer to.
pub data Mentions { masters: Set<Digest> = Set(), lists: Set<Digest> = Set() }

pub fn Mentions.add(edit self, made: Origin) {
  claim every text: Digest { @has(text) == ((old self).has(text) or made.refers_to(text)) }

  versions = made.versions()
  @masters.extend(versions.map(version => copy version.master))
  @lists.extend(versions.map(version => copy version.contents))
  if made.label is some(label) { @lists.add(label.contents) }
}

// One text can be both, as an empty master and a missing contents list are.
pub fn Mentions.has(self, text: Str) -> Bool { @masters.has(text) or @lists.has(text) }

// Returns the bundle that this was exported as, according to one contents list.
pub fn Origin.bundle_in(self, list: Contents) -> Text? {
  copy (try @names.first_where(name => list.bundles.has(name)))
}

// Gives it a label if it has none. It's now in the file `name`, which `list` has.
pub fn Origin.labeled(self, name: Str, list: Contents, list_digest: Str) -> Origin {
  // Finding an export under another name changes nothing that was known about it.
  claim result.history == @history and result.names == @names
  claim if @label is not none { result.label == @label }
  claim if @label is none {
    result.label is some(label)
      and label.contents == list_digest
      and label.bundle == (@names.first_where(own => list.bundles.has(own)) else name)
  }

  label = @label else Label { bundle: @bundle_in(list) else name, contents: list_digest }
  Origin { ..self, label }
}

// Returns the origin of this export with more bytes added, as by a second pass or an annotation.
pub fn Origin.extended(self, addition: History) -> Origin {
  // Adding to an export keeps every version that it may hold, so it's never fresher for it.
  claim if result.history is :seen(whole) {
    @history is :seen(first)
      and whole.began == first.began
      and addition is :seen(more)
      and every version in first.during + [more.began] + more.during { whole.during.has(version) }
  }

  history: History = match (@history, addition) {
    (:seen(first), :seen(more)) => {
      added = ([more.began] + more.during).filter(version => not first.during.has(version))
      :seen(Seen { began: first.began, during: first.during + added })
    }
    (:doubted(doubt), _) | (_, :doubted(doubt)) => :doubted(doubt)
  }

  Origin { ..self, history }
}

// Returns the origin of this export if it turns out to be `original` with more added. A record
// can't be made another bundle's, so it's doubted if it's already a different one by `list`.
pub fn Origin.appended_to(self, original: Origin, list: Contents, list_digest: Str) -> Origin {
  claim result.is_no_fresher_than(self) and result.history.covers(original.history)

  whole = @extended(original.history)
  bundle = original.bundle_in(list) else original.label?.bundle else return whole
  own = @bundle_in(list) else @label?.bundle
  if own is none and list.bundles.has(bundle) { return whole.labeled(bundle, list, list_digest) }
  is_alike = own is some(name) and list.bundles.get(name) == list.bundles.get(bundle)
  if is_alike { whole } else { whole.extended(:doubted(:open_copy)) }
}

// Returns the origin of this export if it turns out to have begun sooner, with `beginning`.
pub fn Origin.begun_with(self, beginning: History) -> Origin {
  claim result.history.covers(@history) and result.history.covers(beginning)

  Origin { ..self, history: beginning }.extended(@history)
}
