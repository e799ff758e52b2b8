// What's known about how an export was made. An origin belongs to the export's bytes, and not to
// its name or its times, which is why renaming, copying and touching can't freshen it.
import json { Json }
import ./contents { Contents }

// The SHA-256 of a file's bytes, in hexadecimal.
pub type Digest = Text

// The master and the contents list as they were between two saves.
pub data Version is Json { master: Digest, contents: Digest }

pub table Doubt | reason: Str {
  unwatched     | "the watcher didn't see it being made"
  unread_save   | "the master or the contents list couldn't be read while it was being made"
  maybe_copy    | "it may be a copy of another bundle, which was gone before it could be read"
}

pub type History = seen(Seen) | doubted(Doubt)

// The version that was current when the export began, and those saved before it ended.
pub data Seen is Json { began: Version, during: List<Version> = [] }

// The bundle that an export was first listed as, and the contents list that said so. It's for an
// export that was made before it was listed, or under another name.
pub data Label is Json { bundle: Text, contents: Digest }

pub data Origin {
  history: History,
  names: List<Text>,  // the names that it had while it was being made
  label: Label? = none,
}

pub Origin is Json { is_saved = true }

// Returns the bundle that this was exported as, according to one contents list.
pub fn Origin.bundle_in(self, list: Contents) -> Text? {
  copy (try @names.first_where(name => list.bundles.has(name)))
}

// Gives it a label if it has none. It's now in the file `name`, which `list` has.
pub fn Origin.labeled(self, name: Str, list: Contents, list_digest: Str) -> Origin {
  // Finding an export under another name changes nothing that was known about it.
  claim result.history == @history and result.names == @names
  claim if @label is not none { result.label == @label }

  label = @label else Label { bundle: @bundle_in(list) else name, contents: list_digest }
  Origin { ..self, label }
}

// Returns the origin of this export with more bytes added, as by a second pass or an annotation.
pub fn Origin.extended(self, addition: History) -> Origin {
  // Adding to an export keeps every version that it may hold, so it's never fresher for it.
  claim if result.history is :seen(whole) {
    @history is :seen(first)
      and whole.began == first.began
      and addition is :seen(more)
      and every version in first.during + [more.began] + more.during { whole.during.has(version) }
  }

  history: History = match (@history, addition) {
    (:seen(first), :seen(more)) => {
      added = ([more.began] + more.during).filter(version => not first.during.has(version))
      :seen(Seen { began: first.began, during: first.during + added })
    }
    (:doubted(doubt), _) | (_, :doubted(doubt)) => :doubted(doubt)
  }

  Origin { ..self, history }
}
