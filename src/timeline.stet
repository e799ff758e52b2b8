// The versions of the sources while the watcher runs.
//
// Events say in what order things happened, but not what a file held. So each save starts a new
// *era*, and an era's version is known only if the sources were read before the next save.
import ./origin { Digest, Version }
import ./records { Snapshot }

pub type Source = master | contents

// A version's texts, in sections that it shares with the other versions. Any of them may be needed
// much later, by an empty file or an append, and this way a save costs only the pieces that
// changed.
pub type Edition {
  pub readonly version: Version,
  sections: List<Frozen<Text>>,
  pub readonly contents: Frozen<Text>,
}

const section_mark = "piece:"

pub fn Edition.snapshot(self) -> Snapshot {
  master = @sections.map(section => section.value[..]).join(section_mark)
  Snapshot { version: @version, master, contents: @contents.value }
}

pub type Timeline {
  pub readonly era: Int = 0,
  pub readonly is_read: Bool = false,  // whether the sources have been read in this era
  saving: Set<Source> = Set(),
  saved: Set<Source> = Set(),  // those whose saves have ended in this era
  draft: Snapshot? = none,     // the last reading in this era's save
  gaps: List<Int> = [],        // the eras that stand for a time when nobody was watching
  known: Map<Int, Frozen<Edition>> = Map(),
  texts: Map<Digest, Frozen<Text>> = Map(),
}
  claim every era, _ in @known { era < @era or (era == @era and @is_read) }
  claim @saving.is_empty() or not @is_read

  // The past is never rewritten: a version that's known stays so, and so does a gap.
  claim every method {
    @era >= old @era and every era: Int {
      if era < old @era or (old self).version_in(era) is not none {
        @version_in(era) == (old self).version_in(era)
      }
    }
  }

pub spec fn Timeline.version_in(self, era: Int) -> Version? { @known.get(era)?.version }

pub fn Timeline.new() -> Timeline { Timeline {} }

pub fn Timeline.is_saving(self) -> Bool { not @saving.is_empty() }

// A save lasts from its first change until the file is closed or renamed into place.
pub fn Timeline.note_change(edit self, source: Source) {
  // What's made after a save has begun is never put down to the version before it.
  claim @version_in(@era) is none

  if not @is_saving() or @saved.has(source) { @begin_era() }
  @saving.add(source)
}

pub fn Timeline.note_end(edit self, source: Source) {
  if @saving.swap_remove(source) { @saved.add(source) }
}

// Takes a reading from the middle of a save.
pub fn Timeline.note_draft(edit self, snapshot: Snapshot) {
  @check_draft(snapshot)
  if @is_saving() { @draft = snapshot }
}

// An editor that keeps its file open can make several saves that have the events of one. If the
// draft wasn't on the way to this later reading, it was a save of its own, and its era is unknown.
pub fn Timeline.check_draft(edit self, later: Snapshot) {
  draft = @draft.take() else return
  before = @known.get(@era - 1).map(edition => edition.snapshot()) else Snapshot.new("", "")
  is_one_save = is_on_the_way(before.master, draft.master, later.master)
    and is_on_the_way(before.contents, draft.contents, later.contents)
  if not is_one_save { @begin_era() }
}

// Whether a draft is the beginning of the new text, alone or written over the old one.
fn is_on_the_way(before: [u8], draft: [u8], after: [u8]) -> Bool {
  written = draft.common_prefix(after).size
  written == draft.size or before.slice(written, before.size) == draft[written..]
}

// Events were lost, so there may have been any number of saves.
pub fn Timeline.note_gap(edit self) {
  claim old @era < @era - 1 and @version_in(@era - 1) is none

  @era += 1
  @gaps.push(@era)
  @begin_era()
  @saving.clear()
}

pub fn Timeline.has_gap(self, first: Int, last: Int) -> Bool {
  @gaps.any(era => first <= era <= last)
}

fn Timeline.begin_era(edit self) {
  @era += 1
  (@is_read, @draft) = (false, none)
  @saved.clear()
}

// Whether the sources were found to hold something else in this era.
pub fn Timeline.is_contradicted_by(self, version: Version?) -> Bool {
  @is_read and @known.get(@era)?.version != version
}

// Takes what the sources held in this era, or none if they couldn't be read. If they differ from
// the last reading, they were saved with no event, as through a hard link, and a new era begins.
pub fn Timeline.note_reading(edit self, snapshot: Snapshot?) {
  claim @version_in(@era) == snapshot?.version

  if @is_contradicted_by(snapshot?.version) { @begin_era() }
  if snapshot is some(found) and not @known.has(@era) {
    sections = found.master.split_text(section_mark).map(section => @share(section))
    contents = @share(found.contents)
    @known[@era] = Frozen.of(Edition { version: found.version, sections, contents })
  }

  @is_read = true
  @saving.clear()
}

fn Timeline.share(edit self, text: Str) -> Frozen<Text> {
  @texts.get_or_insert_by(records.digest_of(text), () => Frozen.of(copy text))
}

// Returns every version from one era to another, or none if any of them isn't known.
pub fn Timeline.span(self, first: Int, last: Int) -> List<Frozen<Edition>>? {
  claim (result is not none) == every era in first..last + 1 { @version_in(era) is not none }
  claim if result is some(versions) {
    versions.size == max(last + 1 - first, 0)
      and every era in first..last + 1 { versions[era - first].version == @version_in(era) }
  }

  var versions = List<Frozen<Edition>>()
  for era in first..last + 1 { versions.push(try @known.get(era)) }
  versions
}
