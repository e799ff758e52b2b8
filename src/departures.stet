// When the bytes of each export were last in exports/. A new file can't be an append to bytes that
// had gone before it began.
import ./origin { Digest }
import ./timing { Timing }
import ./writes { Write }

// A program may remove a file, and then write it back with more added, within this long. It's
// under the 2 s that README.md promises, since an event takes a moment to be heard.
const grace = 1.8s

data Rename { from: Text, to: Text, replaced: Digest? }

pub type Departures {
  pub readonly by_digest: Map<Digest, Timing> = Map(),
  last_rename: Rename? = none,
}

pub fn Departures.new() -> Departures { Departures {} }

// Several files may have had the bytes, and the last to leave counts.
pub fn Departures.note(edit self, digest: Str, departure: Timing) {
  if @by_digest.get(digest) is some(known) and known.number > departure.number { return }
  @by_digest[digest] = departure
}

// A swap of two names looks like a rename there and back. What it seemed to replace may still be
// there, so that's given time to be read again.
pub fn Departures.note_rename(edit self, from: Str, to: Str, replaced: Digest?) {
  if @last_rename is some(last)
      and last.from == to
      and last.to == from
      and last.replaced is some(swapped) {
    @by_digest[swapped].not_before = @by_digest[swapped].heard
  }

  @last_rename = Rename { from, to, replaced }
}

// Whether the bytes had gone too early for this write to have been made from them.
pub fn Departures.left_before(self, digest: Str, write: Write) -> Bool {
  // It's true if they left 2 s before it began, however late the watcher heard of either, unless a
  // write that was lost may have carried them over.
  claim every left: MonotonicTime, began: MonotonicTime {
    if @by_digest.get(digest) is some(known)
        and known.number < write.oldest_id <= write.id()
        and known.not_before <= left
        and began - left >= 2s
        and began <= write.first.heard {
      result
    }
  }

  // It's false if they were still there at its first event.
  claim if result {
    @by_digest.get(digest) is some(known) and known.number < write.id()
  }

  departure = @by_digest.get(digest) else return false
  gone_at = if write.oldest_id <= departure.number { departure.heard } else { departure.not_before }
  departure.number < write.id() and write.first.heard - gone_at >= grace
}
