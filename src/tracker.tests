import system { FileTime }
import unix { ChangeKind }
import ./records { Snapshot }

const time = MonotonicTime.distant_past()
const epoch = Time { monotonic: time, calendar: Moment.epoch() }

fn Tracker.hear(edit self, path: Str, kinds: [ChangeKind]) {
  @note(kinds.map(kind => Change { id: 0, kind, name: path.bytes }), time, epoch)
}

fn Tracker.write(edit self, path: Str) { @hear(path, [:written, :closed_after_write]) }

fn Tracker.read_master(edit self, master: Str) {
  @accept_sources(@event_count, :found(Snapshot.new(master, "")), time)
}

fn Tracker.save(edit self, master: Str) {
  @write("master.txt")
  @read_master(master)
}

fn started() -> Tracker {
  var tracker = Tracker.new(Moment.epoch())
  tracker.read_master("one")
  tracker
}

// Sights every write, and finds that the files named in `open` are unfinished.
fn Tracker.sight(self, open: [Str] = []) -> List<Sighting> {
  stat = io.Stat { kind: :file, size: 5, modified: FileTime.from_seconds(0), device: 0, inode: 0 }
  @writes.in_order().map(name => {
    export: Export = if open.has(name) {
      :unfinished
    } else {
      :whole(Scan { digest: "1f", size: 5 })
    }

    Sighting { id: @writes.by_name[name].id(), name, reading: Reading { stat, export } }
  })
}

fn summary(all: [Finished]) -> List<Text> {
  all.map(one => match one.history {
    :doubted(doubt) => "{one.name}: {doubt.name}"
    :seen(_) => "{one.name}: {one.editions.map(edition => edition.snapshot().master).join(" ")}"
  })
}

fn Tracker.settle(edit self, open: [Str] = []) -> List<Text> {
  summary(@accept_exports(@event_count, @sight(open)))
}

test "an export is made from the versions between its first write and its close" {
  var tracker = started()
  tracker.hear("exports/a", [:created])
  tracker.save("two")
  tracker.write("exports/a")
  tracker.save("three")
  expect tracker.settle() == ["a: one two"] and tracker.is_idle()
}

test "a reading of the master is dropped if another save came first" {
  var tracker = started()
  tracker.write("master.txt")
  tracker.write("exports/a")
  as_of = tracker.event_count
  tracker.write("master.txt")
  tracker.accept_sources(as_of, :found(Snapshot.new("three", "")), time)
  expect tracker.sources == :being_saved
  tracker.read_master("three")
  expect tracker.settle() == ["a: unread_save"]
}

test "a reading of an export is dropped if it was written again" {
  var tracker = started()
  tracker.write("exports/a")
  (as_of, sightings) = (tracker.event_count, tracker.sight())
  tracker.write("exports/a")
  expect tracker.accept_exports(as_of, sightings).is_empty() and not tracker.is_idle()
}

test "an export that begins in the middle of a save has the versions on both sides of it" {
  var tracker = started()
  tracker.hear("master.txt", [:written])
  tracker.write("exports/a")
  tracker.save("two")
  expect tracker.settle() == ["a: one two"]
}

test "a copy waits for its original, even if that's still open" {
  var tracker = started()
  tracker.hear("exports/a", [:written])
  tracker.save("two")
  tracker.write("exports/copy")
  expect tracker.settle(open: ["a"]) == []
  expect tracker.settle() == ["a: one", "copy: two"]
}

test "a rename is followed inside exports/, and not from outside" {
  var tracker = started()
  from = each("exports/part", "part")
  tracker.write(from)
  tracker.note(
    [
      Change { id: 0, kind: :moved_away, move_id: 7, name: from.bytes },
      Change { id: 0, kind: :moved_here, move_id: 7, name: "exports/a".bytes },
    ],
    time,
    epoch,
  )
  expect tracker.settle() == [if from == "part" { "a: unwatched" } else { "a: one" }]
}

test "a file that appears with no write is a link" {
  var tracker = started()
  tracker.hear("exports/a", [:created])
  expect tracker.settle() == ["a: unwatched"]
}

test "lost events cast doubt on every write" {
  var tracker = started()
  tracker.write("exports/a")
  tracker.note_gap(["b"], time)
  tracker.read_master("one")
  expect tracker.settle() == ["a: unwatched", "b: unwatched"]
}

test "a file that's dated before its write began came from elsewhere" {
  var tracker = started()
  tracker.note([], time, Time { ..epoch, calendar: Moment.epoch() + 3s })
  tracker.write("exports/a")
  expect tracker.settle() == ["a: unwatched"]
}

test "a write to a file that couldn't be read may be an append, so it's doubted" {
  var tracker = started()
  tracker.write("exports/a")
  var sightings = tracker.sight()
  sightings[0].reading.export = :unreadable(:denied)
  expect tracker.accept_exports(tracker.event_count, sightings).is_empty()

  tracker.save("two")
  tracker.hear("exports/a", [:metadata_changed])
  tracker.write("exports/a")
  expect tracker.settle() == ["a: unwatched"]
  tracker.write("exports/a")
  expect tracker.settle() == ["a: two"]
}

test "a save that had no event overlaps every unread write" {
  var tracker = started()
  tracker.write("exports/a")
  tracker.read_master("two")
  expect tracker.settle() == ["a: one two"]
}

test "an export that's made while the master can't be read is doubted" {
  var tracker = started()
  tracker.hear("master.txt", [:removed])
  tracker.accept_sources(tracker.event_count, :unreadable("master.txt", :missing), time)
  tracker.write("exports/a")
  tracker.save("one")
  expect tracker.settle() == ["a: unread_save"]
}

test "a renamed folder's writes are followed only if all of them are found" {
  var tracker = started()
  is_one_lost = each(false, true)
  tracker.write("exports/old/a")
  stat = tracker.sight()[0].reading.stat else panic("a sighting has one")
  tracker.note([], time, epoch, Map.of_pairs([("old/a", stat)]))
  if is_one_lost { tracker.hear("exports/old/b", [:created]) }
  tracker.note(
    [
      Change { id: 0, kind: :moved_away, is_folder: true, name: "exports/old".bytes },
      Change { id: 0, kind: :created, was_listed: true, name: "exports/new/b".bytes },
    ],
    time,
    epoch,
    Map.of_pairs([("new/b", stat)]),
  )
  expect tracker.settle() == [if is_one_lost { "new/b: unwatched" } else { "new/b: one" }]
}

test "a file extends the longest that it begins with, of those that hadn't left" {
  var tracker = started()
  tracker.write("exports/old")
  expect tracker.settle() == ["old: one"]
  has_left = each(false, true)
  if has_left { tracker.hear("exports/old", [:removed]) }
  tracker.note([Change { id: 0, kind: :written, name: "exports/new".bytes }], time + 2s, epoch)
  var sightings = tracker.sight()
  sightings[0].reading.export = :whole(Scan { digest: "2e", size: 9, begins_with: ["0a", "1f"] })
  expect tracker.accept_exports(tracker.event_count, sightings)[0].extends
    == if has_left { "0a" } else { "1f" }
}
