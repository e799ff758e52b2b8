fn Timeline.save(edit self) {
  @note_change(:master)
  @note_end(:master)
}

fn Timeline.see(edit self, master: Str) { @note_reading(Snapshot.new(master, "")) }

fn Timeline.masters(self, first: Int) -> Text {
  versions = @span(first, @era) else return "unknown"
  versions.map(edition => edition.snapshot().master).join(" ")
}

fn started() -> Timeline {
  var timeline = Timeline.new()
  timeline.see("a")
  timeline
}

test "a save is one era, however many writes it takes" {
  var timeline = started()
  for _ in 0..3 { timeline.note_change(:master) }
  expect timeline.is_saving()
  timeline.note_end(:master)
  timeline.see("b")
  expect timeline.masters(0) == "a b"
}

test "a version that was saved over before it was read is unknown" {
  var timeline = started()
  timeline.save()
  timeline.save()
  timeline.see("a")
  expect timeline.masters(0) == "unknown" and timeline.masters(timeline.era) == "a"
}

test "an era is unknown if its events were lost, or the master was missing" {
  var timeline = started()
  if each(true, false) { timeline.note_gap() } else { timeline.note_reading(none) }
  timeline.see("a")
  expect timeline.masters(0) == "unknown" and timeline.masters(timeline.era) == "a"
}

test "a change that had no event begins an era too" {
  var timeline = started()
  timeline.see("a")
  timeline.see("b")
  expect timeline.masters(0) == "a b"
  expect timeline.masters(1) == "b"
}

test "every version comes back as it was read" (masters: List<List<Text>>) {
  var timeline = started()
  texts = masters.map(pieces => pieces.join("piece:"))
  for text in texts {
    timeline.save()
    timeline.see(text)
  }

  expect timeline.masters(0) == (["a"] + texts).join(" ")
}

test "a slow save is one era only if each draft is on the way to its end" {
  (drafts, masters) = each(
    (["", "w"], "abc wxyz"),
    (["wbc", "wxc"], "abc wxyz"),
    (["wxyz", "wxyz"], "abc wxyz"),
    (["w!", "wx"], "unknown"),
    (["w", "wc"], "unknown"),
    (["wx", ""], "unknown"),
  )
  var timeline = Timeline.new()
  timeline.see("abc")
  timeline.note_change(:master)
  for draft in drafts { timeline.note_draft(Snapshot.new(draft, "")) }
  timeline.note_end(:master)
  timeline.check_draft(Snapshot.new("wxyz", ""))
  timeline.see("wxyz")
  expect timeline.masters(0) == masters
}
