const time = MonotonicTime.distant_past()

// Plays events such as "write a" or "rename a b". The word "save" starts a new era.
fn play(events: Str) -> Writes {
  var writes = Writes.new(), era = 0
  for number, event in events.split(',').list() {
    now = Instant {
      event: Timing { number, not_before: time, heard: time },
      earliest_date: Moment.epoch(),
      era,
      start: :at(era),
    }

    match event.words().list() {
      ["save"] => era += 1
      ["create", name] => writes.created(name, now)
      ["write", name] => writes.written(name, now)
      ["close", name] => writes.closed(name, now)
      ["touch", name] => writes.touched(name, now)
      ["find", name] => writes.found(name, now)
      ["rename", from, to] => writes.renamed(from, to, now)
      ["remove", name] => writes.removed(name)
      else => panic("there's no such event")
    }
  }

  writes
}

fn eras_of_b(events: Str) -> (Start, Int) {
  write = play(events).by_name["b"]
  (write.start, write.last_era)
}

fn b_may_copy_a(events: Str) -> Bool {
  writes = play(events)
  writes.may_copy(writes.by_name["b"]).has("a")
}

test "a write lasts from its first event until it's closed" {
  expect eras_of_b("save, create b, save, write b, save, close b, save") == (:at(1), 3)
  expect eras_of_b("write b, close b, save, close b, touch b") == (:at(0), 0)
}

test "a temporary file keeps its start when it's renamed" {
  events = "create t, write t, save, close t, save, rename t b"
  expect eras_of_b(events) == (:at(0), 1)
  expect play(events).by_name["b"].names == ["t", "b"]
}

test "touching or renaming a file isn't exporting it" {
  expect not play(each("touch b", "close b", "rename a b")).is_exporting("b")
}

test "opening the old file to see that it's writable doesn't cast doubt on the new one" {
  expect eras_of_b("close b, write b") == (:at(0), 0)
  expect eras_of_b("close b, write t, close t, rename t b") == (:at(0), 0)
}

test "a file that was found has no start, whatever is written to it" {
  expect eras_of_b("find b, create b, write b, close b").0 == :doubted(:unwatched)
  expect eras_of_b("write b, find b").0 == :doubted(:unwatched)
}

test "a possible copy of bytes that were never read began when they did" {
  loss = each("remove a", "write a", "rename c a")
  events = "write a, close a, save, write b, close b, {loss}"
  expect eras_of_b(events) == (:at(0), 1) and b_may_copy_a(events)
}

test "a write that can't have copied a lost one keeps its own start" {
  expect eras_of_b("write a, save, write b, write a, close a, rename a c") == (:at(1), 1)
  expect eras_of_b("write a, close a, remove a, save, write b") == (:at(1), 1)
  expect eras_of_b("create lock, close lock, save, write b, remove lock") == (:at(1), 1)
}

test "a file that's renamed and then written again isn't known by its old name" {
  events = "write a, close a, rename a b, write b"
  expect play(events).by_name["b"].names == ["b"] and b_may_copy_a(events)
}

test "an original comes before a copy that was opened first" {
  expect play("create b, write a, close a, write b, touch a").in_order() == ["a", "b"]
  expect b_may_copy_a("create b, write a, close a, write b, remove a")
}

test "a loss is remembered only while a finished export is unread" {
  (other, is_remembered) = each(("write t, close t", true), ("write t", false), ("find t", false))
  var writes = play("{other}, write a, close a, remove a")
  expect writes.losses.has("a")
  writes.forget_losses()
  expect writes.losses.has("a") == is_remembered
}

test "a lost name passes along a chain of possible copies, and no further" {
  expect b_may_copy_a("write a, close a, write t, close t, remove a, write b, remove t")
  expect not b_may_copy_a("write a, close a, remove a, write t, close t, write b, remove t")
}
