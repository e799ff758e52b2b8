const cuff = Part { piece: "cuff", size: "M" }
const collar = Part { piece: "collar", size: "M" }

fn both(cuff_drawing: Str, collar_drawing: Str) -> Drawings {
  Map.of_pairs([(cuff, copy cuff_drawing), (collar, copy collar_drawing)])
}

test "an export is stale in the parts that differ now" {
  expect compare(both("a", "a"), [], both("a", "a")).verdict() == :current
  changed = compare(both("a", "a"), [], both("b", "a"))
  expect changed.verdict() == :stale and changed.outdated.keys() == [cuff]
}

test "a part that was added or dropped makes it stale" {
  cuff_only: Drawings = Map.of_pairs([(cuff, "a")])
  expect compare(cuff_only, [], both("a", "a")).outdated.keys() == [collar]
  expect compare(both("a", "a"), [], cuff_only).outdated.keys() == [collar]
}

test "a save during the export matters only if it changed one of its parts" {
  expect compare(both("a", "a"), [both("a", "a")], both("a", "a")).verdict() == :current
  mixed = compare(both("a", "a"), [both("b", "a")], both("b", "c"))
  expect mixed.verdict() == :uncertain
  expect mixed.overlapped.keys() == [cuff] and mixed.outdated.keys() == [collar]
}

test "undoing a save that overlapped doesn't settle it" {
  undone = compare(both("a", "a"), [both("b", "a"), both("a", "a")], both("a", "a"))
  expect undone.verdict() == :uncertain
}
