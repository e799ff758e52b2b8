import random

// Takes a word for each line.
fn edited(before: Str, after: Str) -> Text {
  rows = fewest(before.words().map(word => copy word), after.words().map(word => copy word))
  rows.filter(row => row.fate != :kept).map(row => "{row.fate.sign}{row.line}").join(" ")
}

test "removed lines come before the added ones that they meet" {
  expect edited("a b", "a b") == ""
  expect edited("", "a") == "+a" and edited("a", "") == "-a"
  expect edited("a b", "c d") == "-a -b +c +d"
  expect edited("a k b", "c k d") == "-a +c -b +d"
  expect edited("a b c", "b c a") == "-a +a"
}

test "a change to one of several equal lines is a replacement" {
  expect edited("a a a", each("b a a", "a b a", "a a b")) == "-a +b"
}

// The textbook's table.
fn most_kept(before: [Text], after: [Text]) -> Int {
  var counts = List.filled(after.size + 1, 0)
  for line in before {
    above = copy counts
    for at, other in after {
      counts[at + 1] = if line == other { above[at] + 1 } else { max(above[at + 1], counts[at]) }
    }
  }

  counts[after.size]
}

fn check(before: [Text], after: [Text]) {
  rows = fewest(before, after)
  expect rows.filter(row => row.fate != :added).map(row => row.line) == before
  expect rows.filter(row => row.fate != :removed).map(row => row.line) == after
  expect rows.count(row => row.fate == :kept) == most_kept(before, after)
  for at in 1..rows.size {
    expect not (rows[at - 1].fate == :added and rows[at].fate == :removed)
  }
}

test "the rows have both lists, and keep all that can be kept" (before: List<u8>, after: List<u8>) {
  check(before.map(number => "{number % 4}"), after.map(number => "{number % 4}"))
}

test "the rows keep all that can be kept across blocks, and with more than 500 changes" {
  (size, kinds) = (each(62, 63, 64, 126, 127, 700), each(2, 20, 1000))
  var rng = random.new(u64(size + kinds))
  before = List.filled_by(size + each(-30, 0, 30), _ => "{rng.below(kinds)}")
  after = List.filled_by(size, _ => "{rng.below(kinds)}")
  check(before, after)
  check(after, after.reversed())
}
