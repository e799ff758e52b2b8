// The fewest lines to remove and add, to turn one list of lines into another.
//
// The diff library won't do, since its answer may be longer once 500 lines have changed.

pub table Fate | sign: Str {
  kept         | " "
  removed      | "-"
  added        | "+"
}

pub data Row { fate: Fate, line: Text }

spec fn lines_without(rows: [Row], fate: Fate) -> [Text] {
  rows.filter(row => row.fate != fate).map(row => row.line)
}

fn add_rows(edit rows: List<Row>, fate: Fate, lines: [Text]) {
  claim lines_without(rows, :added)
    == lines_without(old rows, :added) + if fate == :added { [] } else { lines }
  claim lines_without(rows, :removed)
    == lines_without(old rows, :removed) + if fate == :removed { [] } else { lines }

  for line in lines { rows.push(Row { fate, line }) }
}

// Returns a row for every line of both lists. Where removed and added lines meet, the removed ones
// come first.
pub fn fewest(before: [Text], after: [Text]) -> List<Row> {
  // No change is hidden, whatever the search finds.
  claim lines_without(result, :added) == before and lines_without(result, :removed) == after

  // Lines are kept as early as they can be. Without this, changing the first of two equal lines
  // would look like adding a line above it, and removing the second.
  ending = before.common_suffix(after)
  var from = before[..before.size - ending.size], to = after[..after.size - ending.size]

  var rows = List<Row>()
  for line in longest_shared(from, to) {
    invariant lines_without(rows, :added) + from + ending == before
    invariant lines_without(rows, :removed) + to + ending == after

    removed = from.find(line) else panic("a shared line is in both")
    added = to.find(line) else panic("a shared line is in both")
    add_rows(edit rows, :removed, from[..removed])
    add_rows(edit rows, :added, to[..added])
    rows.push(Row { fate: :kept, line })
    (from, to) = (from[removed + 1..], to[added + 1..])
  }

  add_rows(edit rows, :removed, from)
  add_rows(edit rows, :added, to)
  add_rows(edit rows, :kept, ending)
  rows
}

// Returns a longest common subsequence.
fn longest_shared(a: [Text], b: [Text]) -> List<Text> {
  var lines = Set<Text>()
  lines.extend(a)
  lines.extend(b)
  var search = Search { positions: List.filled(lines.size, 0) }
  search.add_shared(numbered(a, lines), numbered(b, lines))
  search.found.map(number => copy lines.key_at(number))
}

fn numbered(lines: [Text], all_lines: Set<Text>) -> List<Int> {
  lines.map(line => all_lines.position(line) else panic("every line has a number"))
}

// A block of lines has a bit for each, which leaves one for a carry.
const block_size = 63
const whole_block: u64 = (1 << block_size) - 1

// Hirschberg's search, which needs memory only in proportion to the number of lines.
type Search {
  found: List<Int> = [],
  positions: List<u64>,  // where each line is in the block that's being compared
}

fn Search.add_shared(edit self, a: [Int], b: [Int]) {
  start = a.common_prefix(b)
  end = a[start.size..].common_suffix(b[start.size..])
  @found.extend(start)
  @add_by_halves(a[start.size..a.size - end.size], b[start.size..b.size - end.size])
  @found.extend(end)
}

// Cuts `a` in half, and `b` wherever that leaves the most lines shared.
fn Search.add_by_halves(edit self, a: [Int], b: [Int]) {
  if a.size <= 1 {
    @found.extend(a.filter(line => b.has(line)))
    return
  }

  half = a.size / 2
  above = @shared_counts(a[..half], b)
  below = @shared_counts(a[half..].reversed(), b.reversed())
  totals = List.filled_by(b.size + 1, at => above[at] + below[b.size - at])
  cut = totals.find_max_by(total => total) else panic("there's always a place to cut")
  if totals[cut] == 0 { return }
  @add_shared(a[..half], b[..cut])
  @add_shared(a[half..], b[cut..])
}

// Returns how many lines `a` shares with `b[..n]`, for each n. This is the usual table's last row,
// worked out a block at a time (Crochemore and others, 2001). A bit of `flat` is set if the count
// doesn't rise at that line of the block.
fn Search.shared_counts(edit self, a: [Int], b: [Int]) -> List<Int> {
  var counts: List<Int> = [0], carries = List.filled(a.size, u64(0))
  for block in b.chunks(block_size) {
    for at, line in block { @positions[line] |= u64(1) << at }

    var flat = whole_block
    for at, line in a {
      matched = flat & @positions[line]
      sum = flat + matched + carries[at]
      carries[at] = sum >> block_size
      flat = (sum | (flat ^ matched)) & whole_block
    }

    for at, line in block {
      @positions[line] = 0
      counts.push(counts[counts.size - 1] + 1 - Int((flat >> at) & 1))
    }
  }

  counts
}
