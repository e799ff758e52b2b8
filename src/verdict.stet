// The rule at the center: whether an export still matches the master.
import ./contents
import ./master { Drawings, Part }

pub data Comparison {
  overlapped: Set<Part>,  // saved during the export, so it may have either version
  outdated: Set<Part>,    // changed, added or dropped since the export
}

pub type Verdict = current | stale | uncertain

pub fn Comparison.verdict(self) -> Verdict {
  if not @overlapped.is_empty() { return :uncertain }
  if @outdated.is_empty() { :current } else { :stale }
}

// Leaves out the changes of these parts, unless the export is uncertain.
pub fn Comparison.excusing(take self, parts: Set<Part>) -> Comparison {
  claim identical(result.overlapped, old @overlapped)
  claim every part: Part {
    result.outdated.has(part)
      == ((old @outdated).has(part) and not (parts.has(part) and (old @overlapped).is_empty()))
  }

  if @verdict() == :stale { @outdated.retain(part => not parts.has(part)) }
  self
}

fn differing(before: Drawings, after: Drawings) -> Set<Part> {
  claim every part: Part { result.has(part) == (before.get(part) != after.get(part)) }

  Set.of((after.keys() + before.keys()).filter(part => before.get(part) != after.get(part)))
}

// Compares what a bundle held when its export began, what it held after each save during the
// export, and what it would hold if it were exported now.
pub fn compare(began: Drawings, during: [Drawings], wanted: Drawings) -> Comparison {
  // The reasons name exactly the parts that are at fault.
  claim every part: Part {
    result.overlapped.has(part) == any saved in during { saved.get(part) != began.get(part) }
  }

  claim every part: Part {
    result.outdated.has(part)
      == (began.get(part) != wanted.get(part) and not result.overlapped.has(part))
  }

  var overlapped = Set<Part>()
  for at, saved in during {
    invariant every part: Part {
      overlapped.has(part) == any earlier in during[..at] { earlier.get(part) != began.get(part) }
    }

    overlapped.add_all(differing(began, saved))
  }

  Comparison { outdated: differing(began, wanted).difference(overlapped), overlapped }
}

// Nobody is told that a bundle is current if any version that it could hold differs from today's.
pub proof fn current_means_identical(
  began: Drawings,
  during: [Drawings],
  wanted: Drawings,
  part: Part,
) {
  require compare(began, during, wanted).verdict() == :current

  claim began.get(part) == wanted.get(part)
  claim every saved in during { saved.get(part) == wanted.get(part) }
}

// A save of one of its parts during an export makes it uncertain, whatever the master says now.
pub proof fn overlap_is_uncertain(
  began: Drawings,
  during: [Drawings],
  wanted: Drawings,
  part: Part,
) {
  require any saved in during { saved.get(part) != began.get(part) }

  claim compare(began, during, wanted).verdict() == :uncertain
}

// Only its own parts decide whether a bundle is stale, and only how they are now. So a change
// elsewhere leaves it current, and undoing a change makes it current again.
pub proof fn only_its_own_parts_matter(parts: Set<Part>, exported: Drawings, now: Drawings) {
  claim compare(contents.drawings_of(parts, exported), [], contents.drawings_of(parts, now))
      .verdict()
    == if every part in parts { exported.get(part) == now.get(part) } { :current } else { :stale }
}
