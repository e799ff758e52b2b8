// How a piece and size differs between two masters. A difference is the unit that's accepted.
import json { Json }
import ./master { Master, Part, Place, Section }

// The fingerprints of one section's lines, in an export and now. Since these are saved, a change to
// how fingerprints are made would cancel every acceptance.
pub data Difference { section: Section, before: Text, after: Text }

pub Difference is Json { is_saved = true }

// The differences that the designer has said are harmless.
pub type Accepted = Set<Difference>

// Both masters have to have the part.
pub fn between(exported: Master, today: Master, part: Part) -> List<Difference> {
  var found = List<Difference>()
  for place in [Place.common, Place.piece(part.piece)] {
    section = Section { place, size: part.size }
    (before, after) = (exported.sections[section], today.sections[section])
    if before != after { found.push(Difference { section, before, after }) }
  }

  found
}

spec fn is_same(exported: Master, today: Master, section: Section) -> Bool {
  exported.sections.get(section) == today.sections.get(section)
}

// Whether the designer has accepted just this change, in just this place and size.
spec fn is_accepted(exported: Master, today: Master, section: Section, accepted: Accepted) -> Bool {
  exported.sections.get(section) is some(before)
    and today.sections.get(section) is some(after)
    and accepted.has(Difference { section, before, after })
}

// Whether the part differs, and only in ways that have been accepted.
pub spec fn is_harmless(exported: Master, today: Master, part: Part, accepted: Accepted) -> Bool {
  common = Section { place: :common, size: part.size }
  own = Section { place: :piece(part.piece), size: part.size }
  (is_same(exported, today, common) or is_accepted(exported, today, common, accepted))
    and (is_same(exported, today, own) or is_accepted(exported, today, own, accepted))
    and not (is_same(exported, today, common) and is_same(exported, today, own))
}

pub fn are_accepted(exported: Master, today: Master, part: Part, accepted: Accepted) -> Bool {
  claim result == is_harmless(exported, today, part, accepted)

  if accepted.is_empty() { return false }
  found = between(exported, today, part)
  not found.is_empty() and found.all(difference => accepted.has(difference))
}
