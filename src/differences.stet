// How a piece and size differs between two masters. A difference is the unit that's accepted.
import json { Json }
import ./master { Master, Part, Place, Section }

// The fingerprints of one section's lines, in an export and now. Since these are saved, a change to
// how fingerprints are made would cancel every acceptance.
pub data Difference { section: Section, before: Text, after: Text }

pub Difference is Json { is_saved = true }

// The differences that the designer has said are harmless.
pub type Accepted = Set<Difference>

// Both masters have to have the part.
pub fn between(exported: Master, today: Master, part: Part) -> List<Difference> {
  var found = List<Difference>()
  for place in [Place.common, Place.piece(part.piece)] {
    section = Section { place, size: part.size }
    (before, after) = (exported.sections[section], today.sections[section])
    if before != after { found.push(Difference { section, before, after }) }
  }

  found
}

// Whether the part differs, and only in ways that have been accepted.
pub fn are_accepted(exported: Master, today: Master, part: Part, accepted: Accepted) -> Bool {
  if accepted.is_empty() { return false }
  found = between(exported, today, part)
  not found.is_empty() and found.all(difference => accepted.has(difference))
}
