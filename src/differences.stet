// How a piece and size differs between two masters. A difference is the unit that's accepted.
import json { Json }
import ./master { Master, Part, Place, Section }

// The fingerprints of one section's lines, in an export and now.
pub data Difference is Json { section: Section, before: Text, after: Text }

// Both masters have to have the part.
pub fn between(exported: Master, today: Master, part: Part) -> List<Difference> {
  var found = List<Difference>()
  for place in [Place.common, Place.piece(part.piece)] {
    section = Section { place, size: part.size }
    (before, after) = (exported.sections[section], today.sections[section])
    if before != after { found.push(Difference { section, before, after }) }
  }

  found
}
