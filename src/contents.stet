// The contents list, which says which pieces and sizes belong in each bundle.
import unicode
import ./master { Drawings, Master, Part, mistake }

// A line's pieces or its sizes. Sizes stay as they're written, since a range such as S..L takes in
// a size that the master later puts between them.
pub type Choice = everything | only(List<Text>)

// One line of the list: these pieces, in these sizes.
pub data Selection { pieces: Choice, sizes: Choice }

// The key is a file's path below exports/. A bundle has the parts of all of its lines.
pub data Contents { bundles: Map<Text, List<Selection>> }

fn parse_choice(line_number: Int, what: Str, take names: List<Text>) -> Choice {
  if names.is_empty() or names.has("") { fail mistake(line_number, "a {what} is missing") }
  if names == ["*"] { :everything } else { :only(names) }
}

pub fn parse(text: Str) -> Contents {
  var bundles = Map<Text, List<Selection>>()
  for (line_number, line) in master.meaningful_lines(text) {
    [name, pieces, sizes] = line.split('|').map(field => copy unicode.trim(field))
      else fail mistake(line_number, "expected FILE | PIECES | SIZES")

    if name.split('/').any(step => step is "" | "." | "..") {
      fail mistake(line_number, "expected a file below exports/, such as a4/small.pdf")
    }

    bundles.get_or_insert(name, []).push(Selection {
      pieces: parse_choice(
        line_number,
        "piece",
        pieces.split(',').map(piece => copy unicode.trim(piece)),
      ),
      sizes: parse_choice(line_number, "size", master.size_words(sizes)),
    })
  }

  Contents { bundles }
}

// What a bundle's lines stand for in one version of the master.
pub data Resolved {
  parts: Set<Part> = Set(),
  unknown: List<Text> = [],  // the names that this master doesn't have, such as "piece cuff"
}

pub fn resolve(selections: [Selection], pattern: Master) -> Resolved {
  var resolved = Resolved {}
  for selection in selections {
    pieces = match selection.pieces {
      :everything => pattern.pieces.keys()
      :only(names) => names
    }

    var sizes = List<Text>()
    match selection.sizes {
      :everything => sizes = pattern.sizes
      :only(words) => for word in words {
        if master.size_positions(pattern.sizes, word) is some(positions) {
          for at in positions { sizes.push(pattern.sizes[at]) }
        } else {
          resolved.unknown.push_unique("size {word}")
        }
      }
    }

    for piece in pieces {
      if pattern.pieces.has(piece) {
        for size in sizes { resolved.parts.add(Part { piece, size }) }
      } else {
        resolved.unknown.push_unique("piece {piece}")
      }
    }
  }

  resolved
}

// Returns what an export of these parts holds.
pub fn drawings_of(parts: Set<Part>, drawings: Drawings) -> Drawings {
  claim every part: Part {
    result.get(part) == if parts.has(part) { drawings.get(part) } else { none }
  }

  var chosen: Drawings = Map()
  for part in parts {
    if drawings.get(part) is some(drawing) { chosen[part] = drawing }
  }

  chosen
}
