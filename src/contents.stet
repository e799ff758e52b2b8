// The contents list, which says which pieces and sizes belong in each bundle.
import unicode
import ./master { Drawings, Master, Part, mistake }

// A line's pieces or its sizes. Sizes stay as they're written, since a range such as S..L takes in
// a size that the master later puts between them.
pub type Choice = everything | only(List<Text>)

// One line of the list: these pieces, in these sizes.
pub data Selection { pieces: Choice, sizes: Choice }

// The key is a file's path below exports/. A bundle has the parts of all of its lines.
pub data Contents { bundles: Map<Text, List<Selection>> }

fn parse_choice(line_number: Int, what: Str, take names: List<Text>) -> Choice {
  if names.is_empty() or names.has("") { fail mistake(line_number, "a {what} is missing") }
  if names == ["*"] { :everything } else { :only(names) }
}

pub fn parse(text: Str) -> Contents {
  var bundles = Map<Text, List<Selection>>()
  for (line_number, line) in master.meaningful_lines(text) {
    [name, pieces, sizes] = line.split('|').map(field => copy unicode.trim(field))
      else fail mistake(line_number, "expected FILE | PIECES | SIZES")

    if name.split('/').any(step => step is "" | "." | "..") {
      fail mistake(line_number, "expected a file below exports/, such as a4/small.pdf")
    }

    bundles.get_or_insert(name, []).push(Selection {
      pieces: parse_choice(
        line_number,
        "piece",
        pieces.split(',').map(piece => copy unicode.trim(piece)),
      ),
      sizes: parse_choice(line_number, "size", master.size_words(sizes)),
    })
  }

  Contents { bundles }
}

// What a bundle's lines stand for in one version of the master.
pub data Resolved {
  parts: Set<Part> = Set(),
  unknown: List<Text> = [],  // the names that this master doesn't have, such as "piece cuff"
}

spec fn Choice.has_size(self, size: Text, sizes: [Text]) -> Bool {
  match self {
    :everything => sizes.has(size)
    :only(words) => any word in words { master.stands_for(word, size, sizes) }
  }
}

spec fn Selection.has(self, part: Part, pattern: Master) -> Bool {
  pattern.pieces.has(part.piece)
    and (if @pieces is :only(names) { names.has(part.piece) })
    and @sizes.has_size(part.size, pattern.sizes)
}

fn chosen_sizes(choice: Choice, all_sizes: [Text], edit unknown: List<Text>) -> List<Text> {
  claim every size: Text { result.has(size) == choice.has_size(size, all_sizes) }

  :only(words) = choice else return copy all_sizes
  var sizes = List<Text>()
  for done, word in words {
    invariant every size: Text {
      sizes.has(size)
        == any earlier in words[..done] { master.stands_for(earlier, size, all_sizes) }
    }

    if master.size_range(all_sizes, word) is some((first, last)) {
      sizes.extend(all_sizes[first..last + 1])
    } else {
      unknown.push_unique("size {word}")
    }
  }

  sizes
}

fn Resolved.add(edit self, selection: Selection, pattern: Master) {
  claim every part: Part {
    @parts.has(part) == ((old @parts).has(part) or selection.has(part, pattern))
  }

  pieces = match selection.pieces {
    :everything => pattern.pieces.keys()
    :only(names) => names
  }

  sizes = chosen_sizes(selection.sizes, pattern.sizes, edit @unknown)
  for done, piece in pieces {
    invariant every part: Part {
      @parts.has(part)
        == ((old @parts).has(part)
          or (pieces[..done].has(part.piece)
            and pattern.pieces.has(part.piece)
            and sizes.has(part.size)))
    }

    if pattern.pieces.has(piece) {
      add_sizes(edit @parts, piece, sizes)
    } else {
      @unknown.push_unique("piece {piece}")
    }
  }
}

fn add_sizes(edit parts: Set<Part>, piece: Text, sizes: [Text]) {
  claim every part: Part {
    parts.has(part) == ((old parts).has(part) or (part.piece == piece and sizes.has(part.size)))
  }

  for size in sizes { parts.add(Part { piece, size }) }
}

pub fn resolve(selections: [Selection], pattern: Master) -> Resolved {
  // A bundle has every piece and size that one of its lines chooses, and no other.
  claim every part: Part {
    result.parts.has(part) == any selection in selections { selection.has(part, pattern) }
  }

  var resolved = Resolved {}
  for selection in selections { resolved.add(selection, pattern) }
  resolved
}

// Returns what an export of these parts holds.
pub fn drawings_of(parts: Set<Part>, drawings: Drawings) -> Drawings {
  claim every part: Part {
    result.get(part) == if parts.has(part) { drawings.get(part) } else { none }
  }

  var chosen: Drawings = Map()
  for part in parts {
    if drawings.get(part) is some(drawing) { chosen[part] = drawing }
  }

  chosen
}
