// The master's lines, sorted by piece, and the fingerprints that are made from them.
import codec
import sha256
import ./master { Drawings, Part, Place, Section }

// A line without its tag. `sizes` has their positions, or is none if it's for all of them.
pub data Line { text: Text, sizes: List<Int>? }

pub data Outline {
  sizes: List<Text>,
  common: List<Line> = [],  // the lines above the first piece, which belong to every piece
  pieces: Map<Text, List<Line>> = Map(),
}

// The lines that are for one size, in order.
spec fn texts_for(lines: [Line], size: Int) -> [Text] {
  lines.filter(line => if line.sizes is some(sizes) { sizes.has(size) }).map(line => line.text)
}

spec fn joined(texts: [Text]) -> [u8] { texts.flat_map(text => text.bytes + ['\n']) }

spec fn fingerprint_of(texts: [Text]) -> [u8] { codec.hex_of(sha256.sha256_of(joined(texts))) }

fn add_lines(edit description: List<u8>, lines: [Line], size: Int) {
  claim description == old description + joined(texts_for(lines, size))

  for line in lines {
    if line.sizes is some(sizes) and not sizes.has(size) { continue }
    description.extend(line.text)
    description.push('\n')
  }
}

fn fingerprint(common: [Line], own: [Line], size: Int) -> Text {
  claim result == fingerprint_of(texts_for(common, size) + texts_for(own, size))

  var description = List<u8>()
  add_lines(edit description, common, size)
  add_lines(edit description, own, size)
  codec.hex(sha256.sha256(description))
}

pub fn Outline.drawings(self) -> Drawings {
  // Every piece has a fingerprint in every size, which is made from its lines for that size alone.
  claim every part: Part {
    if @pieces.has(part.piece) and @sizes.has(part.size) { result.has(part) }
  }

  claim every part, drawing in result {
    @pieces.get(part.piece) is some(own) and any at in 0..@sizes.size {
      @sizes[at] == part.size
        and drawing == fingerprint_of(texts_for(@common, at) + texts_for(own, at))
    }
  }

  var drawings: Drawings = Map()
  for piece, own in @pieces {
    invariant every part: Part {
      if @pieces.has(part.piece) and not _rest.has(part.piece) and @sizes.has(part.size) {
        drawings.has(part)
      }
    }

    spec earlier = drawings
    for at, size in @sizes {
      invariant every part: Part {
        if earlier.has(part) or (part.piece == piece and @sizes[..at].has(part.size)) {
          drawings.has(part)
        }
      }

      drawings[Part { piece, size }] = fingerprint(@common, own, at)
    }
  }

  drawings
}

fn Outline.lines_in(self, place: Place) -> [Line] {
  match place {
    :common => @common
    :piece(name) => @pieces[name]
  }
}

pub fn Outline.texts_in(self, section: Section) -> List<Text> {
  at = @sizes.find(section.size) else panic("a section's size is in its master")
  lines = @lines_in(section.place)
  lines.filter_map(line => if line.sizes is some(sizes) and not sizes.has(at) {
    none
  } else {
    copy line.text
  })
}

// Returns a fingerprint of each place's own lines, in each size. They're in the master's order.
pub fn Outline.sections(self) -> Map<Section, Text> {
  claim every section, found in result {
    any at in 0..@sizes.size {
      @sizes[at] == section.size and match section.place {
        :common => found == fingerprint_of(texts_for(@common, at))
        :piece(name) =>
          @pieces.get(name) is some(own) and found == fingerprint_of(texts_for(own, at))
      }
    }
  }

  var sections = Map<Section, Text>()
  for place in [Place.common] + @pieces.map((name, _) => Place.piece(name)) {
    for at, size in @sizes {
      sections[Section { place, size }] = fingerprint([], @lines_in(place), at)
    }
  }

  sections
}

// Different lines are hashed as different bytes, so only a collision in SHA-256 could hide a
// change.
pub proof fn lines_never_run_together(a: [Text], b: [Text]) {
  require every text in a { not text.has('\n') }, every text in b { not text.has('\n') }
  require joined(a) == joined(b)

  claim a == b

  if a.size > 0 and b.size > 0 {
    prove joined(a) == a[0].bytes + ['\n'] + joined(a[1..])
    prove joined(b) == b[0].bytes + ['\n'] + joined(b[1..])
    lines_never_run_together(a[1..], b[1..])
  }
}
