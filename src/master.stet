// The master file, reduced to a fingerprint for each piece in each size.
import json { Json }
import unicode
import ./outline { Line, Outline }

// One piece in one size, which is the unit that's compared.
pub data Part { piece: Text, size: Text }

// A fingerprint for each of some parts. Two are equal if the same lines describe their parts.
pub type Drawings = Map<Part, Text>

// The common lines above the first piece, or one piece's own lines.
pub type Place = common | piece(Text)

// A place's lines for one size. A part is drawn by two of these.
pub data Section is Json { place: Place, size: Text }

pub data Master {
  sizes: List<Text>,  // from the smallest to the largest
  pieces: Set<Text>,
  drawings: Drawings,
  sections: Map<Section, Text>,  // a fingerprint for each
}

// Why the master or the contents list can't be parsed.
pub data Mistake { message: Text }

pub fn mistake(line_number: Int, message: Str) -> Mistake {
  Mistake { message: "line {line_number}: {message}" }
}

// Returns the lines that aren't blank or comments, trimmed and with their numbers.
pub fn meaningful_lines(text: Str) -> List<(Int, Text)> {
  var lines = List<(Int, Text)>()
  for index, raw in text.trim_prefix("\u{feff}").lines() {
    line = unicode.trim(raw)
    if not line.is_empty() and not line.starts_with("#") { lines.push((index + 1, copy line)) }
  }

  lines
}

// Returns the words of a list of sizes, which spaces or commas separate.
pub fn size_words(text: Str) -> List<Text> { text.replace(",", " ").words().map(word => copy word) }

// Returns the first and last positions in `sizes` that a word such as M or L..3XL stands for, or
// none if it names a size that isn't there or runs backward.
pub fn size_range(sizes: [Text], word: Str) -> (Int, Int)? {
  spec ends = word.cut_text("..")
  claim if result is some((first, last)) {
    0 <= first <= last < sizes.size
      and sizes[first] == ends.0
      and sizes[last] == (ends.1 else ends.0)
  }

  (low, high) = word.cut_text("..")
  first = try sizes.find_where(size => size == low)
  last = try sizes.find_where(size => size == (high else low))
  if first <= last { (first, last) } else { none }
}

pub spec fn stands_for(word: Text, size: Text, sizes: List<Text>) -> Bool {
  size_range(sizes, word) is some((first, last)) and sizes[first..last + 1].has(size)
}

fn parse_sizes(line_number: Int, line: Str) -> List<Text> {
  listed = line.strip_prefix("sizes:")
    else fail mistake(line_number, "expected the sizes first, as in \"sizes: S M L\"")

  sizes = size_words(listed)
  if sizes.is_empty() { fail mistake(line_number, "there are no sizes") }
  for at, size in sizes {
    if sizes[..at].has(size) { fail mistake(line_number, "size {size} is listed twice") }
    if size == "*" or ["..", "|", "]"].any(mark => size.contains(mark)) {
      fail mistake(line_number, "a size can't be * or have .. or | or ] in it")
    }
  }

  sizes
}

fn parse_line(sizes: [Text], line_number: Int, line: Str) -> Line {
  tagged = line.strip_prefix("[") else return Line { text: line, sizes: none }
  (tag, some(rest)) = tagged.cut(']') else fail mistake(line_number, "the [ has no ]")
  var chosen = List<Int>()
  for word in size_words(tag) {
    (first, last) = size_range(sizes, word)
      else fail mistake(line_number, "{word} isn't a size or a rising range of sizes")
    for at in first..=last { chosen.push(at) }
  }

  if chosen.is_empty() { fail mistake(line_number, "there are no sizes in the [ ]") }
  Line { text: unicode.trim(rest), sizes: chosen }
}

pub fn parse_outline(text: Str) -> Outline {
  lines = meaningful_lines(text)
  (sizes_at, sizes_line) = lines.first() else fail Mistake { message: "it's empty" }
  sizes = parse_sizes(sizes_at, sizes_line)

  var found = Outline { sizes }, piece: Text? = none
  for (line_number, line) in lines[1..] {
    if line.strip_prefix("piece:") is some(rest) {
      name = unicode.trim(rest)
      if name.is_empty() or name == "*" or name.contains(",") or name.contains("|") {
        fail mistake(line_number, "a piece needs a name, which can't be * or have , or | in it")
      }

      if found.pieces.has(name) {
        fail mistake(line_number, "there's already a piece named {name}")
      }

      found.pieces[name] = []
      piece = name
    } else if line.starts_with("sizes:") {
      fail mistake(line_number, "the sizes are already listed")
    } else {
      edit section = if piece is some(name) { found.pieces[name] } else { found.common }
      section.push(parse_line(sizes, line_number, line))
    }
  }

  if piece is none {
    fail Mistake { message: "it has no line such as \"piece: sleeve\"" }
  }

  found
}

pub fn parse(text: Str) -> Master {
  claim if succeeds { result.drawings == parse_outline(text).drawings() }
  claim if succeeds { result.sections == parse_outline(text).sections() }

  // A piece or a size that was left out here would be left out of every bundle that has a *.
  claim if succeeds {
    result.sizes == parse_outline(text).sizes and every piece: Text {
      result.pieces.has(piece) == parse_outline(text).pieces.has(piece)
    }
  }

  found = parse_outline(text)
  Master {
    sizes: found.sizes,
    pieces: Set.of(found.pieces.keys()),
    drawings: found.drawings(),
    sections: found.sections(),
  }
}
