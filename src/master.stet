// The master file, reduced to a fingerprint for each piece in each size.
import codec
import sha256 { Sha256 }
import unicode

// One piece in one size, which is the unit that's compared.
pub data Part { piece: Text, size: Text }

// A fingerprint for each of some parts. Two are equal if the same lines describe their parts.
pub type Drawings = Map<Part, Text>

pub data Master {
  sizes: List<Text>,  // from the smallest to the largest
  pieces: Set<Text>,
  drawings: Drawings,
}

// What's wrong with a file that the designer wrote.
pub data Mistake { message: Text }

pub fn mistake(line_number: Int, message: Str) -> Mistake {
  Mistake { message: "line {line_number}: {message}" }
}

// Returns the lines that aren't blank or comments, trimmed and with their numbers.
pub fn meaningful_lines(text: Str) -> List<(Int, Text)> {
  var lines = List<(Int, Text)>()
  for index, raw in text.trim_prefix("\u{feff}").lines() {
    line = unicode.trim(raw)
    if not line.is_empty() and not line.starts_with("#") { lines.push((index + 1, copy line)) }
  }

  lines
}

// Returns the words of a list of sizes, which spaces or commas separate.
pub fn size_words(text: Str) -> List<Text> { text.replace(",", " ").words().map(word => copy word) }

// Returns the positions in `sizes` that a word such as M or L..3XL stands for, or none if it names
// a size that isn't there or runs backward.
pub fn size_positions(sizes: [Text], word: Str) -> List<Int>? {
  (low, high) = word.cut_text("..")
  first = try sizes.find_where(size => size == low)
  last = try sizes.find_where(size => size == (high else low))
  if first > last { return none }
  List.filled_by(last - first + 1, offset => first + offset)
}

fn parse_sizes(line_number: Int, line: Str) -> List<Text> {
  listed = line.strip_prefix("sizes:")
    else fail mistake(line_number, "expected the sizes first, as in \"sizes: S M L\"")

  sizes = size_words(listed)
  if sizes.is_empty() { fail mistake(line_number, "there are no sizes") }
  for at, size in sizes {
    if sizes[..at].has(size) { fail mistake(line_number, "size {size} is listed twice") }
    if size == "*" or ["..", "|", "]"].any(mark => size.contains(mark)) {
      fail mistake(line_number, "a size can't be * or have .. or | or ] in it")
    }
  }

  sizes
}

// Adds a line to the hash of each size that it's for. `hashes` has one for each of `sizes`.
fn add_line(edit hashes: [Sha256], sizes: [Text], line_number: Int, line: Str) {
  tagged = line.strip_prefix("[") else {
    for edit hash in hashes { hash.add("{line}\n") }
    return
  }

  (tag, some(rest)) = tagged.cut(']') else fail mistake(line_number, "the [ has no ]")
  var chosen = Set<Int>()
  for word in size_words(tag) {
    chosen.extend(
      size_positions(sizes, word)
        else fail mistake(line_number, "{word} isn't a size or a rising range of sizes")
    )
  }

  if chosen.is_empty() { fail mistake(line_number, "there are no sizes in the [ ]") }
  for at in chosen { hashes[at].add("{unicode.trim(rest)}\n") }
}

pub fn parse(text: Str) -> Master {
  lines = meaningful_lines(text)
  (sizes_at, sizes_line) = lines.first() else fail Mistake { message: "it's empty" }
  sizes = parse_sizes(sizes_at, sizes_line)

  // The lines above the first piece belong to every piece, so each piece's hashes start from these.
  var common = List.filled(sizes.size, Sha256.new())
  var pieces = List<(Text, List<Sha256>)>(), names = Set<Text>()
  for (line_number, line) in lines[1..] {
    if line.strip_prefix("piece:") is some(rest) {
      name = unicode.trim(rest)
      if name.is_empty() or name == "*" or name.contains(",") or name.contains("|") {
        fail mistake(line_number, "a piece needs a name, which can't be * or have , or | in it")
      }

      if names.has(name) {
        fail mistake(line_number, "there's already a piece named {name}")
      }

      names.add(name)
      pieces.push((copy name, common))
    } else if line.starts_with("sizes:") {
      fail mistake(line_number, "the sizes are already listed")
    } else if pieces.is_empty() {
      add_line(edit common, sizes, line_number, line)
    } else {
      add_line(edit pieces[pieces.size - 1].1, sizes, line_number, line)
    }
  }

  if pieces.is_empty() {
    fail Mistake { message: "it has no line such as \"piece: sleeve\"" }
  }

  var drawings: Drawings = Map()
  for (piece, hashes) in pieces {
    for at, size in sizes {
      drawings[Part { piece, size }] = codec.hex(hashes[at].digest())
    }
  }

  Master { sizes, pieces: names, drawings }
}
