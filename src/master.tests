const shirt = """
  sizes: S M L XL
  seam allowance 1
  piece: front
    cut 1
    [S] width 40
    [M..XL] width 44
  piece: sleeve
    cut 2
    [S, M] length 58
    [L XL] length 61
  """

// Returns the parts that an edit of the shirt changes or adds.
fn changed_by(before: Str, after: Str) -> Text {
  expect shirt.contains(before)
  earlier = parse(shirt).drawings
  var changed = List<Text>()
  for part, drawing in parse(shirt.replace(before, after)).drawings {
    if earlier.get(part) != drawing { changed.push("{part.piece}/{part.size}") }
  }

  changed.join(" ")
}

fn mistake_in(text: Str) -> Text {
  _ = parse(text) catch e { return e.message }
  "none"
}

test "a line belongs to its own piece and sizes" {
  expect changed_by("length 61", "length 62") == "sleeve/L sleeve/XL"
  expect changed_by("width 44", "width 45") == "front/M front/L front/XL"
  expect changed_by("cut 2", "cut 4") == "sleeve/S sleeve/M sleeve/L sleeve/XL"
  expect changed_by("[L XL] length 61", "[L] length 61\n[XL] length 63") == "sleeve/XL"
}

test "a line above the first piece belongs to every piece" {
  expect changed_by("allowance 1", "allowance 2").words().count() == 8
  expect changed_by("allowance 1", "allowance 1\n[XL] ease 2") == "front/XL sleeve/XL"
}

test "a new size or piece leaves the others alone" {
  expect changed_by("sizes: S", "sizes: XS S") == "front/XS sleeve/XS"
  expect changed_by("piece: sleeve", "piece: cuff\npiece: sleeve") == "cuff/S cuff/M cuff/L cuff/XL"
}

test "comments, layout and the order of pieces change nothing" {
  expect changed_by("cut 2", "\n# Check this.\n\tcut 2  ") == ""
  expect changed_by("\n", "\r\n") == ""
  expect changed_by("sizes:", "\u{feff}sizes:") == ""
  expect parse("sizes: S\npiece: a\n1\npiece: b\n2") == parse("sizes: S\npiece: b\n2\npiece: a\n1")
}

test "the order of a piece's lines, and where they break, matter" {
  expect parse("sizes: S\npiece: a\n1\n[S] 2") != parse("sizes: S\npiece: a\n[S] 2\n1")
  expect parse("sizes: S\npiece: a\n1\n23") != parse("sizes: S\npiece: a\n12\n3")
}

test "a mistake is named, with its line" {
  expect mistake_in("# Nothing yet") == "it's empty"
  expect mistake_in("piece: a") == `line 1: expected the sizes first, as in "sizes: S M L"`
  expect mistake_in("sizes:") == "line 1: there are no sizes"
  expect mistake_in("sizes: S S") == "line 1: size S is listed twice"
  expect mistake_in("sizes: S..L") == "line 1: a size can't be * or have .. or | or ] in it"
  expect mistake_in("sizes: S") == `it has no line such as "piece: sleeve"`
  expect mistake_in("sizes: S\n\nsizes: M") == "line 3: the sizes are already listed"
  expect mistake_in("sizes: S\npiece: a\npiece: a") == "line 3: there's already a piece named a"
  expect mistake_in("sizes: S\npiece: a, b").starts_with("line 2: a piece needs a name")
  expect mistake_in("sizes: S\n[S 1") == "line 2: the [ has no ]"
  expect mistake_in("sizes: S\n[] 1") == "line 2: there are no sizes in the [ ]"
  expect mistake_in("sizes: S\n[M] 1") == "line 2: M isn't a size or a rising range of sizes"
  expect mistake_in("sizes: S M\n[M..S]") == "line 2: M..S isn't a size or a rising range of sizes"
}

test "a damaged master is read or refused" (position: u16, inserted: Text) {
  at = Int(position) % shirt.size
  _ = mistake_in("{shirt[..at]}{inserted}{shirt[at..]}")
}

type Fit = xs | s | m | l
type PieceName = front | back | cuff

// Some of these run together into others, or look like a tag, a comment or a heading.
table Wording | text: Str     | needs_tag: Bool {
  one         | "1"           | false
  two         | "2"           | false
  twelve      | "12"          | false
  nothing     | ""            | true
  tag         | "[s] 1"       | true
  comment     | "# 1"         | true
  heading     | "piece: cuff" | true
}

type Tag = untagged | listed(Fit, Fit) | range(Fit, Fit)

// A line of a generated master. With no piece, it stands above the first.
data Drafted { piece: PieceName?, tag: Tag, wording: Wording, is_untidy: Bool }

fn Drafted.is_for(self, fit: Fit) -> Bool {
  match @tag {
    :untagged => true
    :listed(a, b) => fit == a or fit == b
    :range(a, b) => Int(a) <= Int(fit) <= Int(b) or Int(b) <= Int(fit) <= Int(a)
  }
}

fn Drafted.written(self) -> Text {
  tag = match @tag {
    :untagged => if @wording.needs_tag { "[xs..l]" } else { "" }
    :listed(a, b) => "[{a.name}{if @is_untidy { "," } else { " " }}{b.name}]"
    :range(a, b) => if Int(a) <= Int(b) { "[{a.name}..{b.name}]" } else { "[{b.name}..{a.name}]" }
  }

  if @is_untidy { "\n# Check\n\t{tag}{@wording.text}  \r\n" } else { "{tag} {@wording.text}\n" }
}

fn written(draft: [Drafted]) -> Text {
  var text = "sizes: xs s m l\n"
  for line in draft.filter(one => one.piece is none) { text.add(line.written()) }
  for piece in PieceName.all {
    text.add("piece: {piece.name}\n")
    for line in draft.filter(one => one.piece == piece) { text.add(line.written()) }
  }

  text
}

// Returns each part's lines according to the draft, with its fingerprint according to the program.
fn lines_and_fingerprints(draft: [Drafted]) -> List<(List<Wording>, Text)> {
  drawings = parse(written(draft)).drawings
  expect drawings.size == PieceName.all.size * Fit.all.size
  PieceName.all.flat_map(piece => Fit.all.map(fit => {
    lines = draft.filter(line => line.piece is none) + draft.filter(line => line.piece == piece)
    (
      lines.filter(line => line.is_for(fit)).map(line => line.wording),
      copy drawings[Part { piece: piece.name, size: fit.name }],
    )
  }))
}

test "through any edits, two fingerprints are equal exactly when their lines are" (
  edits: List<(u8, Drafted?)>,
) {
  var draft = List<Drafted>()
  var by_lines = Map<List<Wording>, Text>(), by_fingerprint = Map<Text, List<Wording>>()
  for (position, inserted) in edits {
    at = Int(position) % (draft.size + 1)
    if inserted is some(line) {
      draft.insert(at, line)
    } else if at < draft.size {
      draft.remove(at)
    }

    for (lines, found) in lines_and_fingerprints(draft) {
      expect by_lines.get_or_insert(lines, found) == found
      expect by_fingerprint.get_or_insert(found, lines) == lines
    }
  }
}
