const shirt = "sizes: S M L XL\npiece: front\npiece: top sleeve\npiece: cuff"

fn resolve_a(list: Str) -> Resolved { resolve(parse(list).bundles["a.pdf"], master.parse(shirt)) }

fn parts_of_a(list: Str) -> Text {
  resolve_a(list).parts.map(part => "{part.piece}/{part.size}").join(", ")
}

fn mistake_in(list: Str) -> Text {
  _ = parse(list) catch e { return e.message }
  "none"
}

test "a line chooses pieces and sizes" {
  expect parts_of_a("a.pdf | top sleeve, cuff | S") == "top sleeve/S, cuff/S"
  expect parts_of_a("a.pdf | * | M") == "front/M, top sleeve/M, cuff/M"
  expect parts_of_a("a.pdf | cuff | *") == "cuff/S, cuff/M, cuff/L, cuff/XL"
  expect parts_of_a("a.pdf|cuff|S, L..XL") == "cuff/S, cuff/L, cuff/XL"
}

test "a bundle has the parts of all of its lines" {
  list = "a.pdf | cuff | S\n# Another\nb.pdf | * | *\na.pdf | front, cuff | L"
  expect parts_of_a(list) == "cuff/S, front/L, cuff/L"
}

test "names that the master lacks are reported" {
  expect resolve_a("a.pdf | cuff, hood | S XXL L..M").unknown
    == ["size XXL", "size L..M", "piece hood"]
}

test "a mistake is named, with its line" {
  expect mistake_in("") == "none"
  expect mistake_in("\na.pdf | *") == "line 2: expected FILE | PIECES | SIZES"
  expect mistake_in("a.pdf | cuff, | S") == "line 1: a piece is missing"
  expect mistake_in("a.pdf | cuff |") == "line 1: a size is missing"
  name = each("", "../a.pdf", "/a.pdf", "./a.pdf", "a4//a.pdf")
  expect mistake_in("{name} | * | *")
    == "line 1: expected a file below exports/, such as a4/small.pdf"
}

test "any line is read or refused" (name: Text, pieces: Text, sizes: Text) {
  list = parse("{name}|{pieces}|{sizes}") catch _ { return }
  for _, selections in list.bundles { _ = resolve(selections, master.parse(shirt)) }
}
