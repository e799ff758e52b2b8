const shirt = "sizes: S M\nseam 1\npiece: front\nwidth 40\npiece: sleeve\ncut 2\n[M] length 61"

fn in_sleeve(before: Str, after: Str, size: Str) -> List<Difference> {
  between(master.parse(before), master.parse(after), Part { piece: "sleeve", size })
}

fn places(after: Str, size: Str) -> List<Place> {
  in_sleeve(shirt, after, size).map(difference => difference.section.place)
}

test "a part differs in the common lines, in its own, or in both" {
  expect places(shirt.replace("40", "41"), "M") == []
  expect places(shirt.replace("61", "62"), "S") == []
  expect places(shirt.replace("61", "62"), "M") == [Place.piece("sleeve")]
  expect places(shirt.replace("seam", "hem"), "M") == [Place.common]
  expect places(shirt.replace("1", "2"), "M") == [Place.common, Place.piece("sleeve")]
}

test "a difference depends on nothing but its own place's lines for its size" {
  longer = shirt.replace("61", "62")
  (from, to) = each(("seam", "hem"), ("40", "41"), ("sizes: S", "sizes: XS S"), ("[M]", "[M..M] "))
  expect in_sleeve(shirt.replace(from, to), longer.replace(from, to), "M")
    == in_sleeve(shirt, longer, "M")
}

test "the reverse, another size, and the same edit among other lines are other differences" {
  spelled = shirt.replace("cut 2", "cut two")
  found = in_sleeve(shirt, spelled, "M")
  expect found != in_sleeve(spelled, shirt, "M")
  expect found != in_sleeve(shirt, spelled, "S")
  expect found != in_sleeve(shirt.replace("61", "62"), spelled.replace("61", "62"), "M")
}
