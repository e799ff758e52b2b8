const all_sizes: List<Text> = ["XS", "S", "M", "L", "XL"]

// Takes parts that are written as piece/size.
fn changed(written: Str) -> List<Text> {
  parts = written.words().map(word => {
    (piece, size) = word.cut('/')
    Part { piece, size: size else panic("a part has a slash") }
  })

  describe(parts, "changed", all_sizes)
}

test "sizes are named by their place in the range" {
  expect changed("sleeve/XL sleeve/M sleeve/L")
    == ["sleeve changed in the three largest sizes (M, L, XL)"]
  expect changed("cuff/XS cuff/S") == ["cuff changed in the two smallest sizes (XS, S)"]
  expect changed("cuff/XS cuff/S cuff/M cuff/L cuff/XL") == ["cuff changed in every size"]
  expect changed("cuff/XL") == ["cuff changed in size XL"]
  expect changed("cuff/XS cuff/M cuff/XL") == ["cuff changed in sizes XS, M and XL"]
  expect changed("") == []
}

test "a size that the master has dropped is still named" {
  expect changed("cuff/3XL cuff/XL") == ["cuff changed in sizes XL and 3XL"]
}

test "pieces with the same sizes share a sentence" {
  expect changed("front/M cuff/S back/M")
    == ["front and back changed in size M", "cuff changed in size S"]
}

test "a large count is in digits" {
  many = List.filled_by(12, n => "{n}")
  expect describe_sizes(many[2..], many).starts_with("the 10 largest sizes (2, 3, ")
}
