// Reasons in the designer's words, such as "sleeve changed in the three largest sizes".
import ./master { Part }

const counts: List<Text> = ["two", "three", "four", "five", "six", "seven", "eight", "nine"]

// Joins names as in "a, b and c".
pub fn in_series(names: [Text]) -> Text {
  if names.size < 2 { return names.join("") }
  "{names[..names.size - 1].join(", ")} and {names[names.size - 1]}"
}

// Describes some sizes. `all_sizes` is the master's, which may no longer have all of them.
pub fn describe_sizes(chosen: [Text], all_sizes: [Text]) -> Text {
  sizes =
    all_sizes.filter(size => chosen.has(size)) + chosen.filter(size => not all_sizes.has(size))
  if sizes.size == 1 { return "size {sizes[0]}" }
  if sizes == all_sizes { return "every size" }

  count = counts.get(sizes.size - 2) else "{sizes.size}"
  if sizes == all_sizes.last_items(sizes.size) {
    "the {count} largest sizes ({sizes.join(", ")})"
  } else if sizes == all_sizes.first_items(sizes.size) {
    "the {count} smallest sizes ({sizes.join(", ")})"
  } else {
    "sizes {in_series(sizes)}"
  }
}

// Returns sentences of the form "PIECES VERB in SIZES". Pieces with the same sizes share one.
pub fn describe(parts: [Part], verb: Str, all_sizes: [Text]) -> List<Text> {
  var sizes_by_piece = Map<Text, List<Text>>()
  for part in parts { sizes_by_piece.get_or_insert(part.piece, []).push(part.size) }

  var pieces_by_sizes = Map<Text, List<Text>>()
  for piece, sizes in sizes_by_piece {
    pieces_by_sizes.get_or_insert(describe_sizes(sizes, all_sizes), []).push(piece)
  }

  pieces_by_sizes.map((sizes, pieces) => "{in_series(pieces)} {verb} in {sizes}")
}
