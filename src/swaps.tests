test "agreed fields are reversed, and conflicting or untouched bytes stay" {
  var known = Accesses.new(14)
  known.note(0, 4)
  known.note(4, 1)
  known.note(5, 2)
  known.note(8, 4)
  known.note(10, 2)
  swaps = Swaps.agreed_by(Frozen.of(known))
  converted = swaps.convert("abcdefghijklmn")
  expect converted.utf8() == "dcbaegfhijklmn"
  expect swaps.convert(converted).utf8() == "abcdefghijklmn"
}

expect Swaps.empty(0).convert("").is_empty()
