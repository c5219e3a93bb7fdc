type Offset = Int where 0 <= it <= 12

fn noted(list: [(Offset, Width)]) -> Accesses {
  var accesses = Accesses.new(16)
  for (at, width) in list { accesses.note(at, width) }
  accesses
}

test "a field is agreed only if no other access overlaps it" {
  accesses = noted([(0, 4), (0, 4), (4, 2), (8, 4), (11, 1), (12, 2)])
  expect accesses.agreed_width(0) == 4 and accesses.agreed_width(4) == 2
  expect accesses.agreed_width(8) is none and accesses.agreed_width(11) is none
  expect accesses.agreed_width(12) == 2
  expect accesses.verdict(3) == :agreed and accesses.verdict(6) == :untouched
  expect accesses.verdict(8) == :conflicting
}

test "each byte's verdict matches a comparison of every pair" (list: List<(Offset, Width)>) {
  accesses = noted(list)
  for byte in 0..16 {
    covering = list.filter(((at, width)) => at <= byte < at + width)
    has_rival = covering.any(a => list.any(b => a != b and a.0 < b.0 + b.1 and b.0 < a.0 + a.1))
    expected: Verdict = if covering.is_empty() {
      :untouched
    } else if has_rival {
      :conflicting
    } else {
      :agreed
    }

    expect accesses.verdict(byte) == expected
  }
}

test "the stretches are as long as they can be" {
  expect noted([(2, 2), (4, 4), (7, 2)]).doubtful_stretches() == [
    Stretch { start: 0, end: 2, verdict: :untouched },
    Stretch { start: 4, end: 9, verdict: :conflicting },
    Stretch { start: 9, end: 16, verdict: :untouched },
  ]
}
