import ./series { Range, Series }
import ./stretches

type Offset = Int where 0 <= it <= 12

fn noted(list: [(Offset, Width)]) -> Accesses {
  var accesses = Accesses.new(16)
  for (at, width) in list { accesses.note(at, width) }
  accesses
}

test "a field is agreed only if no other access overlaps it" {
  accesses = noted([(0, 4), (0, 4), (4, 2), (8, 4), (11, 1), (12, 2)])
  expect accesses.agreed_width(0) == 4 and accesses.agreed_width(4) == 2
  expect accesses.agreed_width(8) is none and accesses.agreed_width(11) is none
  expect accesses.agreed_width(12) == 2
  expect accesses.verdict(3) == :agreed and accesses.verdict(6) == :untouched
  expect accesses.verdict(8) == :conflicting
}

test "each byte's verdict matches a comparison of every pair" (list: List<(Offset, Width)>) {
  accesses = noted(list)
  for byte in 0..16 {
    covering = list.filter(((at, width)) => at <= byte < at + width)
    has_rival = covering.any(a => list.any(b => a != b and a.0 < b.0 + b.1 and b.0 < a.0 + a.1))
    expected: Verdict = if covering.is_empty() {
      :untouched
    } else if has_rival {
      :conflicting
    } else {
      :agreed
    }

    expect accesses.verdict(byte) == expected
  }
}

test "the stretches are as long as they can be" {
  accesses = noted([(2, 2), (4, 4), (7, 2)])
  expect stretches.untouched(accesses) == [
    Series { first: Range { start: 0, size: 2 } },
    Series { first: Range { start: 9, size: 7 } },
  ]
  expect stretches.conflicting(accesses) == [Range { start: 4, size: 5 }]
}

test "a cell's masks match its bytes' verdicts, even at its ends" (list: List<(Offset, Width)>) {
  var accesses = Accesses.new(72)
  for (at, width) in list {
    accesses.note(56 + at, width)
    for byte in 48..80 {
      (cell, lane, verdict) = (byte / cell_size, byte % cell_size, accesses.verdict(byte))
      expect cells.has(accesses.untouched_in(cell), lane) == (verdict is :untouched and byte < 72)
      expect cells.has(accesses.conflicting_in(cell), lane) == (verdict is :conflicting)
      for each in [1, 2, 4] {
        expect cells.has(accesses.agreed_in(cell).of_width(each), lane)
          == (accesses.agreed_width(byte) is some(agreed) and agreed == each)
      }
    }
  }
}
