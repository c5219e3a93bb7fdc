type Small = Int where 1 <= it <= 2

test "two gaps in each record make two series" {
  ranges = List.filled_by(9, i => Range { start: i / 2 * 12 + i % 2 * 5, size: 2 })
  expect fold(ranges) == [
    Series { first: Range { start: 0, size: 2 }, count: 4, stride: 12 },
    Series { first: Range { start: 5, size: 2 }, count: 4, stride: 12 },
    Series { first: Range { start: 48, size: 2 } },
  ]
}

test "folding neither loses nor adds a range" (steps: List<(Small, Small)>, copies: Small) {
  var ranges = List<Range>(), start = 0
  for _ in 0..2 * copies {
    for (gap, size) in steps {
      start += gap
      ranges.push(Range { start, size })
    }
  }

  unfolded = fold(ranges).flat_map(series => List.filled_by(series.count, i => {
    Range { start: series.first.start + i * series.stride, size: series.first.size }
  }))

  expect unfolded.sorted_by(range => range.start) == ranges
}
