import random
import ./plain/series as plain_series

type Small = Int where 1 <= it <= 2

test "two gaps in each record make two series" {
  ranges = List.filled_by(9, i => Range { start: i / 2 * 12 + i % 2 * 5, size: 2 })
  expect fold(ranges) == [
    Series { first: Range { start: 0, size: 2 }, count: 4, stride: 12 },
    Series { first: Range { start: 5, size: 2 }, count: 4, stride: 12 },
    Series { first: Range { start: 48, size: 2 } },
  ]
}

test "folding neither loses nor adds a range" (steps: List<(Small, Small)>, copies: Small) {
  var ranges = List<Range>(), start = 0
  for _ in 0..2 * copies {
    for (gap, size) in steps {
      start += gap
      ranges.push(Range { start, size })
    }
  }

  unfolded = fold(ranges).flat_map(series => List.filled_by(series.count, i => {
    Range { start: series.first.start + i * series.stride, size: series.first.size }
  }))

  expect unfolded.sorted_by(range => range.start) == ranges
}

test "folding marks gives the same series as folding a list, and as the plain version" (seed: u64) {
  var rng = random.new(seed), ranges = List<Range>(), size = 0
  for _ in 0..rng.between(1, 4) {
    widest = [1, 2, 4, 90][rng.below(4)]
    steps = List.filled_by(rng.between(1, 35), _ => (rng.below(widest), rng.between(1, widest)))
    for i in 0..rng.below(400) {
      (gap, length) = steps[i % steps.size]
      ranges.push(Range { start: size + gap, size: length })
      size += gap + length
    }
  }

  var ends = List.filled(cells.count_for(size), Ends { firsts: 0, lasts: 0 })
  for range in ranges {
    ends[range.start / cell_size].firsts |= cells.only(range.start % cell_size)
    ends[(range.end() - 1) / cell_size].lasts |= cells.only((range.end() - 1) % cell_size)
  }

  expect marked(size, proof_only(ranges), cell => ends[cell]) == ranges
  expect fold_marked(size, proof_only(ranges), cell => ends[cell]) == fold(ranges)
  plain =
    plain_series.fold(ranges.map(each => plain_series.Range { start: each.start, size: each.size }))
  expect "{fold(ranges)}" == "{plain}"
}
