// Why folding neither loses, adds nor repeats a range.
part of series

// Whether the pattern goes on in full from this position.
spec fn Pattern.holds_at(self, ranges: [Range], done: Int) -> Bool {
  done >= 0
    and @count >= 1
    and @period <= @period * @count
    and repeats(ranges, done + @period, done + @period * @count, @period, @stride)
}

proof fn member_is_at(ranges: [Range], done: Int, pattern: Pattern, column: Int, row: Int) {
  require pattern.holds_at(ranges, done), 0 <= column < pattern.period, 0 <= row < pattern.count
  decreases row

  spec at = done + row * pattern.period + column
  claim done <= at < done + pattern.period * pattern.count
  claim ranges[at].start == ranges[done + column].start + row * pattern.stride
  claim ranges[at].size == ranges[done + column].size

  if row > 0 { member_is_at(ranges, done, pattern, column, row - 1) }
}

proof fn pattern_is_folding(ranges: [Range], pattern: Pattern) {
  require are_apart(ranges),
    pattern.holds_at(ranges, 0),
    ranges.size == pattern.period * pattern.count

  claim is_folding(pattern.series(ranges[..pattern.period]), ranges)

  (period, folded) = (pattern.period, pattern.series(ranges[..pattern.period]))

  prove every column in 0..period { folded[column].is_among(ranges) } by {
    prove every row in 0..pattern.count {
      any range in ranges {
        range.start == folded[column].start_of(row) and range.size == folded[column].first.size
      }
    } by {
      member_is_at(ranges, 0, pattern, column, row)
    }
  }

  prove every at in 0..ranges.size, column in 0..period {
    folded[column].has(ranges[at]) == (column == at % period)
  } by {
    range_is_in_its_column(ranges, pattern, folded[column], column, at)
  }

  prove every at in 0..ranges.size { folded[at % period].has(ranges[at]) }
}

proof fn range_is_in_its_column(
  ranges: [Range],
  pattern: Pattern,
  one: Series,
  column: Int,
  at: Int,
) {
  require are_apart(ranges),
    pattern.holds_at(ranges, 0),
    ranges.size == pattern.period * pattern.count
  require 0 <= column < pattern.period, 0 <= at < ranges.size
  require one.first == ranges[column], one.count == pattern.count, one.stride == pattern.stride

  claim one.has(ranges[at]) == (column == at % pattern.period)

  if column == at % pattern.period {
    member_is_at(ranges, 0, pattern, column, at / pattern.period)
    prove ranges[at].start == one.start_of(at / pattern.period)
  } else {
    prove every row in 0..one.count { ranges[at].start != one.start_of(row) } by {
      member_is_at(ranges, 0, pattern, column, row)
    }
  }
}

proof fn pattern_extends_folding(
  before: [Series],
  after: [Series],
  ranges: [Range],
  done: Int,
  pattern: Pattern,
) {
  require are_apart(ranges), pattern.holds_at(ranges, done), is_folding(before, ranges[..done])
  require after == before + pattern.series(ranges[done..done + pattern.period])

  claim is_folding(after, ranges[..done + pattern.period * pattern.count])

  taken = ranges[done..done + pattern.period * pattern.count]
  pattern_is_folding(taken, pattern)
}
