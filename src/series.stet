// Folds ranges that repeat at a fixed distance, so that a table's padding takes one line to list
// and not one for each element.
part proofs/folding

import ./cells { Ends, cell_size }
import ./machine { data_start }

pub data Range { start: Int, size: Int }

pub fn Range.end(self) -> Int { @start + @size }

// `count` ranges like `first`, each `stride` bytes after the one before.
pub data Series { first: Range, count: Int = 1, stride: Int = 0 }

// Whether the ranges are in order, and none is empty or overlaps another.
pub spec fn are_apart(ranges: [Range]) -> Bool {
  (every range in ranges { range.size > 0 }) and every j in 0..ranges.size {
    every i in 0..j { ranges[i].start + ranges[i].size <= ranges[j].start }
  }
}

pub spec fn Series.start_of(self, index: Int) -> Int { @first.start + index * @stride }

pub spec fn Series.has(self, range: Range) -> Bool {
  range.size == @first.size and any i in 0..@count { range.start == @start_of(i) }
}

// Whether the series has only these ranges, and none of them twice.
pub spec fn Series.is_among(self, ranges: [Range]) -> Bool {
  (@count == 1 or (@count > 1 and @stride > 0)) and every i in 0..@count {
    any range in ranges { range.start == @start_of(i) and range.size == @first.size }
  }
}

// Whether each of the ranges is in just one of the series, and nothing else is in any.
pub spec fn is_folding(folded: [Series], ranges: [Range]) -> Bool {
  (every one in folded { one.is_among(ranges) })
    and (every range in ranges {
      any one in folded { one.has(range) }
    })
    and every range in ranges, j in 0..folded.size {
      every i in 0..j { not (folded[i].has(range) and folded[j].has(range)) }
    }
}

const longest_pattern = 32
const fewest_repeats = 3

// The first `period` ranges occur `count` times in a row, evenly spaced.
type Pattern { period: Int = 1, count: Int = 1, stride: Int = 0 }

// Whether each range in from..to is like the one `period` before it, but `stride` bytes later.
spec fn repeats(ranges: [Range], from: Int, to: Int, period: Int, stride: Int) -> Bool {
  0 < period <= from and to <= ranges.size and every i in from..to {
    ranges[i].size == ranges[i - period].size
      and ranges[i].start == ranges[i - period].start + stride
  }
}

// The ranges have to be in order of their starts.
pub fn fold(ranges: [Range]) -> List<Series> {
  claim if are_apart(ranges) { is_folding(result, ranges) }

  var folded = List<Series>(), done = 0
  while done < ranges.size {
    invariant 0 <= done <= ranges.size
    invariant if are_apart(ranges) { is_folding(folded, ranges[..done]) }

    pattern = best_pattern(ranges[done..], _ => 0)
    spec before = folded
    pattern.add_series(ranges[done..], edit folded)
    proof if are_apart(ranges) {
      pattern_extends_folding(before, folded, ranges, done, pattern)
    }

    done += pattern.period * pattern.count
  }

  folded
}

inline fn Pattern.add_series(self, ranges: [Range], edit folded: List<Series>) {
  claim folded == old folded + @series(ranges[..@period])

  for at, first in ranges[..@period] {
    invariant folded == old folded + @series(ranges[..at])

    folded.push(Series { first, count: @count, stride: @stride })
  }
}

spec fn Pattern.series(self, firsts: [Range]) -> [Series] {
  firsts.map(first => Series { first, count: @count, stride: @stride })
}

// Whether the ranges keep to the pattern, if `more` of them do so beyond the end of the list.
spec fn Pattern.fits(self, ranges: [Range], more: Int) -> Bool {
  @count >= 1
    and @period <= ranges.size
    and repeats(ranges, @period, min(@period * @count, ranges.size), @period, @stride)
    and (@period * @count <= ranges.size
      or (@period < ranges.size and @period * @count <= ranges.size + more))
}

// Finds the pattern that takes in the most ranges. If one goes on to the last of them, `beyond`
// is given its stride, and says how many more ranges keep to it.
fn best_pattern(ranges: [Range], beyond: fn(Int) -> Int) -> Pattern {
  require ranges.size > 0

  claim result.fits(
    ranges,
    if result.period * result.count > ranges.size { beyond(result.stride) } else { 0 },
  )

  var best = Pattern {}, multiples = u64(0)
  for period in 1..=min(longest_pattern, ranges.size - 1) {
    invariant best.fits(
      ranges,
      if best.period * best.count > ranges.size { beyond(best.stride) } else { 0 },
    )

    if cells.has(multiples, period) { continue }
    stride = ranges[period].start - ranges[0].start
    var end = period
    while end < ranges.size
        and ranges[end].size == ranges[end - period].size
        and ranges[end].start - ranges[end - period].start == stride {
      invariant period <= end and repeats(ranges, period, end, period, stride)

      end += 1
    }

    if end < fewest_repeats * period { continue }
    count = (end + if end == ranges.size { beyond(stride) } else { 0 }) / period
    if count * period > best.count * best.period { best = Pattern { period, count, stride } }

    // A multiple of this period would end at the same range, so it can't take in more.
    var multiple = period
    while multiple <= min(longest_pattern, end - 1) {
      multiples |= cells.only(multiple)
      multiple += period
    }
  }

  best
}

// Returns the ends of the runs of bytes that `mask` gives for each cell.
pub inline fn runs(cell: Size, mask: fn(Size) -> u64) -> Ends {
  own = mask(cell)
  if own == 0 { return Ends { firsts: 0, lasts: 0 } }
  Ends {
    firsts: own & ~cells.later(if cell == 0 { 0 } else { mask(cell - 1) }, own, 1),
    lasts: own & ~cells.earlier(own, mask(cell + 1), 1),
  }
}

// Returns the ranges that `ends` marks in each cell of `size` bytes of data.
pub fn marked(size: Size, ends: fn(Size) -> Ends) -> List<Range> {
  var ranges = List<Range>()
  read_marked(edit ranges, 0, size, size, ends)
  ranges
}

// Adds the ranges that start at `from` or later, until the list has `wanted` or more.
fn read_marked(
  edit ranges: List<Range>,
  from: Size,
  size: Size,
  wanted: Int,
  ends: fn(Size) -> Ends,
) {
  var closed = ranges.size, lanes = cells.from(from % cell_size)
  for cell in from / cell_size..size.ceil_div(cell_size) {
    if closed >= wanted { break }
    own = ends(cell)
    each_offset(cell, own.firsts & lanes, start => ranges.push(Range { start, size: 0 }))
    each_offset(cell, own.lasts & lanes, last => {
      ranges[closed].size = last + 1 - ranges[closed].start
      closed += 1
    })

    lanes = cells.from(0)
  }

  ranges.truncate(closed)
}

// Visits the offset in the data of each byte in a cell's mask, in order.
inline fn each_offset(cell: Size, mask: u64, visit: fn(Int)) {
  var rest = mask
  while rest != 0 {
    visit(cell * cell_size + rest.trailing_zeros())
    rest &= rest - 1
  }
}

// This many ranges show whether any pattern repeats often enough.
const lookahead = longest_pattern * fewest_repeats

// Returns `fold(marked(size, ends))`, but passes over a long series a cell at a time.
pub fn fold_marked(size: Size, ends: fn(Size) -> Ends) -> List<Series> {
  var folded = List<Series>(), window = List<Range>(), used = 0, read_to = 0
  loop {
    if window.size - used < lookahead and read_to < size {
      window.remove_range(0, replace(edit used, 0))
      wanted = lookahead + longest_pattern
      read_marked(edit window, read_to, size, wanted, ends)
      read_to = if window.size < wanted { size } else { window[window.size - 1].end() }
    }

    rest = window[used..]
    if rest.is_empty() { return folded }
    Pattern { period, count, stride } =
      best_pattern(rest, step => count_repeated(read_to, size, step, ends))
    for first in rest[..period] { folded.push(Series { first, count, stride }) }

    used += min(period * count, rest.size)
    read_to = max(read_to, rest[period - 1].end() + (count - 1) * stride)
  }
}

// Counts the ranges from `from` on that repeat the marks `stride` bytes before them, up to the
// first difference.
fn count_repeated(from: Size, size: Size, stride: Size, ends: fn(Size) -> Ends) -> Int {
  (first, back, distance) = (from / cell_size, stride / cell_size, stride % cell_size)
  var count = 0, lanes = cells.from(from % cell_size)
  var before = if first > back { ends(first - back - 1) } else { Ends { firsts: 0, lasts: 0 } }
  for cell in first..size.ceil_div(cell_size) {
    own = ends(cell)
    model = if back == 0 { own } else { ends(cell - back) }
    differences = lanes
      & ((own.firsts ^ cells.later(before.firsts, model.firsts, distance))
        | (own.lasts ^ cells.later(before.lasts, model.lasts, distance)))
    if differences != 0 {
      return count + (own.lasts & lanes & ~cells.from(differences.trailing_zeros())).count_ones()
    }

    count += (own.lasts & lanes).count_ones()
    (before, lanes) = (model, cells.from(0))
  }

  count
}

// Returns the console's address for an offset in the data.
pub fn address(offset: Int) -> Text { "0x{(data_start + offset).hex(8)}" }

pub fn Series.repeats(self) -> Text {
  if @count == 1 { "" } else { ", {@count} times, every {@stride}" }
}
