// Folds ranges that repeat at a fixed distance, so that a table's padding takes one line to list
// and not one for each element.
part proofs/folding, proofs/marking

import ./cells { Ends, cell_size }
import ./machine { data_start }

pub data Range { start: Int, size: Int }

pub fn Range.end(self) -> Int { @start + @size }

// `count` ranges like `first`, each `stride` bytes after the one before.
pub data Series { first: Range, count: Int = 1, stride: Int = 0 }

// Whether the ranges are in order, and none is empty or overlaps another.
pub spec fn are_apart(ranges: [Range]) -> Bool {
  (every range in ranges { range.size > 0 }) and every j in 0..ranges.size {
    every i in 0..j { ranges[i].start + ranges[i].size <= ranges[j].start }
  }
}

pub spec fn Series.start_of(self, index: Int) -> Int { @first.start + index * @stride }

pub spec fn Series.has(self, range: Range) -> Bool {
  range.size == @first.size and any i in 0..@count { range.start == @start_of(i) }
}

// Whether the series has only these ranges, and none of them twice.
pub spec fn Series.is_among(self, ranges: [Range]) -> Bool {
  (@count == 1 or (@count > 1 and @stride > 0)) and every i in 0..@count {
    any range in ranges { range.start == @start_of(i) and range.size == @first.size }
  }
}

// Whether each of the ranges is in just one of the series, and nothing else is in any.
pub spec fn is_folding(folded: [Series], ranges: [Range]) -> Bool {
  (every one in folded { one.is_among(ranges) })
    and (every range in ranges {
      any one in folded { one.has(range) }
    })
    and every range in ranges, j in 0..folded.size {
      every i in 0..j { not (folded[i].has(range) and folded[j].has(range)) }
    }
}

pub spec fn is_in_range(ranges: [Range], at: Int) -> Bool {
  any range in ranges { range.start <= at < range.start + range.size }
}

pub spec fn Series.covers(self, at: Int) -> Bool {
  any i in 0..@count { @start_of(i) <= at < @start_of(i) + @first.size }
}

pub spec fn is_in_series(folded: [Series], at: Int) -> Bool {
  any one in folded { one.covers(at) }
}

const longest_pattern = 32
const fewest_repeats = 3

// The first `period` ranges occur `count` times in a row, evenly spaced.
type Pattern { period: Int = 1, count: Int = 1, stride: Int = 0 }

// Whether each range in from..to is like the one `period` before it, but `stride` bytes later.
spec fn repeats(ranges: [Range], from: Int, to: Int, period: Int, stride: Int) -> Bool {
  0 < period <= from and to <= ranges.size and every i in from..to {
    ranges[i].size == ranges[i - period].size
      and ranges[i].start == ranges[i - period].start + stride
  }
}

// The ranges have to be in order of their starts.
pub fn fold(ranges: [Range]) -> List<Series> {
  claim if are_apart(ranges) { is_folding(result, ranges) }

  var folded = List<Series>(), done = 0
  while done < ranges.size {
    // The series so far hold just the ranges that are done.
    invariant if are_apart(ranges) { is_folding(folded, ranges[..done]) }

    pattern = best_pattern(ranges[done..], _ => 0)
    spec before = folded
    pattern.add_series(ranges[done..], edit folded)
    proof if are_apart(ranges) {
      pattern_extends_folding(before, folded, ranges, done, pattern)
    }

    done += pattern.period * pattern.count
  }

  folded
}

inline fn Pattern.add_series(self, ranges: [Range], edit folded: List<Series>) {
  claim folded == old folded + @series(ranges[..@period])

  for first in ranges[..@period] {
    folded.push(Series { first, count: @count, stride: @stride })
  }
}

spec fn Pattern.series(self, firsts: [Range]) -> [Series] {
  firsts.map(first => Series { first, count: @count, stride: @stride })
}

// Whether the ranges keep to the pattern, if `more` of them do so beyond the end of the list.
spec fn Pattern.fits(self, ranges: [Range], more: Int) -> Bool {
  @count >= 1
    and @period <= ranges.size
    and repeats(ranges, @period, min(@period * @count, ranges.size), @period, @stride)
    and (@period * @count <= ranges.size
      or (@period < ranges.size and @period * @count <= ranges.size + more))
}

// Finds the pattern that takes in the most ranges. If one goes on to the last of them, `beyond`
// is given its stride, and says how many more ranges keep to it.
fn best_pattern(ranges: [Range], beyond: fn(Int) -> Int) -> Pattern {
  require ranges.size > 0

  claim result.fits(
    ranges,
    if result.period * result.count > ranges.size { beyond(result.stride) } else { 0 },
  )

  var best = Pattern {}, multiples = u64(0)
  for period in 1..=min(longest_pattern, ranges.size - 1) {
    if cells.has(multiples, period) { continue }
    stride = ranges[period].start - ranges[0].start
    var end = period
    while end < ranges.size
        and ranges[end].size == ranges[end - period].size
        and ranges[end].start - ranges[end - period].start == stride {
      invariant period <= end and repeats(ranges, period, end, period, stride)

      end += 1
    }

    if end < fewest_repeats * period { continue }
    count = (end + if end == ranges.size { beyond(stride) } else { 0 }) / period
    if count * period > best.count * best.period { best = Pattern { period, count, stride } }

    // A multiple of this period would end at the same range, so it can't take in more.
    var multiple = period
    while multiple <= min(longest_pattern, end - 1) {
      multiples |= cells.only(multiple)
      multiple += period
    }
  }

  best
}

pub spec fn is_first(ranges: [Range], at: Int) -> Bool {
  any range in ranges { range.start == at }
}

pub spec fn is_last(ranges: [Range], at: Int) -> Bool {
  any range in ranges { range.start + range.size - 1 == at }
}

// Whether these are the first and last bytes of the ranges, within one cell.
pub spec fn are_ends(own: Ends, cell: Int, ranges: [Range]) -> Bool {
  every lane in 0..cell_size {
    cells.has(own.firsts, lane) == is_first(ranges, cell * cell_size + lane)
      and cells.has(own.lasts, lane) == is_last(ranges, cell * cell_size + lane)
  }
}

pub spec fn lie_within(ranges: [Range], size: Int) -> Bool {
  are_apart(ranges)
    and every range in ranges { 0 <= range.start and range.start + range.size <= size }
}

// Returns the ranges that `ends` marks in each cell of `size` bytes of data. Proofs call them
// `all`.
pub fn marked(size: Size, all: ProofOnly<List<Range>>, ends: fn(Size) -> Ends) -> List<Range> {
  proved require lie_within(all, size)
  proved require every cell in 0..size.ceil_div(cell_size) { are_ends(ends(cell), cell, all) }

  claim result == all

  var ranges = List<Range>()
  read_marked(edit ranges, 0, size, size, all, ends)
  proof if ranges.size > 0 { ranges_take_room(all, size, ranges.size) }
  ranges
}

// Adds the ranges that start at `from` or later, until the list has `wanted` or more.
fn read_marked(
  edit ranges: List<Range>,
  from: Size,
  size: Size,
  wanted: Int,
  all: ProofOnly<List<Range>>,
  ends: fn(Size) -> Ends,
) {
  proved require lie_within(all, size), from <= size, is_between(all, from)
  proved require every cell in 0..size.ceil_div(cell_size) { are_ends(ends(cell), cell, all) }

  claim ranges.size >= old ranges.size
    and ended(all, from) + ranges.size - old ranges.size <= all.size
  claim ranges
    == old ranges + all[ended(all, from)..ended(all, from) + ranges.size - old ranges.size]
  claim ranges.size >= wanted or ended(all, from) + ranges.size - old ranges.size == all.size

  var start = 0, lanes = cells.from(from % cell_size)
  spec var at = Int(from)
  for cell in from / cell_size..size.ceil_div(cell_size) {
    invariant at == max(from, cell * cell_size) and lanes == cells.from(at % cell_size)

    if ranges.size >= wanted { break }
    own = ends(cell)
    var rest = (own.firsts | own.lasts) & lanes
    while rest != 0 {
      invariant cell * cell_size <= at <= (cell + 1) * cell_size
      invariant rest == unread(own.firsts | own.lasts, at - cell * cell_size)
      invariant has_read(ranges, old ranges, all, from, at, start)

      lane = rest.trailing_zeros()
      offset = cell * cell_size + lane
      proof {
        lowest_is_next(own, at - cell * cell_size)
        unmarked_lanes_are_skipped(own, cell, all, at, offset)
        mark_is_read(all, offset)
      }

      if cells.has(own.firsts, lane) { start = offset }
      if cells.has(own.lasts, lane) { ranges.push(Range { start, size: offset + 1 - start }) }
      rest &= rest - 1
      spec at = offset + 1
    }

    proof { lowest_is_next(own, at - cell * cell_size) }

    spec at = (cell + 1) * cell_size
    lanes = cells.from(0)
  }
}

// This many ranges show whether any pattern repeats often enough.
const lookahead = longest_pattern * fewest_repeats

// Returns `fold(marked(size, all, ends))`, but passes over a long series a cell at a time.
pub fn fold_marked(
  size: Size,
  all: ProofOnly<List<Range>>,
  ends: fn(Size) -> Ends,
) -> List<Series> {
  proved require lie_within(all, size)
  proved require every cell in 0..size.ceil_div(cell_size) { are_ends(ends(cell), cell, all) }

  claim is_folding(result, all)

  var folded = List<Series>(), window = List<Range>(), used = 0, read_to = 0
  spec var done = 0
  loop {
    // The series so far hold just the ranges that are done, and the window has the next ones.
    invariant 0 <= done <= ended(all, read_to) and window[used..] == all[done..ended(all, read_to)]
    invariant is_folding(folded, all[..done])
    invariant read_to == size
      or used == window.size
      or read_to == window[window.size - 1].start + window[window.size - 1].size

    if window.size - used < lookahead and read_to < size {
      window.remove_range(0, replace(edit used, 0))
      wanted = lookahead + longest_pattern
      read_marked(edit window, read_to, size, wanted, all, ends)
      prove window == all[done..done + window.size]
      read_to = if window.size < wanted { size } else { window[window.size - 1].end() }
      proof if window.size >= wanted { an_end_is_between(all, done + window.size - 1) }
    }

    rest = window[used..]
    prove is_between(all, read_to) and rest == all[done..ended(all, read_to)]
    if rest.is_empty() { return folded }
    pattern = best_pattern(rest, step => count_repeated(read_to, size, step, all, ends))
    prove pattern.holds_at(all, done) by {
      if pattern.period * pattern.count > rest.size {
        pattern_goes_on(
          all,
          done,
          read_to,
          pattern,
          count_repeated(read_to, size, pattern.stride, all, ends),
        )
      }
    }

    spec before = folded
    pattern.add_series(rest, edit folded)
    Pattern { period, count, stride } = pattern
    proof {
      pattern_extends_folding(before, folded, all, done, pattern)
      member_is_at(all, done, pattern, period - 1, count - 1)
      an_end_is_between(all, done + period * count - 1)
    }

    spec done += period * count
    used += min(period * count, rest.size)
    read_to = max(read_to, rest[period - 1].end() + (count - 1) * stride)
  }
}

// Counts the ranges from `from` on that repeat the marks `stride` bytes before them, up to the
// first difference.
fn count_repeated(
  from: Size,
  size: Size,
  stride: Size,
  all: ProofOnly<List<Range>>,
  ends: fn(Size) -> Ends,
) -> Int {
  spec is_usable = are_apart(all)
    and stride <= from <= size
    and every cell in 0..size.ceil_div(cell_size) { are_ends(ends(cell), cell, all) }
  claim if is_usable { are_repeated(all, from, result, stride) }

  (first, back, distance) = (from / cell_size, stride / cell_size, stride % cell_size)
  var count = 0, lanes = cells.from(from % cell_size)
  var before = if first > back { ends(first - back - 1) } else { Ends { firsts: 0, lasts: 0 } }
  for cell in first..size.ceil_div(cell_size) {
    spec at = max(from, cell * cell_size)

    invariant lanes == cells.from(at % cell_size)
    invariant if cell > back { before == ends(cell - back - 1) }
    invariant if is_usable {
      marks_repeat(all, from, at, stride) and count == ended(all, at) - ended(all, from)
    }

    own = ends(cell)
    model = if back == 0 { own } else { ends(cell - back) }
    (more, is_alike) = count_alike(own, before, model, distance, lanes)
    spec high = (lanes & unlike(own, before, model, distance)).trailing_zeros()
    prove if is_usable {
      marks_repeat(all, from, cell * cell_size + high, stride)
        and count + more == ended(all, cell * cell_size + high) - ended(all, from)
    } by {
      prove at == cell * cell_size + at % cell_size
      lanes_repeat(all, own, before, model, cell, stride, at % cell_size)
      lasts_are_counted(all, own, cell, at % cell_size, high)
    }

    count += more
    if not is_alike { break }
    (before, lanes) = (model, cells.from(0))
  }

  count
}

// Counts the ranges that end in these lanes before any difference, and says whether there's none.
inline fn count_alike(
  own: Ends,
  before: Ends,
  model: Ends,
  distance: cells.Lane,
  lanes: u64,
) -> (Int, Bool) {
  spec high = (lanes & unlike(own, before, model, distance)).trailing_zeros()
  claim result.0 == (own.lasts & lanes & ~unread(u64.max_value(), high)).count_ones()
  claim result.1 == (high == cell_size)

  differences = lanes & unlike(own, before, model, distance)
  if differences == 0 { return ((own.lasts & lanes).count_ones(), true) }
  ((own.lasts & lanes & ~cells.from(differences.trailing_zeros())).count_ones(), false)
}

// The lanes where `own` differs from `model`, once that has moved later. `before` is its previous
// cell.
inline fn unlike(own: Ends, before: Ends, model: Ends, distance: cells.Lane) -> u64 {
  (own.firsts ^ cells.later(before.firsts, model.firsts, distance))
    | (own.lasts ^ cells.later(before.lasts, model.lasts, distance))
}

// Returns the console's address for an offset in the data.
pub fn address(offset: Int) -> Text { "0x{(data_start + offset).hex(8)}" }

pub fn Series.repeats(self) -> Text {
  if @count == 1 { "" } else { ", {@count} times, every {@stride}" }
}
