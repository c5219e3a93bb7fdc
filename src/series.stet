// Folds ranges that repeat at a fixed distance, so that a table's padding takes one line to list
// and not one for each element.
import ./cells { Ends, cell_size }
import ./machine { data_start }

pub data Range { start: Int, size: Int }

pub fn Range.end(self) -> Int { @start + @size }

// `count` ranges like `first`, each `stride` bytes after the one before.
pub data Series { first: Range, count: Int = 1, stride: Int = 0 }

const longest_pattern = 32
const fewest_repeats = 3

// The first `period` ranges occur `count` times in a row, evenly spaced.
type Pattern { period: Int = 1, count: Int = 1, stride: Int = 0 }

// The ranges have to be in order of their starts.
pub fn fold(ranges: [Range]) -> List<Series> {
  var folded = List<Series>(), rest = ranges
  while not rest.is_empty() {
    Pattern { period, count, stride } = best_pattern(rest, _ => 0)
    for first in rest[..period] { folded.push(Series { first, count, stride }) }

    rest = rest[period * count..]
  }

  folded
}

// Finds the pattern that takes in the most ranges. If one goes on to the last of them, `beyond`
// is given its stride, and says how many more ranges keep to it.
fn best_pattern(ranges: [Range], beyond: fn(Int) -> Int) -> Pattern {
  var best = Pattern {}, multiples = u64(0)
  for period in 1..=min(longest_pattern, ranges.size - 1) {
    if cells.has(multiples, period) { continue }
    stride = ranges[period].start - ranges[0].start
    var end = period
    while end < ranges.size
        and ranges[end].size == ranges[end - period].size
        and ranges[end].start - ranges[end - period].start == stride {
      end += 1
    }

    if end < fewest_repeats * period { continue }
    count = (end + if end == ranges.size { beyond(stride) } else { 0 }) / period
    if count * period > best.count * best.period { best = Pattern { period, count, stride } }

    // A multiple of this period would end at the same range, so it can't take in more.
    var multiple = period
    while multiple <= min(longest_pattern, end - 1) {
      multiples |= cells.only(multiple)
      multiple += period
    }
  }

  best
}

// Returns the ends of the runs of bytes that `mask` gives for each cell.
pub inline fn runs(cell: Size, mask: fn(Size) -> u64) -> Ends {
  own = mask(cell)
  if own == 0 { return Ends { firsts: 0, lasts: 0 } }
  Ends {
    firsts: own & ~cells.later(if cell == 0 { 0 } else { mask(cell - 1) }, own, 1),
    lasts: own & ~cells.earlier(own, mask(cell + 1), 1),
  }
}

// Returns the ranges that `ends` marks in each cell of `size` bytes of data.
pub fn marked(size: Size, ends: fn(Size) -> Ends) -> List<Range> {
  var ranges = List<Range>()
  read_marked(edit ranges, 0, size, size, ends)
  ranges
}

// Adds the ranges that start at `from` or later, until the list has `wanted` or more.
fn read_marked(
  edit ranges: List<Range>,
  from: Size,
  size: Size,
  wanted: Int,
  ends: fn(Size) -> Ends,
) {
  var closed = ranges.size, lanes = cells.from(from % cell_size)
  for cell in from / cell_size..size.ceil_div(cell_size) {
    if closed >= wanted { break }
    own = ends(cell)
    each_offset(cell, own.firsts & lanes, start => ranges.push(Range { start, size: 0 }))
    each_offset(cell, own.lasts & lanes, last => {
      ranges[closed].size = last + 1 - ranges[closed].start
      closed += 1
    })

    lanes = cells.from(0)
  }

  ranges.truncate(closed)
}

// Visits the offset in the data of each byte in a cell's mask, in order.
inline fn each_offset(cell: Size, mask: u64, visit: fn(Int)) {
  var rest = mask
  while rest != 0 {
    visit(cell * cell_size + rest.trailing_zeros())
    rest &= rest - 1
  }
}

// This many ranges show whether any pattern repeats often enough.
const lookahead = longest_pattern * fewest_repeats

// Returns `fold(marked(size, ends))`, but passes over a long series a cell at a time.
pub fn fold_marked(size: Size, ends: fn(Size) -> Ends) -> List<Series> {
  var folded = List<Series>(), window = List<Range>(), used = 0, read_to = 0
  loop {
    if window.size - used < lookahead and read_to < size {
      window.remove_range(0, replace(edit used, 0))
      wanted = lookahead + longest_pattern
      read_marked(edit window, read_to, size, wanted, ends)
      read_to = if window.size < wanted { size } else { window[window.size - 1].end() }
    }

    rest = window[used..]
    if rest.is_empty() { return folded }
    Pattern { period, count, stride } =
      best_pattern(rest, step => count_repeated(read_to, size, step, ends))
    for first in rest[..period] { folded.push(Series { first, count, stride }) }

    used += min(period * count, rest.size)
    read_to = max(read_to, rest[period - 1].end() + (count - 1) * stride)
  }
}

// Counts the ranges from `from` on that repeat the marks `stride` bytes before them, up to the
// first difference.
fn count_repeated(from: Size, size: Size, stride: Size, ends: fn(Size) -> Ends) -> Int {
  (first, back, distance) = (from / cell_size, stride / cell_size, stride % cell_size)
  var count = 0, lanes = cells.from(from % cell_size)
  var before = if first > back { ends(first - back - 1) } else { Ends { firsts: 0, lasts: 0 } }
  for cell in first..size.ceil_div(cell_size) {
    own = ends(cell)
    model = if back == 0 { own } else { ends(cell - back) }
    differences = lanes
      & ((own.firsts ^ cells.later(before.firsts, model.firsts, distance))
        | (own.lasts ^ cells.later(before.lasts, model.lasts, distance)))
    if differences != 0 {
      return count + (own.lasts & lanes & ~cells.from(differences.trailing_zeros())).count_ones()
    }

    count += (own.lasts & lanes).count_ones()
    (before, lanes) = (model, cells.from(0))
  }

  count
}

// Returns the console's address for an offset in the data.
pub fn address(offset: Int) -> Text { "0x{(data_start + offset).hex(8)}" }

pub fn Series.repeats(self) -> Text {
  if @count == 1 { "" } else { ", {@count} times, every {@stride}" }
}
