// Folds ranges that repeat at a fixed distance, so that a table's padding takes one line to list
// and not one for each element.
import ./machine { data_start }

pub data Range { start: Int, size: Int }

// `count` ranges like `first`, each `stride` bytes after the one before.
pub data Series { first: Range, count: Int = 1, stride: Int = 0 }

const longest_pattern = 32
const fewest_repeats = 3

// The ranges have to be in order of their starts.
pub fn fold(ranges: [Range]) -> List<Series> {
  var folded = List<Series>(), rest = ranges
  while not rest.is_empty() {
    var period = 1, count = 1
    for tried in 1..=longest_pattern {
      repeats = count_repeats(rest, tried)
      if repeats >= fewest_repeats and repeats * tried > count * period {
        (period, count) = (tried, repeats)
      }
    }

    stride = if count > 1 { rest[period].start - rest[0].start } else { 0 }
    for first in rest[..period] { folded.push(Series { first, count, stride }) }

    rest = rest[period * count..]
  }

  folded
}

// Counts how many times in a row the first `period` ranges occur, evenly spaced.
fn count_repeats(ranges: [Range], period: Int) -> Int {
  stride = (ranges.get(period) else return 1).start - ranges[0].start
  var end = period
  while end < ranges.size
      and ranges[end].size == ranges[end - period].size
      and ranges[end].start - ranges[end - period].start == stride {
    end += 1
  }

  end / period
}

// Returns the console's address for an offset in the data.
pub fn address(offset: Int) -> Text { "0x{(data_start + offset).hex(8)}" }

pub fn Series.repeats(self) -> Text {
  if @count == 1 { "" } else { ", {@count} times, every {@stride}" }
}
