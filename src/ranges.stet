// Finds the ranges that hold an offset, without a step for any that don't. Each range is cut into
// aligned blocks whose sizes are powers of 2, with at most two of each size.

// For blocks of 1, 2, 4 … bytes, the ids of the ranges that have each block.
pub type Ranges { levels: List<Map<u32, List<u32>>> = [] }

pub fn Ranges.new() -> Ranges { Ranges {} }

pub fn Ranges.add(edit self, from: u32, to: u32, id: u32) {
  var low = from, high = to, level = 0
  while low < high {
    if level == @levels.size { @levels.push(Map()) }
    if low % 2 == 1 { @levels[level].get_or_insert(low, []).push(id) }
    if high % 2 == 1 { @levels[level].get_or_insert(high - 1, []).push(id) }
    (low, high, level) = (low.ceil_div(2), high / 2, level + 1)
  }
}

pub fn Ranges.holding(self, offset: u32) -> List<u32> {
  var ids = List<u32>()
  for level, blocks in @levels { ids.extend(blocks.get(offset >> level) else continue) }

  ids
}

type Small = u32 where it < 70

test "it finds each range that holds an offset just once" (added: List<(Small, Small)>, at: Small) {
  var ranges = Ranges.new(), expected = List<u32>()
  for id, (from, to) in added {
    ranges.add(from, to, u32(id))
    if from <= at < to { expected.push(u32(id)) }
  }

  expect ranges.holding(at).sorted() == expected
}
