// Remembers which stretches of the data have been covered, for each kind of array.
import sorted { SortedMap }

// Arrays of one kind have the same elements wherever they overlap. The caller chooses an id for
// each sort of element, such as its type or its width.
pub data Kind { id: u32, stride: u32, alignment: u32 }

Kind is Ordered

// Each stretch's end, by its kind and start. No two of one kind overlap or touch.
pub type Coverage { ends: SortedMap<(Kind, u32), u32> }

pub fn Coverage.new() -> Coverage { Coverage { ends: SortedMap.new() } }

// Covers from..to, and returns the parts of it that are new, in order.
pub fn Coverage.add(edit self, kind: Kind, from: u32, to: u32) -> List<(u32, u32)> {
  require from < to

  var gaps = List<(u32, u32)>(), low = from, high = to, unseen_to = to
  while @last_starting_by(kind, unseen_to) is some((start, end)) and end >= from {
    if start <= from and to <= end { return [] }
    if end < unseen_to { gaps.push((end, unseen_to)) }
    (low, high, unseen_to) = (min(low, start), max(high, end), start)
    _ = @ends.remove((kind, start))
  }

  if from < unseen_to { gaps.push((from, unseen_to)) }
  _ = @ends.put((kind, low), high)
  gaps.reverse()
  gaps
}

// Evenly spaced offsets, of which there's at least one.
pub data Row { first: Int, last: Int, stride: Int }

pub fn Row.within(self, low: Int, high: Int) -> Row? {
  first = @first + max(low - @first, 0).round_up(@stride)
  last = @last - max(@last - high, 0).round_up(@stride)
  if first <= last { Row { ..self, first, last } } else { none }
}

// Covers a row's offsets, and returns those that are new for this id and stride. It also returns at
// least one from each stretch that isn't new, where the rows that made it overlap one another.
pub fn Coverage.add_row(edit self, id: u32, row: Row) -> List<Row> {
  kind = Kind { id, stride: u32(row.stride), alignment: u32(row.first % row.stride) }

  // Doubling keeps neighbors from touching, and halving a gap's ends takes in what's beside it.
  gaps = @add(kind, u32(2 * row.first), u32(2 * row.last + 1))
  if gaps.is_empty() { return [Row { ..row, last: row.first }] }
  gaps.map(((from, to)) => Row { ..row, first: from / 2, last: to / 2 })
}

fn Coverage.last_starting_by(self, kind: Kind, offset: u32) -> (u32, u32)? {
  entry = try @ends.iter().at_most((kind, offset)).descending().first()
  if entry.key.0 == kind { (entry.key.1, entry.value) } else { none }
}

type Small = u32 where it < 20

test "each offset of a kind is new just once" (stretches: List<(Bool, Small, Small)>) {
  var coverage = Coverage.new(), model = Set<(Bool, Int)>()
  for (is_wide, from, extra) in stretches {
    kind = Kind { id: 1, stride: if is_wide { 2 } else { 1 }, alignment: 0 }
    var expected = List<Int>()
    for at in from..=from + extra / 4 {
      if model.add((is_wide, at)) { expected.push(at) }
    }

    gaps = coverage.add(kind, from, from + extra / 4 + 1)
    expect gaps.flat_map(((start, end)) => List.filled_by(end - start, i => start + i)) == expected
  }
}

test "a row gives its new offsets, and one that it shares with each earlier row" (
  rows: List<(Small, Small)>,
  is_wide: Bool,
) {
  stride = 1 + 2 * Int(is_wide)
  var coverage = Coverage.new(), groups = Map<Int, Int>()  // Rows that overlap are one group.
  for group, (first, extra) in rows {
    offsets = List.filled_by(extra / 4 + 1, i => first + i * stride)
    given = coverage.add_row(0, Row { first, last: offsets[offsets.size - 1], stride }).flat_map(
      row => List.filled_by((row.last - row.first) / stride + 1, i => row.first + i * stride)
    )

    met = offsets.filter_map(at => groups.get(at))
    expect given.all(at => offsets.has(at)) and offsets.all(at => groups.has(at) or given.has(at))
    expect met.all(earlier => given.any(at => groups.get(at) == earlier))
    for _, edit earlier in groups {
      if met.has(earlier) { earlier = group }
    }

    for at in offsets { groups[at] = group }
  }
}
