// Remembers which stretches of the data have been covered, for each kind of array.
import sorted { SortedMap }

// Arrays of one kind have the same elements wherever they overlap.
pub data Kind { element: u32, stride: u32, alignment: u32 }

Kind is Ordered

// Each stretch's end, by its kind and start. No two of one kind overlap or touch.
pub type Coverage { ends: SortedMap<(Kind, u32), u32> }

pub fn Coverage.new() -> Coverage { Coverage { ends: SortedMap.new() } }

// Covers from..to, and returns the parts of it that are new, in order.
pub fn Coverage.add(edit self, kind: Kind, from: u32, to: u32) -> List<(u32, u32)> {
  require from < to

  var gaps = List<(u32, u32)>(), low = from, high = to, unseen_to = to
  while @last_starting_by(kind, unseen_to) is some((start, end)) and end >= from {
    if start <= from and to <= end { return [] }
    if end < unseen_to { gaps.push((end, unseen_to)) }
    (low, high, unseen_to) = (min(low, start), max(high, end), start)
    _ = @ends.remove((kind, start))
  }

  if from < unseen_to { gaps.push((from, unseen_to)) }
  _ = @ends.put((kind, low), high)
  gaps.reverse()
  gaps
}

fn Coverage.last_starting_by(self, kind: Kind, offset: u32) -> (u32, u32)? {
  entry = try @ends.iter().at_most((kind, offset)).descending().first()
  if entry.key.0 == kind { (entry.key.1, entry.value) } else { none }
}

type Small = u32 where it < 20

test "each offset of a kind is new just once" (stretches: List<(Bool, Small, Small)>) {
  var coverage = Coverage.new(), model = Set<(Bool, Int)>()
  for (is_wide, from, extra) in stretches {
    kind = Kind { element: 1, stride: if is_wide { 2 } else { 1 }, alignment: 0 }
    var expected = List<Int>()
    for at in from..=from + extra / 4 {
      if model.add((is_wide, at)) { expected.push(at) }
    }

    gaps = coverage.add(kind, from, from + extra / 4 + 1)
    expect gaps.flat_map(((start, end)) => List.filled_by(end - start, i => start + i)) == expected
  }
}
