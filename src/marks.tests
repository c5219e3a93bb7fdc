type Offset = Int where 0 <= it <= 140
type Small = Int where 1 <= it <= 12

test "it acts as a set, with or without a grid" (
  pairs: List<(Offset, u8)>,
  first: Small,
  stride: Small,
) {
  var marks = Marks.new(140), model = Set<(Int, u32)>()
  expect marks.add_grid(1, first, stride, 10)
  for (offset, drawn) in pairs + pairs {
    for id in [u32(drawn), 1] {
      expect marks.has(offset, id) == model.has((offset, id))
      expect marks.add(offset, id) == model.add((offset, id))
    }
  }

  for offset in 0..=140 { expect marks.has(offset, 1) == model.has((offset, 1)) }
}
