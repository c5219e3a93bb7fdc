// Finds the tables that the code names, since most of a game's data is usually their records.
part of placement

// A shorter table isn't worth preparing for.
const fewest_records = 3

// Gives each type of element a grid for the longest table that it seems to have.
fn Placement.expect_tables(edit self) {
  var longest = Map<TypeId, Run>()
  for (offset, id) in @globals {
    for (member, link) in @types.members(id) {
      :array(inset, stride, limit) = member else continue
      (element, first) = (@types.root(link.child), offset + inset)
      count = @likely_count(first, stride, limit)
      if count >= fewest_records and count > (longest.get(element)?.count else 0) {
        longest[element] = Run { element, parent: none, first, stride, count, site: link.site }
      }
    }
  }

  longest.retain((element, run) => @placed.add_grid(u32(element), run.first, run.stride, run.count))
  if @attempt is :hopeful { return @seal(longest.values()) }
  for element, run in longest {
    @outermost.add_grid(u32(element), run.first, run.stride, run.count)
  }
}

// Returns how many whole elements a forward array probably has. This affects only the speed.
fn Placement.likely_count(self, first: Int, stride: Int, limit: Int?) -> Int {
  if stride <= 0 or not 0 <= first <= @data.size { return 0 }
  if limit is some(count) { return min(count, (@data.size - first) / stride) }
  next = @globals.get(@globals.partition_point(((offset, _)) => offset < first + stride))
  ((if next is some((offset, _)) { Int(offset) } else { @data.size }) - first) / stride
}
