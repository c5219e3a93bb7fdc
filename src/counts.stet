// Gives an array that nothing limits the count that a hint gives it, in place of a guess.
part of placement

type Counting {
  used: Set<(Int, TypeId)> = Set(),  // Each hint's offset, with the elements that it has counted.
  // The end of each hinted array that a pointer steps along, by its stride, alignment and start.
  stepped: SortedMap<(Int, Int, Int), Int> = SortedMap.new(),
}

// Returns none unless a hint fits an array that starts here.
pub fn Placement.hinted_count(self, first: Int, stride: Int) -> Int? {
  count = (try @hints.counts.get(first)).elements
  if stride > 0 and count <= @data.size + 1 and @has_room_for(first, stride, count) {
    count
  } else {
    none
  }
}

// Returns the lines of the hints that fit no array, in order.
pub fn Placement.unused_hints(self) -> List<Int> {
  var used = Set<Int>(), lines = List<Int>()
  for (first, element) in @counting.used {
    if @types.is_dereferenced(element) { _ = used.add(first) }
  }

  for first, count in @hints.counts {
    if not used.has(first) { lines.extend(count.lines) }
  }

  lines.sorted()
}

fn Placement.add_unlimited(edit self, run: Run, is_stepped: Bool = false) {
  count = @hinted_count(run.first, run.stride) else return @start_guess(run, is_stepped)
  _ = @counting.used.add((run.first, run.element))
  @add_counted(Run { ..run, count })
}

// If a type holds itself, each element seems to start an array of its own. Those end with the
// hinted one that they're in.
fn Placement.add_stepped(edit self, run: Run) {
  if not @may_step(run) { return }
  key = (run.stride, run.first % run.stride, run.first)
  if @hinted_count(run.first, run.stride) is some(count) {
    _ = @counting.stepped.put(key, run.offset_of(count))
  } else if @counting.end_around(key) is some(end) {
    return @add_counted(Run { ..run, count: (end - run.first) / run.stride })
  }

  @add_unlimited(run, is_stepped: true)
}

fn Counting.end_around(self, key: (Int, Int, Int)) -> Int? {
  if @stepped.is_empty() { return none }
  (stride, alignment, at) = key
  nearest = try @stepped.iter().at_least((stride, alignment, 0)).at_most(key).descending().first()
  if at < nearest.value { nearest.value } else { none }
}
