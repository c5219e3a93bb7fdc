// Why the marks on the ranges' first and last bytes can stand in for the list of ranges.
part of series

// How many of the ranges end at this offset or before it.
spec fn ended(all: [Range], at: Int) -> Int {
  opaque

  claim 0 <= result <= all.size
  claim if are_apart(all) {
    every i in 0..all.size { (i < result) == (all[i].start + all[i].size <= at) }
  }

  all.find_where(range => range.start + range.size > at) else all.size
}

// Whether no range has bytes on both sides of this offset.
spec fn is_between(all: [Range], at: Int) -> Bool {
  ended(all, at) == all.size or at <= all[ended(all, at)].start
}

proof fn an_end_is_between(all: [Range], index: Int) {
  require are_apart(all), 0 <= index < all.size

  spec end = all[index].start + all[index].size
  claim ended(all, end) == index + 1 and is_between(all, end)
}

proof fn ranges_take_room(all: [Range], size: Int, count: Int) {
  require lie_within(all, size), 0 <= count <= all.size
  decreases count

  claim count == all.size or all[count].start >= count

  if count > 0 { ranges_take_room(all, size, count - 1) }
}

// Whether `ranges` has gained those that end in from..at, and `start` is that of any that's open.
spec fn has_read(
  ranges: [Range],
  before: [Range],
  all: [Range],
  from: Int,
  at: Int,
  start: Int,
) -> Bool {
  ended(all, from) <= ended(all, at)
    and ranges == before + all[ended(all, from)..ended(all, at)]
    and (is_between(all, at) or start == all[ended(all, at)].start)
}

// What's left of a mask once this many of its lanes have been read.
spec fn unread(mask: u64, lanes: Int) -> u64 {
  if 0 <= lanes < cell_size { mask & cells.from(lanes) } else { 0 }
}

proof fn lowest_is_next(own: Ends, done: Int) {
  require 0 <= done <= cell_size

  spec rest = unread(own.firsts | own.lasts, done)
  spec next = rest.trailing_zeros()
  claim done <= next and (rest == 0) == (next == cell_size)
  claim every lane in 0..64 {
    if done <= lane < next {
      not cells.has(own.firsts, lane) and not cells.has(own.lasts, lane)
    }
  }

  claim if rest != 0 {
    rest & (rest - 1) == unread(own.firsts | own.lasts, next + 1)
  }

  if rest != 0 { lowest_is_dropped(own.firsts | own.lasts, done, next) }
}

proof fn lowest_is_dropped(mask: u64, low: cells.Lane, lane: cells.Lane) {
  spec rest = mask & cells.from(low)

  require rest != 0, lane == rest.trailing_zeros()

  claim rest & (rest - 1) == unread(mask, lane + 1)

  prove rest & (rest - 1) == rest & (cells.from(lane) <<% 1) by bits
  prove rest & (cells.from(lane) <<% 1) == mask & (cells.from(lane) <<% 1) by bits
}

proof fn mark_is_read(all: [Range], at: Int) {
  require are_apart(all)

  spec index = ended(all, at)
  claim is_first(all, at) == (index < all.size and all[index].start == at)
  claim is_last(all, at) == (index < all.size and all[index].start + all[index].size == at + 1)
  claim ended(all, at + 1) == index + Int(is_last(all, at))
  claim if is_last(all, at) { is_between(all, at + 1) }
}

proof fn unmarked_lanes_are_skipped(own: Ends, cell: Int, all: [Range], from: Int, to: Int) {
  require are_apart(all),
    are_ends(own, cell, all),
    cell * cell_size <= from <= to <= (cell + 1) * cell_size
  require every lane in from - cell * cell_size..to - cell * cell_size {
    not cells.has(own.firsts, lane) and not cells.has(own.lasts, lane)
  }

  decreases to - from

  claim ended(all, to) == ended(all, from) and is_between(all, to) == is_between(all, from)

  if from < to {
    unmarked_lanes_are_skipped(own, cell, all, from, to - 1)
    lane_is_marked(own, cell, all, to - 1 - cell * cell_size)
  }
}

proof fn lane_is_marked(own: Ends, cell: Int, all: [Range], lane: cells.Lane) {
  require are_ends(own, cell, all)

  claim cells.has(own.firsts, lane) == is_first(all, cell * cell_size + lane)
  claim cells.has(own.lasts, lane) == is_last(all, cell * cell_size + lane)
}

// Whether the marks in from..to are the same as those `stride` bytes before them.
spec fn marks_repeat(all: [Range], from: Int, to: Int, stride: Int) -> Bool {
  every at in from..to { mark_repeats(all, at, stride) }
}

spec fn mark_repeats(all: [Range], at: Int, stride: Int) -> Bool {
  is_first(all, at) == is_first(all, at - stride) and is_last(all, at) == is_last(all, at - stride)
}

// Whether the marks repeat from this offset to the end of the next `count` ranges.
spec fn are_repeated(all: [Range], from: Int, count: Int, stride: Int) -> Bool {
  last = ended(all, from) + count - 1
  count <= 0
    or (last < all.size and marks_repeat(all, from, all[last].start + all[last].size, stride))
}

proof fn lane_is_alike(
  own: Ends,
  before: Ends,
  model: Ends,
  distance: cells.Lane,
  low: cells.Lane,
  lane: cells.Lane,
) {
  require low <= lane < (cells.from(low) & unlike(own, before, model, distance)).trailing_zeros()

  claim cells.has(own.firsts, lane)
    == cells.has(cells.later(before.firsts, model.firsts, distance), lane)
  claim cells.has(own.lasts, lane)
    == cells.has(cells.later(before.lasts, model.lasts, distance), lane)
}

proof fn lanes_repeat(
  all: [Range],
  own: Ends,
  before: Ends,
  model: Ends,
  cell: Int,
  stride: Size,
  low: cells.Lane,
) {
  spec back = stride / cell_size

  require stride <= cell * cell_size + low,
    are_ends(own, cell, all),
    are_ends(model, cell - back, all)
  require cell <= back or are_ends(before, cell - back - 1, all)

  spec distance = stride % cell_size
  spec high = (cells.from(low) & unlike(own, before, model, distance)).trailing_zeros()
  claim low <= high
  claim marks_repeat(all, cell * cell_size + low, cell * cell_size + high, stride)

  prove every at in cell * cell_size + low..cell * cell_size + high {
    mark_repeats(all, at, stride)
  } by {
    lane = at - cell * cell_size
    lane_is_alike(own, before, model, distance, low, lane)
  }
}

spec fn count_in(mask: u64, low: cells.Lane, high: Int) -> Int {
  (mask & cells.from(low) & ~unread(u64.max_value(), high)).count_ones()
}

proof fn lane_is_counted(mask: u64, low: cells.Lane, lane: cells.Lane) {
  require low <= lane

  claim count_in(mask, low, lane + 1) == count_in(mask, low, lane) + Int(cells.has(mask, lane))

  one_more_lane(mask & cells.from(low), lane)
  prove ~unread(u64.max_value(), lane + 1) == cells.up_to(lane)
  prove unread(u64.max_value(), lane) == cells.from(lane)
  prove Int(((mask & cells.from(low)) >> lane) & 1) == Int(cells.has(mask, lane))
}

proof fn one_more_lane(mask: u64, lane: cells.Lane) {
  claim (mask & cells.up_to(lane)).count_ones()
    == (mask & ~cells.from(lane)).count_ones() + Int((mask >> lane) & 1) by bits
}

proof fn lasts_are_counted(all: [Range], own: Ends, cell: Int, low: cells.Lane, high: Int) {
  require are_apart(all), are_ends(own, cell, all), low <= high <= cell_size
  decreases high

  claim count_in(own.lasts, low, high)
    == ended(all, cell * cell_size + high) - ended(all, cell * cell_size + low)

  if high > low {
    lasts_are_counted(all, own, cell, low, high - 1)
    lane_is_counted(own.lasts, low, high - 1)
  }
}

// If one range repeats an earlier one, and so do the marks after it, then so does the next range.
proof fn next_range_repeats(all: [Range], index: Int, period: Int, stride: Int) {
  require are_apart(all), index < all.size, repeats(all, index - 1, index, period, stride)
  require marks_repeat(
    all,
    all[index - 1].start + all[index - 1].size,
    all[index].start + all[index].size,
    stride,
  )

  claim repeats(all, index, index + 1, period, stride)

  (own, model) = (all[index], all[index - period])
  prove mark_repeats(all, model.start + stride, stride) and is_first(all, model.start + stride)
  last = own.start + min(own.size, model.size) - 1
  prove mark_repeats(all, last, stride)
}

proof fn pattern_goes_on(all: [Range], done: Int, read_to: Int, pattern: Pattern, more: Int) {
  spec seen = ended(all, read_to)

  require are_apart(all), 0 <= done < seen, read_to == all[seen - 1].start + all[seen - 1].size
  require done + pattern.period * pattern.count > seen, pattern.fits(all[done..seen], more)
  require are_repeated(all, read_to, more, pattern.stride)

  claim pattern.holds_at(all, done)

  prove every end in seen..seen + more + 1 {
    repeats(all, done + pattern.period, end, pattern.period, pattern.stride)
  } by {
    if end > seen {
      next_range_repeats(all, end - 1, pattern.period, pattern.stride)
    }
  }
}
