// Reads a sum as a path through nested arrays, with the widest stride outermost.
part of sums

// One array on the path.
type Level {
  span: Span,  // The offsets that it reaches, from where the level before it leads.
  inset: Int = 0,
  constant: Int = 0,  // How much of each offset doesn't come from `terms`.
  terms: u16 = 0,     // A bit for each term that indexes it.
  site: Site = 0,
  is_index: Bool = false,  // It's false for the steps that the pointer itself takes.
}

fn Term.step(self) -> Int { Int(@factor).abs() * max(@value.span.stride, 1) }

// The pointer comes first, and then the indexes from the widest step to the narrowest.
fn Term.depth(self) -> Int {
  if @is_pointer() { Int.min_value() } else { -@step() }
}

fn Term.offsets(self) -> Span {
  if @is_pointer() { @value.span } else { @value.as_number().times(@factor) }
}

fn Term.level(self, position: Int) -> Level {
  offsets = @offsets().plus(span.exactly(@shift))
  is_whole_elements = not @is_pointer() and Int(@shift) % max(offsets.stride, 1) == 0
  Level {
    span: offsets,
    inset: if is_whole_elements {
      0
    } else {
      Int(@inset) + if @is_pointer() { @value.inset } else { 0 }
    },
    constant: @shift,
    terms: u16(1) << position,
    site: @site,
    is_index: not @is_pointer(),
  }
}

fn Level.move(edit self, distance: Int) {
  @span = @span.plus(span.exactly(distance))
  @constant += distance
}

// Whether the inner level leaves no gaps between this one's elements.
fn Level.is_filled_by(self, inner: Level) -> Bool {
  stride = inner.span.stride
  @span.stride % stride == 0 and (inner.span.count() else @span.stride) * stride >= @span.stride
}

// Indexes that were added together make one flat array, if that reaches the same bytes. It might
// not if a length has to be guessed.
fn Level.is_flat_with(self, inner: Level) -> Bool {
  is_counted = @span.count() is not none and inner.span.count() is not none
  @is_index
    and @site == inner.site
    and @is_filled_by(inner)
    and (is_counted or @span.stride == inner.span.stride)
}

fn Level.plus(self, inner: Level) -> Level {
  Level {
    ..self,
    span: @span.plus(inner.span),
    inset: @inset + inner.inset,
    constant: @constant + inner.constant,
    terms: @terms | inner.terms,
  }
}

// Returns at least one level. Only a lone level can have no stride.
fn Sum.levels(self) -> List<Level> { @levels_by((outer, inner) => outer.is_flat_with(inner)) }

// The same, but with every array flat that leaves no gaps.
fn Sum.unfilled_levels(self) -> List<Level> {
  @levels_by((outer, inner) => outer.is_filled_by(inner))
}

// Returns the position of the first of these terms that has the least depth.
inline fn Sum.outermost_among(self, terms: u32) -> Int {
  var best = terms.trailing_zeros()
  for position in best + 1..@terms().size {
    if (terms >> position) & 1 == 1 and @terms()[position].depth() < @terms()[best].depth() {
      best = position
    }
  }

  best
}

fn Sum.levels_by(self, is_flat: fn(Level, Level) -> Bool) -> List<Level> {
  // A term with just one value is a constant. It goes with the next level that has a stride.
  var levels = List<Level>(), carried = 0, start = @constant
  var unread = u32((1 << @terms().size) - 1)
  while unread != 0 {
    position = @outermost_among(unread)
    unread ^= u32(1) << position
    var level = @terms()[position].level(position)
    start = start -% @terms()[position].shift
    if level.span.single() is some(n) {
      if level.is_index { carried += n } else { start = start +% i32.wrap(n) }
      continue
    }

    level.move(replace(edit carried, 0))
    while levels.last() is some(outer) and is_flat(outer, level) {
      level = outer.plus(level)
      _ = levels.pop()
    }

    levels.push(level)
  }

  // With no upper bound, as in `table[id - 1]`, we assume that the code doesn't index before the
  // start.
  for edit level in levels {
    if level.is_index and level.span.high() is none {
      level.span = level.span.at_least(0) else panic("the span has no upper bound")
    }
  }

  if levels.is_empty() { levels.push(Level { span: span.exactly(0) }) }
  last = levels.size - 1
  levels[0].move(start)
  levels[last].move(carried)
  levels[last].inset += carried
  levels
}

// Returns the number, or the pointer into the innermost array. For each array that's outside that
// one, `enter` gets the pointer to its element, and the base that then stands for that element.
pub fn Sum.resolve(self, enter: fn(Site, Value, Base)) -> Value {
  pointer = @pointer() else return value.number(@span_without(0))
  if @terms().size == 1 {  // This is the usual case, and needs no list of levels.
    if @constant == 0 { return pointer.value }
    offsets = pointer.value.span.plus(span.exactly(@constant))
    return pointer.value.with_span(offsets, pointer.value.inset + pointer.inset)
  }

  var reached = copy pointer.value, outer = u16(0)
  for depth, level in @levels() {
    if depth > 0 {
      element: Base = :element(pointer.site, outer)
      enter(level.site, reached, element)
      reached.base = element
    }

    reached = reached.with_span(level.span, level.inset)
    outer |= level.terms
  }

  reached
}

pub fn Sum.value(self) -> Value {
  @resolve((_, _, _) => {})
}

// Splits the address of a load or a store into a pointer and the offset of a field. A negative
// offset is subtracted like any other number, since it may be the 1 of `table[id - 1]`.
pub fn Sum.displaced(self, offset: i32, site: Site, data_size: Size) -> (Sum, i32) {
  displacement = constant(offset, data_size)
  if @pointer() is not none and displacement.terms().is_empty() and offset >= 0 {
    return (self, offset)
  }

  (compute(:add, self, displacement, site, data_size), 0)
}

// Returns what a sum with no pointer comes to, leaving out some of its terms.
fn Sum.span_without(self, terms: u16) -> Span {
  var total = span.exactly(@constant)
  for position, term in @terms() {
    if (terms >> position) & 1 == 0 { total = total.plus(term.offsets()) }
  }

  total
}
