// What a register holds, as a sum of named values times constants. The names show that
// `(i << 1) + i` is one index times 3, and not two indexes that could each be anything.

import ./machine { Operation, Site, Transfer }
import ./span { Span }
import ./value { Base, Relation, Value, pointer_rank }

// A sum with more indexes than this is cut down to one, so that an instruction takes constant time.
const max_indexes = 8

type Term {
  name: Base,    // Within one pass through a block, terms of the same name hold the same value.
  value: Value,  // What's known of that value.
  factor: i32 = 1,
  is_offset: Bool = false,  // Whether the way that it was added shows that it isn't the pointer.
  origin: Origin,  // Values with different names may still move together, if their origins overlap.
  widest_stride: u32 = 0,  // For a merged value, the widest step on one path or between two.
  trust: Trust = :exact,
  lineage: Lineage = Lineage {},
  is_difference: Bool = false,  // Whether it stands for a sum that takes one index from another.
  // The rest say how the code put the sum together, which decides how its arrays are described.
  shift: i32 = 0,  // The part of the sum's constant that goes with this term.
  inset: i32 = 0,  // The part of the shift that's an offset within an element.
  site: Site = 0,  // Where it was added to the pointer. The pointer has the latest such site.
}

// No two terms have the same name, and no factor is 0. The arithmetic wraps, as the console's does.
pub type Sum { terms: Frozen<List<Term>>, constant: i32 }

fn sum_of(take terms: List<Term>, constant: i32) -> Sum {
  Sum { terms: Frozen.of(terms), constant }
}

pub fn Sum.of(name: Base, known: Value) -> Sum {
  sum_of([Term { name, value: known, origin: origin_of(name) }], 0)
}

// A 32-bit value that the function can't see into.
pub fn opaque(name: Base) -> Sum { Sum.of(name, Value.of(name)) }

pub fn constant(n: i32, data_size: Size) -> Sum {
  base = value.constant(n, data_size).base
  if base is :number { sum_of([], n) } else { opaque(base) }
}

// Whether it's the same on every pass through the code.
fn Sum.is_fixed(self) -> Bool { @terms.all(term => term.name is :global(_)) }

fn Sum.single(self) -> Int? { @value().as_number().single() }

fn Sum.find(self, name: Base) -> Int? { @terms.find_where(term => term.name == name) }

fn Term.is_pointer(self) -> Bool { not @is_offset and @value.base is not :number }

fn Sum.pointer(self) -> read Term? { @terms.first_where(term => term.is_pointer()) }

// What's scaled is a number, whatever else it might have been.
fn Term.scaled(self) -> Term {
  known = if pointer_rank(@value.base) == 1 { value.unknown_number() } else { @value }
  Term { ..self, value: known, is_offset: true }
}

pub fn compute(operation: Operation, left: Sum, right: Sum, site: Site, data_size: Size) -> Sum {
  if left.is_fixed()
      and right.is_fixed()
      and left.single() is some(a)
      and right.single() is some(b) {
    // An address plus a number is still within the object at that address.
    is_offset = operation is :add | :sub
      and left.terms.is_empty() != right.terms.is_empty()
      and (operation is :add or right.terms.is_empty())
    if not is_offset {
      return constant(value.evaluate(operation, u32.wrap(a), u32.wrap(b)), data_size)
    }
  }

  match operation {
    :add => left.plus(right, 1, site)
    :sub => left.plus(right, -1, site)
    :mul if left.is_fixed() and left.single() is some(factor) => right.times(i32.wrap(factor))
    :mul if right.single() is some(factor) => left.times(i32.wrap(factor))
    :mul if left.single() is some(factor) => right.times(i32.wrap(factor))
    :shl if right.single() is some(bits) => left.times(i32.wrap(1 << (bits & 31)))
    else => {
      known = value.scrambled(operation, left.value(), right.value(), data_size)
      origin = scrambled_origin(operation, left, right)
      lineage = left.lineage().join(right.lineage())
      made = Term { name: :result(site), value: known, origin, lineage }.with_skipping(
        known.span.stride != 0 and scrambled_skips(operation, left, right, site)
      )
      if operation is not :band or known.as_number().single() is not none {
        return sum_of([made], 0)
      }

      if right.single() is some(mask) { return left.masked(u32.wrap(mask), made) }
      if left.single() is some(mask) { return right.masked(u32.wrap(mask), made) }
      sum_of([made], 0)
    }
  }
}

fn Term.times(self, factor: i32) -> Term {
  Term { ..self, factor: @factor *% factor, shift: @shift *% factor, inset: @inset *% factor }
}

fn Sum.times(self, factor: i32) -> Sum {
  simplified(@offset_terms().map(term => term.scaled().times(factor)), @constant *% factor)
}

// A constant that comes with an index, as in `table + (12 * i + 4)`, moves the start of the array.
fn Sum.offset_terms(self) -> List<Term> {
  is_one_index = @terms.size == 1 or (@terms.size > 1 and @levels().size == 1)
  @terms.map(term => if is_one_index { Term { ..term, inset: 0 } } else { term })
}

// `sign` is 1 to add `other`, or -1 to subtract it.
fn Sum.plus(self, other: Sum, sign: i32, site: Site) -> Sum {
  if other.terms.is_empty() { return @shifted(other.constant *% sign) }
  if @terms.is_empty() and sign == 1 { return other.shifted(@constant) }

  // Whichever side looks more like a pointer is the pointer, and the other is an offset from it.
  (own_rank, other_rank) = (@rank_beside(other), other.rank_beside(self))
  keeps_own = own_rank > other_rank and (sign == 1 or other_rank == 0)
  keeps_other = other_rank > own_rank and sign == 1
  is_own_outer = keeps_own or (not keeps_other and @widest_step() >= other.widest_step())
  var terms = @addends(keeps_own, is_own_outer, site)
  for added in other.addends(keeps_other, not is_own_outer, site) {
    if @find(added.name) is some(at) {
      terms[at] = terms[at].plus(added.times(sign), site)
    } else {
      terms.push(added.times(sign))
    }
  }

  terms.retain(term => term.factor != 0)
  if not (keeps_own or keeps_other) or is_plain_sum(terms) { choose_pointer(edit terms) }
  total = simplified(terms, @constant +% other.constant *% sign)

  // The distance between two addresses is a number of its own. So is any other sum that has two
  // constant addresses, such as `names + (p - monsters)`, whose stride is unknown.
  if total.terms.count(term => term.value.base is :global(_)) > 1 {
    offsets = total.terms.map(term => Term { ..term, is_offset: true })
    return sum_of([sum_of(offsets, total.constant).collapsed(:result(site))], 0)
  }

  if total.terms.count(term => term.is_offset) > max_indexes { total.cut_down(site) } else { total }
}

// Makes one index of them all. It's blurred, since it may be added to one of them again.
fn Sum.cut_down(self, site: Site) -> Sum {
  index = sum_of(@terms.filter(term => term.is_offset), 0).collapsed(:result(site))
  var terms = @terms.filter(term => not term.is_offset)
  terms.push(Term { ..index, is_offset: true, site, trust: index.trust.and_also(:blurred) })
  sum_of(terms, @constant)
}

// A value that's on both sides is being scaled, so it isn't the pointer.
fn Sum.rank_beside(self, other: Sum) -> Int {
  pointer = @pointer() else return 0
  if other.find(pointer.name) is none { pointer_rank(pointer.value.base) } else { 0 }
}

fn Sum.widest_step(self) -> Int { @terms.map(term => term.step()).max() else 0 }

// Returns the terms as they go into a larger sum.
fn Sum.addends(self, keeps_pointer: Bool, is_outer: Bool, site: Site) -> List<Term> {
  if keeps_pointer {
    return @terms.map(term => if term.is_pointer() { Term { ..term, site } } else { term })
  }

  (if is_outer { copy @terms.value } else { @offset_terms() }).map(term => Term {
    ..term,
    is_offset: true,
    site,
  })
}

fn Term.plus(self, other: Term, site: Site) -> Term {
  Term {
    ..@scaled(),
    factor: @factor +% other.factor,
    shift: @shift +% other.shift,
    inset: @inset +% other.inset,
    site,
  }
}

// Whether all that may be a pointer is added just once. A difference is more likely a length.
fn is_plain_sum(terms: [Term]) -> Bool {
  terms.all(term => term.factor == 1 or term.value.base is :number)
}

// In `p + i`, either may be the pointer. Adding `i` again shows that it's `p`.
fn choose_pointer(edit terms: [Term]) {
  highest = terms.map(term => pointer_rank(term.value.base)).max() else 0
  is_clear =
    is_plain_sum(terms) and terms.count(term => pointer_rank(term.value.base) == highest) == 1
  for edit term in terms {
    term.is_offset = not (is_clear and highest > 0 and pointer_rank(term.value.base) == highest)
  }
}

// A constant that's added by itself is an offset within the innermost element.
fn Sum.shifted(self, n: i32) -> Sum {
  if n == 0 { return self }
  var terms = copy @terms.value
  total = @constant +% n
  at = terms.find_max_by(term => term.depth()) else return sum_of([], total)
  (terms[at].shift, terms[at].inset) = (terms[at].shift +% n, terms[at].inset +% n)

  // In `table + 4 + 12 * i - 4`, it only undoes the pointer's own constant.
  if terms.size == 2
      and terms[1 - at].is_pointer()
      and terms[1 - at].value.span.stride == 0
      and terms[1 - at].shift.sign() == -n.sign()
      and Int(total) % terms[at].factor == 0 {
    (terms[1 - at].shift, terms[at].shift) = (0, total)
  }

  sum_of(terms, total)
}

// Drops the terms that have cancelled, and leaves their constants with the innermost that remains.
fn simplified(take terms: List<Term>, constant: i32) -> Sum {
  terms.retain(term => term.factor != 0)
  var unclaimed = constant
  for term in terms { unclaimed = unclaimed -% term.shift }

  if terms.find_max_by(term => term.depth()) is some(at) {
    terms[at].shift = terms[at].shift +% unclaimed
  }

  sum_of(terms, constant)
}

// The constant address in a sum, which may turn out to be that of a field of a table.

pub data Address {
  base: u32,    // The constant in the code, as an offset in the data.
  offset: Int,  // The same, with any number that was added to it before it was indexed.
}

pub fn Sum.address(self) -> Address? {
  pointer = try @pointer()
  :global(base) = pointer.value.base else return none
  (steps, first) = (pointer.value.span, pointer.value.span.anchor - pointer.value.inset)

  // A pointer that steps has had its numbers added up, and a whole stride may be one of the steps.
  added = if steps.stride == 0 {
    first + pointer.shift
  } else if 0 <= first < steps.stride {
    first
  } else {
    0
  }

  Address { base, offset: base + added }
}

// Returns the positions of the indexes, outermost first.
fn Sum.indexes(self) -> List<Int> {
  var order = List.filled_by(@terms.size, position => position)
  order.retain(position => not @terms[position].is_pointer())
  order.sort_by(position => @terms[position].depth())
  order
}

// If the sum still holds a constant address itself, returns the factors of its indexes, outermost
// first.
pub fn Sum.address_factors(self) -> List<i32> {
  if @pointer()?.name is not some(:global(_)) { return [] }
  @indexes().map(position => @terms[position].factor)
}

// Returns this sum less `field`, written with another constant address in place of its own.
pub fn Sum.rebased(self, base: u32, field: i32) -> Sum {
  var terms = copy @terms.value
  edit pointer = terms.first_where(term => term.is_pointer()) else panic("it has an address")
  :global(own) = pointer.name else panic("it holds the constant itself")
  (name, distance) = (Base.global(base), i32.wrap(Int(own) - base - field))
  pointer = Term {
    ..pointer,
    name,
    value: Value.of(name),
    origin: origin_of(name),
    shift: pointer.shift +% distance,
  }

  sum_of(terms, @constant +% distance)
}

// Adds a field's offset. If the inner index counts from 1, as in `table[i].items[id - 1]`, it goes
// with the outer one. Otherwise it would cancel the -1, and `items` would start an element early.
pub fn Sum.at_field(self, field: i32) -> Sum {
  var terms = copy @terms.value
  order = @indexes()
  innermost = order.last() else panic("it has an index")
  at = if terms[innermost].shift < 0 { order[0] } else { innermost }
  (terms[at].shift, terms[at].inset) = (terms[at].shift +% field, terms[at].inset +% field)
  sum_of(terms, @constant +% field)
}

// A comparison limits an index, and so every sum that the index is in, whether that's worked out
// before the comparison or after it.

// The terms of a sum that a comparison tells us about. The sum is those plus a member of `rest`.
type Focus { terms: u16, rest: Span }

// What's been learned of an index. If the index is a sum of several terms, it gets a new name.
pub type Finding { terms: List<Term>, index: Term }

// Pointers are compared within their innermost array, and a number limits its outermost index.
fn Sum.focus(self) -> Focus {
  if @pointer() is none {
    outermost = @unfilled_levels()[0]
    return Focus { terms: outermost.terms, rest: @span_without(outermost.terms) }
  }

  innermost = @levels().last() else panic("there's always a level")
  Focus { terms: innermost.terms, rest: span.exactly(innermost.constant) }
}

fn Sum.terms_in(self, focus: Focus) -> List<Term> {
  var terms = List<Term>()
  for position, term in @terms.value {
    if (focus.terms >> position) & 1 == 1 { terms.push(term) }
  }

  terms
}

// Returns what's learned on a path where this sum has this relation to `other`.
pub fn Sum.finding(self, relation: Relation, other: Sum, new_name: Base) -> Finding? {
  own = @value()
  narrowed = own.given(relation, other.value())
  if narrowed == own or own.base is :global(_) and narrowed.base is :number { return none }

  // What looked like a pointer has turned out to be a small number.
  if narrowed.base != own.base {
    known = value.number(narrowed.span.plus(span.exactly(-Int(@constant))))
    index = if @terms.value is [only] { only } else { @collapsed(new_name) }
    return Finding { terms: @terms.value, index: Term { ..index, value: known } }
  }

  focus = @focus()
  bounds = narrowed.span.plus(focus.rest.times(-1))
  var terms = @terms_in(focus)
  if terms is [only] {
    if only.is_offset and only.value.base is :global(_) { return none }
    known = if only.is_pointer() { only.value } else { only.scaled().value }
    return Finding {
      terms: [Term { ..only, factor: 1 }],
      index: Term { ..only, value: known.grown(try known.span.scaling_into(only.factor, bounds)) },
    }
  }

  var divisor = 0
  for term in terms { divisor = divisor.gcd(term.factor) }

  if divisor == 0 { return none }
  for edit term in terms { term.factor = i32(Int(term.factor) / divisor) }

  var index = sum_of(terms, 0).collapsed(new_name)
  index.value = value.number(try index.value.span.scaling_into(divisor, bounds))
  Finding { terms, index }
}

pub fn Sum.given(self, finding: Finding) -> Sum {
  at = @find(finding.terms[0].name) else return self
  multiple = Int(@terms[at].factor) / finding.terms[0].factor
  var terms = copy @terms.value
  for found in finding.terms[1..] {
    other = @terms[@find(found.name) else return self]
    if other.factor != multiple * found.factor { return self }
    terms[at].shift = terms[at].shift +% other.shift
    terms[at].inset = terms[at].inset +% other.inset
  }

  // A pointer's bounds are from its base, so they say nothing about a copy that's been scaled.
  (own, base) = (terms[at], finding.index.value.base)
  is_comparable = base is :number or base == own.value.base
  if own.factor != multiple * finding.terms[0].factor or not is_comparable { return self }
  terms[at] = Term {
    ..finding.index,
    factor: i32.wrap(multiple),
    is_offset: own.is_offset,
    shift: own.shift,
    inset: own.inset,
    site: own.site,
  }

  terms.retain(term => finding.terms[1..].all(found => found.name != term.name))
  sum_of(terms, @constant)
}

// Returns the number at which a loop that compares this sum with `other` is likely to stop.
pub fn Sum.stop(self, other: Sum) -> Int? { (try @value().relative(other.value())).high }

// The same, for one of the values in the sum.
pub fn Sum.stop_for(self, name: Base, other: Sum) -> Int? {
  focus = @focus()
  [only] = @terms_in(focus) else return none
  if only.name != name { return none }
  (distance, factor) = ((try @stop(other)) - (try focus.rest.single()), Int(only.factor))
  distance.ceil_div(factor.abs()) * factor.sign()
}

// Reads a sum as a path through nested arrays, with the widest stride outermost.

// One array on the path.
type Level {
  span: Span,  // The offsets that it reaches, from where the level before it leads.
  inset: Int = 0,
  constant: Int = 0,  // How much of each offset doesn't come from `terms`.
  terms: u16 = 0,     // A bit for each term that indexes it.
  site: Site = 0,
  is_index: Bool = false,  // It's false for the steps that the pointer itself takes.
}

fn Term.step(self) -> Int { Int(@factor).abs() * max(@value.span.stride, 1) }

// The pointer comes first, and then the indexes from the widest step to the narrowest.
fn Term.depth(self) -> Int {
  if @is_pointer() { Int.min_value() } else { -@step() }
}

fn Term.offsets(self) -> Span {
  if @is_pointer() { @value.span } else { @value.as_number().times(@factor) }
}

fn Term.level(self, position: Int) -> Level {
  offsets = @offsets().plus(span.exactly(@shift))
  is_whole_elements = not @is_pointer() and Int(@shift) % max(offsets.stride, 1) == 0
  Level {
    span: offsets,
    inset: if is_whole_elements {
      0
    } else {
      Int(@inset) + if @is_pointer() { @value.inset } else { 0 }
    },
    constant: @shift,
    terms: u16(1) << position,
    site: @site,
    is_index: not @is_pointer(),
  }
}

fn Level.move(edit self, distance: Int) {
  @span = @span.plus(span.exactly(distance))
  @constant += distance
}

// Whether the inner level leaves no gaps between this one's elements.
fn Level.is_filled_by(self, inner: Level) -> Bool {
  stride = inner.span.stride
  @span.stride % stride == 0 and (inner.span.count() else @span.stride) * stride >= @span.stride
}

// Indexes that were added together make one flat array, if that reaches the same bytes. It might
// not if a length has to be guessed.
fn Level.is_flat_with(self, inner: Level) -> Bool {
  is_counted = @span.count() is not none and inner.span.count() is not none
  @is_index
    and @site == inner.site
    and @is_filled_by(inner)
    and (is_counted or @span.stride == inner.span.stride)
}

fn Level.plus(self, inner: Level) -> Level {
  Level {
    ..self,
    span: @span.plus(inner.span),
    inset: @inset + inner.inset,
    constant: @constant + inner.constant,
    terms: @terms | inner.terms,
  }
}

// Returns at least one level. Only a lone level can have no stride.
fn Sum.levels(self) -> List<Level> { @levels_by((outer, inner) => outer.is_flat_with(inner)) }

// The same, but with every array flat that leaves no gaps.
fn Sum.unfilled_levels(self) -> List<Level> {
  @levels_by((outer, inner) => outer.is_filled_by(inner))
}

fn Sum.levels_by(self, is_flat: fn(Level, Level) -> Bool) -> List<Level> {
  var order = List.filled_by(@terms.size, position => position)
  order.sort_by(position => @terms[position].depth())

  // A term with just one value is a constant. It goes with the next level that has a stride.
  var levels = List<Level>(), carried = 0, start = @constant
  for position in order {
    var level = @terms[position].level(position)
    start = start -% @terms[position].shift
    if level.span.single() is some(n) {
      if level.is_index { carried += n } else { start = start +% i32.wrap(n) }
      continue
    }

    level.move(replace(edit carried, 0))
    while levels.last() is some(outer) and is_flat(outer, level) {
      level = outer.plus(level)
      _ = levels.pop()
    }

    levels.push(level)
  }

  // With no upper bound, as in `table[id - 1]`, we assume that the code doesn't index before the
  // start.
  for edit level in levels {
    if level.is_index and level.span.high is none {
      level.span = level.span.at_least(0) else panic("the span has no upper bound")
    }
  }

  if levels.is_empty() { levels.push(Level { span: span.exactly(0) }) }
  last = levels.size - 1
  levels[0].move(start)
  levels[last].move(carried)
  levels[last].inset += carried
  levels
}

// Returns the number, or the pointer into the innermost array. For each array that's outside that
// one, `enter` gets the pointer to its element, and the base that then stands for that element.
pub fn Sum.resolve(self, enter: fn(Site, Value, Base)) -> Value {
  pointer = @pointer() else return value.number(@span_without(0))
  if @terms.size == 1 {  // This is the usual case, and needs no list of levels.
    if @constant == 0 { return pointer.value }
    offsets = pointer.value.span.plus(span.exactly(@constant))
    return pointer.value.with_span(offsets, pointer.value.inset + pointer.inset)
  }

  var reached = copy pointer.value, outer = u16(0)
  for depth, level in @levels() {
    if depth > 0 {
      element: Base = :element(pointer.site, outer)
      enter(level.site, reached, element)
      reached.base = element
    }

    reached = reached.with_span(level.span, level.inset)
    outer |= level.terms
  }

  reached
}

pub fn Sum.value(self) -> Value {
  @resolve((_, _, _) => {})
}

// Splits the address of a load or a store into a pointer and the offset of a field. A negative
// offset is subtracted like any other number, since it may be the 1 of `table[id - 1]`.
pub fn Sum.displaced(self, offset: i32, site: Site, data_size: Size) -> (Sum, i32) {
  displacement = constant(offset, data_size)
  if @pointer() is not none and displacement.terms.is_empty() and offset >= 0 {
    return (self, offset)
  }

  (compute(:add, self, displacement, site, data_size), 0)
}

// Returns what a sum with no pointer comes to, leaving out some of its terms.
fn Sum.span_without(self, terms: u16) -> Span {
  var total = span.exactly(@constant)
  for position, term in @terms.value {
    if (terms >> position) & 1 == 0 { total = total.plus(term.offsets()) }
  }

  total
}

// What becomes of a register's sum where paths meet.

// Grows the members that are known of a named value to include the ones that arrive.
pub type Growth = join | widen(stop: Int?)

fn Growth.apply(self, known: Value, arriving: Value) -> Value {
  known.grown(match self {
    :join => known.span.join(arriving.span)
    :widen(stop) => known.span.widen(arriving.span, stop)
  })
}

// Returns a sum that covers both, if they have the same indexes. If the paths choose different
// fields of one element, the choice becomes one more index, with this name.
pub fn Sum.joined(self, arriving: Sum, name: Base, growth: fn(Base) -> Growth) -> Sum? {
  (distance, has_choice) = (arriving.constant -% @constant, @find(name) is not none)
  if distance == 0 and not has_choice { return @joined_alike(arriving, name, growth) }
  other = try arriving.shifted(0 -% distance).choosing(name, distance)
  (if has_choice { self } else { try @choosing(name, 0) }).joined_alike(other, name, growth)
}

// Adds a term for the offset of a field, if that's within an element of every index.
fn Sum.choosing(self, name: Base, offset: i32) -> Sum? {
  indexes = @terms.filter(term => not term.is_pointer())
  innermost = try indexes.min_by(term => Int(term.factor).abs())
  if Int(offset).abs() >= Int(innermost.factor).abs() or indexes.size >= max_indexes { return none }
  known = value.number(span.exactly(offset))
  choice = Term {
    name,
    value: known,
    origin: origin_of(name),
    is_offset: true,
    site: innermost.site,
  }

  sum_of(@terms.value + [choice], @constant)
}

fn Sum.joined_alike(self, arriving: Sum, choice: Base, growth: fn(Base) -> Growth) -> Sum? {
  if @constant != arriving.constant or @terms.size != arriving.terms.size { return none }
  var terms = List<Term>(), has_grown = false
  for known in @terms.value {
    other = arriving.terms[try arriving.find(known.name)]
    var term = try known.joined(other, growth)
    if term.name == choice { term = term.spanning(known, other) }
    has_grown = has_grown or term.knowledge() != known.knowledge()
    terms.push(term)
  }

  if terms.count(term => term.is_pointer()) > 1 { return none }
  if has_grown { sum_of(terms, @constant) } else { self }
}

fn Term.joined(self, other: Term, growth: fn(Base) -> Growth) -> Term? {
  if @factor != other.factor { return none }

  // A value may be known to be a number on just one path, or be a merge that's grown since.
  known = if @value.base == other.value.base {
    if @value == other.value { @value } else { growth(@name).apply(@value, other.value) }
  } else if covers(@value, other.value, @name) {
    @value
  } else if covers(other.value, @value, @name) {
    other.value
  } else {
    return none
  }

  is_offset = known.base is :number or @is_unscaled_offset() or other.is_unscaled_offset()
  Term { ..other, value: known, is_offset }.with_doubts_of(self)
}

fn Term.is_unscaled_offset(self) -> Bool { @is_offset and @value.base is not :number }

// All that can only grow as more paths arrive.
fn Term.knowledge(self) -> (Value, Bool, Origin, u32, Trust, Lineage, Bool) {
  (@value, @is_offset, @origin, @widest_stride, @trust, @lineage, @is_difference)
}

fn Term.with_doubts_of(self, earlier: Term) -> Term {
  Term {
    ..self,
    origin: if earlier.origin == origin_of(@name) { @origin } else { earlier.origin },
    widest_stride: max(@widest_stride, earlier.widest_stride),
    trust: @trust.and_also(earlier.trust),
    lineage: @lineage.join(earlier.lineage),
    is_difference: @is_difference or earlier.is_difference,
  }
}

// Paths that choose 0, 2 and 10 give the stride 2, so it takes the gap to show what's filled in.
fn Term.spanning(self, one: Term, other: Term) -> Term {
  gap = one.value.span.gap_to(other.value.span)

  // All gaps that skip a member count alike, or each wider one would take another pass of a loop.
  step = if gap > @value.span.stride { u32.max_value() } else { u32(gap) }
  Term { ..self, widest_stride: max(@widest_stride, step) }
}

// Whether `wider` says less about the value of this name than `other`, which has another base.
fn covers(wider: Value, other: Value, name: Base) -> Bool {
  pointer_rank(wider.base) == 1 and (other.base is :number or wider.base == name)
}

pub fn Sum.is_named(self, name: Base) -> Bool { @terms.value is [only] and only.name == name }

// Returns the same value as a loop starts with it. What the loop makes of it has a new origin.
// `count` is the register's bit if the loop changes it from pass to pass, or else 0.
pub fn Sum.entering_loop(self, name: Base, loop_rank: u32, count: u16) -> Sum {
  var term = Term { ..@collapsed(name), origin: origin_of(name) }
  if count != 0 {
    term.lineage = Lineage { ..term.lineage, loop_rank, counts: count }
  }

  sum_of([term], 0)
}

// Returns a value of this name that covers both.
pub fn Sum.merged(
  self,
  arriving: Sum,
  name: Base,
  growth: Growth,
  enters_loop: Bool,
  is_count: Bool,
) -> Sum {
  known = if @is_named(name) { @terms[0] } else { @collapsed(name) }
  var other = arriving.collapsed(name)
  if enters_loop { other.origin = known.origin }
  arriving_lineage = other.lineage

  // A loop's own steps fill in their own gaps.
  if arriving.terms.any(term => term.name == name or term.origin == origin_of(name)) {
    other = Term { ..known, value: other.value, trust: arriving.lasting_trust() }
  }

  // Where the bases differ, each path is assigned to a new one, and has its doubts listed there.
  doubted = other.with_doubts_of(known)
  var both = if known.value.base == other.value.base {
    Term { ..doubted, value: growth.apply(known.value, other.value) }.spanning(known, other)
  } else if known.value.base == name {
    Term { ..known, origin: doubted.origin }
  } else {
    Term { name, value: Value.of(name), origin: doubted.origin }
  }

  both.lineage = if is_count {
    known.lineage.after_pass(arriving_lineage, both.value.span.stride)
  } else {
    known.lineage.join(arriving_lineage)
  }

  if @is_named(name) and both == known { self } else { sum_of([both], 0) }
}

// Notices where a sum may reach more bytes than the code does, so that it can be listed as a doubt.

pub type Trust =
  | exact
  | blurred  // Some of the offsets may never be used, but they're the best that we know.
  | lost     // The offsets have gaps, and we no longer know where.

fn Trust.and_also(self, other: Trust) -> Trust {
  if Int(self) >= Int(other) { self } else { other }
}

pub fn Sum.trust(self) -> Trust {
  // An array that isn't limited is listed anyway, as a guess.
  is_filled_in = @terms.any(term => term.is_filled_in() and term.value.span.count() is not none)
  @lasting_trust().and_also(if is_filled_in { :blurred } else { :exact })
}

// The part of the trust that doesn't depend on the limits that are known so far.
fn Sum.lasting_trust(self) -> Trust {
  var trust: Trust = if @has_linked_terms() { :blurred } else { :exact }
  for term in @terms.value { trust = trust.and_also(term.trust) }

  trust
}

fn Sum.has_linked_terms(self) -> Bool {
  for position, term in @terms.value {
    if @terms[..position].any(other => other.may_move_with(term)) { return true }
  }

  false
}

// Whether some pairs of the two values may never occur. Where paths meet, each brings its own pair.
// A pointer that steps is a count of its loop, like any index.
fn Term.may_move_with(self, other: Term) -> Bool {
  do_both_vary = @value.span.stride != 0 and other.value.span.stride != 0
  if do_both_vary and @lineage.counts_with(other.lineage) { return true }
  if @is_pointer() or other.is_pointer() { return false }
  if @origin.overlaps(other.origin) { return true }
  (:merged(own, _), :merged(others, _)) = (@name, other.name) else return false
  own == others and do_both_vary
}

// Whether merging has added offsets between those that one of the paths had.
fn Term.is_filled_in(self) -> Bool { 0 < @value.span.stride < @widest_stride }

// Returns the whole sum as one term, with a new name.
fn Sum.collapsed(self, name: Base) -> Term {
  known = @value()
  has_gaps = @terms.size > 1 and known.base is :number and @unfilled_levels().size > 1
  var widest = known.span.stride
  for term in @terms.value {
    if term.is_filled_in() {
      widest = max(widest, term.widest_stride * Int(term.factor).abs())
    }
  }

  Term {
    name,
    value: known,
    origin: @terms.first_where(term => not term.is_pointer())?.scaled_origin()
      else @terms.first()?.origin
      else origin_of(name),
    widest_stride: u32.of(widest) else u32.max_value(),
    trust: if has_gaps { :lost } else { @lasting_trust() },
    lineage: @lineage(),
    is_difference: @is_difference(),
  }
}

pub fn loaded(site: Site, transfer: Transfer, address: Sum) -> Sum {
  known = if transfer.width == 4 { Value.of(:result(site)) } else { value.unknown_number() }
  origin = made_from(Operation.all.size + transfer.width, address, u64.wrap(transfer.offset))
  sum_of([Term { name: :result(site), value: known, origin }], 0)
}

// What a mask makes of an index, and whether that has offsets that the code never reaches.

// Returns this value under a mask. `made` is what the mask gives for a value that may be anything.
fn Sum.masked(self, mask: u32, made: Term) -> Sum {
  operand = @collapsed(made.name)
  members = operand.value.as_number()
  if @terms.size == 1 and operand.value.base is :number and is_kept(members, mask) {
    return sum_of([operand], 0)
  }

  is_exact = operand.trust is :exact
    and not operand.is_filled_in()
    and not has_hole(mask)
    and @origin().lowest + mask.trailing_zeros() >= 0  // It wasn't scaled and then scrambled.
    and fills(members, mask, is_bound: made.value.span.count() is not none)
  term = Term { ..made, trust: if is_exact { :exact } else { :blurred } }
  sum_of([term.with_skipping(@skips_under(mask, is_exact))], 0)
}

// Whether the mask leaves every member as it is.
fn is_kept(members: Span, mask: u32) -> Bool {
  if (members.low else -1) < 0 { return false }
  high = u32(members.high else return false)
  step = members.anchor | members.stride
  (u32.max_value() >> high.leading_zeros()) & u32.wrap(step | -step) & ~mask == 0
}

// A mask such as 5 skips some of the numbers below it.
fn has_hole(mask: u32) -> Bool {
  filled = mask | (mask -% 1)
  filled & (filled +% 1) != 0
}

// Whether the members take every value that the mask's bits can have. A mask that isn't a bound
// isn't expected to make them wrap.
fn fills(members: Span, mask: u32, is_bound: Bool) -> Bool {
  if not is_bound and Int(mask & (0 -% mask)) % members.stride != 0 { return false }
  fixed_bits = members.stride.trailing_zeros()
  period = (1 << (32 - mask.leading_zeros())) >> fixed_bits
  fixed_bits <= mask.trailing_zeros() and (members.count() else period) >= period
}

// Tracks which values are worked out from the same bits, since they can't vary independently.

// Some bits of another value, which `source` is a hash of. Two sources that are equal by chance
// would only add a doubt.
type Origin {
  source: u64,
  bits: u32 = u32.max_value(),
  lowest: Place = 0,  // Which bit of the source is now bit 0.
}

// Beyond these, a shift leaves none of the source.
type Place = i8 where -32 <= it <= 32

fn Origin.shifted_right(self, distance: Int) -> Origin {
  Origin { ..self, lowest: Place((@lowest + distance).clamp(-32, 32)) }.masked(u32.max_value())
}

fn Origin.masked(self, mask: u32) -> Origin {
  kept = if @lowest >= 0 { u64(mask) <<% @lowest } else { u64(mask) >> -@lowest }
  Origin { ..self, bits: @bits & u32.wrap(kept) }
}

fn Origin.overlaps(self, other: Origin) -> Bool {
  self == other or (@source == other.source and @bits & other.bits != 0)
}

fn Origin.hash(self) -> u64 { mix(@source, (u64(@bits) << 8) | u64(u8.wrap(@lowest))) }

// Adding a constant or multiplying by an odd number leaves bit fields as independent as they were.
fn Term.scaled_origin(self) -> Origin { @origin.shifted_right(-@factor.trailing_zeros()) }

fn Sum.origin(self) -> Origin {
  if @terms.value is [only] { only.scaled_origin() } else { Origin { source: @fingerprint() } }
}

// Returns the origin of the result of an operation that isn't a sum or a scaling.
fn scrambled_origin(operation: Operation, left: Sum, right: Sum) -> Origin {
  (operand, known) = if operation is not :shl | :shr and right.single() is none {
    (right, left.single())
  } else {
    (left, right.single())
  }

  match (operation, known) {
    (:band, some(mask)) => operand.origin().masked(u32.wrap(mask))
    (:shr, some(distance)) => operand.origin().shifted_right(distance & 31)
    (:bor | :bxor, some(_)) => operand.origin()
    else => made_from(Int(operation), left, right.fingerprint())
  }
}

// What an instruction makes from these operands, which any other that does the same may repeat.
fn made_from(kind: Int, left: Sum, right: u64) -> Origin {
  Origin { source: mix(mix(left.fingerprint(), u64(kind)), right) }
}

fn Sum.fingerprint(self) -> u64 {
  var total = u64.wrap(@constant)
  for term in @terms.value { total = total +% term.origin.hash() *% u64.wrap(term.factor) }

  total
}

fn mix(a: u64, b: u64) -> u64 {
  product = (a ^ (a >> 29) ^ (b <<% 17) ^ (b >> 47)) *% 0x9e37_79b9_7f4a_7c15
  product ^ (product >> 32)
}

fn origin_of(name: Base) -> Origin {
  (kind, site, part) = match name {
    :number => (0, 0, 0)
    :global(offset) => (1, Int(offset), 0)
    :parameter(site, register) | :argument(site, register) => (2, Int(site), Int(register))
    :returned(site) => (3, Int(site), 0)
    :result(site) => (4, Int(site), 0)
    :merged(site, register) => (5, Int(site), Int(register))
    :compared(site, register) => (6, Int(site), Int(register))
    :element(site, terms) => (7, Int(site), Int(terms))
  }

  Origin { source: mix(u64(site * 8 + kind), u64(part)) }
}

// What a value was worked out from. Masks and merges give it a new name, but it keeps this.

// Every value that's made from others is linked to them, whether or not a call has handed it over.
// This gives each one's name, with whether it's the pointer, and whether it has a limit.
pub fn Sum.values(self) -> List<(Base, Bool, Bool)> {
  @terms.map(term => (term.name, term.is_pointer(), term.value.span.count() is some(n) and n > 1))
}

// Returns the names of the terms that the finding's index is made of, each with the index's.
pub fn Finding.renamings(self) -> List<(Base, Base)> {
  @terms.map(term => (term.name, @index.name))
}

// The registers that it's made from, of those that the innermost of its loops changes.
data Lineage { loop_rank: u32 = 0, counts: u16 = 0, spacing: Spacing = :plain }

fn Lineage.join(self, other: Lineage) -> Lineage {
  var both = if @loop_rank >= other.loop_rank { self } else { other }
  if @loop_rank == other.loop_rank { both.counts = @counts | other.counts }
  both.spacing = Spacing.all[max(Int(@spacing), Int(other.spacing))]
  both
}

fn Lineage.counts_with(self, other: Lineage) -> Bool {
  @loop_rank == other.loop_rank and @join(other).counts.count_ones() > 1
}

fn Sum.lineage(self) -> Lineage {
  var lineage = Lineage {}
  for term in @terms.value {
    if term.value.as_number().single() is none { lineage = lineage.join(term.lineage) }
  }

  lineage.spacing = if @skips_values() {
    :skipping
  } else if @terms.size > 1
      or @terms.any(term => @constant != 0 or term.lineage.spacing != :plain) {
    :added
  } else {
    :plain
  }

  lineage
}

fn Term.with_skipping(self, skips: Bool) -> Term {
  Term { ..self, lineage: Lineage { ..@lineage, spacing: if skips { :skipping } else { :added } } }
}

fn Lineage.after_pass(self, arriving: Lineage, stride: Int) -> Lineage {
  var both = Lineage { ..@join(arriving), loop_rank: @loop_rank, counts: @counts }
  if arriving.spacing is :added and stride > 1 { both.spacing = :skipping }
  both
}

// Tells whether the code has scaled a number so that it skips values.

type Spacing = plain | added | skipping

pub fn Sum.skips_values(self) -> Bool {
  is_scaled = @terms.any(term => term.lineage.spacing is :skipping or Int(term.factor).abs() > 1)
  if @terms.size == 1 and Int(@terms[0].factor).abs() == 1 { return is_scaled }
  has_gaps = @value().span.stride > 1 or @unfilled_levels().size > 1
  (is_scaled and has_gaps) or @hides_gaps() or @has_linked_terms()
}

fn Sum.hides_gaps(self) -> Bool {
  @terms.any(term => {
    is_even = term.value.span.stride > 1 and not term.is_filled_in() and term.trust is :exact
    term.lineage.spacing is :skipping and not is_even
  })
}

fn scrambled_skips(operation: Operation, left: Sum, right: Sum, site: Site) -> Bool {
  if operation is :mul | :shl { return true }
  if operation is :bor | :bxor {
    return [left, right].all(
      sum => sum.skips_values() or sum.value().as_number().count() is not none
    ) and left.plus(right, 1, site).skips_values()
  }

  if operation is :shr and right.single() is some(bits) {
    divisor = 1 << (bits & 31)
    is_wide = left.terms.any(term => term.step() > divisor and term.step() % divisor == 0)
    return left.skips_values() and (is_wide or left.hides_gaps())
  }

  left.skips_values() or right.skips_values()
}

fn Sum.skips_under(self, mask: u32, is_exact: Bool) -> Bool {
  mask % 2 == 0 or has_hole(mask) or @hides_gaps() or (@skips_values() and not is_exact)
}

// A difference of two indexes may be negative, unless the function has compared them.

// The signs that `left - right` may have.
pub data Order { left: Base, right: Base, signs: List<Int> }

// Returns none unless the order is about these two, either way round.
fn Order.signs_of(self, left: Base, right: Base) -> List<Int>? {
  if (@left, @right) == (left, right) { return copy @signs }
  if (@left, @right) == (right, left) { @signs.map(sign => -sign) } else { none }
}

// Keeps the latest 8.
pub fn with_order(
  take orders: List<Order>,
  left: Sum,
  relation: Relation,
  right: Sum,
) -> List<Order> {
  ([a], [b]) = (left.terms.value, right.terms.value) else return orders
  is_signed = [left, right].any(sum => (sum.span_without(0).low else -1) < 0)
  if is_signed or left.is_fixed() or right.is_fixed() { return orders }
  if a.name == b.name or a.factor != b.factor or a.factor < 0 { return orders }

  // If any difference of a sign passes the test, one of these does.
  bound = Int(right.constant) - left.constant
  var signs = [-1, 0, 1].filter(sign => [1, 1 << 32].any(size => {
    scaled = sign * size * Int(a.factor)
    match relation {
      :equal => sign == bound.sign() and bound.abs() >= sign.abs() * Int(a.factor)
      :unequal => scaled != bound
      :below => scaled < bound
      :at_most => scaled <= bound
      :at_least => scaled >= bound
      :above => scaled > bound
    }
  }))

  for order in orders {
    earlier = order.signs_of(a.name, b.name) else continue
    signs.retain(sign => earlier.has(sign))
  }

  orders.retain(order => order.signs_of(a.name, b.name) is none)
  orders.push(Order { left: a.name, right: b.name, signs })
  copy orders.last_items(8)
}

pub fn shared_orders(known: [Order], arriving: [Order]) -> List<Order> {
  known.filter_map(order => {
    others = try arriving.filter_map(other => other.signs_of(order.left, order.right)).pop()
    Order { ..order, signs: [-1, 0, 1].filter(sign => order.signs.has(sign) or others.has(sign)) }
  })
}

pub fn Sum.ordered(self, orders: [Order]) -> Sum {
  var terms = copy @terms.value, used = Set<Base>()
  for order in orders {
    for i, a in @terms.value {
      for j, b in @terms.value {
        signs = order.signs_of(a.name, b.name) else continue
        if a.factor < 0 or Int(a.factor) + b.factor != 0 or used.has(a.name) or used.has(b.name) {
          continue
        }

        pair = sum_of([a, b], 0)
        if pair.terms.any(term => term.value.base is not :number) { continue }
        var members = a.value.span.plus(b.value.span.times(-1))
        if members.high is none or (members.low else -1) >= 0 { continue }
        if pair.unfilled_levels().size > 1 { continue }
        if not signs.has(-1) {
          members = members.at_least(Int(not signs.has(0))) else continue
        }

        if not signs.has(1) {
          members = members.at_most(-Int(not signs.has(0))) else continue
        }

        terms[i].value = value.number(members)
        (terms[i].trust, terms[i].lineage, terms[i].is_difference) =
          (pair.trust(), pair.lineage(), true)
        (terms[i].shift, terms[i].inset) = (a.shift +% b.shift, a.inset +% b.inset)
        terms[j] = Term { ..b, value: value.number(span.exactly(0)), shift: 0, inset: 0 }
        used.extend([a.name, b.name])
      }
    }
  }

  sum_of(terms, @constant)
}

fn Sum.is_difference(self) -> Bool {
  varying = @terms.filter(term => term.offsets().stride != 0)
  @terms.any(term => term.is_difference)
    or (varying.any(term => term.factor < 0)
      and varying.any(term => term.factor > 0 and term.offsets().low is not none))
}

pub fn Sum.falls_before_table(self, field: i32) -> Bool {
  pointer = @pointer() else return false
  table = pointer.value.span.single().map(offset => offset + pointer.shift) else 0
  lows = @levels().filter_map(level => level.span.low)
  @is_difference() and (lows.size < @levels().size or lows.sum() + field < table)
}
