// What becomes of a register's sum where paths meet.
part of sums

// Grows the members that are known of a named value to include the ones that arrive.
pub type Growth = join | widen(stop: Int?)

fn Growth.apply(self, known: Value, arriving: Value) -> Value {
  known.grown(match self {
    :join => known.span.join(arriving.span)
    :widen(stop) => known.span.widen(arriving.span, stop)
  })
}

pub type Join = covered | grown(Sum) | unlike

// Finds a sum that covers both, if they have the same indexes. If the paths choose different fields
// of one element, the choice becomes one more index, with this name.
pub fn Sum.joined(self, arriving: Sum, name: Base, growth: fn(Base) -> Growth) -> Join {
  (distance, has_choice) = (arriving.constant -% @constant, @find(name) is not none)
  if distance == 0 and not has_choice { return @joined_alike(arriving, name, growth) }
  other = arriving.shifted(0 -% distance).choosing(name, distance) else return :unlike
  if has_choice { return @joined_alike(other, name, growth) }
  own = @choosing(name, 0) else return :unlike
  both = own.joined_alike(other, name, growth)
  if both is :covered { :grown(own) } else { both }
}

// Adds a term for the offset of a field, if that's within an element of every index.
fn Sum.choosing(self, name: Base, offset: i32) -> Sum? {
  indexes = @terms().filter(term => not term.is_pointer())
  innermost = try indexes.min_by(term => Int(term.factor).abs())
  if Int(offset).abs() >= Int(innermost.factor).abs() or indexes.size >= max_indexes { return none }
  known = value.number(span.exactly(offset))
  choice = Term {
    name,
    value: known,
    doubts: Doubts { origin: origin_of(name) },
    is_offset: true,
    site: innermost.site,
  }

  sum_of(@terms().list() + [choice], @constant)
}

fn Sum.joined_alike(self, arriving: Sum, choice: Base, growth: fn(Base) -> Growth) -> Join {
  if @constant != arriving.constant or @terms().size != arriving.terms().size { return :unlike }
  if @terms().all(
    known => arriving.find(known.name) is some(at) and known.is_settled_with(arriving.terms()[at])
  ) {
    return :covered
  }

  var terms = List<Term>(), has_grown = false
  terms.reserve_exact(@terms().size)
  for known in @terms() {
    other = arriving.terms()[arriving.find(known.name) else return :unlike]
    var term = known.joined(other, growth) else return :unlike
    if term.name == choice { term = term.spanning(known, other) }
    has_grown = has_grown or term.knowledge() != known.knowledge()
    terms.push(term)
  }

  if terms.count(term => term.is_pointer()) > 1 { return :unlike }
  if has_grown { :grown(sum_of(terms, @constant)) } else { :covered }
}

// Whether joining them would plainly teach nothing, as it does on most passes.
inline fn Term.is_settled_with(self, other: Term) -> Bool {
  @factor == other.factor
    and @value == other.value
    and (@is_offset or (@value.base is not :number and not other.is_offset))
    and @doubts == other.doubts
}

fn Term.joined(self, other: Term, growth: fn(Base) -> Growth) -> Term? {
  if @factor != other.factor { return none }

  // A value may be known to be a number on just one path, or be a merge that's grown since.
  known = if @value.base == other.value.base {
    if @value == other.value { @value } else { growth(@name).apply(@value, other.value) }
  } else if covers(@value, other.value, @name) {
    @value
  } else if covers(other.value, @value, @name) {
    other.value
  } else {
    return none
  }

  is_offset = known.base is :number or @is_unscaled_offset() or other.is_unscaled_offset()
  Term { ..other, value: known, is_offset, doubts: other.doubts.joined(@doubts, @name) }
}

fn Term.is_unscaled_offset(self) -> Bool { @is_offset and @value.base is not :number }

// All that can only grow as more paths arrive.
fn Term.knowledge(self) -> (Value, Bool, Doubts) { (@value, @is_offset, @doubts) }

// Paths that choose 0, 2 and 10 give the stride 2, so it takes the gap to show what's filled in.
fn Term.spanning(self, one: Term, other: Term) -> Term {
  gap = one.value.span.gap_to(other.value.span)

  // All gaps that skip a member count alike, or each wider one would take another pass of a loop.
  step = if gap > @value.span.stride { u32.max_value() } else { u32(gap) }
  Term { ..self, doubts: Doubts { ..@doubts, widest_stride: max(@doubts.widest_stride, step) } }
}

// Whether `wider` says less about the value of this name than `other`, which has another base.
fn covers(wider: Value, other: Value, name: Base) -> Bool {
  pointer_rank(wider.base) == 1 and (other.base is :number or wider.base == name)
}

pub fn Sum.is_named(self, name: Base) -> Bool { @terms() is [only] and only.name == name }

// Returns the same value as a loop starts with it. What the loop makes of it has a new origin.
// `count` is the register's bit if the loop changes it from pass to pass, or else 0.
pub fn Sum.entering_loop(self, name: Base, loop_rank: u32, count: u16) -> Sum {
  var term = @collapsed(name)
  term.doubts.origin = origin_of(name)
  if count != 0 {
    term.doubts.lineage = Lineage { ..term.doubts.lineage, loop_rank, counts: count }
  }

  sum_of([term], 0)
}

// Returns a value of this name that covers both, or none if this is one.
pub fn Sum.merged(
  self,
  arriving: Sum,
  name: Base,
  growth: Growth,
  enters_loop: Bool,
  is_count: Bool,
) -> Sum? {
  known = if @is_named(name) { @terms()[0] } else { @collapsed(name) }
  var other = arriving.collapsed(name)
  if enters_loop { other.doubts.origin = known.doubts.origin }
  arriving_lineage = other.doubts.lineage

  // A loop's own steps fill in their own gaps.
  if arriving.terms().any(term => term.name == name or term.doubts.origin == origin_of(name)) {
    other = Term { ..known, value: other.value }
    other.doubts.trust = arriving.lasting_trust()
  }

  // Where the bases differ, each path is assigned to a new one, and has its doubts listed there.
  doubts = other.doubts.joined(known.doubts, name)
  var both = if known.value.base == other.value.base {
    Term { ..other, value: growth.apply(known.value, other.value), doubts }.spanning(known, other)
  } else if known.value.base == name {
    Term { ..known, doubts: Doubts { ..known.doubts, origin: doubts.origin } }
  } else {
    Term { name, value: Value.of(name), doubts: Doubts { origin: doubts.origin } }
  }

  both.doubts.lineage = if is_count {
    known.doubts.lineage.after_pass(arriving_lineage, both.value.span.stride)
  } else {
    known.doubts.lineage.join(arriving_lineage)
  }

  if @is_named(name) and both == known { none } else { sum_of([both], 0) }
}
