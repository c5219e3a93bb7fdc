// What becomes of a register's sum where paths meet.
part of sums

// Grows the members that are known of a named value to include the ones that arrive.
pub type Growth = join | widen(stop: Int?)

fn Growth.apply(self, known: Value, arriving: Value) -> Value {
  known.grown(match self {
    :join => known.span.join(arriving.span)
    :widen(stop) => known.span.widen(arriving.span, stop)
  })
}

// Returns a sum that covers both, if they're the same multiples of the same names.
pub fn Sum.joined(self, arriving: Sum, growth: fn(Base) -> Growth) -> Sum? {
  if @constant != arriving.constant or @terms.size != arriving.terms.size { return none }
  var terms = List<Term>(), has_grown = false
  for known in @terms.value {
    other = arriving.terms[try arriving.find(known.name)]
    term = try known.joined(other, growth)
    has_grown = has_grown or term.value != known.value or term.is_offset != known.is_offset
    terms.push(term)
  }

  if terms.count(term => term.is_pointer()) > 1 { return none }
  if has_grown { sum_of(terms, @constant) } else { self }
}

fn Term.joined(self, other: Term, growth: fn(Base) -> Growth) -> Term? {
  if @factor != other.factor { return none }

  // A value may be known to be a number on just one path, or be a merge that's grown since.
  known = if @value.base == other.value.base {
    if @value == other.value { @value } else { growth(@name).apply(@value, other.value) }
  } else if covers(@value, other.value, @name) {
    @value
  } else if covers(other.value, @value, @name) {
    other.value
  } else {
    return none
  }

  is_offset = known.base is :number or @is_unscaled_offset() or other.is_unscaled_offset()
  Term { ..other, value: known, is_offset }
}

// Whether `wider` says less about the value of this name than `other`, which has another base.
fn covers(wider: Value, other: Value, name: Base) -> Bool {
  pointer_rank(wider.base) == 1 and (other.base is :number or wider.base == name)
}

pub fn Sum.is_named(self, name: Base) -> Bool { @terms.value is [only] and only.name == name }

// Returns the same value as an index of its own, which is no longer tied to any other.
pub fn Sum.renamed(self, name: Base) -> Sum { Sum.of(name, @value()) }

// Returns a value of this name that covers both.
pub fn Sum.merged(self, arriving: Sum, name: Base, growth: Growth) -> Sum {
  (known, other) = (@value(), arriving.value())
  both = if known.base == other.base {
    growth.apply(known, other)
  } else if known.base == name {
    known
  } else {
    Value.of(name)
  }

  if @is_named(name) and both == known { self } else { Sum.of(name, both) }
}
