// A comparison limits an index, and so every sum that the index is in, whether that's worked out
// before the comparison or after it.
part of sums

// The terms of a sum that a comparison tells us about. The sum is those plus a member of `rest`.
type Focus { terms: u16, rest: Span }

// What's been learned of an index. If the index is a sum of several terms, it gets a new name.
pub type Finding { first: Multiple, others: List<Multiple> = [], index: Term }

type Multiple { name: Base, factor: i32 }

fn finding_on(terms: [Term], index: Term) -> Finding {
  others = terms[1..].map(term => Multiple { name: term.name, factor: term.factor })
  Finding { first: Multiple { name: terms[0].name, factor: terms[0].factor }, others, index }
}

pub inline fn Finding.concerns(self, sum: Sum) -> Bool { sum.find(@first.name) is not none }

// If the index is a sum that has a handed value in it, visits each term's name with the new one.
pub inline fn Finding.each_handed(self, visit: fn(Base, Base)) {
  if @others.is_empty() or not @index.doubts.lineage.is_handed { return }
  visit(@first.name, @index.name)
  for other in @others { visit(other.name, @index.name) }
}

pub inline fn Sum.shares_a_value(self, other: Sum) -> Bool {
  @terms().any(term => other.find(term.name) is not none)
}

// Pointers are compared within their innermost array, and a number limits its outermost index.
fn Sum.focus(self) -> Focus {
  if @pointer() is none {
    if @terms() is [only] and only.offsets().stride != 0 {
      return Focus { terms: 1, rest: span.exactly(@constant) }
    }

    outermost = @unfilled_levels()[0]
    return Focus { terms: outermost.terms, rest: @span_without(outermost.terms) }
  }

  innermost = @levels().last() else panic("there's always a level")
  Focus { terms: innermost.terms, rest: span.exactly(innermost.constant) }
}

fn Sum.only_term_in(self, focus: Focus) -> read Term? {
  if focus.terms.count_ones() == 1 { @terms()[focus.terms.trailing_zeros()] } else { none }
}

fn Sum.terms_in(self, focus: Focus) -> List<Term> {
  var terms = List<Term>()
  for position, term in @terms() {
    if (focus.terms >> position) & 1 == 1 { terms.push(term) }
  }

  terms
}

// Returns what's learned on a path where this sum has this relation to `other`.
pub fn Sum.finding(self, relation: Relation, other: Sum, new_name: Base) -> Finding? {
  own = @value()
  narrowed = own.given(relation, other.value())
  if narrowed == own or own.base is :global(_) and narrowed.base is :number { return none }

  // What looked like a pointer has turned out to be a small number.
  if narrowed.base != own.base {
    known = value.number(narrowed.span.plus(span.exactly(-Int(@constant))))
    index = if @terms() is [only] { only } else { @collapsed(new_name) }
    return finding_on(@terms(), Term { ..index, value: known })
  }

  focus = @focus()
  bounds = narrowed.span.plus(focus.rest.times(-1))
  if @only_term_in(focus) is some(only) {
    if only.is_offset and only.value.base is :global(_) { return none }
    known = if only.is_pointer() { only.value } else { only.scaled().value }
    return Finding {
      first: Multiple { name: only.name, factor: 1 },
      index: Term { ..only, value: known.grown(try known.span.scaling_into(only.factor, bounds)) },
    }
  }

  var terms = @terms_in(focus), divisor = 0
  for term in terms { divisor = divisor.gcd(term.factor) }

  if divisor == 0 { return none }
  for edit term in terms { term.factor = i32(Int(term.factor) / divisor) }

  var index = sum_of(terms, 0).collapsed(new_name)
  index.value = value.number(try index.value.span.scaling_into(divisor, bounds))
  finding_on(terms, index)
}

pub fn Sum.given(self, finding: Finding) -> Sum {
  at = @find(finding.first.name) else return self
  multiple = Int(@terms()[at].factor) / finding.first.factor
  var terms = copy @terms()
  for found in finding.others {
    other = @terms()[@find(found.name) else return self]
    if other.factor != multiple * found.factor { return self }
    terms[at].shift = terms[at].shift +% other.shift
    terms[at].inset = terms[at].inset +% other.inset
  }

  // A pointer's bounds are from its base, so they say nothing about a copy that's been scaled.
  (own, base) = (terms[at], finding.index.value.base)
  is_comparable = base is :number or base == own.value.base
  if own.factor != multiple * finding.first.factor or not is_comparable { return self }
  terms[at] = Term {
    ..finding.index,
    factor: i32.wrap(multiple),
    is_offset: own.is_offset,
    shift: own.shift,
    inset: own.inset,
    site: own.site,
  }

  terms.retain(term => finding.others.all(found => found.name != term.name))
  sum_of(terms, @constant)
}

// Returns the number at which a loop that compares this sum with `other` is likely to stop.
pub fn Sum.stop(self, other: Sum) -> Int? { (try @value().relative(other.value())).high() }

// The same, for one of the values in the sum.
pub fn Sum.stop_for(self, name: Base, other: Sum) -> Int? {
  _ = try @find(name)
  focus = @focus()
  only = try @only_term_in(focus)
  if only.name != name { return none }
  (distance, factor) = ((try @stop(other)) - (try focus.rest.single()), Int(only.factor))
  distance.ceil_div(factor.abs()) * factor.sign()
}
