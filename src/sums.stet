// What a register holds, as a sum of named values times constants. The names show that
// `(i << 1) + i` is one index times 3, and not two indexes that could each be anything.
part addresses, comparisons, differences, levels, lineage, masks, merges, origins, spacing, trust

import ./machine { Operation, Site, Transfer }
import ./span { Span }
import ./value { Base, Relation, Value, pointer_rank }

// A sum with more indexes than this is cut down to one, so that an instruction takes constant time.
const max_indexes = 8

type Term {
  name: Base,    // Within one pass through a block, terms of the same name hold the same value.
  value: Value,  // What's known of that value.
  factor: i32 = 1,
  is_offset: Bool = false,  // Whether the way that it was added shows that it isn't the pointer.
  doubts: Doubts,
  // The rest say how the code put the sum together, which decides how its arrays are described.
  shift: i32 = 0,  // The part of the sum's constant that goes with this term.
  inset: i32 = 0,  // The part of the shift that's an offset within an element.
  site: Site = 0,  // Where it was added to the pointer. The pointer has the latest such site.
}

// What may make a term seem to reach more than the code does.
type Doubts {
  origin: Origin,  // Values with different names may still move together, if their origins overlap.
  widest_stride: u32 = 0,  // For a merged value, the widest step on one path or between two.
  trust: Trust = :exact,
  lineage: Lineage = Lineage {},
  is_difference: Bool = false,  // Whether it stands for a sum that takes one index from another.
}

// Returns the doubts of the value of this name, where a path brings these to the earlier ones.
inline fn Doubts.joined(self, earlier: Doubts, name: Base) -> Doubts {
  Doubts {
    origin: if earlier.origin == origin_of(name) { @origin } else { earlier.origin },
    widest_stride: max(@widest_stride, earlier.widest_stride),
    trust: @trust.and_also(earlier.trust),
    lineage: @lineage.join(earlier.lineage),
    is_difference: @is_difference or earlier.is_difference,
  }
}

// No two terms have the same name, and no factor is 0. The arithmetic wraps, as the console's does.
pub type Sum { shared: Frozen<List<Term>>?, constant: i32 }

inline fn sum_of(take terms: List<Term>, constant: i32) -> Sum {
  Sum { shared: if terms.is_empty() { none } else { Frozen.of(terms) }, constant }
}

inline fn Sum.terms(self) -> [Term] {
  if @shared is some(list) { list.value } else { [] }
}

pub inline fn zero() -> Sum { Sum { shared: none, constant: 0 } }

pub fn Sum.of(name: Base, known: Value) -> Sum {
  sum_of([Term { name, value: known, doubts: Doubts { origin: origin_of(name) } }], 0)
}

pub fn constant(n: i32, data_size: Size) -> Sum {
  base = value.constant(n, data_size).base
  if base is :number { sum_of([], n) } else { Sum.of(base, Value.of(base)) }
}

// What a load reads. Only a 32-bit value may be a pointer.
pub fn loaded(site: Site, transfer: Transfer, address: Sum) -> Sum {
  known = if transfer.width == 4 { Value.of(:result(site)) } else { value.unknown_number() }
  origin = made_from(Operation.all.size + transfer.width, address, u64.wrap(transfer.offset))
  sum_of([Term { name: :result(site), value: known, doubts: Doubts { origin } }], 0)
}

// Whether it's the same on every pass through the code.
fn Sum.is_fixed(self) -> Bool { @terms().all(term => term.name is :global(_)) }

fn Sum.single(self) -> Int? { @value().as_number().single() }

inline fn Sum.find(self, name: Base) -> Int? { @terms().find_where(term => term.name == name) }

pub fn Sum.has(self, name: Base) -> Bool { @find(name) is not none }

fn Term.is_pointer(self) -> Bool { not @is_offset and @value.base is not :number }

fn Sum.pointer(self) -> read Term? { @terms().first_where(term => term.is_pointer()) }

// What's scaled is a number, whatever else it might have been.
fn Term.scaled(self) -> Term {
  known = if pointer_rank(@value.base) == 1 { value.unknown_number() } else { @value }
  Term { ..self, value: known, is_offset: true }
}

pub fn compute(operation: Operation, left: Sum, right: Sum, site: Site, data_size: Size) -> Sum {
  if left.is_fixed()
      and right.is_fixed()
      and left.single() is some(a)
      and right.single() is some(b) {
    // An address plus a number is still within the object at that address.
    is_offset = operation is :add | :sub
      and left.terms().is_empty() != right.terms().is_empty()
      and (operation is :add or right.terms().is_empty())
    if not is_offset {
      return constant(value.evaluate(operation, u32.wrap(a), u32.wrap(b)), data_size)
    }
  }

  match operation {
    :add => left.plus(right, 1, site)
    :sub => left.plus(right, -1, site)
    :mul if left.is_fixed() and left.single() is some(factor) => right.times(i32.wrap(factor))
    :mul if right.single() is some(factor) => left.times(i32.wrap(factor))
    :mul if left.single() is some(factor) => right.times(i32.wrap(factor))
    :shl if right.single() is some(bits) => left.times(i32.wrap(1 << (bits & 31)))
    else => {
      known = value.scrambled(operation, left.value(), right.value(), data_size)
      origin = scrambled_origin(operation, left, right)
      lineage = left.lineage().join(right.lineage())
      made = Term {
        name: :result(site),
        value: known,
        doubts: Doubts { origin, lineage },
      }.with_skipping(known.span.stride != 0 and scrambled_skips(operation, left, right, site))

      if operation is not :band or known.as_number().single() is not none {
        return sum_of([made], 0)
      }

      if right.single() is some(mask) { return left.masked(u32.wrap(mask), made) }
      if left.single() is some(mask) { return right.masked(u32.wrap(mask), made) }
      sum_of([made], 0)
    }
  }
}

fn Term.times(self, factor: i32) -> Term {
  Term { ..self, factor: @factor *% factor, shift: @shift *% factor, inset: @inset *% factor }
}

fn Sum.times(self, factor: i32) -> Sum {
  is_one_index = @is_one_index()
  simplified(
    @terms().map(term => term.as_offset(is_one_index).scaled().times(factor)),
    @constant *% factor,
  )
}

fn Sum.is_one_index(self) -> Bool {
  @terms().size == 1 or (@terms().size > 1 and @levels().size == 1)
}

// A constant that comes with an index, as in `table + (12 * i + 4)`, moves the start of the array.
inline fn Term.as_offset(self, is_one_index: Bool) -> Term {
  Term { ..self, inset: if is_one_index { 0 } else { @inset } }
}

// `sign` is 1 to add `other`, or -1 to subtract it.
fn Sum.plus(self, other: Sum, sign: i32, site: Site) -> Sum {
  if other.terms().is_empty() { return @shifted(other.constant *% sign) }
  if @terms().is_empty() and sign == 1 { return other.shifted(@constant) }

  // Whichever side looks more like a pointer is the pointer, and the other is an offset from it.
  (own_rank, other_rank) = (@rank_beside(other), other.rank_beside(self))
  keeps_own = own_rank > other_rank and (sign == 1 or other_rank == 0)
  keeps_other = other_rank > own_rank and sign == 1
  is_own_outer = keeps_own or (not keeps_other and @widest_step() >= other.widest_step())
  (is_own_one, is_other_one) =
    (not is_own_outer and @is_one_index(), is_own_outer and other.is_one_index())
  var terms = List<Term>()
  terms.reserve_exact(@terms().size + other.terms().size)
  for term in @terms() { terms.push(term.addend(keeps_own, is_own_one, site)) }

  for term in other.terms() {
    added = term.addend(keeps_other, is_other_one, site)
    if @find(added.name) is some(at) {
      terms[at] = terms[at].plus(added.times(sign), site)
    } else {
      terms.push(added.times(sign))
    }
  }

  terms.retain(term => term.factor != 0)
  if not (keeps_own or keeps_other) or is_plain_sum(terms) { choose_pointer(edit terms) }
  total = simplified(terms, @constant +% other.constant *% sign)

  // The distance between two addresses is a number of its own. So is any other sum that has two
  // constant addresses, such as `names + (p - monsters)`, whose stride is unknown.
  if total.terms().count(term => term.value.base is :global(_)) > 1 {
    offsets = total.terms().map(term => Term { ..term, is_offset: true })
    return sum_of([sum_of(offsets, total.constant).collapsed(:result(site))], 0)
  }

  if total.terms().count(term => term.is_offset) > max_indexes {
    total.cut_down(site)
  } else {
    total
  }
}

// Makes one index of them all. It's blurred, since it may be added to one of them again.
fn Sum.cut_down(self, site: Site) -> Sum {
  index = sum_of(@terms().filter(term => term.is_offset), 0).collapsed(:result(site))
  var terms = @terms().filter(term => not term.is_offset)
  doubts = Doubts { ..index.doubts, trust: index.doubts.trust.and_also(:blurred) }
  terms.push(Term { ..index, is_offset: true, site, doubts })
  sum_of(terms, @constant)
}

// A value that's on both sides is being scaled, so it isn't the pointer.
fn Sum.rank_beside(self, other: Sum) -> Int {
  pointer = @pointer() else return 0
  if other.find(pointer.name) is none { pointer_rank(pointer.value.base) } else { 0 }
}

fn Sum.widest_step(self) -> Int { @terms().max_by(term => term.step())?.step() else 0 }

// Returns the term as it goes into a larger sum.
inline fn Term.addend(self, keeps_pointer: Bool, is_one_index: Bool, site: Site) -> Term {
  if keeps_pointer {
    return Term { ..self, site: if @is_pointer() { site } else { @site } }
  }

  Term { ..@as_offset(is_one_index), is_offset: true, site }
}

fn Term.plus(self, other: Term, site: Site) -> Term {
  Term {
    ..@scaled(),
    factor: @factor +% other.factor,
    shift: @shift +% other.shift,
    inset: @inset +% other.inset,
    site,
  }
}

// Whether all that may be a pointer is added just once. A difference is more likely a length.
fn is_plain_sum(terms: [Term]) -> Bool {
  terms.all(term => term.factor == 1 or term.value.base is :number)
}

// In `p + i`, either may be the pointer. Adding `i` again shows that it's `p`.
fn choose_pointer(edit terms: [Term]) {
  var highest = 0
  for term in terms { highest = max(highest, pointer_rank(term.value.base)) }

  is_clear =
    is_plain_sum(terms) and terms.count(term => pointer_rank(term.value.base) == highest) == 1
  for edit term in terms {
    term.is_offset = not (is_clear and highest > 0 and pointer_rank(term.value.base) == highest)
  }
}

// A constant that's added by itself is an offset within the innermost element.
fn Sum.shifted(self, n: i32) -> Sum {
  if n == 0 { return self }
  var terms = copy @terms()
  total = @constant +% n
  at = terms.find_max_by(term => term.depth()) else return sum_of([], total)
  (terms[at].shift, terms[at].inset) = (terms[at].shift +% n, terms[at].inset +% n)

  // In `table + 4 + 12 * i - 4`, it only undoes the pointer's own constant.
  if terms.size == 2
      and terms[1 - at].is_pointer()
      and terms[1 - at].value.span.stride == 0
      and terms[1 - at].shift.sign() == -n.sign()
      and Int(total) % terms[at].factor == 0 {
    (terms[1 - at].shift, terms[at].shift) = (0, total)
  }

  sum_of(terms, total)
}

// Drops the terms that have cancelled, and leaves their constants with the innermost that remains.
fn simplified(take terms: List<Term>, constant: i32) -> Sum {
  terms.retain(term => term.factor != 0)
  var unclaimed = constant
  for term in terms { unclaimed = unclaimed -% term.shift }

  if terms.find_max_by(term => term.depth()) is some(at) {
    terms[at].shift = terms[at].shift +% unclaimed
  }

  sum_of(terms, constant)
}
