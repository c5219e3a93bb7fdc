// What the analysis knows about one register, and how arithmetic and comparisons change that.
import ./machine { Operation, Register, Site, data_start }
import ./span { Span }

// Where a value comes from. Apart from the first two, these are 32-bit values that the function
// can't see into, and each may be a pointer or a number.
pub type Base =
  | number
  | global(offset: u32)  // A constant address, as an offset in the data.
  | parameter(function: Site, Register)
  | returned(function: Site)
  | result(Site)                   // What one instruction loaded or worked out.
  | merged(block: Site, Register)  // One of several values, where paths meet.
  | compared(Site, Register)  // A sum of indexes that a branch limits as a whole.
  | element(Site, terms: u16)  // Where these terms of an instruction's sum lead, before the rest.

// The base plus some member of the span.
pub data Value {
  base: Base,
  span: Span,
  // How far into an array's element this points. It keeps `&table[i].y` from looking like the start
  // of another array, and doesn't affect which bytes are reached.
  inset: Int = 0,
}

pub fn Value.of(base: Base) -> Value { Value { base, span: span.exactly(0) } }

pub fn number(members: Span) -> Value { Value { base: :number, span: members } }

// A number that the code reads or scrambles. We assume that it isn't negative.
pub fn unknown_number() -> Value { number(span.from_zero()) }

// A constant is taken to be an address if it's within the data or just past its end.
pub fn constant(n: i32, data_size: Size) -> Value {
  offset = Int(n) - data_start
  if 0 <= offset <= data_size { Value.of(:global(u32(offset))) } else { number(span.exactly(n)) }
}

pub fn Value.as_number(self) -> Span {
  match @base {
    :number => @span
    :global(offset) => @span.plus(span.exactly(data_start + offset))
    else => span.from_zero()
  }
}

pub fn Value.with_span(self, members: Span, inset: Int) -> Value {
  Value { base: @base, span: members, inset: inset.floor_mod(max(members.stride, 1)) }
}

pub type Outcome =
  | plain(Value)
  // A second index was added to a pointer that already had one, as in `table[i].items[j]`.
  | nested(element: Value, index: Span)

pub fn compute(operation: Operation, left: Value, right: Value, data_size: Size) -> Outcome {
  (a, b) = (left.as_number(), right.as_number())
  is_offset = operation is :add | :sub
    and (left.base is :number) != (right.base is :number)
    and (operation is :add or right.base is :number)
  if not is_offset and a.single() is some(x) and b.single() is some(y) {
    return :plain(constant(evaluate(operation, u32.wrap(x), u32.wrap(y)), data_size))
  }

  match operation {
    :add => sum(left, right)
    :sub if right.base is :number => sum(left, number(b.times(-1)))
    :sub => :plain(number(a.plus(b.times(-1))))
    :mul if b.single() is some(factor) => :plain(number(a.times(factor)))
    :mul if a.single() is some(factor) => :plain(number(b.times(factor)))
    :shl if b.single() is some(bits) => :plain(number(a.times(1 << (bits & 31))))
    :band if (b.single() else a.single()) is some(mask) => :plain(number(masked(mask)))
    else => :plain(unknown_number())
  }
}

// Returns the result of an operation that isn't a sum or a scaling.
pub fn scrambled(operation: Operation, left: Value, right: Value, data_size: Size) -> Value {
  (a, b) = (left.as_number().single(), right.as_number().single())
  if a is some(x) and b is some(y) {
    return constant(evaluate(operation, u32.wrap(x), u32.wrap(y)), data_size)
  }

  if operation is :band and (b else a) is some(mask) { number(masked(mask)) } else { unknown_number() }
}

pub fn evaluate(operation: Operation, a: u32, b: u32) -> i32 {
  i32.wrap(match operation {
    :add => a +% b
    :sub => a -% b
    :mul => a *% b
    :band => a & b
    :bor => a | b
    :bxor => a ^ b
    :shl => a <<% (b & 31)
    :shr => a >> (b & 31)
  })
}

fn masked(mask: Int) -> Span {
  if mask == 0 { return span.exactly(0) }
  lowest_bit = mask & -mask

  // Code uses 0xff and 0xffff to narrow a number's type, which says nothing about an array's
  // length.
  is_bound = mask > 0 and mask != 0xff and mask != 0xffff
  (if is_bound { span.up_to(mask / lowest_bit) } else { span.from_zero() }).times(lowest_bit)
}

// In a sum, the operand with the higher rank is the pointer, and the other is the index.
pub table pointer_rank(base: Base) -> Int {
  :number    => 0
  :global(_) => 2
  else       => 1
}

fn sum(left: Value, right: Value) -> Outcome {
  if pointer_rank(left.base) == pointer_rank(right.base) {
    total = number(left.as_number().plus(right.as_number()))
    return :plain(total.with_span(total.span, left.inset + right.inset))
  }

  is_left = pointer_rank(left.base) > pointer_rank(right.base)
  (pointer, offset) = if is_left { (left, right) } else { (right, left) }
  var index = offset.as_number()

  // With no upper bound, as in `table[id - 1]`, we assume that the code doesn't index before the
  // start.
  if index.high is none {
    index = index.at_least(0) else panic("the span has no upper bound")
  }

  if pointer.span.stride > 0 and index.stride > 0 { return :nested(pointer, index) }
  inset = if index.stride > 0 { offset.inset } else { pointer.inset + index.anchor }
  :plain(pointer.with_span(pointer.span.plus(index), inset))
}

// Returns the address of a load or a store.
pub fn Value.displaced(self, offset: i32, data_size: Size) -> Value {
  :plain(address) = compute(:add, self, constant(offset, data_size), data_size)
    else panic("a constant is never a second index")
  address
}

// Returns `other` as an offset from this value's base, if the two can be compared.
pub fn Value.relative(self, other: Value) -> Span? {
  if @base == other.base { return other.span }
  (:global(own), :global(others)) = (@base, other.base) else return none
  other.span.plus(span.exactly(Int(others) - Int(own)))
}

pub type Relation = equal | unequal | below | at_most | at_least | above

// Returns what's known of this value on a path where it has this relation to `other`.
pub fn Value.given(self, relation: Relation, other: Value) -> Value {
  is_upper = relation is :below | :at_most
  var own = self

  // Comparisons are unsigned, so whatever is below a small number is a small number itself.
  if other.base is :number {
    is_small = (other.span.low else -1) >= 0 and (other.span.high else data_start) < data_start
    if is_upper and is_small {
      members = if @base is :number { @span } else { span.anything() }
      own = number(members).with_span(members.at_least(0) else return self, @inset)
    } else if relation is not :unequal and not (is_small and (@span.low else -1) >= 0) {
      return self
    }
  }

  bound = own.relative(other) else return self
  narrowed = match relation {
    :equal => none
    :unequal => own.span.without(bound.single() else return self)
    :below => own.span.at_most((bound.high else return self) - 1)
    :at_most => own.span.at_most(bound.high else return self)
    :at_least => own.span.at_least(bound.low else return self)
    :above => own.span.at_least((bound.low else return self) + 1)
  }

  own.with_span(narrowed else return self, own.inset)
}

// Returns this value with more members. `members` has to include the ones that it has.
pub fn Value.grown(self, members: Span) -> Value {
  @with_span(members, if members.stride == @span.stride { @inset } else { 0 })
}
