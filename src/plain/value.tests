// What the analysis knows about one value, and how masks and comparisons change that.
import ./machine { Operation, Register, Site, data_start }
import ./span { Span }

// Where a value comes from. Apart from the first two, these are 32-bit values that the function
// can't see into, and each may be a pointer or a number.
pub type Base =
  | number
  | global(offset: u32)  // A constant address, as an offset in the data.
  | parameter(function: Site, Register)
  | argument(call: Site, Register)  // What one call passes. No value has this as its base.
  | returned(function: Site)
  | result(Site)  // What one instruction loaded or worked out.
  | merged(block: Site, Register)  // One of several values, where paths meet.
  | compared(Site, Register)  // A sum of indexes that a branch limits as a whole.
  | element(Site, terms: u16)  // Where these terms of an instruction's sum lead, before the rest.

// The base plus some member of the span.
pub data Value {
  base: Base,
  span: Span,
  // How far into an array's element this points. It keeps `&table[i].y` from looking like the start
  // of another array, and doesn't affect which bytes are reached.
  inset: Int = 0,
}

pub fn Value.of(base: Base) -> Value { Value { base, span: span.exactly(0) } }

pub fn number(members: Span) -> Value { Value { base: :number, span: members } }

// A number that the code reads or scrambles. We assume that it isn't negative.
pub fn unknown_number() -> Value { number(span.from_zero()) }

// A constant is taken to be an address if it's within the data or just past its end.
pub fn constant(n: i32, data_size: Size) -> Value {
  offset = Int(n) - data_start
  if 0 <= offset <= data_size { Value.of(:global(u32(offset))) } else { number(span.exactly(n)) }
}

pub fn Value.as_number(self) -> Span {
  match @base {
    :number => @span
    :global(offset) => @span.plus(span.exactly(data_start + offset))
    else => span.from_zero()
  }
}

pub fn Value.with_span(self, members: Span, inset: Int) -> Value {
  Value { base: @base, span: members, inset: inset.floor_mod(max(members.stride, 1)) }
}

pub fn Value.at_field(self, offset: i32) -> Value {
  @with_span(@span.plus(span.exactly(offset)), @inset + offset)
}

// Returns the result of an operation that isn't a sum or a scaling.
pub fn scrambled(operation: Operation, left: Value, right: Value, data_size: Size) -> Value {
  (a, b) = (left.as_number().single(), right.as_number().single())
  if a is some(x) and b is some(y) {
    return constant(evaluate(operation, u32.wrap(x), u32.wrap(y)), data_size)
  }

  if operation is :band and (b else a) is some(mask) {
    number(masked(mask))
  } else {
    unknown_number()
  }
}

pub fn evaluate(operation: Operation, a: u32, b: u32) -> i32 {
  i32.wrap(match operation {
    :add => a +% b
    :sub => a -% b
    :mul => a *% b
    :band => a & b
    :bor => a | b
    :bxor => a ^ b
    :shl => a <<% (b & 31)
    :shr => a >> (b & 31)
  })
}

fn masked(mask: Int) -> Span {
  if mask == 0 { return span.exactly(0) }
  lowest_bit = mask & -mask

  // Code uses 0xff and 0xffff to narrow a number's type, which says nothing about an array's
  // length.
  is_bound = mask > 0 and mask != 0xff and mask != 0xffff
  (if is_bound { span.up_to(mask / lowest_bit) } else { span.from_zero() }).times(lowest_bit)
}

// In a sum, the operand with the higher rank is the pointer, and the other is the index.
pub table pointer_rank(base: Base) -> Int {
  :number    => 0
  :global(_) => 2
  else       => 1
}

// Returns `other` as an offset from this value's base, if the two can be compared.
pub fn Value.relative(self, other: Value) -> Span? {
  if @base == other.base { return other.span }
  (:global(own), :global(others)) = (@base, other.base) else return none
  other.span.plus(span.exactly(Int(others) - Int(own)))
}

pub type Relation = equal | unequal | below | at_most | at_least | above

// Returns what's known of this value on a path where it has this relation to `other`.
pub fn Value.given(self, relation: Relation, other: Value) -> Value {
  is_upper = relation is :below | :at_most
  var own = self

  // Comparisons are unsigned, so whatever is below a small number is a small number itself.
  if other.base is :number {
    is_small = (other.span.low else -1) >= 0 and (other.span.high else data_start) < data_start
    if is_upper and is_small {
      members = if @base is :number { @span } else { span.anything() }
      own = number(members).with_span(members.at_least(0) else return self, @inset)
    } else if relation is not :unequal and not (is_small and (@span.low else -1) >= 0) {
      return self
    }
  }

  bound = own.relative(other) else return self
  narrowed = match relation {
    :equal => none
    :unequal => own.span.without(bound.single() else return self)
    :below => own.span.at_most((bound.high else return self) - 1)
    :at_most => own.span.at_most(bound.high else return self)
    :at_least => own.span.at_least(bound.low else return self)
    :above => own.span.at_least((bound.low else return self) + 1)
  }

  own.with_span(narrowed else return self, own.inset)
}

// Returns this value with more members. `members` has to include the ones that it has.
pub fn Value.grown(self, members: Span) -> Value {
  @with_span(members, if members.stride == @span.stride { @inset } else { 0 })
}
