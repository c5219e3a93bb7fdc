// Evenly spaced sets of numbers, such as 0, 12, 24 … 84. The analysis uses them for what a register
// may hold. The spacing becomes an array's stride, and the bounds become its length.

// A signed register can't go further from 0, so a bound beyond this says nothing.
const limit = 1 << 31

// This stands for a missing bound, which is still beyond the limit after any member is added.
const endless = 1 << 40

type Bound = Int where -endless <= it <= endless

// The numbers from `lowest` to `highest` that differ from `anchor` by a multiple of `stride`. A
// single number has a stride of 0.
pub type Span {
  // This is the low bound if there is one, or else the high one if there is one.
  pub readonly anchor: Int where -limit <= it <= limit,
  pub readonly stride: Int where 0 <= it <= limit,
  lowest: Bound,
  highest: Bound,
}

pub inline fn Span.low(self) -> Int? {
  if @lowest == -endless { none } else { @lowest }
}

pub inline fn Span.high(self) -> Int? {
  if @highest == endless { none } else { @highest }
}

pub inline fn exactly(n: Int) -> Span {
  if -limit <= n <= limit {
    Span { anchor: n, stride: 0, lowest: n, highest: n }
  } else {
    anything()
  }
}

pub fn up_to(high: Int) -> Span { spaced(0, 1, 0, high) }

pub fn from_zero() -> Span { Span { anchor: 0, stride: 1, lowest: 0, highest: endless } }

pub fn stepping(first: Int, stride: Int, count: Int?) -> Span {
  spaced(first, stride, first, if count is some(n) { first + (n - 1) * stride } else { endless })
}

pub fn anything() -> Span {
  Span { anchor: 0, stride: 1, lowest: -endless, highest: endless }
}

// Builds a span in its one canonical form. The bounds have to be members, or beyond the limit.
inline fn spaced(member: Int, stride: Int, low: Int, high: Int) -> Span {
  (has_low, has_high) = (-limit <= low <= limit, -limit <= high <= limit)
  anchor = if has_low { low } else if has_high { high } else { member }
  if not -limit <= anchor <= limit or stride > limit { return anything() }
  (lowest, highest) = (if has_low { low } else { -endless }, if has_high { high } else { endless })
  Span { anchor, stride: if lowest == highest { 0 } else { stride }, lowest, highest }
}

pub fn Span.single(self) -> Int? {
  if @stride == 0 { @anchor } else { none }
}

// Returns how many members there are, if both ends are known.
pub fn Span.count(self) -> Int? {
  if @stride == 0 { 1 } else { ((try @high()) - (try @low())) / @stride + 1 }
}

// Whether adding n to every member would keep the bounds.
pub fn Span.can_move(self, n: Int) -> Bool {
  -limit <= @anchor + n <= limit and -limit <= (@high() else @anchor) + n <= limit
}

// One of the strides is nearly always 0, or they're the same.
inline fn common_stride(a: Int, b: Int) -> Int {
  if b == 0 or a == b or a == 1 { a } else if a == 0 { b.abs() } else { a.gcd(b) }
}

pub inline fn Span.plus(self, other: Span) -> Span {
  stride = common_stride(@stride, other.stride)
  spaced(@anchor + other.anchor, stride, @lowest + other.lowest, @highest + other.highest)
}

pub inline fn Span.times(self, factor: Int) -> Span {
  require -limit <= factor <= limit

  if factor == 1 { self } else { @scaled(factor) }
}

fn Span.scaled(self, factor: Int) -> Span {
  if factor == 0 { return exactly(0) }
  (low, high) = if factor > 0 { (@low(), @high()) } else { (@high(), @low()) }
  spaced(
    @anchor * factor,
    @stride * factor.abs(),
    low.map(n => n * factor) else -endless,
    high.map(n => n * factor) else endless,
  )
}

// Returns the smallest span that has the members of both.
pub fn Span.join(self, other: Span) -> Span {
  stride = common_stride(common_stride(@stride, other.stride), @anchor - other.anchor)
  spaced(@anchor, stride, min(@lowest, other.lowest), max(@highest, other.highest))
}

// Returns how far apart their nearest members are, or 0 if their bounds overlap.
pub inline fn Span.gap_to(self, other: Span) -> Int {
  max(max(@lowest - other.highest, other.lowest - @highest), 0)
}

// Like join, but an end that moves goes all the way at once, so that a loop's analysis doesn't take
// a pass for each of its iterations. It stops short of `stop`, the number that the loop compares
// with, if that's ahead of it. A loop that includes `stop` takes one more widening to reach it.
pub fn Span.widen(self, other: Span, stop: Int?) -> Span {
  joined = @join(other)
  if joined.stride == 0 { return joined }
  var low = joined.lowest, high = joined.highest
  if low != @lowest and low != -endless { low = joined.advance(low, stop, -1) else -endless }
  if high != @highest and high != endless { high = joined.advance(high, stop, 1) else endless }
  spaced(joined.anchor, joined.stride, low, high)
}

fn Span.advance(self, reached: Int, stop: Int?, direction: Int) -> Int? {
  distance = ((try stop) - reached) * direction
  if distance < 0 { return none }
  reached + max(distance - 1, 0) / @stride * @stride * direction
}

// Returns the members that are no more than n, or none if there aren't any.
pub fn Span.at_most(self, n: Int) -> Span? {
  if @low() is some(low) and low > n { return none }
  if @high() is some(high) and high <= n { return self }
  spaced(@anchor, @stride, @lowest, n - (n - @anchor).floor_mod(@stride))
}

pub fn Span.at_least(self, n: Int) -> Span? {
  if @high() is some(high) and high < n { return none }
  if @low() is some(low) and low >= n { return self }
  spaced(@anchor, @stride, n + (@anchor - n).floor_mod(@stride), @highest)
}

// Returns the members whose products with `factor` are between the ends of `bounds`.
pub fn Span.scaling_into(self, factor: Int, bounds: Span) -> Span? {
  require factor != 0

  (ends, size) = (bounds.times(factor.sign()), factor.abs())
  above = if ends.low() is some(low) { try @at_least(low.ceil_div(size)) } else { self }
  if ends.high() is some(high) { above.at_most(high.floor_div(size)) } else { above }
}

// Leaves out n if it's at either end. Returns none if nothing is left.
pub fn Span.without(self, n: Int) -> Span? {
  if @low() == n { @at_least(n + 1) } else if @high() == n { @at_most(n - 1) } else { self }
}
