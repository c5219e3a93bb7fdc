// Evenly spaced sets of numbers, such as 0, 12, 24 … 84. The analysis uses them for what a register
// may hold. The spacing becomes an array's stride, and the bounds become its length.

// A signed register can't go further from 0, so a bound beyond this says nothing.
const limit = 1 << 31

// The numbers from `low` to `high` that differ from `anchor` by a multiple of `stride`. A missing
// bound means that the numbers go on. A single number has a stride of 0.
pub type Span {
  pub readonly anchor: Int,  // This is `low` if there is one, or else `high` if there is one.
  pub readonly stride: Int,
  pub readonly low: Int?,
  pub readonly high: Int?,
}

pub fn exactly(n: Int) -> Span { spaced(n, 0, n, n) }

pub fn up_to(high: Int) -> Span { spaced(0, 1, 0, high) }

pub fn from_zero() -> Span { spaced(0, 1, 0, none) }

pub fn anything() -> Span { Span { anchor: 0, stride: 1, low: none, high: none } }

// Builds a span in its one canonical form. The bounds have to be members.
fn spaced(member: Int, stride: Int, low: Int?, high: Int?) -> Span {
  kept_low = if low is some(n) and n.abs() <= limit { low } else { none }
  kept_high = if high is some(n) and n.abs() <= limit { high } else { none }
  anchor = kept_low else kept_high else member
  if anchor.abs() > limit or stride > limit { return anything() }
  is_single = kept_low is not none and kept_low == kept_high
  Span { anchor, stride: if is_single { 0 } else { stride }, low: kept_low, high: kept_high }
}

pub fn Span.single(self) -> Int? {
  if @stride == 0 { @anchor } else { none }
}

// Returns how many members there are, if both ends are known.
pub fn Span.count(self) -> Int? {
  if @stride == 0 { 1 } else { ((try @high) - (try @low)) / @stride + 1 }
}

fn combine(a: Int?, b: Int?, f: fn(Int, Int) -> Int) -> Int? { f(try a, try b) }

pub fn Span.plus(self, other: Span) -> Span {
  low = combine(@low, other.low, (a, b) => a + b)
  high = combine(@high, other.high, (a, b) => a + b)
  spaced(@anchor + other.anchor, @stride.gcd(other.stride), low, high)
}

pub fn Span.times(self, factor: Int) -> Span {
  require -limit <= factor <= limit

  if factor == 0 { return exactly(0) }
  (low, high) = if factor > 0 { (@low, @high) } else { (@high, @low) }
  spaced(
    @anchor * factor,
    @stride * factor.abs(),
    low.map(n => n * factor),
    high.map(n => n * factor),
  )
}

// Returns the smallest span that has the members of both.
pub fn Span.join(self, other: Span) -> Span {
  stride = @stride.gcd(other.stride).gcd(@anchor - other.anchor)
  low = combine(@low, other.low, (a, b) => min(a, b))
  high = combine(@high, other.high, (a, b) => max(a, b))
  spaced(@anchor, stride, low, high)
}

pub fn Span.gap_to(self, other: Span) -> Int {
  if @high is some(high) and other.low is some(low) and high < low { return low - high }
  if other.high is some(high) and @low is some(low) and high < low { low - high } else { 0 }
}

// Like join, but an end that moves goes all the way at once, so that a loop's analysis doesn't take
// a pass for each of its iterations. It stops short of `stop`, the number that the loop compares
// with, if that's ahead of it. A loop that includes `stop` takes one more widening to reach it.
pub fn Span.widen(self, other: Span, stop: Int?) -> Span {
  joined = @join(other)
  if joined.stride == 0 { return joined }
  var low = joined.low, high = joined.high
  if low != @low and low is some(reached) { low = joined.advance(reached, stop, -1) }
  if high != @high and high is some(reached) { high = joined.advance(reached, stop, 1) }
  spaced(joined.anchor, joined.stride, low, high)
}

fn Span.advance(self, reached: Int, stop: Int?, direction: Int) -> Int? {
  distance = ((try stop) - reached) * direction
  if distance < 0 { return none }
  reached + max(distance - 1, 0) / @stride * @stride * direction
}

// Returns the members that are no more than n, or none if there aren't any.
pub fn Span.at_most(self, n: Int) -> Span? {
  if @low is some(low) and low > n { return none }
  if @high is some(high) and high <= n { return self }
  spaced(@anchor, @stride, @low, n - (n - @anchor).floor_mod(@stride))
}

pub fn Span.at_least(self, n: Int) -> Span? { (try @times(-1).at_most(-n)).times(-1) }

// Returns the members whose products with `factor` are between the ends of `bounds`.
pub fn Span.scaling_into(self, factor: Int, bounds: Span) -> Span? {
  require factor != 0

  (ends, size) = (bounds.times(factor.sign()), factor.abs())
  above = if ends.low is some(low) { try @at_least(low.ceil_div(size)) } else { self }
  if ends.high is some(high) { above.at_most(high.floor_div(size)) } else { above }
}

// Leaves out n if it's at either end. Returns none if nothing is left.
pub fn Span.without(self, n: Int) -> Span? {
  if @low == n { @at_least(n + 1) } else if @high == n { @at_most(n - 1) } else { self }
}
