// A difference of two indexes may be negative, unless the function has compared them.
part of sums

// Only this many comparisons are remembered, so that a branch takes constant time.
const max_orders = 8

// A bit for each sign that a difference may have.
const negative: u8 = 1
const nought: u8 = 2
const positive: u8 = 4

// What's known of `left - right`. The left name has the lower key.
type Order { left: Base, right: Base, signs: u8 }

// The comparisons that hold on every path to some point, oldest first.
pub type Orders { shared: Frozen<List<Order>>? }

pub inline fn no_orders() -> Orders { Orders { shared: none } }

inline fn Orders.all(self) -> [Order] {
  if @shared is some(list) { list.value } else { [] }
}

fn Orders.find(self, like: Order) -> Int? {
  @all().find_where(order => order.left == like.left and order.right == like.right)
}

// Adds what's learned on a path where one sum has this relation to the other.
pub fn Orders.given(self, left: Sum, relation: Relation, right: Sum) -> Orders {
  ([a], [b]) = (left.terms(), right.terms()) else return self
  if a.factor != b.factor or a.factor < 0 or a.name == b.name { return self }

  // Comparisons are unsigned.
  if [left, right].any(sum => sum.is_fixed() or (sum.span_without(0).low() else -1) < 0) {
    return self
  }

  signs = signs_where(a.factor, relation, Int(right.constant) - left.constant)
  var order = if a.name.key() < b.name.key() {
    Order { left: a.name, right: b.name, signs }
  } else {
    Order { left: b.name, right: a.name, signs: reversed(signs) }
  }

  var orders = copy @all()
  if @find(order) is some(at) { order.signs &= orders.remove(at).signs }
  orders.push(order)
  Orders { shared: Frozen.of(copy orders.last_items(max_orders)) }
}

// Returns the signs of the numbers that have this relation to `bound` once they're scaled.
fn signs_where(factor: Int, relation: Relation, bound: Int) -> u8 {
  (low, high) = match relation {
    :equal => (bound, bound)
    :unequal => return if bound == 0 { negative | positive } else { negative | nought | positive }
    :below => (Int.min_value(), bound - 1)
    :at_most => (Int.min_value(), bound)
    :at_least => (bound, Int.max_value())
    :above => (bound + 1, Int.max_value())
  }

  (if low <= -factor { negative } else { 0 })
    | (if low <= 0 <= high { nought } else { 0 })
    | (if high >= factor { positive } else { 0 })
}

fn reversed(signs: u8) -> u8 { ((signs & negative) << 2) | (signs & nought) | (signs >> 2) }

// Returns what holds on both paths, or none if that's all that this has.
pub inline fn Orders.joined(self, other: Orders) -> Orders? {
  if @shared is none { return none }
  both = @all().filter_map(order => Order {
    ..order,
    signs: order.signs | other.all()[try other.find(order)].signs,
  })

  if both[..] == @all() { none } else { Orders { shared: Frozen.of(both) } }
}

// Narrows each difference whose indexes have been compared. The index that's added then holds the
// whole difference, so the result is only for finding where the sum leads. It's passed to `use`,
// since returning it would take a copy even when nothing has been compared.
pub inline fn Sum.with_order<T: Owned>(self, known: Orders, use: fn(Sum) -> T) -> T {
  if known.shared is none { use(self) } else { use(@ordered(known)) }
}

fn Sum.ordered(self, known: Orders) -> Sum {
  var sum = self, used = 0
  for order in known.all() {
    (left, right) = (@find(order.left) else continue, @find(order.right) else continue)
    both = (1 << left) | (1 << right)
    if used & both != 0 { continue }
    sum = (if @terms()[left].factor > 0 {
      sum.narrowed(left, right, order.signs)
    } else {
      sum.narrowed(right, left, reversed(order.signs))
    }) else continue

    used |= both
  }

  sum
}

// Returns none unless these two terms are a difference that has an upper limit and no gaps, and may
// be negative.
fn Sum.narrowed(self, added: Int, taken: Int, signs: u8) -> Sum? {
  (a, b) = (@terms()[added], @terms()[taken])
  if a.factor != -Int(b.factor) { return none }
  if a.value.base is not :number or b.value.base is not :number { return none }

  pair = sum_of([a, b], 0)
  var members = a.value.span.plus(b.value.span.times(-1))
  if members.high() is none or (members.low() else -1) >= 0 { return none }
  if pair.unfilled_levels().size > 1 { return none }

  if signs & negative == 0 { members = try members.at_least(Int(signs & nought == 0)) }
  if signs & positive == 0 { members = try members.at_most(-Int(signs & nought == 0)) }
  var terms = copy @terms()
  terms[added] = Term {
    ..a,
    value: value.number(members),
    doubts: Doubts {
      ..a.doubts,
      trust: pair.trust(),
      lineage: pair.lineage(),
      is_difference: true,
    },
    shift: a.shift +% b.shift,
    inset: a.inset +% b.inset,
  }

  terms[taken] = Term { ..b, value: value.number(span.exactly(0)), shift: 0, inset: 0 }
  sum_of(terms, @constant)
}

// Whether one index is taken from another. A pointer that steps forward counts as an index.
fn Sum.is_difference(self) -> Bool {
  if @terms().any(term => term.doubts.is_difference) { return true }
  @terms().any(term => term.factor < 0 and term.offsets().stride != 0) and @terms().any(term => {
    term.factor > 0 and term.offsets().stride != 0 and term.offsets().low() is not none
  })
}

// Whether this is a difference that's taken to reach before the address that it's added to.
pub fn Sum.falls_before_table(self, field: i32) -> Bool {
  if not @is_difference() { return false }
  pointer = @pointer() else return false
  var lowest = Int(field)
  if pointer.value.span.single() is some(offset) { lowest -= offset + pointer.shift }
  for level in @levels() { lowest += level.span.low() else return true }

  lowest < 0
}
