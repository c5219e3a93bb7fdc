// The constant address in a sum, which may turn out to be that of a field of a table.
part of sums

pub data Address {
  base: u32,    // The constant in the code, as an offset in the data.
  offset: Int,  // The same, with any number that was added to it before it was indexed.
}

pub fn Sum.address(self) -> Address? {
  pointer = try @pointer()
  :global(base) = pointer.value.base else return none
  (steps, first) = (pointer.value.span, pointer.value.span.anchor - pointer.value.inset)

  // A pointer that steps has had its numbers added up, and a whole stride may be one of the steps.
  added = if steps.stride == 0 {
    first + pointer.shift
  } else if 0 <= first < steps.stride {
    first
  } else {
    0
  }

  Address { base, offset: base + added }
}

// Returns the positions of the indexes, outermost first.
fn Sum.indexes(self) -> List<Int> {
  var order = List.filled_by(@terms().size, position => position)
  order.retain(position => not @terms()[position].is_pointer())
  order.sort_by(position => @terms()[position].depth())
  order
}

// If the sum still holds a constant address itself, visits the factors of its indexes, outermost
// first.
pub inline fn Sum.each_address_factor(self, visit: fn(i32)) {
  if @pointer()?.name is not some(:global(_)) { return }
  if @terms().size == 2 { return visit(@terms()[Int(@terms()[0].is_pointer())].factor) }
  for position in @indexes() { visit(@terms()[position].factor) }
}

pub fn Sum.outermost_factor(self) -> i32? {
  var outermost: i32? = none
  @each_address_factor(factor => { outermost = outermost else factor })
  outermost
}

// Whether splitting off a field's offset gives the same pointer before or after the sum is
// resolved. It does for one index, unless a bound is large enough to be dropped.
pub fn Sum.can_split_late(self) -> Bool {
  @terms().size == 2 and @terms().all(term => {
    offsets = term.offsets()
    [offsets.anchor, offsets.high() else 0, term.shift, @constant].all(n => n.abs() < 1 << 28)
  })
}

// Returns this sum less `field`, written with another constant address in place of its own.
pub fn Sum.rebased(self, base: u32, field: i32) -> Sum {
  var terms = copy @terms()
  edit pointer = terms.first_where(term => term.is_pointer()) else panic("it has an address")
  :global(own) = pointer.name else panic("it holds the constant itself")
  (name, distance) = (Base.global(base), i32.wrap(Int(own) - base - field))
  pointer = Term {
    ..pointer,
    name,
    value: Value.of(name),
    doubts: Doubts { ..pointer.doubts, origin: origin_of(name) },
    shift: pointer.shift +% distance,
  }

  sum_of(terms, @constant +% distance)
}

// Adds a field's offset. If the inner index counts from 1, as in `table[i].items[id - 1]`, it goes
// with the outer one. Otherwise it would cancel the -1, and `items` would start an element early.
pub fn Sum.at_field(self, field: i32) -> Sum {
  var terms = copy @terms()
  order = @indexes()
  innermost = order.last() else panic("it has an index")
  at = if terms[innermost].shift < 0 { order[0] } else { innermost }
  (terms[at].shift, terms[at].inset) = (terms[at].shift +% field, terms[at].inset +% field)
  sum_of(terms, @constant +% field)
}
