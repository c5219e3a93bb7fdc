import ./machine { data_start }

const size = 100

fn known(n: i32) -> Sum { constant(n, size) }

fn table() -> Sum { known(data_start) }

fn unknown(site: Site) -> Sum { Sum.of(:result(site), Value.of(:result(site))) }

// An index that runs from 0 to `high`.
fn index(site: Site, high: Int) -> Sum { Sum.of(:result(site), value.number(span.up_to(high))) }

fn Sum.apply(self, operation: Operation, other: Sum, site: Site = 50) -> Sum {
  compute(operation, self, other, site, size)
}

fn Sum.by(self, factor: i32) -> Sum { @apply(:mul, known(factor)) }

// Returns the offsets that it reaches in each array, outermost first.
fn Sum.path(self) -> List<Span> {
  var spans = List<Span>()
  innermost = @resolve((_, element, _) => spans.push(element.span))
  spans.push(innermost.span)
  spans
}

test "a constant that's built in steps is an address too" {
  expect known(0x1000).apply(:shl, known(16)).apply(:bor, known(8)).value() == Value.of(:global(8))
}

test "a scaled index gives a pointer a stride, on either side of the sum" {
  scaled = unknown(0).apply(:band, known(7)).by(12)
  element = Value { base: :global(0), span: span.up_to(7).times(12) }
  expect table().apply(:add, scaled).value() == element
  expect scaled.apply(:add, table()).value() == element
  expect element.at_field(16).inset == 4
  expect table().apply(:add, scaled).apply(:add, index(1, 7).by(12), 51).path()
    == [element.span, element.span]
}

test "an unbounded index doesn't reach before its table" {
  scaled = Sum.of(:result(0), value.unknown_number()).apply(:sub, known(1)).apply(:shl, known(2))
  expect table().apply(:add, scaled).value().span == span.from_zero().times(4)
}

test "the sum of two values that may each be the pointer is only a number" {
  expect unknown(0).apply(:add, unknown(1)).value().base == :number
  expect unknown(0).apply(:add, unknown(1)).apply(:add, unknown(2)).value().base == :number
}

test "multiples of one index add up, and those of two don't" {
  (i, j) = (index(0, 2), index(1, 2))
  expect i.by(16).apply(:sub, i.by(4)).value().span == span.up_to(2).times(12)
  expect i.by(16).apply(:sub, j.by(4)).value().span.low() == -8
  expect i.apply(:sub, i).value() == known(0).value()
  expect i.apply(:shl, known(31)).by(2).value() == known(0).value()
}

test "the value that isn't scaled is the pointer, wherever it's added" {
  (p, i) = (unknown(0), unknown(1))
  element = Value { base: :result(0), span: span.from_zero().times(3) }
  expect p.apply(:add, i).apply(:add, i.by(2)).value() == element
  expect i.apply(:add, p).apply(:add, i).apply(:add, i).value() == element
  expect p.apply(:sub, i).apply(:add, i.by(4)).value() == element
  expect i.by(4).apply(:sub, i.apply(:sub, p)).value() == element
}

test "a difference is an offset, and not a pointer" {
  length = unknown(0).apply(:sub, unknown(1))
  expect length.value().base == :number and table().apply(:sub, unknown(1)).value().base == :number
  expect unknown(2).apply(:add, length).value().base == :result(2)
}

test "indexes nest by their strides, unless they were added together and leave no gaps" {
  (rows, columns) = (index(0, 2).by(12), index(1, 1).by(2))
  nested = [span.up_to(2).times(12), span.up_to(1).times(2)]
  expect columns.apply(:add, rows).apply(:add, table()).path() == nested
  expect table().apply(:add, columns, 50).apply(:add, rows, 51).path() == nested

  full = index(1, 5).by(2)
  expect rows.apply(:add, full).apply(:add, table()).path() == [span.up_to(17).times(2)]
  expect table().apply(:add, rows, 50).apply(:add, full, 51).path().size == 2
}

test "a constant moves the array if it comes with the index, and is a field if it comes after" {
  scaled = index(0, 2).by(12)
  expect scaled.apply(:add, known(4)).apply(:add, table()).value().inset == 0
  expect scaled.apply(:add, table()).apply(:add, known(4)).value().inset == 4
  expect scaled.apply(:add, known(4)).apply(:add, table()).apply(:sub, known(4)).value()
    == scaled.apply(:add, table()).value()
  expect table().apply(:add, known(4)).apply(:add, scaled).apply(:sub, known(4)).value()
    == scaled.apply(:add, table()).value()
}

test "a constant outlives the index that it came with, and can still be cancelled" {
  i = unknown(0).by(1)
  three = i.apply(:add, known(17)).apply(:add, i.by(3).apply(:sub, i.by(4))).apply(:add, i.by(3))
  two = index(1, 1).by(64).apply(:add, i.by(3).apply(:add, known(17))).apply(:sub, i.by(3))
  expect table().apply(:add, three.apply(:sub, known(17))).value().span == span.from_zero().times(3)
  expect table().apply(:add, two.apply(:sub, known(17))).value().span.low() == 0
}

test "an index that counts from 1 doesn't reach what's before its array in a record" {
  items = unknown(0).apply(:add, known(4))
  expect items.apply(:add, unknown(1).apply(:sub, known(1)).by(4)).value().span.low() == 4
}

fn Sum.if_below(self, compared: Sum, limit: i32) -> Sum {
  @given(compared.finding(:below, known(limit), :compared(60, 0)) else panic("nothing was learned"))
}

test "limiting any multiple of an index limits them all" {
  i = unknown(0)
  three = span.up_to(2)
  expect i.by(12).if_below(i, 3).value().span == three.times(12)
  expect i.if_below(i.by(12), 36).value().span == three
  expect table().apply(:add, i.by(8)).if_below(i.apply(:sub, known(1)), 3).value().span
    == three.plus(span.exactly(1)).times(8)
}

test "a sum that's limited as a whole becomes one index" {
  both = unknown(0).apply(:add, unknown(1))
  expect both.by(16).if_below(both, 3).apply(:sub, both.if_below(both, 3).by(4)).value().span
    == span.up_to(2).times(12)
  expect unknown(0).if_below(both, 3) == unknown(0)
}

test "limiting an offset with gaps limits its outer index" {
  offset = unknown(0).by(12).apply(:add, index(1, 1).by(2))
  expect offset.if_below(offset, 36).apply(:add, table()).path()
    == [span.up_to(2).times(12), span.up_to(1).times(2)]
}

test "a number skips values if it's scaled, unless another index fills the gaps" {
  i = index(0, 100)
  expect i.by(each(2, 3, -8)).skips_values() and not i.by(each(0, 1, -1)).skips_values()
  operation = each(Operation.add, Operation.bor)
  expect i.by(4).apply(operation, each(known(1), index(1, 2))).skips_values()
  expect not i.by(4).apply(operation, index(1, 3)).skips_values()
}

test "a mask or a shift may make gaps, keep them or close them" {
  i = index(0, 100)
  expect i.apply(:band, known(each(5, 12))).skips_values()
  expect i.by(8).apply(:band, known(31)).skips_values()
  expect i.by(12).apply(:shr, known(2)).skips_values()
  expect i.apply(each(Operation.mul, Operation.shl), unknown(1)).skips_values()
  expect not i.by(3).apply(:band, known(15)).skips_values()
  expect not i.by(8).apply(:shr, known(3)).skips_values()
}
