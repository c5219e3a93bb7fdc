const size = 100

fn known(n: i32) -> Value { constant(n, size) }

fn plain(operation: Operation, left: Value, right: Value) -> Value {
  :plain(result) = compute(operation, left, right, size) else panic("expected a plain value")
  result
}

fn opaque() -> Value { Value.of(:result(0)) }

test "only a constant within the data is an address, however it was built" {
  expect known(data_start + size).base == :global(size)
  expect known(data_start + size + 1).base == :number and known(data_start - 1).base == :number
  expect plain(:bor, plain(:shl, known(0x1000), known(16)), known(8)) == Value.of(:global(8))
}

test "a scaled index gives a pointer a stride, on either side of the sum" {
  index = plain(:mul, plain(:band, opaque(), known(7)), known(12))
  element = Value { base: :global(0), span: span.up_to(7).times(12) }
  expect plain(:add, known(data_start), index) == element
  expect plain(:add, index, known(data_start)) == element
  expect element.displaced(16, size).inset == 4
  expect compute(:add, element, index, size) == :nested(element, index.span)
}

test "a narrowing mask isn't a bound" {
  expect plain(:band, opaque(), known(0xff)).span.high is none
  expect plain(:band, opaque(), known(0x1c)).span == span.up_to(7).times(4)
}

test "an unbounded index doesn't reach before its table" {
  index = plain(:shl, plain(:sub, unknown_number(), known(1)), known(2))
  expect plain(:add, known(data_start), index).span == span.from_zero().times(4)
}

test "the sum of two values that may each be the pointer is only a number" {
  expect plain(:add, opaque(), Value.of(:result(1))).base == :number
}

test "comparisons bound a value" {
  expect opaque().given(:below, known(8)) == number(span.up_to(7))
  expect opaque().given(:at_least, known(8)) == opaque()
  cursor = Value { base: :global(4), span: span.from_zero().times(4) }
  expect cursor.given(:below, known(data_start + 44)).span.count() == 10

  // A negative number is large when it's unsigned.
  signed = number(span.up_to(4).plus(span.exactly(-2)))
  expect signed.given(:at_least, known(1)) == signed
  expect signed.given(:below, known(-1)) == signed
}
