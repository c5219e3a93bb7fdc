const size = 100

fn known(n: i32) -> Value { constant(n, size) }

fn opaque() -> Value { Value.of(:result(0)) }

test "only a constant within the data is an address, however it was built" {
  expect known(data_start + size).base == :global(size)
  expect known(data_start + size + 1).base == :number and known(data_start - 1).base == :number
  expect scrambled(:bor, scrambled(:shl, known(0x1000), known(16), size), known(8), size)
    == Value.of(:global(8))
}

test "a narrowing mask isn't a bound" {
  expect scrambled(:band, opaque(), known(0xff), size).span.high() is none
  expect scrambled(:band, opaque(), known(0x1c), size).span == span.up_to(7).times(4)
}

test "comparisons bound a value" {
  expect opaque().given(:below, known(8)) == number(span.up_to(7))
  expect opaque().given(:at_least, known(8)) == opaque()
  cursor = Value { base: :global(4), span: span.from_zero().times(4) }
  expect cursor.given(:below, known(data_start + 44)).span.count() == 10

  // A negative number is large when it's unsigned.
  signed = number(span.up_to(4).plus(span.exactly(-2)))
  expect signed.given(:at_least, known(1)) == signed
  expect signed.given(:below, known(-1)) == signed
}
