type Small = Int where -6 <= it <= 6
type Step = Int where 1 <= it <= 4

// A description from which the tests make both a span and a plain list of some of its members.
data Sample { first: Small, step: Step, count: Step, runs_down: Bool, runs_up: Bool }

fn Sample.span(self) -> Span {
  last = @first + @step * (@count - 1)
  spaced(
    @first,
    @step,
    if @runs_down { -endless } else { @first },
    if @runs_up { endless } else { last },
  )
}

fn Sample.members(self) -> List<Int> {
  before = if @runs_down { 9 } else { 0 }
  after = if @runs_up { 9 } else { 0 }
  List.filled_by(before + @count + after, i => @first + (i - before) * @step)
}

fn Span.has(self, n: Int) -> Bool {
  is_aligned = if @stride == 0 { n == @anchor } else { (n - @anchor) % @stride == 0 }
  is_aligned and (@low() else n) <= n <= (@high() else n)
}

test "no operation loses a member" (a: Sample, b: Sample, n: Small, stop: Small?) {
  for x in a.members() {
    expect a.span().times(n).has(x * n)
    expect a.span().join(b.span()).has(x) and b.span().join(a.span()).has(x)
    expect a.span().widen(b.span(), stop).has(x) and b.span().widen(a.span(), stop).has(x)
    for y in b.members() { expect a.span().plus(b.span()).has(x + y) }

    expect (a.span().at_most(n)?.has(x) else false) == (x <= n)
    expect (a.span().at_least(n)?.has(x) else false) == (x >= n)
    if n != 0 {
      is_inside = (b.span().low() else x * n) <= x * n <= (b.span().high() else x * n)
      expect (a.span().scaling_into(n, b.span())?.has(x) else false) == is_inside
    }

    if x != n { expect a.span().without(n)?.has(x) == true }
  }
}

test "a scaled index keeps its spacing and its count" {
  offsets = up_to(7).times(12).plus(exactly(4))
  expect offsets == Span { anchor: 4, stride: 12, lowest: 4, highest: 88 } and offsets.count() == 8
}

test "widening goes straight to the loop's limit" {
  expect exactly(0).widen(exactly(4), 40).high() == 36
  expect exactly(8).widen(exactly(7), 0).low() == 1
  expect exactly(0).widen(exactly(4), none).high() is none
}

test "numbers that outgrow a register lose their bounds" {
  expect up_to(7).times(1 << 30).high() is none
  expect exactly(1 << 31).times(1 << 31) == anything()
}
