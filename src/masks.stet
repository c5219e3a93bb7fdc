// What a mask makes of an index, and whether that has offsets that the code never reaches.
part of sums

// Returns this value under a mask. `made` is what the mask gives for a value that may be anything.
fn Sum.masked(self, mask: u32, made: Term) -> Sum {
  operand = @collapsed(made.name)
  members = operand.value.as_number()
  if @terms().size == 1 and operand.value.base is :number and is_kept(members, mask) {
    return sum_of([operand], 0)
  }

  is_exact = operand.doubts.trust is :exact
    and not operand.is_filled_in()
    and not has_hole(mask)
    and @origin().lowest + mask.trailing_zeros() >= 0  // It wasn't scaled and then scrambled.
    and fills(members, mask, is_bound: made.value.span.count() is not none)
  var term = made
  term.doubts.trust = if is_exact { :exact } else { :blurred }
  sum_of([term.with_skipping(@skips_under(mask, is_exact))], 0)
}

// Whether the mask leaves every member as it is.
fn is_kept(members: Span, mask: u32) -> Bool {
  if (members.low() else -1) < 0 { return false }
  high = u32(members.high() else return false)
  step = members.anchor | members.stride
  (u32.max_value() >> high.leading_zeros()) & u32.wrap(step | -step) & ~mask == 0
}

// A mask such as 5 skips some of the numbers below it.
fn has_hole(mask: u32) -> Bool {
  filled = mask | (mask -% 1)
  filled & (filled +% 1) != 0
}

// Whether the members take every value that the mask's bits can have. A mask that isn't a bound
// isn't expected to make them wrap.
fn fills(members: Span, mask: u32, is_bound: Bool) -> Bool {
  if not is_bound and Int(mask & (0 -% mask)) % members.stride != 0 { return false }
  fixed_bits = members.stride.trailing_zeros()
  period = (1 << (32 - mask.leading_zeros())) >> fixed_bits
  fixed_bits <= mask.trailing_zeros() and (members.count() else period) >= period
}
