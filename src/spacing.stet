// Tells whether the code has scaled a number so that it skips values. A function that's handed the
// number can't see that.
part of sums

type Spacing =
  | plain  // This includes a choice among constants, however far apart they are.
  | added  // Something has been added to it, so a loop may be stepping it.
  | skipping

fn Spacing.and_also(self, other: Spacing) -> Spacing {
  if Int(self) >= Int(other) { self } else { other }
}

pub fn Sum.skips_values(self) -> Bool {
  if @terms() is [only] and only.factor is 1 | -1 {
    return only.doubts.lineage.spacing is :skipping
  }

  if @terms().any(term => term.hides_gaps()) or @has_linked_terms() { return true }

  // One index may fill the gaps that another leaves.
  @terms().any(term => term.doubts.lineage.spacing is :skipping or term.factor is not 1 | -1)
    and (@value().span.stride > 1 or (@terms().size > 1 and @unfilled_levels().size > 1))
}

// Whether it skips values that its stride doesn't.
fn Term.hides_gaps(self) -> Bool {
  @doubts.lineage.spacing is :skipping
    and (@value.span.stride <= 1 or @is_filled_in() or @doubts.trust is not :exact)
}

fn Sum.spacing(self) -> Spacing {
  if @skips_values() { return :skipping }
  match @terms() {
    [] => :plain
    [only] if @constant == 0 and only.doubts.lineage.spacing is :plain => :plain
    else => :added
  }
}

// The same question, of the result of an operation that isn't a sum or a scaling by a constant.
fn scrambled_skips(operation: Operation, left: Sum, right: Sum, site: Site) -> Bool {
  match (operation, right.single()) {
    (:mul | :shl, _) => true
    (:bor | :bxor, _) => not (left.may_be_anything() or right.may_be_anything())
      and left.plus(right, 1, site).skips_values()
    (:shr, some(bits)) => left.skips_values() and left.keeps_gaps_under(1 << (bits & 31))
    else => left.skips_values() or right.skips_values()
  }
}

fn Sum.may_be_anything(self) -> Bool {
  @value().as_number().count() is none and not @skips_values()
}

// A shift that drops more than zeros is taken to scramble the number, as in a hash.
fn Sum.keeps_gaps_under(self, divisor: Int) -> Bool {
  @terms().any(term => term.hides_gaps() or (term.step() > divisor and term.step() % divisor == 0))
}

// `is_exact` says that the number takes every value of the mask's bits.
fn Sum.skips_under(self, mask: u32, is_exact: Bool) -> Bool {
  mask & 1 == 0
    or has_hole(mask)
    or @terms().any(term => term.hides_gaps())
    or (not is_exact and @skips_values())
}
