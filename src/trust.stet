// Notices where a sum may reach more bytes than the code does, so that it can be listed as a doubt.
part of sums

pub type Trust =
  | exact
  | blurred  // Some of the offsets may never be used, but they're the best that we know.
  | lost     // The offsets have gaps, and we no longer know where.

fn Trust.and_also(self, other: Trust) -> Trust {
  if Int(self) >= Int(other) { self } else { other }
}

pub fn Sum.trust(self) -> Trust {
  // An array that isn't limited is listed anyway, as a guess.
  is_filled_in = @terms().any(term => term.is_filled_in() and term.value.span.count() is not none)
  @lasting_trust().and_also(if is_filled_in { :blurred } else { :exact })
}

// The part of the trust that doesn't depend on the limits that are known so far.
fn Sum.lasting_trust(self) -> Trust {
  var trust: Trust = if @has_linked_terms() { :blurred } else { :exact }
  for term in @terms() { trust = trust.and_also(term.doubts.trust) }

  trust
}

fn Sum.has_linked_terms(self) -> Bool {
  for position, term in @terms() {
    if @terms()[..position].any(other => other.may_move_with(term)) { return true }
  }

  false
}

// Whether some pairs of the two values may never occur. Where paths meet, each brings its own pair.
// A pointer that steps is a count of its loop, like any index.
fn Term.may_move_with(self, other: Term) -> Bool {
  do_both_vary = @value.span.stride != 0 and other.value.span.stride != 0
  if do_both_vary and @doubts.lineage.counts_with(other.doubts.lineage) { return true }
  if @is_pointer() or other.is_pointer() { return false }
  if @doubts.origin.overlaps(other.doubts.origin) { return true }
  (:merged(own, _), :merged(others, _)) = (@name, other.name) else return false
  own == others and do_both_vary
}

// Whether merging has added offsets between those that one of the paths had.
fn Term.is_filled_in(self) -> Bool { 0 < @value.span.stride < @doubts.widest_stride }

// Returns the whole sum as one term, with a new name.
fn Sum.collapsed(self, name: Base) -> Term {
  known = @value()
  has_gaps = @terms().size > 1 and known.base is :number and @unfilled_levels().size > 1
  var widest = known.span.stride
  for term in @terms() {
    if term.is_filled_in() {
      widest = max(widest, term.doubts.widest_stride * Int(term.factor).abs())
    }
  }

  doubts = Doubts {
    origin: @terms().first_where(term => not term.is_pointer())?.scaled_origin()
      else @terms().first()?.doubts.origin
      else origin_of(name),
    widest_stride: u32.of(widest) else u32.max_value(),
    trust: if has_gaps { :lost } else { @lasting_trust() },
    lineage: @lineage(),
    is_difference: @is_difference(),
  }

  Term { name, value: known, doubts }
}
