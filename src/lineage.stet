// What a value was worked out from. Masks and merges give it a new name, but it keeps this.
part of sums

// A value's counts are the registers that it's made from, of those that a loop changes from one
// pass to the next. If it's made from several loops', only the innermost's are kept.
type Lineage {
  loop_rank: u32 = 0,  // The rank of that loop's head.
  counts: u16 = 0,
  spacing: Spacing = :plain,
  is_handed: Bool = false,  // Whether it's made from a parameter or a call's result.
}

inline fn Lineage.join(self, other: Lineage) -> Lineage {
  loop_rank = max(@loop_rank, other.loop_rank)
  Lineage {
    loop_rank,
    counts: @counts_in(loop_rank) | other.counts_in(loop_rank),
    spacing: @spacing.and_also(other.spacing),
    is_handed: @is_handed or other.is_handed,
  }
}

inline fn Lineage.counts_in(self, loop_rank: u32) -> u16 {
  if @loop_rank == loop_rank { @counts } else { 0 }
}

// What's made from just one count is left to the origins, which can tell its bit fields apart.
fn Lineage.counts_with(self, other: Lineage) -> Bool {
  @loop_rank == other.loop_rank and (@counts | other.counts).count_ones() > 1
}

// A term that has just one value is a constant, wherever it came from.
fn Sum.lineage(self) -> Lineage {
  var lineage = Lineage {}
  for term in @terms() {
    if term.value.span.stride != 0 or pointer_rank(term.value.base) == 1 {
      lineage = lineage.join(term.doubts.lineage)
    }
  }

  is_handed = @terms().any(term => term.doubts.lineage.is_handed)
  Lineage { ..lineage, spacing: @spacing(), is_handed }
}

fn Term.with_skipping(self, skips: Bool) -> Term {
  var term = self
  term.doubts.lineage.spacing = if skips { :skipping } else { :added }
  term
}

// Returns the lineage of a loop's count, after a pass that leaves it with this one.
fn Lineage.after_pass(self, arriving: Lineage, stride: Int) -> Lineage {
  is_stepped = arriving.spacing is :added and stride > 1
  var both = Lineage { ..@join(arriving), loop_rank: @loop_rank, counts: @counts }
  if is_stepped { both.spacing = :skipping }
  both
}

// A parameter, or a call's result.
pub fn handed(name: Base) -> Sum {
  doubts = Doubts { origin: origin_of(name), lineage: Lineage { is_handed: true } }
  sum_of([Term { name, value: Value.of(name), doubts }], 0)
}

// Visits each such value's name, with whether it's the pointer, and whether it has a limit.
pub inline fn Sum.each_handed(self, visit: fn(Base, Bool, Bool)) {
  for term in @terms() {
    if not term.doubts.lineage.is_handed { continue }
    visit(term.name, term.is_pointer(), (term.value.span.count() else 1) > 1)
  }
}
