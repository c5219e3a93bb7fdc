// Finds the stretches of the data that stay as they are, because they conflict or are untouched.
import ./accesses { Accesses }
import ./cells { Ends, cell_size }
import ./series { Range, Series, is_first, is_last }

pub type Kind = conflicting | untouched

pub spec fn Kind.applies(self, known: Accesses, at: Int) -> Bool {
  opaque

  0 <= at < known.size and match self {
    :conflicting => known.is_touched(at) and not known.is_in_agreed_field(at)
    :untouched => not known.is_touched(at)
  }
}

pub fn conflicting(known: Accesses) -> List<Range> {
  claim series.are_apart(result)
  claim every at: Int {
    series.is_in_range(result, at) == Kind.conflicting.applies(known, at)
  }

  if not known.has_conflict() { return [] }
  proof ends_are_exact(:conflicting, known)
  spec all = Kind.conflicting.stretches(known, known.size)
  series.marked(known.size, proof_only(all), cell => Kind.conflicting.ends_in(known, cell))
}

pub fn untouched(known: Accesses) -> List<Series> {
  claim every at: Int {
    series.is_in_series(result, at) == Kind.untouched.applies(known, at)
  }

  proof ends_are_exact(:untouched, known)
  spec all = Kind.untouched.stretches(known, known.size)
  series.fold_marked(known.size, proof_only(all), cell => Kind.untouched.ends_in(known, cell))
}

inline fn Kind.mask_in(self, known: Accesses, cell: Size) -> u64 {
  match self {
    :conflicting => known.conflicting_in(cell)
    :untouched => known.untouched_in(cell)
  }
}

inline fn Kind.ends_in(self, known: Accesses, cell: Size) -> Ends {
  own = @mask_in(known, cell)
  if own == 0 { return Ends { firsts: 0, lasts: 0 } }
  Ends {
    firsts: own & ~cells.later(if cell == 0 { 0 } else { @mask_in(known, cell - 1) }, own, 1),
    lasts: own & ~cells.earlier(own, @mask_in(known, cell + 1), 1),
  }
}

// Where the run of such bytes starts that leads up to this offset.
spec fn Kind.run_start(self, known: Accesses, end: Size) -> Size {
  claim result <= end and not @applies(known, result - 1)
  claim every at in result..end { @applies(known, at) }

  if end > 0 and @applies(known, end - 1) { @run_start(known, end - 1) } else { end }
}

// The stretches that end at this offset or before it, each as long as it can be.
spec fn Kind.stretches(self, known: Accesses, end: Size) -> List<Range> {
  if end == 0 { return [] }
  if not @applies(known, end - 1) or @applies(known, end) { return @stretches(known, end - 1) }
  start = @run_start(known, end)
  @stretches(known, end - 1) + [Range { start, size: end - start }]
}

proof fn stretches_are_exact(kind: Kind, known: Accesses, end: Size) {
  decreases end

  spec all = kind.stretches(known, end)
  spec closed = if kind.applies(known, end) { kind.run_start(known, end) } else { end }
  claim series.lie_within(all, closed)
  claim every at: Int {
    series.is_in_range(all, at) == (at < closed and kind.applies(known, at))
  }

  claim every at: Int {
    is_first(all, at)
      == (at < closed and kind.applies(known, at) and not kind.applies(known, at - 1))
  }

  claim every at: Int {
    is_last(all, at)
      == (at < closed and kind.applies(known, at) and not kind.applies(known, at + 1))
  }

  if end > 0 { stretches_are_exact(kind, known, end - 1) }
}

proof fn mask_is_exact(kind: Kind, known: Accesses, cell: Size, lane: cells.Lane) {
  require cell < known.starts.size

  claim cells.has(kind.mask_in(known, cell), lane) == kind.applies(known, cell * cell_size + lane)

  accesses.untouched_mask_is_exact(known, cell, lane)
  accesses.conflicting_mask_is_exact(known, cell, lane)
}

proof fn end_is_exact(kind: Kind, known: Accesses, cell: Size, lane: cells.Lane) {
  require cell * cell_size < known.size

  spec at = cell * cell_size + lane
  spec ends = kind.ends_in(known, cell)
  claim cells.has(ends.firsts, lane)
    == (kind.applies(known, at) and not kind.applies(known, at - 1))
  claim cells.has(ends.lasts, lane) == (kind.applies(known, at) and not kind.applies(known, at + 1))

  mask_is_exact(kind, known, cell, lane)
  if lane < 63 { mask_is_exact(kind, known, cell, lane + 1) }
  if cell > 0 { mask_is_exact(kind, known, cell - 1, 63) }
  mask_is_exact(kind, known, cell + 1, 0)
  own = kind.mask_in(known, cell)
  prove cells.has(
    cells.later(if cell == 0 { 0 } else { kind.mask_in(known, cell - 1) }, own, 1),
    lane,
  ) == kind.applies(known, at - 1)
  prove cells.has(cells.earlier(own, kind.mask_in(known, cell + 1), 1), lane)
    == kind.applies(known, at + 1)
}

proof fn ends_are_exact(kind: Kind, known: Accesses) {
  spec all = kind.stretches(known, known.size)
  claim series.lie_within(all, known.size)
  claim every at: Int { series.is_in_range(all, at) == kind.applies(known, at) }
  claim every cell in 0..known.size.ceil_div(cell_size) {
    series.are_ends(kind.ends_in(known, cell), cell, all)
  }

  stretches_are_exact(kind, known, known.size)
  prove every cell in 0..known.size.ceil_div(cell_size), lane in 0..cell_size {
    cells.has(kind.ends_in(known, cell).firsts, lane) == is_first(all, cell * cell_size + lane)
      and cells.has(kind.ends_in(known, cell).lasts, lane) == is_last(all, cell * cell_size + lane)
  } by {
    end_is_exact(kind, known, cell, lane)
  }
}
