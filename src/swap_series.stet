// Lists the fields to swap as series, which is how they're saved.
import ./cells { cell_size }
import ./series { Range, Series, is_first, is_last }
import ./swaps { Swaps, ends_match_widths }

// The fields that start before this offset, in order.
pub spec fn fields_before(swaps: Swaps, end: Size) -> List<Range> {
  claim every field in result {
    0 <= field.start < end and field.size > 0 and field.size == swaps.width_at(field.start)
  }

  claim every at in 0..end { swaps.width_at(at) == 0 or is_first(result, at) }

  if end == 0 { return [] }
  if swaps.width_at(end - 1) == 0 { return fields_before(swaps, end - 1) }
  fields_before(swaps, end - 1) + [Range { start: end - 1, size: swaps.width_at(end - 1) }]
}

pub fn folded(swaps: Swaps) -> List<Series> {
  claim series.is_folding(result, fields_before(swaps, swaps.size()))

  proof ends_are_exact(swaps)
  series.fold_marked(
    swaps.size(),
    proof_only(fields_before(swaps, swaps.size())),
    cell => swaps.ends_in(cell),
  )
}

pub proof fn fields_are_apart(swaps: Swaps, end: Size) {
  require end <= swaps.size()
  decreases end

  claim series.lie_within(fields_before(swaps, end), swaps.size())

  if end > 0 { fields_are_apart(swaps, end - 1) }
}

proof fn end_is_exact(swaps: Swaps, cell: Size, lane: cells.Lane) {
  require cell * cell_size < swaps.size()

  spec at = cell * cell_size + lane
  spec all = fields_before(swaps, swaps.size())
  claim cells.has(swaps.ends_in(cell).firsts, lane) == is_first(all, at)
  claim cells.has(swaps.ends_in(cell).lasts, lane) == is_last(all, at)

  ends_match_widths(swaps, cell, lane)
}

proof fn ends_are_exact(swaps: Swaps) {
  spec all = fields_before(swaps, swaps.size())
  claim series.lie_within(all, swaps.size())
  claim every cell in 0..swaps.size().ceil_div(cell_size) {
    series.are_ends(swaps.ends_in(cell), cell, all)
  }

  fields_are_apart(swaps, swaps.size())
  prove every cell in 0..swaps.size().ceil_div(cell_size), lane in 0..cell_size {
    cells.has(swaps.ends_in(cell).firsts, lane) == is_first(all, cell * cell_size + lane)
      and cells.has(swaps.ends_in(cell).lasts, lane) == is_last(all, cell * cell_size + lane)
  } by {
    end_is_exact(swaps, cell, lane)
  }
}
