// The fields of a data file whose bytes are to be reversed, and the conversion itself.
import ./accesses { Accesses, Starts }
import ./cells { Ends, cell_size, later }

must not panic

// The fields are the accesses of 2 and 4 bytes. Most games have no conflicts, and then share their
// list.
pub type Swaps { fields: Frozen<Accesses> }
  // No field starts with another, or inside one.
  claim every at in 0..@fields.size { not (@fields.is_known(at, 2) and @fields.is_known(at, 4)) }
  claim every at in 0..@fields.size, inner in 0..@fields.size {
    if at < inner < at + swapped_width(@fields.value, at) {
      swapped_width(@fields.value, inner) == 0
    }
  }

fn swapped_width(fields: Accesses, at: Size) -> Int {
  if fields.is_known(at, 4) { 4 } else if fields.is_known(at, 2) { 2 } else { 0 }
}

pub fn Swaps.size(self) -> Size { @fields.size }

pub fn Swaps.empty(size: Size) -> Swaps {
  claim result.size() == size and every at in 0..size { result.width_at(at) == 0 }

  Swaps { fields: Frozen.of(Accesses.new(size)) }
}

// Chooses the fields that every known access agrees on. A single byte has no order.
pub fn Swaps.agreed_by(known: Frozen<Accesses>) -> Swaps {
  claim result.size() == known.size
  claim every at in 0..known.size {
    (result.width_at(at) == 2) == known.all_agree_on(at, 2)
      and (result.width_at(at) == 4) == known.all_agree_on(at, 4)
  }

  Swaps { fields: if known.has_conflict() { Frozen.of(known.agreed()) } else { known } }
}

// Returns the width of the field that starts at this byte, or 0.
pub fn Swaps.width_at(self, at: Size) -> Int { swapped_width(@fields.value, at) }

pub inline fn Swaps.ends_in(self, cell: Size) -> Ends {
  (before, own) = (@fields.starts_in(cell - 1), @fields.starts_in(cell))
  Ends {
    firsts: own.half | own.word,
    lasts: later(before.half, own.half, 1) | later(before.word, own.word, 3),
  }
}

pub proof fn ends_match_widths(swaps: Swaps, cell: Size, lane: cells.Lane) {
  require cell * cell_size < swaps.size()

  spec at = cell * cell_size + lane
  spec ends = swaps.ends_in(cell)
  claim cells.has(ends.firsts, lane) == (swaps.width_at(at) > 0)
  claim cells.has(ends.lasts, lane)
    == ((at >= 1 and swaps.width_at(at - 1) == 2) or (at >= 3 and swaps.width_at(at - 3) == 4))

  known = swaps.fields
  prove cells.has(ends.lasts, lane) == (known.is_known(at - 1, 2) or known.is_known(at - 3, 4))
}

// Returns how many fields there are, and how many bytes they have.
pub simd fn Swaps.totals(self) -> (Int, Int) {
  var halves = 0, words = 0
  for own in @fields.starts {
    halves += own.half.count_ones()
    words += own.word.count_ones()
  }

  (halves + words, 2 * halves + 4 * words)
}

pub spec fn Swaps.has_room(self, at: Int, width: Int) -> Bool {
  0 <= at <= @size() - width and every start in 0..@size() {
    @width_at(start) == 0 or start + @width_at(start) <= at or at + width <= start
  }
}

// Adds a field, unless it would overlap another or lie outside the data.
pub fn Swaps.add(edit self, at: Int, width: u8) -> Bool {
  proved require width == 2 or width == 4

  claim @size() == old @size()
  claim result == (old self).has_room(at, width)
  claim every i in 0..@size() {
    @width_at(i) == if result and i == at { Int(width) } else { (old self).width_at(i) }
  }

  if not 0 <= at <= @size() - width { return false }
  for start in max(at - 3, 0)..at + width {
    if @width_at(start) > 0 and start + @width_at(start) > at { return false }
  }

  @fields.edit_value(fields => fields.note(at, width))
  true
}

// Returns the offset of the byte that the conversion moves to `at`.
fn Swaps.source(self, at: Size) -> Size {
  require at < @size()

  if @width_at(at) > 0 { return at + @width_at(at) - 1 }
  if at >= 1 and @width_at(at - 1) > 0 { return at + @width_at(at - 1) - 3 }
  if at >= 2 and @width_at(at - 2) == 4 { return at - 1 }
  if at >= 3 and @width_at(at - 3) == 4 { return at - 3 }
  at
}

pub spec fn Swaps.covers(self, at: Int) -> Bool {
  any start in max(at - 3, 0)..=at { at < start + @width_at(start) }
}

pub fn Swaps.convert(self, original: [u8]) -> List<u8> {
  require original.size == @size()

  claim result.size == original.size
  claim @is_converted_part(original, 0, result)

  // Each field is reversed, and nothing else changes.
  claim every start in 0..@size() {
    every i in 0..@width_at(start) {
      result[start + i] == original[start + @width_at(start) - 1 - i]
    }
  }

  claim every at in 0..original.size { @covers(at) or result[at] == original[at] }

  var converted = List.filled(@size(), u8(0))
  @convert_part(original, 0, edit converted)
  converted
}

// Whether `part` is what the converted data has from this offset on.
pub spec fn Swaps.is_converted_part(self, original: [u8], from: Int, part: [u8]) -> Bool {
  0 <= from
    and from + part.size <= original.size
    and original.size == @size()
    and every i in 0..part.size { part[i] == original[@source(from + i)] }
}

pub proof fn a_part_matches_the_whole(swaps: Swaps, original: [u8], from: Size, part: [u8]) {
  require swaps.is_converted_part(original, from, part)

  claim part == swaps.convert(original)[from..from + part.size]
}

// Fills `part` with the converted data from the start of this cell on.
pub simd fn Swaps.convert_part(self, original: [u8], first_cell: Size, edit part: [u8]) {
  require original.size == @size(), first_cell * cell_size + part.size <= @size()

  claim part.size == old part.size and @is_converted_part(original, first_cell * cell_size, part)

  for index in 0..part.size.ceil_div(cell_size) {
    (from, to) = (index * cell_size, min((index + 1) * cell_size, part.size))
    @convert_cell(original, first_cell + index, edit part[from..to])
  }
}

inline fn Swaps.convert_cell(self, original: [u8], cell: Size, edit converted: [u8]) {
  require original.size == @size(), converted.size <= cell_size
  require cell * cell_size + converted.size <= @size()

  claim every lane in 0..converted.size {
    converted[lane] == original[@source(cell * cell_size + lane)]
  }

  start = cell * cell_size
  if cell >= 1 and start + cell_size + 3 <= original.size and converted.size == cell_size {
    original.prefetch(start + 2048)
    (before, own) = (@fields.starts[cell - 1], @fields.starts[cell])
    shuffle(before, own, original[start - 3..start + cell_size + 3], edit converted)
    prove every lane in 0..cell_size {
      @source(start + lane) == start + lane + distance(before, own, lane)
    } by {
      masks_give_source(self, cell, lane)
    }
  } else {
    for lane in 0..converted.size { converted[lane] = original[@source(start + lane)] }
  }
}

// How far ahead the byte is that moves to this lane.
spec fn distance(before: Starts, own: Starts, lane: cells.Lane) -> Int {
  claim -3 <= result <= 3

  if cells.has(later(before.word, own.word, 3), lane) { return -3 }
  if cells.has(later(before.half, own.half, 1) | later(before.word, own.word, 2), lane) {
    return -1
  }

  if cells.has(own.half | later(before.word, own.word, 1), lane) { return 1 }
  if cells.has(own.word, lane) { 3 } else { 0 }
}

proof fn masks_give_source(swaps: Swaps, cell: Size, lane: cells.Lane) {
  require cell >= 1, (cell + 1) * cell_size <= swaps.size()

  spec at = cell * cell_size + lane
  spec before = swaps.fields.starts[cell - 1]
  spec own = swaps.fields.starts[cell]
  claim swaps.source(at) == at + distance(before, own, lane)

  prove cells.has(own.half, lane) == (swaps.width_at(at) == 2)
  prove cells.has(own.word, lane) == (swaps.width_at(at) == 4)
  prove cells.has(later(before.half, own.half, 1), lane) == (swaps.width_at(at - 1) == 2)
  prove cells.has(later(before.word, own.word, 1), lane) == (swaps.width_at(at - 1) == 4)
  prove cells.has(later(before.word, own.word, 2), lane) == (swaps.width_at(at - 2) == 4)
  prove cells.has(later(before.word, own.word, 3), lane) == (swaps.width_at(at - 3) == 4)
}

// `around` has the cell's bytes, and three more on each side.
inline fn shuffle(before: Starts, own: Starts, around: [u8], edit converted: [u8]) {
  require around.size == cell_size + 6, converted.size == cell_size

  claim every lane in 0..cell_size {
    converted[lane] == around[lane + 3 + distance(before, own, lane)]
  }

  from_next = own.half | later(before.word, own.word, 1)
  from_previous = later(before.half, own.half, 1) | later(before.word, own.word, 2)
  from_first = later(before.word, own.word, 3)
  var row = [u8(0); cell_size]
  for lane in 0..cell_size { row[lane] = around[lane + 3] }
  blend(edit row, own.word, around[6..])
  blend(edit row, from_next, around[4..])
  blend(edit row, from_previous, around[2..])
  blend(edit row, from_first, around)
  for lane in 0..cell_size { converted[lane] = row[lane] }
}

inline fn blend(edit row: [u8; cell_size], mask: u64, bytes: [u8]) {
  require bytes.size >= cell_size

  claim every lane in 0..cell_size {
    row[lane] == if cells.has(mask, lane) { bytes[lane] } else { (old row)[lane] }
  }

  for lane in 0..cell_size {
    byte = bytes[lane]
    row[lane] = if (mask >> lane) & 1 != 0 { byte } else { row[lane] }
  }
}

pub proof fn converting_twice_restores(swaps: Swaps, original: [u8]) {
  require original.size == swaps.size()

  claim swaps.convert(swaps.convert(original)) == original
}

pub spec fn Swaps.has_same_fields(self, other: Swaps) -> Bool {
  @size() == other.size() and every at in 0..@size() { @width_at(at) == other.width_at(at) }
}

pub proof fn doubtful_bytes_stay(known: Frozen<Accesses>, original: [u8], at: Size) {
  require original.size == known.size, at < original.size
  require not known.is_in_agreed_field(at)

  claim Swaps.agreed_by(known).convert(original)[at] == original[at]
}
