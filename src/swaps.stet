// The fields of a data file whose bytes are to be reversed, and the conversion itself.
import ./accesses { Accesses }

must not panic

// For each byte of the data, the width of the field that starts there, or 0.
pub type Swaps { pub readonly widths: List<u8> }
  // Fields lie within the data, and no field starts inside another.
  claim every at, width in @widths {
    (width == 0 or width == 2 or width == 4) and at + width <= @widths.size
  }
  claim every at in 0..@widths.size, inner in 0..@widths.size {
    if at < inner < at + @widths[at] { @widths[inner] == 0 }
  }

pub fn Swaps.empty(size: Size) -> Swaps {
  claim result.widths.size == size and every width in result.widths { width == 0 }

  Swaps { widths: List.filled(size, u8(0)) }
}

// Chooses the fields that every known access agrees on. A single byte has no order.
pub fn Swaps.agreed_by(known: Accesses) -> Swaps {
  claim result.widths.size == known.starts.size
  claim every at, width in result.widths {
    (width == 2) == known.all_agree_on(at, 2) and (width == 4) == known.all_agree_on(at, 4)
  }

  Swaps { widths: List.filled_by(known.size(), at => swapped_width(known, at)) }
}

fn swapped_width(known: Accesses, at: Size) -> u8 {
  if known.agreed_width(at) is some(width) and width > 1 { u8(width) } else { 0 }
}

// Adds a field, unless it would overlap another or lie outside the data.
pub fn Swaps.add(edit self, at: Int, width: u8) -> Bool {
  proved require width == 2 or width == 4

  claim @widths.size == old @widths.size
  claim every i in 0..@widths.size {
    @widths[i] == if result and i == at { width } else { (old @widths)[i] }
  }

  if not 0 <= at <= @widths.size - width { return false }
  for start in max(at - 3, 0)..at + width {
    if @widths[start] > 0 and start + @widths[start] > at { return false }
  }

  @widths[at] = width
  true
}

// Returns the offset of the byte that the conversion moves to `at`.
fn Swaps.source(self, at: Size) -> Size {
  require at < @widths.size

  if @widths[at] > 0 { return at + @widths[at] - 1 }
  if at >= 1 and @widths[at - 1] > 0 { return at + @widths[at - 1] - 3 }
  if at >= 2 and @widths[at - 2] == 4 { return at - 1 }
  if at >= 3 and @widths[at - 3] == 4 { return at - 3 }
  at
}

pub spec fn Swaps.covers(self, at: Int) -> Bool {
  any start in 0..@widths.size { start <= at < start + @widths[start] }
}

pub fn Swaps.convert(self, original: [u8]) -> List<u8> {
  require original.size == @widths.size

  claim result.size == original.size

  // Each field is reversed, and nothing else changes.
  claim every start, width in @widths {
    every i in 0..Int(width) { result[start + i] == original[start + width - 1 - i] }
  }

  claim every at in 0..original.size { @covers(at) or result[at] == original[at] }

  List.filled_by(original.size, at => original[@source(at)])
}

pub proof fn converting_twice_restores(swaps: Swaps, original: [u8]) {
  require original.size == swaps.widths.size

  claim swaps.convert(swaps.convert(original)) == original
}

pub proof fn doubtful_bytes_stay(known: Accesses, original: [u8], at: Size) {
  require original.size == known.starts.size, at < original.size
  require not known.is_in_agreed_field(at)

  claim Swaps.agreed_by(known).convert(original)[at] == original[at]
}
