// The fields of a data file whose bytes are to be reversed, and the conversion itself.
import ./accesses { Accesses }

// For each byte of the data, the width of the field that starts there, or 0.
pub type Swaps { pub readonly widths: List<u8> }

// Chooses the fields that every known access agrees on. A single byte has no order.
pub fn Swaps.agreed_by(known: Accesses) -> Swaps {
  Swaps { widths: List.filled_by(known.size(), at => swapped_width(known, at)) }
}

fn swapped_width(known: Accesses, at: Size) -> u8 {
  if known.agreed_width(at) is some(width) and width > 1 { u8(width) } else { 0 }
}

// Returns the offset of the byte that the conversion moves to `at`.
fn Swaps.source(self, at: Size) -> Size {
  require at < @widths.size

  if @widths[at] > 0 { return at + @widths[at] - 1 }
  if at >= 1 and @widths[at - 1] > 0 { return at + @widths[at - 1] - 3 }
  if at >= 2 and @widths[at - 2] == 4 { return at - 1 }
  if at >= 3 and @widths[at - 3] == 4 { return at - 3 }
  at
}

pub fn Swaps.convert(self, original: [u8]) -> List<u8> {
  require original.size == @widths.size

  List.filled_by(original.size, at => original[@source(at)])
}
