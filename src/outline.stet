// Where a game's functions begin. With this, each piece of the code can be read by itself.
import ./machine { Damaged, Opcode, Register, Site, instruction_size }

// A piece is this many bytes of the code, which fit in a core's cache.
pub const piece_size = 1 << 17

pub data Head { site: Site, parameter_count: Register }

// `pieces` has the heads in each piece, in order.
pub data Outline { size: Size, piece_size: Size, pieces: List<List<Head>> }

// Finds the `func` instructions in the code that's at this offset. One that's damaged is left out.
pub simd fn heads_in(code: [u8], offset: Size) -> List<Head> {
  var heads = List<Head>()
  count = code.size / instruction_size
  for first in 0..count by 32 {
    rest = code[first * instruction_size..]
    var found = u32(0)
    if rest.size >= 32 * instruction_size {
      for k in 0..32 {
        found |= if is_head(rest, k) { u32(1) << k } else { 0 }
      }
    } else {
      for k in 0..count - first {
        found |= if is_head(rest, k) { u32(1) << k } else { 0 }
      }
    }

    while found != 0 {
      k = found.trailing_zeros()
      site = Site(offset / instruction_size + first + k)
      heads.push(Head { site, parameter_count: rest[k * instruction_size + 1] })
      found &= found - 1
    }
  }

  heads
}

inline fn is_head(code: [u8], index: Size) -> Bool {
  require (index + 1) * instruction_size <= code.size

  code.load_le64(index * instruction_size) & 0xf0ff == u64(Opcode.func.byte)
}

pub fn Outline.of(code: [u8], size_of_piece: Size = piece_size) -> Outline {
  pieces = List.filled_by(code.size.ceil_div(size_of_piece), piece => {
    heads_in(code.chunk_up_to(piece, size_of_piece), piece * size_of_piece)
  })

  Outline { size: code.size, piece_size: size_of_piece, pieces }
}

// Every byte has to be in a function, or it would never be checked.
pub fn Outline.check(self) fails Damaged {
  if @parameter_count(0) is none { fail Damaged { offset: 0, problem: :no_function } }
}

// Returns the offsets of the code of the functions that begin in a piece.
pub fn Outline.bounds(self, piece: Size) -> (Size, Size) {
  first = @pieces[piece].first() else return (0, 0)
  next = @pieces[piece + 1..].first_where(heads => not heads.is_empty())
  (
    first.site * instruction_size,
    if next is some(heads) { heads[0].site * instruction_size } else { @size },
  )
}

// Returns none unless a function begins here.
pub fn Outline.parameter_count(self, site: Site) -> Register? {
  heads = try @pieces.get(try (Int(site) * instruction_size).checked_div(@piece_size))
  head = try heads.get(heads.partition_point(each => each.site < site))
  if head.site == site { head.parameter_count } else { none }
}
